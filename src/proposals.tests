import json
import keys { KeyChecks }
import server/scenarios { anonymous, checkpoint, wait }
import ./desk {
  BlockPlan, add_holder, add_joint_block, ann, bo, codes_mailed, cy, operator, refusal, route,
  test_keys, with_server,
}

with scenarios
with Keys, KeyChecks = test_keys()

test "a proposal records the version and the contacts, and changes nothing yet" {
  with_server(() => {
    joint = add_joint_block()
    made = joint.send_proposal(joint.south, [route(64500, "192.0.2.0/24", 25)])
    expect made.status() == 201 and made.text_at("status") == "pending"
    expect made.int_at("version") == 1 and made.int_at("proposer_id") == joint.south.id
    expect made.json_at("asked") == "[1,2,3]" and made.json_at("approved") == "[]"
    expect made.int_at("records.routes.0.asn") == 64500
    expect made.text_at("records.name_servers.0") == "old.example.net"
    expect operator().get(joint.path).int_at("routes.size") == 0
  })
}

test "only a block's holders propose, and only they and operators see what's pending" {
  with_server(() => {
    (joint, east) = (add_joint_block(), add_holder("east"))
    id = joint.propose("new.example.net")
    for client in [operator(), joint.south.client] {
      expect client.get("/proposals").int_at("items.0.id") == id
      expect client.get("/proposals?block_id=1").int_at("items.size") == 1
      expect client.get("/proposals?block_id=2").int_at("items.size") == 0
      expect client.get("/proposals/{id}").text_at("status") == "pending"
    }

    expect east.client.get("/proposals").int_at("items.size") == 0
    expect east.client.get("/proposals/{id}").status() == 404
    expect anonymous().get("/proposals").status() == 401
    for client in [east.client, operator()] {
      expect client.post("{joint.path}/proposals", `{"name_servers":[]}`).status() == 404
    }
  })
}

test "a proposal has to fit the block, and change something" {
  with_server(() => {
    joint = add_joint_block()
    (north, path) = (joint.north.client, "{joint.path}/proposals")
    outside = joint.send_proposal(joint.north, [route(1, "192.0.0.0/16")])
    expect refusal(outside) == "400 outside_block"
    expect joint.send_proposal(joint.north, [route(4294967296, "192.0.2.0/24")]).status() == 400
    expect north.post(path, `{"name_servers":null}`).status() == 400
    expect refusal(north.post(path, `{}`)) == "409 no_change"
    expect refusal(joint.try_propose(joint.north, "OLD.example.net")) == "409 no_change"
  })
}

const prefix: Str = "203.0.113.0/24"

const routed = BlockPlan {
  prefix,
  routes: [route(64500, prefix), route(64501, prefix)],
  name_servers: ["a.example", "b.example"],
}

test "a new order, a repeated route or a max_length that adds nothing is no change" {
  with_server(() => {
    (joint, since) = (add_joint_block(routed), checkpoint())
    (north, first, second) = (joint.north, route(64500, prefix), route(64501, prefix))
    for reply in [
      joint.send_proposal(north, [second, first]),
      joint.send_proposal(north, [first, second, first]),
      joint.send_proposal(north, [route(64500, prefix, 24), route(64501, prefix, 24)]),
      joint.send_proposal(north, name_servers: ["b.example", "a.example"]),
    ] {
      expect reply.status() == 409 and reply.text_at("code") == "no_change"
    }

    twice = joint.send_proposal(north, name_servers: ["a.example", "b.example", "a.example"])
    expect refusal(twice) == "400 listed_twice"
    wait(30s)
    expect since.outgoing_calls("MAIL").is_empty()

    longer = joint.send_proposal(north, [route(64500, prefix, 25), route(64501, prefix, 25)])
    expect longer.status() == 201
  })
}

test "a holder's pending proposal in another order is the same one, and lists are kept as given" {
  with_server(() => {
    joint = add_joint_block(routed)
    (north, south) = (joint.north, joint.south)
    first = joint.send_proposal(north, name_servers: ["c.example", "d.example"])
    reversed: List<Text> = ["d.example", "c.example"]
    expect joint.send_proposal(north, name_servers: reversed).body == first.body

    other = joint.send_proposal(south, name_servers: reversed)
    expect other.status() == 201 and other.int_at("id") != first.int_at("id")
    expect other.json_at("records.name_servers") == `["d.example","c.example"]`

    wordy = [route(64502, prefix, 24), route(64500, prefix), route(64500, prefix)]
    made = joint.send_proposal(north, wordy)
    expect made.json_at("records.routes") == json.encode(wordy)
    again = joint.send_proposal(north, [route(64500, prefix), route(64502, prefix)])
    expect again.body == made.body
  })
}

test "a repeated proposal is the same one, and each holder has room for ten" {
  with_server(() => {
    joint = add_joint_block()
    ids = List.filled_by(10, n => joint.propose("ns{n}.example.net"))
    expect joint.propose("ns0.example.net") == ids[0]
    expect refusal(joint.try_propose(joint.north, "more.example.net")) == "409 too_many_pending"
    expect joint.try_propose(joint.south, "more.example.net").status() == 201
    expect operator().get("/proposals").int_at("items.size") == 11
  })
}

test "a repeat mails those who haven't approved, and once it has ended it's a new proposal" {
  with_server(() => {
    (joint, since) = (add_joint_block(), checkpoint())
    (id, _other) = (joint.propose("a.example.net"), joint.propose("b.example.net"))
    expect desk.approve(since, id, ann).status() == 200
    wait(30s)

    later = checkpoint()
    expect joint.propose("a.example.net") == id
    wait(30s)
    expect [ann, bo, cy].map(email => codes_mailed(later, id, email).size) == [0, 1, 1]
    expect later.outgoing_calls("MAIL").size == 2

    ending = if each(true, false) {
      desk.reject(since, id, bo)
    } else {
      joint.delegate(1, [desk.listed(joint.north, ann), desk.listed(joint.south, bo)])
    }

    expect ending.status() == 200
    again = joint.try_propose(joint.north, "a.example.net")
    expect again.int_at("id") != id and again.json_at("approved") == "[]"
    expect refusal(desk.approve(since, id, ann)).starts_with("409")
    expect refusal(desk.answer("approve", again.int_at("id"), ann, desk.code_for(since, id, ann)))
      == "403 bad_code"
  })
}

test "a holder can send 600 proposals an hour, and doesn't use up another's" {
  set_time_limit(2m)
  with_server(() => {
    joint = add_joint_block()

    // Those that are refused count too, and are quicker to send.
    for _ in 0..599 {
      expect joint.try_propose(joint.north, "old.example.net").status() == 409
    }

    expect joint.try_propose(joint.north, "a.example.net").status() == 201
    expect joint.try_propose(joint.north, "b.example.net").status() == 429
    expect joint.try_propose(joint.south, "b.example.net").status() == 201

    wait(55m)
    expect joint.try_propose(joint.north, "b.example.net").status() == 429
    expect operator().get("/proposals").int_at("items.size") == 2
    wait(10m)
    expect joint.try_propose(joint.north, "b.example.net").status() == 201
  })
}
