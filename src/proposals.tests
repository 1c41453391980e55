import json
import keys { KeyChecks }
import server/scenarios { anonymous, checkpoint, wait }
import ./desk {
  add_holder, add_joint_block, ann, bo, codes_mailed, cy, operator, refusal, test_keys, with_server,
}

with scenarios
with Keys, KeyChecks = test_keys()

test "a proposal records the version and the contacts, and changes nothing yet" {
  with_server(() => {
    joint = add_joint_block()
    body = `{"routes":[{"asn":64500,"prefix":"192.0.2.0/24","max_length":25}]}`
    made = joint.south.client.post("{joint.path}/proposals", body)
    expect made.status() == 201 and made.text_at("status") == "pending"
    expect made.int_at("version") == 1 and made.int_at("proposer_id") == joint.south.id
    expect made.json_at("asked") == "[1,2,3]" and made.json_at("approved") == "[]"
    expect made.int_at("records.routes.0.asn") == 64500
    expect made.text_at("records.name_servers.0") == "old.example.net"
    expect operator().get(joint.path).int_at("routes.size") == 0
  })
}

test "only a block's holders propose, and only they and operators see what's pending" {
  with_server(() => {
    (joint, east) = (add_joint_block(), add_holder("east"))
    id = joint.propose("new.example.net")
    for client in [operator(), joint.south.client] {
      expect client.get("/proposals").int_at("items.0.id") == id
      expect client.get("/proposals?block_id=1").int_at("items.size") == 1
      expect client.get("/proposals?block_id=2").int_at("items.size") == 0
      expect client.get("/proposals/{id}").text_at("status") == "pending"
    }

    expect east.client.get("/proposals").int_at("items.size") == 0
    expect east.client.get("/proposals/{id}").status() == 404
    expect anonymous().get("/proposals").status() == 401
    for client in [east.client, operator()] {
      expect client.post("{joint.path}/proposals", `{"name_servers":[]}`).status() == 404
    }
  })
}

test "a proposal has to fit the block, and change something" {
  with_server(() => {
    joint = add_joint_block()
    (north, path) = (joint.north.client, "{joint.path}/proposals")
    outside = `{"routes":[{"asn":1,"prefix":"192.0.0.0/16"}]}`
    expect refusal(north.post(path, outside)) == "400 outside_block"
    expect north.post(path, `{"routes":[{"asn":4294967296,"prefix":"192.0.2.0/24"}]}`).status()
      == 400
    expect north.post(path, `{"name_servers":null}`).status() == 400
    expect refusal(north.post(path, `{}`)) == "409 no_change"
    expect refusal(joint.try_propose(joint.north, "OLD.example.net")) == "409 no_change"
  })
}

// `extra` is more of the route's JSON.
fn route(asn: Int, extra: Str = "") -> Text {
  "\{\"asn\":{asn},\"prefix\":\"203.0.113.0/24\"{extra}}"
}

fn routes(listed: [Text]) -> Text { "\{\"routes\":[{listed.join(",")}]}" }

// North and south hold it, and it has two routes and two name servers.
fn add_routed_block() -> desk.Joint {
  (north, south) = (add_holder("north"), add_holder("south"))
  contacts: List<desk.Listed> = [desk.listed(north, ann), desk.listed(south, bo)]
  added = operator().post(
    "/blocks",
    """
      \{"prefix":"203.0.113.0/24","contacts":{json.encode(contacts)},
       "routes":[{route(64500)},{route(64501)}],"name_servers":["a.example","b.example"]}
      """,
  )
  desk.Joint { north, south, path: "/blocks/{added.int_at("id")}" }
}

test "a new order, a repeated route or a max_length that adds nothing is no change" {
  with_server(() => {
    (joint, since) = (add_routed_block(), checkpoint())
    (north, path) = (joint.north.client, "{joint.path}/proposals")
    for body in [
      routes([route(64501), route(64500)]),
      routes([route(64500), route(64501), route(64500)]),
      routes([route(64500, `,"max_length":24`), route(64501, `,"max_length":24`)]),
      Text(`{"name_servers":["b.example","a.example"]}`),
    ] {
      reply = north.post(path, body)
      expect reply.status() == 409 and reply.text_at("code") == "no_change"
    }

    expect refusal(north.post(path, `{"name_servers":["a.example","b.example","a.example"]}`))
      == "400 listed_twice"
    wait(30s)
    expect since.outgoing_calls("MAIL").is_empty()

    longer = routes([route(64500, `,"max_length":25`), route(64501, `,"max_length":25`)])
    expect north.post(path, longer).status() == 201
  })
}

test "a holder's pending proposal in another order is the same one, and lists are kept as given" {
  with_server(() => {
    joint = add_routed_block()
    (north, path) = (joint.north.client, "{joint.path}/proposals")
    first = north.post(path, `{"name_servers":["c.example","d.example"]}`)
    reversed = `{"name_servers":["d.example","c.example"]}`
    expect north.post(path, reversed).body == first.body

    other = joint.south.client.post(path, reversed)
    expect other.status() == 201 and other.int_at("id") != first.int_at("id")
    expect other.json_at("records.name_servers") == `["d.example","c.example"]`

    wordy = [route(64502, `,"max_length":24`), route(64500), route(64500)]
    made = north.post(path, routes(wordy))
    expect made.json_at("records.routes") == "[{wordy.join(",")}]"
    expect north.post(path, routes([route(64500), route(64502)])).body == made.body
  })
}

test "a repeated proposal is the same one, and each holder has room for ten" {
  with_server(() => {
    joint = add_joint_block()
    ids = List.filled_by(10, n => joint.propose("ns{n}.example.net"))
    expect joint.propose("ns0.example.net") == ids[0]
    expect refusal(joint.try_propose(joint.north, "more.example.net")) == "409 too_many_pending"
    expect joint.try_propose(joint.south, "more.example.net").status() == 201
    expect operator().get("/proposals").int_at("items.size") == 11
  })
}

test "a repeat mails those who haven't approved, and once it has ended it's a new proposal" {
  with_server(() => {
    (joint, since) = (add_joint_block(), checkpoint())
    (id, _other) = (joint.propose("a.example.net"), joint.propose("b.example.net"))
    expect desk.approve(since, id, ann).status() == 200
    wait(30s)

    later = checkpoint()
    expect joint.propose("a.example.net") == id
    wait(30s)
    expect [ann, bo, cy].map(email => codes_mailed(later, id, email).size) == [0, 1, 1]
    expect later.outgoing_calls("MAIL").size == 2

    ending = if each(true, false) {
      desk.reject(since, id, bo)
    } else {
      joint.delegate(1, [desk.listed(joint.north, ann), desk.listed(joint.south, bo)])
    }

    expect ending.status() == 200
    again = joint.try_propose(joint.north, "a.example.net")
    expect again.int_at("id") != id and again.json_at("approved") == "[]"
    expect refusal(desk.approve(since, id, ann)).starts_with("409")
    expect refusal(desk.answer("approve", again.int_at("id"), ann, desk.code_for(since, id, ann)))
      == "403 bad_code"
  })
}

test "a holder can send 600 proposals an hour, and doesn't use up another's" {
  set_time_limit(2m)
  with_server(() => {
    joint = add_joint_block()

    // Those that are refused count too, and are quicker to send.
    for _ in 0..599 {
      expect joint.try_propose(joint.north, "old.example.net").status() == 409
    }

    expect joint.try_propose(joint.north, "a.example.net").status() == 201
    expect joint.try_propose(joint.north, "b.example.net").status() == 429
    expect joint.try_propose(joint.south, "b.example.net").status() == 201

    wait(55m)
    expect joint.try_propose(joint.north, "b.example.net").status() == 429
    expect operator().get("/proposals").int_at("items.size") == 2
    wait(10m)
    expect joint.try_propose(joint.north, "b.example.net").status() == 201
  })
}
