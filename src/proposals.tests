import keys { KeyChecks }
import server/scenarios { anonymous }
import ./desk { add_holder, add_joint_block, operator, refusal, test_keys, with_server }

with scenarios
with Keys, KeyChecks = test_keys()

test "a proposal records the version and the contacts, and changes nothing yet" {
  with_server(() => {
    joint = add_joint_block()
    body = `{"routes":[{"asn":64500,"prefix":"192.0.2.0/24","max_length":25}]}`
    made = joint.south.client.post("{joint.path}/proposals", body)
    expect made.status() == 201 and made.text_at("status") == "pending"
    expect made.int_at("version") == 1 and made.int_at("proposer_id") == joint.south.id
    expect made.json_at("asked") == "[1,2,3]" and made.json_at("approved") == "[]"
    expect made.int_at("records.routes.0.asn") == 64500
    expect made.text_at("records.name_servers.0") == "old.example.net"
    expect operator().get(joint.path).int_at("routes.size") == 0
  })
}

test "only a block's holders propose, and only they and operators see what's pending" {
  with_server(() => {
    (joint, east) = (add_joint_block(), add_holder("east"))
    id = joint.propose("new.example.net")
    for client in [operator(), joint.south.client] {
      expect client.get("/proposals").int_at("items.0.id") == id
      expect client.get("/proposals?block_id=1").int_at("items.size") == 1
      expect client.get("/proposals?block_id=2").int_at("items.size") == 0
      expect client.get("/proposals/{id}").text_at("status") == "pending"
    }

    expect east.client.get("/proposals").int_at("items.size") == 0
    expect east.client.get("/proposals/{id}").status() == 404
    expect anonymous().get("/proposals").status() == 401
    for client in [east.client, operator()] {
      expect client.post("{joint.path}/proposals", `{"name_servers":[]}`).status() == 404
    }
  })
}

test "a proposal has to fit the block, and change something" {
  with_server(() => {
    joint = add_joint_block()
    (north, path) = (joint.north.client, "{joint.path}/proposals")
    outside = `{"routes":[{"asn":1,"prefix":"192.0.0.0/16"}]}`
    expect refusal(north.post(path, outside)) == "400 outside_block"
    expect north.post(path, `{"routes":[{"asn":4294967296,"prefix":"192.0.2.0/24"}]}`).status()
      == 400
    expect north.post(path, `{"name_servers":null}`).status() == 400
    expect refusal(north.post(path, `{}`)) == "409 no_change"
    expect refusal(joint.try_propose(joint.north, "OLD.example.net")) == "409 no_change"
  })
}

test "a repeated proposal is the same one, and each holder has room for ten" {
  with_server(() => {
    joint = add_joint_block()
    ids = List.filled_by(10, n => joint.propose("ns{n}.example.net"))
    expect joint.propose("ns0.example.net") == ids[0]
    expect refusal(joint.try_propose(joint.north, "more.example.net")) == "409 too_many_pending"
    expect joint.try_propose(joint.south, "more.example.net").status() == 201
    expect operator().get("/proposals").int_at("items.size") == 11
  })
}
