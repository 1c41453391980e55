// Registering a block, and who may see it. The other routes of blocks.stet have their scenes in
// contacts.tests, delegations.tests, corrections.tests and overlaps.tests.
import keys { KeyChecks }
import server/scenarios { anonymous }
import ./desk {
  Listed, add_holder, add_joint_block, ann, bo, listed, operator, refusal, route, test_keys,
  with_server,
}

with scenarios
with Keys, KeyChecks = test_keys()

test "a block is seen by its holders and by operators, and by nobody else" {
  with_server(() => {
    (joint, east) = (add_joint_block(), add_holder("east"))
    for client in [joint.north.client, joint.south.client, operator()] {
      seen = client.get(joint.path)
      expect seen.text_at("prefix") == "192.0.2.0/24" and seen.int_at("version") == 1
      expect seen.text_at("name_servers.0") == "old.example.net"
      expect seen.int_at("contacts.size") == 3 and seen.text_at("contacts.0.email") == ann
      expect client.get("/blocks").int_at("items.size") == 1
    }

    expect east.client.get(joint.path).status() == 404
    expect east.client.get("/blocks").int_at("items.size") == 0
    expect anonymous().get(joint.path).status() == 401
    expect east.client.post("/blocks", `{"prefix":"10.0.0.0/8","contacts":[]}`).status() == 403
  })
}

test "a block needs two holders, with addresses of their own" {
  with_server(() => {
    (north, south) = (add_holder("north"), add_holder("south"))
    first = listed(north, ann)
    prefix = "2001:db8::/32"
    expect refusal(desk.register(prefix, [])) == "400 holder_count"
    expect refusal(desk.register(prefix, [first, listed(north, bo)])) == "400 holder_count"
    expect refusal(desk.register(prefix, [first, listed(south, "ANN@North.example")]))
      == "400 listed_twice"
    expect desk.register(prefix, [first, listed(south, "bo")]).status() == 400
    for holder_id in [1, 99] {  // The first is the operator's account.
      expect refusal(desk.register(prefix, [first, Listed { holder_id, email: bo }]))
        == "400 not_a_holder"
    }

    expect operator().get("/blocks").int_at("items.size") == 0
    expect desk.register(prefix, [first, listed(south, bo)]).status() == 201
    expect refusal(desk.register("2001:DB8:0::/32", [first, listed(south, bo)]))
      == "409 prefix_taken"
  })
}

test "a block's first routes have to be inside it" {
  with_server(() => {
    expect refusal(desk.register("10.0.0.0/16", [], [route(1, "10.0.0.0/8")]))
      == "400 outside_block"
  })
}
