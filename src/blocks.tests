// Registering a block, and who may see it. The other routes of blocks.stet have their scenes in
// contacts.tests, delegations.tests, corrections.tests and overlaps.tests.
import keys { KeyChecks }
import server/scenarios { anonymous, checkpoint, wait }
import ./desk {
  Listed, add_holder, add_joint_block, ann, bo, cy, listed, operator, refusal, route, test_keys,
  with_server,
}

with scenarios
with Keys, KeyChecks = test_keys()

test "a block is seen by its holders and by operators, and by nobody else" {
  with_server(() => {
    (joint, east) = (add_joint_block(), add_holder("east"))
    for client in [joint.north.client, joint.south.client, operator()] {
      seen = client.get(joint.path)
      expect seen.text_at("prefix") == "192.0.2.0/24" and seen.int_at("version") == 1
      expect seen.text_at("name_servers.0") == "old.example.net"
      expect seen.int_at("contacts.size") == 3 and seen.text_at("contacts.0.email") == ann
      expect client.get("/blocks").int_at("items.size") == 1
    }

    expect east.client.get(joint.path).status() == 404
    expect east.client.get("/blocks").int_at("items.size") == 0
    expect anonymous().get(joint.path).status() == 401
    expect east.client.post("/blocks", `{"prefix":"10.0.0.0/8","contacts":[]}`).status() == 403
  })
}

test "a block needs two holders, with addresses of their own" {
  with_server(() => {
    (north, south) = (add_holder("north"), add_holder("south"))
    first = listed(north, ann)
    prefix = "2001:db8::/32"
    expect refusal(desk.register(prefix, [])) == "400 holder_count"
    expect refusal(desk.register(prefix, [first, listed(north, bo)])) == "400 holder_count"
    expect refusal(desk.register(prefix, [first, listed(south, "ANN@North.example")]))
      == "400 listed_twice"
    expect desk.register(prefix, [first, listed(south, "bo")]).status() == 400
    for holder_id in [1, 99] {  // The first is the operator's account.
      expect refusal(desk.register(prefix, [first, Listed { holder_id, email: bo }]))
        == "400 not_a_holder"
    }

    expect operator().get("/blocks").int_at("items.size") == 0
    expect desk.register(prefix, [first, listed(south, bo)]).status() == 201
    expect refusal(desk.register("2001:DB8:0::/32", [first, listed(south, bo)]))
      == "409 prefix_taken"
  })
}

test "a block's first routes have to be inside it" {
  with_server(() => {
    expect refusal(desk.register("10.0.0.0/16", [], [route(1, "10.0.0.0/8")]))
      == "400 outside_block"
  })
}

test "a bare address is a prefix of one address" {
  with_server(() => {
    (joint, since) = (add_joint_block(), checkpoint())
    contacts = [listed(joint.north, ann), listed(joint.south, bo), listed(joint.south, cy)]
    added = desk.register("198.51.100.7", contacts)
    expect added.status() == 201 and added.text_at("prefix") == "198.51.100.7/32"
    expect refusal(desk.register("198.51.100.7/32", contacts)) == "409 prefix_taken"
    expect refusal(desk.register("192.0.2.9", contacts)) == "409 overlaps"

    corrected = desk.correct(desk.path_of(added), "2001:db8::1")
    expect corrected.status() == 200 and corrected.text_at("prefix") == "2001:db8::1/128"
    expect corrected.int_at("version") == 2
    wait(30s)
    for email in [ann, bo, cy] {
      expect desk.subjects_mailed(since, email)
        == ["The block 198.51.100.7/32 is now 2001:db8::1/128"]
    }
  })
}

test "blocks are listed 100 at a time, in order of id" {
  with_server(() => {
    joint = add_joint_block()
    contacts = [listed(joint.north, ann), listed(joint.south, bo)]
    for n in 0..100 {
      expect desk.register("10.{n}.0.0/16", contacts).status() == 201
    }

    for client in [operator(), joint.north.client] {
      first = client.get("/blocks")
      expect first.int_at("items.size") == 100
      for at in 0..100 { expect first.int_at("items.{at}.id") == at + 1 }

      rest = client.get("/blocks?after={first.text_at("next")}")
      expect rest.int_at("items.size") == 1 and rest.int_at("items.0.id") == 101
      expect not rest.body.contains(`"next"`)
    }
  })
}
