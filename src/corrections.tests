// Correcting a block's prefix. overlaps.tests has more on the blocks that can be in the way.
import keys { KeyChecks }
import tasks
import server/scenarios {
  Checkpoint, Reply, anonymous, becomes_true, checkpoint, last_as_reply, wait,
}
import ./desk {
  BlockPlan, Joint, add_east_and_west, add_joint_block, ann, bo, code_for, correct, cy, is_conflict,
  operator, refusal, route, status_of, test_keys, with_server,
}

with scenarios
with Keys, KeyChecks = test_keys()

// This was meant to be 192.0.2.0/24, which it has a route for.
const mistyped = BlockPlan {
  prefix: "192.0.2.0/23",
  south_contacts: [bo],
  routes: [route(64500, "192.0.2.0/24")],
}

fn propose_route(joint: Joint, prefix: Str) -> Reply {
  joint.send_proposal(joint.north, [route(64501, prefix)])
}

fn review_of(since: Checkpoint, id: Int, email: Str) -> Reply {
  anonymous()
    .post("/proposals/{id}/review", "email={email}&code={code_for(since, id, email)}", :form)
}

test "a correction changes just the prefix and version, is mailed, and frees the addresses that it drops" {
  with_server(() => {
    (joint, theirs, since) = (add_joint_block(mistyped), add_east_and_west(), checkpoint())
    expect refusal(desk.register("192.0.3.0/24", theirs)) == "409 overlaps"

    was = operator().get(joint.path).body
    corrected = correct(joint.path, "192.0.2.0/24")
    expect corrected.status() == 200 and corrected.text_at("prefix") == "192.0.2.0/24"
    expect corrected.body
      == was.replace("192.0.2.0/23", "192.0.2.0/24").replace(`"version":1`, `"version":2`)
    expect corrected.body == operator().get(joint.path).body
    expect joint.north.client.get("/blocks").text_at("items.0.prefix") == "192.0.2.0/24"
    wait(30s)
    expect since.outgoing_calls("MAIL").map(letter => letter.header("subject"))
      == List.filled(2, "The block 192.0.2.0/23 is now 192.0.2.0/24")

    expect desk.register("192.0.3.0/24", theirs).status() == 201
    expect refusal(desk.register("192.0.2.0/24", theirs)) == "409 prefix_taken"
  })
}

test "after a correction, proposals are checked against the new prefix, and give it" {
  with_server(() => {
    (joint, since) = (add_joint_block(mistyped), checkpoint())
    expect correct(joint.path, "192.0.2.0/24").status() == 200
    wait(5s)  // for its notices, so that the code is the last mail
    expect refusal(propose_route(joint, "192.0.3.0/24")) == "400 outside_block"

    id = propose_route(joint, "192.0.2.0/25").int_at("id")
    title = "Proposal {id} to change 192.0.2.0/24"
    expect review_of(since, id, bo).body.contains("<h1>{title}</h1>")
    expect last_as_reply(since.outgoing_calls("MAIL {bo}")).header("subject") == title
    expect desk.approve(since, id, ann).text_at("status") == "pending"
    expect desk.approve(since, id, bo).text_at("status") == "applied"
    expect operator().get(joint.path).text_at("routes.0.prefix") == "192.0.2.0/25"
  })
}

test "a correction can't leave out one of the block's routes, and can take in more addresses" {
  with_server(() => {
    joint = add_joint_block(mistyped)
    was = operator().get(joint.path).body
    for prefix in ["192.0.3.0/24", "192.0.2.0/25", "2001:db8::/32", "::ffff:192.0.2.0/119"] {
      expect is_conflict(correct(joint.path, prefix), "outside_block", "192.0.2.0/24")
      expect operator().get(joint.path).body == was
    }

    expect correct(joint.path, "192.0.0.0/22").status() == 200
    expect is_conflict(
      desk.register("192.0.1.0/24", add_east_and_west()),
      "overlaps",
      "192.0.0.0/22",
    )
  })
}

test "a correction can't take another block's addresses, which is said before a route that's outside" {
  with_server(() => {
    joint = add_joint_block(mistyped)
    (was, other) = (operator().get(joint.path), desk.register("192.0.0.0/24", add_east_and_west()))
    expect refusal(correct(joint.path, "192.0.0.0/24")) == "409 prefix_taken"
    for prefix in ["192.0.0.0/22", "192.0.0.0/25"] {
      expect is_conflict(correct(joint.path, prefix), "overlaps", "192.0.0.0/24")
    }

    for reply in [was, other] {
      expect operator().get("/blocks/{reply.int_at("id")}").body == reply.body
    }
  })
}

test "a block with no routes can move to IPv6, and a correction can be repeated in any spelling" {
  with_server(() => {
    (_, theirs) = (add_joint_block(mistyped), add_east_and_west())
    path = desk.path_of(desk.register("198.51.100.0/24", theirs, name_servers: ["b.example"]))

    first = correct(path, "2001:DB8:0:0::/48")
    expect first.status() == 200 and first.text_at("prefix") == "2001:db8::/48"
    expect first.json_at("name_servers") == `["b.example"]`
    for prefix in ["2001:DB8:0:0::/48", "2001:db8::/48"] {
      again = correct(path, prefix)
      expect again.status() == 200 and again.body == first.body
    }

    expect desk.register("198.51.100.0/24", theirs).status() == 201
  })
}

test "a correction takes an operator, a block that exists and a well-formed prefix" {
  with_server(() => {
    joint = add_joint_block(mistyped)
    (was, path) = (operator().get(joint.path).body, "{joint.path}/prefix")
    expect anonymous().put(path, `{"prefix":"192.0.2.0/24"}`).status() == 401
    expect joint.north.client.put(path, `{"prefix":"192.0.2.0/24"}`).status() == 403
    for prefix in ["192.0.2.0/24", "192.0.2.0/23"] {
      expect correct("/blocks/999999", prefix).status() == 404
    }

    expect correct(joint.path, "192.0.2.5/24").status() == 400
    expect operator().put(path, `{}`).status() == 400
    expect operator().get(joint.path).body == was
  })
}

test "a correction lapses every pending proposal, whether or not its routes still fit" {
  with_server(() => {
    (joint, since) = (add_joint_block(mistyped), checkpoint())
    outside = propose_route(joint, "192.0.3.0/24").int_at("id")
    inside = propose_route(joint, "192.0.2.0/25").int_at("id")
    for id in [outside, inside] {
      expect desk.approve(since, id, ann).status() == 200
      _ = code_for(since, id, bo)
    }

    // One that's refused or changes nothing lapses nothing.
    expect correct(joint.path, "192.0.2.0/25").status() == 409
    expect correct(joint.path, "192.0.2.0/23").status() == 200
    expect status_of(outside) == "pending"

    later = checkpoint()
    expect correct(joint.path, "192.0.2.0/24").status() == 200
    for id in [outside, inside] { expect refusal(desk.approve(since, id, bo)) == "409 lapsed" }
    expect review_of(since, outside, bo)
      .contains("The block's delegation, prefix or contacts changed")
    expect review_of(since, inside, bo).contains("Proposal {inside} to change 192.0.2.0/24")
    wait(30s)
    expect later.outgoing_calls("MAIL").size == 2  // Each contact is told of the correction.

    expect correct(joint.path, "192.0.0.0/22").status() == 200
    expect status_of(outside) == "lapsed" and status_of(inside) == "lapsed"
    again = propose_route(joint, "192.0.2.0/25").int_at("id")
    expect desk.approve(later, again, bo).text_at("status") == "pending"
    expect desk.approve(later, again, ann).text_at("status") == "applied"
    expect becomes_true(2m, () => not desk.applied_notices(later, ann).is_empty())
    expect desk.applied_notices(later, ann)[0].contains("so it gave 192.0.0.0/22")
  })
}

test "an approval doesn't count for another prefix, even a narrower one or the first one again" {
  with_server(() => {
    (joint, since) = (add_joint_block(), checkpoint())
    id = joint.propose("new.example.net")
    for email in [ann, cy] { expect desk.approve(since, id, email).status() == 200 }
    expect review_of(since, id, bo).contains("Proposal {id} to change 192.0.2.0/24")

    corrected = correct(joint.path, each("2001:db8::/32", "192.0.2.0/25", "192.0.0.0/16"))
    form = "email={bo}&code={code_for(since, id, bo)}&button=approve"
    page = anonymous().post("/proposals/{id}/review", form, :form)
    expect page.status() == 409 and page.contains("This proposal has lapsed")
    expect corrected.status() == 200 and corrected.int_at("version") == 2
    expect joint.name_server() == "old.example.net"

    expect correct(joint.path, "192.0.2.0/24").int_at("version") == 3
    expect refusal(desk.approve(since, id, bo)) == "409 lapsed"
  })
}

test "a correction that's refused or gives the same prefix lapses nothing, and mails nobody" {
  with_server(() => {
    (joint, since) = (add_joint_block(), checkpoint())
    expect desk.register("198.51.100.0/24", add_east_and_west()).status() == 201
    id = joint.propose("new.example.net")
    expect desk.approve(since, id, ann).status() == 200
    for email in [bo, cy] { _ = code_for(since, id, email) }

    later = checkpoint()
    expect correct(joint.path, "192.0.2.0/24").status() == 200
    expect refusal(correct(joint.path, "198.51.100.0/24")) == "409 prefix_taken"
    wait(30s)
    expect later.outgoing_calls("MAIL").is_empty()
    expect operator().get(joint.path).int_at("version") == 1
    expect desk.approve(since, id, bo).text_at("status") == "pending"
    expect desk.approve(since, id, cy).text_at("status") == "applied"
  })
}

test "a route can't get outside the block by being proposed or approved during a correction" {
  set_time_limit(5m)
  with_server(() => {
    (joint, since) = (add_joint_block(mistyped), checkpoint())
    id = propose_route(joint, "192.0.3.0/24").int_at("id")
    expect desk.approve(since, id, ann).status() == 200
    _ = code_for(since, id, bo)

    is_approval = each(true, false)
    (correction, rival) = simulate(
      only: [],
      () => tasks.all(
        () => correct(joint.path, "192.0.2.0/24"),
        () => if is_approval {
          desk.approve(since, id, bo)
        } else {
          propose_route(joint, "192.0.3.0/25")
        },
      ),
    )

    now = operator().get(joint.path)
    kept = (now.text_at("prefix"), now.text_at("routes.0.prefix"))
    expect operator().get("/proposals").int_at("items.size") == 0
    if is_approval and rival.status() == 200 {
      expect is_conflict(correction, "outside_block", "192.0.3.0/24")
      expect kept == ("192.0.2.0/23", "192.0.3.0/24")
    } else {
      expect correction.status() == 200 and kept == ("192.0.2.0/24", "192.0.2.0/24")
      expect rival.status() == 201
        or refusal(rival) == if is_approval { "409 lapsed" } else { "400 outside_block" }
    }
  })
}
