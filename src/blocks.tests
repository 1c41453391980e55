import addr { Net }
import json
import keys { KeyChecks }
import tasks
import server/scenarios {
  Checkpoint, Reply, anonymous, becomes_true, checkpoint, last_as_reply, set_peer, wait,
}
import ./desk {
  BlockPlan, Joint, Listed, add_east_and_west, add_holder, add_joint_block, add_north_and_south,
  ann, bo, code_for, codes_mailed, correct, cy, di, eve, listed, operator, refusal, route,
  status_of, test_keys, with_server,
}
import ./edits { ContactEdit, addresses_of, delegate_from, send_edit }

with scenarios
with Keys, KeyChecks = test_keys()

test "a block is seen by its holders and by operators, and by nobody else" {
  with_server(() => {
    (joint, east) = (add_joint_block(), add_holder("east"))
    for client in [joint.north.client, joint.south.client, operator()] {
      seen = client.get(joint.path)
      expect seen.text_at("prefix") == "192.0.2.0/24" and seen.int_at("version") == 1
      expect seen.text_at("name_servers.0") == "old.example.net"
      expect seen.int_at("contacts.size") == 3 and seen.text_at("contacts.0.email") == ann
      expect client.get("/blocks").int_at("items.size") == 1
    }

    expect east.client.get(joint.path).status() == 404
    expect east.client.get("/blocks").int_at("items.size") == 0
    expect anonymous().get(joint.path).status() == 401
    expect east.client.post("/blocks", `{"prefix":"10.0.0.0/8","contacts":[]}`).status() == 403
  })
}

test "a block needs two holders, with addresses of their own" {
  with_server(() => {
    (north, south) = (add_holder("north"), add_holder("south"))
    first = listed(north, ann)
    prefix = "2001:db8::/32"
    expect refusal(desk.register(prefix, [])) == "400 holder_count"
    expect refusal(desk.register(prefix, [first, listed(north, bo)])) == "400 holder_count"
    expect refusal(desk.register(prefix, [first, listed(south, "ANN@North.example")]))
      == "400 listed_twice"
    expect desk.register(prefix, [first, listed(south, "bo")]).status() == 400
    for holder_id in [1, 99] {  // The first is the operator's account.
      expect refusal(desk.register(prefix, [first, Listed { holder_id, email: bo }]))
        == "400 not_a_holder"
    }

    expect operator().get("/blocks").int_at("items.size") == 0
    expect desk.register(prefix, [first, listed(south, bo)]).status() == 201
    expect refusal(desk.register("2001:DB8:0::/32", [first, listed(south, bo)]))
      == "409 prefix_taken"
  })
}

test "a block's first routes have to be inside it" {
  with_server(() => {
    expect refusal(desk.register("10.0.0.0/16", [], [route(1, "10.0.0.0/8")]))
      == "400 outside_block"
  })
}

fn count_blocks() -> Int { operator().get("/blocks").int_at("items.size") }

test "a block that contains a registered one or lies inside it is refused, whoever would hold it" {
  with_server(() => {
    (ours, theirs) = (add_north_and_south(), add_east_and_west())
    expect desk.register("198.51.100.0/24", ours).status() == 201
    for contacts in [theirs, ours] {
      for prefix in ["198.51.100.0/23", "198.51.100.128/25", "0.0.0.0/0"] {
        reply = desk.register(prefix, contacts)
        expect reply.status() == 409 and reply.text_at("code") == "overlaps"
        expect reply.text_at("error").contains("198.51.100.0/24")
      }

      expect refusal(desk.register("198.51.100.0/24", contacts)) == "409 prefix_taken"
    }

    expect count_blocks() == 1
    for prefix in ["198.51.101.0/24", "::ffff:198.51.100.0/120"] {
      expect desk.register(prefix, theirs).status() == 201
    }
  })
}

// These nest, touch and lie apart, at both ends of each family, and in IPv4's mapped form.
const prefixes: List<Text> = [
  "0.0.0.0/0", "0.0.0.0/32", "9.0.0.0/8", "10.0.0.0/8", "10.0.0.0/9", "10.128.0.0/9",
  "10.255.255.255/32", "100.0.0.0/8", "255.255.255.254/31", "255.255.255.255/32",
  "::/0", "::/128", "::10.0.0.0/104", "::ffff:0.0.0.0/96", "::ffff:10.0.0.0/104", "a00::/8",
  "2001:db8::/64", "2001:db8::/65", "2001:db8:0:0:8000::/65", "2001:db8:0:1::/64", "ffff::/16",
  "ffff:ffff:ffff:ffff:ffff:ffff:ffff:ffff/128",
]

fn net(text: Str) -> Net { addr.parse_net(text) else panic("not a network") }

test "in any order, a block is registered just if it shares no address with an earlier one" {
  set_time_limit(2m)
  with_server(() => {
    (contacts, first) = (add_north_and_south(), each(0..prefixes.size))
    var registered = List<Net>()
    for prefix in prefixes[first..] + prefixes.reversed() {
      reply = desk.register(prefix, contacts)
      sharing = registered.filter(other => other.overlaps(net(prefix)))
      if sharing.is_empty() {
        expect reply.status() == 201
        registered.push(net(prefix))
      } else if sharing.has(net(prefix)) {
        expect refusal(reply) == "409 prefix_taken"
      } else {
        expect reply.status() == 409 and reply.text_at("code") == "overlaps"
        expect sharing.any(other => reply.text_at("error").ends_with(" {other}"))
      }
    }

    expect count_blocks() == registered.size
  })
}

test "of two overlapping blocks that are registered at once, just one is saved" {
  set_time_limit(2m)
  with_server(() => {
    (contacts, rivals) = (add_north_and_south(), ["2001:db8::/32", "2001:db8:1::/48"])
    replies =
      simulate(only: [], () => tasks.map_index(2, at => desk.register(rivals[at], contacts)))
    expect replies.map(reply => reply.status()).sorted() == [201, 409]
    expect replies.any(reply => reply.status() == 409 and reply.text_at("code") == "overlaps")
    expect count_blocks() == 1
  })
}

const overlapping_blocks: Sql = """
  insert into account (name, role) values ('north', 'holder'), ('south', 'holder');
  insert into block (prefix, version, records)
    select prefix, 1, '\{"routes":[],"name_servers":["old.example.net"]}'
    from unnest(array['198.51.100.0/24', '198.51.100.0/23', '198.51.100.0/25', '10.0.0.0/8']) prefix;
  insert into contact (block_id, holder_id, email)
    select id, 2, 'ann@north.example' from block union all select id, 3, 'bo@south.example' from block
  """

test "blocks that overlapped before that was refused keep working, and no new one overlaps them" {
  desk.with_upgraded_server(:before_overlap_checks, [overlapping_blocks], () => {
    since = checkpoint()
    for block_id in 1..=3 {
      joint = desk.inserted_block(block_id)
      expect revision(operator().get(joint.path)) == (1, 0)
      id = joint.send_proposal(joint.north, name_servers: []).int_at("id")
      expect desk.approve(since, id, ann).text_at("status") == "pending"
      expect desk.approve(since, id, bo).text_at("status") == "applied"
    }

    contacts: List<Listed> = [
      Listed { holder_id: 2, email: ann },
      Listed { holder_id: 3, email: bo },
    ]
    for prefix in ["198.51.101.0/25", "198.51.100.0/26", "198.51.100.0/22", "10.1.0.0/16"] {
      expect refusal(desk.register(prefix, contacts)) == "409 overlaps"
    }

    for prefix in ["198.51.100.0/23", "198.51.100.0/24", "198.51.100.0/25"] {
      expect refusal(desk.register(prefix, contacts)) == "409 prefix_taken"
    }

    expect desk.register("198.51.102.0/24", contacts).status() == 201
  })
}

test "a proposal lapses when the block is delegated anew, and a former holder loses the block" {
  with_server(() => {
    (joint, east, since) = (add_joint_block(), add_holder("east"), checkpoint())
    id = joint.propose("new.example.net")
    for email in [ann, cy] { expect desk.approve(since, id, email).status() == 200 }
    _ = code_for(since, id, bo)

    contacts: List<Listed> = [listed(joint.south, bo), listed(east, eve)]
    expect joint.delegate(1, contacts).int_at("version") == 2
    expect refusal(desk.approve(since, id, bo)) == "409 lapsed"
    expect joint.name_server() == "old.example.net"
    expect joint.north.client.get(joint.path).status() == 404
    expect joint.try_propose(joint.north, "new.example.net").status() == 404

    next = joint.try_propose(east, "new.example.net").int_at("id")
    expect refusal(joint.delegate(1, contacts)) == "409 stale_version"
    expect refusal(joint.delegate(2, [listed(joint.south, bo)])) == "400 holder_count"
    expect desk.approve(since, next, bo).text_at("status") == "pending"
    expect desk.approve(since, next, eve).text_at("status") == "applied"
  })
}

test "a contact whose address changes has to confirm again at the new one" {
  with_server(() => {
    (joint, since) = (add_joint_block(), checkpoint())
    id = joint.propose("new.example.net")
    for email in [ann, bo] { expect desk.approve(since, id, email).status() == 200 }
    expect joint.move_contact(2, "BO@south.example").status() == 204  // It's the same address.
    expect joint.move_contact(1, di).status() == 204
    expect operator().get("/proposals/{id}").json_at("approved") == "[2]"
    expect desk.approve(since, id, cy).text_at("status") == "pending"

    old_code = code_for(since, id, ann)
    expect refusal(desk.answer(each("approve", "reject"), id, each(ann, di), old_code))
      == "403 bad_code"
    expect desk.approve(since, id, di).text_at("status") == "applied"
  })
}

test "an old code doesn't come back with its address, for the same contact or another" {
  with_server(() => {
    (joint, since) = (add_joint_block(), checkpoint())
    id = joint.propose("new.example.net")
    old_code = code_for(since, id, ann)
    expect joint.move_contact(1, di).status() == 204

    later = checkpoint()
    expect joint.move_contact(each(1, 2), ann).status() == 204
    expect refusal(desk.answer("approve", id, ann, old_code)) == "403 bad_code"
    expect desk.approve(later, id, ann).status() == 200
  })
}

test "a code that's still queued isn't sent to an address that has been replaced" {
  with_server(() => {
    (joint, since) = (add_joint_block(), checkpoint())
    set_peer("smtp", :down)
    id = joint.propose("new.example.net")
    expect joint.move_contact(1, di).status() == 204
    wait(5s)
    set_peer("smtp", :ok)
    for email in [di, bo, cy] { _ = code_for(since, id, email) }
    wait(30s)
    expect codes_mailed(since, id, ann).is_empty() and codes_mailed(since, id, di).size == 1
  })
}

test "a contact who's added later isn't waited for, but can reject" {
  with_server(() => {
    (joint, since) = (add_joint_block(), checkpoint())
    (id, other) = (joint.propose("a.example.net"), joint.propose("b.example.net"))
    for _ in 0..2 {
      added = joint.add_contact(joint.north, di)
      expect added.status() == 201 and operator().get(joint.path).int_at("contacts.size") == 4
    }

    expect refusal(desk.approve(since, id, di)) == "409 not_asked"
    expect last_as_reply(since.outgoing_calls("MAIL {di}"))
      .contains("doesn't wait for your approval")
    expect desk.reject(since, other, di).text_at("status") == "rejected"
    for email in [ann, bo, cy] { expect desk.approve(since, id, email).status() == 200 }
    expect status_of(id) == "applied"
  })
}

test "removing a contact lapses the proposals that asked them, and each holder keeps one" {
  with_server(() => {
    (joint, since) = (add_joint_block(), checkpoint())
    id = joint.propose("new.example.net")
    for email in [ann, bo] { expect desk.approve(since, id, email).status() == 200 }

    later = joint.add_contact(joint.north, di)
    expect joint.remove_contact(later.int_at("id")).status() == 204
    expect status_of(id) == "pending"

    expect joint.remove_contact(3).status() == 204
    expect status_of(id) == "lapsed" and joint.name_server() == "old.example.net"
    expect joint.remove_contact(3).status() == 404
    expect refusal(joint.remove_contact(2)) == "409 last_contact"
  })
}

test "only operators change contacts, and never so that one mailbox answers for two" {
  with_server(() => {
    (joint, east) = (add_joint_block(), add_holder("east"))
    (north, path) = (joint.north.client, "{joint.path}/contacts")
    expect north.post(path, json.encode(listed(joint.south, di))).status() == 403
    expect north.put("{path}/2", `{"email":"di@north.example"}`).status() == 403
    expect north.delete("{path}/2").status() == 403
    expect north.put("{joint.path}/delegation", `{"replaces_version":1,"contacts":[]}`).status()
      == 403

    expect refusal(joint.move_contact(2, ann)) == "409 address_taken"
    expect refusal(joint.add_contact(joint.south, ann)) == "409 address_taken"
    expect refusal(joint.add_contact(east, di)) == "409 not_a_holder"
    expect joint.move_contact(9, di).status() == 404
    expect operator().delete("/blocks/9/contacts/2").status() == 404
  })
}

test "an address that couldn't be mailed in lower case is refused" {
  with_server(() => {
    (joint, email) = (add_joint_block(), "di@[IPv6:2001:db8::1]")
    contacts: List<Listed> = [listed(joint.north, email), listed(joint.south, bo)]
    expect desk.register("10.0.0.0/8", contacts).status() == 400
    expect joint.delegate(1, contacts).status() == 400
    expect joint.add_contact(joint.north, email).status() == 400
    expect joint.move_contact(1, email).status() == 400
  })
}

// ## Delegating a block whose contacts have been edited

// The block's version and its count of edits.
fn revision(seen: Reply) -> (Int, Int) { (seen.int_at("version"), seen.int_at("contact_edits")) }

test "a delegation from an earlier reading doesn't undo a change of address" {
  with_server(() => {
    (joint, moved) = (add_joint_block(), "bo@new.example")
    first = operator().get(joint.path)
    contacts = [listed(joint.north, ann), listed(joint.south, bo), listed(joint.south, cy)]
    for _ in 0..2 { expect joint.move_contact(2, moved).status() == 204 }

    refused = joint.delegate(1, contacts, each(none, some(0), some(2)))
    expect refused.status() == 409 and refused.text_at("code") == "stale_contacts"
    now = operator().get(joint.path)
    expect now.text_at("contacts.1.email") == moved
    expect revision(first) == (1, 0) and revision(now) == (1, 1)

    // That's judged after the version, and before the list.
    expect refusal(joint.delegate(2, contacts, 0)) == "409 stale_version"
    expect refusal(joint.delegate(1, [], 0)) == "409 stale_contacts"

    accepted = joint.delegate(1, contacts, 1)
    expect accepted.status() == 200 and revision(accepted) == (2, 0)
    expect refusal(joint.delegate(1, contacts, 1)) == "409 stale_version"
  })
}

test "edits that aren't refused are counted, until the version goes up" {
  with_server(() => {
    (joint, since) = (add_joint_block(), checkpoint())
    expect joint.add_contact(joint.north, di).status() == 201
    expect joint.remove_contact(3).status() == 204
    expect refusal(joint.remove_contact(2)) == "409 last_contact"
    expect revision(operator().get(joint.path)) == (1, 2)

    id = joint.propose("new.example.net")
    for email in [ann, bo, di] { expect desk.approve(since, id, email).status() == 200 }
    expect revision(joint.north.client.get(joint.path)) == (2, 0)
    expect joint.delegate(2, [listed(joint.north, ann), listed(joint.south, bo)]).status() == 200

    expect joint.move_contact(1, di).status() == 204
    expect revision(correct(joint.path, "192.0.2.0/24")) == (3, 1)
    expect revision(correct(joint.path, "192.0.2.0/25")) == (4, 0)
  })
}

test "a delegation is accepted just if its sender saw every edit" (changes: List<ContactEdit>) {
  set_time_limit(5m)
  with_server(() => {
    joint = add_joint_block()
    contacts = [listed(joint.north, ann), listed(joint.south, bo)]

    // A reading stays out of date, even if a later edit puts things back.
    var current = operator().get(joint.path), out_of_date = List<Reply>()
    for change in changes {
      send_edit(joint, change)
      now = operator().get(joint.path)
      if ["version", "contacts"].any(field => now.json_at(field) != current.json_at(field)) {
        out_of_date.push(replace(edit current, now))
      }

      for seen in out_of_date.last_items(3) {
        expect delegate_from(joint, seen, contacts).status() == 409
      }

      expect operator().get(joint.path).body == current.body
    }

    expect delegate_from(joint, current, contacts).status() == 200
  })
}

test "a delegation that races an edit of the contacts never undoes it" {
  set_time_limit(5m)
  with_server(() => {
    joint = add_joint_block()
    contacts = [listed(joint.north, ann), listed(joint.south, bo), listed(joint.south, cy)]
    (change, edited) = each<(ContactEdit, List<Text>)>(
      (:add(true, 3), [ann, bo, cy, di]),
      (:move(1, 3), [ann, di, cy]),
      (:remove(2), [ann, bo]),
    )

    (delegation, _) = simulate(
      only: [],
      () => tasks.all(() => joint.delegate(1, contacts), () => send_edit(joint, change)),
    )

    expect addresses_of(joint) == edited
    expect delegation.status() == 200 or refusal(delegation) == "409 stale_contacts"
    expect revision(operator().get(joint.path))
      == if delegation.status() == 200 { (2, 1) } else { (1, 1) }
  })
}

// ## Correcting a prefix

// This was meant to be 192.0.2.0/24, which it has a route for.
const mistyped = BlockPlan {
  prefix: "192.0.2.0/23",
  south_contacts: [bo],
  routes: [route(64500, "192.0.2.0/24")],
}

fn propose_route(joint: Joint, prefix: Str) -> Reply {
  joint.send_proposal(joint.north, [route(64501, prefix)])
}

fn is_conflict(reply: Reply, code: Str, named: Str) -> Bool {
  refusal(reply) == "409 {code}" and reply.text_at("error").ends_with(" {named}")
}

fn review_of(since: Checkpoint, id: Int, email: Str) -> Reply {
  anonymous()
    .post("/proposals/{id}/review", "email={email}&code={code_for(since, id, email)}", :form)
}

test "a correction changes just the prefix and version, is mailed, and frees the addresses that it drops" {
  with_server(() => {
    (joint, theirs, since) = (add_joint_block(mistyped), add_east_and_west(), checkpoint())
    expect refusal(desk.register("192.0.3.0/24", theirs)) == "409 overlaps"

    was = operator().get(joint.path).body
    corrected = correct(joint.path, "192.0.2.0/24")
    expect corrected.status() == 200 and corrected.text_at("prefix") == "192.0.2.0/24"
    expect corrected.body
      == was.replace("192.0.2.0/23", "192.0.2.0/24").replace(`"version":1`, `"version":2`)
    expect corrected.body == operator().get(joint.path).body
    expect joint.north.client.get("/blocks").text_at("items.0.prefix") == "192.0.2.0/24"
    wait(30s)
    expect since.outgoing_calls("MAIL").map(letter => letter.header("subject"))
      == List.filled(2, "The block 192.0.2.0/23 is now 192.0.2.0/24")

    expect desk.register("192.0.3.0/24", theirs).status() == 201
    expect refusal(desk.register("192.0.2.0/24", theirs)) == "409 prefix_taken"
  })
}

test "after a correction, proposals are checked against the new prefix, and give it" {
  with_server(() => {
    (joint, since) = (add_joint_block(mistyped), checkpoint())
    expect correct(joint.path, "192.0.2.0/24").status() == 200
    wait(5s)  // for its notices, so that the code is the last mail
    expect refusal(propose_route(joint, "192.0.3.0/24")) == "400 outside_block"

    id = propose_route(joint, "192.0.2.0/25").int_at("id")
    title = "Proposal {id} to change 192.0.2.0/24"
    expect review_of(since, id, bo).body.contains("<h1>{title}</h1>")
    expect last_as_reply(since.outgoing_calls("MAIL {bo}")).header("subject") == title
    expect desk.approve(since, id, ann).text_at("status") == "pending"
    expect desk.approve(since, id, bo).text_at("status") == "applied"
    expect operator().get(joint.path).text_at("routes.0.prefix") == "192.0.2.0/25"
  })
}

test "a correction can't leave out one of the block's routes, and can take in more addresses" {
  with_server(() => {
    joint = add_joint_block(mistyped)
    was = operator().get(joint.path).body
    for prefix in ["192.0.3.0/24", "192.0.2.0/25", "2001:db8::/32", "::ffff:192.0.2.0/119"] {
      expect is_conflict(correct(joint.path, prefix), "outside_block", "192.0.2.0/24")
      expect operator().get(joint.path).body == was
    }

    expect correct(joint.path, "192.0.0.0/22").status() == 200
    expect is_conflict(
      desk.register("192.0.1.0/24", add_east_and_west()),
      "overlaps",
      "192.0.0.0/22",
    )
  })
}

test "a correction can't take another block's addresses, which is said before a route that's outside" {
  with_server(() => {
    joint = add_joint_block(mistyped)
    (was, other) = (operator().get(joint.path), desk.register("192.0.0.0/24", add_east_and_west()))
    expect refusal(correct(joint.path, "192.0.0.0/24")) == "409 prefix_taken"
    for prefix in ["192.0.0.0/22", "192.0.0.0/25"] {
      expect is_conflict(correct(joint.path, prefix), "overlaps", "192.0.0.0/24")
    }

    for reply in [was, other] {
      expect operator().get("/blocks/{reply.int_at("id")}").body == reply.body
    }
  })
}

test "a block with no routes can move to IPv6, and a correction can be repeated in any spelling" {
  with_server(() => {
    (_, theirs) = (add_joint_block(mistyped), add_east_and_west())
    path = desk.path_of(desk.register("198.51.100.0/24", theirs, name_servers: ["b.example"]))

    first = correct(path, "2001:DB8:0:0::/48")
    expect first.status() == 200 and first.text_at("prefix") == "2001:db8::/48"
    expect first.json_at("name_servers") == `["b.example"]`
    for prefix in ["2001:DB8:0:0::/48", "2001:db8::/48"] {
      again = correct(path, prefix)
      expect again.status() == 200 and again.body == first.body
    }

    expect desk.register("198.51.100.0/24", theirs).status() == 201
  })
}

test "a correction takes an operator, a block that exists and a well-formed prefix" {
  with_server(() => {
    joint = add_joint_block(mistyped)
    (was, path) = (operator().get(joint.path).body, "{joint.path}/prefix")
    expect anonymous().put(path, `{"prefix":"192.0.2.0/24"}`).status() == 401
    expect joint.north.client.put(path, `{"prefix":"192.0.2.0/24"}`).status() == 403
    for prefix in ["192.0.2.0/24", "192.0.2.0/23"] {
      expect correct("/blocks/999999", prefix).status() == 404
    }

    expect correct(joint.path, "192.0.2.5/24").status() == 400
    expect operator().put(path, `{}`).status() == 400
    expect operator().get(joint.path).body == was
  })
}

test "a correction lapses every pending proposal, whether or not its routes still fit" {
  with_server(() => {
    (joint, since) = (add_joint_block(mistyped), checkpoint())
    outside = propose_route(joint, "192.0.3.0/24").int_at("id")
    inside = propose_route(joint, "192.0.2.0/25").int_at("id")
    for id in [outside, inside] {
      expect desk.approve(since, id, ann).status() == 200
      _ = code_for(since, id, bo)
    }

    // One that's refused or changes nothing lapses nothing.
    expect correct(joint.path, "192.0.2.0/25").status() == 409
    expect correct(joint.path, "192.0.2.0/23").status() == 200
    expect status_of(outside) == "pending"

    later = checkpoint()
    expect correct(joint.path, "192.0.2.0/24").status() == 200
    for id in [outside, inside] { expect refusal(desk.approve(since, id, bo)) == "409 lapsed" }
    expect review_of(since, outside, bo)
      .contains("The block's delegation, prefix or contacts changed")
    expect review_of(since, inside, bo).contains("Proposal {inside} to change 192.0.2.0/24")
    wait(30s)
    expect later.outgoing_calls("MAIL").size == 2  // Each contact is told of the correction.

    expect correct(joint.path, "192.0.0.0/22").status() == 200
    expect status_of(outside) == "lapsed" and status_of(inside) == "lapsed"
    again = propose_route(joint, "192.0.2.0/25").int_at("id")
    expect desk.approve(later, again, bo).text_at("status") == "pending"
    expect desk.approve(later, again, ann).text_at("status") == "applied"
    expect becomes_true(2m, () => not desk.notices_mailed(later, ann).is_empty())
    expect desk.notices_mailed(later, ann)[0].contains("so it gave 192.0.0.0/22")
  })
}

test "an approval doesn't count for another prefix, even a narrower one or the first one again" {
  with_server(() => {
    (joint, since) = (add_joint_block(), checkpoint())
    id = joint.propose("new.example.net")
    for email in [ann, cy] { expect desk.approve(since, id, email).status() == 200 }
    expect review_of(since, id, bo).contains("Proposal {id} to change 192.0.2.0/24")

    corrected = correct(joint.path, each("2001:db8::/32", "192.0.2.0/25", "192.0.0.0/16"))
    form = "email={bo}&code={code_for(since, id, bo)}&button=approve"
    page = anonymous().post("/proposals/{id}/review", form, :form)
    expect page.status() == 409 and page.contains("This proposal has lapsed")
    expect corrected.status() == 200 and corrected.int_at("version") == 2
    expect joint.name_server() == "old.example.net"

    expect correct(joint.path, "192.0.2.0/24").int_at("version") == 3
    expect refusal(desk.approve(since, id, bo)) == "409 lapsed"
  })
}

test "a correction that's refused or gives the same prefix lapses nothing, and mails nobody" {
  with_server(() => {
    (joint, since) = (add_joint_block(), checkpoint())
    expect desk.register("198.51.100.0/24", add_east_and_west()).status() == 201
    id = joint.propose("new.example.net")
    expect desk.approve(since, id, ann).status() == 200
    for email in [bo, cy] { _ = code_for(since, id, email) }

    later = checkpoint()
    expect correct(joint.path, "192.0.2.0/24").status() == 200
    expect refusal(correct(joint.path, "198.51.100.0/24")) == "409 prefix_taken"
    wait(30s)
    expect later.outgoing_calls("MAIL").is_empty()
    expect operator().get(joint.path).int_at("version") == 1
    expect desk.approve(since, id, bo).text_at("status") == "pending"
    expect desk.approve(since, id, cy).text_at("status") == "applied"
  })
}

// This has the blocks of `overlapping_blocks`, and passes the contacts for another.
fn with_overlapping_blocks(scene: fn(List<Listed>)) {
  desk.with_upgraded_server(
    :before_overlap_checks,
    [overlapping_blocks],
    () => scene(add_east_and_west()),
  )
}

test "a block that overlaps another already can keep its prefix, and gets no new one that does" {
  with_overlapping_blocks(_ => {
    expect correct("/blocks/1", "198.51.100.0/24").status() == 200
    expect correct("/blocks/2", "198.51.100.0/23").status() == 200
    expect refusal(correct("/blocks/2", "198.51.100.0/25")) == "409 prefix_taken"
    expect is_conflict(correct("/blocks/2", "198.51.100.0/22"), "overlaps", "198.51.100.0/24")
    expect is_conflict(correct("/blocks/1", "198.51.101.0/24"), "overlaps", "198.51.100.0/23")
  })
}

test "as blocks that overlapped are moved apart, in any order, each keeps its addresses" {
  with_overlapping_blocks(contacts => {
    // Each of these lies in the block whose id is beside it, and in no narrower one.
    parts = [("198.51.101.0/26", 2), ("198.51.100.128/26", 1), ("198.51.100.0/26", 3)]
    var left: List<Int> = [1, 2, 3]
    for _ in 0..3 {
      id = left.remove(each(0..left.size))
      expect correct("/blocks/{id}", "172.{id}.0.0/16").status() == 200
      expect is_conflict(desk.register("172.{id}.1.0/24", contacts), "overlaps", "172.{id}.0.0/16")
      for (part, inside) in parts {
        if left.has(inside) {
          expect refusal(desk.register(part, contacts)) == "409 overlaps"
        }
      }
    }

    expect desk.register("198.51.100.0/22", contacts).status() == 201
  })
}

test "in any order, a block is corrected just if it would share no address with another" {
  set_time_limit(2m)
  with_server(() => {
    contacts = add_north_and_south()
    var held = ["10.0.0.0/9", "2001:db8::/65", "::ffff:10.0.0.0/104"].map(text => net(text))
    for prefix in held { expect desk.register("{prefix}", contacts).status() == 201 }

    first = each(0..3)
    for step, prefix in prefixes + prefixes.reversed() {
      at = (first + step) % 3
      reply = correct("/blocks/{at + 1}", prefix)
      sharing = held.filter(other => other != held[at] and other.overlaps(net(prefix)))
      if sharing.is_empty() {
        expect reply.status() == 200
        held[at] = net(prefix)
      } else if sharing.has(net(prefix)) {
        expect refusal(reply) == "409 prefix_taken"
      } else {
        expect sharing.any(other => is_conflict(reply, "overlaps", "{other}"))
      }

      expect operator().get("/blocks/{at + 1}").text_at("prefix") == "{held[at]}"
    }
  })
}

test "a correction that races another, or a registration, for some addresses is told who won" {
  set_time_limit(5m)
  with_server(() => {
    contacts = add_north_and_south()
    for prefix in ["10.1.0.0/16", "10.2.0.0/16"] { _ = desk.register(prefix, contacts) }

    (ours, theirs) = ("2001:db8::/32", each("2001:db8::/32", "2001:db8:1::/48"))
    is_registration = each(true, false)
    (own, rival) = simulate(
      only: [],
      () => tasks.all(
        () => correct("/blocks/1", ours),
        () => if is_registration {
          desk.register(theirs, contacts)
        } else {
          correct("/blocks/2", theirs)
        },
      ),
    )

    (winner, loser) = if own.status() == 200 { (own, rival) } else { (rival, own) }
    expect winner.status() == 200 or (is_registration and winner.status() == 201)
    expect refusal(loser) == if ours == theirs { "409 prefix_taken" } else { "409 overlaps" }
    expect ours == theirs or is_conflict(loser, "overlaps", winner.text_at("prefix"))
    expect operator().get("/blocks").body.count("2001:db8:") == 1
  })
}

test "a route can't get outside the block by being proposed or approved during a correction" {
  set_time_limit(5m)
  with_server(() => {
    (joint, since) = (add_joint_block(mistyped), checkpoint())
    id = propose_route(joint, "192.0.3.0/24").int_at("id")
    expect desk.approve(since, id, ann).status() == 200
    _ = code_for(since, id, bo)

    is_approval = each(true, false)
    (correction, rival) = simulate(
      only: [],
      () => tasks.all(
        () => correct(joint.path, "192.0.2.0/24"),
        () => if is_approval {
          desk.approve(since, id, bo)
        } else {
          propose_route(joint, "192.0.3.0/25")
        },
      ),
    )

    now = operator().get(joint.path)
    kept = (now.text_at("prefix"), now.text_at("routes.0.prefix"))
    expect operator().get("/proposals").int_at("items.size") == 0
    if is_approval and rival.status() == 200 {
      expect is_conflict(correction, "outside_block", "192.0.3.0/24")
      expect kept == ("192.0.2.0/23", "192.0.3.0/24")
    } else {
      expect correction.status() == 200 and kept == ("192.0.2.0/24", "192.0.2.0/24")
      expect rival.status() == 201
        or refusal(rival) == if is_approval { "409 lapsed" } else { "400 outside_block" }
    }
  })
}

test "a block keeps its addresses when the two around it get a correction at once" {
  set_time_limit(5m)
  with_overlapping_blocks(contacts => {
    statuses = simulate(only: [], () => tasks.map_index(2, at => {
      correct("/blocks/{at + 1}", "172.{at}.0.0/16").status()
    }))

    expect statuses == [200, 200]
    for prefix in ["198.51.100.0/26", "172.0.0.0/24", "172.1.0.0/24"] {
      expect refusal(desk.register(prefix, contacts)) == "409 overlaps"
    }

    expect desk.register("198.51.100.128/25", contacts).status() == 201
  })
}
