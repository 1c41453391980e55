// Adding and removing a block's contacts, and changing their addresses.
import json
import keys { KeyChecks }
import server/scenarios { checkpoint, last_as_reply, set_peer, wait }
import ./desk {
  Listed, add_holder, add_joint_block, ann, bo, code_for, codes_mailed, cy, di, listed, operator,
  refusal, status_of, test_keys, with_server,
}

with scenarios
with Keys, KeyChecks = test_keys()

test "a contact whose address changes has to confirm again at the new one" {
  with_server(() => {
    (joint, since) = (add_joint_block(), checkpoint())
    id = joint.propose("new.example.net")
    for email in [ann, bo] { expect desk.approve(since, id, email).status() == 200 }
    expect joint.move_contact(2, "BO@south.example").status() == 204  // It's the same address.
    expect joint.move_contact(1, di).status() == 204
    expect operator().get("/proposals/{id}").json_at("approved") == "[2]"
    expect desk.approve(since, id, cy).text_at("status") == "pending"

    old_code = code_for(since, id, ann)
    expect refusal(desk.answer(each("approve", "reject"), id, each(ann, di), old_code))
      == "403 bad_code"
    expect desk.approve(since, id, di).text_at("status") == "applied"
  })
}

test "listing a contact again as they are is no edit, and mails a code if they haven't approved" {
  with_server(() => {
    (joint, since) = (add_joint_block(), checkpoint())
    id = joint.propose("new.example.net")
    first_code = code_for(since, id, bo)
    _ = code_for(since, id, cy)
    expect desk.approve(since, id, ann).status() == 200

    later = checkpoint()
    expect joint.move_contact(1, ann).status() == 204
    wait(30s)
    expect later.outgoing_calls("MAIL").is_empty()

    expect joint.move_contact(2, bo).status() == 204
    wait(30s)
    expect codes_mailed(later, id, bo).size == 1 and later.outgoing_calls("MAIL").size == 1

    again = joint.add_contact(joint.south, cy)
    expect again.status() == 201 and again.int_at("id") == 3
    wait(30s)
    expect codes_mailed(later, id, cy).size == 1 and later.outgoing_calls("MAIL").size == 2

    expect operator().get(joint.path).int_at("contact_edits") == 0
    expect operator().get("/proposals/{id}").json_at("approved") == "[1]"
    expect desk.answer("approve", id, bo, first_code).status() == 200
    expect operator().get("/proposals/{id}").json_at("approved") == "[1,2]"
  })
}

test "an old code doesn't come back with its address, for the same contact or another" {
  with_server(() => {
    (joint, since) = (add_joint_block(), checkpoint())
    id = joint.propose("new.example.net")
    old_code = code_for(since, id, ann)
    expect joint.move_contact(1, di).status() == 204

    later = checkpoint()
    expect joint.move_contact(each(1, 2), ann).status() == 204
    expect refusal(desk.answer("approve", id, ann, old_code)) == "403 bad_code"
    expect desk.approve(later, id, ann).status() == 200
  })
}

test "a code that's still queued isn't sent to an address that has been replaced" {
  with_server(() => {
    (joint, since) = (add_joint_block(), checkpoint())
    set_peer("smtp", :down)
    id = joint.propose("new.example.net")
    expect joint.move_contact(1, di).status() == 204
    wait(5s)
    set_peer("smtp", :ok)
    for email in [di, bo, cy] { _ = code_for(since, id, email) }
    wait(30s)
    expect codes_mailed(since, id, ann).is_empty() and codes_mailed(since, id, di).size == 1
  })
}

test "a contact who's added later isn't waited for, but can reject" {
  with_server(() => {
    (joint, since) = (add_joint_block(), checkpoint())
    (id, other) = (joint.propose("a.example.net"), joint.propose("b.example.net"))
    for _ in 0..2 {
      added = joint.add_contact(joint.north, di)
      expect added.status() == 201 and operator().get(joint.path).int_at("contacts.size") == 4
    }

    expect refusal(desk.approve(since, id, di)) == "409 not_asked"
    expect last_as_reply(since.outgoing_calls("MAIL {di}"))
      .contains("doesn't wait for your approval")
    expect desk.reject(since, other, di).text_at("status") == "rejected"
    for email in [ann, bo, cy] { expect desk.approve(since, id, email).status() == 200 }
    expect status_of(id) == "applied"
  })
}

test "removing a contact lapses the proposals that asked them, and each holder keeps one" {
  with_server(() => {
    (joint, since) = (add_joint_block(), checkpoint())
    id = joint.propose("new.example.net")
    for email in [ann, bo] { expect desk.approve(since, id, email).status() == 200 }

    later = joint.add_contact(joint.north, di)
    expect joint.remove_contact(later.int_at("id")).status() == 204
    expect status_of(id) == "pending"

    expect joint.remove_contact(3).status() == 204
    expect status_of(id) == "lapsed" and joint.name_server() == "old.example.net"
    expect joint.remove_contact(3).status() == 404
    expect refusal(joint.remove_contact(2)) == "409 last_contact"
  })
}

test "only operators change contacts, and never so that one mailbox answers for two" {
  with_server(() => {
    (joint, east) = (add_joint_block(), add_holder("east"))
    (north, path) = (joint.north.client, "{joint.path}/contacts")
    expect north.post(path, json.encode(listed(joint.south, di))).status() == 403
    expect north.put("{path}/2", `{"email":"di@north.example"}`).status() == 403
    expect north.delete("{path}/2").status() == 403
    expect north.put("{joint.path}/delegation", `{"replaces_version":1,"contacts":[]}`).status()
      == 403

    expect refusal(joint.move_contact(2, ann)) == "409 address_taken"
    expect refusal(joint.add_contact(joint.south, ann)) == "409 address_taken"
    expect refusal(joint.add_contact(east, di)) == "409 not_a_holder"
    expect joint.move_contact(9, di).status() == 404
    expect operator().delete("/blocks/9/contacts/2").status() == 404
  })
}

test "an address that couldn't be mailed in lower case is refused" {
  with_server(() => {
    (joint, email) = (add_joint_block(), "di@[IPv6:2001:db8::1]")
    contacts: List<Listed> = [listed(joint.north, email), listed(joint.south, bo)]
    expect desk.register("10.0.0.0/8", contacts).status() == 400
    expect joint.delegate(1, contacts).status() == 400
    expect joint.add_contact(joint.north, email).status() == 400
    expect joint.move_contact(1, email).status() == 400
  })
}
