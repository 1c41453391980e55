// Delegating a block anew.
import json
import keys { KeyChecks }
import tasks
import server/scenarios { Reply, checkpoint }
import ./desk {
  Listed, add_holder, add_joint_block, ann, bo, code_for, correct, cy, di, eve, listed, operator,
  refusal, revision, test_keys, with_server,
}
import ./edits { ContactEdit, addresses_of, delegate_from, send_edit }

with scenarios
with Keys, KeyChecks = test_keys()

test "a proposal lapses when the block is delegated anew, and a former holder loses the block" {
  with_server(() => {
    (joint, east, since) = (add_joint_block(), add_holder("east"), checkpoint())
    id = joint.propose("new.example.net")
    for email in [ann, cy] { expect desk.approve(since, id, email).status() == 200 }
    _ = code_for(since, id, bo)

    contacts: List<Listed> = [listed(joint.south, bo), listed(east, eve)]
    expect joint.delegate(1, contacts).int_at("version") == 2
    expect refusal(desk.approve(since, id, bo)) == "409 lapsed"
    expect joint.name_server() == "old.example.net"
    expect joint.north.client.get(joint.path).status() == 404
    expect joint.try_propose(joint.north, "new.example.net").status() == 404

    next = joint.try_propose(east, "new.example.net").int_at("id")
    expect refusal(joint.delegate(1, contacts)) == "409 stale_version"
    expect refusal(joint.delegate(2, [listed(joint.south, bo)])) == "400 holder_count"
    expect desk.approve(since, next, bo).text_at("status") == "pending"
    expect desk.approve(since, next, eve).text_at("status") == "applied"
  })
}

test "a delegation is judged by its body, its holders, its version and then its count of edits" {
  with_server(() => {
    joint = add_joint_block()
    (was, north) = (operator().get(joint.path).body, listed(joint.north, ann))
    unknown = Listed { holder_id: 999999, email: bo }
    expect refusal(joint.delegate(9, [north, unknown])) == "400 not_a_holder"
    expect refusal(joint.delegate(9, [north])) == "409 stale_version"

    contacts: List<Listed> = [north, listed(joint.south, bo), listed(joint.south, cy)]
    expect refusal(joint.delegate(1, contacts, -1)) == "409 stale_contacts"
    for count in [`1.5`, `"2"`, `null`] {
      body = """
        \{"replaces_version":1,"replaces_contact_edits":{count},"contacts":{json.encode(contacts)}}
        """
      expect operator().put("{joint.path}/delegation", body).status() == 400
    }

    expect operator().get(joint.path).body == was
  })
}

// ## Delegating a block whose contacts have been edited

test "a delegation from an earlier reading doesn't undo a change of address" {
  with_server(() => {
    (joint, moved) = (add_joint_block(), "bo@new.example")
    first = operator().get(joint.path)
    contacts = [listed(joint.north, ann), listed(joint.south, bo), listed(joint.south, cy)]
    for _ in 0..2 { expect joint.move_contact(2, moved).status() == 204 }

    refused = joint.delegate(1, contacts, each(none, some(0), some(2)))
    expect refused.status() == 409 and refused.text_at("code") == "stale_contacts"
    now = operator().get(joint.path)
    expect now.text_at("contacts.1.email") == moved
    expect revision(first) == (1, 0) and revision(now) == (1, 1)

    // That's judged after the version, and before the list.
    expect refusal(joint.delegate(2, contacts, 0)) == "409 stale_version"
    expect refusal(joint.delegate(1, [], 0)) == "409 stale_contacts"

    accepted = joint.delegate(1, contacts, 1)
    expect accepted.status() == 200 and revision(accepted) == (2, 0)
    expect refusal(joint.delegate(1, contacts, 1)) == "409 stale_version"
  })
}

test "edits that aren't refused are counted, until the version goes up" {
  with_server(() => {
    (joint, since) = (add_joint_block(), checkpoint())
    expect joint.add_contact(joint.north, di).status() == 201
    expect joint.remove_contact(3).status() == 204
    expect refusal(joint.remove_contact(2)) == "409 last_contact"
    expect revision(operator().get(joint.path)) == (1, 2)

    id = joint.propose("new.example.net")
    for email in [ann, bo, di] { expect desk.approve(since, id, email).status() == 200 }
    expect revision(joint.north.client.get(joint.path)) == (2, 0)
    expect joint.delegate(2, [listed(joint.north, ann), listed(joint.south, bo)]).status() == 200

    expect joint.move_contact(1, di).status() == 204
    expect revision(correct(joint.path, "192.0.2.0/24")) == (3, 1)
    expect revision(correct(joint.path, "192.0.2.0/25")) == (4, 0)
  })
}

test "a delegation is accepted just if its sender saw every edit" (changes: List<ContactEdit>) {
  set_time_limit(5m)
  with_server(() => {
    joint = add_joint_block()
    contacts = [listed(joint.north, ann), listed(joint.south, bo)]

    // A reading stays out of date, even if a later edit puts things back.
    var current = operator().get(joint.path), out_of_date = List<Reply>()
    for change in changes {
      send_edit(joint, change)
      now = operator().get(joint.path)
      if ["version", "contacts"].any(field => now.json_at(field) != current.json_at(field)) {
        out_of_date.push(replace(edit current, now))
      }

      for seen in out_of_date.last_items(3) {
        expect delegate_from(joint, seen, contacts).status() == 409
      }

      expect operator().get(joint.path).body == current.body
    }

    expect delegate_from(joint, current, contacts).status() == 200
  })
}

test "a delegation that races an edit of the contacts never undoes it" {
  set_time_limit(5m)
  with_server(() => {
    joint = add_joint_block()
    contacts = [listed(joint.north, ann), listed(joint.south, bo), listed(joint.south, cy)]
    (change, edited) = each<(ContactEdit, List<Text>)>(
      (:add(true, 3), [ann, bo, cy, di]),
      (:move(1, 3), [ann, di, cy]),
      (:remove(2), [ann, bo]),
    )

    (delegation, _) = simulate(
      only: [],
      () => tasks.all(() => joint.delegate(1, contacts), () => send_edit(joint, change)),
    )

    expect addresses_of(joint) == edited
    expect delegation.status() == 200 or refusal(delegation) == "409 stale_contacts"
    expect revision(operator().get(joint.path))
      == if delegation.status() == 200 { (2, 1) } else { (1, 1) }
  })
}
