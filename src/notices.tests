import keys { KeyChecks }
import server/scenarios {
  Checkpoint, becomes_true, checkpoint, consistently, kill, last_as_reply, set_peer, start, wait,
}
import ./desk {
  BlockPlan, Joint, add_holder, add_joint_block, ann, bo, code_for, correct, cy, di, listed,
  applied_notices, operator, removal_notices, subjects_mailed, test_keys, wes, with_server,
}
import ./edits { ContactEdit, Pick, addresses_of, contacts_of, mailboxes, send_edit }

with scenarios
with Keys, KeyChecks = test_keys()

test "each contact is told once of a change that applied, even after an outage and a crash" {
  with_server(() => {
    (joint, since) = (add_joint_block(), checkpoint())
    (id, _lapses) = (joint.propose("new.example.net"), joint.propose("other.example.net"))
    expect desk.reject(since, joint.propose("bad.example.net"), bo).status() == 200
    for email in [ann, bo] { expect desk.approve(since, id, email).status() == 200 }
    _ = code_for(since, id, cy)
    expect applied_notices(since, ann).is_empty()

    set_peer("smtp", :down)
    for _ in 0..2 {
      expect desk.approve(since, id, cy).text_at("status") == "applied"
    }

    kill()
    set_peer("smtp", :ok)
    start([])

    contacts = [ann, bo, cy]
    expect becomes_true(2m, () => contacts.all(email => applied_notices(since, email).size == 1))
    expect consistently(30s, () => contacts.all(email => applied_notices(since, email).size == 1))
    expect applied_notices(since, bo)[0].contains("reverse-lookup server new.example.net")
  })
}

test "a notice goes to a contact who wasn't asked, follows one who moves, and reaches one who's gone" {
  with_server(() => {
    (joint, since) = (add_joint_block(), checkpoint())
    moved = "bo@elsewhere.example"
    id = joint.propose("new.example.net")
    expect joint.add_contact(joint.north, di).status() == 201
    for email in [ann, bo] { expect desk.approve(since, id, email).status() == 200 }
    _ = code_for(since, id, cy)

    set_peer("smtp", :down)
    expect desk.approve(since, id, cy).text_at("status") == "applied"
    expect joint.move_contact(2, moved).status() == 204
    expect joint.remove_contact(3).status() == 204
    wait(5s)
    set_peer("smtp", :ok)
    wait(2m)
    expect [ann, di, moved, bo, cy].map(email => applied_notices(since, email).size)
      == [1, 1, 1, 0, 1]
  })
}

// Has a change apply while the relay is down, which leaves its notices queued.
fn apply_in_outage(joint: Joint, since: Checkpoint) {
  (id, contacts) = (joint.propose("new.example.net"), addresses_of(joint))
  for email in contacts { _ = code_for(since, id, email) }
  set_peer("smtp", :down, optional: true)
  for email in contacts { expect desk.approve(since, id, email).status() == 200 }
  expect desk.status_of(id) == "applied"
}

test "a contact who's left out of a new delegation, or passes to another holder, is still told" {
  with_server(() => {
    (joint, east) = (add_joint_block(), add_holder("east"))
    apply_in_outage(joint, checkpoint())
    since = checkpoint()
    expect joint.delegate(2, [listed(joint.north, ann), listed(east, bo)]).status() == 200
    wait(5s)
    set_peer("smtp", :ok)
    wait(2m)

    applied = "Proposal 1 to change 192.0.2.0/24 has applied"
    for email in [ann, bo] { expect subjects_mailed(since, email) == [applied] }
    expect subjects_mailed(since, cy)
      == [applied, "This address is no longer a contact for 192.0.2.0/24"]
  })
}

test "each contact is told of a change, whatever then happens to them" (
  changes: List<ContactEdit>,
) {
  set_time_limit(5m)
  with_server(() => {
    (joint, since) = (add_joint_block(), checkpoint())
    apply_in_outage(joint, since)
    then = contacts_of(joint)
    for change in changes { send_edit(joint, change) }

    now = contacts_of(joint)
    owed = then.map((id, email) => copy (now.get(id) else email))
    wait(1s)
    set_peer("smtp", :ok, optional: true)
    expect becomes_true(10m, () => owed.all(email => not applied_notices(since, email).is_empty()))
    wait(3s)
    expect mailboxes.map(email => applied_notices(since, email).size)
      == mailboxes.map(email => owed.count(other => other == email))
  })
}

// What an earlier release left: a change that has applied, with four notices that are due in a
// minute, and another queue's job. Contact 4 has been removed since.
const queued_notices: Sql = """
  insert into account (name, role) values ('north', 'holder'), ('south', 'holder');
  insert into block (prefix, version, records)
    values ('192.0.2.0/24', 2, '\{"routes":[],"name_servers":["new.example.net"]}');
  insert into contact (block_id, holder_id, email)
    values (1, 2, 'ann@north.example'), (1, 3, 'bo@south.example'), (1, 3, 'cy@south.example');
  insert into ended_proposal
    select 1, 1, 2, now(), 1, records, '[1,2,3,4]', '[1,2,3,4]', 'applied' from block;
  insert into st_call (queue, key, owner, body, added, next)
    select 'applied_notices/', gen_random_uuid(), '1',
      convert_to('\{"proposal_id":1,"contact_id":' || id || '}', 'UTF8'),
      1803891600000, 1803891660000
    from generate_series(1, 4) id;
  insert into st_call (queue, key, owner, body, added, next)
    values ('another/', gen_random_uuid(), '1', 'not JSON', 1803891600000, 1803891660000)
  """

test "the notices that an earlier release queued go out, even to a contact who's then removed" {
  desk.with_upgraded_server(:before_contact_edits, [queued_notices], () => {
    (since, moved) = (checkpoint(), "bo@elsewhere.example")
    joint = desk.inserted_block(1)
    expect joint.move_contact(2, moved).status() == 204
    expect joint.remove_contact(3).status() == 204
    expect applied_notices(since, ann).is_empty()
    wait(2m)
    expect [ann, moved, bo, cy].map(email => applied_notices(since, email).size) == [1, 1, 0, 1]
    expect since.was_logged("the contact was removed before notices kept an address")
  })
}

test "a contact's old address is told once that it's been taken off, and nothing else" {
  with_server(() => {
    (joint, ann2) = (add_joint_block(), "ann2@north.example")
    id = joint.propose("new.example.net")
    wait(30s)

    since = checkpoint()
    for _ in 0..2 { expect joint.move_contact(1, ann2).status() == 204 }

    expect joint.move_contact(1, bo).status() == 409
    _ = code_for(since, id, ann2)
    wait(30s)
    expect [ann, bo, cy].map(email => since.outgoing_calls("MAIL {email}").size) == [1, 0, 0]
    expect removal_notices(since, ann2).is_empty()

    letter = last_as_reply(since.outgoing_calls("MAIL {ann}"))
    expect letter.header("subject") == "This address is no longer a contact for 192.0.2.0/24"
    expect letter.body.trim()
      == "An operator has taken this address off the contacts of 192.0.2.0/24."
    expect [ann2, bo, cy].all(email => not letter.contains(email))
  })
}

test "a contact who's removed or left out of a new delegation is told, even after a crash" {
  with_server(() => {
    joint = add_joint_block(BlockPlan { north_contacts: [ann, di], south_contacts: [bo] })
    since = checkpoint()
    expect desk.refusal(joint.remove_contact(3)) == "409 last_contact"

    set_peer("smtp", :down, optional: true)  // The kill may come before the first try.
    expect joint.remove_contact(2).status() == 204
    kill()
    set_peer("smtp", :ok)
    start([])
    wait(2m)
    expect removal_notices(since, di).size == 1 and since.outgoing_calls("MAIL").size == 1

    contacts = [listed(add_holder("east"), ann), listed(add_holder("west"), wes)]
    expect joint.delegate(1, contacts, replaces_contact_edits: 1).status() == 200
    wait(2m)
    expect removal_notices(since, bo).size == 1 and since.outgoing_calls("MAIL").size == 2
  })
}

test "an address gets one notice for each time that it leaves the list" (
  changes: List<ContactEdit>,
) {
  set_time_limit(5m)
  with_server(() => {
    (joint, since) = (add_joint_block(), checkpoint())

    // So that no notice goes out until the last edit, when its address may be listed again.
    set_peer("smtp", :down, optional: true)
    var dropped = List<Text>()
    for change in changes {
      earlier = addresses_of(joint)
      send_edit(joint, change)
      later = addresses_of(joint)
      dropped += earlier.filter(email => not later.has(email))
    }

    set_peer("smtp", :ok, optional: true)
    expect becomes_true(10m, () => since.outgoing_calls("MAIL").size >= dropped.size)
    wait(3s)
    expect mailboxes.map(email => removal_notices(since, email).size)
      == mailboxes.map(email => dropped.count(other => other == email))
  })
}

test "whatever fails, an address is told just if it has been taken off" {
  set_time_limit(10m)
  with_server(() => {
    (joint, since) = (add_joint_block(), checkpoint())
    simulate(() => {
      _ = joint.move_contact(1, di)
      wait(1s)
    })

    if addresses_of(joint).has(ann) {
      expect consistently(30s, () => removal_notices(since, ann).is_empty())
    } else {
      expect becomes_true(10m, () => not removal_notices(since, ann).is_empty())
    }
  })
}

// ## Corrections

test "those who are listed at each correction are told of it, even after a crash and later edits" {
  with_server(() => {
    (joint, since) = (add_joint_block(), checkpoint())
    set_peer("smtp", :down, optional: true)
    expect correct(joint.path, "10.0.0.0/24").status() == 200
    expect joint.remove_contact(3).status() == 204
    expect joint.add_contact(joint.north, di).status() == 201
    expect correct(joint.path, "10.0.1.0/24").status() == 200
    wait(5s)
    kill()
    start([])
    set_peer("smtp", :ok)
    wait(2m)

    first = "The block 192.0.2.0/24 is now 10.0.0.0/24"
    second = "The block 10.0.0.0/24 is now 10.0.1.0/24"
    for email in [ann, bo] { expect subjects_mailed(since, email) == [second, first] }
    expect subjects_mailed(since, cy)
      == [first, "This address is no longer a contact for 10.0.1.0/24"]
    expect subjects_mailed(since, di) == [second] and since.outgoing_calls("MAIL").size == 7

    letter = last_as_reply(since.outgoing_calls("MAIL {di}"))
    expect letter.body.trim().lines() == [
      "An operator has corrected the block's prefix from 10.0.0.0/24 to 10.0.1.0/24.",
      "Any pending proposals for the block have lapsed.",
    ]
    expect [ann, bo, cy].all(email => not letter.contains(email))
  })
}

// The last one is another block's.
const prefixes: List<Text> = ["192.0.2.0/24", "192.0.2.0/25", "2001:db8::/32", "198.51.100.0/24"]

fn correction_subjects(since: Checkpoint, email: Str) -> List<Text> {
  subjects_mailed(since, email).filter(subject => subject.starts_with("The block "))
}

test "an address gets one notice for each new prefix while it's listed" (
  steps: List<(Pick, ContactEdit)>,
) {
  set_time_limit(5m)
  with_server(() => {
    (joint, since) = (add_joint_block(), checkpoint())
    _ = desk.register(prefixes[3], [listed(joint.north, ann), listed(joint.south, bo)])

    // So that no notice goes out until the prefix and the contacts have changed again.
    set_peer("smtp", :down, optional: true)
    var owed = Map<Text, List<Text>>()
    for (pick, change) in steps {
      was = operator().get(joint.path).text_at("prefix")
      _ = correct(joint.path, prefixes[pick])
      now = operator().get(joint.path).text_at("prefix")
      if now != was {
        for email in addresses_of(joint) {
          owed.get_or_insert(email, []).push("The block {was} is now {now}")
        }
      }

      send_edit(joint, change)
    }

    set_peer("smtp", :ok, optional: true)
    expect becomes_true(
      10m,
      () => owed.all((email, subjects) => correction_subjects(since, email).size >= subjects.size),
    )
    wait(3s)
    for email in mailboxes {
      expect correction_subjects(since, email) == (owed.get(email)?.sorted() else [])
    }
  })
}

test "whatever fails, the contacts are told just if the prefix has been corrected" {
  set_time_limit(10m)
  with_server(() => {
    (joint, since) = (add_joint_block(), checkpoint())
    simulate(() => {
      _ = correct(joint.path, "10.0.0.0/24")
      wait(1s)
    })

    if operator().get(joint.path).text_at("prefix") == "192.0.2.0/24" {
      expect consistently(30s, () => since.outgoing_calls("MAIL").is_empty())
    } else {
      expect becomes_true(
        10m,
        () => [ann, bo, cy].all(email => not correction_subjects(since, email).is_empty()),
      )
    }
  })
}
