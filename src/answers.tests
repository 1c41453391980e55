import keys { KeyChecks }
import server/scenarios { becomes_true, checkpoint, move_clock, wait }
import ./desk {
  add_holder, add_joint_block, ann, ask_for_code, bo, code_for, codes_mailed, cy, eve, operator,
  refusal, status_of, test_keys, with_server,
}

with scenarios
with Keys, KeyChecks = test_keys()

test "a change applies when the last contact approves, and a second approval counts once" {
  with_server(() => {
    (joint, since) = (add_joint_block(), checkpoint())
    id = joint.propose("new.example.net")
    for email in [ann, ann, bo, ann, bo] {
      expect desk.approve(since, id, email).text_at("status") == "pending"
    }

    expect operator().get("/proposals/{id}").json_at("approved") == "[1,2]"
    expect joint.name_server() == "old.example.net"

    for email in [cy, cy, ann] {
      expect desk.approve(since, id, email).text_at("status") == "applied"
    }

    expect joint.name_server() == "new.example.net"
    expect operator().get(joint.path).int_at("version") == 2
    expect operator().get("/proposals").int_at("items.size") == 0
    expect refusal(desk.reject(since, id, bo)) == "409 applied"
    expect joint.south.client.get("/proposals/{id}").text_at("status") == "applied"
    expect add_holder("east").client.get("/proposals/{id}").status() == 404
  })
}

test "a code is only good for its own contact and proposal" {
  with_server(() => {
    (joint, since) = (add_joint_block(), checkpoint())
    (id, other) = (joint.propose("a.example.net"), joint.propose("b.example.net"))
    code = code_for(since, id, ann)
    for verb in ["approve", "reject"] {
      expect refusal(desk.answer(verb, other, ann, code)) == "403 bad_code"
      expect refusal(desk.answer(verb, 99, ann, code)) == "403 bad_code"
      expect refusal(desk.answer(verb, id, bo, code)) == "403 bad_code"
      expect refusal(desk.answer(verb, id, eve, code)) == "403 bad_code"
      expect refusal(desk.answer(verb, id, ann, "")) == "403 bad_code"
      expect refusal(desk.answer(verb, id, ann, "k7qm-2x9d-ht4b")) == "403 bad_code"
    }

    expect operator().get("/proposals/{id}").json_at("approved") == "[]"
    expect desk.answer("approve", id, "Ann@North.example", code.upper_ascii()).status() == 200
    expect desk.approve(since, other, ann).status() == 200
  })
}

test "any contact can end a proposal, even after approving it" {
  with_server(() => {
    (joint, since) = (add_joint_block(), checkpoint())
    (id, other) = (joint.propose("a.example.net"), joint.propose("b.example.net"))
    for email in [ann, bo] { expect desk.approve(since, id, email).status() == 200 }
    for _ in 0..2 {
      expect desk.reject(since, id, bo).text_at("status") == "rejected"
    }

    expect refusal(desk.approve(since, id, cy)) == "409 rejected"
    expect joint.name_server() == "old.example.net"
    expect status_of(id) == "rejected" and status_of(other) == "pending"
  })
}

test "when one proposal applies, the block's others lapse" {
  with_server(() => {
    (joint, since) = (add_joint_block(), checkpoint())
    (first, second) = (joint.propose("a.example.net"), joint.propose("b.example.net"))
    _ = code_for(since, second, cy)
    for email in [ann, bo] { expect desk.approve(since, second, email).status() == 200 }
    for email in [ann, bo, cy] { expect desk.approve(since, first, email).status() == 200 }
    expect status_of(second) == "lapsed"
    expect refusal(desk.approve(since, second, cy)) == "409 lapsed"
    expect joint.name_server() == "a.example.net"
  })
}

test "a code lasts for three days, and a contact can ask for another" {
  with_server(() => {
    (joint, since) = (add_joint_block(), checkpoint())
    id = joint.propose("new.example.net")
    for email in [ann, bo] { _ = code_for(since, id, email) }
    move_clock(71h)
    expect desk.approve(since, id, ann).status() == 200
    move_clock(2h)
    expect refusal(desk.approve(since, id, bo)) == "403 bad_code"

    later = checkpoint()
    expect ask_for_code(id, eve) == 204 and ask_for_code(id, bo) == 204
    expect desk.approve(later, id, bo).status() == 200
    expect later.outgoing_calls("MAIL").size == 1
  })
}

test "a stranger can't fill a contact's inbox, or end their code" {
  with_server(() => {
    (joint, since) = (add_joint_block(), checkpoint())
    id = joint.propose("new.example.net")
    first = code_for(since, id, ann)
    for _ in 0..10 {
      expect ask_for_code(id, ann) == 204
      wait(1s)
    }

    expect codes_mailed(since, id, ann).size == 5
    wait(55m)
    expect ask_for_code(id, ann) == 204
    wait(30s)
    expect codes_mailed(since, id, ann).size == 5

    wait(10m)
    expect ask_for_code(id, ann) == 204
    expect becomes_true(2m, () => codes_mailed(since, id, ann).size == 6)
    expect desk.answer("approve", id, ann, first).status() == 200
  })
}

test "someone who's a contact of two blocks answers for each with its own code" {
  with_server(() => {
    (joint, east, since) = (add_joint_block(), add_holder("east"), checkpoint())
    added = desk.register("192.0.3.0/24", [desk.listed(east, eve), desk.listed(joint.north, ann)])
    other = desk.Joint { north: joint.north, south: east, path: desk.path_of(added) }
    (id, other_id) = (joint.propose("a.example.net"), other.propose("b.example.net"))
    expect refusal(desk.answer("approve", other_id, ann, code_for(since, id, ann)))
      == "403 bad_code"
    expect refusal(desk.answer("reject", id, eve, code_for(since, other_id, eve))) == "403 bad_code"
    expect ask_for_code(id, eve) == 204

    // Each has its own records and versions.
    for email in [ann, eve] { expect desk.approve(since, other_id, email).status() == 200 }
    expect other.name_server() == "b.example.net" and joint.name_server() == "old.example.net"
    expect status_of(id) == "pending"
    expect operator().get("/proposals/{id}").json_at("approved") == "[]"

    wait(30s)
    expect codes_mailed(since, id, eve).is_empty() and codes_mailed(since, other_id, bo).is_empty()
    expect [ann, eve, bo].map(email => desk.applied_notices(since, email).size) == [1, 1, 0]
  })
}

test "one client address can send 600 answers or requests for a code a minute" {
  set_time_limit(2m)
  with_server(() => {
    (joint, since) = (add_joint_block(), checkpoint())
    id = joint.propose("new.example.net")
    code = code_for(since, id, ann)
    for _ in 0..200 {
      expect desk.answer("approve", id, ann, "wrong").status() == 403
      expect desk.answer("reject", id, ann, "wrong").status() == 403
      expect ask_for_code(id, eve) == 204
    }

    for verb in ["approve", "reject"] { expect desk.answer(verb, id, ann, code).status() == 429 }
    expect ask_for_code(id, ann) == 429
    wait(30s)
    expect desk.answer("approve", id, ann, code).status() == 429
    expect operator().get("/proposals/{id}").json_at("approved") == "[]"

    wait(35s)
    expect desk.answer("approve", id, ann, code).text_at("status") == "pending"
  })
}
