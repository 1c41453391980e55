import keys { KeyChecks }
import server/scenarios { becomes_true, checkpoint, consistently, kill, set_peer, start, wait }
import ./desk { add_joint_block, ann, bo, code_for, cy, notices_mailed, test_keys, with_server }

with scenarios
with Keys, KeyChecks = test_keys()

test "each contact is told once of a change that applied, even after an outage and a crash" {
  with_server(() => {
    (joint, since) = (add_joint_block(), checkpoint())
    (id, _lapses) = (joint.propose("new.example.net"), joint.propose("other.example.net"))
    expect desk.reject(since, joint.propose("bad.example.net"), bo).status() == 200
    for email in [ann, bo] { expect desk.approve(since, id, email).status() == 200 }
    _ = code_for(since, id, cy)
    expect notices_mailed(since, ann).is_empty()

    set_peer("smtp", :down)
    for _ in 0..2 {
      expect desk.approve(since, id, cy).text_at("status") == "applied"
    }

    kill()
    set_peer("smtp", :ok)
    start([])

    contacts = [ann, bo, cy]
    expect becomes_true(2m, () => contacts.all(email => notices_mailed(since, email).size == 1))
    expect consistently(30s, () => contacts.all(email => notices_mailed(since, email).size == 1))
    expect notices_mailed(since, bo)[0].contains("reverse-lookup server new.example.net")
  })
}

test "a notice goes to a contact who wasn't asked, follows one who moves, and skips one who's gone" {
  with_server(() => {
    (joint, since) = (add_joint_block(), checkpoint())
    (di, moved) = ("di@north.example", "bo@elsewhere.example")
    id = joint.propose("new.example.net")
    added = json.encode(desk.listed(joint.north, di))
    expect desk.operator().post("{joint.path}/contacts", added).status() == 201
    for email in [ann, bo] { expect desk.approve(since, id, email).status() == 200 }
    _ = code_for(since, id, cy)

    set_peer("smtp", :down)
    expect desk.approve(since, id, cy).text_at("status") == "applied"
    expect joint.move_contact(2, moved).status() == 204
    expect desk.operator().delete("{joint.path}/contacts/3").status() == 204
    wait(5s)
    set_peer("smtp", :ok)
    wait(2m)
    expect [ann, di, moved, bo, cy].map(email => notices_mailed(since, email).size)
      == [1, 1, 1, 0, 0]
  })
}
