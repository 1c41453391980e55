import keys { KeyChecks }
import server/scenarios { becomes_true, checkpoint, consistently, kill, set_peer, start }
import ./desk { add_joint_block, ann, bo, code_for, cy, notices_mailed, test_keys, with_server }

with scenarios
with Keys, KeyChecks = test_keys()

test "each contact is told once of a change that applied, even after an outage and a crash" {
  with_server(() => {
    (joint, since) = (add_joint_block(), checkpoint())
    (id, _lapses) = (joint.propose("new.example.net"), joint.propose("other.example.net"))
    expect desk.reject(since, joint.propose("bad.example.net"), bo).status() == 200
    for email in [ann, bo] { expect desk.approve(since, id, email).status() == 200 }
    _ = code_for(since, id, cy)
    expect notices_mailed(since, ann).is_empty()

    set_peer("smtp", :down)
    for _ in 0..2 {
      expect desk.approve(since, id, cy).text_at("status") == "applied"
    }

    kill()
    set_peer("smtp", :ok)
    start([])

    contacts = [ann, bo, cy]
    expect becomes_true(2m, () => contacts.all(email => notices_mailed(since, email).size == 1))
    expect consistently(30s, () => contacts.all(email => notices_mailed(since, email).size == 1))
    expect notices_mailed(since, bo)[0].contains("reverse-lookup server new.example.net")
  })
}
