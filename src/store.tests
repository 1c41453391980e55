import keys { KeyChecks }
import server/db { Db }
import server/scenarios { checkpoint }
import server/test_db
import ./desk { add_joint_block, ann, code_for, status_of, test_keys, with_server }

with scenarios
with Keys, KeyChecks = test_keys()

test "a holder can't change a block that another program has left to them alone" {
  with_server(() => {
    (joint, since) = (add_joint_block(), checkpoint())
    id = joint.propose("new.example.net")
    _ = code_for(since, id, ann)
    with Db = test_db.of_scene() {
      _ = db.execute("delete from contact where holder_id = {joint.south.id}")
      _ = db.execute("update pending_proposal set asked = '[1]'")
    }

    expect desk.approve(since, id, ann).status() == 500
    expect joint.try_propose(joint.north, "other.example.net").status() == 500
    expect status_of(id) == "pending" and joint.name_server() == "old.example.net"

    // An operator repairs it by delegating it anew.
    contacts = [desk.listed(joint.north, ann), desk.listed(joint.south, desk.bo)]
    expect joint.delegate(1, contacts).status() == 200 and status_of(id) == "lapsed"
  })
}

test "a proposal that has ended doesn't apply, even if another program makes it pending again" {
  with_server(() => {
    (joint, since) = (add_joint_block(), checkpoint())
    id = joint.propose("new.example.net")
    for email in [desk.bo, desk.cy] { expect desk.approve(since, id, email).status() == 200 }
    expect desk.reject(since, id, ann).status() == 200
    with Db = test_db.of_scene() {
      _ = db.execute("""
        insert into pending_proposal
        select id, block_id, proposer_id, proposed_at, version, records, asked, approved, 'pending'
        from ended_proposal
        """)
    }

    expect desk.approve(since, id, ann).status() == 500
    expect joint.name_server() == "old.example.net"
  })
}
