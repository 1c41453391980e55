// Tells each contact when a change has applied.
import addr { Net }
import json { Json }
import sql { Row }
import server/db { Tx }
import server/jobs
import server/jobs_sql
import ./access
import ./email { Email }
import ./letters
import ./mailer { Mailer }
import ./records { Records }

data Notice { proposal_id: Int, contact_id: Int }
Notice is Json { is_saved = true }

data Notices {}

Notices is jobs_sql.Queue<Text> {
  name = "applied_notices"
  Value = Notice
}

// Call this in the transaction that applies the proposal.
pub fn queue(edit tx: Tx, block_id: Int, proposal_id: Int, contact_ids: [Int]) {
  claim every contact_id in contact_ids {
    add(notice: Notice { proposal_id, contact_id }) returned _
  }

  for contact_id in contact_ids { add(edit tx, block_id, Notice { proposal_id, contact_id }) }
}

// A claim can't read the value that the library's `add` is given, so it names this one.
fn add(edit tx: Tx, block_id: Int, notice: Notice) {
  claim jobs_sql.Queue.add returned _

  Notices {}.add(edit tx, "{block_id}", notice)
}

pub fn send_queued(by: Mailer) {
  Notices {}.run_calls(:one_peer, (_: Text, job: jobs.Job<Notice>) => send(by, job))
}

data Applied is Row { email: Email, prefix: Net, records: json.AsText<Records> }

fn send(by: Mailer, job: jobs.Job<Notice>) {
  notice = job.value

  // There's nobody to tell if the contact has been removed since.
  found = db.one<Applied>("""
    select contact.email, block.prefix, ended_proposal.records
    from {access.all_ended()}
    join {access.all_blocks()} on block.id = ended_proposal.block_id
    join {access.all_contacts()} on contact.block_id = block.id
    where ended_proposal.id = {notice.proposal_id} and contact.id = {notice.contact_id}
    """)
    else return

  letter = letters.applied_letter(notice.proposal_id, found.prefix, found.records.value)
  by.send(found.email, letter, key: job.idempotency_key)
}
