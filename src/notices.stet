// Tells each contact when a change has applied or the prefix has been corrected, and an address
// when it's taken off a block.
import addr { Net }
import error
import json { Json }
import sql { Row }
import server/db { Tx }
import server/jobs
import server/jobs_sql
import server/row
import ./access
import ./block { Block }
import ./email { Email }
import ./letters
import ./mailer { Mailer }
import ./records { Records }

// ## Applied changes

// `email` is the contact's address when the change applied. It's none only in a notice from an
// earlier release, which didn't keep it.
data Notice { proposal_id: Int, contact_id: Int, email: Email? = none }
Notice is Json { is_saved = true }

data Notices {}

Notices is jobs_sql.Queue<Text> {
  name = "applied_notices"
  Value = Notice
}

// Call this in the transaction that applies the proposal.
pub fn queue(edit tx: Tx, block_id: Int, proposal_id: Int, saved: Block) {
  claim every contact_id, contact in saved.contacts {
    add(notice: Notice { proposal_id, contact_id, email: contact.email }) returned _
  }

  for contact_id, contact in saved.contacts {
    add(edit tx, block_id, Notice { proposal_id, contact_id, email: contact.email })
  }
}

// A claim can't read the value that the library's `add` is given, so it names this one.
fn add(edit tx: Tx, block_id: Int, notice: Notice) {
  claim jobs_sql.Queue.add returned _

  Notices {}.add(edit tx, "{block_id}", notice)
}

pub fn send_queued(by: Mailer) {
  Notices {}.run_calls(:one_peer, (_: Text, job: jobs.Job<Notice>) => send(by, job))
}

// `email` is the contact's address now, unless they've been removed.
data Applied is Row { email: Email?, prefix: Net, records: json.AsText<Records> }

fn send(by: Mailer, job: jobs.Job<Notice>) {
  // Whatever has become of the contact, it isn't done until the relay has taken a letter.
  claim if succeeds { Mailer.send returned _ }

  notice = job.value
  found = row.required(db.one<Applied>("""
    select contact.email, block.prefix, ended_proposal.records
    from {access.all_ended()}
    join {access.all_blocks()} on block.id = ended_proposal.block_id
    left join {access.all_contacts()}
      on contact.block_id = block.id and contact.id = {notice.contact_id}
    where ended_proposal.id = {notice.proposal_id}
    """))

  to = found.email
    else notice.email
    else fail jobs.give_up(error.other("the contact was removed before notices kept an address"))
  letter = letters.applied_letter(notice.proposal_id, found.prefix, found.records.value)
  by.send(to, letter, key: job.idempotency_key)
}

// ## Removed addresses

// This holds the address itself, since the block no longer does.
data Removal { block_id: Int, email: Email }
Removal is Json { is_saved = true }

data Removals {}

Removals is jobs_sql.Queue<Text> {
  name = "removal_notices"
  Value = Removal
}

// Call this in the transaction that saves the block. `earlier` has the addresses that it listed.
pub fn queue_removals(edit tx: Tx, block_id: Int, earlier: [Email], saved: Block) {
  // Each address that has gone is told, and no other.
  claim every email in earlier {
    if succeeds and (every _, contact in saved.contacts { contact.email != email }) {
      add_removal(removal: Removal { block_id, email }) returned _
    }
  }

  claim before add_removal(_, removal) {
    removal.block_id == block_id
      and earlier.has(removal.email)
      and every _, contact in saved.contacts { contact.email != removal.email }
  }

  for email in earlier {
    if not saved.lists(email) { add_removal(edit tx, Removal { block_id, email }) }
  }
}

// Like `add`, this is for claims to name.
fn add_removal(edit tx: Tx, removal: Removal) {
  claim jobs_sql.Queue.add returned _

  Removals {}.add(edit tx, "{removal.block_id}", removal)
}

pub fn send_queued_removals(by: Mailer) {
  Removals {}.run_calls(:one_peer, (_: Text, job: jobs.Job<Removal>) => send_removal(by, job))
}

fn send_removal(by: Mailer, job: jobs.Job<Removal>) {
  // It goes to the address that was taken off, whatever the block lists by now.
  claim before Mailer.send(_, to, _, _, _) { to == job.value.email }
  claim if succeeds { Mailer.send returned _ }

  prefix = row.required(
    db.one<Net>("select prefix from {access.all_blocks()} where id = {job.value.block_id}")
  )
  by.send(job.value.email, letters.removal_letter(prefix), key: job.idempotency_key)
}

// ## Corrected prefixes

// This holds all that its letter needs, since the prefix and the contacts may change again.
data Correction { email: Email, was: Net, now: Net }
Correction is Json { is_saved = true }

data Corrections {}

Corrections is jobs_sql.Queue<Text> {
  name = "correction_notices"
  Value = Correction
}

// Call this in the transaction that saves the block. `was` is the prefix that it had.
pub fn queue_corrections(edit tx: Tx, block_id: Int, was: Net, saved: Block) {
  // If the prefix has changed, each address that's listed is told, and otherwise nobody is.
  claim every _, contact in saved.contacts {
    if succeeds and was != saved.delegation.prefix {
      add_correction(correction: Correction {
        email: contact.email,
        was,
        now: saved.delegation.prefix,
      }) returned _
    }
  }

  claim before add_correction(_, _, correction) {
    correction.was == was
      and correction.now == saved.delegation.prefix
      and correction.was != correction.now
      and any _, contact in saved.contacts { contact.email == correction.email }
  }

  now = saved.delegation.prefix
  if now == was { return }
  for _, contact in saved.contacts {
    add_correction(edit tx, block_id, Correction { email: contact.email, was, now })
  }
}

// Like `add`, this is for claims to name.
fn add_correction(edit tx: Tx, block_id: Int, correction: Correction) {
  claim jobs_sql.Queue.add returned _

  Corrections {}.add(edit tx, "{block_id}", correction)
}

pub fn send_queued_corrections(by: Mailer) {
  Corrections {}.run_calls(
    :one_peer,
    (_: Text, job: jobs.Job<Correction>) => send_correction(by, job),
  )
}

fn send_correction(by: Mailer, job: jobs.Job<Correction>) {
  // It goes to the address that was listed, whatever the block lists by now.
  claim before Mailer.send(_, to, _, _, _) { to == job.value.email }
  claim if succeeds { Mailer.send returned _ }

  letter = letters.correction_letter(job.value.was, job.value.now)
  by.send(job.value.email, letter, key: job.idempotency_key)
}
