// Tells each contact when a change has applied or the prefix has been corrected, and an address
// when it's taken off a block.
import addr { Net }
import error
import json { Json }
import sql { Row }
import server/db { Tx }
import server/http
import server/jobs
import server/jobs_sql
import server/row
import ./access
import ./block { Block }
import ./email { Email }
import ./letters { Letter }
import ./mailer { Mailer }
import ./records { Records }

// ## What every kind of notice shares

// A notice is queued in the transaction that it tells of, and mailed in the background.
trait Notice {
  // Waiting notices are stored under this name, so changing it would leave them behind.
  const queue_name: Literal

  // The only address that it may go to, if that was settled when it was queued.
  spec fixed_address(self) -> Email?

  // This runs at each try to send it.
  compose(self) -> Mail fails error.Error
}

data Mail { to: Email, letter: Letter }

// Each kind has a queue of its own, in which blocks take turns.
data Queue<N: Notice + jobs.Saved> {}

Queue<N: Notice + jobs.Saved> is jobs_sql.Queue<Text> {
  name = N.queue_name
  Value = N
}

// A claim can't read the value that the library's `add` is given, so it names this one.
fn queue<N: Notice + jobs.Saved>(edit tx: Tx, block_id: Int, notice: N) {
  claim jobs_sql.Queue.add returned _

  Queue<N> {}.add(edit tx, "{block_id}", notice)
}

pub fn add_senders(edit router: http.Router<Text>, by: Mailer) {
  from by

  router.background(() => send_queued<AppliedChange>(by))
  router.background(() => send_queued<Removal>(by))
  router.background(() => send_queued<Correction>(by))
}

fn send_queued<N: Notice + jobs.Saved>(by: Mailer) {
  Queue<N> {}.run_calls(:one_peer, (_: Text, job: jobs.Job<N>) => send(by, job))
}

fn send<N: Notice + jobs.Saved>(by: Mailer, job: jobs.Job<N>) {
  // A notice that has a fixed address goes to no other.
  claim before Mailer.send(_, to, _, _, _) {
    if job.value.fixed_address() is some(fixed) { to == fixed }
  }

  // Whatever has become of the contact, it isn't done until the relay has taken a letter.
  claim if succeeds { Mailer.send returned _ }

  mail = job.value.compose()
  by.send(mail.to, mail.letter, key: job.idempotency_key)
}

// ## Applied changes

// `email` is the contact's address when the change applied. It's none only in a notice from an
// earlier release, which didn't keep it.
pub data AppliedChange { proposal_id: Int, contact_id: Int, email: Email? = none }
pub AppliedChange is Json { is_saved = true }

// `email` is the contact's address now, unless they've been removed.
data AppliedRow is Row { email: Email?, prefix: Net, records: json.AsText<Records> }

pub AppliedChange is Notice {
  queue_name = "applied_notices"

  // It follows a contact whose address has changed.
  spec fn fixed_address(self) -> Email? { none }

  fn compose(self) -> Mail {
    found = row.required(db.one<AppliedRow>("""
      select contact.email, block.prefix, ended_proposal.records
      from {access.all_ended()}
      join {access.all_blocks()} on block.id = ended_proposal.block_id
      left join {access.all_contacts()}
        on contact.block_id = block.id and contact.id = {@contact_id}
      where ended_proposal.id = {@proposal_id}
      """))

    to = found.email
      else @email
      else fail jobs.give_up(error.other("the contact was removed before notices kept an address"))
    Mail { to, letter: letters.applied_letter(@proposal_id, found.prefix, found.records.value) }
  }
}

// Call this in the transaction that applies the proposal.
pub fn queue_applied(edit tx: Tx, block_id: Int, proposal_id: Int, saved: Block) {
  // Each contact is told of this proposal, and nobody else is.
  claim every contact_id, contact in saved.contacts {
    queue<AppliedChange>(notice: AppliedChange {
      proposal_id,
      contact_id,
      email: contact.email,
    }) returned _
  }

  claim before queue<AppliedChange>(_, _, applied) {
    applied.proposal_id == proposal_id
      and saved.contacts.get(applied.contact_id) is some(contact)
      and applied.email == contact.email
  }

  for contact_id, contact in saved.contacts {
    queue(edit tx, block_id, AppliedChange { proposal_id, contact_id, email: contact.email })
  }
}

// ## Removed addresses

// This holds the address itself, since the block no longer does.
pub data Removal { block_id: Int, email: Email }
pub Removal is Json { is_saved = true }

pub Removal is Notice {
  queue_name = "removal_notices"

  // It goes to the address that was taken off, whatever the block lists by now.
  spec fn fixed_address(self) -> Email? { @email }

  fn compose(self) -> Mail {
    prefix =
      row.required(db.one<Net>("select prefix from {access.all_blocks()} where id = {@block_id}"))
    Mail { to: @email, letter: letters.removal_letter(prefix) }
  }
}

// Call this in the transaction that saves the block. `earlier` has the addresses that it listed.
pub fn queue_removals(edit tx: Tx, block_id: Int, earlier: [Email], saved: Block) {
  // Each address that has gone is told, and no other.
  claim every email in earlier {
    if succeeds and (every _, contact in saved.contacts { contact.email != email }) {
      queue<Removal>(notice: Removal { block_id, email }) returned _
    }
  }

  claim before queue<Removal>(_, _, removal) {
    removal.block_id == block_id
      and earlier.has(removal.email)
      and every _, contact in saved.contacts { contact.email != removal.email }
  }

  for email in earlier {
    if not saved.lists(email) { queue(edit tx, block_id, Removal { block_id, email }) }
  }
}

// ## Corrected prefixes

// This holds all that its letter needs, since the prefix and the contacts may change again.
pub data Correction { email: Email, was: Net, now: Net }
pub Correction is Json { is_saved = true }

pub Correction is Notice {
  queue_name = "correction_notices"

  // It goes to the address that was listed, whatever the block lists by now.
  spec fn fixed_address(self) -> Email? { @email }

  fn compose(self) -> Mail {
    Mail { to: @email, letter: letters.correction_letter(@was, @now) }
  }
}

// Call this in the transaction that saves the block. `was` is the prefix that it had.
pub fn queue_corrections(edit tx: Tx, block_id: Int, was: Net, saved: Block) {
  // If the prefix has changed, each address that's listed is told, and otherwise nobody is.
  claim every _, contact in saved.contacts {
    if succeeds and was != saved.delegation.prefix {
      queue<Correction>(notice: Correction {
        email: contact.email,
        was,
        now: saved.delegation.prefix,
      }) returned _
    }
  }

  claim before queue<Correction>(_, _, correction) {
    correction.was == was
      and correction.now == saved.delegation.prefix
      and correction.was != correction.now
      and any _, contact in saved.contacts { contact.email == correction.email }
  }

  now = saved.delegation.prefix
  if now == was { return }
  for _, contact in saved.contacts {
    queue(edit tx, block_id, Correction { email: contact.email, was, now })
  }
}
