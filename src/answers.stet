// Contacts approve or reject a proposal. They have no accounts, and are known by their codes.
import error
import json { Json }
import server/db { Tx }
import server/http { Anyone }
import server/rate
import server/row
import server/verbs { Verbs }
import ./access
import ./block { Status }
import ./codes
import ./email { Email }
import ./rules { Cause, Verdict }
import ./store

pub fn add_routes(edit router: http.Router<Text>) {
  router.with(http.Options { cpu: store.cpu_limit }, group => {
    group.write("POST /proposals/:id/approve", approve)
    group.write("POST /proposals/:id/reject", reject)
  })

  router.write("POST /proposals/:id/codes", send_new_code)
}

// This only bounds the load. A code is too long to guess.
pub type Answers {}
pub Answers is http.Limit { rate = rate.Rate { name: "answers", n: 600, per: 1m } }

pub data Answer is Json { email: Email, code: Text }
pub data Outcome is Json { id: Int, status: Status }

// The change is for the request's proposal and address, and the request's code stands for it.
pub spec fn is_from(cause: Cause, id: Int, answer: Answer, verdict: Verdict) -> Bool {
  cause is :answer(by, email, given)
    and given == verdict
    and by.proposal_id == id
    and email == answer.email
    and codes.was_accepted(by, answer.code)
}

pub fn approve(_: Anyone<Answers>, id: Int, answer: Answer) -> Outcome {
  claim before store.update(_, _, cause) { is_from(cause, id, answer, :approve) }
  claim if succeeds { block.Block.approve returned _ }

  confirmed = codes.confirm(id, answer.email, answer.code)
  db.transaction(tx => {
    store.answer(edit tx, confirmed, :approve)
    outcome(edit tx, id, wanted: :applied)
  })
}

pub fn reject(_: Anyone<Answers>, id: Int, answer: Answer) -> Outcome {
  claim before store.update(_, _, cause) { is_from(cause, id, answer, :reject) }
  claim if succeeds { block.Block.reject returned _ }

  confirmed = codes.confirm(id, answer.email, answer.code)
  db.transaction(tx => {
    store.answer(edit tx, confirmed, :reject)
    outcome(edit tx, id, wanted: :rejected)
  })
}

// Fails with 409 if the proposal has ended in another way than the contact wanted. So an answer
// that's repeated after it ended the proposal gets the same reply again.
fn outcome(edit tx: Tx, id: Int, wanted: Status) -> Outcome {
  status =
    row.required(tx.one<Status>("select status from {access.all_proposals()} where id = {id}"))
  if status != :pending and status != wanted {
    fail error.conflict("the proposal has already ended", code: "{status}")
  }

  Outcome { id, status }
}

pub data CodeWanted is Json { email: Email }

// The reply is the same for any address, though a contact's takes longer (README.md, "Limits").
pub fn send_new_code(_: Anyone<Answers>, request: http.Request, id: Int, wanted: CodeWanted) {
  // Ended proposals pile up, so codes for them could crowd out the counts and jobs of other blocks.
  if codes.find_recipient(access.all_pending(), id, wanted.email) is some(recipient) {
    codes.request(request, [recipient])
  }
}
