// A holder proposes a change, and holders and operators can follow it.
import addr
import error
import server/db { Page, Tx }
import server/http { Created, MaybeStaff, SignedIn }
import server/owned
import server/rate
import server/row
import server/verbs { Verbs }
import ./access { ProposalView }
import ./codes
import ./records { Change, Records }
import ./store

pub fn add_routes(edit router: http.Router<Text>) {
  router.read("GET /proposals", list_pending)
  router.query("GET /proposals/:id", show_proposal)

  router.with(http.Options { cpu: store.cpu_limit }, group => {
    group.write("POST /blocks/:id/proposals", propose)
  })
}

data Filter is http.Query { block_id: Int? = none }

fn list_pending(
  user: MaybeStaff<Text>,
  filter: Filter,
  paging: owned.Wanted<100>,
) -> Page<ProposalView> {
  var rows = access.visible_pending(user)
  if filter.block_id is some(block_id) { rows = rows.where("block_id = {block_id}") }
  db.page<ProposalView>(rows, "id", paging.page())
}

fn show_proposal(user: MaybeStaff<Text>, edit tx: Tx, id: Int) -> ProposalView {
  error.found(tx.find<ProposalView>(access.visible_proposals(user), id))
}

// Each proposal sends mail to people in other organizations.
const proposing = rate.Rate { name: "proposals", n: 600, per: 1h }

// If this fails before the codes are queued, sending it again finds the proposal and queues them.
fn propose(
  holder: SignedIn<Text>,
  request: http.Request,
  id: Int,
  change: Change,
) -> Created<ProposalView> {
  // What's proposed is this request's change, for its block, in its caller's name.
  claim before store.update(_, block_id, cause) {
    block_id == id
      and cause is :proposal(holder_id, wanted, _, _)
      and holder.id.to_int() == holder_id
      and wanted == change
  }

  rate.enforce(proposing, holder.id)
  (made, unanswered) = db.transaction(tx => {
    prefix = error.found(
      tx.one<addr.Net>("select prefix from {access.held_blocks(holder)} where id = {id}")
    )
    change.applied_to(Records {}).check_fit(prefix)

    saved = store.propose(holder, edit tx, id, change)
    found = row.required(tx.find<ProposalView>(access.all_pending(), saved.added_id()))
    (found, saved.block.unanswered())
  })

  codes.request(request, unanswered.filter(recipient => recipient.proposal_id == made.id))
  Created(made)
}
