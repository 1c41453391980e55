// The only way to add or change a block.
import addr { Net }
import error
import json
import sql { Row }
import server/db { Tx }
import server/db_group
import server/http { SignedIn, Staff }
import server/row
import ./access
import ./block { Block, Delegation, Listing, Proposal, Reading }
import ./codes { Confirmed }
import ./notices
import ./records { Change, Records }
import ./rules { Cause, Verdict }

// Adds a block that the holders in `listed` hold, and returns its id.
pub fn add_block(
  operator: Staff<Text>,
  edit tx: Tx,
  prefix: Net,
  first: Records,
  listed: [Listing],
) -> Int {
  // The new row is never left without holders.
  claim if succeeds { update(id: result) returned _ }

  id = tx.execute_one<Int>("""
    insert into {access.writable_blocks()} (prefix, version, records)
    values ({prefix}, 0, {json.AsText(first)})
    on conflict do nothing returning id
    """)
    else fail addresses_taken(prefix, row.required(find_overlap(edit tx, prefix)))
  delegate(operator, edit tx, id, Reading { version: 0, contact_edits: 0 }, listed)
  id
}

// Returns the prefix of a block that shares an address with this one, and the same if there is one.
fn find_overlap(edit tx: Tx, prefix: Net, apart_from: Int? = none) -> Net? {
  tx.one<Net>("""
    select prefix from {access.all_blocks()}
    where prefix::cidr && {prefix}::text::cidr and id is distinct from {apart_from}
    order by prefix = {prefix} desc, id limit 1
    """)
}

// Says that the block with `other` keeps one from having `prefix`.
fn addresses_taken(prefix: Net, other: Net) -> error.Error {
  if other == prefix {
    return error.conflict("a block has that prefix", code: "prefix_taken")
  }

  // The message is logged too, which is harmless for a prefix.
  error.conflict(error.any_text("that overlaps the block {other}"), code: "overlaps")
}

pub fn next_contact_id(edit tx: Tx) -> Int { db_group.next_id(edit tx, "contact (id)") }

// ## One function for each Cause
// Each takes what shows that the caller may ask for it, and fails with 404 if there's no such
// block. One that returns a Block returns it as it's now stored.

pub fn delegate(_: Staff<Text>, edit tx: Tx, id: Int, seen: Reading, listed: [Listing]) {
  _ = update(edit tx, id, :new_delegation(seen), (group, cause) => {
    :new_delegation(given) = cause else panic("the cause is passed on")
    group.delegate(given, listed)
  })
}

pub fn edit_contacts<T: Owned>(
  _: Staff<Text>,
  edit tx: Tx,
  id: Int,
  change: pure fn(edit Block) -> T fails error.Error,
) -> (T, Block) {
  update(edit tx, id, :contact_edit, (group, cause) => {
    if cause is not :contact_edit { panic("the cause is passed on") }
    change(edit group)
  })
}

pub fn correct_prefix(_: Staff<Text>, edit tx: Tx, id: Int, prefix: Net) {
  was = error.found(tx.one<Net>("select prefix from {access.all_blocks()} where id = {id}"))
  if was == prefix { return }
  if find_overlap(edit tx, prefix, apart_from: id) is some(other) {
    fail addresses_taken(prefix, other)
  }

  _ = update(edit tx, id, :correction(prefix), (group, cause) => {
    :correction(wanted) = cause else panic("the cause is passed on")
    group.correct_prefix(wanted) catch block.RouteOutside(route) {
      fail error.conflict(
        error.any_text("that would leave out the route for {route.prefix}"),
        code: "outside_block",
      )
    }
  })

  guard_outermost(edit tx, id, was)
}

// The constraint against overlaps leaves out blocks that lay inside another before it was added.
// Once a block has moved away from `was`, it has to cover that one, and those that it left exposed.
fn guard_outermost(edit tx: Tx, id: Int, was: Net) {
  tx.execute("""
    update {access.writable_blocks()} set is_nested = false
    where is_nested and (id = {id} or prefix::cidr <<= {was}::text::cidr)
      and not exists (
        select from (select prefix from {access.all_blocks()}) wider
        where wider.prefix::cidr >> block.prefix::cidr)
    """)
}

// Returns the proposal's id.
pub fn propose(holder: SignedIn<Text>, edit tx: Tx, id: Int, change: Change) -> (Int, Block) {
  (new_id, now) = (db_group.next_id(edit tx, "pending_proposal (id)"), Clock.now())
  update(edit tx, id, :proposal(access.account_id(holder), change), (group, cause) => {
    :proposal(holder_id, wanted) = cause else panic("the cause is passed on")
    group.propose(new_id, holder_id, wanted, now)
  })
}

// Changes the block of the proposal that a contact is answering.
pub fn answer(edit tx: Tx, confirmed: Confirmed, verdict: Verdict) {
  by = confirmed.recipient
  id = row.required(
    tx.one<Int>("select block_id from {access.all_proposals()} where id = {by.proposal_id}")
  )
  _ = update(edit tx, id, :answer(by, confirmed.email, verdict), (group, cause) => {
    :answer(given, email, wanted) = cause else panic("the cause is passed on")

    // A query matched the address to the contact. This keeps the rules from resting on that.
    if group.contacts.get(given.contact_id)?.email != email { fail block.bad_code() }
    match wanted {
      :approve => group.approve(given)
      :reject => group.reject(given)
    }
  })
}

// ## Saving

// No change sees this, since a block's row is either loaded over it or gets 404.
const unloaded = Block {
  delegation: Delegation {
    prefix: addr.parse_net("::/128") else panic("that's a network"),
    version: 0,
    records: json.AsText(Records {}),
  },
}

// Locks the block and lets `change` edit it. That's given the cause again, since the proof of
// `rules.keep` knows nothing of what a closure has captured.
fn update<T: Owned>(
  edit tx: Tx,
  id: Int,
  cause: Cause,
  change: pure fn(edit Block, Cause) -> T fails error.Error,
) -> (T, Block) {
  // The proposals that were taken out of the block are all passed on, with the block as it's saved.
  claim if succeeds {
    last remove_ended returned removed
      and any save_ended(_, _, given, kept) returned _ { given == removed and kept == result.1 }
  }

  // So are the addresses that it listed, so that any that have gone are told.
  claim if succeeds {
    last Block.addresses returned listed
      and any notices.queue_removals(_, block_id, given, kept) returned _ {
        block_id == id and given == listed and kept == result.1
      }
  }

  // And so is the prefix that it had, so that its contacts are told of a new one.
  claim if succeeds {
    last Block.prefix returned had and any notices.queue_corrections(_, _, given, kept) returned _ {
      given == had and kept == result.1
    }
  }

  key = db_group.key(["{id}"])
  ((returned, ended, earlier, earlier_prefix), saved) = db_group.update(
    edit tx,
    key,
    unloaded,
    tables,
    rules.is_sound,
    group => {
      // The block makes one change that keeps the rules, and then only loses its ended proposals.
      claim before rules.keep(given, why, _) { identical(given, old group) and why == cause }
      claim rules.keep.calls.size <= 1
      claim if succeeds {
        last rules.keep(kept, _, _) returned _ and is_split(kept, id, group, result.1)
      }

      // Those are the addresses and the prefix from before the change.
      claim if succeeds {
        result.2 == (old group).contacts.values().map(contact => contact.email)
          and result.3 == (old group).delegation.prefix
      }

      (addresses, prefix) = (group.addresses(), group.prefix())
      returned = rules.keep(edit group, cause, change)
      (returned, remove_ended(edit group, id), addresses, prefix)
    },
  )

  save_ended(edit tx, id, ended, saved)
  notices.queue_removals(edit tx, id, earlier, saved)
  notices.queue_corrections(edit tx, id, earlier_prefix, saved)
  (returned, saved)
}

data Ended is Row { id: Int, block_id: Int, proposal: Proposal }

// `rest` is `whole` with just its pending proposals, and `ended` has just the others.
spec fn is_split(whole: Block, block_id: Int, rest: Block, ended: [Ended]) -> Bool {
  identical(rest, Block { ..whole, proposals: rest.proposals })
    and (every id, proposal in rest.proposals {
      proposal.status == :pending and whole.proposals.get(id) == proposal
    })
    and (every over in ended {
      over.block_id == block_id
        and over.proposal.status != :pending
        and whole.proposals.get(over.id) == over.proposal
    })
    and every id, proposal in whole.proposals {
      if proposal.status == :pending {
        rest.proposals.has(id)
      } else {
        any over in ended { over.id == id }
      }
    }
}

// Proposals that have ended go to a table of their own, so that a block doesn't grow with its
// history, and so that no later change can reach them.
fn remove_ended(edit group: Block, block_id: Int) -> List<Ended> {
  // This runs after `rules.keep`, so it mustn't change anything else.
  claim identical(group, Block { ..old group, proposals: group.proposals })
  claim every id: Int {
    group.proposals.get(id)
      == if (old group).proposals.get(id)?.status == :pending {
        (old group).proposals.get(id)
      } else {
        none
      }
  }

  claim is_split(old group, block_id, group, result)

  ended = group.proposals.filter_map((id, proposal) => {
    if proposal.status == :pending { none } else { Ended { id, block_id, proposal } }
  })

  group.proposals.retain((_, proposal) => proposal.status == :pending)
  ended
}

fn save_ended(edit tx: Tx, block_id: Int, ended: [Ended], saved: Block) {
  claim if succeeds {
    any Tx.insert_all<access.EndedProposals, sql.Everyone, Ended>(_, _, items, _) returned _ {
      items == ended
    }
  }

  // If a proposal has applied, a notice is queued for each contact.
  claim every over in ended {
    if succeeds and over.proposal.status == :applied {
      any notices.queue_applied(_, _, proposal_id, told) returned _ {
        proposal_id == over.id and told == saved
      }
    }
  }

  // Nobody is told of one that hasn't.
  claim before notices.queue_applied(_, _, proposal_id, _) {
    any over in ended { over.id == proposal_id and over.proposal.status == :applied }
  }

  _ = tx.insert_all(access.writable_ended(), ended)
  for over in ended {
    if over.proposal.status == :applied { notices.queue_applied(edit tx, block_id, over.id, saved) }
  }
}

fn tables(edit group: Block, edit stored: db_group.Tables) {
  stored.required_row("block (id)", edit group.delegation)
  stored.rows("contact (block_id, id)", edit group.contacts)
  stored.rows("pending_proposal (block_id, id)", edit group.proposals)
}
