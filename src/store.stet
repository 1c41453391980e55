// The only way to add or change a block.
part overlaps

import addr { Net }
import error
import json
import sql { Row }
import server/db { Tx }
import server/db_group
import server/http { SignedIn, Staff }
import server/row
import ./access
import ./block { Block, Delegation, Listing, Proposal, Reading }
import ./codes { Confirmed }
import ./email { Email }
import ./notices
import ./records { Change, Records }
import ./rules { Cause, ContactEdit, Verdict }

// The CPU time for a route that changes a block. Loading and saving the fullest one can take more
// than the usual limit.
pub const cpu_limit = 2s

// Adds a block that the holders in `listed` hold, and returns its id.
pub fn add_block(
  operator: Staff<Text>,
  edit tx: Tx,
  prefix: Net,
  first: Records,
  listed: [Listing],
) -> Int {
  // The new row is never left without holders.
  claim if succeeds { update(id: result) returned _ }

  id = tx.execute_one<Int>("""
    insert into {access.writable_blocks()} (prefix, version, records)
    values ({prefix}, 0, {json.AsText(first)})
    on conflict do nothing returning id
    """)
    else fail addresses_taken(prefix, row.required(find_overlap(edit tx, prefix)))
  delegate(operator, edit tx, id, Reading { version: 0, contact_edits: 0 }, listed)
  id
}

// ## One function for each Cause
// Each takes what shows that the caller may ask for it, and fails with 404 if there's no such
// block.

pub fn delegate(_: Staff<Text>, edit tx: Tx, id: Int, seen: Reading, listed: [Listing]) {
  _ = update(edit tx, id, :new_delegation(seen, listed))
}

// The `new_id` for a ContactEdit that adds a contact.
pub fn next_contact_id(edit tx: Tx) -> Int { db_group.next_id(edit tx, "contact (id)") }

pub fn edit_contacts(_: Staff<Text>, edit tx: Tx, id: Int, change: ContactEdit) -> Saved {
  update(edit tx, id, :contact_edit(change))
}

pub fn correct_prefix(_: Staff<Text>, edit tx: Tx, id: Int, prefix: Net) {
  was = error.found(tx.one<Net>("select prefix from {access.all_blocks()} where id = {id}"))

  // `Block.correct_prefix` would change nothing either, but a block that overlaps another from
  // before that was refused wouldn't get that far.
  if was == prefix { return }
  if find_overlap(edit tx, prefix, apart_from: id) is some(other) {
    fail addresses_taken(prefix, other)
  }

  _ = update(edit tx, id, :correction(prefix))
  refresh_nesting(edit tx, id, was)
}

pub fn propose(holder: SignedIn<Text>, edit tx: Tx, id: Int, change: Change) -> Saved {
  (new_id, now) = (db_group.next_id(edit tx, "pending_proposal (id)"), Clock.now())
  update(edit tx, id, :proposal(access.account_id(holder), change, new_id, now))
}

// Changes the block of the proposal that a contact is answering.
pub fn answer(edit tx: Tx, confirmed: Confirmed, verdict: Verdict) {
  by = confirmed.recipient
  id = row.required(
    tx.one<Int>("select block_id from {access.all_proposals()} where id = {by.proposal_id}")
  )
  _ = update(edit tx, id, :answer(by, confirmed.email, verdict))
}

// ## What each Cause does

// Returns the id of the contact or the proposal, if the cause is to add one. Each arm returns by
// itself, so that the proof of `rules.keep` can take them one at a time.
fn carry_out(edit group: Block, cause: Cause) -> Int? {
  match cause {
    :new_delegation(seen, listed) => {
      group.delegate(seen, listed)
      return none
    }
    :contact_edit(:add(new_id, new)) => return group.add_contact(new_id, new)
    :contact_edit(:change_address(id, email)) => {
      group.change_address(id, email)
      return none
    }
    :contact_edit(:remove(id)) => {
      group.remove_contact(id)
      return none
    }
    :correction(prefix) => {
      carry_out_correction(edit group, prefix)
      return none
    }
    :proposal(holder_id, wanted, new_id, now) =>
      return group.propose(new_id, holder_id, wanted, now)
    :answer(by, email, verdict) => {
      // A query matched the address to the contact. This keeps the rules from resting on that.
      if group.contacts.get(by.contact_id)?.email != email { fail block.bad_code() }
      match verdict {
        :approve => {
          group.approve(by)
          return none
        }
        :reject => {
          group.reject(by)
          return none
        }
      }
    }
  }
}

fn carry_out_correction(edit group: Block, prefix: Net) {
  group.correct_prefix(prefix) catch block.RouteOutside(route) {
    fail error.conflict(
      error.any_text("that would leave out the route for {route.prefix}"),
      code: "outside_block",
    )
  }
}

// ## Saving

// The block as it's now stored, and what `carry_out` returned.
pub type Saved { pub readonly block: Block, added: Int? }

// The id of the contact or the proposal that was to be added, even if it was there already.
pub fn Saved.added_id(self) -> Int { @added else panic("that cause adds no contact or proposal") }

// No change sees this, since a block's row is either loaded over it or gets 404.
const unloaded = Block {
  delegation: Delegation {
    prefix: addr.parse_net("::/128") else panic("that's a network"),
    version: 0,
    records: json.AsText(Records {}),
  },
}

// Locks the block, changes and saves it, and queues the notices that the change calls for.
fn update(edit tx: Tx, id: Int, cause: Cause) -> Saved {
  // The proposals that were taken out of the block are all passed on, with the block as it's saved.
  claim if succeeds {
    last edit_block returned edited and any save_ended(_, _, ended, saved) returned _ {
      ended == edited.ended and saved == result.block
    }
  }

  // So are the addresses that it listed, so that any that have gone are told.
  claim if succeeds {
    last edit_block returned edited
      and any notices.queue_removals(_, block_id, addresses, saved) returned _ {
        block_id == id and addresses == edited.earlier_addresses and saved == result.block
      }
  }

  // And so is the prefix that it had, so that its contacts are told of a new one.
  claim if succeeds {
    last edit_block returned edited
      and any notices.queue_corrections(_, _, prefix, saved) returned _ {
        prefix == edited.earlier_prefix and saved == result.block
      }
  }

  // The block is edited for this cause.
  claim before edit_block(_, block_id, given) { block_id == id and given == cause }

  key = db_group.key(["{id}"])
  (edited, saved) = db_group.update(edit tx, key, unloaded, tables, rules.is_sound, group => {
    // Nothing else changes it between loading and saving.
    claim before edit_block(given, _, _) { identical(given, old group) }
    claim edit_block.calls.size <= 1
    claim if succeeds {
      last edit_block(left, _, _) returned made and identical(group, left) and result == made
    }

    edit_block(edit group, id, cause)
  })

  save_ended(edit tx, id, edited.ended, saved)
  notices.queue_removals(edit tx, id, edited.earlier_addresses, saved)
  notices.queue_corrections(edit tx, id, edited.earlier_prefix, saved)
  Saved { block: saved, added: edited.added }
}

// What `update` needs to know of a change that the block no longer shows.
data Edited { added: Int?, ended: List<Ended>, earlier_addresses: List<Email>, earlier_prefix: Net }

fn edit_block(edit group: Block, id: Int, cause: Cause) -> Edited {
  // The block makes one change that keeps the rules, and then only loses its ended proposals.
  claim before rules.keep(given, why, _) { identical(given, old group) and why == cause }
  claim rules.keep.calls.size <= 1
  claim if succeeds {
    last rules.keep(kept, _, _) returned _ and is_split(kept, id, group, result.ended)
  }

  claim if succeeds {
    result.earlier_addresses == (old group).contacts.values().map(contact => contact.email)
      and result.earlier_prefix == (old group).delegation.prefix
  }

  (earlier_addresses, earlier_prefix) = (group.addresses(), group.delegation.prefix)
  added = rules.keep(edit group, cause, carry_out)
  Edited { added, ended: remove_ended(edit group, id), earlier_addresses, earlier_prefix }
}

data Ended is Row { id: Int, block_id: Int, proposal: Proposal }

// `rest` is `whole` with just its pending proposals, and `ended` has just the others.
spec fn is_split(whole: Block, block_id: Int, rest: Block, ended: [Ended]) -> Bool {
  identical(rest, Block { ..whole, proposals: rest.proposals })
    and (every id, proposal in rest.proposals {
      proposal.status == :pending and whole.proposals.get(id) == proposal
    })
    and (every over in ended {
      over.block_id == block_id
        and over.proposal.status != :pending
        and whole.proposals.get(over.id) == over.proposal
    })
    and every id, proposal in whole.proposals {
      if proposal.status == :pending {
        rest.proposals.has(id)
      } else {
        any over in ended { over.id == id }
      }
    }
}

// Proposals that have ended go to a table of their own, so that a block doesn't grow with its
// history, and so that no later change can reach them.
fn remove_ended(edit group: Block, block_id: Int) -> List<Ended> {
  // This runs after `rules.keep`, so it mustn't change anything else.
  claim identical(group, Block { ..old group, proposals: group.proposals })
  claim every id: Int {
    group.proposals.get(id)
      == if (old group).proposals.get(id)?.status == :pending {
        (old group).proposals.get(id)
      } else {
        none
      }
  }

  claim is_split(old group, block_id, group, result)

  ended = group.proposals.filter_map((id, proposal) => {
    if proposal.status == :pending { none } else { Ended { id, block_id, proposal } }
  })

  group.proposals.retain((_, proposal) => proposal.status == :pending)
  ended
}

fn save_ended(edit tx: Tx, block_id: Int, ended: [Ended], saved: Block) {
  claim if succeeds {
    any Tx.insert_all<access.EndedProposals, sql.Everyone, Ended>(_, _, items, _) returned _ {
      items == ended
    }
  }

  // If a proposal has applied, a notice is queued for each contact.
  claim every over in ended {
    if succeeds and over.proposal.status == :applied {
      any notices.queue_applied(_, _, proposal_id, told) returned _ {
        proposal_id == over.id and told == saved
      }
    }
  }

  // Nobody is told of one that hasn't.
  claim before notices.queue_applied(_, _, proposal_id, _) {
    any over in ended { over.id == proposal_id and over.proposal.status == :applied }
  }

  _ = tx.insert_all(access.writable_ended(), ended)
  for over in ended {
    if over.proposal.status == :applied { notices.queue_applied(edit tx, block_id, over.id, saved) }
  }
}

fn tables(edit group: Block, edit stored: db_group.Tables) {
  stored.required_row("block (id)", edit group.delegation)
  stored.rows("contact (block_id, id)", edit group.contacts)
  stored.rows("pending_proposal (block_id, id)", edit group.proposals)
}
