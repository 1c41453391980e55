// What no change to a block may do. Every change goes through `keep`, so its claims are proved
// for each route, including those that are added later. They call none of block.stet's functions.
import addr { Net }
import error
import ./block { Block, Listing, Proposal, Reading, Recipient }
import ./email { Email }
import ./records { Change }

// ## Causes

// What a request asked for, which limits what its change may do. store.stet takes the first three
// only from an operator.
pub type Cause =
  | new_delegation(seen: Reading, listed: List<Listing>)
  | contact_edit(ContactEdit)
  | correction(prefix: Net)
  | proposal(holder_id: Int, wanted: Change, new_id: Int, now: Moment)
  | answer(by: Recipient, email: Email, verdict: Verdict)  // It had `email`, and a code for `by`.

pub type ContactEdit =
  | add(new_id: Int, new: Listing)
  | change_address(id: Int, email: Email)
  | remove(id: Int)

pub type Verdict = approve | reject

// ## A sound block

// This is tested again each time that a block is saved. A block has no contacts only while it's
// being registered.
pub fn is_sound(group: Block) -> Bool {
  (is_joint(group) or group.contacts.is_empty()) and are_proposals_current(group)
}

// The block has two holders or more, and no mailbox answers for two contacts.
fn is_joint(group: Block) -> Bool { has_two_holders(group) and lists_each_address_once(group) }

fn has_two_holders(group: Block) -> Bool {
  any _, one in group.contacts {
    any _, other in group.contacts { one.holder_id != other.holder_id }
  }
}

fn lists_each_address_once(group: Block) -> Bool {
  every id, one in group.contacts {
    every other_id, other in group.contacts { id == other_id or one.email != other.email }
  }
}

// Each pending proposal is for the current version, asks someone from each holder, and asks nobody
// who has been removed.
fn are_proposals_current(group: Block) -> Bool {
  every _, proposal in group.proposals {
    proposal.status != :pending
      or (proposal.version == group.delegation.version
        and asks_every_holder(group, proposal)
        and proposal.asked.value.all(id => group.contacts.has(id)))
  }
}

fn asks_every_holder(group: Block, proposal: Proposal) -> Bool {
  every _, contact in group.contacts {
    any id, colleague in group.contacts {
      colleague.holder_id == contact.holder_id and proposal.asked.value.has(id)
    }
  }
}

// ## Terms for the claims

spec fn is_pending(group: Block, id: Int) -> Bool { group.proposals.get(id)?.status == :pending }

spec fn applies(was: Block, now: Block, id: Int) -> Bool {
  is_pending(was, id) and now.proposals.get(id)?.status == :applied
}

// The code that was entered is for this proposal and the contact's current address, which is the
// one in the request.
spec fn has_code(was: Block, cause: Cause, id: Int, contact_id: Int) -> Bool {
  cause is :answer(by, email, _)
    and by.proposal_id == id
    and by.contact_id == contact_id
    and was.contacts.get(contact_id) is some(contact)
    and contact.address_version == by.address_version
    and contact.email == email
}

spec fn has_moved(was: Block, now: Block, contact_id: Int) -> Bool {
  was.contacts.get(contact_id) is some(before)
    and now.contacts.get(contact_id) is some(after)
    and before.email != after.email
}

spec fn is_complete(proposal: Proposal) -> Bool {
  every contact_id in proposal.asked.value { proposal.approved.value.has(contact_id) }
}

spec fn counts_each_once(proposal: Proposal) -> Bool {
  proposal.approved.value.all_distinct(contact_id => contact_id)
}

spec fn has_two_parties(group: Block, contact_ids: [Int]) -> Bool {
  any id, one in group.contacts {
    contact_ids.has(id) and any other_id, other in group.contacts {
      contact_ids.has(other_id) and one.holder_id != other.holder_id and one.email != other.email
    }
  }
}

proof fn asks_two_parties(group: Block, proposal: Proposal, approved: [Int]) {
  claim if is_joint(group)
      and asks_every_holder(group, proposal)
      and (every id in proposal.asked.value { approved.has(id) }) {
    has_two_parties(group, approved)
  }
}

spec fn holds(group: Block, holder_id: Int) -> Bool {
  any _, contact in group.contacts { contact.holder_id == holder_id }
}

// ## The rules

// Lets `change` edit the block for `cause`. The headings inside are the numbered rules of NOTES.md.
pub fn keep<T: Owned>(
  edit group: Block,
  cause: Cause,
  change: pure fn(edit Block, Cause) -> T fails error.Error,
) -> T {
  // ## Rule 1: Everyone approves

  // Every change leaves the block jointly held, even its first.
  claim if succeeds and is_sound(old group) { has_two_holders(group) }
  claim if succeeds and is_sound(old group) { lists_each_address_once(group) }

  // A new proposal is pending, asks every contact, and has no approvals.
  claim every id, proposal in group.proposals {
    if succeeds and not (old group).proposals.has(id) {
      proposal.status == :pending
        and proposal.approved.value.is_empty()
        and every contact_id, _ in group.contacts { proposal.asked.value.has(contact_id) }
    }
  }

  // The records change only when a proposal applies.
  claim if succeeds and group.delegation.records != (old group).delegation.records {
    cause is :answer(by, _, _) and applies(old group, group, by.proposal_id)
  }

  // It applies only once all who were asked have approved, and gives the block what was proposed.
  claim every id, proposal in group.proposals {
    if succeeds and applies(old group, group, id) {
      group.delegation.records == proposal.records
        and every contact_id in proposal.asked.value { proposal.approved.value.has(contact_id) }
    }
  }

  // No holder has their block changed without the approval of a contact of their own.
  claim if succeeds
      and is_sound(old group)
      and group.delegation.records != (old group).delegation.records {
    cause is :answer(by, _, _)
      and group.proposals.get(by.proposal_id) is some(proposal)
      and every _, contact in (old group).contacts {
        any id, colleague in (old group).contacts {
          colleague.holder_id == contact.holder_id and proposal.approved.value.has(id)
        }
      }
  }

  // And so it takes two holders, answering from two different addresses.
  claim if succeeds
      and is_sound(old group)
      and group.delegation.records != (old group).delegation.records {
    cause is :answer(by, _, _)
      and group.proposals.get(by.proposal_id) is some(proposal)
      and has_two_parties(old group, proposal.approved.value)
  } by {
    if cause is :answer(by, _, _)
        and (old group).proposals.get(by.proposal_id) is some(was)
        and group.proposals.get(by.proposal_id) is some(now) {
      asks_two_parties(old group, was, now.approved.value)
    }
  }

  // ## Rule 2: Nobody answers for me

  // An approval is added only for a contact who has entered their own code, to approve.
  claim every id, now in group.proposals {
    if succeeds and (old group).proposals.get(id) is some(was) {
      every contact_id in now.approved.value {
        was.approved.value.has(contact_id)
          or (cause is :answer(_, _, :approve) and has_code(old group, cause, id, contact_id))
      }
    }
  }

  // A rejection is recorded only for a contact who has entered their own code, to reject.
  claim every id, now in group.proposals {
    if succeeds and is_pending(old group, id) and now.status == :rejected {
      cause is :answer(by, _, :reject) and has_code(old group, cause, id, by.contact_id)
    }
  }

  // Only operators change the contacts.
  claim if succeeds and not identical(group.contacts, (old group).contacts) {
    cause is :new_delegation(_, _) | :contact_edit(_)
  }

  // A new address ends the contact's codes and their approvals.
  claim every contact_id, now in group.contacts {
    if succeeds and (old group).contacts.get(contact_id) is some(was) {
      now.holder_id == was.holder_id
        and now.address_version >= was.address_version
        and if now.email != was.email {
          now.address_version > was.address_version and every id, proposal in group.proposals {
            if is_pending(old group, id) { not proposal.approved.value.has(contact_id) }
          }
        }
    }
  }

  // Codes are ended by nothing else.
  claim every contact_id, now in group.contacts {
    if succeeds and (old group).contacts.get(contact_id) is some(was) and now.email == was.email {
      now.address_version == was.address_version
    }
  }

  // An approval is taken away only when that contact's address changes.
  claim every id, was in (old group).proposals {
    if succeeds and group.proposals.get(id) is some(now) {
      every contact_id in was.approved.value {
        now.approved.value.has(contact_id) or has_moved(old group, group, contact_id)
      }
    }
  }

  // ## Rule 3: Nothing counts twice

  // An approval is listed once, however often it's sent.
  claim every id, now in group.proposals {
    if succeeds and (old group).proposals.get(id) is some(was) and counts_each_once(was) {
      counts_each_once(now)
    }
  }

  // No proposal is dropped or reworded, and one that has ended stays as it is.
  claim every id, was in (old group).proposals {
    if succeeds {
      group.proposals.get(id) is some(now)
        and now.records == was.records
        and now.proposer_id == was.proposer_id
        and now.proposed_at == was.proposed_at
        and now.version == was.version
        and now.asked == was.asked
        and (was.status == :pending or now == was)
    }
  }

  // ## Rule 4: A proposal is for one delegation

  // No proposal stays pending once the version has gone up, or a contact whom it asked is removed.
  claim if succeeds and is_sound(old group) { are_proposals_current(group) }

  // A proposal lapses only when the version goes up, or a contact whom it asked is removed.
  claim every id, now in group.proposals {
    if succeeds and is_pending(old group, id) and now.status == :lapsed {
      group.delegation.version > (old group).delegation.version
        or any contact_id in now.asked.value {
          (old group).contacts.has(contact_id) and not group.contacts.has(contact_id)
        }
    }
  }

  // It applies only to the version that it was made for, and ends that version.
  claim every id, proposal in group.proposals {
    if succeeds and is_sound(old group) and applies(old group, group, id) {
      proposal.version == (old group).delegation.version
        and group.delegation.version > proposal.version
    }
  }

  // The version never goes back, and goes up whenever a holder comes or goes.
  claim if succeeds { group.delegation.version >= (old group).delegation.version }
  claim every holder_id: Int {
    if succeeds and holds(group, holder_id) != holds(old group, holder_id) {
      group.delegation.version > (old group).delegation.version
    }
  }

  // A new delegation has a new version, even if it names the same holders.
  claim if succeeds and cause is :new_delegation(_, _) {
    group.delegation.version > (old group).delegation.version
  }

  // A new prefix is the next version, and the same one again changes nothing.
  claim if succeeds and cause is :correction(prefix) {
    if prefix == (old group).delegation.prefix {
      identical(group, old group)
    } else {
      group.delegation.version == (old group).delegation.version + 1
    }
  }

  // The version goes up only when the block is delegated anew, its prefix changes or a proposal
  // applies, so nobody else can lapse a proposal that way.
  claim if succeeds and group.delegation.version != (old group).delegation.version {
    cause is :new_delegation(_, _)
      or group.delegation.prefix != (old group).delegation.prefix
      or (cause is :answer(by, _, _) and applies(old group, group, by.proposal_id))
  }

  // No approval counts for addresses that its contact wasn't asked about.
  claim every id, now in group.proposals {
    if succeeds and group.delegation.prefix != (old group).delegation.prefix {
      now.status != :pending and if is_pending(old group, id) { now.status == :lapsed }
    }
  }

  // ## Rule 5: The last approval applies the change
  // store.stet and notices.stet have the claims on who is then told.

  // An answer with the contact's own code isn't refused or dropped, if the proposal is waiting for
  // it.
  claim if cause is :answer(by, _, verdict)
      and has_code(old group, cause, by.proposal_id, by.contact_id)
      and (old group).proposals.get(by.proposal_id) is some(was)
      and was.status == :pending
      and was.asked.value.has(by.contact_id) {
    succeeds
      and group.proposals.get(by.proposal_id) is some(now)
      and if verdict == :approve {
        now.approved.value.has(by.contact_id)
      } else {
        now.status == :rejected
      }
  }

  // The change that adds a proposal's last approval applies it.
  claim every id, now in group.proposals {
    if succeeds
        and (old group).proposals.get(id) is some(was)
        and not is_complete(was)
        and is_complete(now) {
      now.status == :applied
    }
  }

  // ## Rule 6: No edit is undone unseen

  // Each version counts the changes to its contacts from 0, so a block never has the same version
  // and count again once they've changed.
  claim if succeeds {
    group.delegation.contact_edits
      == if group.delegation.version != (old group).delegation.version {
        0
      } else if identical(group.contacts, (old group).contacts) {
        (old group).delegation.contact_edits
      } else {
        (old group).delegation.contact_edits + 1
      }
  }

  // A delegation is saved only if its sender had seen every change to the contacts.
  claim if succeeds and cause is :new_delegation(seen, _) {
    seen.version == (old group).delegation.version
      and seen.contact_edits == (old group).delegation.contact_edits
  }

  // ## Rule 7: Only an operator corrects a prefix

  // Only an operator's correction changes the prefix, and to the one that they gave.
  claim if succeeds {
    group.delegation.prefix
      == if cause is :correction(prefix) { prefix } else { (old group).delegation.prefix }
  }

  // It leaves the routes, servers and contacts exactly as they were.
  claim if succeeds and cause is :correction(_) {
    identical(group.delegation.records, (old group).delegation.records)
      and identical(group.contacts, (old group).contacts)
  }

  // ## Rule 8: Routes stay inside the block

  // A correction is refused just if one of the block's own routes would be outside, so no proposal
  // prevents it.
  claim if cause is :correction(prefix) {
    succeeds == records.lie_inside((old group).delegation.records.value.routes, prefix)
  }

  // A new prefix never leaves the block authorizing a route for addresses that it no longer has.
  claim if succeeds and group.delegation.prefix != (old group).delegation.prefix {
    records.lie_inside(group.delegation.records.value.routes, group.delegation.prefix)
  }

  // ## What a new proposal says

  // It's from one of the block's holders, and has each list that they gave, and otherwise the
  // block's own.
  claim every id, proposal in group.proposals {
    if succeeds and not (old group).proposals.has(id) {
      cause is :proposal(holder_id, wanted, _, _)
        and proposal.proposer_id == holder_id
        and holds(old group, holder_id)
        and proposal.version == (old group).delegation.version
        and proposal.records.value.routes
          == (wanted.routes else (old group).delegation.records.value.routes)
        and proposal.records.value.name_servers
          == (wanted.name_servers else (old group).delegation.records.value.name_servers)
    }
  }

  // It would change something, and its holder has none like it pending.
  claim every id, proposal in group.proposals {
    if succeeds and not (old group).proposals.has(id) {
      not records.are_alike(proposal.records.value, (old group).delegation.records.value)
        and every _, earlier in (old group).proposals {
          if earlier.status == :pending and earlier.proposer_id == proposal.proposer_id {
            not records.are_alike(proposal.records.value, earlier.records.value)
          }
        }
    }
  }

  // ## The change itself

  // This line stops compiling if Block gets another field. Before you list that field here, add
  // claims above on how it may change.
  Block { delegation: _, contacts: _, proposals: _ } = group
  spec earlier = group
  returned = change(edit group, cause)

  // Rule 1's last two claims follow from this.
  prove if is_sound(earlier) and group.delegation.records != earlier.delegation.records {
    cause is :answer(by, _, _)
      and earlier.proposals.get(by.proposal_id) is some(was)
      and group.proposals.get(by.proposal_id) is some(now)
      and is_joint(earlier)
      and asks_every_holder(earlier, was)
      and every id in was.asked.value { now.approved.value.has(id) }
  }

  returned
}
