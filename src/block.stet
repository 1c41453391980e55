// A block with its contacts and pending proposals, as one value, and each way that it can change.
// Nothing here does I/O. Each change claims that it leaves a sound block sound, which spares the
// proof of `rules.keep` from showing that for all of them at once.
import addr { Net }
import error
import json { Json }
import maps
import sql { Row }
import ./email { Email }
import ./records { Change, Records }
import ./rules

const max_holders = 20
const max_contacts = 100

// This is for each holder, so that one can't use up the others' room.
const max_pending_per_holder = 10

// The block's own row.
pub data Delegation {
  prefix: Net,
  version: Int,
  contact_edits: Int = 0,  // the times that a contact was added, removed or moved at this version
  records: json.AsText<Records>,
}

pub Delegation is Row

// `address_version` goes up with each new address, even one that the contact has had before.
pub data Contact { holder_id: Int, email: Email, address_version: Int = 1 }
pub Contact is Row

pub type Status = pending | applied | rejected | lapsed
pub Status is Json
pub Status is Row

pub type ContactIds = json.AsText<List<Int>>

pub data Proposal {
  proposer_id: Int,
  proposed_at: Moment,
  version: Int,                   // of the delegation, when this was proposed
  records: json.AsText<Records>,  // all that the block will have if this applies
  asked: ContactIds,              // the contacts who were listed when this was proposed
  approved: ContactIds,           // the contacts who have approved, from their current addresses
  status: Status = :pending,
}

pub Proposal is Row

// The block's holders are those who have a contact in it. A proposal is here until the end of the
// change that ends it.
pub data Block {
  delegation: Delegation,
  contacts: Map<Int, Contact> = Map(),
  proposals: Map<Int, Proposal> = Map(),
}

// ## The delegation and its contacts

pub data Listing { holder_id: Int, email: Email }
pub Listing is Json

fn Contact.listing(self) -> Listing { Listing { holder_id: @holder_id, email: @email } }

fn Block.is_held_by(self, holder_id: Int) -> Bool {
  @contacts.any((_, contact) => contact.holder_id == holder_id)
}

pub fn Block.lists(self, email: Email) -> Bool {
  @contacts.any((_, contact) => contact.email == email)
}

pub fn Block.addresses(self) -> List<Email> { @contacts.map((_, contact) => copy contact.email) }

// How a block stood when an operator read it.
pub data Reading { version: Int, contact_edits: Int }

// Gives the block to the holders that `listed` names. A contact who stays keeps their id. `seen`
// keeps a request from undoing an edit that its sender didn't know of, and a repeated one from
// lapsing the proposals that were made in between.
pub fn Block.delegate(edit self, seen: Reading, listed: [Listing]) {
  claim every id, contact in @contacts {
    if (old @contacts).has(id) { (old @contacts).get(id) == contact }
  }

  // The contacts are then those who are listed, and none of them has been added twice.
  claim if succeeds {
    every _, contact in @contacts { listed.has(contact.listing()) }
  }

  claim if succeeds {
    every listing in listed { has_listing(@contacts, listing) }
  }

  claim if succeeds and are_distinct(old @contacts) { are_distinct(@contacts) }
  claim if succeeds and rules.is_sound(old self) { rules.is_sound(self) }

  if seen.version != @delegation.version {
    fail error.conflict("the delegation is at version {@delegation.version}", code: "stale_version")
  }

  // The count isn't given, so that the sender reads the contacts again.
  if seen.contact_edits != @delegation.contact_edits {
    fail error.conflict("that isn't the block's count of contact edits", code: "stale_contacts")
  }

  check_listings(listed)
  for at, listing in listed {
    invariant every id, contact in old @contacts { @contacts.get(id) == contact }
    invariant every done in listed[..at] { has_listing(@contacts, done) }
    invariant if are_distinct(old @contacts) { are_distinct(@contacts) }

    if not @contacts.any((_, contact) => contact.listing() == listing) {
      maps.add(edit @contacts, Contact { holder_id: listing.holder_id, email: listing.email })
    }
  }

  @contacts.retain((_, contact) => listed.has(contact.listing()))
  prove every listing in listed { has_listing(@contacts, listing) }
  prove any _, one in @contacts {
    any _, other in @contacts { one.holder_id != other.holder_id }
  }

  prove if are_distinct(old @contacts) {
    every id, one in @contacts {
      every other_id, other in @contacts { id == other_id or one.email != other.email }
    }
  }

  @begin_next_version()
}

spec fn has_listing(contacts: Map<Int, Contact>, listing: Listing) -> Bool {
  any _, contact in contacts {
    contact.holder_id == listing.holder_id and contact.email == listing.email
  }
}

spec fn are_distinct(contacts: Map<Int, Contact>) -> Bool {
  every id, one in contacts {
    every other_id, other in contacts {
      id == other_id or one.holder_id != other.holder_id or one.email != other.email
    }
  }
}

fn Block.begin_next_version(edit self) {
  claim identical(@contacts, old @contacts)
  claim every _, proposal in @proposals { proposal.status != :pending }

  @delegation.version += 1
  @delegation.contact_edits = 0
  for _, edit proposal in @proposals {
    if proposal.status == :pending { proposal.status = :lapsed }
  }
}

fn check_listings(listed: [Listing]) {
  claim if succeeds {
    any listing in listed { listing.holder_id != listed[0].holder_id }
  }

  claim every one in listed {
    every other in listed {
      if succeeds and one.email == other.email { one.holder_id == other.holder_id }
    }
  }

  if not (2 <= Set.of(listed.map(listing => listing.holder_id)).size <= max_holders) {
    fail error.bad_request("a block has 2 to {max_holders} holders", code: "holder_count")
  }

  if listed.size > max_contacts {
    fail error.bad_request("a block has at most {max_contacts} contacts", code: "contact_count")
  }

  // Otherwise one mailbox could answer for two holders.
  if Set.of(listed.map(listing => copy listing.email)).size < listed.size {
    fail error.bad_request("an address is listed twice", code: "listed_twice")
  }
}

// Returns the contact's id. Listing a contact again changes nothing.
pub fn Block.add_contact(edit self, new_id: Int, new: Listing) -> Int {
  claim if succeeds {
    @contacts.get(result) is some(added) and added.listing() == new
  }

  claim if succeeds and rules.is_sound(old self) { rules.is_sound(self) }

  for id, contact in @contacts {
    if contact.listing() == new { return id }
  }

  if not @is_held_by(new.holder_id) {
    fail error.conflict("that account doesn't hold the block", code: "not_a_holder")
  }

  if @lists(new.email) { fail address_taken() }
  if @contacts.size >= max_contacts {
    fail error.conflict("a block has at most {max_contacts} contacts", code: "contact_count")
  }

  maps.insert(edit @contacts, new_id, Contact { holder_id: new.holder_id, email: new.email })
  @delegation.contact_edits += 1
  new_id
}

pub fn Block.remove_contact(edit self, id: Int) {
  claim if succeeds and rules.is_sound(old self) { rules.is_sound(self) }

  holder_id = error.found(@contacts.get(id)?.holder_id)
  if not @contacts.any((other_id, other) => other_id != id and other.holder_id == holder_id) {
    fail error.conflict("each holder needs a contact", code: "last_contact")
  }

  _ = @contacts.swap_remove(id)
  @delegation.contact_edits += 1
  for _, edit proposal in @proposals {
    if proposal.status == :pending and proposal.asked.value.has(id) { proposal.status = :lapsed }
  }
}

// Giving the address that the contact already has changes nothing.
pub fn Block.change_address(edit self, id: Int, email: Email) {
  claim if succeeds and rules.is_sound(old self) { rules.is_sound(self) }

  contact = @contacts.get(id) else fail error.not_found()
  if contact.email == email { return }
  if @lists(email) { fail address_taken() }

  @contacts[id] = Contact {
    holder_id: contact.holder_id,
    email,
    address_version: contact.address_version + 1,
  }

  @delegation.contact_edits += 1
  for _, edit proposal in @proposals {
    if proposal.status == :pending { proposal.approved.value.retain(other => other != id) }
  }
}

fn address_taken() -> error.Error {
  error.conflict("another of the block's contacts has that address", code: "address_taken")
}

// ## The prefix

// store.stet words this refusal, unlike the others here. Its message has the route's prefix in it,
// which takes `error.any_text`, and package.stet allows that only there.
pub data RouteOutside { prefix: Net }

// Only the block's own routes can stand in the way, or a holder could prevent a correction just by
// leaving a proposal pending.
pub fn Block.correct_prefix(edit self, prefix: Net) {
  claim if succeeds and rules.is_sound(old self) { rules.is_sound(self) }

  if @contacts.is_empty() { panic("a block has contacts once it's registered") }
  if @delegation.records.value.first_route_outside(prefix) is some(outside) {
    fail RouteOutside { prefix: outside }
  }

  // `store.correct_prefix` tests this too, but on a query's answer, which the proofs can't see.
  // They need this line to show that the same prefix lapses nothing.
  if prefix == @delegation.prefix { return }
  @delegation.prefix = prefix
  @begin_next_version()
}

// ## Proposals

fn Proposal.is_pending_from(self, holder_id: Int) -> Bool {
  @status == :pending and @proposer_id == holder_id
}

// Adds a proposal under `new_id`, and returns that. If the holder already has one like it pending,
// as when they repeat a request, this returns its id instead.
pub fn Block.propose(edit self, new_id: Int, proposer_id: Int, change: Change, now: Moment) -> Int {
  claim if succeeds and rules.is_sound(old self) { rules.is_sound(self) }

  // A holder who has room can propose any change, and the result is the proposal that makes it.
  claim if (any _, contact in old @contacts { contact.holder_id == proposer_id })
      and not records.are_alike(
        change.applied_to(old @delegation.records.value),
        old @delegation.records.value,
      )
      and (old @proposals).count((_, earlier) => earlier.is_pending_from(proposer_id)) < 10
      and not (old @proposals).has(new_id) {
    succeeds
  }

  claim if succeeds {
    @proposals.get(result) is some(made)
      and made.status == :pending
      and made.proposer_id == proposer_id
      and records.are_alike(made.records.value, change.applied_to(@delegation.records.value))
  }

  // A proposal is added only if its holder has none like it pending.
  claim every _, earlier in old @proposals {
    if earlier.is_pending_from(proposer_id)
        and records.are_alike(
          change.applied_to(old @delegation.records.value),
          earlier.records.value,
        ) {
      identical(self, old self)
    }
  }

  if not @is_held_by(proposer_id) { fail error.not_found() }

  wanted = change.applied_to(@delegation.records.value)
  if wanted.is_like(@delegation.records.value) {
    fail error.conflict("the block is like that already", code: "no_change")
  }

  for id, earlier in @proposals {
    if earlier.is_pending_from(proposer_id) and wanted.is_like(earlier.records.value) { return id }
  }

  if @proposals.count((_, earlier) => earlier.is_pending_from(proposer_id))
      >= max_pending_per_holder {
    fail error.conflict(
      "a holder can have {max_pending_per_holder} proposals pending for a block",
      code: "too_many_pending",
    )
  }

  maps.insert(edit @proposals, new_id, Proposal {
    proposer_id,
    proposed_at: now,
    version: @delegation.version,
    records: json.AsText(wanted),
    asked: json.AsText(@contacts.keys()),
    approved: json.AsText(List<Int>()),
  })

  new_id
}

// ## Codes

// Whom a code is mailed to, and for which proposal.
pub data Recipient { proposal_id: Int, contact_id: Int, address_version: Int }

// Each contact who has yet to approve a pending proposal, once for each such proposal.
pub fn Block.unanswered(self) -> List<Recipient> {
  claim every proposal_id, proposal in @proposals {
    every contact_id, contact in @contacts {
      proposal.approved.value.has(contact_id) or result.has(Recipient {
        proposal_id,
        contact_id,
        address_version: contact.address_version,
      })
    }
  }

  var found = List<Recipient>()
  for proposal_id, proposal in @proposals {
    for contact_id, contact in @contacts {
      if not proposal.approved.value.has(contact_id) {
        found.push(Recipient { proposal_id, contact_id, address_version: contact.address_version })
      }
    }
  }

  found
}

// ## Answers
// Each takes the Recipient whose code was entered, and does nothing if the proposal has ended.

pub fn Block.approve(edit self, by: Recipient) {
  claim if succeeds and rules.is_sound(old self) { rules.is_sound(self) }

  // The approval of a contact who was asked always counts, and the last one applies the change.
  claim if (old @contacts).get(by.contact_id)?.address_version == by.address_version
      and (old @proposals).get(by.proposal_id) is some(was)
      and was.status == :pending
      and was.asked.value.has(by.contact_id) {
    succeeds
      and @proposals.get(by.proposal_id) is some(now)
      and now.approved.value.has(by.contact_id)
      and (every id in was.approved.value { now.approved.value.has(id) })
      and now.status
        == if was.asked.value.all(id => id == by.contact_id or was.approved.value.has(id)) {
          Status.applied
        } else {
          Status.pending
        }
  }

  @check_address(by)
  edit proposal = @proposals.get(by.proposal_id) else return
  if proposal.status != :pending { return }
  if not proposal.asked.value.has(by.contact_id) {
    fail error.conflict("you were listed after this was proposed", code: "not_asked")
  }

  proposal.approved.value.push_unique(by.contact_id)
  if proposal.asked.value.all(id => proposal.approved.value.has(id)) {
    proposal.status = :applied
    @delegation.records = proposal.records
    @begin_next_version()
  }
}

pub fn Block.reject(edit self, by: Recipient) {
  claim if succeeds and rules.is_sound(old self) { rules.is_sound(self) }

  // Any contact can end a pending proposal.
  claim if (old @contacts).get(by.contact_id)?.address_version == by.address_version
      and (old @proposals).get(by.proposal_id)?.status == :pending {
    succeeds and @proposals.get(by.proposal_id)?.status == :rejected
  }

  @check_address(by)
  edit proposal = @proposals.get(by.proposal_id) else return
  if proposal.status == :pending { proposal.status = :rejected }
}

// The code was checked before the block was locked, and the address may have changed since.
fn Block.check_address(self, by: Recipient) {
  if @contacts.get(by.contact_id)?.address_version != by.address_version { fail bad_code() }
}

pub fn bad_code() -> error.Error {
  error.forbidden("that code isn't valid for this address and proposal", code: "bad_code")
}
