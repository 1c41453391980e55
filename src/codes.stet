// The codes with which contacts answer proposals.
//
// server/email_codes ties a code to an address and nothing else, so a code for a harmless proposal
// would approve any other too. So it's given an alias for each Recipient, and `forward` passes the
// code on to that contact's real address.
import addr { Net }
import error
import json
import smtp
import sql { Row }
import server/db
import server/email_codes
import server/http
import server/members_sql
import server/rate
import server/slots
import ./access
import ./block { ContactIds, Recipient, Status }
import ./email { Email }
import ./letters
import ./mailer { Mailer }
import ./records { Records }

const lifetime = 72h

fn alias_of(recipient: Recipient) -> Text {
  // So no two recipients share an alias, or a code.
  claim recipient_of(result) == recipient

  proof numbers_read_back(recipient.proposal_id, recipient.contact_id, recipient.address_version)
  "{recipient.proposal_id}.{recipient.contact_id}.{recipient.address_version}@codes.invalid"
}

proof fn numbers_read_back(a: Int, b: Int, c: Int) {
  claim (signed_decimal(a) + ['.'] + signed_decimal(b) + ['.'] + signed_decimal(c)).parts('.')
    == [signed_decimal(a), signed_decimal(b), signed_decimal(c)]
  claim parsed_int(signed_decimal(a)) == a
    and parsed_int(signed_decimal(b)) == b
    and parsed_int(signed_decimal(c)) == c
}

fn recipient_of(alias: Str) -> Recipient? {
  [proposal, contact, version] =
    (try alias.strip_suffix("@codes.invalid")).split('.').list() else return none
  Recipient {
    proposal_id: try proposal.to_int(),
    contact_id: try contact.to_int(),
    address_version: try version.to_int(),
  }
}

const no_limit = 0x7fff_ffff

// A `burst` would allow refunds, but let nine through in an hour. Past `max_keys`, recipients would
// share counts. Only a queued code adds a key, so the limit on proposals bounds them.
const mailings = rate.Rate { name: "codes", n: 5, per: 1h, max_keys: no_limit }

// Queues a code for each recipient, unless five have been queued in the last hour. It can't be
// part of a transaction, so call it once the change that needs them has been saved.
pub fn request(asking: http.Request, recipients: [Recipient]) {
  // It doesn't succeed with a recipient left out.
  claim every recipient in recipients {
    if succeeds {
      any queue_if_room(_, alias) returned _ { recipient_of(alias) == recipient }
    }
  }

  for recipient in recipients {
    alias = alias_of(recipient)

    // A recipient's requests take turns, since each has to know whether the last one queued a code.
    slots.run_when_free(alias, () => 1, forever, () => queue_if_room(asking, alias))
      else fail error.unavailable("a code couldn't be queued in time")
  }
}

fn queue_if_room(asking: http.Request, alias: Str) {
  // Only a code that has been queued is counted, and it's only left out if there's no room.
  claim before rate.spend(limit, key, _) {
    if limit.name == mailings.name {
      key == alias and email_codes.request(email: alias) returned _
    }
  }

  claim if succeeds {
    email_codes.request(email: alias) returned _ or any rate.remaining(limit, key) returned left {
      limit.name == mailings.name and key == alias and left.n <= 0
    }
  }

  if rate.remaining(mailings, alias).n <= 0 { return }

  // The library's limits count tries that fail, and could stop partway through a proposal's
  // contacts. Each route has its own limit on a client.
  email_codes.request(
    asking,
    alias,
    members_sql.Accounts {},
    max_hourly_per_ip: no_limit,
    max_hourly_per_email: no_limit,
  )
  _ = rate.spend(mailings, alias, 1)
}

pub data ContactRow is Row { id: Int, email: Email, address_version: Int }

// Finds the contact who has this address now, in the block of one of these proposals.
pub fn find_recipient<T: sql.Named>(
  proposals: sql.Rows<T>,
  proposal_id: Int,
  email: Email,
) -> Recipient? {
  contact = try db.one<ContactRow>("""
    select contact.* from {access.all_contacts()}
    where contact.email = {email}
      and contact.block_id = (select block_id from {proposals} where id = {proposal_id})
    """)
  Recipient { proposal_id, contact_id: contact.id, address_version: contact.address_version }
}

// A proposal with its block and one contact, which is what a code's mail and a review are made
// from.
pub data ProposalRow is Row {
  contact: ContactRow,
  prefix: Net,
  proposer: Text,
  proposed_at: Moment,
  current: json.AsText<Records>,
  proposed: json.AsText<Records>,
  asked: ContactIds,
  approved: ContactIds,
  status: Status,
}

// The query for a recipient's ProposalRow. It finds nothing if their proposal isn't among
// `proposals`, or they're no longer a contact of its block.
pub fn select_proposal<T: sql.Named>(
  proposals: sql.Rows<T>,
  recipient: Recipient,
) -> sql.Statement<ProposalRow> {
  """
    select contact.id, contact.email, contact.address_version, block.prefix,
      account.name as proposer, proposal.proposed_at, block.records as current,
      proposal.records as proposed, proposal.asked, proposal.approved, proposal.status
    from (select * from {proposals} where id = {recipient.proposal_id}) proposal
    join {access.all_blocks()} on block.id = proposal.block_id
    join {access.all_contacts()} on contact.block_id = block.id
    join {access.all_accounts()} on account.id = proposal.proposer_id
    where contact.id = {recipient.contact_id}
    """
}

// Shows that the caller has a code that was mailed to this recipient, and gave this address.
pub check Confirmed { pub recipient: Recipient, pub email: Email }

// The library has found that `code` was made for this recipient, and hasn't expired.
pub spec fn was_accepted(recipient: Recipient, code: Str) -> Bool {
  any email_codes.is_valid(alias, entered, _) returned true {
    recipient_of(alias) == recipient and entered == code
  }
}

// Fails with 403, in the same way whether it's the proposal, the address or the code that's wrong.
// The code isn't used up, so a contact can repeat their answer, or reject what they have approved.
pub fn confirm(proposal_id: Int, email: Email, code: Str) -> Confirmed {
  claim if succeeds {
    result.recipient.proposal_id == proposal_id and result.email == email
  }

  claim if succeeds { was_accepted(result.recipient, code) }
  claim if fails { email_codes.is_valid never returned true }

  recipient = find_recipient(access.all_proposals(), proposal_id, email) else fail block.bad_code()
  if not email_codes.is_valid(alias_of(recipient), code, members_sql.Accounts {}) {
    fail block.bad_code()
  }

  Confirmed { recipient, email }
}

pub fn send_requested(by: Mailer) {
  email_codes.send_codes(members_sql.Accounts {}, (alias, code) => {
    claim before forward(_, given, passed) { given == alias and passed == code }

    forward(by, alias, code)
  }, lifetime)
}

fn forward(by: Mailer, alias: smtp.Address, code: Str) {
  // A code goes only to the address that its contact has now, and only if it was made for that one.
  claim before Mailer.send(_, to, _, _, _) {
    recipient_of(alias.as_str()) is some(recipient)
      and last db.one<ProposalRow> returned some(stored)
      and stored.contact == ContactRow {
        id: recipient.contact_id,
        email: to,
        address_version: recipient.address_version,
      }
  }

  // It goes in a letter about the proposal that it answers.
  claim before Mailer.send(_, _, letter, _, _) {
    any letters.code_letter(question, _, _, enclosed, _) returned written {
      written == letter
        and enclosed == code
        and recipient_of(alias.as_str())?.proposal_id == question.proposal_id
    }
  }

  recipient = recipient_of(alias.as_str()) else panic("codes are only requested for aliases")

  // There's nothing to send if the proposal has ended, or the contact has been removed.
  found = db.one<ProposalRow>(select_proposal(access.all_pending(), recipient)) else return

  // Nor if they've moved. The id is compared too, since a proof can't see what the query asks for.
  contact = found.contact
  if contact.id != recipient.contact_id or contact.address_version != recipient.address_version {
    return
  }

  question = letters.Question {
    proposal_id: recipient.proposal_id,
    prefix: found.prefix,
    proposer: found.proposer,
    current: found.current.value,
    proposed: found.proposed.value,
    is_approval_needed: found.asked.value.has(recipient.contact_id),
  }

  by.send(
    contact.email,
    letters.code_letter(question, by.desk_url, Text(contact.email), code, lifetime),
    if_refused: "a code was refused for good by the relay: proposal {recipient.proposal_id}, contact {contact.id}",
  )
}
