// A block with its contacts, as one value, and each way that it can change. Nothing here does I/O.
import error
import json { Json }
import maps
import sql { Row }
import ./email { Email }
import ./records { Records }

const max_holders = 20
const max_contacts = 100

pub data Delegation { version: Int, records: json.AsText<Records> }
pub Delegation is Row

pub data Contact { holder_id: Int, email: Email }
pub Contact is Row

// The block's holders are those who have a contact in it.
pub data Block { delegation: Delegation, contacts: Map<Int, Contact> = Map() }

// ## The delegation and its contacts

pub data Listing { holder_id: Int, email: Email }
pub Listing is Json

fn Contact.listing(self) -> Listing { Listing { holder_id: @holder_id, email: @email } }

// Gives the block to the holders that `listed` names. A contact who stays keeps their id.
pub fn Block.delegate(edit self, listed: [Listing]) {
  check_listings(listed)
  @contacts.retain((_, contact) => listed.has(contact.listing()))
  for listing in listed {
    if not @contacts.any((_, contact) => contact.email == listing.email) {
      maps.add(edit @contacts, Contact { holder_id: listing.holder_id, email: listing.email })
    }
  }

  @delegation.version += 1
}

fn check_listings(listed: [Listing]) {
  if not (2 <= Set.of(listed.map(listing => listing.holder_id)).size <= max_holders) {
    fail error.bad_request("a block has 2 to {max_holders} holders", code: "holder_count")
  }

  if listed.size > max_contacts {
    fail error.bad_request("a block has at most {max_contacts} contacts", code: "contact_count")
  }

  // Otherwise one mailbox could answer for two holders.
  if Set.of(listed.map(listing => copy listing.email)).size < listed.size {
    fail error.bad_request("an address is listed twice", code: "listed_twice")
  }
}
