// Each way that an operator can change a block's contacts, for scenes that draw them.
import server/scenarios { Reply }
import ./desk { Joint, Listed, ann, bo, cy, di, listed, operator }

// A small world, so that addresses often leave and come back. A contact is picked by their place in
// the block's list, and the last place is often empty.
pub const mailboxes: List<Text> = [ann, bo, cy, di]

pub type Pick = Int where 0 <= it <= 3

pub type ContactEdit =
  | add(is_north: Bool, mailbox: Pick)
  | move(place: Pick, mailbox: Pick)
  | remove(place: Pick)
  | delegate(for_north: Pick, for_south: Pick)

pub fn send_edit(joint: Joint, change: ContactEdit) {
  seen = operator().get(joint.path)
  _ = match change {
    :add(is_north, mailbox) =>
      joint.add_contact(if is_north { joint.north } else { joint.south }, mailboxes[mailbox])
    :move(place, mailbox) => joint.move_contact(id_at(seen, place), mailboxes[mailbox])
    :remove(place) => joint.remove_contact(id_at(seen, place))
    :delegate(for_north, for_south) => delegate_from(joint, seen, [
      listed(joint.north, mailboxes[for_north]),
      listed(joint.south, mailboxes[for_south]),
    ])
  }
}

// Delegates the block as an operator would whose last reading of it was `seen`.
pub fn delegate_from(joint: Joint, seen: Reply, contacts: List<Listed>) -> Reply {
  joint.delegate(seen.int_at("version"), contacts, seen.int_at("contact_edits"))
}

fn id_at(seen: Reply, place: Int) -> Int {
  if place < seen.int_at("contacts.size") { seen.int_at("contacts.{place}.id") } else { 999 }
}

// Each contact's address, by their id.
pub fn contacts_of(joint: Joint) -> Map<Int, Text> {
  seen = operator().get(joint.path)
  Map.of_pairs(List.filled_by(seen.int_at("contacts.size"), at => {
    (id_at(seen, at), seen.text_at("contacts.{at}.email"))
  }))
}

pub fn addresses_of(joint: Joint) -> List<Text> { contacts_of(joint).values() }
