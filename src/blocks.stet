// Operators register blocks and keep their prefixes and contacts, and their holders can look at
// them.
import addr { Net }
import error
import json { Json }
import sql { Row }
import server/db { Page, Tx }
import server/http { Created, MaybeStaff, Staff }
import server/owned
import server/verbs { Verbs }
import ./access { Blocks, Role }
import ./block { Block, Listing, Reading }
import ./codes
import ./email { Email }
import ./records { NameServers, Records, Routes }
import ./store

pub fn add_routes(edit router: http.Router<Text>) {
  router.read("GET /blocks", list_blocks)
  router.query("GET /blocks/:id", show_block)
  router.change("POST /blocks", register)

  router.with(http.Options { cpu: store.cpu_limit }, group => {
    group.change("PUT /blocks/:id/delegation", delegate)
    group.write("PUT /blocks/:id/prefix", correct_prefix)
    group.write("POST /blocks/:id/contacts", add_contact)
    group.write("PUT /blocks/:id/contacts/:contact_id", change_address)
    group.change("DELETE /blocks/:id/contacts/:contact_id", remove_contact)
  })
}

data Summary is Json, Row { id: Int, prefix: Net, version: Int }

fn list_blocks(user: MaybeStaff<Text>, paging: owned.Wanted<100>) -> Page<Summary> {
  db.page<Summary>(access.visible_blocks(user), "id", paging.page())
}

data BlockRow is Row {
  id: Int,
  prefix: Net,
  version: Int,
  contact_edits: Int,
  records: json.AsText<Records>,
}

data ContactView is Json, Row { id: Int, holder_id: Int, email: Email }

data BlockView is Json {
  id: Int,
  prefix: Net,
  version: Int,
  contact_edits: Int,
  routes: Routes,
  name_servers: NameServers,
  contacts: List<ContactView>,
}

fn show_block(user: MaybeStaff<Text>, edit tx: Tx, id: Int) -> BlockView {
  view(edit tx, access.visible_blocks(user), id)
}

fn view(edit tx: Tx, blocks: sql.Rows<Blocks>, id: Int) -> BlockView {
  found = error.found(tx.find<BlockRow>(blocks, id))
  BlockView {
    id,
    prefix: found.prefix,
    version: found.version,
    contact_edits: found.contact_edits,
    routes: found.records.value.routes,
    name_servers: found.records.value.name_servers,
    contacts: tx.all<ContactView>(
      "select * from {access.all_contacts()} where block_id = {id} order by id"
    ),
  }
}

data NewBlock is Json {
  prefix: Net,
  contacts: List<Listing>,
  routes: Routes = [],
  name_servers: NameServers = [],
}

fn register(operator: Staff<Text>, edit tx: Tx, new: NewBlock) -> Created<BlockView> {
  first = Records { routes: new.routes, name_servers: new.name_servers }
  first.check_fit(new.prefix)
  check_holders(operator, edit tx, new.contacts)

  id = store.add_block(operator, edit tx, new.prefix, first, new.contacts)
  Created(view(edit tx, access.all_blocks(), id))
}

data NewDelegation is Json {
  replaces_version: Int,
  replaces_contact_edits: Int = 0,
  contacts: List<Listing>,
}

fn delegate(operator: Staff<Text>, edit tx: Tx, id: Int, new: NewDelegation) -> BlockView {
  // It's judged by the version and the count in this request.
  claim before store.update(_, block_id, cause) {
    block_id == id
      and cause is :new_delegation(given, _)
      and given.version == new.replaces_version
      and given.contact_edits == new.replaces_contact_edits
  }

  check_holders(operator, edit tx, new.contacts)
  seen = Reading { version: new.replaces_version, contact_edits: new.replaces_contact_edits }
  store.delegate(operator, edit tx, id, seen, new.contacts)
  view(edit tx, access.all_blocks(), id)
}

fn check_holders(operator: Staff<Text>, edit tx: Tx, listed: [Listing]) {
  named = listed.map(listing => listing.holder_id)
  known = tx.all<Int>(
    "select id from {access.accounts(operator)} where id = any({named}) and role = {Role.holder}"
  )

  if named.first_where(id => not known.has(id)) is some(unknown) {
    fail error.bad_request("account {unknown} isn't a holder's", code: "not_a_holder")
  }
}

data NewPrefix is Json { prefix: Net }

fn correct_prefix(operator: Staff<Text>, id: Int, new: NewPrefix) -> BlockView {
  // What's corrected is this request's block, to its prefix.
  claim before store.update(_, block_id, cause) {
    block_id == id and cause == :correction(new.prefix)
  }

  // If another block gets the addresses after a try has begun, a constraint refuses that try and
  // names no block. The next try sees which it was.
  loop {
    return db.transaction(tx => {
      store.correct_prefix(operator, edit tx, id, new.prefix)
      view(edit tx, access.all_blocks(), id)
    }) catch error.Error { cause: :duplicate(_), .. } {
      continue
    }
  }
}

// ## Contacts
// If a route fails before its codes are queued, sending it again queues them.

fn add_contact(
  operator: Staff<Text>,
  request: http.Request,
  id: Int,
  new: Listing,
) -> Created<ContactView> {
  saved = db.transaction(tx => {
    new_id = store.next_contact_id(edit tx)
    store.edit_contacts(operator, edit tx, id, :add(new_id, new))
  })

  contact_id = saved.added_id()
  request_codes(request, saved.block, contact_id)
  Created(ContactView { id: contact_id, holder_id: new.holder_id, email: new.email })
}

data NewAddress is Json { email: Email }

fn change_address(
  operator: Staff<Text>,
  request: http.Request,
  id: Int,
  contact_id: Int,
  new: NewAddress,
) {
  saved = db.transaction(tx => {
    store.edit_contacts(operator, edit tx, id, :change_address(contact_id, new.email))
  })

  request_codes(request, saved.block, contact_id)
}

// Queues a code for each pending proposal that the contact hasn't approved.
fn request_codes(request: http.Request, saved: Block, contact_id: Int) {
  codes.request(request, saved.unanswered().filter(recipient => recipient.contact_id == contact_id))
}

fn remove_contact(operator: Staff<Text>, edit tx: Tx, id: Int, contact_id: Int) {
  _ = store.edit_contacts(operator, edit tx, id, :remove(contact_id))
}
