import ./records { HostName, Route }

// A small world, so that random steps often meet. Contacts 0 and 1 are there from the start, and
// contact 2 comes and goes.
type Who = Int where 0 <= it <= 2
type Age = Int where 0 <= it <= 1  // 0 is the newest proposal, and 1 is the one before it.

// The block's prefix is one of these. Each proposal has a route for the whole block as it then is.
type Span = low | high | both

fn Span.net(self) -> Net {
  text = match self {
    :low => "192.0.2.0/24"
    :high => "192.0.3.0/24"
    :both => "192.0.2.0/23"
  }

  addr.parse_net(text) else panic("not a network")
}

fn Span.covers(self, other: Span) -> Bool { self == :both or self == other }

type Step =
  | propose
  | approve(Age, Who)
  | approve_with_old_code(Age, Who)
  | reject(Age, Who)
  | move(Who)
  | add_third
  | remove_third
  | delegate
  | correct(Span)

// The model follows SPEC.md and NOTES.md. It remembers the addresses that have confirmed, where
// the code remembers contacts. No address is used twice.
data Asking {
  version: Int,
  route: Span,
  asked: List<Int>,
  confirmed: List<Text> = [],
  status: Status = :pending,
}

data Model {
  addresses: Map<Int, Text>,
  proposals: List<Asking> = [],
  prefix: Span = :both,
  version: Int = 1,
  edited_at: List<Int> = [],  // the version at each edit of the contacts
  in_force: Int? = none,
}

fn Model.settle(edit self) {
  for id, edit proposal in @proposals {
    if proposal.status != :pending { continue }
    if proposal.version != @version or proposal.asked.any(who => not @addresses.has(who)) {
      proposal.status = :lapsed
    } else if proposal.asked.all(who => proposal.confirmed.has(@addresses.get(who) else "")) {
      proposal.status = :applied
      @in_force = id
      @version += 1
      return @settle()
    }
  }
}

fn Model.take_step(edit self, step: Step, fresh_address: Str) {
  earlier = copy @addresses
  match step {
    :propose => if @proposals.count(proposal => proposal.status == :pending) < 10 {
      @proposals.push(Asking { version: @version, route: @prefix, asked: @addresses.keys() })
    }
    :approve(age, who) => if edit @proposals.get(@proposals.size - 1 - age) is some(proposal) {
      if @addresses.get(who) is some(address) { proposal.confirmed.push(address) }
    }
    :approve_with_old_code(_, _) => {}
    :reject(age, who) => if edit @proposals.get(@proposals.size - 1 - age) is some(proposal) {
      if @addresses.has(who) and proposal.status == :pending { proposal.status = :rejected }
    }
    :move(who) => if @addresses.has(who) { @addresses[who] = fresh_address }
    :add_third => if not @addresses.has(2) { @addresses[2] = fresh_address }
    :remove_third => _ = @addresses.swap_remove(2)
    :delegate => @version += 1
    :correct(span) => if @in_force.map(id => span.covers(@proposals[id].route)) else true {
      if span != @prefix { @version += 1 }
      @prefix = span
    }
  }

  if @addresses != earlier { @edited_at.push(@version) }
  @settle()
}

fn change_for(id: Int, prefix: Net) -> Change {
  Change { routes: [Route { asn: 64500, prefix }], name_servers: [HostName("ns{id}.example.net")] }
}

fn Block.take_step(edit self, step: Step, fresh_address: Str) {
  newest = @proposals.size - 1
  match step {
    :propose =>
      _ = @propose(newest + 1, 0, change_for(newest + 1, @delegation.prefix), Moment.epoch())
    :approve(age, who) => @approve(@recipient(newest - age, who))
    :approve_with_old_code(age, who) => {
      current = @recipient(newest - age, who)
      @approve(Recipient { ..current, address_version: current.address_version - 1 })
    }
    :reject(age, who) => @reject(@recipient(newest - age, who))
    :move(who) => @change_address(who, Email(fresh_address))
    :add_third => _ = @add_contact(2, Listing { holder_id: 1, email: Email(fresh_address) })
    :remove_third => @remove_contact(2)
    :delegate => {
      seen = Reading { version: @delegation.version, contact_edits: @delegation.contact_edits }
      @delegate(seen, @contacts.map((_, contact) => contact.listing()))
    }
    :correct(span) => @correct_prefix(span.net()) catch RouteOutside(_) {}
  }
}

fn Block.recipient(self, proposal_id: Int, contact_id: Int) -> Recipient {
  address_version = @contacts.get(contact_id)?.address_version else 1
  Recipient { proposal_id, contact_id, address_version }
}

fn new_block() -> Block {
  Block {
    delegation: Delegation {
      prefix: Span.both.net(),
      version: 1,
      records: json.AsText(Records {}),
    },
    contacts: Map.of(
      [0, 1],
      who => (who, Contact { holder_id: who, email: Email("{who}@a.example") }),
    ),
  }
}

test "a block agrees with the model" (steps: List<Step>) {
  var real = new_block()
  var model = Model { addresses: Map.of([0, 1], who => (who, "{who}@a.example")) }
  for at, step in [Step.propose] + steps {
    model.take_step(step, "{at}@b.example")
    real.take_step(step, "{at}@b.example") catch e { expect 400 <= e.status < 500 }

    expect real.delegation.prefix == model.prefix.net()
    expect real.delegation.version == model.version
    expect real.delegation.contact_edits
      == model.edited_at.count(version => version == model.version)
    expect real.proposals.map((_, proposal) => proposal.status)
      == model.proposals.map(proposal => proposal.status)
    for id, proposal in model.proposals {
      if proposal.status == :pending {
        expect real.proposals[id].approved.value.sorted()
          == proposal.asked.filter(who => proposal.confirmed.has(model.addresses[who])).sorted()
      }
    }

    expect real.delegation.records.value
      == (model.in_force.map(
        id => change_for(id, model.proposals[id].route.net()).applied_to(Records {})
      ) else Records {})
  }
}

const first_reading = Reading { version: 1, contact_edits: 0 }

fn listings(contacts: Int, holders: Int) -> List<Listing> {
  List.filled_by(contacts, n => Listing { holder_id: n % holders, email: Email("{n}@b.example") })
}

test "a block has up to 20 holders and 100 contacts" {
  var full = new_block()
  expect full.delegate(first_reading, listings(21, 21)) fails e and e.code == "holder_count"
  expect full.delegate(first_reading, listings(101, 20)) fails e and e.code == "contact_count"
  full.delegate(first_reading, listings(100, 20))
  expect full.add_contact(7, Listing { holder_id: 0, email: Email("a@c.example") }) fails e
    and e.code == "contact_count"
}

test "an address that passes to another holder is a new contact" {
  var group = new_block()
  group.delegate(first_reading, [
    Listing { holder_id: 0, email: Email("0@a.example") },
    Listing { holder_id: 5, email: Email("1@a.example") },
  ])
  expect group.contacts.size == 2 and group.contacts.has(0) and not group.contacts.has(1)
}

test "proposals that have ended take none of a holder's room" {
  var group = new_block()
  for _ in 0..10 { group.take_step(:propose, "") }
  group.take_step(:delegate, "")
  expect group.propose(10, 0, change_for(0, Span.both.net()), Moment.epoch()) == 10
}
