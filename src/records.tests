fn net(text: Str) -> Net { addr.parse_net(text) else panic("not a network") }

fn check_route(block: Str, prefix: Str, max_length: PrefixLength? = none) {
  Records { routes: [Route { asn: 64500, prefix: net(prefix), max_length }] }.check_fit(net(block))
}

test "a route may cover the block or a part of it" {
  check_route("192.0.2.0/24", each("192.0.2.0/24", "192.0.2.128/25", "192.0.2.255/32"))
  check_route("2001:db8::/32", "2001:db8:1::/48", 128)
}

test "a route may not reach outside the block" {
  prefix = each("192.0.2.0/23", "192.0.3.0/24", "0.0.0.0/0", "::/0", "::ffff:192.0.2.0/120")
  expect check_route("192.0.2.0/24", prefix) fails e and e.code == "outside_block"
}

test "the first route outside a prefix is found in the list's own order" {
  listed = ["192.0.2.0/25", "192.0.3.128/25", "192.0.3.0/25"]
  whole = Records { routes: listed.map(prefix => route(64500, prefix: prefix)) }
  expect whole.first_route_outside(net("192.0.2.0/23")) is none
  expect whole.first_route_outside(net("192.0.2.0/25")) == net("192.0.3.128/25")
  for prefix in ["192.0.2.0/26", "192.0.3.0/24", "::/0", "::ffff:192.0.2.0/119"] {
    expect whole.first_route_outside(net(prefix)) == net("192.0.2.0/25")
  }
}

test "max_length runs from the route's own length to that of one address" {
  check_route("192.0.2.0/24", "192.0.2.0/25", each(25, 32))
  expect check_route("192.0.2.0/24", "192.0.2.0/25", each(24, 33)) fails e
    and e.code == "bad_max_length"
}

test "a name server can't be listed twice, however it's spelled" {
  twice = json.decode<Records>(`{"name_servers":["ns.example.net","NS.Example.net."]}`)
  expect twice.check_fit(net("192.0.2.0/24")) fails e and e.code == "listed_twice"
}

test "only a host name is read as one" {
  expect HostName.read("NS-1.example.net.") == HostName("ns-1.example.net")
  for text in ["", ".", "ns", "ns..net", "ns.net..", "-a.net", "a-.net", "a b.net", "192.0.2.1"] {
    expect HostName.read(text) is none
  }

  expect HostName.read("{"a".repeat(63)}.net") is not none
  expect HostName.read("{"a".repeat(64)}.net") is none
  expect HostName.read("{"a.".repeat(125)}net") is not none
  expect HostName.read("{"a.".repeat(125)}nets") is none
}

test "a change has at most 200 routes and 20 name servers" {
  route = `{"asn":1,"prefix":"192.0.2.0/24"}`
  for (field, item, most) in [("routes", route, 200), ("name_servers", `"a.example"`, 20)] {
    for size in [most, most + 1] {
      body = "\{\"{field}\":[{List.filled(size, Text(item)).join(",")}]}"
      expect (json.try_decode<Change>(body) is not none) == (size == most)
    }
  }
}

fn route(asn: Asn, max_length: PrefixLength? = none, prefix: Str = "203.0.113.0/24") -> Route {
  Route { asn, prefix: net(prefix), max_length }
}

fn hosts(names: [Str]) -> NameServers { names.map(name => HostName("{name}.example")) }

test "a difference ignores order, a repeated route and a max_length that adds nothing" {
  current = Records { routes: [route(64500), route(64501)], name_servers: hosts(["a", "b"]) }
  proposed = Records {
    routes: [route(64502), route(64500, 24), route(64502)],
    name_servers: hosts(["b", "c"]),
  }

  expect difference(current, proposed) == Difference {
    removed: Records { routes: [route(64501)], name_servers: hosts(["a"]) },
    added: Records { routes: [route(64502)], name_servers: hosts(["c"]) },
  }
}

test "any other new max_length is one route removed and one added" {
  current = Records { routes: [route(64500), route(64501)] }
  expect difference(current, Records { routes: [route(64500), route(64501, 25)] }) == Difference {
    removed: Records { routes: [route(64501)] },
    added: Records { routes: [route(64501, 25)] },
  }
}

// These are drawn from few values, so that two lists often share some.
type Few = Int where 0 <= it <= 3

data Drawn { routes: List<(Bool, Bool, Few)>, servers: List<Few> }
  where routes.size <= 200 and servers.size <= 20

fn Drawn.records(self) -> Records {
  Records {
    routes: @routes.map(
      ((is_first, is_half, length)) => route(
        if is_first { 64500 } else { 64501 },
        if length == 0 { none } else { 23 + length },
        if is_half { "203.0.113.0/25" } else { "203.0.113.0/24" },
      )
    ),
    name_servers: @servers.map(n => HostName("ns{n}.example")),
  }
}

// Keeps each item that's neither in the other list nor earlier in its own.
fn slowly_missing(own: Records, other: Records) -> Records {
  var missing = Records {}
  for at, one in own.routes {
    is_elsewhere = (other.routes + own.routes[..at]).any(rival => {
      (rival.asn, rival.prefix) == (one.asn, one.prefix)
        and match (one.max_length, rival.max_length) {
          (some(length), none) | (none, some(length)) => length == one.prefix.prefix_length
          else => one.max_length == rival.max_length
        }
    })

    if not is_elsewhere { missing.routes.push(one) }
  }

  for at, name in own.name_servers {
    if not (other.name_servers + own.name_servers[..at]).has(name) {
      missing.name_servers.push(name)
    }
  }

  missing
}

test "a difference matches a slow model, and is empty just when a proposal changes nothing" (
  first: Drawn,
  second: Drawn,
) {
  (current, proposed) = (first.records(), second.records())
  found = difference(current, proposed)
  expect found.removed == slowly_missing(current, proposed)
  expect found.added == slowly_missing(proposed, current)
  expect (found == Difference { removed: Records {}, added: Records {} })
    == current.is_like(proposed)
}
