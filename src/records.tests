fn net(text: Str) -> Net { addr.parse_net(text) else panic("not a network") }

fn check_route(block: Str, prefix: Str, max_length: PrefixLength? = none) {
  Records { routes: [Route { asn: 64500, prefix: net(prefix), max_length }] }.check_fit(net(block))
}

test "a route may cover the block or a part of it" {
  check_route("192.0.2.0/24", each("192.0.2.0/24", "192.0.2.128/25", "192.0.2.255/32"))
  check_route("2001:db8::/32", "2001:db8:1::/48", 128)
}

test "a route may not reach outside the block" {
  prefix = each("192.0.2.0/23", "192.0.3.0/24", "0.0.0.0/0", "::/0", "::ffff:192.0.2.0/120")
  expect check_route("192.0.2.0/24", prefix) fails e and e.code == "outside_block"
}

test "max_length runs from the route's own length to that of one address" {
  check_route("192.0.2.0/24", "192.0.2.0/25", each(25, 32))
  expect check_route("192.0.2.0/24", "192.0.2.0/25", each(24, 33)) fails e
    and e.code == "bad_max_length"
}

test "a name server can't be listed twice, however it's spelled" {
  twice = json.decode<Records>(`{"name_servers":["ns.example.net","NS.Example.net."]}`)
  expect twice.check_fit(net("192.0.2.0/24")) fails e and e.code == "listed_twice"
}

test "only a host name is read as one" {
  expect HostName.read("NS-1.example.net.") == HostName("ns-1.example.net")
  for text in ["", ".", "ns", "ns..net", "ns.net..", "-a.net", "a-.net", "a b.net", "192.0.2.1"] {
    expect HostName.read(text) is none
  }

  expect HostName.read("{"a".repeat(63)}.net") is not none
  expect HostName.read("{"a".repeat(64)}.net") is none
  expect HostName.read("{"a.".repeat(125)}net") is not none
  expect HostName.read("{"a.".repeat(125)}nets") is none
}

test "a change has at most 200 routes and 20 name servers" {
  route = `{"asn":1,"prefix":"192.0.2.0/24"}`
  for (field, item, most) in [("routes", route, 200), ("name_servers", `"a.example"`, 20)] {
    for size in [most, most + 1] {
      body = "\{\"{field}\":[{List.filled(size, Text(item)).join(",")}]}"
      expect (json.try_decode<Change>(body) is not none) == (size == most)
    }
  }
}
