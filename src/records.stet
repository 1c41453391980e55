// What the holders control together: a block's routing authorization and reverse-lookup servers.
import addr { Net }
import error
import json { Json }

// 0 is allowed, and says that nobody may announce the prefix (RFC 6483).
pub type Asn = Int where 0 <= it <= 4_294_967_295
pub type PrefixLength = Int where 0 <= it <= 128

// Lets the network `asn` announce `prefix`, and its parts down to `max_length` if that's given.
pub data Route { asn: Asn, prefix: Net, max_length: PrefixLength? = none }
pub Route is Json

// In lower case and with no final dot, so that a name has only one spelling.
pub type HostName = distinct Text

pub HostName is Shown, FromText {
  misfit = "must be a host name, such as ns1.example.net"

  fn text(self) -> Text { Text(self) }

  fn read(text: Str) -> HostName? {
    name = text.trim_suffix(".").lower_ascii()
    (_, top_level) = name.cut_last('.')

    // A top level of digits would let an IP address pass for a name.
    if (try top_level).bytes.all(byte => byte.is_digit()) { return none }
    if name.size <= 253 and name.split('.').all(is_label) { HostName(name) } else { none }
  }
}

fn is_label(label: Str) -> Bool {
  1 <= label.size <= 63
    and label.bytes.all(byte => byte is 'a'..='z' | '0'..='9' | '-')
    and not label.starts_with("-")
    and not label.ends_with("-")
}

pub type Routes = List<Route> where it.size <= 200
pub type NameServers = List<HostName> where it.size <= 20

pub data Records { routes: Routes = [], name_servers: NameServers = [] }
pub Records is Json { is_saved = true }

// Order, a repeated route and a `max_length` that's the route's own length make no difference.
pub fn Records.is_like(self, other: Records) -> Bool {
  claim result == are_alike(self, other)

  Set.of(@name_servers) == Set.of(other.name_servers)
    and Set.of(@routes.map(spelled_out)) == Set.of(other.routes.map(spelled_out))
}

fn spelled_out(route: Route) -> Route {
  Route { ..route, max_length: route.max_length else route.prefix.prefix_length }
}

// Each has every route and server of the other's, wherever and however often it's listed.
pub spec fn are_alike(one: Records, other: Records) -> Bool {
  has_all_of(one, other) and has_all_of(other, one)
}

spec fn has_all_of(whole: Records, part: Records) -> Bool {
  (every name in part.name_servers { whole.name_servers.has(name) })
    and every route in part.routes {
      any other in whole.routes { allow_the_same(route, other) }
    }
}

spec fn allow_the_same(one: Route, other: Route) -> Bool {
  one.asn == other.asn
    and one.prefix == other.prefix
    and (one.max_length else one.prefix.prefix_length)
      == (other.max_length else other.prefix.prefix_length)
}

// What a block would lose and gain.
pub data Difference { removed: Records, added: Records }

pub fn difference(current: Records, proposed: Records) -> Difference {
  claim is_all_that_goes(result.removed, current, proposed)
  claim is_all_that_goes(result.added, proposed, current)

  // The harm: a contact is told that nothing would change, when something would.
  claim (result.removed == Records {} and result.added == Records {})
    == are_alike(current, proposed)

  Difference { removed: current.without(proposed), added: proposed.without(current) }
}

// `listed` has each route and server that `whole` has and `other` lacks, once, and nothing else.
spec fn is_all_that_goes(listed: Records, whole: Records, other: Records) -> Bool {
  are_routes_that_go(listed.routes, whole.routes, other.routes)
    and are_names_that_go(listed.name_servers, whole.name_servers, other.name_servers)
}

spec fn are_routes_that_go(listed: [Route], whole: [Route], other: [Route]) -> Bool {
  (every route in listed { whole.has(route) and not has_route(other, route) })
    and (every route in whole { has_route(other, route) or has_route(listed, route) })
    and every at, route in listed { not has_route(listed[..at], route) }
}

spec fn has_route(routes: [Route], route: Route) -> Bool {
  any other in routes { allow_the_same(route, other) }
}

spec fn are_names_that_go(listed: [HostName], whole: [HostName], other: [HostName]) -> Bool {
  (every name in listed { whole.has(name) and not other.has(name) })
    and (every name in whole { other.has(name) or listed.has(name) })
    and listed.all_distinct(name => name)
}

// The routes and servers that `other` lacks, in order, and each as it's first written.
fn Records.without(self, other: Records) -> Records {
  Records {
    routes: routes_without(@routes, other.routes),
    name_servers: names_without(@name_servers, other.name_servers),
  }
}

fn routes_without(routes: [Route], others: [Route]) -> List<Route> {
  claim are_routes_that_go(result, routes, others)

  var missing = List<Route>(), seen = Set.of(others.map(spelled_out))
  for at, route in routes {
    invariant are_routes_that_go(missing, routes[..at], others)
    invariant every one: Route {
      seen.has(spelled_out(one)) == (has_route(others, one) or has_route(missing, one))
    }

    if seen.add(spelled_out(route)) { missing.push(route) }
  }

  missing
}

fn names_without(names: [HostName], others: [HostName]) -> List<HostName> {
  claim are_names_that_go(result, names, others)

  var missing = List<HostName>()
  for name in names {
    if not others.has(name) { missing.push_unique(name) }
  }

  missing
}

// Each route and then each server, in the words that a contact is shown.
pub fn Records.lines(self) -> List<Text> {
  @routes.map(describe_route) + @name_servers.map(name => "reverse-lookup server {name}")
}

// The same, with a line for a list that's empty.
pub fn Records.lines_in_full(self) -> List<Text> {
  var lines = @lines()
  if @routes.is_empty() { lines.insert(0, "no authorized routes") }
  if @name_servers.is_empty() { lines.push("no reverse-lookup servers") }
  lines
}

fn describe_route(route: Route) -> Text {
  parts = route.max_length.map(length => ", and its parts down to /{length}") else ""
  "AS{route.asn} may announce {route.prefix}{parts}"
}

// Fails with 400 unless these can be the records of the block that has `prefix`.
pub fn Records.check_fit(self, prefix: Net) {
  for at, route in @routes {
    if not is_inside(route.prefix, prefix) {
      fail error.bad_request("route {at} is outside the block", code: "outside_block")
    }

    (shortest, longest) = (route.prefix.prefix_length, address_bits(prefix))
    if route.max_length is some(length) and not (shortest <= length <= longest) {
      fail error.bad_request(
        "route {at} needs a max_length from {shortest} to {longest}",
        code: "bad_max_length",
      )
    }
  }

  if Set.of(@name_servers).size < @name_servers.size {
    fail error.bad_request("a name server is listed twice", code: "listed_twice")
  }
}

// Returns that route's prefix.
pub fn Records.first_route_outside(self, prefix: Net) -> Net? {
  claim (result is none) == lie_inside(@routes, prefix)

  @routes.first_where(route => not is_inside(route.prefix, prefix))?.prefix
}

pub spec fn lie_inside(routes: [Route], whole: Net) -> Bool {
  every route in routes {
    whole.contains_exact(route.prefix.first) and whole.prefix_length <= route.prefix.prefix_length
  }
}

// `Net.contains_net` would take an IPv4 network and its IPv4-mapped form for the same one.
fn is_inside(part: Net, whole: Net) -> Bool {
  whole.contains_exact(part.first) and part.prefix_length >= whole.prefix_length
}

fn address_bits(net: Net) -> Int {
  if net.first is :v4(_) { 32 } else { 128 }
}

// Each list that's given replaces the block's whole list.
pub data Change { routes: Routes? = none, name_servers: NameServers? = none }

// A null could mean either "leave it" or "clear it", so it's refused.
pub Change is Json { null_is_none = false }

pub fn Change.applied_to(self, current: Records) -> Records {
  Records {
    routes: @routes else current.routes,
    name_servers: @name_servers else current.name_servers,
  }
}
