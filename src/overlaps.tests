// Keeping blocks from sharing addresses.
import addr { Net }
import keys { KeyChecks }
import tasks
import server/scenarios { checkpoint }
import ./desk {
  Listed, add_east_and_west, add_north_and_south, ann, bo, correct, count_blocks, is_conflict,
  operator, refusal, revision, test_keys, with_server,
}

with scenarios
with Keys, KeyChecks = test_keys()

// These nest, touch and lie apart, at both ends of each family, and in IPv4's mapped form.
const prefixes: List<Text> = [
  "0.0.0.0/0", "0.0.0.0/32", "9.0.0.0/8", "10.0.0.0/8", "10.0.0.0/9", "10.128.0.0/9",
  "10.255.255.255/32", "100.0.0.0/8", "255.255.255.254/31", "255.255.255.255/32",
  "::/0", "::/128", "::10.0.0.0/104", "::ffff:0.0.0.0/96", "::ffff:10.0.0.0/104", "a00::/8",
  "2001:db8::/64", "2001:db8::/65", "2001:db8:0:0:8000::/65", "2001:db8:0:1::/64", "ffff::/16",
  "ffff:ffff:ffff:ffff:ffff:ffff:ffff:ffff/128",
]

fn net(text: Str) -> Net { addr.parse_net(text) else panic("not a network") }

// ## Registering and correcting

test "a block that contains a registered one or lies inside it is refused, whoever would hold it" {
  with_server(() => {
    (ours, theirs) = (add_north_and_south(), add_east_and_west())
    expect desk.register("198.51.100.0/24", ours).status() == 201
    for contacts in [theirs, ours] {
      for prefix in ["198.51.100.0/23", "198.51.100.128/25", "0.0.0.0/0"] {
        reply = desk.register(prefix, contacts)
        expect reply.status() == 409 and reply.text_at("code") == "overlaps"
        expect reply.text_at("error").contains("198.51.100.0/24")
      }

      expect refusal(desk.register("198.51.100.0/24", contacts)) == "409 prefix_taken"
    }

    expect count_blocks() == 1
    for prefix in ["198.51.101.0/24", "::ffff:198.51.100.0/120"] {
      expect desk.register(prefix, theirs).status() == 201
    }
  })
}

test "in any order, a block is registered just if it shares no address with an earlier one" {
  set_time_limit(2m)
  with_server(() => {
    (contacts, first) = (add_north_and_south(), each(0..prefixes.size))
    var registered = List<Net>()
    for prefix in prefixes[first..] + prefixes.reversed() {
      reply = desk.register(prefix, contacts)
      sharing = registered.filter(other => other.overlaps(net(prefix)))
      if sharing.is_empty() {
        expect reply.status() == 201
        registered.push(net(prefix))
      } else if sharing.has(net(prefix)) {
        expect refusal(reply) == "409 prefix_taken"
      } else {
        expect reply.status() == 409 and reply.text_at("code") == "overlaps"
        expect sharing.any(other => reply.text_at("error").ends_with(" {other}"))
      }
    }

    expect count_blocks() == registered.size
  })
}

test "in any order, a block is corrected just if it would share no address with another" {
  set_time_limit(2m)
  with_server(() => {
    contacts = add_north_and_south()
    var held = ["10.0.0.0/9", "2001:db8::/65", "::ffff:10.0.0.0/104"].map(text => net(text))
    for prefix in held { expect desk.register("{prefix}", contacts).status() == 201 }

    first = each(0..3)
    for step, prefix in prefixes + prefixes.reversed() {
      at = (first + step) % 3
      reply = correct("/blocks/{at + 1}", prefix)
      sharing = held.filter(other => other != held[at] and other.overlaps(net(prefix)))
      if sharing.is_empty() {
        expect reply.status() == 200
        held[at] = net(prefix)
      } else if sharing.has(net(prefix)) {
        expect refusal(reply) == "409 prefix_taken"
      } else {
        expect sharing.any(other => is_conflict(reply, "overlaps", "{other}"))
      }

      expect operator().get("/blocks/{at + 1}").text_at("prefix") == "{held[at]}"
    }
  })
}

test "of two overlapping blocks that are registered at once, just one is saved" {
  set_time_limit(2m)
  with_server(() => {
    (contacts, rivals) = (add_north_and_south(), ["2001:db8::/32", "2001:db8:1::/48"])
    replies =
      simulate(only: [], () => tasks.map_index(2, at => desk.register(rivals[at], contacts)))
    expect replies.map(reply => reply.status()).sorted() == [201, 409]
    expect replies.any(reply => reply.status() == 409 and reply.text_at("code") == "overlaps")
    expect count_blocks() == 1
  })
}

test "a correction that races another, or a registration, for some addresses is told who won" {
  set_time_limit(5m)
  with_server(() => {
    contacts = add_north_and_south()
    for prefix in ["10.1.0.0/16", "10.2.0.0/16"] { _ = desk.register(prefix, contacts) }

    (ours, theirs) = ("2001:db8::/32", each("2001:db8::/32", "2001:db8:1::/48"))
    is_registration = each(true, false)
    (own, rival) = simulate(
      only: [],
      () => tasks.all(
        () => correct("/blocks/1", ours),
        () => if is_registration {
          desk.register(theirs, contacts)
        } else {
          correct("/blocks/2", theirs)
        },
      ),
    )

    (winner, loser) = if own.status() == 200 { (own, rival) } else { (rival, own) }
    expect winner.status() == 200 or (is_registration and winner.status() == 201)
    expect refusal(loser) == if ours == theirs { "409 prefix_taken" } else { "409 overlaps" }
    expect ours == theirs or is_conflict(loser, "overlaps", winner.text_at("prefix"))
    expect operator().get("/blocks").body.count("2001:db8:") == 1
  })
}

// ## Blocks that overlapped before that was refused

const overlapping_blocks: Sql = """
  insert into account (name, role) values ('north', 'holder'), ('south', 'holder');
  insert into block (prefix, version, records)
    select prefix, 1, '\{"routes":[],"name_servers":["old.example.net"]}'
    from unnest(array['198.51.100.0/24', '198.51.100.0/23', '198.51.100.0/25', '10.0.0.0/8']) prefix;
  insert into contact (block_id, holder_id, email)
    select id, 2, 'ann@north.example' from block union all select id, 3, 'bo@south.example' from block
  """

// This has the blocks of `overlapping_blocks`, and passes the contacts for another.
fn with_overlapping_blocks(scene: fn(List<Listed>)) {
  desk.with_upgraded_server(
    :before_overlap_checks,
    [overlapping_blocks],
    () => scene(add_east_and_west()),
  )
}

test "blocks that overlapped before that was refused keep working, and no new one overlaps them" {
  desk.with_upgraded_server(:before_overlap_checks, [overlapping_blocks], () => {
    since = checkpoint()
    for block_id in 1..=3 {
      joint = desk.inserted_block(block_id)
      expect revision(operator().get(joint.path)) == (1, 0)
      id = joint.send_proposal(joint.north, name_servers: []).int_at("id")
      expect desk.approve(since, id, ann).text_at("status") == "pending"
      expect desk.approve(since, id, bo).text_at("status") == "applied"
    }

    contacts: List<Listed> = [
      Listed { holder_id: 2, email: ann },
      Listed { holder_id: 3, email: bo },
    ]
    for prefix in ["198.51.101.0/25", "198.51.100.0/26", "198.51.100.0/22", "10.1.0.0/16"] {
      expect refusal(desk.register(prefix, contacts)) == "409 overlaps"
    }

    for prefix in ["198.51.100.0/23", "198.51.100.0/24", "198.51.100.0/25"] {
      expect refusal(desk.register(prefix, contacts)) == "409 prefix_taken"
    }

    expect desk.register("198.51.102.0/24", contacts).status() == 201
  })
}

test "a block that overlaps another already can keep its prefix, and gets no new one that does" {
  with_overlapping_blocks(_ => {
    expect correct("/blocks/1", "198.51.100.0/24").status() == 200
    expect correct("/blocks/2", "198.51.100.0/23").status() == 200
    expect refusal(correct("/blocks/2", "198.51.100.0/25")) == "409 prefix_taken"
    expect is_conflict(correct("/blocks/2", "198.51.100.0/22"), "overlaps", "198.51.100.0/24")
    expect is_conflict(correct("/blocks/1", "198.51.101.0/24"), "overlaps", "198.51.100.0/23")
  })
}

test "as blocks that overlapped are moved apart, in any order, each keeps its addresses" {
  with_overlapping_blocks(contacts => {
    // Each of these lies in the block whose id is beside it, and in no narrower one.
    parts = [("198.51.101.0/26", 2), ("198.51.100.128/26", 1), ("198.51.100.0/26", 3)]
    var left: List<Int> = [1, 2, 3]
    for _ in 0..3 {
      id = left.remove(each(0..left.size))
      expect correct("/blocks/{id}", "172.{id}.0.0/16").status() == 200
      expect is_conflict(desk.register("172.{id}.1.0/24", contacts), "overlaps", "172.{id}.0.0/16")
      for (part, inside) in parts {
        if left.has(inside) {
          expect refusal(desk.register(part, contacts)) == "409 overlaps"
        }
      }
    }

    expect desk.register("198.51.100.0/22", contacts).status() == 201
  })
}

test "a block keeps its addresses when the two around it get a correction at once" {
  set_time_limit(5m)
  with_overlapping_blocks(contacts => {
    statuses = simulate(only: [], () => tasks.map_index(2, at => {
      correct("/blocks/{at + 1}", "172.{at}.0.0/16").status()
    }))

    expect statuses == [200, 200]
    for prefix in ["198.51.100.0/26", "172.0.0.0/24", "172.1.0.0/24"] {
      expect refusal(desk.register(prefix, contacts)) == "409 overlaps"
    }

    expect desk.register("198.51.100.128/25", contacts).status() == 201
  })
}
