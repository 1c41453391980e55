import json
import tasks
import server/access_test { Customer }
import server/scenarios { TestClient, anonymous, becomes_true, checkpoint, run_command, wait }
import server/test_db
import server/two_worlds
import ./desk {
  BlockPlan, Listed, add_holder, add_joint_block, ann, bo, code_for, cy, di, ed, eve, listed,
  applied_notices, operator, route, status_of, test_keys, wes, with_server,
}

with scenarios
with Keys, KeyChecks = test_keys()

test "a missing or guessable setting is named, and the program exits before it makes any table" {
  (name, short_token) = each<(Text, Text?)>(
    ("ADMIN_TOKEN", "a".repeat(15)),
    ("ADMIN_TOKEN", none),
    ("MAIL_FROM", none),
    ("PUBLIC_URL", none),
  )

  _ = Keys.known.swap_remove(name)
  if short_token is some(token) { Keys.put(name, token.bytes) }
  others = desk.mail_settings().filter(line => not line.starts_with(name))
  test_db.run(main, [], autostart: false, settings: others.map(line => line[..]), () => {
    ended = run_command("")
    expect ended.exit_code == 2 and ended.stderr.contains(name)
    with Db = test_db.of_scene() {
      expect db.one<Int>("select count(*) from pg_stat_user_tables") == 0
    }
  })
}

test "the health check needs no token" {
  with_server(() => { expect anonymous().get("/healthz").status() == 200 })
}

test "only operators manage accounts, and a new token ends the last one" {
  with_server(() => {
    north = add_holder("north")
    expect operator().get("/accounts").text_at("items.1.name") == "north"
    expect anonymous().get("/accounts").status() == 401
    expect north.client.get("/accounts").status() == 403
    expect north.client.post("/accounts", `{"name":"me","role":"operator"}`).status() == 403
    expect north.client.post("/accounts/{north.id}/token", "").status() == 403

    expect operator().post("/accounts/{north.id}/token", "").status() == 201
    expect north.client.get("/accounts").status() == 401
  })
}

test "an operator isn't told that ADMIN_TOKEN has been replaced, since it goes on working" {
  with_server(() => {
    expect desk.refusal(operator().post("/accounts/1/token", "")) == "409 token_is_a_setting"
  })
}

test "each account has one token that works, which is the last that it was given" {
  with_server(() => {
    _ = operator().post("/accounts", `{"name":"second","role":"operator"}`)
    second = desk.with_token("second", operator().post("/accounts/2/token", "").text_at("token"))
    everyone = [operator(), second, add_holder("north").client]  // in the order of their ids

    id = each(1, 2, 3)
    var clients: List<TestClient> = [everyone[id - 1]]
    for _ in 0..2 {
      asker = if id == 2 { clients[clients.size - 1] } else { everyone[each(0, 1)] }
      reply = asker.post("/accounts/{id}/token", "")
      if reply.status() == 201 { clients.push(desk.with_token("new", reply.text_at("token"))) }
      for at, client in clients {
        expect client.get("/blocks").status() == if at == clients.size - 1 { 200 } else { 401 }
      }
    }

    expect id == 1 or clients.size == 3
  })
}

test "an account's name is new, and fit for mail" {
  with_server(() => {
    _ = add_holder("north")
    again = operator().post("/accounts", `{"name":"north","role":"holder"}`)
    expect again.status() == 409 and again.text_at("code") == "name_taken"
    expect operator().post("/accounts", `{"name":"a\nb","role":"holder"}`).status() == 400
  })
}

test "an account's name has 1 to 100 characters, and may differ from another just by case" {
  with_server(() => {
    _ = add_holder("North")
    (name, status) =
      each<(Text, Int)>(("é".repeat(100), 201), ("é".repeat(101), 400), ("", 400), ("north", 201))
    body = json.object().put("name", name).put("role", "holder").finish()
    expect operator().post("/accounts", body).status() == status
  })
}

test "an account that doesn't exist gets no token" {
  with_server(() => {
    expect operator().post("/accounts/999999/token", "").status() == 404
  })
}

test "answers that arrive together are all counted, and the change applies once" {
  with_server(() => {
    (joint, since) = (add_joint_block(), checkpoint())
    id = joint.propose("new.example.net")
    emails = [ann, bo, cy, cy]
    entered = emails.map(email => code_for(since, id, email))
    statuses = simulate(only: [], () => {
      tasks.map_index(4, at => desk.answer("approve", id, emails[at], entered[at]).status())
    })

    expect statuses == [200, 200, 200, 200]
    expect status_of(id) == "applied" and operator().get(joint.path).int_at("version") == 2
  })
}

type Rival = rejection | delegation | new_address | other_proposal | correction

test "when the last approval races with something that would stop it, only one of them wins" {
  set_time_limit(5m)
  with_server(() => {
    (joint, since) = (add_joint_block(), checkpoint())
    (id, other) = (joint.propose("new.example.net"), joint.propose("other.example.net"))
    for proposal in [id, other] {
      for email in [ann, bo] { expect desk.approve(since, proposal, email).status() == 200 }
      _ = code_for(since, proposal, cy)
    }

    rival = each(Rival.all)
    contacts: List<Listed> = [listed(joint.north, ann), listed(joint.south, cy)]
    (approval, against) = simulate(
      only: [],
      () => tasks.all(
        () => desk.approve(since, id, cy),
        () => match rival {
          :rejection => desk.reject(since, id, bo)
          :delegation => joint.delegate(1, contacts)
          :new_address => joint.move_contact(3, ed)
          :other_proposal => desk.approve(since, other, cy)
          :correction => desk.correct(joint.path, "2001:db8::/32")
        },
      ),
    )

    has_applied = approval.status() == 200
    expect (status_of(id), against.status()) == match (rival, has_applied) {
      (:new_address, true) => ("applied", 204)
      (:correction, true) => ("applied", 200)
      (_, true) => ("applied", 409)
      (:new_address, false) => ("pending", 204)
      (:rejection, false) => ("rejected", 200)
      (_, false) => ("lapsed", 200)
    }

    expect (joint.name_server() == "new.example.net") == has_applied
  })
}

test "whatever fails, a proposal that's sent again is made once, and its codes work" {
  set_time_limit(10m)
  with_server(() => {
    (joint, since) = (add_joint_block(), checkpoint())
    simulate(() => {
      _ = joint.try_propose(joint.north, "new.example.net")
      wait(1s)
    })

    id = joint.propose("new.example.net")
    expect operator().get("/proposals").int_at("items.size") == 1
    for email in [ann, bo, cy] { expect desk.approve(since, id, email).status() == 200 }
    expect joint.name_server() == "new.example.net"
  })
}

test "whatever fails, a last approval that's sent again applies once, and everyone is told" {
  set_time_limit(10m)
  with_server(() => {
    (joint, since) = (add_joint_block(), checkpoint())
    id = joint.propose("new.example.net")
    for email in [ann, bo] { expect desk.approve(since, id, email).status() == 200 }
    code = code_for(since, id, cy)
    simulate(() => {
      _ = desk.answer("approve", id, cy, code)
      wait(1s)
    })

    expect desk.answer("approve", id, cy, code).text_at("status") == "applied"
    expect operator().get(joint.path).int_at("version") == 2
    expect becomes_true(
      10m,
      () => [ann, bo, cy].all(email => not applied_notices(since, email).is_empty()),
    )
  })
}

// Each customer is two holders, with a block that has a pending proposal and a rejected one.
fn set_up_customer(name: Str) -> Customer {
  (email, since) = ("{name}@one.example", checkpoint())
  prefix = "10.{operator().get("/blocks").int_at("items.size")}.0.0/16"
  joint = add_joint_block(BlockPlan {
    prefix,
    north_name: "{name} one",
    north_contacts: [email],
    south_name: "{name} two",
    south_contacts: ["{name}@two.example"],
  })

  _ = joint.send_proposal(joint.north, [route(64500, prefix, 24)])
  _ = joint.propose("ns1.{name}.example")
  _ = desk.reject(since, joint.propose("ns2.{name}.example"), email)
  Customer { people: [joint.north.client, joint.south.client] }
}

test "each route keeps the holders of different blocks apart" {
  set_time_limit(5m)
  access_test.run(with_server, set_up_customer, [
    // Only operators can call these.
    :untested("/accounts/*"),
    :untested("POST /blocks"),
    :untested("/blocks/:id/delegation"),
    :untested("/blocks/:id/prefix"),
    :untested("/blocks/:id/contacts/*"),

    // These go by a code and not by an account. answers.tests and review_routes.tests try them.
    :untested("POST /proposals/*"),
  ])
}

test "outsiders can't tell what a block's holders have proposed, even one who used to hold it" {
  set_time_limit(5m)
  two_worlds.run(with_server, worlds => {
    (joint, east) = (add_joint_block(), add_holder("east"))
    _ = desk.register("198.51.100.0/24", [listed(joint.south, bo), listed(east, eve)])
    _ = joint.propose("earlier.example.net")
    west = add_holder("west")
    _ = joint.delegate(1, [listed(joint.north, ann), listed(west, wes)])
    _ = worlds.secretly_either(
      owner: joint.north.client,
      outsiders: [joint.south.client, east.client, anonymous()],
      () => joint.try_propose(joint.north, "a.example.net"),
      () => joint.try_propose(joint.north, "b.example.net"),
    )

    // A holder would be told that this is a repeat in one world.
    for outsider in [joint.south, east] { _ = joint.try_propose(outsider, "a.example.net") }
    for outsider in [joint.south.client, east.client, anonymous()] {
      _ = outsider.post("/proposals/2/review", "email={bo}&code=k7qm-2x9d-ht4b", :form)
    }

    worlds.also_get(["/proposals?block_id=1", "/proposals?limit=1"])
  })
}

test "outsiders can't tell who a block's contacts are, even by guessing right" {
  set_time_limit(5m)
  two_worlds.run(with_server, worlds => {
    (joint, east) = (add_joint_block(), add_holder("east"))
    id = joint.propose("new.example.net")
    guess = di
    _ = worlds.secretly_either(
      owner: joint.north.client,
      outsiders: [east.client, anonymous()],
      () => joint.move_contact(1, guess),
      () => joint.move_contact(1, ed),
    )

    for verb in ["approve", "reject"] { _ = desk.answer(verb, id, guess, "k7qm-2x9d-ht4b") }

    for button in ["show", "new_code", "approve", "reject"] {
      form = "email={guess}&code=k7qm-2x9d-ht4b&button={button}"
      _ = anonymous().post("/proposals/{id}/review", form, :form)
    }

    // This goes past the limit on a contact's codes.
    for _ in 0..6 { _ = desk.ask_for_code(id, guess) }
  })
}
