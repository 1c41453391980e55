import keys { KeyChecks }
import tasks
import server/db { Db }
import server/scenarios {
  Behavior, Checkpoint, checkpoint, kill, last_as_reply, set_peer, set_peer_behavior, start, wait,
}
import server/test_db
import ./block { Status }
import ./desk { add_joint_block, ann, bo, code_for, cy, di, ed, route, test_keys, with_server }

with scenarios
with Keys, KeyChecks = test_keys()

test "each contact is mailed the proposal, with a code that goes nowhere else" {
  with_server(() => {
    (joint, since) = (add_joint_block(), checkpoint())
    id = joint.send_proposal(joint.north, [route(64500, "192.0.2.0/24", 25)], name_servers: [])
      .int_at("id")
    for email in [ann, bo, cy] {
      expect since.places_reached(code_for(since, id, email)) == [:mail(email)]
    }

    expect since.outgoing_calls("MAIL").size == 3
    letter = last_as_reply(since.outgoing_calls("MAIL {bo}"))
    expect letter.header("subject") == "Proposal 1 to change 192.0.2.0/24"
    expect letter.body.replace("\r\n", "\n").starts_with("""
      north has proposed a change to 192.0.2.0/24.
      It won't apply unless you and the block's other contacts approve it.

      Would be removed:
        reverse-lookup server old.example.net

      Would be added:
        AS64500 may announce 192.0.2.0/24, and its parts down to /25

      The block now has:
        no authorized routes
        reverse-lookup server old.example.net

      After the change, it would have:
        AS64500 may announce 192.0.2.0/24, and its parts down to /25
        no reverse-lookup servers
      """)
    expect letter.contains("POST https://desk.registry.example/proposals/1/approve")
  })
}

test "the mail says so if nothing would be removed, or nothing added" {
  with_server(() => {
    (joint, since) = (add_joint_block(), checkpoint())
    (servers, difference) = each<(List<Text>, Text)>(
      ([], "Would be removed:\n  reverse-lookup server old.example.net\n\nNothing would be added."),
      (
        ["new.example.net", "old.example.net"],
        "Nothing would be removed.\n\nWould be added:\n  reverse-lookup server new.example.net",
      ),
    )

    made = joint.send_proposal(joint.north, name_servers: servers)
    _ = code_for(since, made.int_at("id"), bo)
    letter = last_as_reply(since.outgoing_calls("MAIL {bo}")).body.replace("\r\n", "\n")
    expect letter.contains("approve it.\n\n{difference}\n\nThe block now has:")
  })
}

test "the codes arrive after the relay has been down and the server has been killed" {
  with_server(() => {
    (joint, since) = (add_joint_block(), checkpoint())
    set_peer("smtp", :down)
    id = joint.propose("new.example.net")
    wait(5s)
    kill()
    set_peer("smtp", :ok)
    start([])
    for email in [ann, bo, cy] { _ = code_for(since, id, email) }
  })
}

test "an alias names its recipient" (recipient: Recipient) {
  expect recipient_of(alias_of(recipient)) == recipient
  expect smtp.Address.parse(alias_of(recipient)) is not none
}

test "a code that's still queued isn't sent once its proposal has ended" {
  with_server(() => {
    (joint, since) = (add_joint_block(), checkpoint())
    set_peer("smtp", :down)
    id = joint.propose("new.example.net")
    contacts = [desk.listed(joint.north, ann), desk.listed(joint.south, bo)]
    expect joint.delegate(1, contacts).status() == 200
    wait(5s)
    set_peer("smtp", :ok)
    _ = code_for(since, joint.propose("other.example.net"), ann)
    wait(2m)
    expect [ann, bo, cy].all(email => desk.codes_mailed(since, id, email).is_empty())
  })
}

fn stored_codes() -> Int {
  with Db = test_db.of_scene() {
    db.one<Int>("select count(*) from st_email_code") else panic("a count has a row")
  }
}

test "a stranger can't have codes made for a proposal that has ended" {
  with_server(() => {
    (joint, since) = (add_joint_block(), checkpoint())
    id = joint.propose("new.example.net")
    for email in [ann, bo, cy] { _ = code_for(since, id, email) }
    expect desk.reject(since, id, bo).status() == 200

    expect desk.ask_for_code(id, ann) == 204
    wait(30s)
    expect stored_codes() == 3
  })
}

test "whichever route asks, and however a proposal stands, each code that's made is mailed" {
  with_server(() => {
    (joint, since) = (add_joint_block(), checkpoint())
    id = joint.propose("new.example.net")
    for email in [ann, bo, cy] { _ = code_for(since, id, email) }
    status = each(Status.all)
    match status {
      :pending => {}
      :applied => for email in [ann, bo, cy] { _ = desk.approve(since, id, email) }
      :rejected => _ = desk.reject(since, id, bo)
      :lapsed => _ = joint.remove_contact(3)
    }

    expect desk.status_of(id) == status.name
    expect joint.add_contact(joint.north, di).status() == 201
    expect joint.move_contact(2, ed).status() == 204
    _ = joint.try_propose(joint.north, "new.example.net")
    for proposal_id in [id, 99] {
      for email in [ann, bo, cy, di, ed] { expect desk.ask_for_code(proposal_id, email) == 204 }
    }

    wait(30s)
    expect stored_codes()
      == since.outgoing_calls("MAIL").count(letter => letter.contains("Your code: "))
  })
}

// Has the database refuse the jobs that have these numbers, counting the next one as 1.
fn refuse_jobs(numbers: List<Int>) {
  with Db = test_db.of_scene() {
    _ = db.execute("create table refused (number bigserial)")
    _ = db.execute("insert into refused select unnest({numbers}::int8[])")
    _ = db.execute("""
      create function refuse() returns trigger language plpgsql as $$
      declare this bigint := nextval('refused_number_seq');
      begin
        if this in (select number from refused) then raise exception 'the queue is broken'; end if;
        return new;
      end $$
      """)
    _ = db.execute(
      "create trigger refuse before insert on st_call for each row execute function refuse()"
    )
  }
}

test "a proposal that gets 201 after five tries that queued nothing mails each contact" {
  with_server(() => {
    (joint, since) = (add_joint_block(), checkpoint())
    refuse_jobs([1, 2, 3, 4, 5])
    for _ in 0..5 {
      expect joint.try_propose(joint.north, "new.example.net").status() == 500
    }

    made = joint.try_propose(joint.north, "new.example.net")
    expect made.status() == 201 and desk.operator().get("/proposals").int_at("items.size") == 1
    wait(30s)
    expect [ann, bo, cy].map(email => desk.codes_mailed(since, made.int_at("id"), email).size)
      == [1, 1, 1]
  })
}

type Asking = proposal | new_contact | new_address | new_code

fn ask(joint: desk.Joint, asking: Asking) -> Int {
  match asking {
    :proposal => joint.try_propose(joint.north, "new.example.net").status()
    :new_contact => joint.add_contact(joint.north, di).status()
    :new_address => joint.move_contact(1, di).status()
    :new_code => desk.ask_for_code(1, ann)
  }
}

test "whichever route asks, a try that succeeds has queued a code, until a contact has had five" {
  set_time_limit(5m)
  with_server(() => {
    (joint, asking) = (add_joint_block(), each(Asking.all))
    if asking != :proposal { _ = joint.propose("new.example.net") }
    wait(3s)

    // The queue fails at first, for one of a proposal's contacts each time, or never.
    (step, failures, tries) = each((1, 5, 6), (1, 12, 18), (3, 5, 6), (1, 0, 12))
    refuse_jobs(List.filled_by(failures, n => (n + 1) * step))
    since = checkpoint()
    statuses = if each(true, false) {
      tasks.map_index(tries, _ => ask(joint, asking))
    } else {
      List.filled_by(tries, _ => ask(joint, asking))
    }

    wait(5s)
    successes = statuses.count(status => status is 201 | 204)
    expect successes >= tries - failures and statuses.all(status => status is 201 | 204 | 500)
    emails: List<Text> = match asking {
      :proposal => [ann, bo, cy]
      :new_contact | :new_address => [di]
      :new_code => [ann]
    }

    room = if asking == :new_code { 4 } else { 5 }  // The proposal has sent ann one.
    for email in emails {
      expect min(successes, room) <= desk.codes_mailed(since, 1, email).size <= room
    }
  })
}

test "however many others have had codes this hour, a new recipient has room for five" {
  for n in 0..250_000 { _ = rate.spend(mailings, "{n}.1.1@codes.invalid", 5) }
  for n in 0..100 {
    expect rate.remaining(mailings, "{n}.2.1@codes.invalid").n == 5
  }
}

// ## Codes that the relay refuses

// Has the relay give this reply for one address, and take all other mail.
fn have_relay_answer(email: Str, status: Int) {
  set_peer_behavior("smtp", Behavior { response: :status(status), path: email })
}

fn refusals_logged(since: Checkpoint) -> List<Text> {
  since.log_lines().filter(line => line.contains("a code was refused"))
}

fn refusal_line(proposal_id: Int, contact_id: Int) -> Text {
  "a code was refused for good by the relay: proposal {proposal_id}, contact {contact_id}"
}

test "the log says whose code the relay refused, so that their address can be replaced" {
  with_server(() => {
    (joint, since, moved) = (add_joint_block(), checkpoint(), "bo@new.example")
    have_relay_answer(bo, 550)
    made = joint.try_propose(joint.north, "new.example.net")
    expect made.status() == 201

    id = made.int_at("id")
    for email in [ann, cy] { _ = code_for(since, id, email) }
    wait(6m)  // That's long enough for another try.
    expect refusals_logged(since) == [refusal_line(id, 2)]

    expect joint.move_contact(2, moved).status() == 204
    for email in [ann, cy, moved] { expect desk.approve(since, id, email).status() == 200 }
    expect desk.status_of(id) == "applied"
    expect refusals_logged(since).size == 1 and not since.was_logged(bo)
  })
}

test "whichever route asks, a code that's refused for good is logged, and no other is" {
  set_time_limit(5m)
  with_server(() => {
    (joint, asking) = (add_joint_block(), each(Asking.all))
    if asking != :proposal { _ = joint.propose("new.example.net") }
    wait(3s)

    (email, contact_id) = match asking {
      :proposal => (cy, 3)
      :new_contact => (di, 4)
      :new_address => (di, 1)
      :new_code => (ann, 1)
    }

    // A 554 may be about the relay's own limits, so that code is tried again.
    (status, is_for_good) = each((550, true), (552, true), (553, true), (451, false), (554, false))
    have_relay_answer(email, status)
    since = checkpoint()
    expect ask(joint, asking) is 201 | 204
    wait(10s)
    set_peer("smtp", :ok, optional: true)
    wait(20m, jumps: 10)

    expect desk.codes_mailed(since, 1, email).is_empty() == is_for_good
    expect refusals_logged(since) == if is_for_good { [refusal_line(1, contact_id)] } else { [] }
    expect not since.was_logged(email)
  })
}
