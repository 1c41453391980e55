import html
import keys { KeyChecks }
import tasks
import server/db { Db }
import server/test_db
import server/scenarios {
  Checkpoint, Reply, anonymous, checkpoint, last_as_reply, move_clock, wait,
}
import ./desk {
  BlockPlan, add_joint_block, ann, ask_for_code, bo, code_for, codes_mailed, cy, di, ed, eve,
  listed, operator, route, test_keys, with_server,
}

with scenarios
with Keys, KeyChecks = test_keys()

// ## A browser

// What a person sees of a reply, and what its form would send.
data Page { status: Int, lines: List<Text>, buttons: List<Control>, fields: Map<Text, Text> }
data Control { label: Text, field: Text, value: Text }

fn read_page(reply: Reply) -> Page {
  var page = Page { status: reply.status(), lines: [], buttons: [], fields: Map() }, shown = ""
  tokens = html.tokens(reply.body.cut_text("<body>").1 else panic("not a page"))
  for at, token in tokens {
    match token {
      :text(text) => shown.add(text.replace("\n", " "))
      :end(name) => shown.add(if name is "bdi" | "del" | "ins" | "a" | "th" { "" } else { "\n" })
      :start(tag) if tag.name == "input" => {
        page.fields[tag.get("name") else ""] = tag.get("value") else ""
      }
      :start(tag) if tag.name == "button" => {
        :text(label) = tokens[at + 1] else panic("a button has a label")
        page.buttons.push(Control {
          label,
          field: tag.get("name") else "",
          value: tag.get("value") else "",
        })
      }
      :start(_) | :comment(_) => {}
    }
  }

  page.lines = shown.lines().map(line => line.words().list().join(" ")).filter(line => line != "")
  page
}

fn Page.says(self, words: Str) -> Bool { @lines.any(line => line.contains(words)) }

// The lines between two headings.
fn Page.between(self, first: Str, next: Str) -> List<Text> {
  (start, end) =
    (@lines.find(first) else panic("no {first}"), @lines.find(next) else panic("no {next}"))
  copy @lines[start + 1..end]
}

fn Page.difference(self) -> List<Text> {
  @between("The difference", "All that the block would have")
}

fn Page.counts(self) -> List<Text> { @between("Approvals", "Your answer") }
fn Page.banner(self) -> Text { "{@status} {@lines[2]}" }
fn Page.labels(self) -> List<Text> { @buttons.map(button => copy button.label) }

fn link(id: Int) -> Text { "/proposals/{id}/review" }

// Sends the page's form, with its fields as they are.
fn Page.send(self, id: Int, label: Str) -> Reply {
  button = @buttons.first_where(button => button.label == label) else panic("no such button")
  fields = @fields.map((name, value) => "{name}={value.percent_encode()}")
  anonymous().post(link(id), "{fields.join("&")}&{button.field}={button.value}", :form)
}

fn Page.press(self, id: Int, label: Str) -> Page { read_page(@send(id, label)) }

// Opens the link, and fills in its form.
fn fill_in(id: Int, email: Str, code: Str = "") -> Page {
  var page = read_page(anonymous().get(link(id)))
  page.fields["email"] = email
  page.fields["code"] = code
  page
}

// Opens the review with the newest code that the contact has.
fn look(since: Checkpoint, id: Int, email: Str) -> Page {
  fill_in(id, email, code_for(since, id, email)).press(id, show)
}

const show: Str = "Show the proposal"
const new_code: Str = "Mail me a new code"

// ## The block
// ann and di answer for North, and bo for South. Their ids are 1, 2 and 3. eve is a stranger.

const prefix: Str = "203.0.113.0/24"

const reviewed = BlockPlan {
  prefix,
  north_name: "North",
  north_contacts: [ann, di],
  south_name: "South",
  south_contacts: [bo],
  routes: [route(64500, prefix), route(64501, prefix)],
  name_servers: ["a.example", "b.example"],
}

fn last_letter(since: Checkpoint, id: Int, email: Str) -> Text {
  _ = code_for(since, id, email)
  last_as_reply(since.outgoing_calls("MAIL {email}")).body.replace("\r\n", "\n")
}

// The difference in that letter, laid out as the page has it.
fn mailed_difference(since: Checkpoint, id: Int, email: Str) -> List<Text> {
  lines = last_letter(since, id, email).cut_text("The block now has:").0.lines()
  lines[2..].filter(line => line != "").map(line => Text(line.trim().trim_suffix(":")))
}

// ## The link and its form

test "a code mail has a link with no code or address in it" {
  with_server(() => {
    (joint, since) = (add_joint_block(reviewed), checkpoint())
    id = joint.propose("c.example")
    expect last_letter(since, id, bo).words().filter(word => word.contains("/review"))
      == ["https://desk.registry.example/proposals/{id}/review"]
  })
}

test "the link opens the same form for any number, and a query changes nothing" {
  with_server(() => {
    (joint, since) = (add_joint_block(reviewed), checkpoint())
    id = joint.propose("c.example")
    (real, unknown) = (anonymous().get(link(id)), anonymous().get(link(999999)))
    expect real.status() == 200 and unknown.status() == 200
    expect real.body == unknown.body.replace("999999", "{id}")
    expect read_page(real).labels() == [show, new_code]

    query = "email={ann}&code={code_for(since, id, ann)}"
    for button in Button.all {
      expect anonymous().get("{link(id)}?{query}&button={button.name}").body == real.body
    }

    wait(30s)
    expect since.outgoing_calls("MAIL").size == 3
    expect operator().get("/proposals/{id}").json_at("approved") == "[]"
    expect desk.status_of(id) == "pending"
  })
}

test "the link gets 404 only for a number that's too large for 64 bits" {
  with_server(() => {
    largest = read_page(anonymous().get(link(9223372036854775807)))
    expect largest.status == 200 and largest.labels() == [show, new_code]
    expect anonymous().get("/proposals/9223372036854775808/review").status() == 404
  })
}

test "the form mails a contact up to five codes an hour, and says the same to anyone" {
  with_server(() => {
    (joint, since) = (add_joint_block(reviewed), checkpoint())
    id = joint.propose("c.example")
    _ = code_for(since, id, ann)
    first = fill_in(id, " Ann@North.example ").press(id, new_code)
    expect first.status == 200 and first.says("a new code is on its way")
    wait(30s)
    expect codes_mailed(since, id, ann).size == 2

    for _ in 0..2 { expect ask_for_code(id, ann) == 204 }
    for email in [eve, ann, ann, ann] {
      page = fill_in(id, email).press(id, new_code)
      expect page.status == 200 and page.lines == first.lines
    }

    expect ask_for_code(id, ann) == 204
    wait(30s)
    expect codes_mailed(since, id, ann).size == 5 and since.outgoing_calls("MAIL").size == 7
  })
}

test "a malformed address gets 400 and the form again, which keeps it as text" {
  with_server(() => {
    for typed in ["", "ann", `"><script>alert(1)</script>&amp;`] {
      form = fill_in(1, typed)
      for label in form.labels() {
        page = form.press(1, label)
        expect page.status == 400 and page.says("That isn't an email address.")
        expect page.fields.get("email") == typed and page.buttons == form.buttons
      }
    }
  })
}

test "a page can't be cached or framed, and needs no script, cookie or other file" {
  with_server(() => {
    (joint, since) = (add_joint_block(reviewed), checkpoint())
    id = joint.propose("c.example")
    (right, wrong) = (fill_in(id, ann, code_for(since, id, ann)), fill_in(id, ann, "wrong"))
    for reply in [
      anonymous().get(link(id)),
      right.send(id, show),
      wrong.send(id, show),
      wrong.send(id, new_code),
    ] {
      expect reply.header("content-type") == "text/html; charset=utf-8"
      expect reply.header("cache-control") == "no-store"
      expect reply.header("x-frame-options") == "DENY"
      for rule in ["default-src 'none'", "script-src 'none'", "frame-ancestors 'none'"] {
        expect reply.header("content-security-policy").contains(rule)
      }

      expect not ["set-cookie", "<script", "src=", "url(", "//"].any(text => reply.contains(text))
    }
  })
}

// ## The review

test "the review and the mail give just what would be removed and added" {
  with_server(() => {
    (joint, since) = (add_joint_block(reviewed), checkpoint())
    routes = [route(64502, prefix), route(64500, prefix, 24), route(64502, prefix)]
    id = joint.send_proposal(joint.north, routes, ["b.example", "c.example"]).int_at("id")
    page = look(since, id, bo)
    expect page.status == 200 and page.difference() == mailed_difference(since, id, bo)
    expect page.lines[1..].join("\n").starts_with("""
      Proposal 1 to change 203.0.113.0/24
      Proposed by North on 2027-03-01 at 09:00 UTC.
      Skip to your answer
      The difference
      Would be removed
      AS64501 may announce 203.0.113.0/24
      reverse-lookup server a.example
      Would be added
      AS64502 may announce 203.0.113.0/24
      reverse-lookup server c.example
      All that the block would have
      AS64502 may announce 203.0.113.0/24
      AS64500 may announce 203.0.113.0/24, and its parts down to /24
      AS64502 may announce 203.0.113.0/24
      reverse-lookup server b.example
      reverse-lookup server c.example
      Approvals
      North 0 of 2
      South 0 of 1
      Your answer
      Your approval isn't in yet
      """)
  })
}

test "a new max_length is one route removed and one added, and a new order is nothing" {
  with_server(() => {
    (joint, since) = (add_joint_block(reviewed), checkpoint())
    (routes, servers, expected) = each<(List<desk.RouteJson>?, List<Text>?, Text)>(
      (
        [route(64500, prefix), route(64501, prefix, 25)],
        none,
        """
          Would be removed
          AS64501 may announce 203.0.113.0/24
          Would be added
          AS64501 may announce 203.0.113.0/24, and its parts down to /25
          """,
      ),
      (
        none,
        ["b.example", "a.example", "c.example"],
        """
          Nothing would be removed.
          Would be added
          reverse-lookup server c.example
          """,
      ),
    )

    id = joint.send_proposal(joint.south, routes, servers).int_at("id")
    page = look(since, id, ann)
    expect page.says("Proposed by South") and page.difference().join("\n") == expected
    expect mailed_difference(since, id, ann) == page.difference()
  })
}

test "a route may be for AS0, which is worded like any other" {
  with_server(() => {
    (joint, since) = (add_joint_block(), checkpoint())
    expect joint.send_proposal(joint.north, [route(-1, "192.0.2.0/24")]).status() == 400
    made = joint.send_proposal(joint.north, [route(0, "192.0.2.0/24")])
    expect made.status() == 201

    id = made.int_at("id")
    shown = look(since, id, bo).difference()
    expect shown == ["Nothing would be removed.", "Would be added", "AS0 may announce 192.0.2.0/24"]
    expect mailed_difference(since, id, bo) == shown

    for email in [ann, bo] {
      expect desk.approve(since, id, email).text_at("status") == "pending"
    }

    expect desk.approve(since, id, cy).text_at("status") == "applied"
    expect operator().get(joint.path).json_at("routes") == `[{"asn":0,"prefix":"192.0.2.0/24"}]`
  })
}

test "a name is shown as text, and one route that's dropped from 200 stands alone" {
  with_server(() => {
    (name, routes) = (`<b>North</b> & "Co"`, List.filled_by(200, n => route(64501 + n, prefix)))
    joint = add_joint_block(BlockPlan { ..reviewed, north_name: name, routes })
    since = checkpoint()
    kept = routes.filter(one => one.asn != 64617).reversed()
    id = joint.send_proposal(joint.north, kept).int_at("id")
    page = look(since, id, bo)
    expect page.says("Proposed by {name} on") and page.counts() == ["{name} 0 of 2", "South 0 of 1"]
    expect page.difference()
      == ["Would be removed", "AS64617 may announce 203.0.113.0/24", "Nothing would be added."]
    expect mailed_difference(since, id, bo) == page.difference()
  })
}

test "a review counts each holder's approvals, gives no address away, and answers nothing" {
  with_server(() => {
    (joint, since) = (add_joint_block(reviewed), checkpoint())
    id = joint.propose("c.example")
    expect desk.approve(since, id, di).status() == 200
    reply = fill_in(id, ann, code_for(since, id, ann)).send(id, show)
    expect read_page(reply).counts() == ["North 1 of 2", "South 0 of 1"]
    expect read_page(reply).says("Your approval isn't in yet")
    expect not reply.contains(di) and not reply.contains(bo)
    expect look(since, id, di).says("your approval is in")
    expect operator().get("/proposals/{id}").json_at("approved") == "[2]"
  })
}

test "any mistake but a malformed address gets 403 and the same form" {
  with_server(() => {
    (joint, since) = (add_joint_block(reviewed), checkpoint())
    (id, other) = (joint.propose("c.example"), joint.propose("d.example"))
    code = code_for(since, id, ann)
    first = fill_in(id, ann, "k7qm-2x9d-ht4b").send(id, show)
    expect first.status() == 403 and read_page(first).says("That code isn't valid")
    expect read_page(first).labels() == [show, new_code]
    expect not ["203.0.113", "North", "South", "k7qm"].any(text => first.body.contains(text))

    for wrong in ["", code_for(since, id, bo), code_for(since, other, ann)] {
      reply = fill_in(id, ann, wrong).send(id, show)
      expect reply.status() == 403 and reply.body == first.body
    }

    outsider = fill_in(id, eve, code).send(id, show)
    expect outsider.status() == 403 and outsider.body.replace(eve, ann) == first.body
    unknown = fill_in(999999, ann, code).send(999999, show)
    expect unknown.status() == 403 and unknown.body.replace("999999", "{id}") == first.body

    expect look(since, id, ann).status == 200
    move_clock(73h)
    expect fill_in(id, ann, code).send(id, show).body == first.body
  })
}

test "the review of a proposal that has ended has just its prefix and how it ended" {
  with_server(() => {
    (joint, since) = (add_joint_block(reviewed), checkpoint())
    id = joint.propose("c.example")
    _ = code_for(since, id, ann)
    ending = each("has applied", "was rejected", "has lapsed")
    match ending {
      "has applied" => for email in [ann, di, bo] { _ = desk.approve(since, id, email) }
      "was rejected" => _ = desk.reject(since, id, bo)
      else => _ = joint.remove_contact(2)
    }

    page = look(since, id, ann)
    [_, title, outcome] = page.lines else panic("it shows more")
    expect page.status == 200 and title == "Proposal {id} to change 203.0.113.0/24"
    expect outcome.starts_with("This proposal {ending}") and page.buttons.is_empty()
  })
}

// ## Answering

test "contacts approve by page or by JSON, and the last one is told that the change has applied" {
  with_server(() => {
    (joint, since) = (add_joint_block(reviewed), checkpoint())
    id = joint.propose("c.example")
    opened = look(since, id, ann)
    expect opened.counts() == ["North 0 of 2", "South 0 of 1"]
    expect opened.labels() == ["Approve", "Reject"]
      and opened.says("ends the proposal for everyone")
    expect operator().get("/proposals/{id}").json_at("approved") == "[]"

    for _ in 0..2 {
      page = opened.press(id, "Approve")
      expect page.banner() == "200 Your approval has been recorded."
      expect page.counts() == ["North 1 of 2", "South 0 of 1"]
      expect page.says("your approval is in") and page.labels() == ["Reject"]
    }

    expect desk.approve(since, id, di).text_at("status") == "pending"
    last = look(since, id, bo).press(id, "Approve")
    expect last.status == 200 and last.says("the change has applied") and last.buttons.is_empty()
    expect joint.name_server() == "c.example"

    expect opened.press(id, "Approve").banner() == last.banner()
    late = opened.press(id, "Reject")
    expect late.banner().starts_with("409 Your answer changed nothing") and late.says("has applied")

    wait(30s)
    expect [ann, bo, di].map(email => desk.applied_notices(since, email).size) == [1, 1, 1]
    expect look(since, id, ann).says("has applied") and look(since, id, ann).buttons.is_empty()
    for email in [ann, bo, di] {
      expect since.places_reached(code_for(since, id, email)) == [:mail(email)]
    }
  })
}

test "an open review is no good once the contact's address has changed" {
  with_server(() => {
    (joint, since) = (add_joint_block(reviewed), checkpoint())
    id = joint.propose("c.example")
    (opened, old_code) = (look(since, id, ann).press(id, "Approve"), code_for(since, id, ann))
    moved = "ann@new.example"
    expect joint.move_contact(1, moved).status() == 204

    refused = opened.press(id, "Reject")
    expect refused.status == 403 and refused == fill_in(id, ann, "wrong").press(id, show)
    expect fill_in(id, each(ann, moved), old_code).press(id, show).status == 403
    expect desk.status_of(id) == "pending"

    page = look(since, id, moved)
    expect page.counts() == ["North 0 of 2", "South 0 of 1"]
    expect page.labels() == ["Approve", "Reject"]

    // The old code stays ended, even if the address comes back.
    expect joint.move_contact(1, ann).status() == 204
    expect fill_in(id, ann, old_code).press(id, show) == refused
  })
}

test "an answer from an open review gets 409 once the block has been delegated anew" {
  with_server(() => {
    (joint, since) = (add_joint_block(reviewed), checkpoint())
    id = joint.propose("c.example")
    for email in [ann, di] { expect desk.approve(since, id, email).status() == 200 }
    (opened, before) = (look(since, id, bo), operator().get(joint.path))
    contacts = [listed(joint.north, ann), listed(joint.north, di), listed(joint.south, bo)]
    expect joint.delegate(1, contacts).status() == 200

    page = opened.press(id, each("Approve", "Reject"))
    expect page.status == 409 and page.says("This proposal has lapsed") and page.buttons.is_empty()
    for list in ["routes", "name_servers"] {
      expect operator().get(joint.path).json_at(list) == before.json_at(list)
    }
  })
}

test "a contact who was listed later isn't counted, and can only reject" {
  with_server(() => {
    (joint, since) = (add_joint_block(reviewed), checkpoint())
    id = joint.propose("c.example")
    anns = look(since, id, ann)
    expect joint.add_contact(joint.south, ed).status() == 201

    opened = look(since, id, ed)
    expect opened.says("doesn't wait for your approval") and opened.labels() == ["Reject"]
    expect opened.counts() == ["North 0 of 2", "South 0 of 1"]

    forged = Page { ..opened, buttons: anns.buttons }.press(id, "Approve")
    expect forged.banner().starts_with("409 Your approval wasn't recorded")
    expect forged.counts() == opened.counts() and forged.labels() == ["Reject"]

    for _ in 0..2 {
      expect opened.press(id, "Reject").banner().starts_with("200 The proposal is rejected")
    }

    expect desk.status_of(id) == "rejected" and look(since, id, ann).says("was rejected")
    late = anns.press(id, "Approve")
    expect late.status == 409 and late.says("was rejected")
  })
}

test "when an answer races with a new address, its page tells the truth" {
  set_time_limit(5m)
  with_server(() => {
    (joint, since) = (add_joint_block(reviewed), checkpoint())
    id = joint.propose("c.example")
    opened = look(since, id, ann)
    (page, moved) = simulate(
      only: [],
      () => tasks.all(
        () => opened.press(id, "Reject"),
        () => joint.move_contact(1, "ann@new.example"),
      ),
    )

    expect moved.status() == 204
    expect (desk.status_of(id), page.status, page.says("is rejected")) is ("rejected", 200, true)
      | ("pending", 403, false)
  })
}

// ## Limits and failures

test "each form counts toward the same 600 answers a minute, and opening the link doesn't" {
  set_time_limit(2m)
  with_server(() => {
    (joint, since) = (add_joint_block(reviewed), checkpoint())
    id = joint.propose("c.example")
    opened = look(since, id, ann)
    wait(2m)

    for _ in 0..100 {
      expect anonymous().get(link(id)).status() == 200
      expect desk.answer("approve", id, ann, "wrong").status() == 403
      expect anonymous().post(link(id), "email=nobody", :form).status() == 400
      for button in Button.all {
        reply = anonymous().post(link(id), "email={eve}&button={button.name}", :form)
        expect reply.status() == if button == :new_code { 200 } else { 403 }
      }
    }

    refused = opened.send(id, "Approve")
    expect read_page(refused).banner().starts_with("429 The desk has had too many requests.")
    expect refused.header("retry-after") != "" and refused.header("cache-control") == "no-store"
    expect desk.answer("approve", id, ann, code_for(since, id, ann)).text_at("error") != ""
    expect anonymous().get(link(id)).status() == 200
    expect operator().get("/proposals/{id}").json_at("approved") == "[]"

    wait(65s)
    expect opened.press(id, "Approve").status == 200
  })
}

test "a form from another site gets 403 and the form, and answers nothing" {
  with_server(() => {
    (joint, since) = (add_joint_block(), checkpoint())
    id = joint.propose("new.example.net")
    forger = anonymous()
      .with_header("origin", "https://other.example")
      .with_header("sec-fetch-site", "cross-site")
    form = "email={ann}&code={code_for(since, id, ann)}&button=approve"
    page = read_page(forger.post(link(id), form, :form))
    expect page.banner() == "403 That was refused, and nothing was done."
    expect page.labels() == [show, new_code]
    expect operator().get("/proposals/{id}").json_at("approved") == "[]"
  })
}

test "a form that can't be read gets 400 and the form, and its code isn't logged" {
  with_server(() => {
    (joint, since) = (add_joint_block(reviewed), checkpoint())
    id = joint.propose("c.example")
    code = code_for(since, id, ann)
    for fields in [
      "email=%FF",
      "email=a%00@b.example",
      "email={code}",
      "email={ann}&button={code}",
    ] {
      page = read_page(anonymous().post(link(id), "code={code}&{fields}", :form))
      expect page.status == 400 and page.labels() == [show, new_code]
    }

    _ = anonymous().get("{link(id)}?code={code}")
    wait(2m)
    expect since.places_reached(code) == [:mail(ann)]
  })
}

test "an answer that the database fails to save gets a page that says to send it again" {
  with_server(() => {
    (joint, since) = (add_joint_block(reviewed), checkpoint())
    id = joint.propose("c.example")
    opened = look(since, id, ann)
    with Db = test_db.of_scene() {
      _ = db.execute("""
        create function refuse() returns trigger language plpgsql as $$
        begin raise exception 'the table is broken'; end $$
        """)
      _ = db.execute(
        "create trigger refuse before update on pending_proposal execute function refuse()"
      )
      page = opened.press(id, "Approve")
      expect page.status == 500 and page.says("It's safe to send it again.")
      _ = db.execute("drop trigger refuse on pending_proposal")
    }

    expect opened.press(id, "Approve").counts() == ["North 1 of 2", "South 0 of 1"]
    expect since.places_reached(code_for(since, id, ann)) == [:mail(ann)]
  })
}
