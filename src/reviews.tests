import html
import json
import keys { KeyChecks }
import server/scenarios { Checkpoint, Reply, anonymous, checkpoint, last_as_reply, wait }
import ./desk {
  Joint, add_holder, ann, ask_for_code, bo, code_for, codes_mailed, listed, operator, test_keys,
  with_server,
}

with scenarios
with Keys, KeyChecks = test_keys()

// ## A browser

// What a person sees of a reply, and what its form would send.
data Page { status: Int, lines: List<Text>, buttons: List<Control>, fields: Map<Text, Text> }
data Control { label: Text, field: Text, value: Text }

fn read_page(reply: Reply) -> Page {
  var page = Page { status: reply.status(), lines: [], buttons: [], fields: Map() }, shown = ""
  tokens = html.tokens(reply.body.cut_text("<body>").1 else panic("not a page"))
  for at, token in tokens {
    match token {
      :text(text) => shown.add(text.replace("\n", " "))
      :end(name) => shown.add(if name is "bdi" | "del" | "ins" | "a" | "th" { "" } else { "\n" })
      :start(tag) if tag.name == "input" => {
        page.fields[tag.get("name") else ""] = tag.get("value") else ""
      }
      :start(tag) if tag.name == "button" => {
        :text(label) = tokens[at + 1] else panic("a button has a label")
        page.buttons.push(Control {
          label,
          field: tag.get("name") else "",
          value: tag.get("value") else "",
        })
      }
      :start(_) | :comment(_) => {}
    }
  }

  page.lines = shown.lines().map(line => line.words().list().join(" ")).filter(line => line != "")
  page
}

fn Page.says(self, words: Str) -> Bool { @lines.any(line => line.contains(words)) }
fn Page.labels(self) -> List<Text> { @buttons.map(button => copy button.label) }

fn link(id: Int) -> Text { "/proposals/{id}/review" }

// Sends the page's form, with its fields as they are.
fn Page.send(self, id: Int, label: Str) -> Reply {
  button = @buttons.first_where(button => button.label == label) else panic("no such button")
  fields = @fields.map((name, value) => "{name}={value.percent_encode()}")
  anonymous().post(link(id), "{fields.join("&")}&{button.field}={button.value}", :form)
}

fn Page.press(self, id: Int, label: Str) -> Page { read_page(@send(id, label)) }

// Opens the link, and fills in its form.
fn fill_in(id: Int, email: Str) -> Page {
  var page = read_page(anonymous().get(link(id)))
  page.fields["email"] = email
  page
}

const new_code: Str = "Mail me a new code"

// ## The block
// ann and cy answer for North, and bo for South. Their ids are 1, 2 and 3.

const cy: Str = "cy@north.example"
const stranger: Str = "eve@east.example"

fn route(asn: Int) -> Text { "\{\"asn\":{asn},\"prefix\":\"203.0.113.0/24\"}" }

fn add_block() -> Joint {
  (north, south) = (add_holder("North"), add_holder("South"))
  contacts = json.encode([listed(north, ann), listed(north, cy), listed(south, bo)])
  added = operator().post(
    "/blocks",
    """
      \{"prefix": "203.0.113.0/24", "contacts": {contacts},
        "routes": [{route(64500)}, {route(64501)}], "name_servers": ["a.example", "b.example"]}
      """,
  )
  Joint { north, south, path: "/blocks/{added.int_at("id")}" }
}

fn last_letter(since: Checkpoint, id: Int, email: Str) -> Text {
  _ = code_for(since, id, email)
  last_as_reply(since.outgoing_calls("MAIL {email}")).body.replace("\r\n", "\n")
}

// ## The link and its form

test "a code mail has a link with no code or address in it" {
  with_server(() => {
    (joint, since) = (add_block(), checkpoint())
    id = joint.propose("c.example")
    expect last_letter(since, id, bo).words().filter(word => word.contains("/review"))
      == ["https://desk.registry.example/proposals/{id}/review"]
  })
}

test "the link opens the same form for any number, and a query changes nothing" {
  with_server(() => {
    (joint, since) = (add_block(), checkpoint())
    id = joint.propose("c.example")
    (real, unknown) = (anonymous().get(link(id)), anonymous().get(link(999999)))
    expect real.status() == 200 and unknown.status() == 200
    expect real.body == unknown.body.replace("999999", "{id}")
    expect read_page(real).labels() == [new_code]

    query = "email={ann}&code={code_for(since, id, ann)}"
    for button in Button.all {
      expect anonymous().get("{link(id)}?{query}&button={button.name}").body == real.body
    }

    wait(30s)
    expect since.outgoing_calls("MAIL").size == 3
    expect operator().get("/proposals/{id}").json_at("approved") == "[]"
    expect desk.status_of(id) == "pending"
  })
}

test "the form mails a contact up to five codes an hour, and says the same to anyone" {
  with_server(() => {
    (joint, since) = (add_block(), checkpoint())
    id = joint.propose("c.example")
    _ = code_for(since, id, ann)
    first = fill_in(id, " Ann@North.example ").press(id, new_code)
    expect first.status == 200 and first.says("a new code is on its way")
    wait(30s)
    expect codes_mailed(since, id, ann).size == 2

    for _ in 0..2 { expect ask_for_code(id, ann) == 204 }
    for email in [stranger, ann, ann, ann] {
      page = fill_in(id, email).press(id, new_code)
      expect page.status == 200 and page.lines == first.lines
    }

    expect ask_for_code(id, ann) == 204
    wait(30s)
    expect codes_mailed(since, id, ann).size == 5 and since.outgoing_calls("MAIL").size == 7
  })
}

test "a malformed address gets 400 and the form again, which keeps it as text" {
  with_server(() => {
    for typed in ["", "ann", `"><script>alert(1)</script>&amp;`] {
      form = fill_in(1, typed)
      for label in form.labels() {
        page = form.press(1, label)
        expect page.status == 400 and page.says("That isn't an email address.")
        expect page.fields.get("email") == typed and page.buttons == form.buttons
      }
    }
  })
}

test "a page can't be cached or framed, and needs no script, cookie or other file" {
  with_server(() => {
    form = fill_in(1, ann)
    for reply in [anonymous().get(link(1)), form.send(1, new_code)] {
      expect reply.header("content-type") == "text/html; charset=utf-8"
      expect reply.header("cache-control") == "no-store"
      expect reply.header("x-frame-options") == "DENY"
      for rule in ["default-src 'none'", "script-src 'none'", "frame-ancestors 'none'"] {
        expect reply.header("content-security-policy").contains(rule)
      }

      expect not ["set-cookie", "<script", "src=", "url(", "//"].any(text => reply.contains(text))
    }
  })
}
