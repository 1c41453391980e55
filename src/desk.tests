// Helpers for the scenes, which run the real server beside an empty database, on a simulated
// network and clock.
import json { Json }
import keys { FakeKeys }
import sql
import server/scenarios {
  Checkpoint, OutgoingCall, Reply, TestClient, anonymous, as_user, becomes_true, mail_relay_address,
}
import server/test_db
import ./database
import ./main

const admin_token: Str = "the admin's token for tests"

// The test database accepts any client, so its password is empty.
pub fn test_keys() -> FakeKeys {
  FakeKeys.with_keys([("DATABASE_URL", "".bytes), ("ADMIN_TOKEN", admin_token.bytes)])
}

pub fn mail_settings() -> List<Text> {
  [
    "SMTP={mail_relay_address("smtp")}",
    "MAIL_FROM=desk@registry.example",
    "PUBLIC_URL=https://desk.registry.example",
  ]
}

// Each release of the desk that a scene upgrades from, and how many of the migrations it had.
pub table Release       | migrations: Int {
  before_overlap_checks | 10
  before_contact_edits  | 11
  current               | database.Migrations.steps.size
}

pub fn with_server(scene: fn()) { with_upgraded_server(:current, [], scene) }

// Starts on a database as `release` left it, with the rows of `inserts`.
pub fn with_upgraded_server(release: Release, inserts: [Sql], scene: fn()) {
  settings = mail_settings()
  steps = database.Migrations.steps[..release.migrations]
  test_db.run(main.main, steps, settings: settings.map(line => line[..]), inserts: inserts, scene)
}

pub fn with_token(name: Str, token: Str) -> TestClient {
  as_user(name).with_header("authorization", "Bearer {token}")
}

pub fn operator() -> TestClient { with_token("admin", admin_token) }

pub data Holder { id: Int, name: Text, client: TestClient }

pub fn add_holder(name: Str) -> Holder {
  body = json.object().put("name", name).put("role", "holder").finish()
  sign_in_holder(operator().post("/accounts", body).int_at("id"), name)
}

fn sign_in_holder(id: Int, name: Str) -> Holder {
  token = operator().post("/accounts/{id}/token", "").text_at("token")
  Holder { id, name, client: with_token(name, token) }
}

pub data Listed is Json { holder_id: Int, email: Text }

pub fn listed(holder: Holder, email: Str) -> Listed { Listed { holder_id: holder.id, email } }

// A route as a request gives it, which needn't be a valid one.
pub data RouteJson is Json { asn: Int, prefix: Text, max_length: Int? = none }

pub fn route(asn: Int, prefix: Str, max_length: Int? = none) -> RouteJson {
  RouteJson { asn, prefix, max_length }
}

pub fn register(
  prefix: Str,
  contacts: List<Listed>,
  routes: List<RouteJson> = [],
  name_servers: List<Text> = ["old.example.net"],
) -> Reply {
  body = json.object().put("prefix", prefix).put("contacts", contacts).put("routes", routes)
  operator().post("/blocks", body.put("name_servers", name_servers).finish())
}

// The path of the block that a reply gives.
pub fn path_of(block: Reply) -> Text { "/blocks/{block.int_at("id")}" }

pub fn count_blocks() -> Int { operator().get("/blocks").int_at("items.size") }

// The block's version and its count of edits.
pub fn revision(seen: Reply) -> (Int, Int) {
  (seen.int_at("version"), seen.int_at("contact_edits"))
}

// Each person's domain says which holder they work for.
pub const ann: Str = "ann@north.example"
pub const bo: Str = "bo@south.example"
pub const cy: Str = "cy@south.example"
pub const di: Str = "di@north.example"
pub const ed: Str = "ed@south.example"
pub const eve: Str = "eve@east.example"
pub const wes: Str = "wes@west.example"

// Each of these adds two holders, and returns a contact for each.
pub fn add_north_and_south() -> List<Listed> {
  [listed(add_holder("north"), ann), listed(add_holder("south"), bo)]
}

pub fn add_east_and_west() -> List<Listed> {
  [listed(add_holder("east"), eve), listed(add_holder("west"), wes)]
}

// A block that two holders share.
pub data Joint { north: Holder, south: Holder, path: Text }

// What `add_joint_block` sets up. In an empty database the contacts' ids start at 1, with north's.
pub data BlockPlan {
  prefix: Text = "192.0.2.0/24",
  north_name: Text = "north",
  north_contacts: List<Text> = [ann],
  south_name: Text = "south",
  south_contacts: List<Text> = [bo, cy],
  routes: List<RouteJson> = [],
  name_servers: List<Text> = ["old.example.net"],
}

pub fn add_joint_block(plan: BlockPlan = BlockPlan {}) -> Joint {
  (north, south) = (add_holder(plan.north_name), add_holder(plan.south_name))
  contacts = plan.north_contacts.map(email => listed(north, email))
    + plan.south_contacts.map(email => listed(south, email))
  added = register(plan.prefix, contacts, plan.routes, plan.name_servers)
  Joint { north, south, path: path_of(added) }
}

// A block that a scene's `inserts` added, with north as account 2 and south as account 3.
pub fn inserted_block(id: Int) -> Joint {
  Joint {
    north: sign_in_holder(2, "north"),
    south: sign_in_holder(3, "south"),
    path: "/blocks/{id}",
  }
}

data NewProposal is Json { routes: List<RouteJson>?, name_servers: List<Text>? }

// A list that's none is left out of the request.
pub fn Joint.send_proposal(
  self,
  holder: Holder,
  routes: List<RouteJson>? = none,
  name_servers: List<Text>? = none,
) -> Reply {
  holder.client.post("{@path}/proposals", json.encode(NewProposal { routes, name_servers }))
}

// Proposes that the block have just this name server.
pub fn Joint.try_propose(self, holder: Holder, server: Str) -> Reply {
  @send_proposal(holder, name_servers: [server])
}

// Has north propose that, and returns the proposal's id.
pub fn Joint.propose(self, server: Str) -> Int { @try_propose(@north, server).int_at("id") }

pub fn Joint.name_server(self) -> Text { operator().get(@path).text_at("name_servers.0") }

pub fn Joint.move_contact(self, contact_id: Int, email: Str) -> Reply {
  operator().put("{@path}/contacts/{contact_id}", json.object().put("email", email).finish())
}

pub fn Joint.add_contact(self, holder: Holder, email: Str) -> Reply {
  operator().post("{@path}/contacts", json.encode(listed(holder, email)))
}

pub fn Joint.remove_contact(self, contact_id: Int) -> Reply {
  operator().delete("{@path}/contacts/{contact_id}")
}

data NewDelegation is Json {
  replaces_version: Int,
  replaces_contact_edits: Int?,
  contacts: List<Listed>,
}

pub fn Joint.delegate(
  self,
  replaces_version: Int,
  contacts: List<Listed>,
  replaces_contact_edits: Int? = none,
) -> Reply {
  body = NewDelegation { replaces_version, replaces_contact_edits, contacts }
  operator().put("{@path}/delegation", json.encode(body))
}

pub fn correct(path: Str, prefix: Str) -> Reply {
  operator().put("{path}/prefix", json.object().put("prefix", prefix).finish())
}

// The status and the error's code, as in "409 lapsed".
pub fn refusal(reply: Reply) -> Text { "{reply.status()} {reply.text_at("code")}" }

// Whether it's a 409 with this code, whose error ends with the prefix `named`.
pub fn is_conflict(reply: Reply, code: Str, named: Str) -> Bool {
  refusal(reply) == "409 {code}" and reply.text_at("error").ends_with(" {named}")
}

// The codes for this proposal that have been mailed to `email`, oldest first.
pub fn codes_mailed(since: Checkpoint, id: Int, email: Str) -> List<Text> {
  since.outgoing_calls("MAIL {email}").filter_map(letter => {
    if not letter.contains("/proposals/{id}/approve") { return none }
    letter.body.lines().filter_map(line => line.strip_prefix("Your code: ")).first()
  })
}

// Waits for such a code, and returns the newest.
pub fn code_for(since: Checkpoint, id: Int, email: Str) -> Text {
  expect becomes_true(2m, () => not codes_mailed(since, id, email).is_empty())
  codes_mailed(since, id, email).last() else panic("one has just arrived")
}

// These are sorted, since mail may arrive in any order.
pub fn subjects_mailed(since: Checkpoint, email: Str) -> List<Text> {
  since.outgoing_calls("MAIL {email}").map(letter => letter.header("subject")).sorted()
}

pub fn applied_notices(since: Checkpoint, email: Str) -> List<OutgoingCall> {
  since.outgoing_calls("MAIL {email}").filter(letter => letter.contains("has applied"))
}

pub fn removal_notices(since: Checkpoint, email: Str) -> List<OutgoingCall> {
  since.outgoing_calls("MAIL {email}").filter(letter => letter.contains("taken this address off"))
}

// `verb` is "approve" or "reject".
pub fn answer(verb: Str, id: Int, email: Str, code: Str) -> Reply {
  body = json.object().put("email", email).put("code", code).finish()
  anonymous().post("/proposals/{id}/{verb}", body)
}

// Each of these answers with the newest code that the contact has.
pub fn approve(since: Checkpoint, id: Int, email: Str) -> Reply {
  answer("approve", id, email, code_for(since, id, email))
}

pub fn reject(since: Checkpoint, id: Int, email: Str) -> Reply {
  answer("reject", id, email, code_for(since, id, email))
}

pub fn ask_for_code(id: Int, email: Str) -> Int {
  anonymous().post("/proposals/{id}/codes", json.object().put("email", email).finish()).status()
}

pub fn status_of(id: Int) -> Text { operator().get("/proposals/{id}").text_at("status") }
