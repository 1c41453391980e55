# Joint Block Change Desk

Sometimes several organizations hold one block of IP addresses together, as when two research networks share a range. None of them should be able to change alone which networks may announce those addresses (the block's *routes*), or which name servers answer its reverse lookups. The desk is an HTTP service that keeps those two lists, and changes them only when everyone has agreed by email.

Three kinds of people use it:
- **Operators** run the desk. They add accounts, register blocks, say who holds each block and who its contacts are, and correct a prefix that was mistyped.
- **Holders** are the organizations that share a block. Each has an account and a token, with which it can read the blocks that it now holds and propose changes to them.
- **Contacts** are the people who answer for a holder. They have no account, and are known by their email address.

When a holder proposes a change, the desk mails each of the block's contacts a code, including the proposer's own. A contact enters that code to approve or reject the proposal. The change applies when the last of them approves, and one rejection ends it.

A block's prefix, holders, routes and name servers together are its *delegation*, which has a version number. The version goes up when a proposal applies, or when an operator corrects the prefix or *delegates* the block anew, by giving it a whole new list of holders and contacts. Any proposal that's still pending then *lapses*, and never applies.

NOTES.md has the exact rules.

## Trying it
You need Stet, Postgres 14 or later, curl 7.82 or later and openssl, and port 8080 has to be free. Postgres only has to be installed, since kit/bin/with-database starts it with a new, empty database. Paste this into bash, in the project's folder. The first run takes a minute or so to compile.

```sh
stet build

# Make a database, start the desk on it, and wait until it answers.
# With SMTP=log, it prints each mail in its log instead of sending it.
unset DATABASE_URL
folder=$(mktemp -d) token=$(openssl rand -hex 16) desk=http://127.0.0.1:8080
DATA=$folder ADMIN_TOKEN=$token SMTP=log MAIL_FROM=desk@example.net PUBLIC_URL=$desk \
  kit/bin/with-database tmp/main > "$folder/log" 2>&1 &
server=$!
curl -s -o /dev/null --retry 300 --retry-delay 1 --retry-connrefused $desk/healthz

call() { curl -sS --fail-with-body -w '\n' "$@"; }

# The first operator adds two holders, who become accounts 2 and 3, and registers their block.
operator="Authorization: Bearer $token"
call $desk/accounts -H "$operator" --json '{"name": "North", "role": "holder"}'
call $desk/accounts -H "$operator" --json '{"name": "South", "role": "holder"}'
call $desk/blocks -H "$operator" --json '{"prefix": "192.0.2.0/24", "contacts": [
  {"holder_id": 2, "email": "ann@north.example"}, {"holder_id": 3, "email": "bo@south.example"}]}'

# North is given a token, and proposes a route and two name servers.
north="Authorization: Bearer $(call -X POST $desk/accounts/2/token -H "$operator" | cut -d'"' -f4)"
call $desk/blocks/1/proposals -H "$north" --json '{
  "routes": [{"asn": 64500, "prefix": "192.0.2.0/24", "max_length": 25}],
  "name_servers": ["ns1.north.example", "ns1.south.example"]}'

# Each contact's mail has a line "Your code: ...". This waits for it, and reads it from the log.
code_for() {
  for try in $(seq 30); do
    sed -n "/mail: .* to \"$1\"/,/Your code/ s/.*\"Your code: \(.*\)\".*/\1/p" "$folder/log" |
      grep -m 1 . && return
    sleep 1
  done
}

# Both contacts approve. The first reply says "pending", and the second "applied".
for email in ann@north.example bo@south.example; do
  call $desk/proposals/1/approve --json "{\"email\": \"$email\", \"code\": \"$(code_for $email)\"}"
done

# The block is now at version 2, with the new route and name servers.
call $desk/blocks/1 -H "$north"
```

The desk is still running, so you can try more. `cat "$folder/log"` shows the mail, and `kill $server` stops it.

A real contact would more likely open the link in their mail, which here is http://127.0.0.1:8080/proposals/1/review, and enter their address and code. While the proposal is pending, that page shows what would be removed and added, and has buttons to approve or reject it.

## Running it for real
`stet build` writes the program to tmp/main. Make an empty Postgres database for it, as with `createdb desk`, and start it with these environment variables. It makes its own tables, and several copies can share one database. If a setting that it needs is missing, it names that setting and exits with 2.

| Setting | |
|-|-|
| `DATABASE_URL` | The Postgres database, such as `postgres://localhost/desk` |
| `ADMIN_TOKEN` | The token of the first operator, who is account 1. It has at least 16 bytes |
| `SMTP` | The relay's HOST:PORT, which has to offer TLS. `log` prints each mail instead, for trying it out |
| `SMTP_LOGIN` | user:password@HOST, if the relay needs a login |
| `MAIL_FROM`, `PUBLIC_URL` | The mail's sender, and the desk's address as the mail gives it |
| `HOST`, `PORT`, `HOSTS` | Where it listens, 127.0.0.1:8080 by default, and the names that it answers to. Put `PUBLIC_URL`'s name in `HOSTS`, or the pages' forms get 403 over plain http and from older browsers |
| `STET_BEHIND_PROXY` | `https`, if it's behind a proxy. Otherwise all contacts share one client's limit on answers, and a stranger can use it up |

If the relay refuses a contact's code, the log has a line such as `a code was refused for good by the relay: proposal 1, contact 2`. The proposal gives its `block_id`. Give that contact a new address, and they're mailed a code there.

### Upgrading
A new release brings the tables up to date as it starts. Codes that have been mailed still work, and queued mail still goes out. If your release gives no `contact_edits` with a block, or your data dates from such a release, these apply too:
- Stop its copies before you upgrade, since their edits and corrections don't keep today's rules. The edits that they made aren't counted.
- An upgrade lapses no proposal. Those releases kept no record of a correction, so a proposal that they left pending across one can still apply, to a prefix that its contacts didn't approve. If you corrected a block while it had a proposal pending, delegate it anew.
- A proposal that they left pending can also apply even if today's release would refuse it for changing nothing.
- A queued notice of an applied change takes the address that its contact has at the upgrade. If they'd been removed by then, no address is left, so it's given up.
- Blocks that overlap already, from before that was refused, keep working. The holders of one can still authorize a route for the addresses that it shares, without the other's contacts being asked or told.

## Requests
Operators and holders send their token as `Authorization: Bearer TOKEN`. Bodies are JSON, except for the review's form.

| Request | Who | Body |
|-|-|-|
| `GET /accounts`, `POST /accounts` | Operators | `name`, and `role`, which is `holder` or `operator` |
| `POST /accounts/:id/token` | Operators | None. The account's last token stops working. Account 1 gets 409, so change `ADMIN_TOKEN` instead |
| `POST /blocks` | Operators | `prefix`, `contacts`, and any first `routes` and `name_servers` |
| `PUT /blocks/:id/delegation` | Operators | The `contacts` of all the new holders, and the block's `version` and `contact_edits` as you read them, in `replaces_version` and `replaces_contact_edits`. The last is 0 if it's left out |
| `PUT /blocks/:id/prefix` | Operators | The right `prefix`. It can't overlap another block, or leave out one of this one's routes. A new one raises the version, lapses every pending proposal, and is mailed to the contacts |
| `POST /blocks/:id/contacts` | Operators | `holder_id`, `email` |
| `PUT` or `DELETE /blocks/:id/contacts/:contact_id` | Operators | For a `PUT`, the new `email` |
| `GET /blocks`, `GET /blocks/:id` | Operators, and the block's holders | |
| `POST /blocks/:id/proposals` | The block's holders | `routes`, `name_servers` or both. Each replaces the whole list |
| `GET /proposals` | Operators, and the block's holders | Lists those that are pending. `?block_id=` narrows it |
| `GET /proposals/:id` | Operators, and the block's holders | Its `status` is `pending`, `applied`, `rejected` or `lapsed` |
| `POST /proposals/:id/approve` or `/reject` | Contacts | `email`, `code` |
| `POST /proposals/:id/codes` | Anyone | `email`. Mails a new code, if that's a contact's and the proposal is pending |
| `GET /proposals/:id/review` | Anyone | None. It's a page with the form |
| `POST /proposals/:id/review` | The pages | A form with `email`, `code` and `button`, which is `show`, `new_code`, `approve` or `reject`. The reply is a page |
| `GET /healthz` | Anyone | It doesn't check the database or the relay |

A holder gets 404 for a block that they don't hold now, and for its proposals. A list has up to 100 `items`, in order of id, and if there are more, a `next` to pass as `?after=`. A JSON refusal has an `error`, and often a `code` such as `bad_code` or `lapsed`. If a write gets a 5xx or no reply, send it again, which is safe.

## Limits
- The desk keeps the approved routes and servers, and doesn't publish them to RPKI or the DNS.
- Operators are trusted. They set a block's first routes and servers, and can't change them or propose with their own accounts. But one alone can take a holder's token and replace every contact, or correct a block's prefix and register its old addresses for others. The contacts are then told only of their removal or of the correction.
- A refusal that may be about the mail relay's own limits, such as `550 5.7.1`, `550 5.5.0` or 554, is tried again for 72 hours, and the log doesn't say whose code it is.
- Replies to outsiders never give a contact's address, but how long a request for a code takes can confirm a guess at one. The ids also show how many blocks, contacts and proposals there are.
- Each proposal may mail every contact, and all blocks' codes share one queue. So a holder who proposes again and again can flood another's contacts, and delay other blocks' codes.
- Codes are queued just after a proposal or a contact is saved. If the server fails in between, the proposal waits for contacts who were never mailed, until the request is sent again or they ask for a code.
- A mail may arrive twice if the server fails while sending it.
- The limit on answers is for each client address, so a stranger who shares one with a contact can use it up.
- Holders' names can look alike or blank. "South", "south", "South " and a name with a Cyrillic о are all different, and a name can be one space. Mail and reviews identify a holder only by name, so operators should choose names with care.

## What's proved
`stet prove` shows that the following holds for every request, and not just for those that a test tries.

**No holder changes a block alone.** A block always has two holders or more, no two of its contacts share an address, and only an operator changes who they are. Its routes and name servers change only when a proposal applies, and then to just what its holder proposed. That takes the approval of every contact who was listed when it was proposed, and a repeated approval counts once.

**Nobody answers for a contact.** An approval or a rejection is recorded only with a code for that proposal, that contact and their current address, and a code is mailed to no other address. A contact who gets a new address loses their codes and their approvals of pending proposals.

**An approval doesn't outlast what it was for.** When a block's holders or prefix change, or another proposal applies, no earlier proposal stays pending. A proposal lapses only when the version goes up, or a contact whom it asked is removed.

**Operators are bound by rules too.** A new delegation is saved only if its sender had seen every edit of the contacts. Only an operator changes a prefix. That leaves the block's routes, name servers and contacts as they were, and never leaves a route outside the block.

**Valid requests get through.** Once a request has passed the checks on its input and on how often it's sent, a holder with fewer than 10 proposals pending can propose any real change. The approval of a contact who was asked counts, the last one applies the proposal, and a rejection ends it.

**The right notices are queued.** When a change applies or a prefix is corrected, a notice is queued for each contact, and when an address is taken off a block, one is queued for it. No other notice is queued, and none counts as sent until the mail relay has taken it. The notice of a removal or a correction goes only to the address that it was queued for.

**Looking is safe.** Opening the link in a mail changes nothing, the page shows a proposal only for a valid code, and only a form that says to approve or reject can answer it. The list of what would be removed and added is worked out exactly.

The proofs trust Postgres to lock, load and save what it's asked to, all or nothing, and never to use an id twice. They trust Stet's libraries to say who's signed in, to check a code and to run queued jobs. They don't cover a request that panics, or another program's writes to the tables.

## What's checked as it runs
Each time that a block is saved, the desk checks again that it has two holders and no address twice, and that its pending proposals are for its version and ask someone from each holder. If another program has broken that, changes get 500 until one mends it, as delegating the block anew does.

The database refuses to let a proposal end twice, or a new or corrected block overlap another. For a block that already lay inside another, only the desk's own query checks a correction in full.

## What's only tested
`stet test --scripts` covers the rest, by running the real server on Postgres.

**Access and input.** It's only tested who may send each request and see each block, that each URL and button leads to the right code, and that an answer finds its contact and block. So are the checks on input, including that a proposal's routes lie inside its block and that blocks don't overlap, and the limits in NOTES.md. The limits on how often something may be sent are tested on one copy of the server.

**Mail and wording.** It's only tested that each contact is sent a code, that codes expire, that queued mail goes out, and that the notice of an applied change goes to the right address. So is what every reply, page, mail and line of the log says. The tests read the pages' HTML, and don't check how they look.

**Races and failures.** The tests send conflicting requests at once, cut requests short with a sample of crashes and lost replies, and upgrade databases from earlier releases. test/largest.py runs two copies of the server on one database with the largest block, and slow/fullest.sh, which is run by hand, also fills that block with proposals.
