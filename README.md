# Joint Block Change Desk

Sometimes several organizations hold one block of IP addresses together, as when two research networks share a range. None of them should be able to change alone which networks may announce those addresses (the block's *routes*), or which name servers answer its reverse lookups. The desk is an HTTP service that keeps those two lists, and changes them only when everyone has agreed by email.

Three kinds of people use it:
- **Operators** run the desk. They add accounts, register blocks, say who holds each block and who its contacts are, and correct a prefix that was mistyped.
- **Holders** are the organizations that share a block. Each has an account and a token, with which it can read the blocks that it now holds and propose changes to them.
- **Contacts** are the people who answer for a holder. They have no account, and are known by their email address.

When a holder proposes a change, the desk mails each of the block's contacts a code, including the proposer's own. A contact enters that code to approve or reject the proposal. The change applies when the last of them approves, and one rejection ends it.

A block's prefix, holders, routes and name servers together are its *delegation*, which has a version number. The version goes up when a proposal applies, or when an operator corrects the prefix or *delegates* the block anew, by giving it a whole new list of holders and contacts. Any proposal that's still pending then *lapses*, and never applies.

NOTES.md has the exact rules.

## Trying it
You need Stet, Postgres 14 or later, curl 7.82 or later and openssl, and port 8080 has to be free. Postgres only has to be installed, since kit/bin/with-database starts it with a new, empty database. Paste this into bash, in the project's folder. The first run takes a minute or so to compile.

```sh
stet build

# Make a database, start the desk on it, and wait until it answers.
# With SMTP=log, it prints each mail in its log instead of sending it.
unset DATABASE_URL
folder=$(mktemp -d) token=$(openssl rand -hex 16) desk=http://127.0.0.1:8080
DATA=$folder ADMIN_TOKEN=$token SMTP=log MAIL_FROM=desk@example.net PUBLIC_URL=$desk \
  kit/bin/with-database tmp/main > "$folder/log" 2>&1 &
server=$!
curl -s -o /dev/null --retry 300 --retry-delay 1 --retry-connrefused $desk/healthz

call() { curl -sS --fail-with-body -w '\n' "$@"; }

# The first operator adds two holders, who become accounts 2 and 3, and registers their block.
operator="Authorization: Bearer $token"
call $desk/accounts -H "$operator" --json '{"name": "North", "role": "holder"}'
call $desk/accounts -H "$operator" --json '{"name": "South", "role": "holder"}'
call $desk/blocks -H "$operator" --json '{"prefix": "192.0.2.0/24", "contacts": [
  {"holder_id": 2, "email": "ann@north.example"}, {"holder_id": 3, "email": "bo@south.example"}]}'

# North is given a token, and proposes a route and two name servers.
north="Authorization: Bearer $(call -X POST $desk/accounts/2/token -H "$operator" | cut -d'"' -f4)"
call $desk/blocks/1/proposals -H "$north" --json '{
  "routes": [{"asn": 64500, "prefix": "192.0.2.0/24", "max_length": 25}],
  "name_servers": ["ns1.north.example", "ns1.south.example"]}'

# Each contact's mail has a line "Your code: ...". This waits for it, and reads it from the log.
code_for() {
  for try in $(seq 30); do
    sed -n "/mail: .* to \"$1\"/,/Your code/ s/.*\"Your code: \(.*\)\".*/\1/p" "$folder/log" |
      grep -m 1 . && return
    sleep 1
  done
}

# Both contacts approve. The first reply says "pending", and the second "applied".
for email in ann@north.example bo@south.example; do
  call $desk/proposals/1/approve --json "{\"email\": \"$email\", \"code\": \"$(code_for $email)\"}"
done

# The block is now at version 2, with the new route and name servers.
call $desk/blocks/1 -H "$north"
```

The desk is still running, so you can try more. `cat "$folder/log"` shows the mail, and `kill $server` stops it.

A real contact would more likely open the link in their mail, which here is http://127.0.0.1:8080/proposals/1/review, and enter their address and code. While the proposal is pending, that page shows what would be removed and added, and has buttons to approve or reject it.

## Running it for real
`stet build` writes the program to tmp/main. Make an empty Postgres database for it, as with `createdb desk`, and start it with these environment variables. It makes its own tables, and several copies can share one database. If a setting that it needs is missing, it names that setting and exits with 2.

| Setting | |
|-|-|
| `DATABASE_URL` | The Postgres database, such as `postgres://localhost/desk` |
| `ADMIN_TOKEN` | The token of the first operator, who is account 1. It has at least 16 bytes |
| `SMTP` | The relay's HOST:PORT, which has to offer TLS. `log` prints each mail instead, for trying it out |
| `SMTP_LOGIN` | user:password@HOST, if the relay needs a login |
| `MAIL_FROM`, `PUBLIC_URL` | The mail's sender, and the desk's address as the mail gives it |
| `HOST`, `PORT`, `HOSTS` | Where it listens, 127.0.0.1:8080 by default, and the names that it answers to. Put `PUBLIC_URL`'s name in `HOSTS`, or the pages' forms get 403 over plain http and from older browsers |
| `STET_BEHIND_PROXY` | `https`, if it's behind a proxy. Otherwise all contacts share one client's limit on answers, and a stranger can use it up |

If the relay refuses a contact's code, the log has a line such as `a code was refused for good by the relay: proposal 1, contact 2`. The proposal gives its `block_id`. Give that contact a new address, and they're mailed a code there.

### Upgrading
A new release brings the tables up to date as it starts. Codes that have been mailed still work, and queued mail still goes out. If your release gives no `contact_edits` with a block, or your data dates from such a release, these apply too:
- Stop its copies before you upgrade, since their edits and corrections don't keep today's rules. The edits that they made aren't counted.
- An upgrade lapses no proposal. Those releases kept no record of a correction, so a proposal that they left pending across one can still apply, to a prefix that its contacts didn't approve. If you corrected a block while it had a proposal pending, delegate it anew.
- A proposal that they left pending can also apply even if today's release would refuse it for changing nothing.
- A queued notice of an applied change takes the address that its contact has at the upgrade. If they'd been removed by then, no address is left, so it's given up.
- Blocks that overlap already, from before that was refused, keep working. The holders of one can still authorize a route for the addresses that it shares, without the other's contacts being asked or told.

## Requests
Operators and holders send their token as `Authorization: Bearer TOKEN`. Bodies are JSON, except for the review's form.

| Request | Who | Body |
|-|-|-|
| `GET /accounts`, `POST /accounts` | Operators | `name`, and `role`, which is `holder` or `operator` |
| `POST /accounts/:id/token` | Operators | None. The account's last token stops working. Account 1 gets 409, so change `ADMIN_TOKEN` instead |
| `POST /blocks` | Operators | `prefix`, `contacts`, and any first `routes` and `name_servers` |
| `PUT /blocks/:id/delegation` | Operators | The `contacts` of all the new holders, and the block's `version` and `contact_edits` as you read them, in `replaces_version` and `replaces_contact_edits`. The last is 0 if it's left out |
| `PUT /blocks/:id/prefix` | Operators | The right `prefix`. It can't overlap another block, or leave out one of this one's routes. A new one raises the version, lapses every pending proposal, and is mailed to the contacts |
| `POST /blocks/:id/contacts` | Operators | `holder_id`, `email` |
| `PUT` or `DELETE /blocks/:id/contacts/:contact_id` | Operators | For a `PUT`, the new `email` |
| `GET /blocks`, `GET /blocks/:id` | Operators, and the block's holders | |
| `POST /blocks/:id/proposals` | The block's holders | `routes`, `name_servers` or both. Each replaces the whole list |
| `GET /proposals` | Operators, and the block's holders | Lists those that are pending. `?block_id=` narrows it |
| `GET /proposals/:id` | Operators, and the block's holders | Its `status` is `pending`, `applied`, `rejected` or `lapsed` |
| `POST /proposals/:id/approve` or `/reject` | Contacts | `email`, `code` |
| `POST /proposals/:id/codes` | Anyone | `email`. Mails a new code, if that's a contact's and the proposal is pending |
| `GET /proposals/:id/review` | Anyone | None. It's a page with the form |
| `POST /proposals/:id/review` | The pages | A form with `email`, `code` and `button`, which is `show`, `new_code`, `approve` or `reject`. The reply is a page |
| `GET /healthz` | Anyone | It doesn't check the database or the relay |

A holder gets 404 for a block that they don't hold now, and for its proposals. A list has up to 100 `items`, in order of id, and if there are more, a `next` to pass as `?after=`. A JSON refusal has an `error`, and often a `code` such as `bad_code` or `lapsed`. If a write gets a 5xx or no reply, send it again, which is safe.

## Limits
- The desk keeps the approved routes and servers, and doesn't publish them to RPKI or the DNS.
- Operators are trusted. They set a block's first routes and servers, and can't change them or propose with their own accounts. But one alone can take a holder's token and replace every contact, or correct a block's prefix and register its old addresses for others. The contacts are then told only of their removal or of the correction.
- A refusal that may be about the mail relay's own limits, such as `550 5.7.1`, `550 5.5.0` or 554, is tried again for 72 hours, and the log doesn't say whose code it is.
- Replies to outsiders never give a contact's address, but how long a request for a code takes can confirm a guess at one. The ids also show how many blocks, contacts and proposals there are.
- Each proposal may mail every contact, and all blocks' codes share one queue. So a holder who proposes again and again can flood another's contacts, and delay other blocks' codes.
- Codes are queued just after a proposal or a contact is saved. If the server fails in between, the proposal waits for contacts who were never mailed, until the request is sent again or they ask for a code.
- A mail may arrive twice if the server fails while sending it.
- The limit on answers is for each client address, so a stranger who shares one with a contact can use it up.
- Holders' names can look alike or blank. "South", "south", "South " and a name with a Cyrillic о are all different, and a name can be one space. Mail and reviews identify a holder only by name, so operators should choose names with care.

## What's proved
These hold for every change that the program makes to a block, from its registration on (src/rules.stet):
- It has two holders or more, and no address is listed twice. Only an operator's request changes its contacts.
- Its routes and name servers change only when a pending proposal applies, and then to what that proposal says.
- A new proposal is in the name of the holder who sent it, who holds the block. It has the lists that they gave, and the block's own for one that they left out. It's never reworded.
- A new proposal differs from the block, and from each that its holder has pending, by more than order, a repeated route or a `max_length` equal to the route's own length.
- A new proposal asks every contact who's listed, and applies only once each of them has approved. So each holder has a contact who approved, and that's at least two different addresses.
- An approval or a rejection is recorded only for the proposal in the request, and the contact who has the request's address now. The code library has to have accepted the request's code for that proposal, that contact and that version of their address. The route for approving can't reject, nor the other way around.
- An approval is listed once. A new address has a new version, and takes back that contact's approvals of pending proposals. Nothing else takes one back.
- A proposal applies only to the delegation version that it recorded, and no proposal for an earlier version stays pending. The version goes up when one applies, an operator delegates the block anew or its prefix changes, and at no other time. The holders can't change without that.
- Each change to its contacts either raises the version or adds one to `contact_edits`, which is 0 at each new version and changes in no other way. A new delegation is saved only if its request gave the block's version and count.
- A proposal lapses only when the version goes up, or a contact whom it asked is removed.
- Its prefix changes only by an operator's correction, and then to the one in the request. That leaves its routes, servers and contacts exactly as they were. The same prefix again changes nothing.
- When its prefix changes, the version goes up by one and every pending proposal lapses, so no approval carries over. None of the block's routes is outside the new prefix. That a later proposal's routes are inside is only tested.

These rules also let valid requests through. The checks that come before them, on the input and on overlaps with other blocks, are only tested.
- A holder with fewer than 10 proposals pending can propose any real change.
- An approval with a valid code counts if that contact was asked, and the last one applies the proposal. A rejection ends it.
- The rules refuse a correction only if it would leave out one of the block's own routes.

Saving (src/store.stet, src/notices.stet):
- A block is saved only after one change that keeps those rules. Each proposal that has ended is then moved out of the block, to be recorded as ended.
- When a proposal applies, the same save queues a notice for each of the block's contacts, with the address that they then have. None is queued for any other proposal.
- When an address is taken off a block, the same save queues a notice of its removal. None is queued for any other address.
- When a block's prefix changes, the same save queues a notice for each address that's listed, with the old prefix and the new. None is queued for any other address, or if the prefix is the same.

Mail (src/email.stet, src/codes.stet, src/notices.stet, src/mailer.stet):
- Each address is kept in lower case, in a form that the mail library takes.
- When the desk asks for some contacts' codes, that succeeds only if each has one queued, or has reached the hourly limit. Only a queued code counts toward that limit.
- A code is mailed only to its contact's address, as read just before sending, and only if that hasn't changed since the code was asked for. The letter has no other recipient, and is made from that code and its proposal's number.
- A notice of a removal or a correction is mailed only to the address that's stored with it.
- No notice is counted as sent until the relay has taken it, whatever has become of its contact.
- Codes are filed under a different name for each proposal, contact and version of an address, so one can't stand in for another.

The difference and the pages (src/records.stet, src/review_content.stet, src/review_routes.stet):
- The difference that's worked out for two sets of records has each route and server that would be removed or added, once, and nothing else. It's empty just when `no_change` would say so. Its order, and putting it into the mail and the page, are only tested.
- Opening the link reaches neither the database nor the relay. A form changes a block only if its button is "Approve" or "Reject", and then as that answer, for the link's proposal and the form's address and code. It asks for a code only if its button is "Mail me a new code".
- A review is shown only if the code library has accepted the form's code for the link's proposal, and for a contact who had the form's address, at that version, when the proposal was read.

### Where the proofs stop
- They don't see what SQL does. They trust that a block is locked, loaded and saved as it was left, that a query gives a contact's id, address and version from one row, that an id isn't used again, and that a transaction is all or nothing. So "at most once" is proved up to the statements that are sent.
- They trust the libraries to say who's signed in and who's an operator, to accept only a code that was made for that name, and to run queued jobs.
- They show that a code can't be mailed to the wrong address. That the notice of an applied change goes to the right one, and that any mail is sent at all, are only tested. So is what a mail, a reply or a page says.
- They start at each route's handler. That each URL and each button on a page leads to the right one, so that "Approve" approves, is only tested.
- They don't cover a request that panics, or another program's writes to the tables.

## What's checked as it runs
- Each save checks that a block with contacts has two holders and no address twice, and that its pending proposals are for this version and ask someone from each holder. If another program has broken that, a change that doesn't mend it gets 500. Delegating the block anew mends it.
- The database refuses a new or corrected block that overlaps another, an address that's twice in a block, a proposal that ends twice, and a stored token for the first operator. The exception is correcting a block that already lay inside another, where the program's own query is the only full check for an overlap.

## What's only tested
- Locking and saving a block. The tests race answers against each other and against operators, delegations against edits of the contacts, and corrections against proposals, registrations and each other. They also cut requests short with a sample of crashes and lost replies, and run two real copies on one database (test/largest.py, or slow/fullest.sh at every limit).
- Finding the contact and the block for an answer, so that a valid one isn't refused.
- That codes and notices are sent and have the right words, that a notice's job holds what it was queued for, that the notice of an applied change goes to the right address, even one that an earlier release queued, that a removal or a correction gets just one for each address, that a code expires, and that none is queued for a proposal that has ended.
- That a code which the relay refuses for good is logged, with its ids and without its address.
- That each route asks for the right contacts' codes, and that the count of five is right when requests fail or come together.
- What each page says and its status, its counts and buttons, that it has no other contact's address, that the form gives nothing away, that names stay text, its headers, and that a code stays out of the log. The tests read the pages' HTML, and none draws it, so the layout isn't tested.
- That a reply gives the block's own count of edits, that a delegation with the right version and count is accepted, and the order of its refusals.
- That an account has one token that works.
- That a block which overlaps none is accepted, that a refusal names the right block, and that blocks which overlap already keep working, and keep their addresses when one of them is corrected.
- The order of a correction's refusals and the route that one names, that the addresses it drops are free, and that replies, pages and mail then give the new prefix.
- Who may call each route and see each block. Outsiders get the same replies whatever a block's holders propose and whoever its contacts are, though how long a reply takes can confirm a guess at a contact's address. They can also tell from the ids how many blocks, contacts and proposals there are.
- The checks on input, such as that a route is inside its block, and that an address has one spelling. Nothing can tell if two addresses reach the same mailbox.
- The limits in NOTES.md. Those on proposals an hour, codes an hour and answers a minute are tested on one copy of the server, from one client address.
