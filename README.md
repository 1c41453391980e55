# Joint Block Change Desk

An HTTP service for address blocks that several organizations hold together. A holder proposes a change to a block's routing authorization or reverse-lookup servers, and each of the block's contacts is mailed a code. The change applies when the last of them approves. It ends if any of them rejects it, and lapses if the block's delegation changes first. NOTES.md has the rules.

## Running it
`stet build` writes the program to tmp/main. It needs Postgres 14 or later, and makes its own tables. Several copies can share a database.

    export DATABASE_URL=postgres://localhost/desk ADMIN_TOKEN=$(openssl rand -hex 16)
    SMTP=log MAIL_FROM=desk@example.net PUBLIC_URL=http://127.0.0.1:8080 tmp/main &

| Setting | |
|-|-|
| `DATABASE_URL` | The Postgres database |
| `ADMIN_TOKEN` | The first operator's token, of at least 16 bytes |
| `SMTP` | The relay's HOST:PORT, which has to offer TLS. `log` prints each mail instead, for trying it out |
| `SMTP_LOGIN` | user:password@HOST, if the relay needs a login |
| `MAIL_FROM`, `PUBLIC_URL` | The mail's sender, and the desk's address as the mail gives it |
| `HOST`, `PORT`, `HOSTS` | Where it listens, 127.0.0.1:8080 by default, and the names that it answers to |

An operator adds two holders and their block, and one of them proposes a change:

    desk=http://127.0.0.1:8080 admin="Authorization: Bearer $ADMIN_TOKEN"
    curl $desk/accounts -H "$admin" --json '{"name": "North", "role": "holder"}'
    curl $desk/accounts -H "$admin" --json '{"name": "South", "role": "holder"}'
    curl $desk/blocks -H "$admin" --json '{"prefix": "192.0.2.0/24", "contacts": [
      {"holder_id": 2, "email": "ann@north.example"}, {"holder_id": 3, "email": "bo@south.example"}]}'
    north=$(curl -X POST $desk/accounts/2/token -H "$admin" | cut -d'"' -f4)
    curl $desk/blocks/1/proposals -H "Authorization: Bearer $north" --json '{
      "routes": [{"asn": 64500, "prefix": "192.0.2.0/24", "max_length": 25}],
      "name_servers": ["ns1.north.example", "ns1.south.example"]}'

Each contact then answers with the code from their mail:

    curl $desk/proposals/1/approve --json '{"email": "ann@north.example", "code": "CODE"}'

| Route | Who | Body |
|-|-|-|
| `GET /accounts`, `POST /accounts` | Operators | `name`, and `role`, which is `holder` or `operator` |
| `POST /accounts/:id/token` | Operators | None. The account's last token stops working |
| `POST /blocks` | Operators | `prefix`, `contacts`, and any first `routes` and `name_servers` |
| `PUT /blocks/:id/delegation` | Operators | `replaces_version`, and the `contacts` of all the new holders |
| `POST /blocks/:id/contacts` | Operators | `holder_id`, `email` |
| `PUT` or `DELETE /blocks/:id/contacts/:contact_id` | Operators | For a `PUT`, the new `email` |
| `GET /blocks`, `GET /blocks/:id` | Operators, and the block's holders | |
| `POST /blocks/:id/proposals` | The block's holders | `routes`, `name_servers` or both. Each replaces the whole list |
| `GET /proposals` | Operators, and the block's holders | Lists those that are pending. `?block_id=` narrows it |
| `GET /proposals/:id` | Operators, and the block's holders | Its `status` is `pending`, `applied`, `rejected` or `lapsed` |
| `POST /proposals/:id/approve` or `/reject` | Contacts | `email`, `code` |
| `POST /proposals/:id/codes` | Anyone | `email`. Mails a new code, if that's a contact's |
| `GET /healthz` | Anyone | |

A list has up to 100 `items`, and a `next` to pass as `?after=`. A refusal has an `error`, and often a `code` such as `bad_code` or `lapsed`. If a write gets a 5xx or no reply, it's safe to send it again.

## What's proved
These hold for every change that the program makes to a registered block (src/rules.stet):
- Its routes and name servers change only when a pending proposal applies, and then to what that proposal says. A proposal is never reworded.
- A new proposal asks every contact who's listed, and applies only once each of them has approved. So each holder has a contact who approved.
- An approval or a rejection is recorded only for the contact, the proposal and the version of their address that the request's code stands for. A new address has a new version, and takes back that contact's approvals of pending proposals.
- A proposal applies only to the delegation version that it recorded. The version goes up when one applies or the holders change, and no proposal for an earlier version stays pending.

It's also proved that once a contact's code has been accepted, their approval counts if they were asked, the last approval applies the proposal, and a rejection ends it. A code is accepted only if the code library finds it valid.

## What's only tested
- That each code is mailed to the right address with the right words, that an answer is matched to the right contact and proposal, that a code expires, and that the notices go out.
- Locking and saving a block, and moving an ended proposal out of reach, so that it can't apply later or twice. The tests race answers against each other and against operators, cut requests short with crashes and lost replies, and run two real copies on one database (test/largest.py, or slow/fullest.sh at every limit).
- That a proposal lapses only when it should, by comparison with a model.
- Who may call each route and see each block, and the checks on input. Those include that a block has two holders or more, with no address listed twice, and that a route is inside its block.
