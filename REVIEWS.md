# Reviews

## 2027-01-07, second review, at 88a31b1
**One bug found.** I looked where the review below didn't, with the built program on Postgres and a real SMTP relay over TLS. There was still no browser, so I read the pages as HTML.

### The bug: a contact who's still listed is never told that the change applied
**Input**
1. Register 192.0.2.0/24 with ann@n.example for North and bo@s.example for South. North proposes a server, and Ann approves.
2. Have the relay answer `451 4.7.1 try later` for Bo's address. Bo approves, and gets 200 `applied`. Two seconds later, let the relay accept his mail again.
3. Within five minutes, an operator passes South's share to East, with the same contact. That's `PUT /blocks/1/delegation`, with `replaces_version` 2, ann@n.example for North and bo@s.example for East. It gets 200.

**The right answer.** Bo gets "Proposal 1 to change 192.0.2.0/24 has applied". Rule 7 in NOTES.md says "the change applies, and we're all told". He approved it, and his address never left the block, since NOTES.md says "An address that passes to another of the block's holders is still listed".

**What it did.** Ann got the notice, and Bo never did. After five minutes the queue was empty, and the only mail that he'd had was his code. When I did the same with the relay down for three seconds, nothing in the log said that a notice had been dropped.

The relay needn't fail. With one that took 0.3 s for each mail, and 40 contacts, I sent the delegation right after the last approval. Of the 20 addresses that passed to another holder, 17 got no notice of any kind.

### What else I tried
- **Codes:** with its stored expiry moved up, a code worked just before it, and got 403 just after it, by JSON and by the page. A new one then worked. All 60 codes for one contact stayed valid, over 12 restarts.
- **A failing database:** two copies for 100 s, with connections cut at random and around commits, two outages, two `SIGTERM`s, and one copy frozen for 25 s. I sent each of the 54 requests that got 503 again. All 24 proposals applied once, each after a change of address, and each notice that I counted arrived once.
- **Upgrades:** from the first release (3c20760), with approvals given, mail queued and blocks nested three deep, which I then moved apart. The release before corrections (fe4225e) also ran beside this one, and couldn't apply a proposal that a correction had lapsed.
- **A large registry:** 200,000 blocks, with 50,000 pending proposals and 800,000 ended ones, added by SQL. Lists, answers, registrations and corrections took a few ms, and refusing 0.0.0.0/0 took 54 ms.
- **The fullest block, kept busy:** while one contact repeated an approval nine times a second, other approvals and changes of address took under 0.5 s.
- **A proxy's headers:** a `PUBLIC_URL` with a path, other sites' origins, and a forged `X-Forwarded-For`, which didn't get around the limit.
- **Mail:** a relay that refused the login and then took it, a name with a leading dot and non-ASCII text, and an address with `..`, `'` and `&`.

I didn't try giving up on mail after 72 hours, or restoring a backup.

### For the owner to decide
These are besides the eight below. I saw each of them, and the worst is first.

1. **A new delegation can undo a change of address without warning.** One operator reads a block at version 1. Another moves Bo to a new address, as they would if his mailbox were stolen. The first then delegates the block with the list that they read and `replaces_version` 1. That gets 200, and the old address is a contact again, since editing contacts leaves the version as it is. Should it get 409?
2. **A contact who's removed just after a change applies isn't told of it.** Cy approved, the change applied while the relay was down, and an operator removed Cy. Cy got only the notice of removal. A test expects this, but rule 7 says that all are told, and NOTES.md gives no exception.
3. **One holder can flood another's contacts, and delay every block's codes.** North proposed and had its own contact reject, over and over, which sent Bo 510 mails in 31 s. The limit is 600 an hour. And after one holder sent ten proposals five times each to 100 contacts, another block's code took 28 s, with a relay that took 0.3 s for each mail.
4. **Holders' names can look the same, or blank.** Beside "South", the desk accepted "South " and "Sоuth" with a Cyrillic о. It also accepted a name that's one space. A mail or a review identifies the proposer only by name. Only operators add accounts.

## 2027-01-07, at 31df42d
**No bug found.** I ran the built program on Postgres, with a real SMTP relay over TLS, and read the pages as HTML, since there was no browser. I didn't wait for a code to expire.

### What I tried
- **Odd input:** 24 spellings of a prefix (IPv4-mapped, `/0`, no length), odd addresses and host names, null, repeated and misspelled fields, NUL bytes, markup in a name, and a code in upper case or with spaces.
- **Strangers and repeats:** another contact's code, a form from another site, repeated answers and corrections, and codes in the wrong field or in a URL. No code reached the log.
- **Callers at once:** 16 callers on two copies for 70 s, who proposed, answered, edited contacts, delegated, registered and corrected prefixes. 246 proposals applied. There was no 5xx, overlap, route outside its block, or change without every approval.
- **The largest block:** 100 contacts with the longest addresses, and 200 full proposals. 99 approvals at once all counted, in 15 s, while another block's requests took 10 ms. A list's `next` worked on the other copy, and after a restart.
- **A failing relay:** it refused, deferred or stalled on one block's addresses. Another block's codes still arrived, within 21 s. Behind a backlog of codes they took 10 s.
- **Restarts:** `kill -9` during a proposal and during the notices. All 100 contacts got the notice, and three notices went out twice.
- **Blocks that overlap already:** correcting the outer one freed just the addresses that the inner one doesn't have.

### For the owner to decide
README.md or NOTES.md names each of these gaps. I tried them, and they could hurt a user. The worst is first.

1. **An approval carries over to addresses that the contact never saw.** North proposes a server for 198.51.100.0/24, which has no routes. Ann approves, and Bo opens the review. An operator corrects the block to 2001:db8::/32, which mails nobody. Bo presses "Approve" on the page that still says 198.51.100.0/24, and the server applies to 2001:db8::/32. Neither was shown that prefix. Should a correction that brings in new addresses take the approvals back? This is the open question in NOTES.md.
2. **An operator can pass a block's addresses to others without any mail.** North and South hold 192.0.2.0/24, with a server and no routes. An operator corrects it to 10.0.0.1/32, and registers 192.0.2.0/24 for North and East with a route for AS666. Nobody is mailed, and South gets 404 for the new block. A new delegation would have told Bo. Should a correction tell the contacts?
3. **One operator can change a block alone.** They move its two contacts to op@o.example and op+2@o.example, take a holder's token, propose, and approve twice. It applies. The real contacts hear that they were taken off, and not that a route changed.
4. **Blocks that overlap already can authorize each other's addresses.** With 13.1.0.0/16 inside 13.0.0.0/8 (set up by SQL), the inner one's holders gave AS666 a route, and the outer one's contacts weren't asked.
5. **A proposal can wait for contacts who were never mailed.** After a `kill -9` during a proposal to 100 contacts, it was pending and 21 had codes. Sending it again mailed the rest, but the restart didn't. Likewise, if the relay answers 550 for Bo, the proposal just shows as pending, and the log's line names neither Bo nor the proposal.
6. **Nobody is told when a correction lapses a proposal.** Narrowing 11.0.0.0/23 to /24 lapsed a proposal for 11.0.1.0/24, with no mail. Ann found out from the 409 for her approval.
7. **A stranger can shut out answers from the same client address.** After 600 wrong answers in a minute, a valid one got 429. Behind a proxy without `STET_BEHIND_PROXY`, that's every contact.
8. **A stranger can confirm a contact's address by timing.** A request for a code took a median of 5.3 ms for a contact, and 2.9 ms for anyone else, over 60 tries each.
