# Reviews

## 2027-01-07, at 31df42d
**No bug found.** I ran the built program on Postgres, with a real SMTP relay over TLS, and read the pages as HTML, since there was no browser. I didn't wait for a code to expire.

### What I tried
- **Odd input:** 24 spellings of a prefix (IPv4-mapped, `/0`, no length), odd addresses and host names, null, repeated and misspelled fields, NUL bytes, markup in a name, and a code in upper case or with spaces.
- **Strangers and repeats:** another contact's code, a form from another site, repeated answers and corrections, and codes in the wrong field or in a URL. No code reached the log.
- **Callers at once:** 16 callers on two copies for 70 s, who proposed, answered, edited contacts, delegated, registered and corrected prefixes. 246 proposals applied. There was no 5xx, overlap, route outside its block, or change without every approval.
- **The largest block:** 100 contacts with the longest addresses, and 200 full proposals. 99 approvals at once all counted, in 15 s, while another block's requests took 10 ms. A list's `next` worked on the other copy, and after a restart.
- **A failing relay:** it refused, deferred or stalled on one block's addresses. Another block's codes still arrived, within 21 s. Behind a backlog of codes they took 10 s.
- **Restarts:** `kill -9` during a proposal and during the notices. All 100 contacts got the notice, and three notices went out twice.
- **Blocks that overlap already:** correcting the outer one freed just the addresses that the inner one doesn't have.

### For the owner to decide
README.md or NOTES.md names each of these gaps. I tried them, and they could hurt a user. The worst is first.

1. **An approval carries over to addresses that the contact never saw.** North proposes a server for 198.51.100.0/24, which has no routes. Ann approves, and Bo opens the review. An operator corrects the block to 2001:db8::/32, which mails nobody. Bo presses "Approve" on the page that still says 198.51.100.0/24, and the server applies to 2001:db8::/32. Neither was shown that prefix. Should a correction that brings in new addresses take the approvals back? This is the open question in NOTES.md.
2. **An operator can pass a block's addresses to others without any mail.** North and South hold 192.0.2.0/24, with a server and no routes. An operator corrects it to 10.0.0.1/32, and registers 192.0.2.0/24 for North and East with a route for AS666. Nobody is mailed, and South gets 404 for the new block. A new delegation would have told Bo. Should a correction tell the contacts?
3. **One operator can change a block alone.** They move its two contacts to op@o.example and op+2@o.example, take a holder's token, propose, and approve twice. It applies. The real contacts hear that they were taken off, and not that a route changed.
4. **Blocks that overlap already can authorize each other's addresses.** With 13.1.0.0/16 inside 13.0.0.0/8 (set up by SQL), the inner one's holders gave AS666 a route, and the outer one's contacts weren't asked.
5. **A proposal can wait for contacts who were never mailed.** After a `kill -9` during a proposal to 100 contacts, it was pending and 21 had codes. Sending it again mailed the rest, but the restart didn't. Likewise, if the relay answers 550 for Bo, the proposal just shows as pending, and the log's line names neither Bo nor the proposal.
6. **Nobody is told when a correction lapses a proposal.** Narrowing 11.0.0.0/23 to /24 lapsed a proposal for 11.0.1.0/24, with no mail. Ann found out from the 409 for her approval.
7. **A stranger can shut out answers from the same client address.** After 600 wrong answers in a minute, a valid one got 429. Behind a proxy without `STET_BEHIND_PROXY`, that's every contact.
8. **A stranger can confirm a contact's address by timing.** A request for a code took a median of 5.3 ms for a contact, and 2.9 ms for anyone else, over 60 tries each.
