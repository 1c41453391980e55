# Notes

## Open questions
- **Should an upgrade lapse the proposals that are pending?** Earlier releases kept no record of a correction, so a proposal that they left pending across one can't be told from any other, and can still apply, against rule 17. Lapsing them all would end sound ones too, so here they go on. If you corrected a block while it had a proposal pending, delegate it anew.
- **Is every 5xx from the relay a refusal for good?** Here it's one whose codes say that the address or the message is bad, such as a plain 550, `550 5.1.1` or 552. Others, such as `550 5.7.1`, `550 5.5.0` or 554, may be about the relay's own limits, so the code is tried again for 72 hours, and the log doesn't say whose it is. Counting them all would name those contacts too, but lose mail whenever the relay is over a limit.

## What must always hold
1. No holder changes our block alone. Its routing authorization and reverse-lookup servers change only when every contact who was listed at the time of the proposal has approved it, and then to just what was proposed.
2. Nobody approves or rejects in my name. It takes a code that was mailed to my current address, for that proposal.
3. If my address changes during a proposal, I have to confirm again at the new one.
4. If the delegation changes before every approval is in, the proposal lapses.
5. My approval counts once, however often I send it.
6. A proposal applies at most once, and one that was rejected or has lapsed never applies.
7. When the last of us approves, the change applies, and we're all told.
8. No newly registered or corrected block shares an address with another, even if two are registered or corrected at once on two copies of the server.
9. If my address is taken off a block, I'm told at that address.
10. When a new proposal gets 201, even after failed tries, a code has been queued for every contact.
11. The difference that I'm shown, on the page or in the mail, is everything that would change, and nothing else.
12. Opening the link or looking at a proposal never answers it.
13. The pages show nothing of a proposal without a code for it that was mailed to a contact's current address.
14. Only an operator changes a block's prefix.
15. Correcting our block's prefix never adds, drops or rewrites one of its routes or servers.
16. No block authorizes a route outside its prefix, even by a proposal from before the prefix was corrected.
17. My approval counts only for the prefix that the block had when the change was proposed.
18. A delegation never undoes an edit of our contacts that its sender hadn't seen.
19. If I'm listed when a change applies or the prefix is corrected, I'm told, whatever then happens to the contacts.

## Other rules
- The desk keeps the approved records, and doesn't publish them to RPKI or the DNS.
- A block's delegation is its prefix, its holders, its routing authorization and its reverse-lookup servers. Its version goes up when an operator delegates the block anew or changes its prefix, and also when a proposal applies, which lapses the block's other proposals.
- Only operators keep the list of contacts. Editing it leaves the version alone.
- A reply that gives a block's contacts also gives `contact_edits`: how many times a contact has been added, removed or moved since the version last rose. An edit that's refused or changes nothing doesn't count, nor does one from a release that kept no count.
- A delegation gets 409 and changes nothing unless `replaces_version` is the block's version (`stale_version`), and then unless `replaces_contact_edits` is its count (`stale_contacts`). That's 0 if it's left out. The error doesn't give the count, so the sender has to read the block again.
- Removing a contact lapses each proposal that asked them, even if they had approved it.
- A proposal doesn't wait for a contact who's added later, but they're mailed a code, and can reject it.
- A block has 2 to 20 holders, and each has at least one contact. It has at most 100 contacts, 200 routes and 20 name servers.
- No two of a block's contacts have the same address. Addresses and host names are kept in lower case, so an address at an IPv6 literal is refused.
- A new block that contains a registered one or lies inside one gets 409 `overlaps`, whoever holds them, and the error names such a block. The same prefix gets `prefix_taken`. An IPv4 block never overlaps an IPv6 one, even its mapped form.
- A block can't be deleted.
- An account's name is unique, and has no control characters.
- Operators set a block's first records, and can't change them or propose afterward with their own accounts. They're trusted, though: one alone can take a holder's token and replace every contact.
- Each change that leaves an address no longer listed for a block mails it one notice, even if it's listed again before that goes out. The notice gives the prefix and says that an operator took the address off, and has no code and no other address. An address that passes to another of the block's holders is still listed.
- A holder sees a block and its proposals only while they hold it. Anyone else gets 404.
- Proposing isn't approving: the proposer's own contacts have to approve too.
- A proposal that would change nothing gets 409. One that the same holder already has pending gets that proposal back, and mails new codes to those who haven't approved. Once it has been rejected or has lapsed, the same request makes a new proposal.
- In judging either of those, order, a repeated route and a `max_length` equal to the route's own length make no difference. Any other difference is a change, even a route that another already covers. Lists are kept as they're given, and a server that's listed twice gets 400.
- Those are judged when a proposal is made, so one that an earlier release left pending can still apply, even if it changes nothing.
- A holder can have 10 proposals pending for a block, and send 600 an hour, each of which may mail every contact. All blocks' codes share one queue. A proposal doesn't expire.
- A code lasts 72 hours, and can be entered more than once, so a contact can reject what they've approved while it's still pending. A new code doesn't end an earlier one.
- At most five codes an hour are queued for a contact and a proposal, counted anew when an operator changes their address. Further requests succeed and send nothing. A try that fails to queue one doesn't count, nor does one whose outcome the database never reported. Codes that have waited for the relay arrive together.
- One client address can send 600 answers, requests for a code or forms a minute, in all. Opening the link doesn't count.
- Each copy of the server counts those limits on proposals, codes and answers for itself, from when it started. A proposal or an answer that's refused or fails for another reason still counts.
- Codes are queued just after a proposal or a contact is saved. A request that got no reply or a 5xx has to be sent again, or its codes may never be mailed. A contact can also ask for a new code.
- Mail that the relay refuses for good, or hasn't taken in 72 hours, is given up, and only the log says so.
- When the relay refuses a code for good, one line of the log says so, with the ids of the proposal and the contact, and with neither the code nor the address.
- An answer with a valid code to a proposal that has ended gets 200 if it ended the way that the answer asks, and otherwise 409.
- Contacts are mailed when a proposal applies, and not when it's rejected or lapses, apart from the notice of a correction.
- The notice of an applied change follows a contact whose address is changed. One who has since been removed, or passed to another holder, is told at the address that they had when it applied.
- A notice that an earlier release queued takes the address that its contact has at the upgrade. If they'd been removed by then, no address is left, so it's given up.
- Contacts' addresses are kept out of replies to outsiders, but aren't secret from someone who times them. How long a request for a code takes can confirm a guess.

### Correcting a prefix
- An operator can give a block any other prefix, of either family. The one that it has, however it's spelled, gets 200 and changes nothing, even if the block overlaps another from before that was refused.
- A correction gets 409 and changes nothing if another block has the prefix (`prefix_taken`), or else if it contains another block or lies inside one (`overlaps`), or else if one of the block's routes would lie outside it (`outside_block`). The error names such a block, or the first such route's prefix. The block's own old prefix is never in the way.
- One that changes the prefix, even by narrowing it, raises the version by one and lapses every pending proposal. Correcting it back doesn't revive them.
- It also mails one notice to each address that's listed at that moment, even if its contact then moves or is removed. The subject is "The block OLD is now NEW", with that correction's own two prefixes. It says that an operator made the correction and that any pending proposals have lapsed, and has no code and no other address.
- Replies, pages and all other mail give the prefix that the block has when they're written, even for an earlier proposal or a notice that was already queued.
- Addresses that no block has any longer can be registered again. Those of a block that lay inside the corrected one can't.

### The difference and the pages
- The difference lists the routes and servers that would be removed, and then those that would be added, each once and as it's first written, in its own list's order. It ignores what `no_change` does, so any other new `max_length` is one route removed and one added. Where nothing would be removed, or nothing added, it says so.
- A code mail gives the difference before its two whole lists, and a link to the review that has no code or address in it.
- The link opens the same form for any number, though one that's too large for 64 bits gets 404, as on every route. No GET answers a proposal or sends mail, and a query is ignored.
- Whichever button is pressed, a malformed address gets 400 and the form. Spaces around an address are ignored. The form keeps the address that was typed, and never the code.
- "Mail me a new code" works as the JSON request does, shares its five an hour, and says the same for any well-formed address.
- A review takes a code that would be valid for an answer. Any other gets 403 and the form, always with the same message.
- The review of a pending proposal has its prefix, proposer and time in UTC, the difference, all that the block would have, how many of each holder's contacts who were asked have approved, and whether the reader has. It has no other contact's address.
- It offers "Approve" and "Reject", and warns that rejecting ends the proposal for everyone. A contact who has approved, or was listed later, is told so and gets only "Reject".
- The review of a proposal that has ended has just its prefix and how it ended.
- A button is judged when it's pressed, and gets the status that the JSON answer would. The next page says what came of it, and shows the proposal as it now stands if the code is still valid.
- A form that's over the limit, can't be read, comes from another site or fails gets the usual status, with the form and a message in place of JSON.
- A code is never in a URL, or in the log except as printed mail. An open review holds it in a hidden field.
- The pages need no script or cookie, load nothing else, and can't be cached or framed. Names and typed text are never markup, and removals stand out by more than color.
