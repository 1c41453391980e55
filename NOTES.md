# Notes

## What must always hold
These are in a contact's words. src/rules.stet has a heading for each of the first eight, so keep their numbers in step.

1. **Everyone approves.** No holder changes our block alone. Its routes and reverse-lookup servers change only when every contact who was listed at the time of the proposal has approved it, and then to just what was proposed.
2. **Nobody answers for me.** To approve or reject in my name takes a code for that proposal that was mailed to my current address. If my address changes during a proposal, I have to confirm again at the new one.
3. **Nothing counts twice.** My approval counts once, however often I send it. A proposal applies at most once, and one that was rejected or has lapsed never applies.
4. **A proposal is for one delegation.** If the delegation changes before every approval is in, the proposal lapses. The prefix is part of the delegation, so my approval counts only for the prefix that the block had when the change was proposed.
5. **The last approval applies the change, and we're told.** If I'm listed when a change applies or the prefix is corrected, I'm told, whatever then happens to the contacts. If my address is taken off a block, I'm told at that address.
6. **No edit is undone unseen.** A delegation never undoes an edit of our contacts that its sender hadn't seen.
7. **Only an operator corrects a prefix.** Doing so never adds, drops or rewrites one of our block's routes or servers.
8. **Routes stay inside the block.** No block authorizes a route outside its prefix, even by a proposal from before the prefix was corrected.
9. **Blocks don't overlap.** No newly registered or corrected block shares an address with another, even if two are registered or corrected at once on two copies of the server.
10. **Everyone is asked.** When a new proposal gets 201, even after failed tries, a code has been queued for every contact.
11. **I see the whole difference.** What I'm shown, on the page or in the mail, is everything that would change, and nothing else.
12. **Looking is safe and private.** Opening the link or looking at a proposal never answers it. The pages show nothing of a proposal without a code for it that was mailed to a contact's current address.

## Other rules
SPEC.md and README.md give the rest.

### Accounts and blocks
- An account's name has 1 to 100 characters, and no control characters. No two accounts have exactly the same name.
- A block has 2 to 20 holders, and each has at least one contact. It has at most 100 contacts, 200 routes and 20 name servers. It can't be deleted.
- A bare address is a prefix of one address, so 198.51.100.7 is the same as 198.51.100.7/32. Replies and mail give it with its length.
- A route's `asn` is from 0 to 4294967295, and AS0 is worded like any other. Its `max_length` is from the route's own length to that of one address.
- Email addresses and host names are kept in lower case, so an address at an IPv6 literal is refused.
- A new or corrected block gets 409 `prefix_taken` if another has its prefix. Otherwise it gets 409 `overlaps` if it contains another or lies inside one, whoever holds them, and the error names such a block. An IPv4 block never overlaps an IPv6 one, even its mapped form.

### Delegations and contacts
- A block's `contact_edits` is how many times a contact has been added, removed or given a new address since the version last rose. An edit that's refused doesn't count, and no edit raises the version.
- Giving a contact the address that they have gets 204, and adding them again for the same holder gets 201 with their own id. Neither counts as an edit, and their approvals and codes stand. Each mails them a new code for every pending proposal that they haven't approved.
- A delegation that's refused changes nothing, and gets the first of these that fits:
  1. 400 if its body can't be read, as when `replaces_contact_edits` is 1.5, "2" or null.
  2. 400 `not_a_holder` if it lists an account that isn't a holder's, or doesn't exist.
  3. 409 `stale_version` if `replaces_version` isn't the block's version.
  4. 409 `stale_contacts` if `replaces_contact_edits` isn't the block's count, even if it's negative. The error doesn't give the count, so the sender has to read the block again.
  5. 400 if it has too few or too many holders, too many contacts, or an address twice.
- Removing a contact lapses each proposal that asked them, even if they had approved it.
- A proposal doesn't wait for a contact who's added later, but they're mailed a code, and can reject it.

### Correcting a prefix
- An operator can give a block any other prefix, of either family, and its own old prefix is never in the way. The one that it has, however it's spelled, gets 200, even if the block overlaps another from before that was refused.
- A correction that would leave out one of the block's routes gets 409 `outside_block`, which names the first such route's prefix. An overlap is judged before that.
- Narrowing a prefix lapses proposals like any other correction, and correcting it back doesn't revive them.
- Addresses that no block has any longer can be registered again. Those of a block that lay inside the corrected one can't.
- Replies, pages and mail give the prefix that the block has when they're written, even for an earlier proposal or a notice that was already queued. Only the notice of a correction keeps its own two prefixes.

### Proposals and answers
- A proposal that would change nothing gets 409 `no_change`. One that the same holder already has pending gets that proposal back, and mails new codes to those who haven't approved. Once it has been rejected or has lapsed, the same request makes a new proposal.
- In judging either of those, order, a repeated route and a `max_length` equal to the route's own length make no difference. Any other difference is a change, even a route that another already covers. Lists are kept as they're given, and a server that's listed twice gets 400.
- A holder can have 10 proposals pending for a block, and send 600 an hour. A proposal doesn't expire.
- A code lasts 72 hours, and can be entered more than once, so a contact can reject what they've approved while it's still pending. A new code doesn't end an earlier one.
- An answer with a valid code to a proposal that has ended gets 200 if it ended the way that the answer asks, and otherwise 409.
- At most five codes an hour are queued for a contact and a proposal, counted anew when an operator changes their address. Further requests succeed and send nothing. A try that fails to queue one doesn't count, nor does one whose outcome the database never reported. Codes that have waited for the relay arrive together.
- One client address can send 600 answers, requests for a code or forms a minute, in all. Opening the link doesn't count.
- Each copy of the server counts those limits on proposals, codes and answers for itself, from when it started. A proposal or an answer that's refused or fails for another reason still counts.

### Mail
- Nobody is mailed because a proposal was rejected or has lapsed.
- The notice of an applied change follows a contact whose address is changed. One who has since been removed, or passed to another holder, is told at the address that they had when it applied.
- Each change that leaves an address no longer listed for a block mails it one notice, even if it's listed again before that goes out. The notice gives the prefix and says that an operator took the address off. An address that passes to another of the block's holders is still listed.
- A correction mails one notice to each address that's listed at that moment. Its subject is "The block OLD is now NEW", and it says that an operator made the correction and that any pending proposals have lapsed.
- The notice of a removal or a correction has no code and no other address.
- Mail that the relay refuses for good, or hasn't taken in 72 hours, is given up, and only the log says so. A refusal is for good if its codes say that the address or the message is bad, as a plain 550, `550 5.1.1` and 552 do. For a code, one line of the log then gives the ids of the proposal and the contact, and neither the code nor the address.

### The difference and the pages
- The difference lists the routes and servers that would be removed, and then those that would be added, each once and as it's first written, in its own list's order. It ignores what `no_change` does, so any other new `max_length` is one route removed and one added. Where nothing would be removed, or nothing added, it says so.
- A code mail gives the difference before its two whole lists, and a link to the review that has no code or address in it.
- The link opens the same form for any number up to 9223372036854775807. A larger one gets 404, as on every route. No GET sends mail, and the link's query is ignored.
- Whichever button is pressed, a malformed address gets 400 and the form. Spaces around an address are ignored. The form keeps the address that was typed, and never the code.
- "Mail me a new code" works as the JSON request does, shares its five an hour, and says the same for any well-formed address.
- A review takes a code that would be valid for an answer. Any other gets 403 and the form, always with the same message.
- The review of a pending proposal has its prefix, proposer and time in UTC, the difference, all that the block would have, how many of each holder's contacts who were asked have approved, and whether the reader has. It has no other contact's address.
- It offers "Approve" and "Reject", and warns that rejecting ends the proposal for everyone. A contact who has approved, or was listed later, is told so and gets only "Reject".
- The review of a proposal that has ended has just its prefix and how it ended.
- A button is judged when it's pressed, and gets the status that the JSON answer would. The next page says what came of it, and shows the proposal as it now stands if the code is still valid.
- A form that's over the limit, can't be read, comes from another site or fails gets the usual status, with the form and a message in place of JSON.
- A code is never in a URL, or in the log except as printed mail. An open review holds it in a hidden field.
- The pages need no script or cookie, load nothing else, and can't be cached or framed. Names and typed text are never markup, and removals stand out by more than color.
