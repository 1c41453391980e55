# Notes

## Open questions
- **What is a block's delegation?** The spec doesn't say. Here it's the block's holders, its routing authorization and its reverse-lookup servers. So its version goes up when an operator delegates the block anew, and also when a proposal applies, which lapses the block's other proposals.
- **Who keeps the list of contacts?** Only operators. A holder who could edit it could put their own address in every place, and approve alone.
- **What if a contact is removed during a proposal?** They were listed when it was proposed, but no longer have an address to confirm at, so the proposal lapses, even if they had approved it.
- **What if a contact is added during a proposal?** It doesn't wait for them, but they're mailed a code, and can reject it.

## What must always hold
1. No holder changes our block alone. Its routing authorization and reverse-lookup servers change only when every contact who was listed at the time of the proposal has approved it, and then to just what was proposed.
2. Nobody approves or rejects in my name. It takes a code that was mailed to my current address, for that proposal.
3. If my address changes during a proposal, I have to confirm again at the new one.
4. If the delegation changes before every approval is in, the proposal lapses.
5. My approval counts once, however often I send it.
6. A proposal applies at most once, and one that was rejected or has lapsed never applies.
7. When the last of us approves, the change applies, and we're all told.
