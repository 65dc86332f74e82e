# Notes

## Open questions
The brief is silent on these. Each says what the app does today.
- **Is there sales tax, or a discount?** No. Prices are in US dollars, include any tax, and can't be negative.
- **May a customer change their choices after accepting?** Only while accepting a revision. Otherwise they ask in the conversation, and the roofer issues one. To stop an extra that's under way from being dropped, the roofer makes it always included.
- **May the roofer cancel an accepted price?** No. Withdrawing only closes a version that hasn't been accepted.
- **Is each roofer's book their own?** No. It's one family business, so every roofer sees every proposal.
- **Should the prices beside the ticked options add up to the total?** Not always. Each is what unticking that option would save, so work that only extras or alternatives share is in none of their prices once two are ticked. The bill beside them has every line.
- **May a revision call a job off?** No. One that removes every accepted option shows a new price of $0.00, which can't be accepted until the customer picks something.
- **Should a proposal that went to the wrong customer be taken back?** It can't be. Withdrawing closes it, but they can still read it.
- **May a customer who is made a roofer answer their own proposals?** Yes, so they can also revise one and accept that.
- **Is there a limit on messages and photos?** No, so a customer who has a proposal could fill the disk, or slow the server with thousands of messages.

## Rules that must always hold
### Who may do what
- A **visitor** sees the company's name, phone and license, and can join or sign in.
- A **customer** sees the proposals that were issued to them, and can choose options, accept, decline and write messages. They never see a cost, a draft, or anything of another customer's.
- A **roofer** sees everything. They write drafts, issue and withdraw versions, write messages and invite customers. They can't accept or decline for a customer.
- An **owner** is a roofer who also gives out roles and sets the company's details.

### Money
- Work that several chosen options need is charged once, and work that none of them needs isn't charged.
- The price that's accepted is the price that the customer was shown.
- A revision's differences add up, to the cent, to the new total less the accepted one.
- A revision hides nothing: every line of the accepted price and of the new one is in the comparison.

### Agreements
- An accepted price stands until the customer accepts a revision.
- An outdated version can't be accepted. That's one that has been replaced, withdrawn or accepted already, or has expired.
- A version is never changed or deleted once it's issued, and nor is an acceptance or a message.
- The price in the customer's list, on their proposal and in the book is the last accepted one, with that version's lines.

### The roofers' records
- Every proposal has an estimate, with one issued plan for each version, and each piece of work has a cost.
- A line that's the same in the draft and a version, or in two versions, has the same cost in both.
- The id of a piece of work or an option is never used for another, or a revision would show new work as a change to old work.

## Other rules that a user would notice
- A line's amount is its quantity times its unit price, rounded to the cent, with half a cent going up. A total is the sum of its lines.
- An option is always included, an optional extra, or an alternative. The customer picks exactly one alternative from each group, and at least one option in all.
- The price beside an option is what it adds to the rest of the choice. Work that several always-included options share is in the price of the first.
- A revision starts from the accepted choices. An option that's gone is dropped, one that's now always included is added, and a group that's left with no pick takes its first alternative. Of two accepted options that are now in one group, the first stays. If no option is left, the customer has to pick one before accepting.
- A version is open for 1 to 365 days, each of 24 hours, from the moment that it's issued.
- Declining tells the roofer, but the customer can still accept that version while it's open.
- A draft can't be issued with work that no option needs, an empty option (unless it's an alternative, such as "Keep the old gutters"), or an alternative that's alone in its group.
- Changing a cost needs no revision. It corrects the profit of every version that has that line with the same wording, quantity and price. To correct a line that a revision has changed, reset the draft to the accepted version first.
- Messages begin once a proposal is issued. Each can have one photo of up to 12 MB, which is shown as it was sent, with any location that's in it.
- The customer is mailed when a roofer issues, withdraws or writes, and every roofer when a customer answers or writes. A message within 15 minutes of its author's last sends no second mail, unless someone else has written in between.
- A proposal can be deleted only until its first version is issued.
- An invitation can't be withdrawn while that person has a version open. Once it's withdrawn, their proposals stay in the book, but don't pass to a new account with the same address, so the roofer copies them.
