# Notes

## Rules that must always hold
### Who may do what
- A **visitor** sees the company's name, phone and license, and can join or sign in.
- A **customer** sees the proposals that were issued to them and haven't been taken back, and can choose options, accept, decline and write messages. They never see a cost, a draft, or anything of another customer's.
- A **roofer** sees every proposal, whoever wrote it. They write drafts, issue and withdraw versions, take proposals back, write messages and invite customers. They can't accept or decline for a customer.
- An **owner** is a roofer who also gives out roles and sets the company's details.
- An invitation never changes anyone's role.

### Money
- Work that several chosen options need is charged once, and work that none of them needs isn't charged.
- The price that's accepted is the price that the customer was shown.
- A revision's differences add up, to the cent, to the new total less the accepted one.
- A revision hides nothing: every line of the accepted price and of the new one is in the comparison.

### Agreements
- An accepted price stands until the customer accepts a revision.
- An outdated version can't be accepted. That's one that has been replaced, withdrawn or accepted already, or has expired.
- A version is never changed or deleted once it's issued, and nor is an acceptance or a message.
- The price in the customer's list, on their proposal and in the book is the last accepted one, with that version's lines.

### Taking back
- A customer gets nothing more from a proposal that's been taken back, and it's never accepted.
- An accepted proposal is never taken back, and taking back changes or removes no version or message.

### The roofers' records
- Every proposal has an estimate, with one issued plan for each version, and each piece of work has a cost.
- A line that's the same in the draft and a version, or in two versions, has the same cost in both.
- The id of a piece of work or an option is never used for another, or a revision would show new work as a change to old work.

## Other rules that a user would notice
- Prices are in US dollars, include any tax, and can't be negative, so there are no discounts.
- A line's amount is its quantity times its unit price, rounded to the cent, with half a cent going up. A total is the sum of its lines.
- An option is always included, an optional extra, or an alternative. The customer picks exactly one alternative from each group, and at least one option in all.
- The price beside an option is what it adds to the rest of the choice. Work that several always-included options share is in the price of the first. Work that only extras or alternatives share is in none of their prices once two are ticked, so those prices can add up to less than the total.
- A revision starts from the accepted choices. An option that's gone is dropped, one that's now always included is added, and a group that's left with no pick takes its first alternative. Of two accepted options that are now in one group, the first stays.
- A revision doesn't call a job off. One that leaves the customer with nothing chosen can be issued, and the roofer is told that the accepted price stands until they pick another option and accept. Whenever nothing is chosen, the customer sees "Choose at least one option to accept." by the button.
- Once a customer has accepted, they can only change their choices while accepting a revision. To stop an extra that's under way from being dropped, the roofer makes it always included.
- A roofer can't cancel an accepted price. Withdrawing only closes a version that hasn't been accepted, and the customer can still read it.
- Any roofer can take back an issued proposal that has never been accepted, whether it's open, declined, withdrawn or expired. That asks first, can't be undone and sends no mail. To its customer it's then like one that never existed, and any mail about it that's still waiting to go to them is dropped.
- Roofers keep the whole record of a proposal that's been taken back, with who did that and when. It never needs a reply, and isn't open. Its draft can still be edited and copied, but nobody can issue, withdraw, answer or write on it.
- A version is open for 1 to 365 days, each of 24 hours, from the moment that it's issued.
- Declining tells the roofer, but the customer can still accept that version while it's open.
- A draft can't be issued with work that no option needs, an empty option (unless it's an alternative, such as "Keep the old gutters"), or an alternative that's alone in its group.
- On a job's screen, a cost and profit say which version and price they're for. Under "With the customer" that's the accepted one, even while a revision waits, and under "Preview" it's the draft.
- Changing a cost needs no revision. It corrects the profit of every version that has that line with the same wording, quantity and price. To correct a line that a revision has changed, reset the draft to the accepted version first.
- Messages begin once a proposal is issued. Each can have one photo of up to 12 MB, which is shown as it was sent, with any location that's in it.
- On each proposal, a customer may send 500 messages, of which 40 may have a photo. One more is refused with a message that names the limit, and saves nothing, keeps no file and mails nobody. They can still read, accept and decline.
- Roofers' messages are neither limited nor counted. But if a roofer is made a customer again, all that they wrote on their own proposal counts.
- The customer is mailed when a roofer issues, withdraws or writes, and every roofer when a customer answers or writes. A message within 15 minutes of its author's last sends no second mail, unless someone else has written in between.
- A proposal can be deleted only until its first version is issued.
- Inviting an address that's already invited in another role is refused, with that role's name, and changes nothing. In the same role, it saves the new name and sends a new link.
- An invitation can't be withdrawn while that person has a version open. Once it's withdrawn, their proposals stay in the book, but don't pass to a new account with the same address, so the roofer copies them.
- A customer who is made a roofer can still answer their own proposals, so they can revise one and accept that.
