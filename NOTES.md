# Notes

## Open questions
There are none.

## Rules that must always hold
### Who may do what
- A **visitor** sees the company's name, phone and license, and can join or sign in.
- A **customer** sees the proposals that were issued to them and haven't been taken back, and can choose options, accept, decline and write messages. They never see a cost, a draft, or anything of another customer's.
- A **roofer** sees every proposal, whoever wrote it. They write drafts, issue and withdraw versions, give more time, take proposals back, mark options as started, finish and reopen jobs, record and void payments, write messages and invite customers. They can't accept or decline for a customer.
- An **owner** is a roofer who also gives out roles and sets the company's details.
- An invitation never changes anyone's role.
- Asking for a link never changes a role, revives a roofer's or an owner's invitation, or tells a stranger who has an account.

### What people type
- Nothing that a person types changes how the words and amounts beside it read, on screen, in print or in a mail. Right-to-left text and invisible marks are allowed, and are saved as they were typed.

### Money
- Work that several chosen options need is charged once, and work that none of them needs isn't charged.
- The price that's accepted is the price that the customer was shown.
- A revision's differences add up, to the cent, to the new total less the accepted one.
- A revision hides nothing: every line of the accepted price and of the new one is in the comparison.

### Agreements
- An accepted price stands until the customer accepts a revision.
- An outdated version can't be accepted. That's one that has been replaced, withdrawn or accepted already, or has expired. It expires at its latest deadline.
- Only a roofer can give more time. That changes no price, line, option, term or deposit, and never brings a deadline forward.
- A version is never changed or deleted once it's issued, and nor is an acceptance or a message.
- The price in the customer's list, on their proposal and in the book is the last accepted one, with that version's lines.
- A signature is only ever shown or printed under the title and address of the version that was signed.

### Starting and finishing
- Every started option is in the accepted choice, and an open version always allows a choice that has them all. A declined version is still open.
- Only an accepted job with no version open is finished. While it's finished, nothing is issued or given more time, and no mark changes.

### Payments
- What's paid is the payments less the refunds, leaving out what's void. It's never negative, and with the balance it adds up to the accepted price, to the cent.
- What's due now is never below zero or above what's still owed, and a waiting revision doesn't change it.
- Only roofers record or void entries, and only on an accepted job. An entry is voided at most once. None is otherwise changed or removed, or seen by another customer.

### Taking back
- A customer gets nothing more from a proposal that's been taken back, and it's never accepted.
- An accepted proposal is never taken back, and taking back changes or removes no version or message.

### The roofers' records
- Every proposal has an estimate, with one issued plan for each version, and each piece of work has a cost.
- A line that's the same in the draft and a version, or in two versions, has the same cost in both.
- The id of a piece of work or an option is never used for another, or a revision would show new work as a change to old work.

## Other rules that a user would notice
- Prices are in US dollars, include any tax, and can't be negative, so there are no discounts.
- A line's amount is its quantity times its unit price, rounded to the cent, with half a cent going up. A total is the sum of its lines.
- An option is always included, an optional extra, or an alternative. The customer picks exactly one alternative from each group, and at least one option in all.
- The price beside an option is what it adds to the rest of the choice. Work that several always-included options share is in the price of the first. Work that only extras or alternatives share is in none of their prices once two are ticked, so those prices can add up to less than the total.
- A revision starts from the accepted choices. An option that's gone is dropped, one that's now always included is added, and a group that's left with no pick takes its first alternative. Of two accepted options that are now in one group, a started one stays, or else the first.
- A revision doesn't call a job off. One that leaves the customer with nothing chosen can be issued, and the roofer is told that the accepted price stands until they pick another option and accept. Whenever nothing is chosen, the customer sees "Choose at least one option to accept." by the button, and a revision shows no new price or balance. It doesn't say that the accepted options are checked then, or if it started with nothing chosen.
- Once a customer has accepted, they can only change their choices while accepting a revision. To stop an option that's under way from being dropped, a roofer marks it as started.
- Any roofer can mark an option of the accepted choice as started, or undo that. Every later acceptance has to include it, even on a version that was issued before the mark, and a refusal names it. The customer sees it ticked, locked and labeled "Started", and can't pick its alternatives. Marking what's already started, or unmarking what isn't, changes nothing.
- The signing dialog keeps the choice and the price that it opened with. If a mark rules that choice out meanwhile, signing is refused.
- A revision may change a started option's work and prices. A draft that removes one, or puts two in one group, can't be issued, and says why. A mark that would leave an open version impossible to accept is refused until that's withdrawn, replaced or expired.
- Any roofer can finish an accepted job, started or not, and reopen it. Payments, messages, cost corrections and other edits to the draft go on while it's finished. Its status is then "Paid" if the balance is exactly zero, and otherwise "Finished", even with a credit.
- A draft's deposit is none, a tenth, a quarter, a third or half, and a new proposal's is a third. It's part of each version, and a change to it is listed among a revision's changes. It's shown beside the price, before signing and after, unless it's none. A copy keeps the deposit, but no marks or payments.
- Versions and drafts from before there were deposits have none, though their terms may ask for one. That's why a version with no deposit says nothing about it.
- A payment or a refund is for $0.01 to $1,000,000. It has a date, which is today unless it's changed, and is only a label: entries are listed, and count, as they're recorded. The customer sees its note. A void entry stays in the list, with its reason, which the customer sees too. A refund or a voiding that would take what's paid below zero is refused.
- The balance is the accepted price less what's paid, and below zero it's shown as a credit. The page asks before recording a payment above the balance. If the balance has dropped below the payment since the page last heard, nothing is saved, and the next press asks.
- Due now is the whole balance on a finished job. Otherwise it's nothing while no option is started, and then the deposit less what's paid. The deposit is the last accepted version's share of the accepted price, rounded as a line is.
- The book's total due adds up each job's, so one job's credit doesn't lower it.
- The history, which the customer sees too, says who marked, unmarked, finished, reopened, recorded or voided, and when. It also says who gave more time, when, and until when.
- A roofer can't cancel an accepted price. Withdrawing only closes a version that hasn't been accepted, and the customer can still read it.
- Any roofer can take back an issued proposal that has never been accepted, whether it's open, declined, withdrawn or expired. That asks first, can't be undone and sends no mail. To its customer it's then like one that never existed, and any mail about it that's still waiting to go to them is dropped.
- Roofers keep the whole record of a proposal that's been taken back, with who did that and when. It never needs a reply, and isn't open. Its draft can still be edited and copied, but nobody can issue, withdraw, answer or write on it.
- A version is open for 1 to 365 days, each of 24 hours, from the moment that it's issued.
- Any roofer can give more time on the latest version, if it's open, declined or expired, as often as they like. It's then open for 1 to 365 days from that moment, 14 by default, and that's refused unless it's later than the present deadline. An expired version goes back to being open or declined, as it was.
- More time is refused for a customer who can't sign in, as issuing is. That's one who is disabled or whose invitation was withdrawn, and not one who has yet to use their invitation.
- More time is refused on a finished job, and isn't in the menu, until a roofer reopens it. It's also refused on a revision that leaves out an option that's been started since it expired, and that names the option.
- More time is for the version that its dialog opened with, so it's refused if that has since been replaced, accepted, withdrawn or taken back. It makes no new version, leaves the draft alone, and moves nothing in the book or the customer's list.
- Declining tells the roofer, but the customer can still accept that version while it's open.
- A draft can't be issued with work that no option needs, an empty option (unless it's an alternative, such as "Keep the old gutters"), or an alternative that's alone in its group.
- A job goes by the title and address of its last accepted version, or else its latest, in both lists, on the customer's screen and under "With the customer". Only a proposal that's never been issued goes by its draft's. "Draft" and "Preview" show the draft's.
- On a job's screen, a cost and profit say which version and price they're for. Under "With the customer" that's the accepted one, even while a revision waits, and under "Preview" it's the draft.
- A dialog opens only when it's asked for. One for a piece of work or an option closes when that's gone, whoever removed it, and stays closed if a reset brings it back.
- Changing a cost needs no revision. It corrects the profit of every version that has that line with the same wording, quantity and price. To correct a line that a revision has changed, reset the draft to the accepted version first.
- Messages begin once a proposal is issued. Each can have one photo of up to 12 MB, which is shown as it was sent, with any location that's in it.
- On each proposal, a customer may send 500 messages, of which 40 may have a photo. One more is refused with a message that names the limit, and saves nothing, keeps no file and mails nobody. They can still read, accept and decline.
- Roofers' messages are neither limited nor counted. But if a roofer is made a customer again, all that they wrote on their own proposal counts.
- The customer is mailed when a roofer issues, gives more time, withdraws, writes, finishes the job, or records or voids an entry, and every roofer when a customer answers or writes. No mail has an amount in it. A message within 15 minutes of its author's last sends no second mail, unless someone else has written in between.
- A proposal can be deleted only until its first version is issued.
- Inviting an address that's already invited in another role is refused, with that role's name, and changes nothing. In the same role, it saves the new name and sends a new link.
- "Get a new link" and "Forgot your password?" mail an invited customer a link that lasts a week, however long ago they were invited. It ends their earlier link. Nothing is sent within ten minutes of the last link, to anyone who is disabled, or for an invitation that was withdrawn, and the reply is always the same.
- A roofer's or an owner's invitation ends a week after they were last invited, and they then have to be invited again. That goes by their present role, so it also ends a link that they asked for as a customer. If they were invited before customers could ask, such a link ends as soon as they're promoted.
- An invitation can't be withdrawn while that person has a version open. Once it's withdrawn, their proposals stay in the book, but don't pass to a new account with the same address, so the roofer copies them.
- A customer who is made a roofer can still answer their own proposals, so they can revise one and accept that. They can also record payments on it. What they do to it as a roofer mails only them, and when they answer or write on it, every roofer is mailed.
