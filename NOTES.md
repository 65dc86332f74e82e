# Notes

## Rules that must always hold
### Who may do what
- A **visitor** sees the company's name, phone and license, and can join or sign in.
- A **customer** sees the proposals that were issued to them, and can choose options, accept, decline and write messages. They never see a cost, a draft, or anything of another customer's.
- A **roofer** sees every proposal, writes messages and invites customers, but can't accept or decline for one. Only a roofer can draft, issue, withdraw, give more time, take back, mark options as started, finish, reopen, and record or void payments.
- An **owner** is a roofer who also gives out roles and sets the company's details.
- Neither an invitation nor a request for a link ever changes a role. A request never revives a roofer's or an owner's invitation, or tells a stranger who has an account.

### What people type
- Nothing that a person types changes how the words and amounts beside it read, on screen, in print or in a mail. Right-to-left text and invisible marks are allowed, and are saved as they were typed.

### Money
- Work that several chosen options need is charged once, and work that none of them needs isn't charged.
- The price that's accepted is the price that the customer was shown.
- A revision compares every line of the accepted price and of the new one. Its differences add up, to the cent, to the new total less the accepted one.

### Agreements
- An accepted price stands until the customer accepts a revision. It's the price in their list, on their proposal and in the book, with that version's lines.
- An outdated version can't be accepted. That's one that has been replaced, withdrawn or accepted already, or has reached its latest deadline.
- A version is never changed or deleted once it's issued, and nor is an acceptance or a message.
- A signature is only ever shown or printed under the title and address of the version that was signed.
- More time changes no price, line, option, term or deposit, and never brings a deadline forward.
- No proposal is ever both accepted and taken back. Once it's taken back, its customer gets nothing more from it.

### Work and payments
- Every started option is in the accepted choice, and an open version always allows a choice that has them all. A declined version is still open, so it can still be accepted.
- Only an accepted job with no version open is finished. While it's finished, nothing is issued or given more time, and no mark changes.
- What's paid is the payments less the refunds, leaving out what's void. It's never negative, and with the balance it adds up to the accepted price, to the cent.
- What's due now is never below zero or above what's still owed, and a waiting revision doesn't change it.
- Only an accepted job has payments or refunds. Each is voided at most once, and is never otherwise changed or removed.

### The roofers' records
- Every proposal has an estimate, with one issued plan for each version, and each piece of work has a cost.
- A line that's the same in the draft and a version, or in two versions, has the same cost in both.
- The id of a piece of work or an option is never used for another, or a revision would show new work as a change to old work.

## Other rules that a user would notice
### Prices and choices
- Prices are in US dollars, include any tax, and can't be negative, so there are no discounts.
- A line's amount is its quantity times its unit price, with half a cent going up. A total is the sum of its lines.
- The price beside an option is what it adds to the rest of the choice. Work that several always-included options share is in the price of the first. Work that only extras or alternatives share is in none of their prices once two are ticked, so those prices can add up to less than the total.
- Once a customer has accepted, they can only change their choices while accepting a revision.
- A revision that leaves the customer with nothing chosen can be issued, and the roofer is told that the accepted price stands until they pick another option and accept. Whenever nothing is chosen, the customer sees "Choose at least one option to accept.", and a revision shows no new price or balance. It doesn't say that the accepted options are checked then, or if it started with nothing chosen.
- When a revision leaves a group of alternatives with no pick, the group's first is ticked.

### Drafts and versions
- A draft can't be issued with work that no option needs, an empty option (unless it's an alternative, such as "Keep the old gutters"), or an alternative that's alone in its group.
- A version is open for 1 to 365 days, each of 24 hours, from the moment that it's issued. A withdrawn one can still be read.
- A customer who is disabled, or whose invitation was withdrawn, gets no version and no more time. One who has yet to use their invitation gets both.
- **More time** is 1 to 365 days, 14 by default, and can be given again and again. It's in the menu while the latest version is open, declined or expired, unless the job is finished. It's for the version that its dialog opened with, and is refused, with the option's name, if that leaves out one that has since been started. An expired version goes back to being open or declined, as it was, and nothing moves in the book or the customer's list.
- **Taking back** asks first, can't be undone and sends no mail, and any mail about it that's still waiting for the customer is dropped. The roofers keep the whole record, and can copy its draft. It never needs a reply, and isn't open.
- A proposal can be deleted only until its first version is issued. A copy keeps the deposit, but no marks or payments.
- "With the customer" shows the title and address that the customer sees, and the cost and profit of the accepted version, even while a revision waits. "Draft" and "Preview" show the draft's. A cost and profit always say which version and price they're for.
- Changing a cost needs no revision. It corrects every version that has that line with the same wording, quantity and price, so to correct a line that a revision has changed, reset the draft to the accepted version first.
- A dialog opens only when it's asked for. One for a piece of work or an option closes when that's gone, whoever removed it, and stays closed if a reset brings it back.

### Starting and finishing
- An option that's marked as started has to be in every later acceptance, even of a version that was issued before the mark, and a refusal names it. The customer sees it ticked, locked and labeled "Started", and can't pick its alternatives. Marking what's already started, or unmarking what isn't, changes nothing.
- The signing dialog keeps the choice and the price that it opened with. If a mark rules that choice out meanwhile, signing is refused.
- A revision may change a started option's work and prices. A draft that removes one, or puts two in one group, can't be issued, and says why. A mark that would leave an open version impossible to accept is refused until that's withdrawn, replaced or expired.
- A job can be finished with nothing started. Payments, messages, cost corrections and other edits to the draft go on while it's finished. With a credit, it's "Finished" and not "Paid".

### Deposits and payments
- A draft's deposit is none, a tenth, a quarter, a third or half, and a new proposal's is a third. It's part of each version, is shown beside the price, before signing and after, and is listed among a revision's changes. A version with none says nothing about it, since those from before there were deposits have none, though their terms may ask for one.
- A payment or a refund is for $0.01 to $1,000,000. Its date is today unless it's changed, and is only a label: entries are listed, and count, as they're recorded. A void entry stays in the list. The customer sees each note, and each reason for voiding.
- A balance below zero is shown as a credit. The page asks before recording a payment above the balance. If the balance has dropped below the payment since the page last heard, nothing is saved, and the next press asks.
- Due now is the whole balance on a finished job. Otherwise it's nothing while no option is started, and then the deposit less what's paid. The deposit is the last accepted version's share of the accepted price, rounded as a line is.
- The book's total due adds up each job's, so one job's credit doesn't lower it.

### Messages, the history and mail
- Messages begin once a proposal is issued, and each can have one photo of up to 12 MB.
- A message past a customer's limits is refused with the limit's name, and mails nobody. They can still read, accept and decline. Roofers' messages are neither limited nor counted, but if a roofer is made a customer again, all that they wrote on their own proposal counts.
- The history, which the customer sees too, says who marked, unmarked, finished, reopened, recorded, voided or gave more time, and when. It gives each new deadline.
- The customer is mailed when a roofer issues, gives more time, withdraws, writes, finishes the job, or records or voids an entry, and every roofer when a customer answers or writes. No mail has an amount in it. A message within 15 minutes of its author's last sends no second mail, unless someone else has written in between.

### Accounts
- **An invitation** can be sent again in the same role, which saves the new name and sends a new link. In another role it's refused, with the name of the role that they have, and changes nothing. It can't be withdrawn while that person has a version open. Once it is, their proposals stay in the book, but don't pass to a new account with the same address.
- **An invitation's link** lasts a week. "Get a new link" and "Forgot your password?" replace a customer's with one for another week, however long ago they were invited. Whoever is now a roofer or an owner has only the week from when they were last invited, even with a link that they asked for as a customer. If they were invited before customers could ask, such a link ends as soon as they're promoted. Nothing is sent within ten minutes of the last link, to anyone who is disabled, or once the invitation is withdrawn, and the reply is always the same.
- A customer who is made a roofer can still answer their own proposals, so they can revise one and accept that. What they do to it as a roofer mails only them, and when they answer or write on it, every roofer is mailed.
