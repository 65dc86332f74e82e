# Reviews

## 2027-01-09, after "Give more time" (0482f5a)
I found two bugs, both on the roofers' screen. I found no wrong price, lost data, leak or panic.

### Bugs
**1. A roofer's printout of a signed agreement has a title and an address that the customer never agreed to.**
- **Input:** Issue the typical re-roof to Ann as "New roof", at 12 Elm Street. She accepts the roof, architectural shingles and gutters for $17,135.50. Under Draft, "Edit title and terms", change the job to "Roof and garage" and the address to 14 Oak Road, and don't issue that. Go back to "With the customer", and press Print under her signature.
- **Right answer:** "New roof" and 12 Elm Street, as on Ann's own printout. The title and the address are part of the version that she signed, a version is never changed, and a revision has to show her a change to either before she accepts it.
- **What it did:** The sheet is headed "Roof and garage", "ann · 14 Oak Road", "Accepted". Below that are "The work that's agreed", her signature and "Version 1, signed Mar 1, 2027". The title and the address that she signed for are nowhere on it, and nothing says that the heading is a draft's. It's the same after the change is issued, Ann declines it, it's withdrawn and the job is finished. The book then lists the finished job at 14 Oak Road too.

**2. Resetting the draft opens a dialog that nobody asked for.** This one is small, and loses nothing.
- **Input:** On an issued re-roof, under Draft, open Scaffolding, press "Remove work" and confirm. Without leaving that tab, choose "Reset the draft to version 1" from the menu, and confirm.
- **Right answer:** The draft is shown as version 1 had it, with no dialog, since the last one closed when the work was removed.
- **What it did:** "Edit work" opened by itself, for Scaffolding. Removing an option and resetting does the same with "Edit option", even an hour later.

### For the owner to decide
- **Should more time be refused, or send a new link, once the customer's invitation has run out?** The ticket refuses a customer who can't sign in, and NOTES.md lets through anyone who has yet to use their invitation. But its link lasts only a week. I invited Ann, issued to her for 10 days, and gave her 14 more on day 12. The roofer was told "ann has more time", and she was mailed a link to the proposal. She had no way in: the invitation had expired, "Forgot your password?" sent nothing, and joining was refused. She's told to ask to be invited again, but no screen tells the roofer, and People still says just "invited".
- **Should the history say which side wrote each message?** It shows only people's present names, and a customer can choose any name. Ann renamed herself "rae", who is a roofer, and wrote "The chimney is on us, no charge." That read just like Rae's own message above it, and her acceptance became "rae accepted version 1".
- **Should a cost that's typed for a revision change the accepted job's profit?** By NOTES.md it does, if it's saved before the line's price is changed. On the job above, I raised the scaffolding's cost from $1,150 to $2,000 and saved, then raised its price and issued that. Ann declined, and I reset the draft to version 1. The book's profit had gone from $6,237.90 to $5,387.90, with no warning, and the old cost was gone.
- **NOTES.md's first open question also affects what's due.** To give more time on a finished job's expired revision, a roofer has to reopen the job. On a started, unpaid job, that took the customer's "Due now" from $17,135.50 down to the deposit of $5,711.83.

### What I tried
- **The built server:** a visitor, another customer and the job's own customer on the roofers' and the customers' queries, and on giving more time; version, entry and photo numbers from the least Int to the greatest; the edges of the days; blank-looking signatures; a choice of 100,000 ids; and photos of 0 bytes, 12 MB and a byte more. I raced accepting, withdrawing, taking back, issuing and more time 100 times. With 5,100 jobs the book took 49 ms, and it was the same after the server was killed and restarted.
- **The page, in scenes:** payments with lost, late and repeated calls, with and without a reload; odd amounts and dates; another time zone and language; choices after Back, a reload and a new version; a deadline that passes while signing, and then more time; empty, 4,000-character and HTML-like terms in a revision; sorting the book; printing from both sides; and 350 random steps.
- **The proofs:** in a scratch copy, `stet prove` still passed with seven slips planted at once. They were withdrawing the wrong version, undoing the wrong mark, saving a finish as reopened, calling an expired proposal "Awaiting answer", sending the wrong title, sending the wrong signature, and finding only the first 100 messages, which lifts a customer's limits. None of those is in the program. README.md now says that those jobs are only tested.
