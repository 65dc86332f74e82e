# Reviews

## 2027-01-09, after "Give more time" (0482f5a)
I found two bugs, both on the roofers' screen. I found no wrong price, lost data, leak or panic.

### Bugs
**1. A roofer's printout of a signed agreement has a title and an address that the customer never agreed to.**
- **Input:** Issue the typical re-roof to Ann as "New roof", at 12 Elm Street. She accepts the roof, architectural shingles and gutters for $17,135.50. Under Draft, "Edit title and terms", change the job to "Roof and garage" and the address to 14 Oak Road, and don't issue that. Go back to "With the customer", and press Print under her signature.
- **Right answer:** "New roof" and 12 Elm Street, as on Ann's own printout. The title and the address are part of the version that she signed, a version is never changed, and a revision has to show her a change to either before she accepts it.
- **What it did:** The sheet is headed "Roof and garage", "ann · 14 Oak Road", "Accepted". Below that are "The work that's agreed", her signature and "Version 1, signed Mar 1, 2027". The title and the address that she signed for are nowhere on it, and nothing says that the heading is a draft's. It's the same after the change is issued, Ann declines it, it's withdrawn and the job is finished. The book then lists the finished job at 14 Oak Road too.

**2. Resetting the draft opens a dialog that nobody asked for.** This one is small, and loses nothing.
- **Input:** On an issued re-roof, under Draft, open Scaffolding, press "Remove work" and confirm. Without leaving that tab, choose "Reset the draft to version 1" from the menu, and confirm.
- **Right answer:** The draft is shown as version 1 had it, with no dialog, since the last one closed when the work was removed.
- **What it did:** "Edit work" opened by itself, for Scaffolding. Removing an option and resetting does the same with "Edit option", even an hour later.

### For the owner to decide
- **Should more time be refused, or send a new link, once the customer's invitation has run out?** The ticket refuses a customer who can't sign in, and NOTES.md lets through anyone who has yet to use their invitation. But its link lasts only a week. I invited Ann, issued to her for 10 days, and gave her 14 more on day 12. The roofer was told "ann has more time", and she was mailed a link to the proposal. She had no way in: the invitation had expired, "Forgot your password?" sent nothing, and joining was refused. She's told to ask to be invited again, but no screen tells the roofer, and People still says just "invited".
- **Should the history say which side wrote each message?** It shows only people's present names, and a customer can choose any name. Ann renamed herself "rae", who is a roofer, and wrote "The chimney is on us, no charge." That read just like Rae's own message above it, and her acceptance became "rae accepted version 1".
- **Should a cost that's typed for a revision change the accepted job's profit?** By NOTES.md it does, if it's saved before the line's price is changed. On the job above, I raised the scaffolding's cost from $1,150 to $2,000 and saved, then raised its price and issued that. Ann declined, and I reset the draft to version 1. The book's profit had gone from $6,237.90 to $5,387.90, with no warning, and the old cost was gone.
- **NOTES.md's first open question also affects what's due.** To give more time on a finished job's expired revision, a roofer has to reopen the job. On a started, unpaid job, that took the customer's "Due now" from $17,135.50 down to the deposit of $5,711.83.

### What I tried
- **The built server:** a visitor, another customer and the job's own customer on the roofers' and the customers' queries, and on giving more time; version, entry and photo numbers from the least Int to the greatest; the edges of the days; blank-looking signatures; a choice of 100,000 ids; and photos of 0 bytes, 12 MB and a byte more. I raced accepting, withdrawing, taking back, issuing and more time 100 times. With 5,100 jobs the book took 49 ms, and it was the same after the server was killed and restarted.
- **The page, in scenes:** payments with lost, late and repeated calls, with and without a reload; odd amounts and dates; another time zone and language; choices after Back, a reload and a new version; a deadline that passes while signing, and then more time; empty, 4,000-character and HTML-like terms in a revision; sorting the book; printing from both sides; and 350 random steps.
- **The proofs:** in a scratch copy, `stet prove` still passed with seven slips planted at once. They were withdrawing the wrong version, undoing the wrong mark, saving a finish as reopened, calling an expired proposal "Awaiting answer", sending the wrong title, sending the wrong signature, and finding only the first 100 messages, which lifts a customer's limits. None of those is in the program. README.md now says that those jobs are only tested.

## 2027-01-09, a second look at the same code (b4b50c6)
I looked where the review above didn't, and found two more bugs, both small. I found no wrong price, lost data, leak or panic. The code hasn't changed, so the two bugs above are still open.

### Bugs
**1. A customer's name can scramble the job's address and the history, on both sides.**
- **Input:** Ann accepts the typical re-roof at 12 Elm Street, with gutters, for $17,135.50. Under "Your account" she saves her name in Arabic, as "سارة حداد". Then she saves it as "Ann" followed by the invisible character U+202E.
- **Right answer:** The heading has her name and then "12 Elm Street", and the history says "accepted version 1 for $17,135.50". Both names are allowed, but the address and the record of what she accepted aren't hers to change.
- **What it did:** With the Arabic name, her heading and her printed agreement read, from the left, "12 ·", then her name, then "Elm Street". So the house number is cut off from its street. With the second name, the roofer's heading read "AnnteertS mlE 21 ·", and the history read "Ann05.531,71$ rof 1 noisrev detpecca". It shows only in a picture, since the page's text is in the right order.

**2. Every roofer is sent the customer's mail, if that customer is now a roofer and revises their own job.**
- **Input:** Ann accepts, and an owner makes her a roofer. She issues version 2 of her own job, which NOTES.md allows, and then withdraws it.
- **Right answer:** Only Ann is mailed. By NOTES.md, the customer is mailed when a roofer issues or withdraws, and every roofer only when a customer answers or writes.
- **What it did:** The owner and Rae, who have no proposals, each got "There's a new version of your proposal to look at", and then "A version of your proposal has been withdrawn". When she gave more time, recorded a payment or finished the job, only she was mailed.

### For the owner to decide
- **How should a job that's called off be closed?** NOTES.md says that a roofer can't cancel an accepted price. Withdrawing and taking back were refused, so the job stays in "Accepted work" and "Expected profit". Finishing it, with nothing started, made all $17,135.50 due.
- **Should a photo lose its location and its file's name?** NOTES.md names the location. A roofer sent Ann a photo of another job, "Bo Smith 9 Oak Road.jpg", with GPS data in it. She got both, and the form warns of neither. A message can't be removed, and an accepted proposal can't be taken back.
- **Should "What version 2 changed" list changes of wording?** Ann accepted a revision that only replaced the terms, cutting the guarantee from ten years to one. Afterward that section says just "None of this work changes, and nor does its price." It does list a change of deposit. The old terms are behind the history's "version 1" link, which shows "Your price" as $15,254.00, for the default options and not the $17,135.50 that she signed for.
- **Should Print give just the signed agreement while a revision waits?** Under "What you've already accepted", it prints four pages. They begin with the unsigned revision, its new price and its "Review and accept" button, and end with her signature for version 1.
- **Should anyone be told when a roofer records a payment on their own job?** NOTES.md allows it. Once she was a roofer, Ann recorded $17,135.50 and finished her job, which became "Paid". Only she was mailed, though the history names her.
- **Should the options' prices mention work that's in none of them?** This gap is in NOTES.md too. With just two extras that share scaffolding, both ticked, they show +$1,881.50 and +$1,140.00, and each says that it's "$1,800.00 less than by itself". The total is rightly $4,821.50, and the saving $1,800.00.
- **Should reusing earlier work offer the latest prices?** With scaffolding at 61 prices, a search listed an arbitrary 30, didn't say that there were more, and couldn't be narrowed by price.
- **Should "Back to the proposal" take a roofer back to the roofers' screen?** From a version in the history, it leads to the customer's screen, which has no menu, draft or way to record a payment.

### What I tried
- **Upgrades:** data written by builds of 48447b7 and 21bee15, opened by this one. Prices and messages were kept, more time and accepting worked on old versions, and the old builds then refused the data. Mail that was waiting in the older one's data was still sent.
- **The data folder:** a log that's cut short or missing, a missing folder with DATA_THERE set, and a second server on the same folder. Each refused to start. A missing photo failed by itself. I didn't try out/backup.
- **Mail and accounts, with a real SMTP connection:** titles with line breaks and SMTP commands, odd addresses, and one full mailbox among good ones. Also inviting a taken or disabled address, joining with an invited one, two owners demoting each other at once, and ADMIN_EMAIL set to a customer's address.
- **Size:** 500 messages of 4,000 emoji, and a job with 208 lines, 45 options and 60 accepted versions. Each screen loaded within 3 seconds, and the last version took 0.3 seconds to issue.
- **The built page in Chromium:** searching the book, the customer picker, copying a job, and editing, issuing and resetting while another roofer edits. Also prices typed in four other locales, small changes to terms, files that aren't pictures, a phone's width, PDFs in light and dark mode, and being demoted or having a proposal taken back with its screen open.
- **Scenes:** minutes of lost replies while inviting, starting a proposal, issuing and sending a photo. Nothing was saved twice without a warning first.
