# Roofing proposals

A proposal book for a roofing family. A roofer lists pieces of work, with private costs and selling prices, and groups them into options. The customer checks off options, sees the total and signs. If they need longer, a roofer gives them more time, even once it has expired. When rotten boards turn up, the roofer sends a photo and a revision, and the customer sees line by line what it would change before deciding. Once it's signed, the roofers mark what they've started, record payments and finish the job, and both sides see what's paid, the balance and what's due now. NOTES.md has the rules and the open questions.

## Starting it
    ADMIN_EMAIL=you@example.com ADMIN_PASSWORD=a-password stet run --watch

Open http://127.0.0.1:8081 and sign in as that owner. Name the business under Company, and press New proposal, which can start from a typical re-roof. Mail, such as a customer's invitation, is printed in the terminal. It needs Node 22.15 or later.

Anyone can join, but only as a customer, who sees nothing until it's issued to them. Owners give out roles under People, and any owner can demote or disable another.

## What's proved
- **Shared work is charged once.** A price has one line for each piece of work that a chosen option needs, and no others. Adding an option never lowers the total, and options never cost more together than apart. A line is rounded to the nearest cent. The price that's shown beside each option is only tested.
- **A revision adds up to the cent.** Its differences come to the new total less the accepted one. The comparison has every line of both and no others, and never shows the same work as removed and added again. Listing changes of wording and of the deposit is only tested.
- **A revision starts from what was accepted.** An accepted option that's still offered is kept, unless it's now an alternative to another that was accepted too. Then a started one stays, or else the first. No extra is added, the choice follows the new version's rules, and each option that leaves or joins it is named. It can be empty, and the customer then has to pick something.
- **An accepted price stands.** No mutation changes or removes a version or an acceptance, and only the proposal's own customer can add an acceptance. Only a roofer can draft, issue, withdraw or take back.
- **The price that's sent to a screen is the last accepted one.** That holds for the customer's list and the book, and neither leaves out a proposal that belongs in it. A proposal is sent with every acceptance in order, each with its own version's lines, which add up to its price. The prices in the history are only tested.
- **An outdated proposal can't be accepted.** Every new acceptance is for the latest version, before its latest deadline, while it's not withdrawn, accepted or taken back, and at that version's price for an allowed choice that has every started option. One that meets those conditions is never turned down, and is saved with the version, options and price that were sent. A version is issued for just the days that the roofer gave.
- **More time only puts off a deadline.** Only a roofer can give it, and only on the latest version, if that's open, declined or expired. The version is then open for just those days from now, which is later than any deadline that it has had. Nothing else in the proposal or its draft changes, and both sides are sent the latest deadline. That it's refused for a customer who can't sign in, that a fair request gets through, and its mail and history, are only tested.
- **Only an allowed choice is accepted.** It has all that's always included, one alternative from each group, at least one option, and none that isn't offered. The rule in share/choice_rules.stet shares no code with the function that decides.
- **What's started stays.** Every started option is in the accepted choice. No mark, new version or more time leaves an open version without an allowed choice that has them all. The wording of the refusals, and the locks on the page, are only tested.
- **A finished job is an accepted one that had no version open.** Until it's reopened, nothing is issued or given more time, and no mark changes. Its status is worked out as "Paid" just when its balance is zero. That each screen is sent that status is only tested.
- **What's paid is never negative,** and only an accepted job has entries. Only a roofer can mark, unmark, finish, reopen, record or void. An entry is saved as it was sent, is voided at most once, and is never otherwise changed or removed. That a fair mark, finish, entry or voiding is never refused is only tested, and so is asking before a payment above the balance.
- **The figures that are sent to a screen are right.** What's paid is the payments less the refunds that aren't void, and with the balance it adds up to the last accepted price. What's due now follows the rule in NOTES.md, with the deposit rounded to the nearest cent, and is never below zero or above what's owed. That holds for the job, the customer's list and each row of the book. A job is sent with every entry in order, with its amount and whether it's void. The entries' dates and notes, the history, the book's total, and the balance that a revision would leave are only tested.
- **A customer's replies don't depend on what isn't theirs.** Changing a cost or a draft, or adding, changing or removing another customer's proposal, payment or message, makes no difference to a reply or a refusal. That covers their list, a proposal, a version, the history and which photo they're sent. The other queries, the replies to mutations and who is mailed are only tested, and so is that each route passes the real caller. Nothing checks how long a reply takes. The compiler checks that only src/access.stet and the rules can make the key that reads a saved row.
- **To its customer, a proposal that's been taken back isn't there.** Their list, the proposal, its versions, its history and its photos answer just as they would without it and its messages, unless that person has been made a roofer. That answering and writing fail as they do for a missing proposal is only tested, and so is that no more mail goes to them.
- **An accepted proposal is never taken back,** and any other that's been issued can be, once. That saves who did it and when, and changes no version or message. After that, nothing is issued, given more time, withdrawn, accepted, declined or written on it, and it's never undone.
- **A version is the draft's offer as it stood.** That no cost gets into that offer, or into the rest of a version, is only tested. Its ids can skip, which shows that something was drafted and removed, though not what.
- **The book's records stay whole.** Every proposal has an estimate, with one matching plan for each version, and each piece of work has a cost. New work or a new option gets an id that neither the draft nor a version has had, and an old id only comes back when the draft goes back to a version.
- **A corrected cost reaches every version that has the same line,** and no other. If the draft and the versions agree on the costs of the lines that they share, no edit makes them differ. Adding the costs up into a profit is only tested.
- **A message is never changed or removed,** and only a roofer or the proposal's customer can add one. Only a roofer can set someone else's name, and only an owner the company's details.
- **A customer can't add a 501st message or a 41st photo to a proposal.** That they can send up to those limits, that roofers have none, and that a refusal keeps no file, are only tested.

The rules about saved data, in src/state.stet, are proved for every mutation and also checked at every change. A new release checks that the rows which it starts with are whole, that their accepted prices add up, that what's started was accepted, and that nothing paid is negative. The proofs take the store's word for what it saves, and say nothing of a call that panics.

## What's only tested
Everything on the page, the roofers' profits, the rest of what an edit does to a draft, the other checks before issuing, photos, mail and accounts, including that an invitation never changes a role. The tests read back the figures on the screens, and cover screens that are out of date, people acting at once, lost replies, crashes, and strangers who call the server directly. Generated histories of a job are compared with a plain model of its price, its profit, its deadlines and what's due. Other tests play a scene with and without a secret, such as a cost or a neighbor's proposal or payment, and compare what a customer gets from each route.

    stet prove --thorough && stet test --thorough --scripts

## Where things are
- share/ has the pricing (offer.stet and deposit.stet) and the comparison (comparison.stet), which the page and the server both use, and the rules for a choice (choice_rules.stet).
- src/ is the server. state.stet has the saved data and its rules, and access.stet says who may see what. proposal.stet is the customer's side of a job, with its payments in ledger.stet, and estimate.stet the roofers'. secrecy.stet and on_record.stet are only for proofs.
- site/src/ is the page, with the customer's screens in proposal/ and the roofers' in office/.
- After changing a saved type, run `stet accept` and commit saved/.

The page uses Stet's own parts, with these exceptions. A bill, a job's progress and the list of people are plain lists and not data tables, since each row is just a name with an amount, a button or a menu. Options are tied to work with checkboxes and not a MultiSelect, so that what's left out shows too. A photo is a field of its message's form, and doesn't use the uploads drop zone and queue, so that it's saved together with its caption.

## Putting it online
Stet's pages are experimental.

For a hosting service, run `stet release --verify --target x86_64-linux-gnu` and then `stet deploy docker`, which adds a Dockerfile and out/backup. Ship everything in out/, and give it these settings. `stet doc DEPLOY BACKUPS` has the rest.
- HOST=0.0.0.0 serves other machines, and PORT is 8080 by default. HOSTS lists the names that people call it by, separated by commas, such as notes.example.com or a router's nas.lan or nas.fritz.box. The server refuses any other, apart from an address or a local name such as localhost.
- STET_BEHIND_PROXY=https says that a proxy in front of it handles TLS. With no proxy, as on a local network, set it to `none`. Passwords and cookies then travel unencrypted.
- DATA is the folder that it saves in, which has to be on a disk that lasts. After the first start, set DATA_THERE=1, so that it won't start empty if that disk is missing. Back it up with `out/backup --from FOLDER --to NEW_FOLDER`, and never with cp.
- ADMIN_EMAIL and ADMIN_PASSWORD add an owner. Use an address that's yours, since its mail can reset the password. If no owner can sign in, a new address adds another.
- SMTP is the mail relay's HOST:PORT, and SMTP_LOGIN is user:password@HOST if it needs a login. MAIL_FROM is the sender's address, and SITE_URL is where a mail's links lead.
