# Roofing proposals

A proposal book for a roofing family. A roofer lists pieces of work, with private costs and selling prices, and groups them into options. The customer checks off options, sees the total and signs. If they need longer, a roofer gives them more time, even once it has expired. When rotten boards turn up, the roofer sends a photo and a revision, and the customer sees line by line what it would change before deciding. Once it's signed, the roofers mark what they've started, record payments and finish the job, and both sides see what's paid, the balance and what's due now. NOTES.md has the rules.

## Starting it
    ADMIN_EMAIL=you@example.com ADMIN_PASSWORD=a-password stet run --watch

Open http://127.0.0.1:8081 and sign in as that owner. Name the business under Company, and press New proposal, which can start from a typical re-roof. Mail, such as a customer's invitation, is printed in the terminal. It needs Node 22.15 or later.

Anyone can join, but only as a customer, who sees nothing until it's issued to them. Owners give out roles under People, and any owner can demote or disable another.

## Limits that a roofer should know
- **A job that's called off can't be closed.** An accepted price can't be canceled, so the job stays in the book's totals. Finishing it would make the whole balance due.
- **A customer can take a roofer's name.** The history shows only people's present names, and doesn't say which side wrote a message.
- **A photo keeps its location.** It's passed on just as it was sent, with its file's name and any GPS data, and can't be removed.
- **While a revision waits, Print includes it,** ahead of the signed agreement.
- **A past revision's summary leaves out changes of wording,** such as new terms. To see the earlier words, open that version from the history.
- **A cost that's saved before its line's new price also changes the accepted profit,** since it's taken as a correction. For a revision, save the new cost and the new price together.
- **A roofer's payment on their own job is mailed only to them.** The other roofers see it only on the job's screen and in the book.

## What's proved
These rules are about the pricing, and what the server saves and sends. The next section has the gaps that they share.

**Prices and revisions**
- **Shared work is charged once.** A price has one line for each piece of work that a chosen option needs, and no others. Each line is rounded to the nearest cent. Adding an option never lowers the total, and options never cost more together than apart. The price beside each option is only tested.
- **A revision adds up to the cent.** Its differences come to the new total less the accepted one. It compares every line of both prices and no others, and never shows one piece of work as both removed and added. Listing changes of wording and of the deposit is only tested.
- **A revision starts from what was accepted.** It keeps each accepted option that's still offered. If two of those are now alternatives, a started one stays, or else the first. It adds no optional extra, follows the new version's rules, and names each option that it drops or adds. If that leaves nothing, the customer has to pick something.

**Issuing and accepting**
- **A version is the draft's offer as it stood,** and is open for just the days that the roofer gave.
- **An accepted price stands.** No version or acceptance is ever changed or removed, and only a proposal's own customer can accept it.
- **An outdated proposal can't be accepted.** Only the latest version can be, before its latest deadline, and not once it's withdrawn, accepted or taken back.
- **Only an allowed choice is accepted, and only at that version's price.** The choice has all that's always included, all that's started, one alternative from each group, and at least one option. It has nothing that isn't offered.
- **An acceptance that meets those rules is never turned down.** It's saved with the version, options and price that the customer sent.
- **More time only puts off a deadline.** It's only given on the latest version, if that's open, declined or expired. The version is then open for just those days from now, which is later than any deadline that it has had. Nothing else in the proposal or its draft changes.
- **An accepted proposal is never taken back,** and any other that's been issued can be, once. That saves who did it and when, and changes no version or message. From then on, nothing in it changes but its draft and its costs, and nobody can write on it.

**Work and payments**
- **What's started stays.** Every started option is in the accepted choice. An open version always allows a choice that has them all.
- **Only an accepted job with no version open is finished.** Until it's reopened, nothing is issued or given more time, and no option is marked or unmarked. It counts as "Paid" just when its balance is zero.
- **What's paid is never negative,** and only an accepted job has payments or refunds. Each is saved as it was sent, can be voided once, and is never otherwise changed or removed. Asking before a payment above the balance is only tested.

**What a screen is sent**
- **The price is the last accepted one,** in the customer's list and in the book. Neither leaves out a proposal that belongs in it.
- **The title and the address are the last accepted version's,** or else the latest version's, in both lists and for both sides' screens. They're the draft's only if nothing has been issued. So the signature that stands is sent with the title and the address that it was given for. Which of them a tab shows or prints is only tested.
- **A job comes with its whole record of prices and payments.** It has every acceptance in order, with the lines that add up to its price. It has every payment and refund in order, with its amount and whether it's void. It also has the started options and the latest deadline.
- **What's paid, the balance and what's due are right,** for the job, the customer's list and each row of the book. What's paid is the payments less the refunds, leaving out what's void. With the balance, it adds up to the last accepted price. What's due now follows the rule in NOTES.md, and is never below zero or above what's owed.

**Who sees and does what**
- **Only a roofer** can draft, issue, give more time, withdraw, take back, mark, unmark, finish, reopen, record or void, or set someone else's name. Only an owner can change the company's details.
- **What a customer is sent doesn't depend on costs, drafts or other customers' jobs.** Changing those makes no difference to their list, a proposal, a version, its history or its photos, or to a refusal of one. That no cost gets into a version when it's issued is only tested. A version's ids can skip, which shows that something was drafted and removed, though not what.
- **To its customer, a proposal that's been taken back isn't there.** Those same five things answer as if it had never existed, unless that person has been made a roofer.
- **A message is never changed or removed,** and only a roofer or the proposal's customer can add one. The name beside it isn't fixed, since that's whatever its author is called now.
- **A customer can't add a 501st message or a 41st photo to a proposal,** going by the earlier messages that are found. Finding them is only tested, and so is that a refusal keeps no file.

**The roofers' costs**
- **Every piece of work has a cost,** in the draft and in each version. New work or a new option never gets an old one's id, so a revision can't take it for a change to the old.
- **A corrected cost reaches every version that has the same line,** and no other. So if the draft and the versions agree on a line's cost, no edit makes them differ.

The rules about saved data, in src/state.stet, are proved for every change, and are checked again as each one is saved. A new release also checks the data that it starts with: that each version has its costs, that accepted prices add up, that what's started was accepted, and that nothing paid is negative. The proofs trust Stet's store to save what it's given. They say nothing about a call that panics, or about how long a reply takes.

## What's only tested
- **Everything on the page,** including the book's totals and the balance that a revision would leave. Of a printout, tests read only the heading and the signature.
- **That what people type leaves the words beside it in order.** The tests mostly look for Unicode's isolates around it, and trust the browser to honor them.
- **That a press does what it says,** for withdrawing, declining, marking, unmarking, finishing and reopening. For example, it's proved that a withdrawn version can't be accepted, but only tested that pressing Withdraw withdraws it.
- **That a fair request gets through,** except that it's proved for accepting, for taking back, and for a customer who opens their list or their proposal.
- **The rest of what a screen is sent:** statuses, names, signatures, dates other than the deadline, notes, profits, the history, and the wording of refusals.
- **The rest of what's kept from customers:** the other queries, the replies to what they do, and that each call is answered for the person who made it.
- **The rest of drafting and issuing:** what else an edit does to a draft, the checks before issuing, and that a customer who can't sign in gets no version and no more time.
- **Photos, mail and accounts,** including who is mailed, who gets which role, that an invitation never changes one, and who gets a new link by asking.

The tests read back the figures on the screens, and cover screens that are out of date, people acting at once, lost replies, crashes, and strangers who call the server directly. Generated histories of a job are compared with a plain model of its price, its profit, its deadlines and what's due, and those of an invitation with a model of its links. Other tests play a scene with and without a secret, such as a cost or a neighbor's proposal or payment, and compare what a customer gets from each route.

    stet prove --thorough && stet test --thorough --scripts

## Where things are
- share/ has the pricing (offer.stet and deposit.stet) and the comparison (comparison.stet), which the page and the server both use, and the rules for a choice (choice_rules.stet).
- src/ is the server. state.stet has the saved data and its rules, and access.stet says who may see what. proposal.stet is the customer's side of a job, with its payments in ledger.stet, and estimate.stet the roofers'. secrecy.stet and on_record.stet are only for proofs.
- site/src/ is the page, with the customer's screens in proposal/ and the roofers' in office/. site/catalogs/en.json rewords one of Stet's own sentences, so that what someone typed comes last in it.
- After changing a saved type, run `stet accept` and commit saved/.

The page uses Stet's own parts, with these exceptions. A bill, a job's progress and the list of people are plain lists and not data tables, since each row is just a name with an amount, a button or a menu. Options are tied to work with checkboxes and not a MultiSelect, so that what's left out shows too. A photo is a field of its message's form, and doesn't use the uploads drop zone and queue, so that it's saved together with its caption.

## Putting it online
Stet's pages are experimental.

For a hosting service, run `stet release --verify --target x86_64-linux-gnu` and then `stet deploy docker`, which adds a Dockerfile and out/backup. Ship everything in out/, and give it these settings. `stet doc DEPLOY BACKUPS` has the rest.
- HOST=0.0.0.0 serves other machines, and PORT is 8080 by default. HOSTS lists the names that people call it by, separated by commas, such as notes.example.com or a router's nas.lan or nas.fritz.box. The server refuses any other, apart from an address or a local name such as localhost.
- STET_BEHIND_PROXY=https says that a proxy in front of it handles TLS. With no proxy, as on a local network, set it to `none`. Passwords and cookies then travel unencrypted.
- DATA is the folder that it saves in, which has to be on a disk that lasts. After the first start, set DATA_THERE=1, so that it won't start empty if that disk is missing. Back it up with `out/backup --from FOLDER --to NEW_FOLDER`, and never with cp.
- ADMIN_EMAIL and ADMIN_PASSWORD add an owner. Use an address that's yours, since its mail can reset the password. If no owner can sign in, a new address adds another.
- SMTP is the mail relay's HOST:PORT, and SMTP_LOGIN is user:password@HOST if it needs a login. MAIL_FROM is the sender's address, and SITE_URL is where a mail's links lead.
