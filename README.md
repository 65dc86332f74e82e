# Roofing proposals

This is a proposal book for a roofing family, which roofers and their customers sign in to. A roofer lists pieces of work, with private costs and selling prices, and groups them into options. The customer checks off options, sees the total and signs. Work that several options need, such as scaffolding, is charged once.

When rotten boards turn up, the roofer issues a revision, and the customer sees line by line what it would change before deciding. The roofers then mark what they've started, record payments and finish the job, and both sides see what's due. NOTES.md has the detailed rules.

## Trying it
You need Stet, and Node 22.15 or later. This starts the app, adds its first owner, and prints any mail in the terminal instead of sending it:

    ADMIN_EMAIL=owner@example.com ADMIN_PASSWORD=a-password stet run

1. **Start a proposal.** Open http://127.0.0.1:8080, and sign in with that address and password. Press "New proposal", and call the job `New roof`. Press "New customer", enter `Ann` and `ann@example.com`, and press "Start the draft". The draft begins as a typical re-roof.
2. **Issue it.** Press "Issue proposal", and then "Issue it".
3. **Sign in as Ann.** Find the mail "You're invited" in the terminal, and open its link in a private window, so that you stay signed in as the owner. Choose a password, such as `anns-password`, and sign in with it as `ann@example.com`.
4. **Accept.** Open "New roof" and tick "New gutters", which brings the total to **$17,135.50**. Press "Review and accept", type her name, and press "Accept and sign".
5. **Revise it.** In the owner's window, open "Draft" and press "Add work". Enter `Replace rotten boards`, with a quantity of `6.5`, a unit of `sheets`, a cost of `52` and a price of `94.99`. Tick "Roof replacement", and press "Add". Then press "Issue revision" and "Issue it".
6. **See what it changes.** Ann's window now shows that the boards add **$617.44**, for a new price of $17,752.94. Her price stays $17,135.50 unless she accepts that.

An owner names the business under Company, and gives out roles under People, where any owner can demote or disable another. Anyone can join, but only as a customer, who sees nothing until it's issued to them.

## Limits that a roofer should know
- **A job that's called off can't be closed.** An accepted price can't be canceled, so the job stays in the book's totals. Finishing it would make the whole balance due.
- **A customer can take a roofer's name.** The history shows only people's present names, and doesn't say which side wrote a message.
- **A photo keeps its location.** It's passed on just as it was sent, with its file's name and any GPS data, and can't be removed.
- **While a revision waits, Print includes it,** ahead of the signed agreement.
- **A past revision's summary leaves out changes of wording,** such as new terms. To see the earlier words, open that version from the history.
- **A cost that's saved before its line's new price also changes the accepted profit,** since it's taken as a correction. For a revision, save the new cost and the new price together.
- **A roofer's payment on their own job is mailed only to them.** The other roofers see it only on the job's screen and in the book.

## What's proved
These rules are proved for every input. They're about the pricing, and what the server saves and sends.

**Prices and revisions**
- **Shared work is charged once.** A price has one line, rounded to the nearest cent, for each piece of work that a chosen option needs, and no others. Adding an option never lowers the total, and options never cost more together than apart.
- **A revision adds up to the cent.** It compares every line of both prices and no others, and never shows one piece of work as both removed and added.
- **A revision starts from what was accepted.** It keeps each accepted option that's still offered, and of two that are now alternatives, a started one or else the first. It adds only what the new version requires, and names each option that it drops or adds.

**Issuing and accepting**
- **A version is the draft's offer as it stood,** and is open for just the days that the roofer gave.
- **An accepted price stands.** No version or acceptance is ever changed or removed.
- **An outdated proposal can't be accepted.** Only the latest version can be, before its latest deadline, and not once it's withdrawn, accepted or taken back.
- **Only an allowed choice is accepted, at that version's price, from the proposal's own customer.** The choice has all that's always included, all that's started, one alternative from each group, at least one option, and nothing that isn't offered. An acceptance that meets these rules is never turned down, and is saved with the version, options and price that were sent.
- **More time only puts off the latest version's deadline,** if that version is open, declined or expired. It's then open for just those days from now, which has to be later than any deadline that it has had.
- **An accepted proposal is never taken back,** and any other that's been issued can be, once. That saves who did it and when. From then on, only its draft and its costs can change, and nobody can write on it.

**Work, payments and costs**
- **What's started stays.** Every started option is in the accepted choice, and an open version always allows a choice that has them all.
- **Only an accepted job with no version open is finished.** Until it's reopened, nothing is issued, given more time, marked or unmarked. It's "Paid" just when its balance is zero.
- **What's paid is never negative,** and only an accepted job has payments or refunds. Each is saved as it was sent, can be voided once, and is never otherwise changed or removed.
- **Every piece of work has a cost,** in the draft and in each version. A corrected cost reaches every version that has the same line, and no other. New work or a new option never gets an old one's id.

**What a screen is sent**
- **The price is the last accepted one,** in the customer's list and in the book, and neither leaves out a proposal that belongs in it.
- **The title and the address are the last accepted version's,** or else the latest version's, or else the draft's. So the signature that stands is sent with the ones that it was given for.
- **A job comes with its whole record:** every acceptance in order, with its lines, every payment and refund in order, with its amount and whether it's void, the started options and the latest deadline.
- **What's paid, the balance and what's due follow the rules in NOTES.md,** for the job, the customer's list and each row of the book.

**Who sees and does what**
- **Only a roofer** can draft, issue, give more time, withdraw, take back, mark, unmark, finish, reopen, record or void, or set someone else's name. Only an owner can change the company's details.
- **What a customer is sent doesn't depend on costs, drafts, other customers' jobs or a proposal that's been taken back.** That covers their list, a proposal, a version, its history and its photos, and a refusal of any of those. A version's ids can skip, which shows that something was drafted and removed, though not what.
- **A message is never changed or removed,** and only a roofer or the proposal's customer can add one.
- **A customer can't add a 501st message or a 41st photo to a proposal,** going by the earlier messages that are found. Finding them is only tested.

The rules about saved data are checked again as each change is saved. A new release also checks the data that it starts with: that each version has its costs, that accepted prices add up, that what's started was accepted, and that nothing paid is negative. The proofs trust Stet's store to save what it's given, and say nothing about a call that panics, or about how long a reply takes.

## What's only tested
- **The page** is only tested. That includes the price beside each option, the book's totals, a revision's changes of wording and deposit, the balance that it would leave, and which title a tab shows. Of a printout, tests read only the heading and the signature.
- **Typed text** is tested to leave the words beside it in order, mostly by looking for Unicode's isolates around it and trusting the browser to honor them.
- **A press** is only tested to do what it says, for withdrawing, declining, marking, unmarking, finishing and reopening. For example, it's proved that a withdrawn version can't be accepted, but only tested that Withdraw withdraws it.
- **A fair request** is only tested to get through, except that it's proved for accepting, for taking back, and for a customer who opens their list or their proposal.
- **The rest of what a screen is sent** is only tested: statuses, names, signatures, dates other than the deadline, notes, profits, the history, and the wording of refusals.
- **The rest of what's kept from customers** is only tested: that no cost gets into a version when it's issued, the other queries, the replies to what they do, and that each call is answered for the person who made it.
- **The roofers' other checks** are only tested: what else an edit does to a draft, the checks before issuing, that a customer who can't sign in gets no version and no more time, and asking before a payment above the balance.
- **Photos, mail and accounts** are only tested. That includes who is mailed, who gets which role or a new link, and that a refused photo keeps no file.

The tests read back the figures on the screens, and cover screens that are out of date, people acting at once, lost replies, crashes, and strangers who call the server directly. They compare generated histories of a job and of an invitation with plain models. They also play scenes with and without a secret, such as a cost, and compare what a customer gets. To run the proofs and the tests:

    stet prove --thorough && stet test --thorough --scripts

## Where things are
- share/ has the pricing (offer.stet and deposit.stet) and the comparison (comparison.stet), which the page and the server both use, and the rules for a choice (choice_rules.stet).
- src/ is the server. state.stet has the saved data and its rules, access.stet says who may see and do what, and invitations.stet says who is mailed a link. proposal.stet is the customer's side of a job, with a part for each subject in proposal/, and estimate.stet is the roofers' side.
- The files that end in _rules.stet only check what other code decides, and so do state/changes.stet, on_record.stet and secrecy.stet.
- site/src/ is the page, with the customer's screens in proposal/ and the roofers' in office/. site/catalogs/en.json rewords one of Stet's own sentences, so that what someone typed comes last in it.
- After changing a saved type, run `stet accept` and commit saved/.

The page uses Stet's own parts, with these exceptions. A bill, a job's progress and the list of people are plain lists and not data tables, since each row is just a name with an amount, a button or a menu. Options are tied to work with checkboxes and not a MultiSelect, so that what's left out shows too. A photo is a field of its message's form, and doesn't use the uploads drop zone and queue, so that it's saved together with its caption.

## Putting it online
Stet's pages are experimental.

For a hosting service, run `stet release --verify --target x86_64-linux-gnu` and then `stet deploy docker`, which adds a Dockerfile and out/backup. Ship everything in out/, and give it these settings. `stet doc DEPLOY BACKUPS` has the rest.
- HOST=0.0.0.0 serves other machines, and PORT is 8080 by default. HOSTS lists the names that people call it by, separated by commas, such as notes.example.com or a router's nas.lan or nas.fritz.box. The server refuses any other, apart from an address or a local name such as localhost.
- STET_BEHIND_PROXY=https says that a proxy in front of it handles TLS. With no proxy, as on a local network, set it to `none`. Passwords and cookies then travel unencrypted.
- DATA is the folder that it saves in, which has to be on a disk that lasts. After the first start, set DATA_THERE=1, so that it won't start empty if that disk is missing. Back it up with `out/backup --from FOLDER --to NEW_FOLDER`, and never with cp.
- ADMIN_EMAIL and ADMIN_PASSWORD add an owner. Use an address that's yours, since its mail can reset the password. If no owner can sign in, a new address adds another.
- SMTP is the mail relay's HOST:PORT, and SMTP_LOGIN is user:password@HOST if it needs a login. MAIL_FROM is the sender's address, and SITE_URL is where a mail's links lead.
