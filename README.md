# Roofing proposals

A proposal book for a roofing family. A roofer lists pieces of work, with private costs and selling prices, and groups them into options. The customer checks off options, sees the total and signs. When rotten boards turn up, the roofer sends a photo and a revision, and the customer sees line by line what it would change before deciding. NOTES.md has the rules and the open questions.

## Starting it
    ADMIN_EMAIL=you@example.com ADMIN_PASSWORD=a-password stet run --watch

Open http://127.0.0.1:8081 and sign in as that owner. Name the business under Company, and press New proposal, which can start from a typical re-roof. Mail, such as a customer's invitation, is printed in the terminal. It needs Node 22.15 or later.

Anyone can join, but only as a customer, who sees nothing until it's issued to them. Owners give out roles under People, and any owner can demote or disable another.

## What's proved
- **Shared work is charged once.** A price has one line for each piece of work that a chosen option needs, and no others. Adding an option never lowers the total, and options never cost more together than apart. A line is rounded to the nearest cent.
- **A revision adds up to the cent.** Its differences come to the new total less the accepted one, and every line of both is in the comparison. Carrying the accepted options over to the new version, and listing changes of wording, are only tested.
- **An accepted price stands.** No mutation changes or removes a version or an acceptance, and only the proposal's own customer can add an acceptance. Only a roofer can draft, issue or withdraw.
- **An outdated proposal can't be accepted.** Every new acceptance is for the latest version, before its expiry, while it's neither withdrawn nor accepted, and at that version's price for the chosen options. The function that decides never turns down one that meets those conditions with an allowed choice. Working out the expiry, and which choices are allowed, are only tested.
- **Costs and drafts stay in the office.** Changing one makes no difference to the four queries that show a customer their proposals and messages. That issuing copies no cost into a version is only tested.
- **A customer can't open another's proposal.** The function that fetches one succeeds only for its customer or a roofer, and the compiler checks that only src/access.stet and the rules can make the key that reads a saved proposal. That each route passes the real caller is only tested.

The rules about saved data are also checked at every change. Those for messages, names and the company's details are checked that way, and aren't proved.

## What's only tested
Everything on the page, the roofers' costs and profits, messages, photos, mail and accounts. The tests read back the figures on the screens, and cover screens that are out of date, people acting at once, lost replies, crashes, and strangers who call the server directly.

    stet prove --thorough && stet test --thorough --scripts

## Where things are
- share/ has the pricing (offer.stet) and the comparison (comparison.stet), which the page and the server both use.
- src/ is the server. state.stet has the saved data and its rules, and access.stet says who may see what. proposal.stet is the customer's side of a job, and estimate.stet the roofers'.
- site/src/ is the page, with the customer's screens in proposal/ and the roofers' in office/.
- After changing a saved type, run `stet accept` and commit saved/.

The page uses Stet's own parts, with these exceptions. A bill and the list of people are plain lists and not data tables, since each row is just a name with an amount or a menu. Options are tied to work with checkboxes and not a MultiSelect, so that what's left out shows too. A photo is a field of its message's form, and doesn't use the uploads drop zone and queue, so that it's saved together with its caption.

## Putting it online
Stet's pages are experimental.

For a hosting service, run `stet release --verify --target x86_64-linux-gnu` and then `stet deploy docker`, which adds a Dockerfile and out/backup. Ship everything in out/, and give it these settings. `stet doc DEPLOY BACKUPS` has the rest.
- HOST=0.0.0.0 serves other machines, and PORT is 8080 by default. HOSTS lists the names that people call it by, separated by commas, such as notes.example.com or a router's nas.lan or nas.fritz.box. The server refuses any other, apart from an address or a local name such as localhost.
- STET_BEHIND_PROXY=https says that a proxy in front of it handles TLS. With no proxy, as on a local network, set it to `none`. Passwords and cookies then travel unencrypted.
- DATA is the folder that it saves in, which has to be on a disk that lasts. After the first start, set DATA_THERE=1, so that it won't start empty if that disk is missing. Back it up with `out/backup --from FOLDER --to NEW_FOLDER`, and never with cp.
- ADMIN_EMAIL and ADMIN_PASSWORD add an owner. Use an address that's yours, since its mail can reset the password. If no owner can sign in, a new address adds another.
- SMTP is the mail relay's HOST:PORT, and SMTP_LOGIN is user:password@HOST if it needs a login. MAIL_FROM is the sender's address, and SITE_URL is where a mail's links lead.
