# Can You Reproduce This

A bug board for a team of testers. Someone posts a fault, and colleagues reply that they do or don't see it on one of their setups: a browser, a device and a language. The app keeps every explanation of one or two settings that fits the replies, shows the list shrinking, and asks each tester about the faults that their own setups would divide most evenly. NOTES.md has its rules, and the open questions.

## Starting it

    ADMIN_EMAIL=you@example.com ADMIN_PASSWORD=a-long-password stet run --watch

Open http://127.0.0.1:8081 and sign in as that admin. Fill in **Lists**, and invite leads and testers under **People**. Nobody can join by themselves, and `stet run` prints each invitation's link in place of mailing it. Any admin can demote or disable another.

`stet test` runs the tests, and `stet prove` checks the proofs. Running and testing need Node 22.15 or later. A few tests need Chromium, and `stet test --scripts` needs Python too.

## What's proved
The proofs are about the server, and take the word of Stet's store.
- The explanations that are sent for a fault's page are exactly those that agree with every saved reply, out of all that the lists allow.
- No setup is suggested, on a tester's page or a fault's, unless two of the remaining explanations disagree about it.
- A tester's suggestions are in order, the most even first. That none is missing, and that each has their best setup, is proved for the functions that pick and rank them, and only tested for the query that feeds those.
- Its author can always withdraw a reply, nobody else can, and no other reply goes with it. That brings back just the explanations that it alone had ruled out.
- No call can forge or edit a reply, or add one to a closed fault or for a setup that isn't the caller's. None can delete a fault, post one in another's name, or change another's setups.
- Only its poster or a lead changes a fault or its screenshots, and only a lead changes the lists. An admin counts as a lead.

## What's only tested
- Everything that the page draws, including the message that nothing fits, the map and the bars.
- The board's figures, the counts in the log of replies, and who is named as able to help. A plain model checks the log's counts and the suggestions through random replies and withdrawals.
- That a visitor learns nothing, and that testers don't see email addresses. No table is private, since the whole team may read all of its work.
- Stale screens, people acting at once, lost replies and crashes. test/full_size.py runs the built server with full lists and 1,000 faults.

## Finding your way
- share/explanations.stet and share/splits.stet have the reasoning, as plain functions.
- src/ is the server. state.stet has the saved data and names its rules, rules.stet defines them, access.stet says who may do what, and promises.stet has what the queries' claims mean. After changing a saved type, run `stet accept`.
- site/ is the page, which starts in site/src/app.stet.

The page uses Stet's look, data table, tabs, dialogs, toasts, tooltips, uploads and zoomable. It leaves extra/data_table for the map of explanations, which is a picture with headings on two sides and nothing to sort or filter. It leaves the combobox too, since a list of 30 settings fits a plain select.

## Putting it online
Stet's pages are experimental, and `stet doc KNOWN.pages` lists their known bugs.

For a hosting service, run `stet release --verify --target x86_64-linux-gnu` and then `stet deploy docker`, which adds a Dockerfile and out/backup. Ship everything in out/, and give it these settings. `stet doc DEPLOY BACKUPS` has the rest.
- HOST=0.0.0.0 serves other machines, and PORT is 8080 by default. HOSTS lists the names that people call it by, separated by commas, such as notes.example.com or a router's nas.lan or nas.fritz.box. The server refuses any other, apart from an address or a local name such as localhost.
- STET_BEHIND_PROXY=https says that a proxy in front of it handles TLS. With no proxy, as on a local network, set it to `none`. Passwords and cookies then travel unencrypted.
- DATA is the folder that it saves in, which has to be on a disk that lasts. After the first start, set DATA_THERE=1, so that it won't start empty if that disk is missing. Back it up with `out/backup --from FOLDER --to NEW_FOLDER`, and never with cp.
- ADMIN_EMAIL and ADMIN_PASSWORD add an admin. The server starts without them, but nobody can get in. Use an address that's yours, since its mail can reset the password. If no admin can sign in, a new address adds another.
- SMTP is the mail relay's HOST:PORT, and SMTP_LOGIN is user:password@HOST if it needs a login. MAIL_FROM is the sender's address, and SITE_URL is where a mail's links lead.
