# Can You Reproduce This

This is a bug board for a team of testers. It finds out which browser, device or language a fault depends on, and asks the people whose answer would reveal the most.

Each tester lists their *setups*, each of which is one browser, one device and one language from the lead's lists. Someone posts a fault, and colleagues reply that they do or don't see it on a setup of theirs. The app keeps every *explanation* that fits those replies, and shows the list shrinking.

An explanation is either Everywhere, which means every setup, or has one part, or two from different lists. A part is a setting, such as French, or a group, such as iOS, which means any one of its settings. So "iOS + French" says that the fault shows on every setup that has French and an iPad or an iPhone, and on no other.

A setup *divides* a fault if the remaining explanations disagree about whether it would show there. Each tester's page *suggests* the faults that their own setups divide most evenly. A fault's poster or a lead can also *ask* a colleague to try it. NOTES.md has the rest of the rules.

## Narrowing down a fault
Start the server from this folder. It needs Node 22.15 or later, and saves its data in the folder data.

    ADMIN_EMAIL=you@example.com ADMIN_PASSWORD=a-long-password stet run

1. Once it has been built and says that it is ready, open http://127.0.0.1:8080, and sign in with that address and password.
2. Under **Lists**, press **Start with common settings**.
3. Under **My setups**, choose Safari, iPhone and French, and press **Add setup**.
4. Under **Faults**, press **Post a fault**. Give it a title and some steps, tick your setup to say that you saw it there, and press **Post**. Its page says "10 explanations remain", and "80 of 90 have been ruled out."
5. Under **People**, invite Bo at bo@example.com. Nobody can join without an invitation. On your own machine no mail is sent, and the server prints the link instead.
6. Open that link in a private window, choose a password, and sign in as Bo. Under **My setups**, add Chrome, iPad and English, and then Firefox, Mac and Arabic.
7. Bo's **For you** page now suggests #1 on Chrome, iPad, English, with "2 left if seen" and "8 if not". Press **Try it**, and then **I see the fault**. The page says "Your reply ruled out 8 explanations, leaving 2." They are Everywhere and iOS.
8. It next suggests Firefox, Mac, Arabic, with "1 left if seen" and "1 if not". Press **Try it**, and then **I don't see the fault**.
9. Back in your own window, open #1 under **Faults**. It says "1 explanation remains", and "89 of 90 have been ruled out." That explanation is iOS.

## Limits
An answer can be wrong, or can change:
- A fault on either of two settings that have no group of their own can end at a wrong explanation. One that shows on Safari or Firefox can stop at "Safari", until someone replies unasked. Nothing fits then, until a lead adds that group.
- No explanation has three parts, so a fault that needs three ends at two of them. The page then says that it may need all three, but nobody is asked to try a setup that would settle it.
- A fault that nobody has seen can come down to one explanation, and nobody can then be asked to try it.
- A wrong reply from someone who has left stays for good, since only its author can withdraw it.
- Editing a group can change a closed fault's answer.
- The app can't know which steps someone really followed. If they read the old ones, left the page, and came back to answer after an edit, their reply isn't marked "Before the last edit", and it's only stopped if it's from the same tab. A browser that lets the page store nothing also forgets an edit at a reload.

Names can mislead:
- A name that's on two lists, such as a browser and a device that are both called Samsung, is ambiguous in the log and on the board.
- Two names can look alike. Latin and Cyrillic letters differ, and so do straight and curly apostrophes, so "O'Neil" and "O’Neil" can be two people. So can "Yıldız" and "YILDIZ", or "İpek" and "ipek". A blank Braille cell in place of a space looks like one, but counts as nothing. Blank names and second copies that were saved earlier stay until they're corrected.

Whoever runs it should also know these:
- A lead isn't told when an invitation's mail is refused. Only the server's log says so.
- Any admin can demote or disable another. Disabling or demoting someone deletes their invitations, but not one that has been accepted, or one from before senders were recorded, which has no "Invited by". So look through People when a lead or an admin leaves.
- On plain http, as on a local network, a second Post tab takes the first one's text.
- Screenshots are shown as they were sent, and keep their metadata. A photo of a screen can tell the team where it was taken.
- A closing that was undone before the app kept reopenings isn't on its fault's record.

## What's proved
`stet prove` checks the proofs. They cover what the server saves, and what it sends to someone who is signed in, but not what the page then draws. They trust Stet's store and its sign-in, and say nothing of a call that panics or can't be written to disk. Below, "a lead" includes an admin.

SPEC.md makes three promises.
1. **Every explanation shown agrees with all current replies.** A fault's page is sent every explanation that does, by the lists and groups as they now stand, and no other. The board is told that nothing fits just when nothing does. That the page then says so is only tested.
2. **Nobody is asked to try a setup on which all remaining explanations agree.** That's proved of the suggestions, of the setups that a fault's page proposes, and of colleagues' asks, both when they're made and when they're shown.
3. **Only its author can withdraw a reply, which restores whatever it alone had ruled out.** They can always withdraw it, no other reply goes with it, and nothing else comes back.

These are proved too:
- A tester is sent the open faults that their setups divide, up to 20, with the most even first, each with their best setup and its true counts. An open fault's page is sent the team's most telling setups, up to four, and everyone who has them and isn't recorded as having left.
- A fault's page is sent every reply, closing and reopening as it was saved. A person is sent just those of their asks whose setup still divides its fault.
- A valid reply, setup or ask is accepted, and no other. A reply has to name the fault's latest title, steps and edit, and rules out just the explanations that disagree with it.
- A fault isn't closed as "Not reproduced" over a sighting that the closer's page didn't list as known.
- When one explanation of two parts remains, the note that it may need all three is chosen just when the fault has been seen, and some setting or group fits every sighting as a third part.
- Editing, closing, reopening, asking, declining or correcting a person's name changes no fault's explanations. Changing a group brings in or removes only explanations that name it.
- Disabling or demoting someone removes just the invitations that are recorded as theirs.
- No call, even one that's added later, can post, reply, ask, close or reopen in another's name, change another's setups, delete a fault, or alter a reply, a closing or a reopening. None can change the lists without being a lead, change a fault without being its poster or a lead, or give a person someone else's name.

src/state.stet lists every rule about saved data, each as a sentence. Those with `proved require` are proved of every call. The store checks the others on every change, and refuses one that breaks them, but it isn't proved that no call tries to. Among those are who may correct a name, and that nothing else on its list has a group's name.

## What's only tested
`stet test` runs the tests. A few need Chromium, and `stet test --scripts` needs Python too.
- Everything that the page draws and sends is only tested. That includes a tab's memory of which edit it first showed, and which sightings the Close dialog lists as known.
- Only tests show which spellings count as the same name, and which characters show nothing.
- Accounts, roles and mail are only tested. So is that a deleted invitation's link stops working, that a visitor learns nothing, and that testers don't see email addresses.
- Only tests check the order of the explanations, the log and the board, and which replies are marked "Before the last edit". They also check that a setup to add is found whenever one would help, and that the note's third part is the narrowest.
- That a valid edit, closing, name, screenshot or change to the lists is accepted is only tested. The limits on setups, settings, groups and screenshots are proved to hold, but those proofs take their numbers from the code.
- Stale screens, people acting at once, lost replies and crashes are only tested.

src/days.tests and src/races.tests compare the server with a plain model, through random days and overlapping calls. src/example.tests follows the nine steps above. The scripts in test/ run the built server with full lists and 1,000 faults, and on data that earlier builds saved.

## Finding your way
- share/explanations.stet, share/splits.stet and share/third_part.stet have the reasoning, as plain functions.
- src/ is the server. state.stet has the saved data and lists its rules, rules.stet defines them, access.stet says who may do what, names.stet says which names are refused, and promises.stet says what the claims mean in terms of saved rows.
- site/ is the page, which starts in site/src/app.stet.
- AGENTS.md says how to make a change, and where its tests go.

The page uses Stet's look, data table, drafts, tabs, dialogs, toasts, tooltips, popovers, MultiSelect, uploads and zoomable. It leaves extra/data_table for the map of explanations, which is a picture with headings on two sides and nothing to sort or filter. It leaves it for the box of asks too, which is a list in a fixed order. It leaves the combobox for choosing a setup, since a list of 30 settings fits a plain select.

## Putting it online
Stet's pages are experimental, and `stet doc KNOWN.pages` lists their known bugs.

For a hosting service, run `stet release --verify --target x86_64-linux-gnu` and then `stet deploy docker`, which adds a Dockerfile and out/backup. Ship everything in out/, and give it these settings. `stet doc DEPLOY BACKUPS` has the rest.
- HOST=0.0.0.0 serves other machines, and PORT is 8080 by default. HOSTS lists the names that people call it by, separated by commas, such as notes.example.com or a router's nas.lan or nas.fritz.box. The server refuses any other, apart from an address or a local name such as localhost.
- STET_BEHIND_PROXY=https says that a proxy in front of it handles TLS. With no proxy, as on a local network, set it to `none`. Passwords and cookies then travel unencrypted.
- DATA is the folder that it saves in, which has to be on a disk that lasts. After the first start, set DATA_THERE=1, so that it won't start empty if that disk is missing. Back it up with `out/backup --from FOLDER --to NEW_FOLDER`, and never with cp.
- ADMIN_EMAIL and ADMIN_PASSWORD add an admin. The server starts without them, but nobody can get in. Use an address that's yours, since its mail can reset the password. If no admin can sign in, a new address adds another.
- SMTP is the mail relay's HOST:PORT, and SMTP_LOGIN is user:password@HOST if it needs a login. MAIL_FROM is the sender's address, and SITE_URL is where a mail's links lead.
