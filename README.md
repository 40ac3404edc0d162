# Can You Reproduce This

A bug board for a team of testers. Someone posts a fault, and colleagues reply that they do or don't see it on one of their setups: a browser, a device and a language. The app keeps every explanation that fits the replies, which is Everywhere, or one or two settings or groups of settings, as in "iOS + French". It shows the list shrinking, and asks each tester about the faults that their own setups would divide most evenly. A fault's poster or a lead can also ask a colleague to try it. NOTES.md has its rules.

## Starting it

    ADMIN_EMAIL=you@example.com ADMIN_PASSWORD=a-long-password stet run --watch

Open http://127.0.0.1:8081 and sign in as that admin. Fill in **Lists**, and invite leads and testers under **People**. Nobody can join by themselves, and `stet run` prints each invitation's link in place of mailing it. Any admin can demote or disable another.

`stet test` runs the tests, and `stet prove` checks the proofs. Running and testing need Node 22.15 or later. A few tests need Chromium, and `stet test --scripts` needs Python too.

## Limits
- A fault on either of two settings that have no group of their own can still end at a wrong explanation. One that shows on Safari or Firefox can stop at "Safari", until someone replies unasked. Nothing fits then, until a lead adds that group.
- No explanation has three parts. A fault that needs three ends at two of them. The page then says that it may need all three, but nobody is asked to try a setup that would settle it.
- "Before the last edit" goes by when a reply was saved. The app can't know which steps someone really followed. If they read the old ones, left the page, and came back to answer after an edit, their reply isn't marked, and it's only stopped if it's from the same tab. A browser that lets the page store nothing also forgets an edit at a reload.
- Disabling or demoting someone deletes their invitations, but not an account whose invitation was already accepted. Nor does it delete an invitation from before senders were recorded, which has no "Invited by" on People. Look through People when a lead or an admin leaves.
- A closing that was undone before the app kept reopenings is gone, and isn't on its fault's record.
- Two names can still look alike. Straight and curly apostrophes are different, so "O'Neil" and "O’Neil" can be two people. So are Turkish's dotted and dotless i, as in "Yıldız" and "YILDIZ", or "İpek" and "ipek". A blank Braille cell in place of a space looks like one, but counts as nothing. Blank names and second copies that were saved earlier stay until they're corrected.
- A fault that nobody has seen can come down to one explanation. Nobody can then be asked to try it, though anyone may reply unasked.
- A wrong reply from someone who has left stays for good, since only its author can withdraw it.
- Editing a group can change a closed fault's answer, and leaves no trace.
- A name that's on two lists, such as a browser and a device that are both called Samsung, is ambiguous in the log and on the board.
- A lead isn't told when an invitation's mail is refused. Only the server's log says so.
- On plain http, as on a local network, a second Post tab takes the first one's text.
- Screenshots are shown as they were sent, and keep their metadata. A photo of a screen can tell the team where it was taken.

## What's proved
The proofs cover what the server saves, and what it sends to someone who is signed in. They trust Stet's store and its sign-in, and say nothing of a call that panics or can't be written to disk. What a page then draws is only tested.

Below, "a lead" includes an admin, and a setup *divides* a fault if its remaining explanations disagree about whether it would show there.

What a page is sent:
- A fault's page gets every explanation that agrees with all its replies, once each, and no other. They're made from the lists and groups as they now stand, and include Everywhere and retired settings.
- Its log has each reply as it was saved, and how many explanations withdrawing it would bring back. Every explanation that doesn't fit is put down to a reply that disagrees with it.
- It gets every saved closing and reopening, with the right names, times, outcomes and notes.
- A setup is only suggested, on any page, for an open fault that it divides. The two counts beside it are how many explanations each answer would leave.
- "For you" suggests the open faults that one of the reader's setups divides, up to 20, each with the best of their setups. The most even come first, and ties are broken as NOTES.md says.
- An open fault's page lists the team's setups that divide it most evenly, up to four. With each it names everyone who has it and isn't recorded as having left. It marks one of the reader's own setups as tried just when they've replied on it.
- Beside each of those people it says who has asked them to try that setup. If nobody has, only the fault's poster and leads are offered Ask, and never for themselves.
- "For you" has each of the reader's asks whose setup still divides its fault, and no other, with the right asker, fault and setup. So an ask is hidden once anyone has answered for that setup, and a reply on another setup can hide it too.
- The board has just the open faults, or just the closed ones. It counts the explanations that remain, picks the right one when one is left, and says that nothing fits just when nothing does.

When one explanation of two parts remains, the note that it may need all three is chosen just when the fault has been seen, and some setting or group fits every sighting as a third part. It names those two parts and such a third. That the third is the narrowest is only tested.

What's accepted:
- A reply is accepted just when the fault is open, the setup is its author's, they haven't replied on it already, and it names the fault's latest title, steps and edit. Which edit a page names, and that it shows a warning, are only tested. The reply is saved as it was sent, and rules out just the explanations that disagree with it.
- A fault is saved as it was posted, along with any sighting. A setup is accepted just when it's new, its settings are listed and not retired, and its owner has fewer than 8.
- Its author can always withdraw a reply, and no other reply goes with it. That brings back just the explanations that it alone had ruled out.
- Closing a fault as "Not reproduced" is stopped, and changes nothing, if it has a sighting that the closer's page didn't list as known. Otherwise a closing is either refused or saved as it was sent.
- An ask is accepted just when the fault is open, the asker is its poster or a lead, the setup divides it, and the colleague is someone else who has that setup and isn't recorded as having left. It's saved in the asker's name, and asking again changes nothing.
- Whoever was asked can always decline, and no other ask goes with it. Closing a fault ends just its asks, and removing a setup just that person's asks for it. Replying or withdrawing changes no saved ask.
- Asking or declining changes only that ask, and so no reply, explanation or suggestion.
- Editing, closing, reopening or correcting a name leaves every fault with the same explanations, and every reply with the same author. A correction changes nobody else's name.
- Disabling or demoting someone removes each invitation that's recorded as theirs, with the name that it held, and no other. That its account and its link go too is only tested.
- Adding, changing or deleting a group alters no reply, setup, setting or other group, and brings in or removes only explanations that name that group. A new group is saved with just the settings that were sent.

What no call can do, including any that's added later:
- Withdraw someone else's reply, forge or edit a reply, or add one to a closed fault or for a setup that isn't the caller's.
- Give a fault a title or steps that show nothing. Which characters count as nothing is only tested.
- Delete a fault, post one in another's name, or change a fault or its screenshots without being its poster or a lead.
- Ask in another's name, or without being the fault's poster or a lead, or ask oneself or someone who's recorded as having left.
- Alter an ask, or end someone else's while its fault is open.
- Add or leave an ask about a closed fault, or for a setup that its colleague hasn't got.
- Alter or lose a closing or a reopening, or record one as someone else's or at another time.
- Record that someone has left while an invitation is still recorded as theirs.
- Give anyone a name that someone else has. Which spellings count as the same name is only tested.
- Change another's setups, or add a setup with a setting that's retired or isn't on the right list.
- Change the lists or their groups without being a lead, move a setting or a group to another list, or delete a setting that a setup or a reply uses.
- Leave a group with fewer than two settings, one that isn't on its list, its whole list, or the same settings as another, whether by changing a group or by deleting a setting.
- Go over 8 setups for a person, 30 settings that aren't retired or 10 groups in a list, or 4 screenshots on a fault. The rules take those numbers, and how they count, from the code, so those are only tested.

## What's checked at run time
The store refuses any change that breaks one of these, but it isn't proved that no call tries to.
- Only a lead sets someone else's name, or records that they've left. A saved name is only changed by an admin, or by a lead if it's a tester's.
- An invitation's recorded sender is whoever sent it, and that record stays until it's accepted or deleted.
- A new name shows something, and has no direction override.
- No setting or group is given a name that's on its list already, whatever the case, and nobody has two replies about one fault on one setup.
- No setting or group is given the name Everywhere, unless it has it already.

## What's only tested
- Everything that the page draws and sends, including the message that nothing fits, the one about all three parts, the map and the bars.
- That a tab remembers which edit it first showed, so that a reply after another is stopped just once. src/readings.tests tries that through outages, reloads, sign-ins and reopened dialogs.
- That the Close dialog lists as known just the replies that it opened with and the sightings that it has shown, and that the Post form keeps its text and its tick.
- That a person's asks each come once, oldest first, and that asking sends no mail. The order of their ids is proved, but not that an older ask has an earlier id.
- Which replies are marked "Before the last edit".
- How an explanation is named, on the board too.
- The order of the remaining explanations, of the log, of the closings and reopenings, and of the board, the log's running count, which reply is the first to rule an explanation out, the board's other figures, and the rest of a fault's page, such as its steps and which answer the reader gave.
- That a setup to add is found whenever none of the team's would help and some other would, and that it has no retired setting.
- That a valid closing or reopening is accepted, and that a valid edit, name, screenshot or change to the lists or their groups is accepted and saved as it was sent.
- That a setting's, a group's or a person's name is refused if it differs from another only in its spaces or in invisible marks, and a person's if only in case.
- Accounts and roles, the name of an admin who is added at start-up, that disabling someone records that they've left, and that each invitation's sender is recorded.
- That a visitor learns nothing, and that testers don't see email addresses. src/access.tests plays scenes twice, with different secrets, and compares what outsiders are sent. No table is private, since the whole team may read all of its work.
- Stale screens, people acting at once, lost replies and crashes.

src/days.tests compares the server with a plain model through random days of replies, withdrawals, edits, closings, asks and changes to the lists, groups, setups, people and names. src/races.tests holds overlapping calls to the same model. Each race runs in about 200 orders with `--thorough`. src/invitations.tests has a model and a race of its own, for invitations and changes of role. test/full_size.py runs the built server with full lists, 30 groups, 1,000 faults, 8,000 asks, a record of 1,000 entries and 300 invitations, which go when their sender is disabled. test/old_data.py, test/old_lists.py, test/old_names.py and test/old_invisibles.py start it on data that earlier builds saved.

## Finding your way
- share/explanations.stet, share/splits.stet and share/third_part.stet have the reasoning, as plain functions.
- src/ is the server. state.stet has the saved data and names its rules, rules.stet defines them, access.stet says who may do what, and promises.stet says what the claims mean in terms of saved rows. After changing a saved type, run `stet accept`.
- site/ is the page, which starts in site/src/app.stet.

The page uses Stet's look, data table, drafts, tabs, dialogs, toasts, tooltips, popovers, MultiSelect, uploads and zoomable. It leaves extra/data_table for the map of explanations, which is a picture with headings on two sides and nothing to sort or filter. It leaves it for the box of asks too, which is a list in a fixed order. It leaves the combobox for choosing a setup, since a list of 30 settings fits a plain select.

## Putting it online
Stet's pages are experimental, and `stet doc KNOWN.pages` lists their known bugs.

For a hosting service, run `stet release --verify --target x86_64-linux-gnu` and then `stet deploy docker`, which adds a Dockerfile and out/backup. Ship everything in out/, and give it these settings. `stet doc DEPLOY BACKUPS` has the rest.
- HOST=0.0.0.0 serves other machines, and PORT is 8080 by default. HOSTS lists the names that people call it by, separated by commas, such as notes.example.com or a router's nas.lan or nas.fritz.box. The server refuses any other, apart from an address or a local name such as localhost.
- STET_BEHIND_PROXY=https says that a proxy in front of it handles TLS. With no proxy, as on a local network, set it to `none`. Passwords and cookies then travel unencrypted.
- DATA is the folder that it saves in, which has to be on a disk that lasts. After the first start, set DATA_THERE=1, so that it won't start empty if that disk is missing. Back it up with `out/backup --from FOLDER --to NEW_FOLDER`, and never with cp.
- ADMIN_EMAIL and ADMIN_PASSWORD add an admin. The server starts without them, but nobody can get in. Use an address that's yours, since its mail can reset the password. If no admin can sign in, a new address adds another.
- SMTP is the mail relay's HOST:PORT, and SMTP_LOGIN is user:password@HOST if it needs a login. MAIL_FROM is the sender's address, and SITE_URL is where a mail's links lead.
