# Reviews

## 2027-01-09, at 02884bf
Two bugs were found, and neither breaks a proved rule.

The examples use the common lists. Lee is a lead. Bo has Chrome, iPad, French and Firefox, Mac, Arabic, and Cy has Safari, Mac, English. Ann has posted #1, and seen it on Safari, iPhone, French.

### Bugs
**1. A reply to steps that have changed isn't stopped if its author has had to sign in again.**
- Input: Bo presses Try it for #1 on Chrome, iPad, French, and reads the steps. With the dialog still open, his session ends, as it does 30 days after he signed in, or when he changes his password in another browser. Ann then edits the steps. Bo signs in on the form that has covered his page, is back at his dialog, and presses "I don't see the fault".
- Right answer: the reply is stopped once. NOTES.md says that if the steps change "while someone has its page or its reply dialog open, their next reply to it is stopped once". It is stopped if his session doesn't end.
- What it did: the dialog's steps changed with no notice, and the first press saved the reply. It ruled out Everywhere, iOS, French and iOS + French. The log doesn't mark it "Before the last edit", so everyone takes it for an answer to the new steps. This was seen in Chromium, from both "For you" and the fault's page, and the 30 days in a scene.
- The same happens with no sign-in, if the edit comes while another of his saves is waiting. Bo has replied on that setup, and has #1's page open. His connection drops, he withdraws his reply, Ann edits the steps, and the connection comes back. His next reply is saved at the first press, and isn't marked.

**2. Some invisible characters make a blank name, or a second copy of a name.**
- Input: under People, Lee invites someone called "Ann" followed by U+FFF9, and others called just U+FFFC and just U+2800. Under Lists, she adds the languages "French" followed by U+FFFC, "Everywhere" followed by U+FFFC, and just U+2800.
- Right answer: each is refused. NOTES.md says that names are compared whatever "any invisible marks", that a person's name "that shows nothing is refused", and that "Everywhere" is refused, compared in the same way. A soft hyphen in "Ann" is refused.
- What it did: it accepted them all. In Chromium, People shows a second Ann and two people with no name. Lists shows French twice, a language called Everywhere, and a blank one. U+202E followed by "nnA" is accepted too, and is drawn as "Ann". Only a lead or an admin can enter these.

### For the owner to decide
README.md or NOTES.md names each of these gaps. Each was tried, and could hurt a user.
- **An ask can vanish without a word.** Ann asks Bo to try Firefox, Mac, Arabic. Cy then doesn't see the fault on Safari, Mac, English, which is another setup, and Bo's ask goes. Neither he nor Ann is told. This is the open question in NOTES.md, and it takes just one "don't see it" on any setup when only Everywhere covers the one that was asked for.
- **A fault that needs three parts gets a wrong answer with no warning, if one part is a group.** Say that it needs Safari + iOS + French. It's seen on Safari, iPhone, French and Safari, iPad, French, and not on Chrome, iPad, French or Safari, Mac, French. The page says that it shows on just the setups that have "Safari + iOS". It doesn't add that it may need all three, since it has been seen on two setups.
- **So does a fault on Safari or Firefox.** Cy sees #1, and Bo doesn't on Chrome, iPad, French. The page says that it shows on just Safari. Bo's Firefox would disprove that, but it isn't suggested, and Ann is refused if she asks him.
- **A wrong reply from someone who has left stays for good.** If they didn't see #1 on Ann's setup, nothing fits, nobody is asked about it again, and an admin can't withdraw the reply.
- **A reply to old steps passes as a new one if its author left the page.** Bo reads #1, goes to "For you", and replies from there after an edit. It's neither stopped nor marked.
- **A screenshot keeps its metadata.** A location in Ann's PNG reached Cy as it was sent.

### What was tried, and held
- The built server took 1,440 random steps by four people, 12 at a time, and was killed six times. The number of explanations, the order of the suggestions, and the list and the map as Chromium drew them all matched a separate model. No ask was shown for a closed fault or a setup that doesn't divide, and the asks, suggestions and board were the same after each restart.
- A stranger's queries and screenshot, a tester's changes to what isn't theirs, an SVG named as a PNG, and a restart with a tester's address as ADMIN_EMAIL.
- Double clicks on Decline, Remove, Retire, Delete, Disable and Make lead. A reply dialog through a restart, a closing and reopening, and its screenshot viewer. Try it during 40 seconds offline, and notes of 500 and 501 characters.
- The Edit form through an ended session and a colleague's edit. A Post draft through a sign-out in another tab, and through someone else's sign-in.
- Full lists, 30 groups and 1,000 faults, with each screen drawn in about 2 seconds, and a box of 8,000 asks in about 6. With 210 retired settings as well there are 30,931 explanations, and Show all takes 8 seconds.
- A phone's width, long names and an Arabic name. The flaws are only in looks: a long address in a title makes the reply dialog scroll sideways, a long "Asked by" breaks "Bo" over two lines, and an Arabic name comes between "1" and "minute ago".

## 2027-01-09, second review, at 65a8718
This one looked where the first didn't, with the same people and lists. Two more bugs were found. Both are small, and neither breaks a proved rule. The first review's two haven't been fixed, since no code has changed.

### Bugs
**3. A reply to steps that have changed isn't stopped if its dialog is closed and opened again on "For you".**
- Input: on "For you", Bo presses Try it for #1 on Chrome, iPad, French, and reads the steps. While the dialog is open, Ann edits them. He presses Cancel, then Try it again, and then "I don't see the fault". He never leaves the page, and his session and connection are sound, so this is neither bug 1 nor the limit in README.md.
- Right answer: the reply is stopped once. NOTES.md says that if the steps change "while someone has its page or its reply dialog open, their next reply to it is stopped once". The same presses on the fault's own page are stopped.
- What it did: the dialog's steps changed with no notice, and the first press saved the reply. It ruled out Everywhere, iOS, French and iOS + French, and the log doesn't mark it "Before the last edit". This was seen in Chromium.
- The same happens if he presses Escape and then answers Ann's ask for his other setup. It also happens on the fault's own page if he reloads it after the edit has come.

**4. A Turkish name can be given out twice, by writing it in another case.**
- Input: under People, invite "Yıldız" and then "YILDIZ", or "İpek" and then "ipek".
- Right answer: the second is refused. NOTES.md says that people's names are compared as a list's are, "whatever the case". "STRAUSS" is refused after "Strauß".
- What it did: it accepted all four, so two people have each name. Only a lead or an admin can enter these.

### For the owner to decide
Each of these was tried, and could hurt a user. NOTES.md names the last three, and neither it nor README.md names the first four.
- **A disabled admin can come back through their own invitation.** Zed invites another address of his as an admin, and is then disabled. The link still works, and the new account disabled the admin who had disabled him. People does list the invitation, but doesn't say who sent it.
- **On plain http, a second Post tab takes the first one's text.** README.md offers plain http for a local network. Ann has half written a fault, and opens Post a fault in another tab. Her text moves there, and the first tab's form goes blank. If she cancels the second tab, or types another fault over it, the first is gone from both. On the server's own machine, each tab keeps its own.
- **A name that's on two lists makes the log seem to contradict the answer.** With a browser and a device both called Samsung, the page says that the fault shows on just Samsung, and its log says "Ruled out Samsung". The board gives the cause as "Samsung", and doesn't say which.
- **A lead isn't told when an invitation's mail is refused.** The relay refused one address, and the server gave up. The invitation was accepted and is listed like any other, and only the server's log says so.
- **A fault that nobody has seen can look solved, and the one person who could see it can't be asked.** The lists are Chrome and Safari, Mac and iPhone, and English. Ann doesn't see a customer's fault on three of the four setups. The page turns green with "Safari + iPhone", though it does add that nobody has seen it. Bo has that setup, and is told "No need to try this one". Ann is refused if she asks him.
- **Editing a group changes a closed fault's answer, and leaves no trace.** #1 comes down to iOS, and is closed as fixed. Lee adds Mac to iOS. The closed fault now says that nothing fits, and points to each of its four correct replies as one that may be mistaken.
- **Two people can have names that look the same.** "O'Neil" is accepted with a straight apostrophe and with a curly one, which a phone's keyboard may type by itself.

### What was tried, and held
- A reply after an edit was stopped when the tab had been hidden for a day, during an outage, after a refused note, when the edit was undone again, and when it came before the page's script.
- The Close dialog through a lost answer, an edit on top of a new sighting, and a colleague's closing. Holding Enter down neither got past a sighting nor declined more than one ask.
- Screenshots of 5,000,000 and 5,000,001 bytes, five at once, the same one twice, and an upload through a lost answer, 45 seconds offline, leaving the page and closing the fault.
- The board's sorting and search with 61 faults, HTML in a title and in steps, odd addresses, an Arabic browser in a far time zone, and forms that were typed in before their script had come.
- A setting that's retired under an open form, a lead or an admin who is demoted with People open, and someone who is disabled with a dialog open. Two admins demoted each other at once 200 times, and one was always left.
- A mail relay that's slow or down, with a kill meanwhile. A store that's cut short, one reached through a link, and a second server on the same data. The order of asks after a restart with the clock set back.
- Sixteen open pages with full lists, 30 groups and 1,000 faults. A new ask showed within half a second.
- The flaws that are only in use: with 40 steps on a phone, the reply dialog opens at its end, with the title and the setup out of sight. Escape drops its note without asking, and Back to the board loses its search.

Backups and a release build weren't tried.
