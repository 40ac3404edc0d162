# Notes

## Open questions
- **Does an explanation of two settings mean both together?** It's taken to: "Safari + French" says that the fault shows on every setup that has both, and on no other. "Safari or Firefox" isn't an explanation, and nor is one of three settings.
- **Should the last explanation be put to the test?** SPEC.md forbids asking for a setup on which all that remain agree, so nobody is asked once one is left. A fault that shows on Safari or Firefox can therefore stop at "Safari", and one that needs three settings at two of them, until someone replies unasked.
- **Is there one team?** It's taken that there is. Every lead edits the same three lists, and everyone sees every fault.
- **What about a wrong reply from someone who has left?** Only its author can withdraw a reply, so it stays. The way round is to close the fault and post it again, which starts it with no replies.
- **Should earlier replies count once the steps are edited, or a setting is renamed?** They do, and the log doesn't mark them. A lead who renames Safari to Edge makes every reply on Safari read as one on Edge.
- **Should people's names be unique, and can they be corrected?** Two people may have the same name, and replies show nothing else. So a lead could invite a second address of their own under a colleague's name. No name can be changed once its invitation is accepted, and every admin who comes from ADMIN_EMAIL is "Admin".
- **Should a screenshot's metadata be removed?** It isn't, so a photo of a screen can tell the team where it was taken.
- **Should a closing be kept on record?** Reopening erases its outcome and its note, even a lead's. A fault can also be closed as not reproduced with no warning of a sighting that has just come in.

## Rules that always hold
Who may do what:
- A visitor sees nothing but the sign-in form. People join only when they're invited.
- A tester sees every fault, reply, list and setup. They keep their own setups, post faults, reply, and edit, close or reopen the faults that they posted.
- A lead can also edit the lists, edit, close or reopen any fault, and invite or disable testers.
- An admin can also give out roles. Only leads and admins see email addresses.
- Nothing else is hidden from anyone on the team.

Explanations:
- Every explanation shown agrees with all current replies, and every one that agrees is shown.
- When no explanation fits, the page says so.
- Nobody is asked to try a setup on which all remaining explanations agree.
- A tester is asked first about the faults that one of their own setups divides most evenly.

Replies:
- Only its author can withdraw a reply. Not even an admin can, and a fault is never deleted, since its replies would go with it.
- Withdrawing a reply restores whatever it alone had ruled out, and nothing else.
- Nobody replies or posts in someone else's name, and a reply is never edited.
- A reply is about one of its author's own setups, and an open fault.
- Nobody has two replies about the same fault on the same setup.

Setups and lists:
- A setup is one browser, one device and one language from the lists, and only its owner can add or remove it.
- Only a lead or an admin changes the lists.
- A setting that a setup or a reply uses is never deleted, and no setting moves to another list.

## Other rules that a user would notice
- A poster may say which of their setups they saw the fault on, and that's its first reply. Until someone has seen it, every setting and every pair from two lists is a possible explanation.
- An explanation that's been ruled out is only named as ruled out, with the reply that did it.
- Evenness is the smaller part's share, so 1 to 1 beats 6 to 17. Ties go to the fault that would lose more explanations, and then to the older one. A tester's page shows the first 20.
- Nobody is asked about a closed fault, or one with fewer than two explanations left. Someone who has been disabled isn't named as able to help.
- A fault's page lists up to 4 of the team's setups, the most telling first. If none of theirs would help, it offers one that somebody could add, whenever the settings that aren't retired make such a setup.
- Anyone may reply on a setup that they weren't asked to try. To change an answer, they withdraw it and reply again. They can withdraw from a closed fault too.
- If a fault's title or steps change while someone has its page or its reply dialog open, their next reply to it is stopped once, so that they can read the change. Earlier replies still count.
- A person has up to 8 setups. Removing one keeps its replies.
- A list has up to 30 settings that aren't retired, and takes no name that it has already, whatever the case, the spaces between its words or any invisible marks.
- A retired setting can't go in a new setup, but stays in existing setups, replies and explanations. A renamed one has its new name everywhere.
- Adding a setting gives more explanations to the faults that nobody has seen yet, and deleting one takes those away.
- A fault has up to 4 screenshots of 5 MB each, which its poster or a lead adds and removes. They're shown as they were sent.
