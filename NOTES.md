# Notes

## Open questions
None.

## Rules that always hold
Who may do what:
- A visitor sees nothing but the sign-in form. People join only by invitation, and never by one whose recorded sender has since been disabled or demoted.
- A tester sees every fault, reply, list, group and setup. They keep their own setups, post faults, reply, and edit, close or reopen the faults that they posted.
- A lead can also edit, close or reopen any fault, invite or disable testers, and correct a tester's name. Only leads and admins change the lists and their groups, or see email addresses.
- An admin can also give out roles, and correct anyone's name, including their own. Nobody else can correct one.
- Nobody posts, replies, asks, closes or reopens in someone else's name.

Explanations:
- Every explanation shown agrees with all current replies, by the groups as they now stand, and every one that agrees is shown. When none fits, the page says so.
- Nobody is asked to try a setup on which all remaining explanations agree, whether by the app or by a colleague.
- A tester's suggestions begin with the faults that one of their own setups divides most evenly.
- Editing, closing, reopening or correcting a name never changes which explanations remain, or who may withdraw a reply.

Replies:
- A reply is about an open fault and one of its author's own setups, and is never edited. Nobody has two about the same fault on the same setup.
- Only its author can withdraw a reply, which restores whatever it alone had ruled out, and nothing else. Not even an admin can, and a fault is never deleted, since its replies would go with it.
- If a fault's title or steps change while someone has its page or reply dialog open, their next reply to it from that tab is stopped once.

Asks:
- Only a fault's poster, a lead or an admin asks a colleague to try it, and only the person who was asked can decline. Neither changes any reply or explanation, or anyone's suggestions or their order.

The record:
- No closing or reopening is ever altered or lost.
- Nobody can be given a name that somebody else has, even when two leads act at once.

Setups and lists:
- A setup is one browser, one device and one language from the lists, never a group, and only its owner can add or remove it.
- A setting that a setup, a reply or a group uses is never deleted, and no setting or group moves to another list.
- No group ever has fewer than two settings, a setting of another list, its whole list, or the same settings as another, even when two leads act at once. Retired settings count.
- Adding, changing or deleting a group alters no reply or setup, and brings in or removes only explanations that name that group.

## Other rules that a user would notice
Explanations:
- The remaining list has Everywhere first, then those of one part, then those of two. Once someone has seen the fault, it's shown in full. An explanation that's been ruled out is only named as ruled out, with the reply that did it.
- When nothing fits, the page also says that a group may be missing.
- When one explanation of two parts remains, and every sighting has the same setting of the third list, or one from the same group, the page adds "It has only been seen on Safari, iOS, French, so it may need all three." The third is that setting, or else the smallest such group, counting its retired settings, and the oldest if they tie. With no sighting, there's no such note.
- On a fault's page a group looks different from a setting, and its settings can be read there, on a phone too.

Suggestions:
- Evenness is the smaller part's share, so 1 to 1 beats 6 to 17. Ties go to the fault that would lose more explanations, and then to the older one. A tester's page shows the first 20, and never a closed fault.
- An open fault's page lists up to 4 of the team's setups, the most telling first, and leaves out anyone who has been disabled. If none of theirs would help, it offers one that somebody could add, whenever the settings that aren't retired make such a setup.

Asks:
- Whoever may ask has an Ask button for each colleague who's named on the fault's page. Once that person has been asked to try that setup, everyone sees "Asked by Ann" in its place, and asking again changes nothing. It's refused, with the reason, to ask yourself, someone who has left or hasn't got that setup, or about a closed fault.
- No mail is sent. A person's asks are in a box above their suggestions, oldest first, each with Try it and Decline. With no asks, there's no box.
- An ask is hidden while all the explanations agree about its setup, as they do after any reply on it, and comes back in its old place when they disagree again. Otherwise it waits, even if its setup isn't among the fault's four, its asker leaves or is no longer a lead, or its colleague is disabled and enabled again.
- Declining an ask, removing its setup or closing its fault ends it for good, even one that's hidden. They can then be asked afresh, and Decline on a page that still shows the old ask doesn't end the new one.

Posting and replying:
- A poster may say which of their setups they saw the fault on, and that's its first reply.
- The Post form keeps its text and its tick on the device until it's posted, canceled or discarded, or its writer signs out. If the ticked setup is removed, the tick goes back to "Not on a setup of mine".
- A fault has up to 4 screenshots of 5 MB each, which its poster or a lead adds and removes.
- Anyone may reply on a setup that they weren't asked to try. To change an answer, they withdraw it and reply again. They can withdraw from a closed fault too.

Edits:
- A tab remembers which title and steps it first showed someone, through a reload, a sign-out or an ended session, and once they've left that page. Any later edit stops their next reply to that fault, on any setup, even if it has been undone. The dialog shows the new steps and keeps their note, and pressing again saves the reply. An edit that they made in that tab stops nothing, but doesn't excuse them from a colleague's earlier one.
- The log marks each reply that came before the latest change to the title or steps with "Before the last edit". It still counts.

Closing:
- Closing as "Not reproduced" is stopped once for each current sighting that's new since the Close dialog opened, even one that comes between two presses. The dialog names it and keeps the note, and pressing again closes the fault.
- A fault's page lists every closing and reopening, oldest first, with who and when, and each closing's outcome and note.

Names:
- Two names are the same if they differ only in case, in the spaces between their words, or in characters that draw nothing. Those include control characters, U+2800 and U+FFF9 to U+FFFC, but a tab or a line break counts as a space.
- A new name is refused if it shows nothing, has a direction override (U+202D or U+202E), or is taken. A person's is taken if anyone else has it, even someone who is invited or disabled. A setting's or a group's is taken if another on its list has it, or if it's "Everywhere". A new title or steps are refused if they show nothing.
- What's already saved may be kept, even if it would now be refused. So such a setting can be retired, such a group's settings changed, such an invitation sent again, and a fault's steps edited while its title stays blank. One that's called Everywhere can be respelled too, but can't go back once it's renamed.
- A corrected name of a person or a setting shows everywhere, old replies included, and what a person wrote stays theirs.
- An admin who is added at start-up is "Admin", or else the first free one of "Admin 2", "Admin 3" and so on.

Invitations:
- An invitation is that of whoever sent it last, and People says "Invited by Zed" until it's accepted. Deleting it frees its name and ends its link, even one from "Forgot your password?".
- Disabling or demoting someone deletes each invitation of theirs that hasn't been accepted, even one that their new role could send. Enabling or promoting them again doesn't bring it back.

Setups and lists:
- A person has up to 8 setups. Removing one keeps its replies.
- A list has up to 30 settings that aren't retired, and up to 10 groups. The common lists come with the groups Chromium (Chrome, Edge) and iOS (iPad, iPhone).
- A retired setting can't go in a new setup, but stays in existing setups, replies and explanations, and may be in a group.
- A setting may be in several groups. One that's in a group, or is the only one of its list that a group leaves out, can be renamed or retired, but not deleted. Lists offers Retire for it, and says why.
- A change to the lists or their groups applies at once to every fault, open or closed, and the log reads as if they had always been so. So adding a setting gives more explanations to the faults that nobody has seen yet, and deleting one takes those away.
