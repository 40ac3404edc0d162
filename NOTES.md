# Notes

## Open questions
None.

## Rules that always hold
Who may do what:
- A visitor sees nothing but the sign-in form. People join only when they're invited.
- Nobody gets in by an invitation whose recorded sender has since been disabled or demoted.
- A tester sees every fault, reply, list, group and setup. They keep their own setups, post faults, reply, and edit, close or reopen the faults that they posted.
- A lead can also edit the lists and their groups, edit, close or reopen any fault, invite or disable testers, and correct a tester's name.
- An admin can also give out roles, and correct anyone's name, including their own. Nobody else can correct one. Only leads and admins see email addresses.
- There's one team, and nothing else is hidden from anyone on it.

Explanations:
- Every explanation shown agrees with all current replies, by the groups as they now stand, and every one that agrees is shown.
- When no explanation fits, the page says so.
- Nobody is asked to try a setup on which all remaining explanations agree, whether by the app or by a colleague.
- In their suggestions, a tester is asked first about the faults that one of their own setups divides most evenly.

Asks:
- Only a fault's poster, a lead or an admin asks a colleague to try it, and only in their own name. Only the person who was asked can decline.
- Asking or declining changes no reply, no explanation, and nobody's suggestions or their order.

Replies:
- Only its author can withdraw a reply. Not even an admin can, and a fault is never deleted, since its replies would go with it.
- Withdrawing a reply restores whatever it alone had ruled out, and nothing else.
- Nobody replies or posts in someone else's name, and a reply is never edited.
- A reply is about one of its author's own setups, and an open fault.
- If a fault's title or steps change while someone has its page or reply dialog open, their next reply to it from that tab is stopped once.
- Nobody has two replies about the same fault on the same setup.

The record:
- No closing or reopening is ever altered or lost, or recorded as somebody else's.
- Nobody can be given a name that somebody else has, even when two leads act at once.
- Editing, closing, reopening or correcting a name never changes which explanations remain, or who may withdraw a reply.

Setups and lists:
- A setup is one browser, one device and one language from the lists, never a group, and only its owner can add or remove it.
- Only a lead or an admin changes the lists or their groups.
- A setting that a setup, a reply or a group uses is never deleted, and no setting or group moves to another list.
- No group ever has fewer than two settings, a setting of another list, its whole list, or the same settings as another, even when two leads act at once. Retired settings count.
- Adding, changing or deleting a group alters no reply or setup, and brings in or removes only explanations that name that group.

## Other rules that a user would notice
- "Everywhere" is an explanation of every fault. It says that the fault shows on every setup, so any "don't see it" rules it out.
- Any other explanation has one part, or two from different lists. A part is a setting, or a group, which means any one of its settings. Two parts mean both together: "iOS + French" says that the fault shows on every setup that has French and an iPad or an iPhone, and on no other.
- The remaining list has Everywhere first, then those of one part, then those of two. Once someone has seen the fault, it's shown in full.
- When nothing fits, the page also says that a group may be missing.
- Nobody is asked to confirm the last explanation. When one remains, it has two parts, and every sighting has the same setting of the third list, or one from the same group, the page adds "It has only been seen on Safari, iOS, French, so it may need all three." That names the two parts and that setting, or else the smallest such group, the oldest if they tie, in the order browser, device, language. Retired settings count toward a group's size. With no sighting, there's no such note.
- A reply from someone who has left stays, and counts.
- The Post form keeps its text and its tick on the device until it's posted, canceled or discarded, or its writer signs out. If the ticked setup is removed, the tick goes back to "Not on a setup of mine".
- A poster may say which of their setups they saw the fault on, and that's its first reply. Until someone replies, every explanation that the lists allow is possible.
- An explanation that's been ruled out is only named as ruled out, with the reply that did it.
- Evenness is the smaller part's share, so 1 to 1 beats 6 to 17. Ties go to the fault that would lose more explanations, and then to the older one. A tester's page shows the first 20.
- Nobody is asked about a closed fault, or one with fewer than two explanations left. Someone who has been disabled isn't named as able to help.
- A fault's page lists up to 4 of the team's setups, the most telling first. If none of theirs would help, it offers one that somebody could add, whenever the settings that aren't retired make such a setup.
- Whoever may ask has an Ask button for each colleague who's named there. Once that person has been asked to try that setup, everyone sees "Asked by Ann" in its place, and asking again changes nothing. No mail is sent.
- It's refused, with the reason, to ask yourself, someone who has left or hasn't got that setup, about a closed fault, or for a setup on which all remaining explanations agree.
- A person's asks are in a box above their suggestions, oldest first, with who asked, the fault, the setup, Try it and Decline. With no asks, there's no box.
- An ask waits until they reply on that setup, even if it isn't among the fault's four. It's also hidden while other replies or a change to the lists leave all the explanations agreeing about that setup. It comes back in its old place when they disagree again, as after a withdrawal.
- Declining an ask, removing its setup or closing its fault ends it for good, even one that's answered or hidden. They can then be asked afresh, and Decline on a page that still shows the old ask doesn't end the new one.
- An ask stays if its asker leaves or is no longer a lead. Someone who is disabled and enabled again still has their asks.
- Anyone may reply on a setup that they weren't asked to try. To change an answer, they withdraw it and reply again. They can withdraw from a closed fault too.
- A tab remembers which title and steps it first showed someone, through a reload, a sign-out or an ended session, and even once they've left that page. Any later edit stops their next reply to that fault from that tab, on any setup, even if it has been undone. The dialog shows the new steps and keeps their note, and pressing again saves the reply.
- Someone's own edit doesn't stop a reply from the tab that they made it in, but doesn't excuse them from a colleague's earlier one.
- The log marks each reply that came before the latest change to the title or steps with "Before the last edit". It still counts.
- Closing as "Not reproduced" is stopped once for each current sighting that's new since the Close dialog opened, even one that comes between two presses. The dialog names it and keeps the note, and pressing again closes the fault. No other outcome or reply stops a closing.
- A fault's page lists every closing and reopening, oldest first, with who and when, and each closing's outcome and note.
- People's names are compared as a list's are, and one that shows nothing is refused. Someone who is invited or disabled holds their name too, and deleting an invitation frees it. Names that already clash stay until they're corrected, and such an invitation can still be sent again.
- An invitation is that of whoever sent it last, and People says "Invited by Zed" until it's accepted. "Forgot your password?" doesn't change its sender, and nor does a change to the invited person's name or role.
- Disabling or demoting someone deletes each invitation of theirs that hasn't been accepted, as Delete does, even one that their new role could send. Enabling or promoting them again doesn't bring it back.
- A corrected name shows everywhere, and what that person wrote stays theirs.
- An admin who is added at start-up is "Admin", or else the first free one of "Admin 2", "Admin 3" and so on.
- Characters that draw nothing don't count when names are compared, or when a name, a title or steps are checked for being blank. They include control characters, U+2800 and U+FFF9 to U+FFFC, but a tab or a line break counts as a space. They're still saved as they were typed.
- A new name of a person, a setting or a group is refused if it has a direction override, U+202D or U+202E.
- A saved name, title or steps that would now be refused can be kept, or corrected. So such a setting can be retired, such a group's settings changed, and a fault's steps edited while its title stays blank.
- A person has up to 8 setups. Removing one keeps its replies.
- A list has up to 30 settings that aren't retired, and up to 10 groups. It takes no name that one of its settings or groups has already, whatever the case, the spaces between its words or any invisible marks. Letters that only look alike, such as a Latin and a Cyrillic A, are different.
- "Everywhere" is refused as the new name of a setting or a group, compared in the same way. One that's already saved with that name can keep it, and can be edited, but can't go back to it once it's renamed.
- A setting may be in several groups. One that's in a group, or is the only one of its list that a group leaves out, can be renamed or retired, but not deleted. Lists offers Retire for it, and says why.
- A change to the groups applies at once to every fault, open or closed, and the log reads as if they had always been so.
- On a fault's page a group looks different from a setting, and its settings can be read there, on a phone too.
- The common lists come with the groups Chromium (Chrome, Edge) and iOS (iPad, iPhone). Lists that were saved earlier get none.
- A retired setting can't go in a new setup, but stays in existing setups, replies and explanations, and may be in a group. A renamed one has its new name everywhere, old replies included, since renaming is for correcting a name.
- Adding a setting gives more explanations to the faults that nobody has seen yet, and deleting one takes those away.
- A fault has up to 4 screenshots of 5 MB each, which its poster or a lead adds and removes.
