# Reviews

## 2027-01-09, of commit 2fb9536
I found one small bug, and nothing wrong in the counts, the pairing or the times that notices name.

### What I tried
This was on the built server, with Chromium and a stand-in mail relay, apart from the lost replies, which were scenes.
- 400 random saves by 40 pairs, with up to 21 trips, ties, midnight, Sunday into Monday and leeways from 0 to 120. Both partners' times and each notice's three parts matched a separate minute-by-minute model, and four kills lost nothing.
- Ten rounds of 66 acceptances at once among 12 neighbors. Nobody got two partners.
- A visitor and an unapproved resident on the office's routes and on another's pair.
- Inviting, accepting, Show and saving from a screen that had gone stale, and a save that was lost or late.
- Trips entered out of order, bad leeways, a name in Hindi with HTML in it, and the longest names on a phone.
- Mail that's deferred or refused among good mail, with a kill while it waits.

### Bug
**1. One plate is approved twice if it has no letters before its number.**
- Input: one resident registers "HR 26 0123" and another "HR 26 123". The secretary approves the first, and then the second.
- Right answer: the second approval is refused. NOTES.md says that the office can't approve a plate that another approved car has, "however it's spaced or padded with zeros". Otherwise one car can have two partners.
- What it did: it approved both. NOTES.md's own recipe for comparing plates gives that answer, so those two rules disagree here.

### For the owner to decide
Each of these follows NOTES.md or is left open by it, but could hurt a user. I saw each one, and the worst is first. Chetan parks inside, and drives 9:00 to 18:00 on weekdays. Esha drives 8:00 to 19:00.

1. **A neighbor can work out a commuter's times.** With four saves, I found that a neighbor leaves at 8:47 and returns at 18:23, and they got no notice. The page warns of this, but SPEC.md says that a timetable is visible only to its owner.
2. **A mail says "Gone" when a clash has only moved.** Esha returns at 17:00 on Monday, and Chetan has shown her the 6:00 pm clash. He changes his return to 18:30. Her mail ends "Gone: Mon 6:00 pm (returning).", with no word that a new clash is waiting for Show. Only her screen says so. This comes of NOTES.md's open question.
3. **The latest mail can say "Gone" of a clash that's back.** Esha changes Monday's return to 17:00, to 19:00 and to 17:00 again. The third notice is a repeat, so its mail is held for up to an hour, and Chetan may be blocked meanwhile.
4. **A save can show times with no press of Show.** A resident with one trip, on Monday, offers to park inside a neighbor who stays at home. They then replace that trip with Wednesday 23:00 to 3:00. The neighbor accepts, and once they have a bay, sees both new times. NOTES.md counts acceptance as the sender's agreement, but also says "Saving a timetable is never agreeing".
5. **A weekend away gives false clashes.** Saturday 9:00 to Sunday 20:00 has to be entered as two trips. Inside a car that stays at home, that counts as 4 moves, though there are 2.
6. **Nobody is told when another's save undoes their request.** The invitee's save made an invitation lapse, and a partner's save ended a request to change places. The one who had asked got no notice in either case, and may go on waiting.
7. **A notice is never mailed if the relay refuses it for good,** as with "552 5.2.2 mailbox full". Later notices arrive, and the screen has them all. README.md says that every notice is mailed in the end.
8. **A mistake in the day's sixth save can't be corrected** until the first is 24 hours old, so the counts stay wrong until then.
9. **Times outlast a withdrawn car.** After Esha withdrew hers, Chetan's screen still had the notices that name their clashes. The dialog tells her only that her timetable will be deleted.
10. **Lookalikes are left to the secretary.** The plates "DL 3C AB 1203" and "DL 3C AB 12O3" were both approved, and A1, A-1 and A01 were added as three bays.

## 2027-01-09, a second look, of commit 9d27517
The code is as it was for the review above, so its findings stand. I looked at what it left out: accounts, the office's screens, the forms, size and storage. I found one more small bug.

### What I tried
This was on the built server, with Chromium and a stand-in mail relay, apart from the relay's outages, which were scenes.
- Joining, inviting, resetting a password, demoting and disabling, with addresses that were taken, invited, in capitals or in Hindi. No secretary could change an admin, and old sessions and used links stopped working.
- A shared browser: Back after signing out, and another resident signing in over an ended session. Neither showed the first one's timetable.
- One timetable edited on two devices, with each answer to the conflict, and half-typed times. Nothing was overwritten without asking.
- An invitation that changed under an open dialog, a chosen bay that was given away meanwhile, and double clicks in the office.
- "Next clash" in a browser set to Los Angeles, and seven screens from 320 to 1280 pixels wide.
- 1,000 residents with 21 trips each, 999 invitations from one of them, 101 pairs and 200 bays. The suggestions took 17 ms, all 999 mails arrived, and the queue was in order.
- A second server on the same data, a missing data folder, and a journal cut short. Each was refused, or logged with a warning.
- Relay outages from 1 to 96 hours.

I couldn't try a backup, since `stet deploy docker` needs a tool that wasn't installed.

### Bug
**1. A resident whose account is disabled isn't told that they've lost their bay.**
- Input: Chetan and Dev share bay A1. Under Accounts, the office disables Chetan's account, and then enables it again, as after a mistake. Chetan signs in.
- Right answer: Chetan has a notice and a mail. NOTES.md says that a resident is told "on their first screen and by mail, when someone else changes their car's approval", their partnership or their bay, and it makes no exception for this. He has lost all three, and may go on parking in a bay that's given to another pair.
- What it did: it told only Dev. Chetan got no mail, while disabled or afterward, and his latest news still begins "The secretary has given you bay A1." His first screen does go back to the steps for a newcomer, one of which says that his car was taken off the register.

### For the owner to decide
Each of these follows NOTES.md or is left open by it, but could hurt a user. I saw each one, and the worst is first.

1. **The secretary can't tell an impostor's application from the real one.** A stranger joined as "Esha Rao" and registered her flat, phone and plate, and then she did too. The two rows were identical, since Cars shows no email address and Accounts shows no car. Approving the first let the stranger see the neighbors who were looking, and her own car then couldn't be approved.
2. **A disabled admin can come back.** An admin invited a second address as an admin, and was then disabled. The link still worked, and gave a new admin. The invitation is listed under Accounts, but without who sent it.
3. **A slow double click acts on the next row too.** With 0.6 seconds between the clicks, Approve approved two cars, "Give it" gave bays to two pairs, and Delete deleted two bays. None of them asks first. At 0.15 seconds, Approve and Delete acted once.
4. **Notices mix up neighbors who have the same name.** Two called Amit Sharma invited Asha, and the second notice counted as a repeat. The first then withdrew. Her mail ended "Amit Sharma has withdrawn their invitation.", though the other's was still open.
5. **The office can't delete a former resident's data.** After an account is disabled, the register keeps its phone number and plate, and its timetable stays saved. Only its owner can withdraw the car, and they can't sign in. Someone who has saved a timetable but no car has no button to delete it either.
6. **Nobody can change their name.** So the first admin, if they have a car, is "Admin" to the neighbors, as in "Admin has invited you to share a bay."
7. **A notice is never mailed if the relay is down for over three days.** "The secretary has given you bay A1." arrived after an outage of 71 hours, but not after one of 73. The first screen still had it. README.md says that every notice is mailed in the end.
8. **Two different plates can count as one.** "HR 11 234" was refused because "HR 01 1234" was approved. This is the reverse of the first review's bug, and also takes plates with no letters before their number.
