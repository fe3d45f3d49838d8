# Reviews

## 2027-01-09, of commit 2fb9536
I found one small bug, and nothing wrong in the counts, the pairing or the times that notices name.

### What I tried
This was on the built server, with Chromium and a stand-in mail relay, apart from the lost replies, which were scenes.
- 400 random saves by 40 pairs, with up to 21 trips, ties, midnight, Sunday into Monday and leeways from 0 to 120. Both partners' times and each notice's three parts matched a separate minute-by-minute model, and four kills lost nothing.
- Ten rounds of 66 acceptances at once among 12 neighbors. Nobody got two partners.
- A visitor and an unapproved resident on the office's routes and on another's pair.
- Inviting, accepting, Show and saving from a screen that had gone stale, and a save that was lost or late.
- Trips entered out of order, bad leeways, a name in Hindi with HTML in it, and the longest names on a phone.
- Mail that's deferred or refused among good mail, with a kill while it waits.

### Bug
**1. One plate is approved twice if it has no letters before its number.**
- Input: one resident registers "HR 26 0123" and another "HR 26 123". The secretary approves the first, and then the second.
- Right answer: the second approval is refused. NOTES.md says that the office can't approve a plate that another approved car has, "however it's spaced or padded with zeros". Otherwise one car can have two partners.
- What it did: it approved both. NOTES.md's own recipe for comparing plates gives that answer, so those two rules disagree here.

### For the owner to decide
Each of these follows NOTES.md or is left open by it, but could hurt a user. I saw each one, and the worst is first. Chetan parks inside, and drives 9:00 to 18:00 on weekdays. Esha drives 8:00 to 19:00.

1. **A neighbor can work out a commuter's times.** With four saves, I found that a neighbor leaves at 8:47 and returns at 18:23, and they got no notice. The page warns of this, but SPEC.md says that a timetable is visible only to its owner.
2. **A mail says "Gone" when a clash has only moved.** Esha returns at 17:00 on Monday, and Chetan has shown her the 6:00 pm clash. He changes his return to 18:30. Her mail ends "Gone: Mon 6:00 pm (returning).", with no word that a new clash is waiting for Show. Only her screen says so. This comes of NOTES.md's open question.
3. **The latest mail can say "Gone" of a clash that's back.** Esha changes Monday's return to 17:00, to 19:00 and to 17:00 again. The third notice is a repeat, so its mail is held for up to an hour, and Chetan may be blocked meanwhile.
4. **A save can show times with no press of Show.** A resident with one trip, on Monday, offers to park inside a neighbor who stays at home. They then replace that trip with Wednesday 23:00 to 3:00. The neighbor accepts, and once they have a bay, sees both new times. NOTES.md counts acceptance as the sender's agreement, but also says "Saving a timetable is never agreeing".
5. **A weekend away gives false clashes.** Saturday 9:00 to Sunday 20:00 has to be entered as two trips. Inside a car that stays at home, that counts as 4 moves, though there are 2.
6. **Nobody is told when another's save undoes their request.** The invitee's save made an invitation lapse, and a partner's save ended a request to change places. The one who had asked got no notice in either case, and may go on waiting.
7. **A notice is never mailed if the relay refuses it for good,** as with "552 5.2.2 mailbox full". Later notices arrive, and the screen has them all. README.md says that every notice is mailed in the end.
8. **A mistake in the day's sixth save can't be corrected** until the first is 24 hours old, so the counts stay wrong until then.
9. **Times outlast a withdrawn car.** After Esha withdrew hers, Chetan's screen still had the notices that name their clashes. The dialog tells her only that her timetable will be deleted.
10. **Lookalikes are left to the secretary.** The plates "DL 3C AB 1203" and "DL 3C AB 12O3" were both approved, and A1, A-1 and A01 were added as three bays.
