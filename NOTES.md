# Notes

[README.md](README.md) explains the terms that are used here, and lists the known limits.

## Rules that must always hold

### Who may see and do what
- **A visitor** can join and sign in, and sees nothing else.
- **A resident** registers one car and keeps its timetable. Until the secretary approves the car, they see no neighbor, and no neighbor sees them.
- **A resident who is looking** sees the name, the flat, and the car's model and color of each neighbor who is looking too, and how many moves and close calls a week they'd have together. They can invite, accept, decline and withdraw. Nobody else sees suggestions.
- **Partners** also see each other's number plate and phone number. Both see the same counts, and either can end the partnership.
- **The secretary** sees every car's details and keeps the list of bays. The office shows no timetable, count, clash or close call. A secretary can have a car too, like any resident.
- **An admin** can do all that the secretary can, and appoints secretaries.
- When an admin is disabled or demoted, every unused invitation as a secretary or an admin becomes one as a resident, whoever sent it. Its link still works, and only an admin's giving the role again restores it. Changing an admin who is only invited, or disabling one who is disabled already, affects no other invitation.

### Timetables, clashes and close calls
- My full timetable, which includes my leeway, is shown only to me, and only I can change it.
- Nobody changes their timetable or its leeway more than 6 times in 24 hours, even by withdrawing their car.
- A clash is counted whenever the inner car leaves or returns while the outer one is parked, and at no other time, whatever the leeway. Moving in the same minute isn't a clash, since both drivers are there and can go in the right order.
- Any other departure or return of the inner car falls within one of the outer car's trips. It's safe if at its earliest it's no earlier than that trip's latest departure, and at its latest it's no later than that trip's earliest return. Otherwise it's one close call, at its usual time.
- While we both keep within our leeway, the outer car never has to be moved for a departure or return that wasn't counted as a clash or a close call.
- Calmer means fewer moves, and with equal moves, fewer close calls. Both positions are tried, and the calmest partners are suggested first.

### Agreed times
- Partners see no times until they have a bay. Then the inner one sees every clash and close call. The outer one sees just those that are agreed times, and the number of the rest, which may wait forever. So an agreed time stays shown when it turns from one kind into the other, disappears when it has gone, and shows again if it comes back before the next agreement.
- The agreed times are the clashes and close calls that there were when the inner partner last agreed, by entering the partnership, changing places or pressing Show. For an invitation's sender, that's when it's accepted. Nobody else can agree for them, and saving a timetable is never agreeing.

### Partners and bays
- Each car has one partner at most, even when two invitations are accepted together.
- Nobody becomes my partner unless one of us invited the other, and the other accepted.
- Nobody sends an invitation in my name, and a stranger can't end one while we're both looking.
- A partnership never begins with more moves, or more moves and close calls together, than the invitation's sender saw. An invitation has lapsed while a changed timetable makes them more, and is open again if they go back down.
- Inviting, accepting, and asking or agreeing to change places succeed only if the moves and close calls that the person was shown are still true.
- We change places only if we both agree, and only with the timetables that we had when one of us asked. So the request ends when either timetable changes.
- Only approved cars that have timetables have partners or invitations.
- Only the secretary gives out bays, a pair's bay exists, and no bay is given to two pairs.

### Cars
- Only the secretary approves a car, and only its owner or the secretary takes it off the register.
- An approved car is listed for the office as changed while its plate or flat differs from what the office last approved or confirmed. Only the office can confirm it, and only with the details that it saw. Flats are compared just as they're typed.
- The office can't approve a plate that another approved car has, and no approved car can change to one. A changed car holds only its new plate, so it can't go back if another car is approved with the old one meanwhile. Plates are shown as typed, and are compared ignoring case:
  - Two that are two letters and then only digits are one if their letters, districts and numbers are the same, ignoring leading zeros. The district is the first two digits, or just the first if a space or hyphen follows that one, and the rest is the number.
  - Any others are compared without their spaces and hyphens, and then without the zeros at the start of each run of digits.

### Notices
- A resident is told whenever someone else takes their car off the register.
- The notice of a partner's save names or counts only times that the save changed, and that its reader's own screen showed just before the save or just after it. Each is under the right heading. If that leaves none, as it does until there's a bay, the notice is still sent, with just its first sentence.

### Clicks
- A double click changes one row at most. A click on a button in any list or table is ignored, with no message, if that button is where another was clicked less than a second before. An ignored click starts the second again. Keys, and clicks on another spot, are never ignored for this.

## Other rules

### Timetables
- Times are Delhi's, to the minute, and the week repeats. A day with no trip means that the car stays parked.
- A timetable has up to 21 trips, which can't overlap or touch.
- A return that's earlier on the clock than its departure is on the next day, and Sunday night runs into Monday.
- I have one leeway for leaving and one for returning. Each is whole minutes from 0 to 120, and applies to all my trips. It runs over midnight, and from Sunday into Monday. The form for a first timetable starts at 10 and 20.

### Cars and accounts
- A second car in the household needs its driver's own account.
- A resident can withdraw their car, which deletes its details and their timetable, and ends any partnership. The server keeps a copy of each save's reply for a day, in case it's sent again, and a withdrawal doesn't delete those.
- Editing an approved car keeps its approval, partner and bay, and the new details stand at once. Saving a removed car's details applies again.
- An approved resident who is refused another approved car's plate learns that it's registered, though not whose it is.
- Disabling an account takes its car off the register, and enabling it doesn't put the car back. If the car was approved or waiting, its owner is told, by mail even while they're disabled, and on their first screen if they're enabled again. Otherwise they get no notice. No other notice is mailed to a disabled account, even one that was already waiting.
- A secretary may approve or confirm their own car and give their own pair a bay, since there may be only one secretary.

### Partners and bays
- Neighbors are ordered by their calmer position, and then by name. If both positions are as calm, inside is picked.
- Wherever a resident sees a number of moves, they see the close calls for the same arrangement, even if there are none. "No moves" is green only with no close calls.
- The sender of an invitation chooses who parks inside, and may choose the less calm way.
- Two neighbors have one invitation between them at most, and a new one from either replaces it. Finding a partner ends all of a resident's other invitations.
- Pairs queue for a bay in the order that they agreed, but the secretary may give one to any of them. A pair whose bay is taken back has its old place in the queue.
- Each bay has its own number, and can be deleted only while it's free.
- Changing places keeps the bay, and ending a partnership frees it. If the same two agree again, they join the back of the queue.
- Saving a timetable takes the inner partner to Show when there's something to show.
- "Next clash" is about clashes alone. The outer partner goes without it while a clash is waiting for Show, but not for a close call.
- A partner's phone number has a call button, unless it can't be dialed, as with a + in the middle.

### Notices
- A resident is told, on their first screen and by mail, when someone else changes their car's approval, an invitation to or from them, their partnership, their bay, their clashes or their close calls. Until a pair has a bay, that means their counts, or how many times would wait for Show. An invitation that ends because one of the two has found another partner or left just disappears.
- Secretaries and admins are told when a car or a pair starts waiting, and when a car joins the list of changed cars. A partner is told when the other's plate changes, even back again. Nobody is told of a new phone, model or color, a rewritten plate or a confirmation.
- The notice of a partner's save goes on to name the times, in the same words on the first screen and in the mail. "New clashes:" and "New close calls:" have those that are of that kind now and weren't just before, and "Gone:" has those that were either and are now neither. The parts come in that order, and an empty one is left out.
- A time is written as "Mon 6:00 pm (returning)", by what the inner car does, so a departure and a return in the same minute are different times. A part names its first six, from Monday on, and counts any others, as in "and 4 more".
- The latest 8 notices are kept. A notice's words never change.
- A notice is a repeat only if its whole text is the same, and then replaces the earlier one. The notice of a partner's save is always mailed at once, even if it's a repeat. If any other repeat comes within an hour of the earlier one, its mail waits for an hour, or goes with any other news before then.
- A resident's mail is sent in order, so it waits for a minute if the one before is still on its way, and one mail may have several notices.

### Data from earlier releases
- A timetable that was saved before there was any leeway has one of 0 and 0, and the sender of an invitation from then saw no close calls.
- Times that an earlier release was showing count as agreed. A pair that had no bay, under a release that didn't record whether times were agreed to, waits for Show.
- The details that an approved car had under an earlier release count as approved. Two approved cars whose plates now count as one stay approved, keep their partners and can be edited until the office removes one.
