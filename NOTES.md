# Notes

## Open questions
- **What of an admin who was dismissed under an earlier release?** Nothing recorded which invitations were unused then, so they keep their roles until the next dismissal. Accounts lists them, and an admin should look them over once.

## Rules that must always hold

### Who may see and do what
- **A visitor** can join and sign in, and sees nothing else.
- **A resident** registers one car and keeps its timetable. Until the secretary approves the car, they see no neighbor, and no neighbor sees them.
- **A resident whose car is approved** sees the name, the flat, and the car's model and color of each neighbor who is looking for a partner, and how many moves and close calls a week they'd have together. They can invite, accept, decline and withdraw.
- **Partners** also see each other's number plate and phone number, and, once they have a bay, the times of their clashes and close calls. Either can end the partnership.
- **The secretary** sees every car's details, approves and removes cars, confirms changed ones, keeps the list of bays and gives them out. The office shows no timetable, count, clash or close call. A secretary can have a car too, like any resident.
- **An admin** can do all that the secretary can, and appoints secretaries.
- Once an admin is disabled or demoted, no invitation that was unused then gives anyone the office's rights, unless an admin gives them again.

### Timetables, clashes and close calls
- My full timetable is shown only to me, and only I can change it.
- My leeway is part of my timetable under every rule. So only I am shown it, and changing it is changing the timetable.
- Nobody changes their timetable more than 6 times in 24 hours, even by withdrawing their car.
- A clash is counted whenever the inner car leaves or returns while the outer one is parked, and at no other time, whatever the leeway.
- Any other departure or return of the inner car falls within one of the outer car's trips. It's safe if at its earliest it's no earlier than that trip's latest departure, and at its latest it's no later than that trip's earliest return. Otherwise it's one close call, at its usual time.
- While we both keep within our leeway, the outer car never has to be moved for a departure or return that wasn't counted as a clash or a close call.
- Calmer means fewer moves, and with equal moves, fewer close calls. Both positions are tried, and the calmest partners are suggested first.
- Both partners see the same counts. Once there's a bay, the inner partner sees every clash and close call without the outer one's agreement, and the outer one sees the same times, apart from any that the inner one hasn't yet agreed to show.
- Only I can show my partner more of my times, and only clashes and close calls are ever shown.
- My outer partner never sees a time of mine that I haven't agreed to show. Saving a timetable is never agreeing.
- Times that an earlier release was showing stay shown, and count as agreed.

### Partners and bays
- Each car has one partner at most, even when two invitations are accepted together.
- Nobody becomes my partner unless one of us invited the other, and the other accepted.
- Nobody sends an invitation in my name, and a stranger can't end one while we're both looking.
- A partnership never begins with more moves, or more moves and close calls together, than the invitation's sender saw.
- Inviting, accepting, and asking or agreeing to change places succeed only if the moves and close calls that the person was shown are still true.
- We change places only if we both agree, and only with the timetables that we had when one of us asked.
- Only the secretary approves a car, and only its owner or the secretary takes it off the register.
- No resident can give their approved car another plate or flat without the office's seeing it listed. Only the office can confirm it, and only with the details that it saw.
- Only approved cars that have timetables have partners or invitations.
- The office can't approve a plate that another approved car has, and no approved car can change to one. That's however it's spaced or padded with zeros, unless it's two letters and then only digits. Two such plates are one if their letters, districts and numbers are the same, ignoring case and leading zeros. The district is the first two digits, or just the first if a space or hyphen follows that one, and the rest is the number.
- Only the secretary gives out bays, a pair's bay exists, and no bay is given to two pairs.

### Notices
- A resident is told whenever someone else takes their car off the register.
- Every time that a notice names was changed by that save, and is under the right heading.
- A notice names or counts only times that its reader's own screen showed, just before the save or just after it.
- Naming the times never decides who is told, or when.

### Clicks
- A double click changes one row at most. Two clicks on one spot, less than a second apart, never change a second car, pair, bay or invitation.

## Other rules
- Times are Delhi's, to the minute, and the week repeats. A day with no trip means that the car stays parked.
- A return that's earlier on the clock than its departure is on the next day, and Sunday night runs into Monday. So a trip is shorter than 24 hours, and a car that's away for days has to be entered as several trips.
- Moving in the same minute isn't a clash, since both drivers are there and can go in the right order. It's a close call if either has any leeway for it.
- A leeway is how early or late I may be in leaving, and in returning. Each is whole minutes from 0 to 120, and applies to all my trips. It runs over midnight, and from Sunday into Monday. The form for a first timetable starts at 10 and 20.
- Wherever a resident sees a number of moves, they see the close calls for the same arrangement, even if there are none. "No moves" is green only with no close calls.
- Counts are exact, with 6 changes a day and no second approver. So usual times and leeway can be worked out, and the page warns of that before the first save:
  - Any neighbor who is looking can find a regular commuter's times in 4 changes or fewer, unnoticed.
  - An inner partner can find the outer one's week in 5 or fewer.
  - A secretary gets 6 more tries with each further account whose car they approve.
- A timetable has up to 21 trips, which can't overlap or touch.
- A resident has one car. A second car in the household needs its driver's own account.
- A resident can withdraw their car, which deletes its details and their timetable, and ends any partnership. The server keeps a copy of each save's reply for a day, in case it's sent again, and a withdrawal doesn't delete those.
- Editing an approved car keeps its approval, partner and bay, and the new details stand at once. Saving a removed car's details applies again.
- An approved car is listed as changed while its plate or flat differs from what the office last approved or confirmed. Flats are compared just as they're typed. For a car that an earlier release saved, the details that it had then count as approved.
- A changed car holds only its new plate. If another car is approved with the old one meanwhile, it can't go back.
- Apart from those of two letters and then only digits, plates are compared without their spaces, hyphens and case, and then without the zeros at the start of each run of digits. Plates are shown as typed. An approved resident who enters another approved car's plate is refused, and so learns that it's registered, though not whose it is.
- Two cars that an earlier release approved, and whose plates now count as one, stay approved, keep their partners and can be edited until the office removes one.
- When an admin is disabled or demoted, every unused invitation as a secretary or an admin becomes one as a resident, whoever sent it. Its link still works, and enabling the old admin doesn't restore its role. Changing someone who is only invited affects no other invitation, and nor does disabling an admin who is disabled already.
- Disabling an account takes its car off the register, and enabling it doesn't put the car back. If the car was approved or waiting, its owner is told, by mail even while they're disabled, and on their first screen if they're enabled again. Otherwise they get no notice. No other notice is mailed to a disabled account, even one that was already waiting.
- A secretary may approve or confirm their own car and give their own pair a bay, since there may be only one secretary.
- Neighbors are ordered by their calmer position, and then by name. If both positions are as calm, inside is picked. A resident who has a partner sees no suggestions.
- The sender of an invitation chooses who parks inside, and may choose the less calm way.
- Two neighbors have one invitation between them at most, and a new one from either replaces it. Finding a partner ends all of a resident's other invitations.
- An invitation can't be accepted while a changed timetable makes its moves, or its moves and close calls together, more than the sender saw. It's open again if they go back down.
- Pairs queue for a bay in the order that they agreed, but the secretary may give one to any of them. A pair whose bay is taken back has its old place in the queue.
- Each bay has its own number, and can be deleted only while it's free.
- Privacy wins over seeing new times at once. The outer partner sees just those present clashes and close calls that were either one when the inner one last agreed, and the number of the rest, which may wait forever. So an agreed time stays shown when it turns from one kind into the other. One that has gone disappears at once, and shows again if it comes back before the next agreement.
- Entering the partnership, changing places and pressing Show each agree to the clashes and close calls that there are then. For an invitation's sender, that's when it's accepted. Saving takes the inner partner to Show when there's something to show.
- "Next clash" is about clashes alone. The outer partner goes without it while a clash is waiting for Show, but not for a close call.
- Timetables that an earlier release saved have a leeway of 0 and 0, and its invitations' senders saw no close calls. A pair that had no bay, under a release that didn't record whether times were agreed to, waits for Show.
- A request to change places ends when either partner changes their timetable. Changing places keeps the bay.
- A partner's phone number has a call button, unless it can't be dialed, as with a + in the middle.
- Ending a partnership frees its bay. If the same two agree again, they join the back of the queue.
- A resident is told, on their first screen and by mail, when someone else changes their car's approval, an invitation to or from them, their partnership, their bay, their clashes or their close calls. Until a pair has a bay, that means their counts, or how many times would wait for Show. An invitation that ends because one of the two has found another partner or left just disappears.
- The notice of a partner's save goes on to name the times, in the same words on the first screen and in the mail. "New clashes:" and "New close calls:" have those that are of that kind now and weren't just before, and "Gone:" has those that were either and are now neither. The parts come in that order, and an empty one is left out.
- A time is written as "Mon 6:00 pm (returning)", by what the inner car does, so a departure and a return in the same minute are different times. A part names its first six, from Monday on, and counts any others, as in "and 4 more".
- A notice neither names nor counts a time that its reader may not see. So it may be just its first sentence, as it is until there's a bay.
- A notice keeps its words, so the times in it outlast the bay, the partnership and a withdrawn car.
- Secretaries and admins are told when a car or a pair starts waiting, and when a car joins the list of changed cars. A partner is told when the other's plate changes, even back again. Nobody is told of a new phone, model or color, a rewritten plate or a confirmation.
- The latest 8 notices are kept. A notice is a repeat only if its whole text is the same, and then replaces the earlier one. The notice of a partner's save is always mailed at once, even if it's a repeat. If any other repeat comes within an hour of the earlier one, its mail waits for an hour, or goes with any other news before then. A resident's mail is sent in order, so it waits for a minute if the one before is still on its way, and one mail may have several notices.
- A click on a button in any list or table is ignored, with no message, if that button is where another was clicked less than a second before. An ignored click starts the second again. Keys, and clicks on another spot, count as usual.
