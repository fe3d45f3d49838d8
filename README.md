# Nose to Tail Parking

A Delhi residents' association's matcher for double-length parking bays, where the outer car blocks the inner one. Residents enter their usual week and how early or late they may run, which is their leeway. The app suggests the neighbors with whom they'd have to move a car least often, and then those with the fewest close calls, when they might have to. Two of them agree, the secretary gives them a bay, and both see the times of the clashes and close calls that remain. When a saved timetable changes those, the partner's notice names the changed times that they may see. [NOTES.md](NOTES.md) has the rules.

## Starting it

    ADMIN_EMAIL=you@example.com ADMIN_PASSWORD=a-long-password stet run --watch

Open http://127.0.0.1:8081. This needs Node 22.15 or later. Residents join with a code that's mailed to them. If there are no mail settings, `stet run` prints each mail instead. The admin signs in and opens Office, to add the bays, approve cars, confirm changed ones and appoint a secretary. Nobody can approve a car until there's an admin.

The app takes "DL 3C AB 0123" and "dl03c-ab-123" for one plate, and won't approve it twice. Other lookalikes, such as O for 0, are left to the secretary's eye.

A plate of two letters and then only digits can't always be read for certain. The app takes its first two digits as the district, or just the first if a space or hyphen follows that one, and the rest as its number. So "HR 26 0123" and "hr26123" are one plate. **But a district that's written in another way is misread,** and only the secretary can notice that. "HR11234" counts as "HR 11 234", even if its owner meant "HR 1 1234", and "HR 026 123" counts as "HR 02 6123".

**The built server doesn't print mail by itself.** It starts with no settings at all, but until its mail is set up (see Putting it online), nobody can join, be invited or reset a password. To try it on your own machine, set SMTP=log, which prints each mail.

    stet prove --thorough             # proves the claims
    stet test --thorough --scripts    # runs the tests, and opens the built app in Chromium

## What's proved
The proofs take the store's word for how its tables work, and the sign-in code's for who is calling. They're about calls that finish, and stop at the reply, before the page draws it. Two jobs that several of the rules rest on are only tested:
- Deciding which ways of writing a plate count as the same plate.
- Getting each notice to the right person and to nobody else, on the first screen and by mail. Notices can name a partner's times.

Of the saved rows, after every change and at every start (`is_valid` in src/facts.stet):
- No car has two partners, and no bay has two pairs.
- Partners have approved cars and timetables, and their bay exists.
- Only those who are looking for a partner have invitations, with one between any two at most. So an invitation can't be used twice.

Rows that another release saved are checked when this one starts, and it's proved that they can't pass unless all that is true.

For every change that the server can make (src/rules.stet):
- A partnership begins only when one resident accepts the other's invitation, in the places that it offered. It has no more moves than when the invitation was sent, and no more moves and close calls together.
- Partners change places only when one has asked and the other agrees. A request works once, and not after either timetable has changed.
- Nobody invites or asks in another's name. Nobody else can delete an invitation while both its neighbors are still looking.
- Each pair has a list of *agreed times*, which the outer partner may see. It's made when they pair or change places, and otherwise only the inner partner can renew it. It always gets just the clashes and close calls of that moment, so a new pair's list can have times that were saved after the invitation was sent.
- Saving a timetable never changes a pair's agreed times.
- A change of timetable that has been counted stays counted for 24 hours, even if the car is withdrawn. Counting each one, and refusing the seventh, is only tested.
- Only its owner changes a timetable or a car's details. Only its owner or the office takes a car off the register.
- If someone else takes an approved or waiting car off the register, a notice that says so becomes its owner's newest, and is queued for mail. Sending it, even to a disabled account, is only tested.
- The office can't approve a plate that another approved car has, and an approved car can't change to one.
- The plate and flat that a car was approved with stay on record through any edit. Only the secretary or an admin replaces them, and only with those that the car already had.
- Only the secretary or an admin approves a car, gives out a bay, or changes a pair that they aren't in.

For any two timetables (share/):
- The clashes are just the inner car's departures and returns while the outer one is parked, and each counts as one move. A car counts as away in the very minute that it leaves or returns. There are no clashes if the outer car always leaves first and returns last.
- The close calls are just its other departures and returns that aren't safe with both leeways, as NOTES.md defines it, and their count is the number of them. There are none if both leeways are 0 and 0.
- While both drivers keep within their leeway, the outer car is away for every departure and return that's neither a clash nor a close call.
- The position that's picked has no more clashes than the other, and with as many, no more close calls. Both neighbors get the same counts for the same arrangement.
- A timetable that passes the check for saving never has the car on two trips at once.

For what a resident is sent (src/access.stet, matches.stet, invitations.stet and partnership.stet):
- The suggestions are just the neighbors who are looking, calmest first, each with the moves and close calls in both positions for their timetable and the resident's. That equally calm ones are in order of name is only tested.
- Each invitation that's listed is to or from the resident, with its real places and today's counts. That none is left out is only tested.
- A partner gets their own pair, with its real places and counts, and their own partner's plate and phone number. They get no times until there's a bay. Then the inner partner gets every clash and close call, and the outer one gets just those that are agreed times, and the number of the rest.
- Inviting, accepting, and asking or agreeing to change places only succeed if the moves and close calls that the caller was shown are still true. Pressing Show agrees to just the times that the inner partner saw.

For the notice of a saved timetable (src/timetables.stet):
- It's addressed to the saver's partner. Delivering it is only tested, as above.
- The times that are picked as new clashes, new close calls and gone are just those that the save changed in that way, and that the partner may see. So there are none without a bay, and the outer partner gets only agreed times.
- It's queued for mail at once, even if it's a repeat (src/news.stet).
- Whether a save brings a notice at all is only tested. So is writing the times out, with their headings, their order and "and 4 more".

For the office (src/register.stet):
- The register has every approved car. If a car's plate or flat isn't what the office last approved or confirmed, the register gives both the old and the new. It marks no other approved car as changed.
- Approving or confirming a car puts on record just the plate and flat that the caller saw.

For who can learn a timetable, which includes its leeway (src/main.stet and privacy.stet):
- Only four functions in src/access.stet, and the rules, can look inside a saved one.
- What's in your timetable makes no difference to the register, the bays, or anyone else's car, timetable, suggestions, invitations or partnership. There are two exceptions. While you and a neighbor are both looking, they get your moves and close calls with them, in both positions. And your partner gets the counts and times that are listed above.
- **Those exceptions are enough to work out a timetable and its leeway in a few tries,** as NOTES.md explains and the timetable screen warns.
- The proof doesn't cover notices, the replies to writes, or how long a reply takes.

## What's only checked at run time
- That no two bays have the same number. The store refuses such a change.
- That a leeway is whole minutes from 0 to 120. A call with any other is refused as it's read.

## What's only tested
- That what should be allowed works. src/routes.tests compares the server with a plain model of the rules, and other tests have people act at once, lose a reply or crash the server.
- That the page says so before someone agrees to show their times, and warns that times can be worked out.
- That the last four releases' data opens as NOTES.md says (test/old_data.py).
- That no write or notice gives away a timetable, and no reply a phone number or a plate (src/privacy.tests). The outsiders there are a visitor, an unapproved resident, a neighbor, a partner, an ex-partner, the office and a secretary with a car. They try each route with only a few inputs. In two scenes, the outsider's own timetable is chosen by hand, since just any would rightly change the counts.
- That a resident is refused by the office's routes, and can't use another's ids (src/access.tests). That test prints two "not tested" notes. It can't tell whose an invitation is, which is proved instead, and its disabled secretary owns no record, so src/people.tests checks that they're signed out.
- That notices are mailed in the end, and in order, even if the mail relay is down for a while, and that a disabled account is mailed only the notice of that. A mail is given up if the relay refuses it for good, or is down for over three days.
- That dismissing an admin leaves no unused invitation with the office's rights, even one that they're sending just then (src/people.tests).
- That a double click changes one row at most (src/double_clicks.tests, in Chromium).
- Accounts, the rest of the notices, the queue's order, and everything on the page.

## Finding your way
- share/ has the week, the timetable, the clashes and the close calls, as plain functions.
- src/ is the server. Start at state.stet, rules.stet and access.stet. facts.stet and privacy.stet are for the proofs, and most of the other files export what one screen calls.
- site/ is the page, which starts in site/src/app.stet. It uses Stet's look, data table, dialogs, menus, tabs, toasts and icons. It leaves out the range slider, which can't show a trip that runs past midnight, and the combobox, since a plain select is enough for the free bays.
- Run `stet accept` after changing a saved type. If it says that an earlier release refuses the new data, take a backup before you deploy.

## Putting it online
Stet's pages are experimental.

For a hosting service, run `stet release --verify --target x86_64-linux-gnu` and then `stet deploy docker`, which adds a Dockerfile and out/backup. Ship everything in out/, and give it these settings. `stet doc DEPLOY BACKUPS` has the rest.
- HOST=0.0.0.0 serves other machines, and PORT is 8080 by default. HOSTS lists the names that people call it by, separated by commas, such as notes.example.com or a router's nas.lan or nas.fritz.box. The server refuses any other, apart from an address or a local name such as localhost.
- STET_BEHIND_PROXY=https says that a proxy in front of it handles TLS. With no proxy, as on a local network, set it to `none`. Passwords and cookies then travel unencrypted.
- DATA is the folder that it saves in, which has to be on a disk that lasts. After the first start, set DATA_THERE=1, so that it won't start empty if that disk is missing. Back it up with `out/backup --from FOLDER --to NEW_FOLDER`, and never with cp.
- ADMIN_EMAIL and ADMIN_PASSWORD add an admin. Use an address that's yours, since its mail can reset the password. If no admin can sign in, a new address adds another. Any admin can demote or disable any other, which turns every unused invitation into a resident's.
- SMTP is the mail relay's HOST:PORT, and SMTP_LOGIN is user:password@HOST if it needs a login. MAIL_FROM is the sender's address, and SITE_URL is where a mail's links lead. Nobody can join until SMTP, MAIL_FROM and SITE_URL are all set. Don't use SMTP=log here, since whoever reads the log could then reset any password.

After upgrading, an admin should look over the unused invitations under Accounts. Earlier releases left their roles alone when an admin was dismissed, so one may still give the office's rights.
