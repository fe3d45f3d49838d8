# Nose to Tail Parking

This is a web app for a Delhi residents' association that has double-length parking bays. Two cars share each bay, and the outer one blocks the inner one. The app pairs up neighbors whose weeks fit together, so that they seldom have to move a car for each other.

## How it works
Each resident registers a car and enters a timetable, which says when they leave and return in a usual week. They also give their *leeway*, which is how many minutes early or late they may run.

- A *clash* is a time when the inner car leaves or returns while the outer one is parked. Each clash counts as one *move*.
- A *close call* is a time that could become a clash if the drivers ran early or late within their leeway.
- A resident is *looking* when the secretary has approved their car, they've saved a timetable, and they have no partner.

The app suggests other neighbors who are looking, with the calmest first. That means the fewest moves, and then the fewest close calls. One neighbor invites another, who accepts, and the secretary gives the pair a bay. Both then see the times of the clashes and close calls that remain, but never each other's full timetable.

Those times come from the inner partner's timetable, so the outer partner sees only the ones that the inner partner has agreed to share. These are the *agreed times*. Becoming partners agrees to the times that there are then. If a changed timetable brings new ones, the outer partner sees only how many there are, until the inner partner presses *Show*, a button that reads "Show Esha the times".

The app tells people of changes that affect them, in *notices* on their first screen and by mail. [NOTES.md](NOTES.md) has the exact rules.

## Trying it
You need Stet, and Node 22.15 or later. Run this in a fresh checkout, and open http://127.0.0.1:8081.

    ADMIN_EMAIL=admin@example.com ADMIN_PASSWORD=a-long-password stet run --watch

The server starts with only that admin, who can do a secretary's work. It saves its data in data/, and prints each mail in the terminal instead of sending it. You play three people, so press **Sign out** at the end of each step.

1. **Chetan joins.** Press **Create an account**, enter chetan@example.com, Chetan and a-long-password, and press **Join**. Enter the code that the terminal prints, and press **Join** again.
   - Press **Register my car**. Enter the flat B-204, the phone 98100 12345, the model Maruti Swift and the plate DL 3C AB 1234, and press **Register my car** again.
   - Press **Enter my week**, and then **Trip** in Monday's row. Leave its times at 9:00 am and 6:00 pm, and press **Save my timetable**.
2. **Esha joins** in the same way, as esha@example.com. Give her the flat C-101, the plate DL 8C XY 5678, and a trip on Monday from 8:00 am to 5:00 pm.
3. **The admin approves both cars.** Sign in as admin@example.com, open **Office** and then **Cars**, and press **Approve** for each. Wait a second between the two, or the app takes them for a double click.
4. **Chetan invites Esha.** Sign in as him and open **Partners**, where she is suggested with "1 move a week". Press **Invite**, keep "I park inside", and press **Send the invitation**.
5. **Esha accepts.** Sign in as her, open **Partners**, and press **Accept** and then **Become partners**.
6. **The admin gives them a bay.** Open **Office**, enter the bay number A1, and press **Add the bay** and then **Give it**.

Now sign in as either neighbor. The first screen says "Bay A1" and "1 move a week", since Esha is home and in the way when Chetan comes back. In Monday's row, he sees "6:00 pm You return", and she sees "6:00 pm Chetan returns". A test in src/main.tests follows these steps.

## Known limits
- **A timetable can be worked out from the counts,** as the timetable screen warns. A neighbor who is looking can find a regular commuter's times unnoticed, by changing their own timetable 4 times or fewer. An inner partner needs 5 changes or fewer. Everyone gets 6 changes in 24 hours, and a secretary gets 6 more with each further account whose car they approve.
- The office's Cars screen shows no email address, so an impostor's application looks like the real one.
- The app takes "DL 3C AB 0123" and "dl03c-ab-123" for one plate, but leaves other lookalikes, such as O for 0, to the secretary's eye. It can misread a plate of two letters and then only digits, so "HR11234" counts as "HR 11 234" even if its owner meant "HR 1 1234", and "HR 026 123" counts as "HR 02 6123".
- When a clash that was shown moves, the outer partner's notice may say only "Gone", since the new time is waiting for Show.
- An invitation's sender agrees to the times that there are when it's accepted, even those that they saved after sending it.
- Nobody is told when a save makes their invitation lapse, by raising its counts, or ends their request to change places.
- Notices mix up neighbors who have the same name, and nobody can change their name.
- A mail is given up if the relay refuses it for good, or is down for over three days. The notice is still on the first screen.
- The office can't delete a former resident's data. The times in a notice also outlast the bay, the partnership and a withdrawn car.
- A mistake in the day's sixth save has to wait until the first of the six is 24 hours old.
- A trip of 24 hours or more has to be split into several, which can count false clashes where they meet.

## What's proved
These two commands check the program. The first proves its claims, and the second runs its tests, some of them in Chromium.

    stet prove --thorough
    stet test --thorough --scripts

The proofs take the store's word for how its tables work, and the sign-in code's for who is calling. They're about calls that finish, and stop at the reply, before the page draws it. Two jobs that several of the rules rest on are only tested:
- Deciding which ways of writing a plate count as the same plate.
- Getting each notice to the right person and to nobody else, on the first screen and by mail. Notices can name a partner's times.

These are true of the saved rows, after every change and at every start (`is_valid` in src/facts.stet):
- No car has two partners, and no bay has two pairs.
- Partners have approved cars and timetables, and their bay exists.
- Only those who are looking for a partner have invitations, with one between any two at most. So an invitation can't be used twice.

Rows that another release saved are checked when this one starts, and it's proved that they can't pass unless all that is true.

These are true of every change that the server can make (src/rules.stet):
- A partnership begins only when one resident accepts the other's invitation, in the places that it offered. It has no more moves than when the invitation was sent, and no more moves and close calls together.
- Partners change places only when one has asked and the other agrees. A request works once, and not after either timetable has changed.
- Nobody invites or asks in another's name. Nobody else can delete an invitation while both its neighbors are still looking.
- A pair's agreed times are set when they pair or change places, and otherwise only the inner partner can renew them. They're always set to just the clashes and close calls of that moment, and saving a timetable never changes them.
- A change of timetable that has been counted stays counted for 24 hours, even if the car is withdrawn. Counting each one, and refusing the seventh, is only tested.
- Only its owner changes a timetable or a car's details. Only its owner or the office takes a car off the register.
- If someone else takes an approved or waiting car off the register, a notice that says so becomes its owner's newest, and is queued for mail. Sending it, even to a disabled account, is only tested.
- The office can't approve a plate that another approved car has, and an approved car can't change to one.
- The plate and flat that a car was approved with stay on record through any edit. Only the secretary or an admin replaces them, and only with those that the car already had.
- Only the secretary or an admin approves a car, gives out a bay, or changes a pair that they aren't in.

These are true of any two timetables (share/):
- The clashes are just the inner car's departures and returns while the outer one is parked, and each counts as one move. A car counts as away in the very minute that it leaves or returns. There are no clashes if the outer car always leaves first and returns last.
- The close calls are just its other departures and returns that aren't safe with both leeways, as NOTES.md defines it, and their count is the number of them. There are none if both leeways are 0 and 0.
- While both drivers keep within their leeway, the outer car is away for every departure and return that's neither a clash nor a close call.
- The position that's picked has no more clashes than the other, and with as many, no more close calls. Both neighbors get the same counts for the same arrangement.
- A timetable that passes the check for saving never has the car on two trips at once.

These are true of what a resident is sent (src/access.stet, matches.stet, invitations.stet and partnership.stet):
- The suggestions are just the neighbors who are looking, calmest first, each with the moves and close calls in both positions for their timetable and the resident's. That equally calm ones are in order of name is only tested.
- Each invitation that's listed is to or from the resident, with its real places and today's counts. That none is left out is only tested.
- A partner gets their own pair, with its real places and counts, and their own partner's plate and phone number. They get no times until there's a bay. Then the inner partner gets every clash and close call, and the outer one gets just those that are agreed times, and the number of the rest.
- Inviting, accepting, and asking or agreeing to change places only succeed if the moves and close calls that the caller was shown are still true. Pressing Show agrees to just the times that the inner partner saw.

These are true of the notice that a partner gets when a timetable is saved (src/timetables.stet and save_notice.stet):
- It's addressed to the saver's partner. Delivering it is only tested, as above.
- The times that are picked as new clashes, new close calls and gone are just those that the save changed in that way, and that the partner may see. So there are none without a bay, and the outer partner gets only agreed times.
- It's queued for mail at once, even if it repeats an earlier notice.
- Whether a save brings a notice at all is only tested. So is writing the times out, with their headings, their order and "and 4 more".

These are true of the office's register of cars (src/register.stet):
- The register has every approved car. If a car's plate or flat isn't what the office last approved or confirmed, the register gives both the old and the new. It marks no other approved car as changed.
- Approving or confirming a car puts on record just the plate and flat that the caller saw.

These limit who can learn a timetable, which includes its leeway (src/main.stet and privacy.stet):
- Only four functions in src/access.stet, and the rules, can look inside a saved one.
- What's in your timetable makes no difference to the register, the bays, or anyone else's car, timetable, suggestions, invitations or partnership. There are two exceptions. While you and a neighbor are both looking, they get your moves and close calls with them, in both positions. And your partner gets the counts and times that are listed above.
- **Those exceptions are enough to work out a timetable and its leeway in a few tries,** as the known limits say.
- The proof doesn't cover notices, the replies to writes, or how long a reply takes.

## What's only checked at run time
- The store refuses a change that would give two bays the same number.
- A call is refused as it's read unless each leeway in it is whole minutes from 0 to 120.

## What's only tested
- What should be allowed works. src/routes.tests compares the server with a plain model of the rules, and other tests have people act at once, lose a reply or crash the server.
- The page says so before someone agrees to show their times, and warns that times can be worked out.
- The last four releases' data opens as NOTES.md says (test/old_data.py).
- No write or notice gives away a timetable, and no reply gives away a phone number or a plate (src/privacy.tests). The outsiders there are a visitor, an unapproved resident, a neighbor, a partner, an ex-partner, the office and a secretary with a car. They try each route with only a few inputs. In two scenes, the outsider's own timetable is chosen by hand, since just any would rightly change the counts.
- A resident is refused by the office's routes, and can't use another's ids (src/access.tests). That test prints two "not tested" notes. It can't tell whose an invitation is, which is proved instead, and its disabled secretary owns no record, so src/people.tests checks that they're signed out.
- Notices are mailed in order, even if the mail relay is down for a while, and a disabled account is mailed only the notice that it's disabled.
- Dismissing an admin leaves nobody invited with the office's rights, even someone whom that admin is inviting just then (src/people.tests).
- A double click changes one row at most (src/double_clicks.tests, in Chromium).
- Accounts, the rest of the notices, the queue's order and everything on the page have tests, but no proofs.

## Finding your way
- share/ has the week, the timetable, the clashes and the close calls, as plain functions.
- src/ is the server. Start at state.stet, rules.stet and access.stet. facts.stet and privacy.stet are for the proofs, and most of the other files export what one screen calls. news.stet delivers the notices, and save_notice.stet writes the one about a partner's save.
- site/ is the page, which starts in site/src/app.stet. It uses Stet's look, data table, dialogs, menus, tabs, toasts and icons. It leaves out the range slider, which can't show a trip that runs past midnight, and the combobox, since a plain select is enough for the free bays.
- The tests are in the .tests files beside the code, and src/helpers.tests has the helpers that they share. The scripts in test/ run the built server.
- Run `stet accept` after changing a saved type. It says whether an earlier release refuses the new data.

## Putting it online
Stet's pages are experimental.

For a hosting service, run `stet release --verify --target x86_64-linux-gnu` and then `stet deploy docker`, which adds a Dockerfile and out/backup. Ship everything in out/, and give it these settings. `stet doc DEPLOY BACKUPS` has the rest.
- HOST=0.0.0.0 serves other machines, and PORT is 8080 by default. HOSTS lists the names that people call it by, separated by commas, such as notes.example.com or a router's nas.lan or nas.fritz.box. The server refuses any other, apart from an address or a local name such as localhost.
- STET_BEHIND_PROXY=https says that a proxy in front of it handles TLS. With no proxy, as on a local network, set it to `none`. Passwords and cookies then travel unencrypted.
- DATA is the folder that it saves in, which has to be on a disk that lasts. After the first start, set DATA_THERE=1, so that it won't start empty if that disk is missing. Back it up with `out/backup --from FOLDER --to NEW_FOLDER`, and never with cp.
- ADMIN_EMAIL and ADMIN_PASSWORD add an admin. Use an address that's yours, since its mail can reset the password. If no admin can sign in, a new address adds another. Any admin can demote or disable any other, which turns every unused invitation into a resident's.
- SMTP is the mail relay's HOST:PORT, and SMTP_LOGIN is user:password@HOST if it needs a login. MAIL_FROM is the sender's address, and SITE_URL is where a mail's links lead. Nobody can join until SMTP, MAIL_FROM and SITE_URL are all set. Don't use SMTP=log here, since whoever reads the log could then reset any password.

**The built server doesn't print mail by itself,** as `stet run` does. It starts with no settings at all, but until its mail is set up, nobody can join, be invited or reset a password. To try it on your own machine, set SMTP=log, which prints each mail.

Nobody can approve a car until there's an admin. The admin opens Office to add the bays and appoint a secretary, and either of them can then approve cars, confirm changed ones and give out bays.

### Upgrading
Take a backup before you upgrade. This release opens the earlier ones' data, but they can't read the invitations or the waiting mail that it saves, so going back takes that backup.

After upgrading, an admin should look over the unused invitations under Accounts. Older releases left their roles alone when an admin was dismissed, so such an invitation keeps the office's rights until the next dismissal.
