# Nose to Tail Parking

A Delhi residents' association's matcher for double-length parking bays, where the outer car blocks the inner one. Residents enter their usual week, and the app suggests the neighbors with whom they'd have to move a car least often. Two of them agree, the secretary gives them a bay, and both see the times when a clash remains. [NOTES.md](NOTES.md) has the rules and the open questions.

## Starting it

    ADMIN_EMAIL=you@example.com ADMIN_PASSWORD=a-long-password stet run --watch

Open http://127.0.0.1:8081. This needs Node 22.15 or later. Residents join with a code that's mailed to them. If there are no mail settings, `stet run` prints each mail instead. The admin signs in and opens Office, to add the bays, approve cars and appoint a secretary. Nobody can approve a car until there's an admin.

**The built server doesn't print mail by itself.** It starts with no settings at all, but until its mail is set up (see Putting it online), nobody can join, be invited or reset a password. To try it on your own machine, set SMTP=log, which prints each mail.

    stet prove --thorough             # proves the claims
    stet test --thorough --scripts    # runs the tests, and opens the built app in Chromium

## What's proved
For every change that the server can make (src/rules.stet):
- No car gets a second partner, and no bay gets a second pair.
- A partnership begins only when one resident takes up the other's invitation, in the places that it offered. Partners change places only when one has asked and the other agrees. Nobody invites or asks in another's name.
- Only its owner changes a timetable or a car's details. While partners keep their places, only the inner one changes which of their times may be shown.
- Only the secretary or an admin approves a car, gives out a bay, or changes a pair that they aren't in.

For any two timetables (share/clashes.stet):
- The clashes that are worked out are just the inner car's departures and returns while the outer one is parked, and the count is the number of them. There are none if the outer car always leaves first and returns last.
- The position that's picked has no more clashes than the other, and both neighbors get the same count for the same arrangement.
- Sorting the suggestions puts the lowest count first and drops nobody. Finding the neighbors, and passing the right timetables to these functions, is only tested.

For who sees a timetable (src/access.stet):
- Only four functions can look inside a saved one. One returns the caller's own. One returns two counts, and only between approved cars. One answers only a partner, and gives no times until the pair has a bay. The last returns the clashes sealed, to be saved.

## What's only tested
- That only approved cars have partners, that a pair's bay exists, that approved plates are unique and that a saved timetable's trips don't overlap. The server also checks these on every change.
- That those four functions give away no more than they should, and that no reply gives away a timetable, a phone number or a plate (src/privacy.tests). Counts do say something about a timetable, as NOTES.md explains.
- That what should be allowed works, including when people act at once, a reply is lost or the server crashes.
- Accounts, notices, mail, and everything on the page.

## Finding your way
- share/ has the week, the timetable and the clashes, as plain functions.
- src/ is the server. Start at state.stet, rules.stet and access.stet. Most of the other files export what one screen calls.
- site/ is the page, which starts in site/src/app.stet. It uses Stet's look, data table, dialogs, menus, tabs, toasts and icons. It leaves out the range slider, which can't show a trip that runs past midnight, and the combobox, since a plain select is enough for the free bays.
- Run `stet accept` after changing a saved type.

## Putting it online
Stet's pages are experimental.

For a hosting service, run `stet release --verify --target x86_64-linux-gnu` and then `stet deploy docker`, which adds a Dockerfile and out/backup. Ship everything in out/, and give it these settings. `stet doc DEPLOY BACKUPS` has the rest.
- HOST=0.0.0.0 serves other machines, and PORT is 8080 by default. HOSTS lists the names that people call it by, separated by commas, such as notes.example.com or a router's nas.lan or nas.fritz.box. The server refuses any other, apart from an address or a local name such as localhost.
- STET_BEHIND_PROXY=https says that a proxy in front of it handles TLS. With no proxy, as on a local network, set it to `none`. Passwords and cookies then travel unencrypted.
- DATA is the folder that it saves in, which has to be on a disk that lasts. After the first start, set DATA_THERE=1, so that it won't start empty if that disk is missing. Back it up with `out/backup --from FOLDER --to NEW_FOLDER`, and never with cp.
- ADMIN_EMAIL and ADMIN_PASSWORD add an admin. Use an address that's yours, since its mail can reset the password. If no admin can sign in, a new address adds another. Any admin can demote or disable any other.
- SMTP is the mail relay's HOST:PORT, and SMTP_LOGIN is user:password@HOST if it needs a login. MAIL_FROM is the sender's address, and SITE_URL is where a mail's links lead. Nobody can join until SMTP, MAIL_FROM and SITE_URL are all set. Don't use SMTP=log here, since whoever reads the log could then reset any password.
