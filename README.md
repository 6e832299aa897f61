# Class Places

Class Places is a web app for free exercise classes, where a late cancellation counts against you only if your place goes unused.

An instructor posts a class with a size limit and a deadline for canceling. Members book a place or join the waiting list, and a freed place goes to the first person waiting. Afterward the instructor ticks off who came. A no-show is a *strike*, and so is a late cancellation that left an empty place. Each recent strike lowers the number of bookings that a member may hold, and only they and the class's instructor can see it.

[SPEC.md](SPEC.md) is the owner's brief, and [NOTES.md](NOTES.md) has the rules in full.

## Trying it
This takes about ten minutes, most of which is waiting for a class to end. You need Stet, and Node 22.15 or later. Start the app from the top of the checkout:

    ADMIN_EMAIL=admin@example.com ADMIN_PASSWORD=a-long-password stet run --watch

When it prints "Open http://127.0.0.1:8081", open that address in an ordinary browser window and in a private one, so that you can be two people.

1. **Join as a member.** In the private window, press "Create an account". Enter ann@example.com, the name Ann and the password a-long-password, and press "Join". No email is really sent, so copy the code from the terminal, and press "Join" again.
2. **Post a class.** In the other window, sign in as admin@example.com with a-long-password. An admin is an instructor too, so open "Teaching" and press "Post a class". Name it Yoga, give Main hall as its location, have it start three minutes from now, and make its length 5 minutes. Leave the deadline at 12 hours before, which has already passed, and press "Post".
3. **Book it, and cancel late.** Yoga appears on Ann's timetable. Before it starts, press "Book", then "Cancel", and then "Cancel late". Nobody takes her place.
4. **Confirm who came.** Wait until the class has ended. Under "Teaching", press "Take attendance", then "Confirm attendance", and then "Confirm".
5. **See who has a strike.** "Records" lists Ann, with the reason "Left an empty place". Ann sees the strike under "My classes", which now says "You hold 0 of 3 bookings" where she could hold 4.
6. **See her forgiven.** In "Records", follow the link to Yoga. Press "Correct attendance", "Add walk-in" and "Add a guest", and confirm again. The guest used her place, so the strike is gone.

Press Ctrl-C to stop the app. It keeps its data in data/, so delete that folder to start afresh.

For real use, set your name under "Your account", and make others instructors under "People". Anyone can join as a member, unless share/joining.stet says otherwise. Admins can demote or disable each other.

## Limits
Strikes:
- Only the instructor who posted a class can excuse or correct its strikes. While they're demoted or disabled nobody can, not even an admin, and the strikes count until they expire.
- Someone who is given an ordinary place from the waiting list gets a strike for missing it, even if the email that tells them never came in time.
- Someone who gives up a place at short notice and books again, or moves out and back, counts as a new replacement. So they can forgive a friend who canceled late after they first got the place.
- Earlier releases didn't record which places were taken out of a class. In a class that one of them saved, a late-canceled place counts as taken out only if it didn't fit at the upgrade. If another place had come free by then, it can still give a strike, which the instructor can excuse.

Booking and moving:
- A class whose instructor has been disabled or demoted can still be booked or moved to, with no warning, until an admin calls it off.
- A booking or a move goes through even if the class's title or location has changed since the member saw it.
- Someone whom a strike has left over their limit is still offered a move, and is only refused at the last press.
- The question before a late cancellation may say that someone is waiting, and it isn't asked again if they leave the list while it's open.
- A "You have a place" email that's held up until the class has started still tells its reader to cancel if they can't come, though they no longer can.

Taking attendance:
- "Tick everyone" shows its ticks at once but saves them one at a time, which can take a minute for 200 people on a slow connection, and reloading the page meanwhile loses the rest.
- Instructors tell people apart by their email addresses. Those can be in any script, so someone who can get mail at a look-alike address can still resemble another.
- A name that has a character which reverses text, such as U+202E, can garble "Confirm who came?", so that it seems to give a strike to someone else. The rows of the register are right.

Accounts:
- An invitation expires after a week, and its owner then can't join or reset a password until an instructor or an admin invites them again or withdraws it, though the page doesn't say whom to ask.
- The question before disabling someone gives only their name, which two members may share, and the places that they lose can't be given back.
- There are no limits on accounts or mail. Someone with strikes can join again under another address, and two accounts that pass a place back and forth cause an email each time. Joining by invitation only (share/joining.stet) would curb both.

## What's proved, and what's only tested
This runs every proof and test, in about five minutes:

    stet prove --thorough && stet test --thorough --scripts

The proofs take the store's word for what it saves, and the server library's for who is calling. They also rely on each saved list being consistent, which every change is proved to keep, and which is checked when a new release starts.

**These are proved:**
- A confirmed class gives each member just the outcome that the rules say, as src/fairness.stet writes them a second time. No other class gives a strike.
- Someone who came, or who holds a place at short notice, never gets a strike. Any other no-show does.
- Late cancelers are forgiven earliest first, each by a replacement of their own who came.
- There are never more strikes for canceling late than empty places in the room. There are none if every place that was given up late was used, or taken out of the class.
- Ticking someone off or adding a walk-in never gives anyone a strike, and excusing one never moves it to someone else.
- A class's listing and its emails tell a member nothing about anyone else's attendance or excuse, beyond what their own outcome shows. The function that reads a register refuses everyone but the class's instructor.
- No change overbooks a class, puts someone on its list twice, or leaves someone waiting while a place is free. Nobody but you or an admin can take your place away.
- Giving up an ordinary place is late just when it's after the deadline, and it's then refused unless you've said that you know.
- No booking or move takes a member over their limit, and a move that succeeds leaves them with the new place and not the old.
- A class's start, length and deadline don't change while anyone is on its list, and nobody joins or leaves that list once it has started.

**These are checked on every change,** which isn't saved if it breaks one, but they aren't proved for every change:
- Nobody jumps the queue, or books or cancels for someone else.
- Only a class's instructor edits it, ticks people off, records walk-ins or excuses a strike.
- Late cancellations, short notice and the places that are taken out of a class are recorded as the rules say.

**These are only tested,** as is anything that isn't named above:
- The register and Records show the right outcomes, and a tick or an excuse lands on the right person. Generated evenings are compared with a plain model (src/model.tests).
- Lists of classes, Records and the replies to changes give no strike away, and a member is sent no classmate's name or address. Nothing compares which emails are sent, or how long a reply takes.
- The right place is handed on, taken out or put back when there are several to choose from.
- A request that the rules allow gets through, and a refused move changes nothing, even in a race or a crash.
- An email is sent in the end, and says what's true by then, apart from the case under Limits.
- Upgrading an earlier release's classes gives nobody a new strike.
- Accounts, weekly dates and the whole page work as described.

Retrying the emails that an earlier release gave up on has only been tried by hand.

## Finding your way
- src/roster.stet, walk_ins.stet, class.stet and strikes.stet have the rules, as plain functions. Start there.
- src/fairness.stet, harms.stet, privacy.stet and proofs/ are only for the prover, and never run.
- src/state.stet and rules.stet check every change, and src/access.stet says who may see and do what. Most other files in src/ export what the page calls.
- site/src/ has the screens, and share/ has what both sides use.
- The .tests files in src/ include scenes, which open the page for several people at once. [AGENTS.md](AGENTS.md) says where their helpers are, and what to watch for in a change.

The page uses Stet's look, data tables, dialogs, toasts, tabs, menus, avatars and icons, and its combobox to find a walk-in. The timetable and a class's list aren't data tables, since their order is their meaning and they shouldn't be sorted. The timetable's search box filters it in place, so it isn't a combobox. The classes to move to are the timetable's cards, which stay soonest first and fit a phone.

## Putting it online
Stet's pages are experimental.

**Back up before you upgrade,** since an older release can't read the data that a newer one has saved.

For a hosting service, run `stet release --verify --target x86_64-linux-gnu` and then `stet deploy docker`, which adds a Dockerfile and out/backup. Ship everything in out/, and give it these settings. In a full copy of Stet, `stet doc DEPLOY BACKUPS` has the rest.
- HOST=0.0.0.0 serves other machines, and PORT is 8080 by default. HOSTS lists the names that people call it by, separated by commas, such as classes.example.com or a router's nas.lan or nas.fritz.box. The server refuses any other, apart from an address or a local name such as localhost.
- STET_BEHIND_PROXY=https says that a proxy in front of it handles TLS. With no proxy, as on a local network, set it to `none`. Passwords and cookies then travel unencrypted.
- DATA is the folder that it saves in, which has to be on a disk that lasts. After the first start, set DATA_THERE=1, so that it won't start empty if that disk is missing. Back it up with `out/backup --from FOLDER --to NEW_FOLDER`, and never with cp.
- ADMIN_EMAIL and ADMIN_PASSWORD add an admin. Use an address that's yours, since its mail can reset the password. If no admin can sign in, a new address adds another.
- SMTP is the mail relay's HOST:PORT, and SMTP_LOGIN is user:password@HOST if it needs a login. MAIL_FROM is the sender's address, and SITE_URL is where a mail's links lead.
