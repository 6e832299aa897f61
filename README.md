# Class Places

Class Places is a web app for free exercise classes, where a late cancellation counts against you only if your place goes unused.

An instructor posts a class with a size limit and a deadline for canceling. Members book a place or join the waiting list, and a freed place goes to the first person waiting. Afterward the instructor ticks off who came. A no-show is a *strike*, and so is a late cancellation that left an empty place. Each recent strike lowers the number of bookings that a member may hold, and only they and the class's instructor can see it.

[SPEC.md](SPEC.md) is the owner's brief, and [NOTES.md](NOTES.md) has the rules in full.

## Trying it
This takes about ten minutes, most of which is waiting for a class to end. You need Stet, and Node 22.15 or later. Start the app from the top of the checkout:

    ADMIN_EMAIL=admin@example.com ADMIN_PASSWORD=a-long-password stet run --watch

When it prints "Open http://127.0.0.1:8081", open that address in an ordinary browser window and in a private one, so that you can be two people.

1. **Join as a member.** In the private window, press "Create an account". Enter ann@example.com, the name Ann and the password a-long-password, and press "Join". No email is really sent, so copy the code from the terminal, and press "Join" again.
2. **Post a class.** In the other window, sign in as admin@example.com with a-long-password. An admin is an instructor too, so open "Teaching" and press "Post a class". Name it Yoga, give Main hall as its location, have it start three minutes from now, and make its length 5 minutes. Leave the deadline at 12 hours before, which has already passed, and press "Post".
3. **Book it, and cancel late.** Yoga appears on Ann's timetable. Before it starts, press "Book", then "Cancel", and then "Cancel late". Nobody takes her place.
4. **Confirm who came.** Wait until the class has ended. Under "Teaching", press "Take attendance", then "Confirm attendance", and then "Confirm".
5. **See who has a strike.** "Records" lists Ann, with the reason "Left an empty place". Ann sees the strike under "My classes", which now says "You hold 0 of 3 bookings" where she could hold 4.
6. **See her forgiven.** In "Records", follow the link to Yoga. Press "Correct attendance", "Add walk-in" and "Add a guest", and confirm again. The guest used her place, so the strike is gone.

Press Ctrl-C to stop the app. It keeps its data in data/, so delete that folder to start afresh.

For real use, set your name under "Your account", and make others instructors under "People". Anyone can join as a member, unless share/joining.stet says otherwise. Admins can demote or disable each other.

## Limits
Strikes:
- Only the instructor who posted a class can excuse or correct its strikes. While they're demoted or disabled nobody can, not even an admin, and the strikes count until they expire.
- Someone who is given an ordinary place from the waiting list gets a strike for missing it, even if the email that tells them never came in time.
- Someone who gives up a place at short notice and books again, or moves out and back, counts as a new replacement. So they can forgive a friend who canceled late after they first got the place.
- Earlier releases didn't record which places were taken out of a class. In a class that one of them saved, a late-canceled place counts as taken out only if it didn't fit at the upgrade. If another place had come free by then, it can still give a strike, which the instructor can excuse.

Booking and moving:
- A class whose instructor has been disabled or demoted can still be booked or moved to, with no warning, until an admin calls it off.
- A booking or a move goes through even if the class's title or location has changed since the member saw it.
- Someone whom a strike has left over their limit is still offered a move, and is only refused at the last press.
- The question before a late cancellation may say that someone is waiting, and it isn't asked again if they leave the list while it's open.
- A "You have a place" email that's held up until the class has started still tells its reader to cancel if they can't come, though they no longer can.

Taking attendance:
- "Tick everyone" shows its ticks at once but saves them one at a time, which can take a minute for 200 people on a slow connection, and reloading the page meanwhile loses the rest.
- Instructors tell people apart by their email addresses. Those can be in any script, so someone who can get mail at a look-alike address can still resemble another.
- A name that has a character which reverses text, such as U+202E, can garble "Confirm who came?", so that it seems to give a strike to someone else. The rows of the register are right.

Accounts:
- An invitation expires after a week, and its owner then can't join or reset a password until an instructor or an admin invites them again or withdraws it, though the page doesn't say whom to ask.
- The question before disabling someone gives only their name, which two members may share, and the places that they lose can't be given back.
- There are no limits on accounts or mail. Someone with strikes can join again under another address, and two accounts that pass a place back and forth cause an email each time. Joining by invitation only (share/joining.stet) would curb both.

## What's proved, and what's only tested
**Proved for every mutation** (src/state.stet), and checked on every change too:
- No change overbooks a class, or leaves someone waiting while a place is free.
- Every list stays *sound*: nobody is on it twice, no two people have the same place, nobody has one that's been taken out, and its late cancellations are in order. The saved lists are also checked for that when a new release starts.
- New places and late cancellations are recorded in the order that they happen. If you cancel late and get a place again, it dates from when you first had one.
- Once a class has started, nobody joins or leaves its list. Its details, who has which place, and the order in which people booked and canceled never change.
- A class's start, length and deadline don't change while anyone is on its list.
- A place is only taken out of a class as it shrinks. It stays out until the class grows, and no more come back than it grew by.
- Nobody but you or an admin can take your place away.
- Only an instructor posts a class. None is ever deleted or changes hands, and one that's called off never changes again.
- Attendance isn't confirmed before a class ends.
- A confirmed class never has more people present than places, counting those ticked off and the walk-ins.

**Proved about strikes,** for any sound list. The rules are written a second time in src/fairness.stet, and a confirmed class gives each member just the outcome that they say. Any other class gives no strikes.
- Someone who was ticked off or walked in gets no strike, and a no-show gets one unless their place came at short notice.
- A place at short notice never gives its holder a strike, whether they miss it or give it up. Their excuse changes nobody else's outcome.
- Late cancelers are forgiven earliest first, as far as the replacements go. Each needs their own: a walk-in, or someone who got a place after they canceled, and came. A late canceler who walks in forgives nobody, and needs no forgiving.
- Among the rest, there's one strike for each place that was given up late, is still in the class and went unused, starting from whoever canceled last. Each walk-in uses one such place, while any is left.
- There are never more of those strikes than empty places in the room.
- A place that's been taken out never adds to them, whatever else is free. Shrinking takes out enough late-canceled places for the rest to fit, and none if they all do. Which ones go, and that growing puts them back first, is only tested.
- Nobody gets a strike for canceling if every place that was given up late is used or taken out, or if the class was full, counting walk-ins.
- Ticking someone off never gives anyone a strike.
- Canceling late and booking straight back, with nobody waiting, changes nobody's outcome.
- Adding a walk-in never gives anyone a strike, and lifts at most one.
- Excusing a strike never moves it to someone else. That the right person is excused, and nobody else, is only tested.
- A strike counts until 30 days after its class began, unless it's excused.

**Proved about bookings:**
- Free places go to the front of the queue, and the rest keep their order. The first person waiting gets the very place that was given up late. Which place someone gets when several are free is only tested.
- A booking is refused if the class has started or been called off, if you teach it or are already on its list, or if it's full and you won't wait. Booking a free place gives you one. That asking to wait puts you on the list is only tested.
- You can cancel a place until the class starts or is called off. That's late just when it's after the deadline and the place didn't come at short notice, and it's then refused unless you've said that you know.
- A class's deadline and its end are as far from its start as the instructor said.
- A place is at short notice just when it goes to someone who was waiting, less than two hours before the start, and they hadn't canceled late. That's proved for booking, canceling, moving, adding places and disabling a member.
- A member's limit is 4, less one for each strike that counts in anyone's class, and at least 1. Booking, joining a waiting list or moving never succeeds if it leaves them over that. That no class is counted twice is only tested.

**Proved about moves,** for lists that are sound and have nobody waiting beside a free place:
- Someone whose move succeeds had a place in the old class, and wasn't on the new one's list. Afterward they have an ordinary place in the new class, and are neither on the old one's list nor among its late cancellations. No other class changes.
- A place can only be moved while it could be canceled without that being late.
- A move into a class whose deadline has passed only succeeds if the request says that the member was warned. That the page says so just when its question had the warning is only tested.
- That a refused move changes nothing and sends no email isn't proved. A move is one change, which the store undoes if it fails. That's tested for each refusal, and in races and crashes.

**Proved about walk-ins:**
- A walk-in is refused unless people can be ticked off and there's room. So is the instructor, someone who has a place, or someone who is already a walk-in. Refusing a disabled or invited account is checked on every change.
- Adding one changes nothing else in the class, and removing them straight afterward leaves it as it was. Removing one after other changes is only tested.
- Someone who has a place can be ticked off however full the room is.

**Proved about mail:**
- A try at a mail about a class only counts as done if the relay took it, or it was found not to apply any more. No try gives a mail up. Deciding whether it applies, and the queue's trying again, are only tested.

**Proved about secrecy** (src/privacy.stet and access.stet):
- What the server sends a member about a class, in a listing or a mail, doesn't tell them who else was ticked off, walked in, was excused or had short notice. Their own outcome can still tell them that a replacement didn't come. That they aren't told who else is on the list, or who canceled late, isn't proved.
- Only its instructor gets a class's register. Another instructor or an admin gets the same refusal whatever is in it. That's proved of the read that the query begins with. Adding the email addresses afterward is only tested.
- The compiler checks that only the functions listed in src/main.stet can open a saved class.

These proofs take the store's word for what it saves and finds, and the server library's for who is calling. A class is proved to accept any booking, cancellation, move out or walk-in that the rules above don't refuse. That the whole request then gets through, as when someone at their limit moves, is only tested.

**Checked on every change, and tested, but not proved for every mutation:**
- Nobody jumps the queue, books or cancels for someone else, or books beyond their limit.
- An admin only takes a place or a waiting spot from someone who is disabled. Nobody else can take your waiting spot.
- Short notice and late cancellations are recorded by the rules above. A late cancellation stays listed until that member has a place again.
- Nobody's place is swapped for another, and a late cancellation names the one that was given up.
- Every place that was given up late either fits in the class or is recorded as taken out.
- Only its instructor edits a class, ticks people off, records walk-ins or excuses anyone. Ticks and walk-ins only change between the start and the confirmation.

**Only tested:**
- That the instructor's preview and records show the right outcomes, that the register and the turnout count walk-ins rightly, and that a tick lands on the right person. Generated evenings are played through the server, and compared with a plain model (src/model.tests).
- That lists of classes, Records and the replies to mutations give no strike away. src/access.tests plays scenes twice, and compares all that classmates, another instructor, an admin and a visitor are sent. The two runs differ in who has a strike, in whether one was excused, in whether someone walked in, or in whether a member's limit is lowered. Nothing compares which mails are sent, or how long a reply takes.
- That a list which was saved before places were told apart gets no new strike (src/old_roster.stet), and that recording what was taken out of a saved class changes no outcome (src/old_class.stet).
- That a mail is true when it's sent, even after an outage, and that a disabled member gets one for each booking that they lose. One that's held up until after the start can be wrong, as Limits says.
- That a mail is sent in the end, whatever the relay answered, and that a refused address holds up nobody else's (test/refused_addresses.mjs). Eight mails are sent at once, so eight addresses that the relay never answers for would delay the rest. Retrying what an earlier release gave up on was only tried by hand.
- That each person ends up ticked as the instructor last asked, on a slow or lossy connection.
- That Records and People are searched by what their rows show (src/table_search.tests).
- That a confirmation is refused if the ticks or the walk-ins have changed since they were shown.
- That every name on a register, in the search for a walk-in or in Records has its address, which fits on a phone, and that a member is sent no classmate's name or address (src/addresses.tests).
- That a booking or a move is refused if the class's start, length or deadline has changed since it was shown.
- Which classes are offered for a move, and who is emailed about one. Generated moves among three classes are compared with plain queues (src/moves.tests).
- Accounts, including who may disable them, weekly dates and the whole page.

## Finding your way
- src/roster.stet, walk_ins.stet, class.stet and strikes.stet have the rules, as plain functions. Start there.
- src/fairness.stet, harms.stet, privacy.stet and proofs/ are only for the prover, and never run.
- src/state.stet and rules.stet check every change, and src/access.stet says who may see and do what. Most other files in src/ export what the page calls.
- site/src/ has the screens, and share/ has what both sides use.
- The .tests files in src/ include scenes, which open the page for several people at once.

The page uses Stet's look, data tables, dialogs, toasts, tabs, menus, avatars and icons, and its combobox to find a walk-in. The timetable and a class's list aren't data tables, since their order is their meaning and they shouldn't be sorted. The timetable's search box filters it in place, so it isn't a combobox. The classes to move to are the timetable's cards, which stay soonest first and fit a phone.

## Putting it online
Stet's pages are experimental, and `stet doc KNOWN.pages` lists their known bugs.

For a hosting service, run `stet release --verify --target x86_64-linux-gnu` and then `stet deploy docker`, which adds a Dockerfile and out/backup. Ship everything in out/, and give it these settings. `stet doc DEPLOY BACKUPS` has the rest.
- HOST=0.0.0.0 serves other machines, and PORT is 8080 by default. HOSTS lists the names that people call it by, separated by commas, such as classes.example.com or a router's nas.lan or nas.fritz.box. The server refuses any other, apart from an address or a local name such as localhost.
- STET_BEHIND_PROXY=https says that a proxy in front of it handles TLS. With no proxy, as on a local network, set it to `none`. Passwords and cookies then travel unencrypted.
- DATA is the folder that it saves in, which has to be on a disk that lasts. After the first start, set DATA_THERE=1, so that it won't start empty if that disk is missing. Back it up with `out/backup --from FOLDER --to NEW_FOLDER`, and never with cp.
- ADMIN_EMAIL and ADMIN_PASSWORD add an admin. Use an address that's yours, since its mail can reset the password. If no admin can sign in, a new address adds another.
- SMTP is the mail relay's HOST:PORT, and SMTP_LOGIN is user:password@HOST if it needs a login. MAIL_FROM is the sender's address, and SITE_URL is where a mail's links lead.
