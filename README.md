# Class Places

A list for free exercise classes, where a late cancellation counts against you only if your place goes unused. Instructors post classes and tick off who came. Members book or wait their turn, and get an email when a place comes free. A no-show is a strike, and so is a late cancellation that left an empty place. Recent strikes lower how many bookings you may hold.

[NOTES.md](NOTES.md) has the rules, and the choices that were made where the spec is silent.

## Starting it
It's written in Stet, and needs Node 22.15 or later to develop and test.

    ADMIN_EMAIL=you@example.com ADMIN_PASSWORD=a-long-password stet run --watch
    stet prove --thorough && stet test --thorough --scripts

Open http://127.0.0.1:8081, sign in as that admin, and post a class under Teaching. Set your name under Your account, and make others instructors under People. Anyone can join as a member, with a mailed code that `stet run` prints, unless share/joining.stet says otherwise. Admins can demote or disable each other.

## What's proved, and what's only tested
**Proved for every mutation** (src/state.stet):
- No change overbooks a class, or leaves someone waiting while a place is free.
- Nobody joins or leaves a list once its class has started.
- A class's time and deadline don't change while anyone is on its list.
- Only an instructor posts a class. None is ever deleted, and one that's called off never changes again.
- Attendance isn't confirmed before a class ends.

**Proved of the functions that decide** (src/roster.stet, class.stet, strikes.stet and share/policy.stet). That the server calls them with the right class and person, and shows their answers, is only tested.
- Free places go to the front of the queue, and the rest keep their order.
- A class accepts a booking or a cancellation just when it should, leaving aside the member's limit.
- Someone who came gets no strike, a no-show gets one, and nobody does before attendance is confirmed.
- Each person who is forgiven has a different replacement, who came and got a place after they canceled. They're forgiven in the order that they canceled, until the next has no replacement left. Recording that order, and that no other pairing would forgive more people, are only tested.
- There are never more strikes for late cancellations than empty places in the room, and they fall on those who canceled last. A place that nobody took is a strike if someone is left unforgiven. The same for the place of a replacement who didn't come is only tested.
- Excusing a strike changes nobody else's outcome.
- Someone with strikes may hold fewer bookings than someone with none, but always at least one.

**Checked on every change, and tested, but not proved:** nobody jumps the queue, is listed twice, books or cancels for someone else, or books beyond their limit. A cancellation is late just when it's after the deadline. Only its instructor edits a class, ticks people off or excuses them.

**Only tested:** who can see a strike, working out a class's deadline and end, when a strike expires, accounts, mail and the whole page. For the first, the compiler checks that only the functions listed in src/main.stet can open a saved class. A test then plays one evening with two different sets of strikes, and compares all that a classmate, another instructor, an admin and a visitor are sent. Your own strike can still tell you that a replacement didn't come, though not who they were.

## Finding your way
- src/roster.stet, class.stet and strikes.stet have the rules, as plain functions. Start there.
- src/state.stet and rules.stet check every change, and src/access.stet says who may see and do what. Most other files in src/ export what the page calls.
- site/src/ has the screens, and share/ has what both sides use.
- The .tests files in src/ include scenes, which open the page for several people at once.

The page uses Stet's look, data tables, dialogs, toasts, tabs, menus, avatars and icons. The timetable and a class's list aren't data tables, since their order is their meaning and they shouldn't be sorted. The search box filters the timetable in place, so it isn't a combobox.

## Putting it online
Stet's pages are experimental, and `stet doc KNOWN.pages` lists their known bugs.

For a hosting service, run `stet release --verify --target x86_64-linux-gnu` and then `stet deploy docker`, which adds a Dockerfile and out/backup. Ship everything in out/, and give it these settings. `stet doc DEPLOY BACKUPS` has the rest.
- HOST=0.0.0.0 serves other machines, and PORT is 8080 by default. HOSTS lists the names that people call it by, separated by commas, such as notes.example.com or a router's nas.lan or nas.fritz.box. The server refuses any other, apart from an address or a local name such as localhost.
- STET_BEHIND_PROXY=https says that a proxy in front of it handles TLS. With no proxy, as on a local network, set it to `none`. Passwords and cookies then travel unencrypted.
- DATA is the folder that it saves in, which has to be on a disk that lasts. After the first start, set DATA_THERE=1, so that it won't start empty if that disk is missing. Back it up with `out/backup --from FOLDER --to NEW_FOLDER`, and never with cp.
- ADMIN_EMAIL and ADMIN_PASSWORD add an admin. Use an address that's yours, since its mail can reset the password. If no admin can sign in, a new address adds another.
- SMTP is the mail relay's HOST:PORT, and SMTP_LOGIN is user:password@HOST if it needs a login. MAIL_FROM is the sender's address, and SITE_URL is where a mail's links lead.
