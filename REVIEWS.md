# Reviews

## 2027-01-08, of c51f289 (after moves were added)
Unless a case says otherwise, Ida's Yoga is on Tuesday from 18:00 to 19:00, with two places and a deadline of 06:00. Ann and Bo booked on Monday. Each case was seen in a scene, which runs the real server.

### Bugs, worst first
**1. A late canceler gets a strike for a place that was taken out of the class, if someone else's comes free.**
- Input: nobody is waiting. Ann cancels at 12:00. Ida shrinks the class to one place, which is Bo's. An admin then disables Bo. Nobody comes, and Ida confirms attendance.
- Right answer: Ann sees "Left no gap", and has a limit of 4. NOTES.md says that neither "a place that the instructor takes out of the class, unless they put it back" nor that of "a disabled member who replaced nobody" is held against her. She does get that answer if Bo stays away without being disabled.
- What happened: Ann sees "Left an empty place", and has a strike and a limit of 3. The same happens if Cy starts waiting after the class shrinks, gets Bo's place and stays away.
- It also happens with no admin. Cy is waiting, and at 16:10 Ida adds a third place, which he gets at short notice. Ann cancels, Ida goes back to two places, and Cy gives his up. Only Bo comes, and Ann has a strike.

**2. A member can move into a class whose deadline has passed without being warned.**
- Input: Spin is on Monday at 18:00, with a deadline of 12:00. At 11:59:30 Ann chooses "Move here" on Spin. She leaves the question open for two minutes, and presses "Move my place".
- Right answer: she's warned before the move is made. NOTES.md says that members are "warned if the new class's deadline has already passed". She's trading a place that she could cancel freely for one that she can't.
- What happened: the question still said only "It lasts 60 minutes, and its deadline is Monday, Mar 1 at 12:00 PM. You give up your place in Yoga, with no strike." The move was made. She then couldn't move again, and canceling would be late.

**3. A mail that's held up until the class has started tells its reader to cancel, which they can't.**
- Input: Cy is waiting. Mail is down from 15:00 to 18:05. Ann cancels at 15:00, and Cy gets her place. Bo and a guest come, and Ida confirms attendance.
- Right answer: a mail that's held up "says what's true when it's sent" (NOTES.md). By then the list is closed, and staying away is a strike whether or not the place is used.
- What happened: after 18:05 Cy was sent "If you can't come, cancel as soon as you can. That's only a strike if the place goes unused." His cancellation was refused with "This class has already started." He was a no-show, although the guest used the place.

### For the owner to decide
The first two are the open questions in NOTES.md.
- **A place can't be moved after its deadline,** though the ticket offers a move to anyone who has a place. That includes a waiter who only got theirs after the deadline. Cy is handed Ann's at 12:00, and never has a chance to move it.
- **Someone whom a strike has left over their limit can't move,** though they'd hold no more than before. The page offers the move, and only refuses it at the last press.
- **A class whose instructor is disabled is still offered for a move,** with no warning. Ann gave up Yoga for one, and her place went to Cy at once.
- **A move goes through if the new class's title or location has changed** while the question was open. Ann agreed to Pilates in the main hall, and was booked for Boxing in another town, with the message "You've moved to Pilates."
- **A waiter who is never told about their place still gets a strike.** In bug 3, Cy's mail only came after the start.

These gaps are already settled in README.md or NOTES.md. Each behaves as described there, and could still hurt someone:
- Ann and then Bo cancel late, and only Bo's replacement comes. Bo gets the strike, although his own place was used.
- A late canceler who gets a strike in a fully booked class can tell that the replacement stayed away.
- Someone at short notice can give up their place and book again, to forgive a friend. Moving out and back now does that too.
- Nobody can excuse a demoted instructor's strikes, not even an admin.
- Someone with a strike can join again as ann+2@example.com, with a limit of 4. Two accounts that passed a place back and forth 20 times caused 20 mails.
- Addresses that differ from ann@example.com only by a Cyrillic letter are accepted.

### What else was tried, and held
- Moving with a double press, with Escape while it's being sent, with every reply lost for 90 seconds, and just before a restart. The screens were looked at on a phone, with 25 classes to choose from.
- Double presses on Post, Excuse and "Add a guest". A weekly class in the hour that the clocks skip, and editing one in the hour that they repeat. Mail in six time zones and an unknown one, and with control characters in the title.
- An instructor inviting or withdrawing an admin, another instructor or an existing member, and ADMIN_EMAIL set to a member's address.
- The built server, with about 400 members and 1,010 classes. Of 200 who raced to move to 50 places, just 50 did. The rest kept their places, and 50 mails went. The bookings that were sampled were the same after `kill -9`.
- A class with 198 late cancellations and 198 replacements. Records took 2.9 s, and the register and a member's limit under 0.05 s.

## 2027-01-08, of 4e59c00 (a second look, at the same code)
This looked where the review above didn't: mail relays, accounts, searching, slow networks and upgrades. That review's three bugs are still open. Yoga, Ann and Bo are as they were there.

### Bugs, worst first
**1. A mail that's held up can be dropped for good while it still applies, and a waiter then gets a strike for a place that they weren't told of.**
- Input: Yoga is on March 12, with one place. Ann has it, and Bo is waiting. On March 1 mail goes down, and Ann cancels. Mail is back 73 hours later, over a week before the class. Bo stays away, and Ida confirms attendance.
- Right answer: Bo gets "You have a place" once mail is back, as he does after 71 hours. NOTES.md says that people get that email, and only has one dropped "if it no longer applies or the class is over".
- What happened, in a scene: it was never sent, even after a restart. Bo had a no-show and a limit of 3. A "Called off" mail was lost in the same way.
- One refusal can do it too. On the built server, the relay refused mail for 20 seconds, a week before the class. If it said "552 5.2.2 Mailbox full" or "550 Daily sending quota exceeded", the mail was never tried again, and only the server's log told of it. After six other refusals, such as "452 4.2.2 Mailbox full", it came five minutes later.

**2. A member's name can garble the question that tells the instructor who gets a strike.**
- Input: Cy has a place and stays away, Di comes, and Ann left an empty place. Cy changes his name to `di (di@example.com)`, followed by the invisible character U+202E. Ida ticks Di, and presses "Confirm attendance".
- Right answer: she can read that the strikes go to cy@example.com and ann@example.com. NOTES.md says that every name on a register has its address with it, and README.md that instructors tell people apart by those.
- What happened, in Chromium: it read "2 strikes: di (di@example.com) .(moc.elpmaxe@nna) nna dna (moc.elpmaxe@yc)". So the only person that it plainly names is Di, who came. The rows behind it were right.

**3. Searching Records for a strike's reason finds nothing.**
- Input: Ann stays away, and Bo cancels late with nobody waiting. Ida confirms attendance, and opens Records. The rows say "No-show" and "Left an empty place". She types either of those into Search.
- Right answer: she gets the row that says it, as she does for an address, a class or a date.
- What happened, in a scene: no row was found, so it looks as if nobody has such a strike. "Excused" didn't find an excused strike either. "no show", with no hyphen, does work.

**4. "Tick everyone" misses someone whose untick is still being saved.**
- Input: 30 people have places, and each request takes 0.3 s. Ida presses "Tick everyone", and 3 seconds later unticks the first person. Two seconds after that she sees that they did come, and presses "Tick everyone" again.
- Right answer: all 30 are ticked, since that was the last thing that she asked for.
- What happened, in Chromium on the built server: 29 were ticked. That person's box stayed empty, so they'd get a strike unless she noticed it.

### For the owner to decide
- **One place that's canceled late twice can give two strikes.** Cy and then Di are waiting. Ann cancels at 12:00, and Cy gets her place and stays away. Bo cancels at 13:00, and Di gets his and cancels at 14:00. Bo and Di each get a strike, and Ann sees "Left no gap". NOTES.md says both that strikes "fall on those who canceled last" and that such a place "is one strike at most". Here the first wins.
- **"Tick everyone" is slow in a large class.** With 0.3 s for a request, it took 10 s for 30 people and about a minute for 200, though every box shows its tick at once. Reloading after 2 s kept 8 of the 30. The browser asks first, and the page then says that a change wasn't saved.
- **An invitation that has expired keeps its owner out.** Ida invites Ann, who ignores it for nine days. Joining is then refused, and "Forgot your password?" sends nothing. Ann is told to ask for a new invitation, but not whom to ask.
- **A late cancellation can go through on an out-of-date promise.** Ann is told "Your place goes to the first person waiting", and Cy leaves the list while the question is open. She isn't told that nobody is waiting now.
- **The question before disabling someone has only their name,** as in "Disable ann?", though two members may share it. Their places can't be given back.

### What else was tried, and held
- Upgrading the built server from the first release (f2d3c64), with late cancellations, a tick and mail that was still queued. The outcomes were the same, the mail was sent, and booking and walk-ins then worked.
- A mail went out at once while the relay was refusing eight others.
- Post and "Add a guest" with every reply lost for two minutes, and then pressed again. Each was saved once. So were the right ticks, when one reached the server late.
- Strikes don't stay on the screen after signing out and going Back, in a second tab, after a demotion, or when a session ends and a member signs in there.
- Getting a place while "Leave the waiting list?" is open, screens left open across the deadline and the start, and a half-filled Post form after a reload.
- Names made of an emoji, an accent or a control character on the register. Records in another time zone, and Records and People on a phone.
