# Reviews

## 2027-01-08, of c51f289 (after moves were added)
Unless a case says otherwise, Ida's Yoga is on Tuesday from 18:00 to 19:00, with two places and a deadline of 06:00. Ann and Bo booked on Monday. Each case was seen in a scene, which runs the real server.

### Bugs, worst first
**1. A late canceler gets a strike for a place that was taken out of the class, if someone else's comes free.**
- Input: nobody is waiting. Ann cancels at 12:00. Ida shrinks the class to one place, which is Bo's. An admin then disables Bo. Nobody comes, and Ida confirms attendance.
- Right answer: Ann sees "Left no gap", and has a limit of 4. NOTES.md says that neither "a place that the instructor takes out of the class, unless they put it back" nor that of "a disabled member who replaced nobody" is held against her. She does get that answer if Bo stays away without being disabled.
- What happened: Ann sees "Left an empty place", and has a strike and a limit of 3. The same happens if Cy starts waiting after the class shrinks, gets Bo's place and stays away.
- It also happens with no admin. Cy is waiting, and at 16:10 Ida adds a third place, which he gets at short notice. Ann cancels, Ida goes back to two places, and Cy gives his up. Only Bo comes, and Ann has a strike.

**2. A member can move into a class whose deadline has passed without being warned.**
- Input: Spin is on Monday at 18:00, with a deadline of 12:00. At 11:59:30 Ann chooses "Move here" on Spin. She leaves the question open for two minutes, and presses "Move my place".
- Right answer: she's warned before the move is made. NOTES.md says that members are "warned if the new class's deadline has already passed". She's trading a place that she could cancel freely for one that she can't.
- What happened: the question still said only "It lasts 60 minutes, and its deadline is Monday, Mar 1 at 12:00 PM. You give up your place in Yoga, with no strike." The move was made. She then couldn't move again, and canceling would be late.

**3. A mail that's held up until the class has started tells its reader to cancel, which they can't.**
- Input: Cy is waiting. Mail is down from 15:00 to 18:05. Ann cancels at 15:00, and Cy gets her place. Bo and a guest come, and Ida confirms attendance.
- Right answer: a mail that's held up "says what's true when it's sent" (NOTES.md). By then the list is closed, and staying away is a strike whether or not the place is used.
- What happened: after 18:05 Cy was sent "If you can't come, cancel as soon as you can. That's only a strike if the place goes unused." His cancellation was refused with "This class has already started." He was a no-show, although the guest used the place.

### For the owner to decide
The first two are the open questions in NOTES.md.
- **A place can't be moved after its deadline,** though the ticket offers a move to anyone who has a place. That includes a waiter who only got theirs after the deadline. Cy is handed Ann's at 12:00, and never has a chance to move it.
- **Someone whom a strike has left over their limit can't move,** though they'd hold no more than before. The page offers the move, and only refuses it at the last press.
- **A class whose instructor is disabled is still offered for a move,** with no warning. Ann gave up Yoga for one, and her place went to Cy at once.
- **A move goes through if the new class's title or location has changed** while the question was open. Ann agreed to Pilates in the main hall, and was booked for Boxing in another town, with the message "You've moved to Pilates."
- **A waiter who is never told about their place still gets a strike.** In bug 3, Cy's mail only came after the start.

These gaps are already settled in README.md or NOTES.md. Each behaves as described there, and could still hurt someone:
- Ann and then Bo cancel late, and only Bo's replacement comes. Bo gets the strike, although his own place was used.
- A late canceler who gets a strike in a fully booked class can tell that the replacement stayed away.
- Someone at short notice can give up their place and book again, to forgive a friend. Moving out and back now does that too.
- Nobody can excuse a demoted instructor's strikes, not even an admin.
- Someone with a strike can join again as ann+2@example.com, with a limit of 4. Two accounts that passed a place back and forth 20 times caused 20 mails.
- Addresses that differ from ann@example.com only by a Cyrillic letter are accepted.

### What else was tried, and held
- Moving with a double press, with Escape while it's being sent, with every reply lost for 90 seconds, and just before a restart. The screens were looked at on a phone, with 25 classes to choose from.
- Double presses on Post, Excuse and "Add a guest". A weekly class in the hour that the clocks skip, and editing one in the hour that they repeat. Mail in six time zones and an unknown one, and with control characters in the title.
- An instructor inviting or withdrawing an admin, another instructor or an existing member, and ADMIN_EMAIL set to a member's address.
- The built server, with about 400 members and 1,010 classes. Of 200 who raced to move to 50 places, just 50 did. The rest kept their places, and 50 mails went. The bookings that were sampled were the same after `kill -9`.
- A class with 198 late cancellations and 198 replacements. Records took 2.9 s, and the register and a member's limit under 0.05 s.
