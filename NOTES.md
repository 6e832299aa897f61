# Notes

## Open questions about the spec
None.

## Rules that always hold
Who may see and do what:
- A visitor can only join, sign in or reset a password.
- A member sees the timetable, how full each class is, and their own bookings and strikes. They never see who else is on a list, or another member's name or address. They learn nothing about other walk-ins, beyond their own outcome.
- An instructor also posts classes. For their own classes alone, they see the list, edit the details, tick off who came, record walk-ins, and see and excuse strikes. They can invite members and withdraw their invitations.
- An admin is an instructor who also gives out roles, and can call off anyone's class. Only an admin disables or enables an account.
- Only the member concerned and the instructor who posted the class can see a strike, and not other instructors or admins. A class never passes to another instructor.

Places:
- A class never has more people booked than places, and nobody is on its list twice.
- Nobody waits while a place is free, and a freed place goes to the first person waiting.
- Nobody can book for you. Only an admin, by disabling your account, can take your place away.
- Nobody books, cancels or moves once a class has started or been called off.
- Giving up a place after the deadline is a late cancellation, unless it came at short notice. Nothing else is.
- A class's start, length and deadline don't change while anyone is on its list.
- Nobody makes a booking or a move that leaves them over their limit.
- A move never leaves a member with both places, or with neither. One that's refused changes nothing for anyone, and sends no email.
- Nobody moves into a class whose deadline has passed without having been warned.
- A confirmed class never has more people present than places. Those present are the people ticked off, plus the walk-ins.

Strikes:
- Nobody is ticked off or walks in before a class starts, and there are no strikes until its instructor confirms who came, after it ends.
- Each no-show is a strike, and so is each late cancellation that left an empty place. But a place that you're handed at short notice never lowers your limit, and your excuse changes nobody else's outcome.
- Someone who came never gets a strike, even if they canceled late and then walked in. Nobody gets two for one class.
- Adding a walk-in never gives anyone a strike, and lifts at most one.
- If a class was full, nobody gets a strike for canceling late.
- A place that the instructor has taken out of a class, and hasn't put back, never gives anyone a strike.
- A replacement who comes forgives exactly one person, and those who canceled earliest are forgiven first.
- A class that's called off gives no strikes.
- Once a class has started, its size, who had which place and the order in which people booked and canceled never change.

Mail:
- A mail about a class is only dropped once it no longer applies or the class is over. Until then it's tried again, at least every ten minutes, whatever the relay answered.

## Other rules that a user would notice
Booking and canceling:
- A member may hold 4 bookings, less one for each strike from anyone's class, and always at least 1. A strike counts for 30 days from the start of its class, and never takes away a booking that you already hold.
- A booking counts toward the limit until its class starts. So does a spot on a waiting list, so nobody is ever passed over for being at their limit. Leaving a waiting list is always free.
- At the very moment of a deadline, it hasn't yet passed. A late cancellation is only made once you've been warned that it's late.
- A booking is refused if you teach the class, or if its start, length or deadline has changed since you saw it.

Moving to another class:
- A member can move a place from its class's page, for as long as canceling it wouldn't be late. A spot on a waiting list can't be moved, and a move never joins a waiting list.
- They pick from the upcoming classes that have a free place, whoever teaches them, soonest first. Each shows its title, instructor, start and deadline. Those that they teach, have a place in or are waiting for are left out, and if none is left the page says so.
- They're asked before they move, and warned if the new class's deadline has already passed. If it passes while the question is open or their request is on its way, the move is refused with that warning, and they can choose the class again.
- A move is otherwise just like canceling in time and then booking, and is refused with the reason wherever that booking would be. So someone who is at their limit can move, they can be someone's replacement, and moving into a class that they canceled late is booking it again. The old class drops out of their classes, and they get no email.

Short notice:
- A place is at short notice if it comes to someone who was waiting, less than two hours before the start, whatever freed it and whatever the deadline. Every other place is ordinary, including a free one that you take yourself, even by asking to wait just as it comes free.
- Someone who canceled late in that class and gets a place again is never at short notice. Getting that place wipes the cancellation, so if they're then disabled and enabled, they start afresh.
- The email that gives the place and the class's page say that it won't count against them, and ask them to free it if they can't come. Giving it up needs no warning, and booking again afterward is a new, ordinary booking.
- If they stay away, the member, the register and Records show "Excused: short notice", and the instructor can't restore the strike. If the place goes unused, whether they miss it or give it up, any earlier late cancellation of it still counts.

Who answers for a late cancellation:
- A replacement is anyone who gets a place after a late cancellation, from the waiting list, by booking or by walking in. If nobody does, the cancellation is a strike even though nobody was turned away.
- A replacement who doesn't come forgives nobody, so the person who canceled gets a strike, unless a walk-in uses the place. If they know who was waiting, they can work out that the replacement stayed away.
- "Earliest first" wins over "only if your place goes unused". If Ann and then Bo cancel late, and only Bo's replacement comes, Ann is forgiven and Bo gets the strike.
- There are never more strikes for late cancellations than places that were given up late and went unused. They fall on those who canceled last, even if two of them held the same place, or if one's own place was taken out. Ann cancels late, and Cy gets her place and stays away. Bo then cancels late, and Di gets his and cancels late too. Two places went unused, so Bo and Di each get a strike, and Ann gets none.
- A place that's canceled late twice adds one strike at most to the count. Ann cancels late, Bo gets her place and cancels late too, and Cy takes it and comes. Cy forgives Ann, and the place was used, so Bo gets no strike either. If the class had other places free when Bo and Cy booked, they count as having taken those, so Bo's stays empty and he gets one.
- An empty place that nobody gave up late isn't held against those who canceled late: one that was added, or that of a no-show or a disabled member who replaced nobody.
- If you cancel late and book straight back with nobody waiting, it's as though you had never canceled, for everyone.
- If you get a place again in any other way, you have no late cancellation, and your booking dates from when you first had a place. Ann cancels late, Cy gets her place, and Ann waits. Bo then cancels late, and Ann gets his. She doesn't forgive him, or anyone could cancel and rebook to clear a friend. But she has his place, so it's unused just if she doesn't come. Cy got his before Bo canceled, and makes no difference to Bo.

Walk-ins:
- A walk-in is a member, or a guest with no account, who is only counted. They can be added and removed just when people can be ticked off.
- Someone who was waiting or canceled late is added from their row, in any order. Anyone else is found by part of their name or address. The search shows up to 50 matches, with the shortest matching addresses first, and includes people who would be refused.
- These are refused, with the reason: someone who has a place or is already a walk-in, the class's instructor, a disabled account, and an invitation that hasn't been accepted. A walk-in who is disabled later stays recorded.
- Walking in isn't booking. It works whatever the member's limit, sends no mail, and changes nobody's place or position on the list. Removing a walk-in leaves everything as though they had never been added.
- A walk-in is refused once those present fill the class, so one may use the place of someone who hasn't come, who is still a no-show. A tick is never refused for lack of room. If too many are then present, the register says so, and attendance can't be confirmed until that's put right.
- A walk-in is a replacement who came, and got their place after every cancellation. Each also uses a place that was given up late and would otherwise have gone unused, while any is left, including that of a replacement who stayed away.
- A late canceler who walks in came, and drops out of the order of forgiveness. They use a place as any walk-in does, but forgive nobody. A replacement who would have forgiven them can forgive the next person, if they got their place after that cancellation too.
- A member who walked in sees "Came", on the class's page and among their past classes, once attendance is confirmed. Until then they see nothing of it.
- Turnout in Records counts walk-ins among those who came, and shows how many there were. A late canceler who walked in also counts as having canceled late.

Running a class:
- A class starts within a year of being posted, and if any week of a weekly class doesn't, none is posted. A weekly class keeps its time of day in the instructor's time zone when the clocks change.
- A class can be edited until it starts. It can be called off until its attendance is confirmed, and that can't be undone.
- A class can grow, which gives places to those waiting, but can't shrink below the number booked. Shrinking takes other free places first, and then those that were given up late, earliest first. Those stay out, whatever else comes free, until the class grows. They then come back before any new place, starting from the last to be given up.
- From the start of a class, its instructor's page has the names first, and keeps "Add walk-in" on the screen. The details and "Call off" come last.
- Only someone who has a place can be ticked off. Each ends up as the instructor last asked on that screen, by their box or by "Tick everyone", however slowly the changes are saved.
- Confirming is refused if the ticks or the walk-ins have changed since the instructor saw them. Reopening attendance to correct it lifts the class's strikes until it's confirmed again.
- Excusing a strike, as for an illness, never moves it to anyone else. The excuse still stands if attendance is corrected.
- Lists of past classes go back 90 days.
- The search in Records finds a strike by the name, address, class, date, reason and status that its row shows, in upper or lower case. The one in People also finds those who are "Invited" or "Disabled".
- Every name on a register, in the search for a walk-in or in Records has its email address with it, in full, even on a phone.

Accounts and mail:
- People get an email when they're given a place from the waiting list, and when their class changes location or is called off.
- A mail that's held up says what's true when it's sent, and an address that keeps being refused holds up nobody else's. One that the relay reads and never confirms may arrive more than once. One that an earlier release gave up on in the 30 days before the upgrade is tried again too.
- Disabling an account gives up its upcoming bookings, with no strikes. The member gets one email for each place or waiting spot, which names the class and its time, and no longer applies if they're back on that list or the class is called off. Any other mail waits until they're enabled.
- An instructor may withdraw any member's invitation that hasn't been accepted, even one that an admin has disabled, which frees the address.
