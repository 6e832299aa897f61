# Notes

## Open questions about the spec
1. **What if one place is canceled late twice?** Ann cancels late, Bo gets her place and cancels late too, and Cy takes it and comes. Cy forgives exactly one person, Ann, but the place was used, so Bo gets no strike either. If the class had other places free when Bo and Cy booked, they count as having taken those, so Bo's place stays empty and he gets one. In general there are never more strikes for late cancellations than places that were given up late and went unused, and they fall on those who canceled last.
2. **Who is a replacement in a class that wasn't full?** Anyone who gets a place after a late cancellation, from the waiting list or by booking. If nobody does, the cancellation is a strike even though nobody was turned away.
3. **What if a replacement doesn't come?** They get a strike for the no-show, and forgive nobody. So the person who canceled gets one too, and can work out that a replacement has a strike if they know who was waiting. The alternative is to strike only the no-show.
4. **Is it late to cancel a place that you only got after the deadline?** Yes, since the spec makes no exception. People are told so while they wait, and leaving the waiting list is always free. But someone who is given a place a second before the class gets a no-show if they aren't there. The alternative is a cutoff, or having them accept it.
5. **Who is "the instructor" if there are several?** The one who posted the class. Other instructors and admins can't see its strikes, though all of a member's strikes count toward their limit. So nobody can excuse or correct the strikes of an instructor who has been demoted or disabled.
6. **How recent, and how many fewer?** A strike counts for 30 days from the start of its class. A member may hold 4 bookings, less one for each strike, and always at least 1.
7. **May an instructor let someone off, as for an illness?** The spec doesn't say. They may excuse a strike from their own class, which never moves it to anyone else.
8. **Is someone who gets a place back a replacement?** Ann cancels late, Cy gets her place, and Ann waits. Bo then cancels late, and Ann gets his. She doesn't forgive him, or anyone could cancel and rebook to clear a friend. But she has his place, so it's unused just if she doesn't come. Cy got his before Bo canceled, and makes no difference to Bo.
9. **Which wins, "earliest first" or "only if your place goes unused"?** Ann and then Bo cancel late. Ann's replacement stays away, and Bo's comes. Earliest first wins, so Ann is forgiven, and Bo gets the strike although his own place was used.
10. **Should any instructor be able to take a member out of everyone's classes?** Disabling a member and enabling them again drops all their bookings, and they get no email. The alternative is to leave disabling to admins.
11. **May a class's length change after people sign up?** Yes, even from one hour to eight after the deadline, and nobody is emailed. The alternative is to fix it, as the start is.
12. **Should there be limits on accounts and mail?** There are none. Someone with strikes can join again under another address, and two accounts that pass a place back and forth cause an email each time. Joining by invitation only (share/joining.stet) would curb both.

## Rules that always hold
Who may see and do what:
- A visitor can only join, sign in or reset a password.
- A member sees the timetable, how full each class is, and their own bookings and strikes. They never see who else is on a list.
- An instructor also posts classes. For their own classes alone, they see the list, edit the details, tick off who came, and see and excuse strikes. They can invite and disable members.
- An admin is an instructor who also gives out roles, and can call off anyone's class.
- Only the class's instructor and the member concerned can see a strike. A class never passes to another instructor.

Places:
- A class never has more people booked than places, and nobody is on its list twice.
- Nobody waits while a place is free, and a freed place goes to the first person waiting.
- Nobody can book for you. Nobody can take your place away, unless your account is disabled.
- Nobody books or cancels once a class has started or been called off.
- Giving up a place after the deadline is a late cancellation, and nothing else is.
- A class's start and deadline don't change while anyone is on its list.
- Nobody makes a booking that takes them over their limit.

Strikes:
- Nobody is ticked off before a class starts, and there are no strikes until its instructor confirms who came, after it ends.
- Each no-show is a strike, and so is each late cancellation that left an empty place.
- Someone who came never gets a strike, and nobody gets two for one class.
- A replacement who comes forgives exactly one person, and those who canceled earliest are forgiven first.
- A class that's called off gives no strikes.
- Once a class has started, its size, who had which place and the order in which people booked and canceled never change.

## Other rules that a user would notice
- A spot on a waiting list counts as a booking, so nobody is ever passed over for being at their limit.
- A booking stops counting toward the limit when its class starts. A new strike never takes away a booking that you already hold.
- Canceling at the very moment of the deadline is still in time. A late cancellation is only made once you've been warned that it's late.
- If you cancel late and then get a place in that class again, it's for you as though you had never canceled: you have no late cancellation, and your booking dates from when you first had the place.
- An empty place that nobody gave up late isn't held against those who canceled late: one that was added, or that of a no-show or a disabled member who replaced nobody. Nor is a place that the instructor takes out of the class, unless they put it back.
- A booking is refused if the class's time or deadline has changed since you saw it.
- An instructor can't book their own class.
- A class can grow, which gives places to those waiting, but can't shrink below the number booked. Its length can change too. It can't be edited once it has started.
- A class can be called off until its attendance is confirmed, and that can't be undone.
- An instructor can reopen attendance to correct it. The class's strikes are lifted until it's confirmed again.
- A class starts within a year of being posted. A weekly class keeps its time of day in the instructor's time zone when the clocks change.
- People get an email when they're given a place from the waiting list, and when their class changes location or is called off. One that's held up says what's true when it's sent, and is dropped if it no longer applies or the class is over.
- Disabling an account gives up its upcoming bookings, with no strikes. The classes of an instructor who is disabled or demoted stay until an admin calls them off.
- Only someone who has a place can be ticked off, so a walk-in forgives nobody.
- Lists of past classes go back 90 days.
- If two people on a register or in an instructor's records have the same name, apart from capitals, accents and spacing, their email addresses are shown too.
