// The one thing that a member can do next about a class.
import calls { Seen }
import widgets/dialog
import widgets/toasts
import ../../share/details { Terms }
import ../../src/bookings
import ../../src/listing { Listing }
import ./offers { has_room, is_late_to_cancel }

pub view BookingButton(listing: Listing) {
  live title = listing.details.title
  live decision = calls.deciding_on(listing.details.terms())

  if not listing.phase.is_upcoming() { return }
  match listing.standing {
    :not_listed if has_room(listing) => <button
      class="primary"
      aria-label="Book {@title}"
      on.click={await book(listing, @decision.seen)}
    >
      "Book"
    </button>
    :not_listed => <button
      aria-label="Join waiting list for {@title}"
      on.click={await start_waiting(listing, @decision.seen)}
    >
      "Join waiting list"
    </button>
    :waiting(_) => <button
      aria-label="Leave waiting list for {@title}"
      on.click={await stop_waiting(listing)}
    >
      "Leave waiting list"
    </button>
    :booked => <button aria-label="Cancel {@title}" on.click={await cancel(listing)}>
      "Cancel"
    </button>
    :teaching => {}
  }
}

fn book(listing: Listing, seen: Seen<Terms>) {
  await Server.bookings.book(listing.id, seen)
  announce_place(listing)
}

fn announce_place(listing: Listing) {
  toasts.show("You have a place in {listing.details.title}.", kind: :success)
}

fn start_waiting(listing: Listing, seen: Seen<Terms>) {
  standing = await Server.bookings.join_waiting_list(listing.id, seen)
  if standing is :booked { return announce_place(listing) }
  toasts.show(
    "When it's your turn, you're booked automatically. Leave the list if your plans change."
  )
}

fn stop_waiting(listing: Listing) {
  is_sure = await dialog.confirm(
    "Leave the waiting list for {listing.details.title}?",
    detail: "This is never a strike, but you'll lose your turn.",
    accept: "Leave the list",
    decline: "Keep waiting",
  )

  if is_sure { await Server.bookings.leave_waiting_list(listing.id) }
}

// The server is told which of the two questions they answered, in case the deadline passes
// meanwhile.
fn cancel(listing: Listing) {
  is_late = is_late_to_cancel(listing)
  is_sure = await dialog.confirm(
    "Give up your place in {listing.details.title}?",
    detail: consequence(listing.has_short_notice, is_late, is_anyone_waiting: listing.waiting > 0),
    accept: if is_late { "Cancel late" } else { "Give up my place" },
    decline: "Keep my place",
    is_destructive: is_late,
  )

  if is_sure {
    await Server.bookings.cancel(listing.id, knows_it_is_late: is_late)
  }
}

table consequence(has_short_notice: Bool, is_late: Bool, is_anyone_waiting: Bool) -> Str {
  true  | _     | _     => "You got it at short notice, so this won't count against you."
  false | false | _     => "You're in time, so this won't count against you."
  false | true  | true  => "The deadline has passed. Your place goes to the first person waiting, and you only get a strike if it still ends up unused."
  false | true  | false => "The deadline has passed, and nobody is waiting. You get a strike unless someone takes the place and comes. The sooner you cancel, the better your chance."
}
