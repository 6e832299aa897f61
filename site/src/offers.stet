// What the page offers a member in a class, going by its listing. The server has the last word.
import ../../src/listing { Listing }

pub fn has_room(listing: Listing) -> Bool {
  listing.phase.is_upcoming() and listing.booked < listing.details.capacity
}

pub fn is_late_to_cancel(listing: Listing) -> Bool {
  listing.phase is :after_deadline and not listing.has_short_notice
}

pub fn can_move(listing: Listing) -> Bool { obstacle_to_moving(listing) is none }

pub fn obstacle_to_moving(listing: Listing) -> Text? {
  if listing.phase is :called_off { return "This class has been called off." }
  if not listing.phase.is_upcoming() { return "This class has already started." }
  if listing.standing is :waiting(_) { return "A spot on a waiting list can't be moved." }
  if listing.standing is not :booked { return "You don't have a place in this class." }
  if is_late_to_cancel(listing) {
    return "The deadline has passed, so your place can't be moved. You still have it."
  }

  none
}
