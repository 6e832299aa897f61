// How many bookings a member holds, and how many they may.
import calls
import ../share/policy { booking_limit }
import ./listing { Listing }

pub data Allowance { held: Size, limit: Int, strikes: Size }

// `listings` has to go back as far as a strike lasts.
pub fn Allowance.new(listings: [Listing]) -> Allowance {
  strikes = listings.count(it => it.strike_until is not none)
  Allowance { held: listings.count(is_held), limit: booking_limit(strikes), strikes }
}

// Waiting counts too. If it didn't, someone at their limit would have to be passed over for a freed
// place, and those behind them could tell that they had strikes.
pub fn is_held(listing: Listing) -> Bool {
  listing.phase.is_upcoming() and listing.standing is :booked | :waiting(_)
}

pub fn Allowance.check_not_exceeded(self) {
  claim succeeds == (@held <= @limit)

  if @held <= @limit { return }
  limit = @limit.with_noun("booking", "bookings")
  reason = if @strikes == 0 {
    ""
  } else {
    " while you have {@strikes.with_noun("recent strike", "recent strikes")}"
  }

  fail calls.invalid("You can hold {limit} at once{reason}, counting waiting lists.")
}
