// The numbers that the server goes by, and that the page explains.

// How far back lists of past classes go.
pub const history_days = 90

// How long a strike counts, from the start of its class.
pub const strike_days = 30

// A place from the waiting list is at short notice if it comes less than this long before the
// start.
pub const short_notice_hours = 2

pub const most_bookings = 4

pub fn booking_limit(recent_strikes: Size) -> Int {
  claim result == if recent_strikes < 4 { 4 - recent_strikes } else { 1 }

  max(1, most_bookings - recent_strikes)
}

// However many strikes someone has, they can still come to a class. Any strike costs a booking, and
// another never helps.
pub proof fn limit_is_fair(strikes: Size, more: Size) {
  claim booking_limit(strikes) >= 1
  claim if strikes > 0 { booking_limit(strikes) < booking_limit(0) }
  claim if more > strikes { booking_limit(more) <= booking_limit(strikes) }
}
