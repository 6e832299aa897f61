// Booking, waiting, moving and canceling.
import calls { Seen }
import server/backend { Now, Tx, User }
import ../share/details { Terms }
import ../share/policy { booking_limit, history_days, strike_days }
import ./access
import ./allowance { Allowance }
import ./listing { Listing, Standing }
import ./proofs/changes
import ./state { State }

// `past` has the most recent first.
pub data MyClasses { upcoming: List<Listing>, past: List<Listing> }

export query mine(user: User, db: State, now: Now) -> MyClasses {
  var found = MyClasses { upcoming: [], past: [] }
  for listing in access.listings(db, user, since: now - 24h * history_days, now) {
    had_place = listing.standing is :booked or listing.has_canceled_late
    if listing.details.starts_at <= now {
      if had_place or listing.outcome is some(:came) { found.past.insert(0, listing) }
    } else if had_place or listing.standing is :waiting(_) {
      found.upcoming.push(listing)
    }
  }

  found
}

export query my_allowance(user: User, db: State, now: Now) -> Allowance {
  // It misses no class, whoever teaches it.
  claim succeeds and result.strikes == db.strikes_against(user.id, now)
  claim succeeds and result.held == db.bookings_held_by(user.id, now)
  claim succeeds and result.limit == booking_limit(result.strikes)

  Allowance(access.listings(db, user, since: now - 24h * strike_days, now))
}

export mutation book(user: User, edit db: State, edit tx: Tx, id: Text, seen: Seen<Terms>) {
  add_booking(user, edit db, edit tx, id, seen, will_wait: false)
}

// If a place has come free since their screen was drawn, they get it, so this returns where they
// stand.
export mutation join_waiting_list(
  user: User,
  edit db: State,
  edit tx: Tx,
  id: Text,
  seen: Seen<Terms>,
) -> Standing {
  add_booking(user, edit db, edit tx, id, seen, will_wait: true)
  access.listing(db, user, id, access.stored_class(db, id), tx.now).standing
}

// The limit is checked last, so that nobody gives up a place to make room for a booking that would
// be refused anyway. A refusal undoes the whole change.
fn add_booking(
  user: User,
  edit db: State,
  edit tx: Tx,
  id: Str,
  seen: Seen<Terms>,
  will_wait: Bool,
) {
  claim if succeeds {
    db.bookings_held_by(user.id, tx.now) <= max(1, 4 - db.strikes_against(user.id, tx.now))
  }

  claim if succeeds { changes.touches_only_lists(old db, db, tx.now) }
  claim if succeeds { changes.displaces_nobody_but(tx.user_id, old db, db) }
  claim if succeeds { changes.touches_no_class_but([id], old db, db) }
  claim if succeeds and not will_wait { changes.takes_free_place_in(old db, db, id, tx.user_id) }

  terms = access.listing(db, user, id, access.stored_class(db, id), tx.now).details.terms()
  seen.check_unchanged(
    terms,
    message: "This class's start, length or deadline has just changed. Check it, and try again.",
  )
  access.change_own_booking(edit db, edit tx, id, :book(will_wait))
  my_allowance(user, db, tx.now).check_not_exceeded()
}

// Moves the member's place to the class `id`. The old place goes first, so that it doesn't count
// toward their limit. If the booking is then refused, that's undone, and so is its email.
export mutation move_place(
  user: User,
  edit db: State,
  edit tx: Tx,
  old_id: Text,
  id: Text,
  seen: Seen<Terms>,
  knows_deadline_has_passed: Bool = false,
) {
  // Nobody is moved unwarned into a class that they could only cancel late.
  claim if succeeds and not knows_deadline_has_passed {
    db.class_at(id) is some(class) and tx.now <= class.details.deadline()
  }

  // They had just the old place, and now they have just the new one.
  claim if succeeds {
    changes.leaves_freely_in(old db, db, old_id, tx.user_id, tx.now)
  }

  claim if succeeds { changes.takes_free_place_in(old db, db, id, tx.user_id) }
  claim if succeeds { changes.touches_no_class_but([old_id, id], old db, db) }
  claim if succeeds {
    db.bookings_held_by(user.id, tx.now) <= max(1, 4 - db.strikes_against(user.id, tx.now))
  }

  claim if succeeds { changes.touches_only_lists(old db, db, tx.now) }
  claim if succeeds { changes.displaces_nobody_but(tx.user_id, old db, db) }

  if id == old_id { fail calls.invalid("Choose a different class to move to.") }
  access.change_own_booking(edit db, edit tx, old_id, :move_out)
  add_booking(user, edit db, edit tx, id, seen, will_wait: false)

  // This comes last, so that nobody is asked again about a move that would be refused anyway.
  phase = access.listing(db, user, id, access.stored_class(db, id), tx.now).phase
  if phase is :after_deadline and not knows_deadline_has_passed {
    fail calls.invalid(
      "That class's deadline has just passed, so you still have your old place. If you moved now, you couldn't move again, and canceling would be late."
    )
  }
}

export mutation cancel(edit db: State, edit tx: Tx, id: Text, knows_it_is_late: Bool) {
  access.change_own_booking(edit db, edit tx, id, :cancel(knows_it_is_late))
}

export mutation leave_waiting_list(edit db: State, edit tx: Tx, id: Text) {
  access.change_own_booking(edit db, edit tx, id, :stop_waiting)
}
