// Who may see and do what. Classes are private rows, so queries and mutations can only get at them
// through these functions.
import calls
import server/backend { Staff, Tx, User }
import server/private_rows { Private }
import ./class { Class }
import ./listing { Listing }
import ./notices { Letter, News, Notice }
import ./proofs/changes
import ./roles { Role }
import ./rules
import ./state { State }

pub fn stored_class(db: State, id: Str) -> Private<Class> {
  db.classes.get(id) else fail calls.not_found("There's no such class.")
}

// ## Members

// Every member may see this much of any class.
pub fn listing(db: State, user: User, id: Str, stored: Private<Class>, now: Moment) -> Listing {
  claim result.is_true_of(state.class_in(stored), user.id, now)

  class = stored.read(private_rows.read_as(stored.owner)) else never
  Listing(id, class, db.name_of(class.instructor_id), user.id, now)
}

// The classes that start after `since`, soonest first.
pub fn listings(db: State, user: User, since: Moment, now: Moment) -> List<Listing> {
  db.classes_after(since).map(((id, stored)) => listing(db, user, id, stored, now))
}

// A mail says nothing about anyone else on the list, or about any strike.
pub fn letter(notice: Notice, stored: Private<Class>, now: Moment) -> Letter? {
  class = stored.read(private_rows.read_as(stored.owner)) else never
  notice.letter(class, now)
}

pub type BookingChange =
  | book(will_wait: Bool)
  | cancel(knows_it_is_late: Bool)
  | move_out
  | stop_waiting

// Every member may change their own booking in any class, without being shown its list.
pub fn change_own_booking(edit db: State, edit tx: Tx, id: Str, change: BookingChange) {
  claim if succeeds { changes.touches_only_lists(old db, db, tx.now) }
  claim if succeeds { changes.displaces_nobody_but(tx.user_id, old db, db) }
  claim if succeeds { changes.touches_no_class_but([id], old db, db) }
  claim if succeeds and change is :move_out {
    changes.leaves_freely_in(old db, db, id, tx.user_id, tx.now)
  }

  claim if succeeds and change is :book(false) {
    changes.takes_free_place_in(old db, db, id, tx.user_id)
  }

  stored = stored_class(db, id)
  var class: Class = stored.read(private_rows.read_as(stored.owner)) else never
  match change {
    :book(will_wait) => class.book(tx.user_id, tx.now, will_wait)
    :cancel(knows_it_is_late) => {
      promoted = class.cancel(tx.user_id, tx.now, knows_it_is_late)
      notices.tell(edit tx, promoted, :got_place, id)
    }
    :move_out => {
      promoted = class.move_out(tx.user_id, tx.now)
      notices.tell(edit tx, promoted, :got_place, id)
    }
    :stop_waiting => class.stop_waiting(tx.user_id, tx.now)
  }

  db.classes.put(id, Private(stored.owner, class))
}

// ## Instructors

const not_yours = "Only this class's instructor can do that."

// A whole class has its list and its strikes, so this is none for anyone but its instructor.
pub fn own_class(staff: Staff, stored: Private<Class>) -> Class? {
  claim (result is not none) == (stored.owner == staff.id)

  stored.read(private_rows.read_as(staff.id))
}

pub fn class_to_show(db: State, staff: Staff, id: Str) -> Class {
  own_class(staff, stored_class(db, id)) else fail calls.forbidden(not_yours)
}

pub fn class_to_change(db: State, tx: Tx, id: Str) -> Class {
  claim if succeeds { db.classes.get(id)?.owner == tx.user_id }

  stored = stored_class(db, id)
  stored.read(private_rows.read_as(tx.user_id)) else fail calls.forbidden(not_yours)
}

pub fn save_own_class(edit db: State, tx: Tx, id: Str, take class: Class) {
  db.classes.put(id, Private(tx.user_id, class))
}

// An admin may too, since an instructor can fall ill or leave. That doesn't show them the list.
pub fn call_off(edit db: State, edit tx: Tx, id: Str) {
  stored = stored_class(db, id)
  if stored.owner != tx.user_id and tx.role < Role.admin.rank() { fail calls.forbidden(not_yours) }
  var class: Class = stored.read(private_rows.read_as(stored.owner)) else never
  class.call_off()
  notices.tell(edit tx, class.roster.line(), :called_off, id)
  db.classes.put(id, Private(stored.owner, class))
}

// Someone who can't sign in can't cancel, so their places would go to waste.
pub fn release_bookings(edit db: State, edit tx: Tx, disabled_member: Str) {
  for (id, _) in db.classes_after(tx.now) {
    invariant changes.touches_only_lists(old db, db, tx.now)

    // So no class is changed twice.
    invariant every key: Text {
      if db.class_at(key)?.roster.is_listed(disabled_member) == true {
        identical(db.classes.row(key), (old db).classes.row(key))
      }
    }

    stored = stored_class(db, id)
    var class: Class = stored.read(private_rows.read_as(stored.owner)) else never
    if class.stage is not :scheduled or not class.roster.is_listed(disabled_member) { continue }
    loss: News = if class.roster.has_place(disabled_member) {
      :lost_place
    } else {
      :lost_waiting_spot
    }

    promoted = class.release(disabled_member, tx.now)
    notices.tell(edit tx, [disabled_member], loss, id)
    notices.tell(edit tx, promoted, :got_place, id)
    db.classes.put(id, Private(stored.owner, class))
  }
}
