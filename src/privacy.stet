// Proves that what's shown of a class says nothing about other people's strikes. Nothing calls this
// code. Each function swaps one class for another, and compares what someone is sent.
import server/backend { Now, Staff, User }
import server/private_rows { Private }
import ./access
import ./attendance
import ./class { Class }
import ./notices { Notice }
import ./roster { Roster }
import ./state { State, class_in }
import ./timetable

// Anyone else may have walked in, or been ticked off, excused or given short notice, or not.
// Whether a replacement came can change the viewer's own outcome, which they're meant to see.
spec fn differ_only_for_others(one: Class, other: Class, viewer: Str) -> Bool {
  other == Class {
    ..one,
    excused: other.excused,
    roster: Roster { ..one.roster, places: other.roster.places, walk_ins: other.roster.walk_ins },
  }
    and other.roster.places.map(it => it.member) == one.roster.places.map(it => it.member)
    and other.roster.has_short_notice(viewer) == one.roster.has_short_notice(viewer)
    and other.excused.has(viewer) == one.excused.has(viewer)
    and other.outcome_for(viewer) == one.outcome_for(viewer)
}

// A member's queries get all that they know about a class from `access.listing`.
pub fn a_listing_hides_strikes(
  db: State,
  user: User,
  now: Moment,
  id: Text,
  one: Private<Class>,
  other: Private<Class>,
) -> Bool fails nothing {
  claim if differ_only_for_others(class_in(one), class_in(other), user.id) { result }

  access.listing(db, user, id, one, now) == access.listing(db, user, id, other, now)
}

pub fn a_mail_hides_strikes(
  notice: Notice,
  now: Moment,
  one: Private<Class>,
  other: Private<Class>,
) -> Bool fails nothing {
  claim if differ_only_for_others(class_in(one), class_in(other), notice.member) { result }

  access.letter(notice, one, now) == access.letter(notice, other, now)
}

pub fn a_class_screen_hides_strikes(
  edit db: State,
  user: User,
  now: Now,
  asked_id: Text,
  id: Text,
  other: Private<Class>,
) -> ProofOnly<Bool> fails nothing {
  claim result

  saved = db.classes.get(id) else return proof_only(true)
  before = reply(() => timetable.one(user, db, now, asked_id))
  db.classes.put(id, other)
  after = reply(() => timetable.one(user, db, now, asked_id))
  proof_only(
    if differ_only_for_others(class_in(saved), class_in(other), user.id) {
      identical(before, after)
    }
  )
}

// Another instructor or an admin who asks for a class's list gets the same answer, whatever is in
// it.
pub fn a_refused_register_hides_its_class(
  edit db: State,
  staff: Staff,
  id: Text,
  other: Class,
) -> ProofOnly<Bool> fails nothing {
  claim result

  saved = db.classes.get(id) else return proof_only(true)
  if saved.owner == staff.id { return proof_only(true) }
  before = reply(() => attendance.read_register(staff, db, id))
  db.classes.put(id, Private(saved.owner, other))
  after = reply(() => attendance.read_register(staff, db, id))
  proof_only(identical(before, after))
}

// A refusal can give a secret away too.
type Reply<T, E> = sent(T) | refused(E)

fn reply<T, E>(query: fn() -> T fails E) -> Reply<T, E> {
  :sent(query() catch refusal { return :refused(refusal) })
}
