// The tests that `State.rules` makes of a class that has changed. They're written apart from the
// code that makes the changes, so that a slip there isn't repeated here.
import server/members { Member }
import ../share/policy { booking_limit, strike_days }
import ./class { Class }
import ./roster { Roster }

pub fn has_room_for_everyone(class: Class) -> Bool {
  class.roster.places.size <= class.details.capacity
}

pub fn wastes_no_place(class: Class) -> Bool {
  class.roster.waiting.is_empty() or class.roster.places.size >= class.details.capacity
}

// Someone who has canceled late may wait for another place, but can't also have one.
pub fn lists_nobody_twice(class: Class) -> Bool {
  claim result == class.roster.has_nobody_twice()

  list = class.roster
  are_distinct(list.line())
    and are_distinct(list.places.map(it => it.member) + list.late.map(it => it.member))
}

fn are_distinct(members: [Text]) -> Bool {
  claim result == members.all_distinct(it => it)

  Set.of(members).size == members.size
}

pub fn has_turns_in_order(class: Class) -> Bool {
  claim result == class.roster.has_turns_in_order()

  Roster { places, late, last_turn, .. } = class.roster
  for i, it in late {
    if not (it.booked_turn < it.turn <= last_turn) { return false }
    if i > 0 and late[i - 1].turn >= it.turn { return false }
  }

  places.all(it => it.turn <= last_turn)
}

pub fn shares_no_seat(class: Class) -> Bool {
  claim result == class.roster.shares_no_seat()

  Roster { places, late, last_turn, taken_out, .. } = class.roster
  Set.of(places.map(it => it.seat)).size == places.size
    and places.all(it => it.seat <= last_turn)
    and late.all(it => it.seat <= last_turn)
    and taken_out.all(seat => seat <= last_turn and not places.any(it => it.seat == seat))
}

// Those who stay keep their order, and anyone who is new comes after them.
pub fn keeps_order(before: Class, after: Class) -> Bool {
  line = after.roster.line()
  stayed = before.roster.line().filter(member => line.has(member))
  stayed.size <= line.size and line[..stayed.size] == stayed
}

// Who is on the list of `class`, but not on that of `other`.
pub fn only_in(class: Class, other: Class) -> List<Text> {
  class.roster.line().filter(member => not other.roster.is_listed(member))
}

// Who no longer has a place, even if they're still on the list.
pub fn lost_places(before: Class, after: Class) -> List<Text> {
  before.roster.places.map(it => it.member).filter(member => not after.roster.has_place(member))
}

pub fn keeps_others_places(before: Class, after: Class, user_id: Str) -> Bool {
  before.roster.places.all(it => it.member == user_id or after.roster.has_place(it.member))
}

pub fn list_changes_in_time(before: Class, after: Class, now: Moment) -> Bool {
  now < before.details.starts_at
    or (after.roster.line() == before.roster.line() and after.roster.late == before.roster.late)
}

// A late cancellation is recorded just when the user gives up an ordinary place after the deadline,
// and it stays until they have a place again.
pub fn records_late_cancellations(before: Class, after: Class, user_id: Str, now: Moment) -> Bool {
  var expected = before.roster.late.map(it => (it.member, it.at))
  if before.roster.has_place(user_id)
      and not before.roster.has_short_notice(user_id)
      and now > before.details.deadline() {
    expected.push((user_id, now))
  }

  expected.retain(((member, _)) => not after.roster.has_place(member))
  after.roster.late.map(it => (it.member, it.at)) == expected
}

// A new place is at short notice just if it comes to someone who was waiting and hadn't canceled
// late, less than two hours before the start. That doesn't change while they have it.
pub fn records_short_notice(before: Class, after: Class, now: Moment) -> Bool {
  was = before.roster
  after.roster.places.all(place => {
    place.is_short_notice
      == if was.has_place(place.member) {
        was.has_short_notice(place.member)
      } else {
        was.waiting.has(place.member)
          and not was.late.any(it => it.member == place.member)
          and after.details.starts_at - now < 2h
      }
  })
}

// Turns are what "earliest" and "replacement" go by. Whatever is new comes after all that went
// before, and nobody's turn changes, even if they cancel late and get a place again.
pub fn records_turns(before: Roster, after: Roster) -> Bool {
  after.last_turn >= before.last_turn
    and after.late.all(it => {
      before.late.has(it)
        or (it.turn > before.last_turn and had_turn(before, it.member, it.booked_turn))
    })
    and after.places.all(place => {
      if before.has_place(place.member) or before.late.any(it => it.member == place.member) {
        had_turn(before, place.member, place.turn)
      } else {
        place.turn > before.last_turn and after.late.all(it => it.turn < place.turn)
      }
    })
}

fn had_turn(list: Roster, member: Str, turn: Int) -> Bool {
  list.places.any(it => it.member == member and it.turn == turn)
    or list.late.any(it => it.member == member and it.booked_turn == turn)
}

// Seats are what "your place" goes by. Nobody's changes while they have it, and a late cancellation
// names the one that was given up.
pub fn records_seats(before: Class, after: Class) -> Bool {
  (was, list) = (before.roster, after.roster)
  list.places.all(it => not was.has_place(it.member) or has_seat(was, it.member, it.seat))
    and list.late.all(it => was.late.has(it) or has_seat(was, it.member, it.seat))
}

fn has_seat(list: Roster, member: Str, seat: Int) -> Bool {
  list.places.any(it => it.member == member and it.seat == seat)
}

// Only shrinking takes a place out, and no more come back than the class has grown by.
pub fn keeps_places_out(before: Class, after: Class) -> Bool {
  (was_out, out) = (before.roster.taken_out, after.roster.taken_out)
  growth = after.details.capacity - before.details.capacity
  (growth < 0 or out.all(it => was_out.has(it)))
    and Set.of(was_out.filter(it => not out.has(it))).size <= max(0, growth)
}

// A place that was given up late and no longer fits has to be recorded as taken out, or it would
// come back when another is freed.
pub fn has_room_for_vacated_places(class: Class) -> Bool {
  claim if result and class.roster.is_sound() {
    class.roster.vacated().size <= class.details.capacity - class.roster.places.size
  }

  Roster { places, late, taken_out, .. } = class.roster
  seats = places.map(it => it.seat) + late.map(it => it.seat).filter(it => not taken_out.has(it))
  proof if class.roster.is_sound() { roster.counting_seats(class.roster, Set.of(seats)) }
  Set.of(seats).size <= class.details.capacity
}

pub fn keeps_agreed_times(before: Class, after: Class) -> Bool {
  before.roster.is_empty()
    or (after.details.starts_at == before.details.starts_at
      and after.details.minutes == before.details.minutes
      and after.details.deadline() == before.details.deadline())
}

// Strikes are worked out afresh from a class's size, turns and seats, and expire by its start.
pub fn keeps_the_past(before: Class, after: Class, now: Moment) -> Bool {
  now < before.details.starts_at
    or (after.details == before.details and turns_and_seats(after) == turns_and_seats(before))
}

fn turns_and_seats(class: Class) -> List<(Int, Int)> {
  class.roster.places.map(it => (it.turn, it.seat))
}

pub fn stays_called_off(before: Class, after: Class) -> Bool {
  before.stage is not :called_off or after == before
}

// Whether someone other than the instructor may make this change.
pub fn leaves_instructors_part(before: Class, after: Class, is_admin: Bool) -> Bool {
  after.instructor_id == before.instructor_id
    and after.details == before.details
    and ticked(after) == ticked(before)
    and after.roster.walk_ins == before.roster.walk_ins
    and after.excused == before.excused
    and (after.stage == before.stage or (is_admin and after.stage is :called_off))
}

fn ticked(class: Class) -> List<Text> {
  class.roster.places.filter(it => it.came).map(it => it.member)
}

pub fn ticks_in_time(before: Class, after: Class, now: Moment) -> Bool {
  ticked(after) == ticked(before) or (now >= after.details.starts_at and before.stage is :scheduled)
}

pub fn walk_ins_change_in_time(before: Class, after: Class, now: Moment) -> Bool {
  after.roster.walk_ins == before.roster.walk_ins
    or (now >= after.details.starts_at and before.stage is :scheduled)
}

// The members who have just been recorded as walk-ins.
pub fn new_walk_ins(before: Class, after: Class) -> List<Text> {
  after.roster.walk_ins.members.filter(member => not before.roster.walk_ins.members.has(member))
}

pub fn counts_each_walk_in_once(before: Class, after: Class) -> Bool {
  are_distinct(after.roster.walk_ins.members)
    and new_walk_ins(before, after)
      .all(it => it != after.instructor_id and not after.roster.has_place(it))
}

pub fn is_in_use(account: Member?) -> Bool {
  account is some(it) and not it.disabled and not it.invited
}

// A tick may overfill the room, but a walk-in may not.
pub fn has_room_for_new_walk_ins(before: Class, after: Class) -> Bool {
  fits_those_present(after)
    or (new_walk_ins(before, after).is_empty()
      and after.roster.walk_ins.guests <= before.roster.walk_ins.guests)
}

pub fn fits_if_confirmed(class: Class) -> Bool {
  class.stage is not :confirmed or fits_those_present(class)
}

fn fits_those_present(class: Class) -> Bool {
  Roster { places, walk_ins, .. } = class.roster
  places.count(it => it.came) + walk_ins.members.size + walk_ins.guests <= class.details.capacity
}

pub fn confirms_in_time(before: Class, after: Class, now: Moment) -> Bool {
  after.stage is not :confirmed or before.stage is :confirmed or now >= after.details.ends_at()
}

// `classes` has to go back as far as a strike lasts.
pub fn is_within_limit(classes: [Class], member: Str, now: Moment) -> Bool {
  upcoming = classes.filter(it => it.details.starts_at > now and it.stage is :scheduled)
  strikes = classes.count(it => {
    it.outcome_for(member) is some(:no_show | :left_empty_place)
      and not it.excused.has(member)
      and now - it.details.starts_at < 24h * strike_days
  })

  upcoming.count(it => it.roster.is_listed(member)) <= booking_limit(strikes)
}
