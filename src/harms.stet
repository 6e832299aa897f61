// What must never happen to a member, whatever the rules for strikes say. Nothing calls this code.
// The lemmas that these promises rest on are in the two parts.
part proofs/late_cancellations, proofs/walk_ins

import ./class { Class }
import ./fairness
import ./roster { LateCancellation, Place, Roster }
import ./walk_ins { WalkIn, WalkIns }

spec fn is_struck(list: Roster, capacity: Size, member: Str) -> Bool {
  fairness.outcome_due(list, capacity, member) is some(:no_show | :left_empty_place)
}

// The same for a late canceler, by their position in the order of forgiveness.
spec fn is_struck_at(list: Roster, capacity: Size, position: Int) -> Bool {
  fairness.late_outcome_due(list, capacity, position) is :left_empty_place
}

// ## Those who come, and a full class

pub proof fn coming_never_gives_anyone_a_strike(
  list: Roster,
  capacity: Size,
  position: Size,
  member: Str,
) {
  require position < list.places.size

  spec ticked = list.places.with_item_at(position, Place { ..list.places[position], came: true })
  claim if is_struck(Roster { ..list, places: ticked }, capacity, member) {
    is_struck(list, capacity, member)
  }
}

// If every place is booked and everyone is ticked off, there's no strike of either kind.
pub proof fn full_attendance_gives_no_strikes(list: Roster, member: Str) {
  require every place in list.places { place.came }
  claim not is_struck(list, list.places.size, member)
}

// Here walk-ins may be what fills the room, even in the place of someone who stayed away. So unlike
// the one above, this still allows a strike for a no-show.
pub proof fn a_full_room_gives_no_strike_for_canceling_late(
  list: Roster,
  capacity: Size,
  member: Str,
) {
  require list.places.count(it => it.came) + list.walk_ins.members.size + list.walk_ins.guests
    == capacity
  claim fairness.outcome_due(list, capacity, member) != :left_empty_place
}

// ## Canceling late

// The first person waiting gets the very place that was given up, so it isn't left counting as
// empty.
pub fn a_place_is_handed_on(edit list: Roster, member: Str, at: Moment, at_short_notice: Bool) {
  proved require list.is_sound() and list.has_place(member) and not list.waiting.is_empty()
  claim list.places.last() is some(place)
    and place.member == (old list).waiting[0]
    and (old list).places.first_where(it => it.member == member)?.seat == place.seat

  capacity = list.places.size
  list.cancel_late(member, at)
  spec position = (old list).places.find_where(it => it.member == member) else 0
  proof moving_to_the_end((old list).places, position)
  prove list.waiting == (old list).waiting
  proof the_last_given_up_is_vacated(list)
  promoted = list.fill(capacity, at_short_notice)
  prove promoted.size == 1
}

// That holds however large the class has grown, and whoever else has left it or stayed away.
pub proof fn other_empty_places_give_no_strikes(list: Roster, capacity: Size, member: Str) {
  require every cancellation in list.late {
    list.taken_out.has(cancellation.seat)
      or any place in list.places { place.seat == cancellation.seat and place.came }
  }

  require list.is_sound(), not list.has_place(member)
  claim not is_struck(list, capacity, member)
}

// Strikes fall on the last few to cancel, and there are never more of them than people who gave up
// a place that's still in the class.
pub proof fn a_place_that_is_taken_out_gives_no_strike(
  list: Roster,
  capacity: Size,
  position: Size,
) {
  require list.is_sound()
  claim if is_struck_at(list, capacity, position) {
    fairness.order_of_forgiveness(list).size - position
      <= list.late.count(it => not list.taken_out.has(it.seat))
  }

  // Those places are either empty or someone else's, and nobody has one that's been taken out.
  proof each_retaken_place_was_given_up(list.late, list.places)
  prove list.late.count(it => fairness.stands_empty(list, it))
      + list.late.count(it => list.places.any(place => place.seat == it.seat))
    <= list.late.count(it => not list.taken_out.has(it.seat))
  prove list.places.count(it => not it.came and fairness.was_given_up(list, it))
    <= list.places.count(place => list.late.any(it => it.seat == place.seat))
}

// If no replacement came and nobody walked in, and each of them left a place of their own that's
// still in the class, nobody who canceled late gets away with it.
pub proof fn replacements_who_stay_away_help_nobody(list: Roster, capacity: Size) {
  require list.is_sound(), list.late.all_distinct(it => it.seat), list.walk_ins == WalkIns {}
  require every cancellation in list.late { not list.taken_out.has(cancellation.seat) }
  require every place in list.places {
    not (place.came
      and (fairness.is_replacement(list, place) or fairness.was_given_up(list, place)))
  }

  require list.late.size + list.places.count(it => not fairness.was_given_up(list, it)) <= capacity
  claim every cancellation in list.late { is_struck(list, capacity, cancellation.member) }

  proof each_place_retakes_one(list.late, list.places)
  prove list.late.count(it => fairness.stands_empty(list, it))
    == list.late.size - list.late.count(it => list.places.any(place => place.seat == it.seat))
  prove fairness.places_left_empty(list, capacity) >= list.late.size
}

// Someone who cancels late and books again can't pass for a friend's replacement, and is no worse
// off either.
pub fn taking_a_place_back_changes_no_outcome(
  edit list: Roster,
  capacity: Size,
  member: Str,
  at: Moment,
  at_short_notice: Bool,
) {
  proved require list.is_sound() and list.has_place(member) and not list.places.any(it => it.came)
  require not list.has_short_notice(member)  // since such a place can't be canceled late
  require list.waiting.is_empty() and list.places.size <= capacity
  claim every came: List<Text> {
    have_same_outcomes(attended_by(list, came), attended_by(old list, came), capacity)
  }

  list.cancel_late(member, at)
  list.join(member)
  proof the_last_given_up_is_vacated(list)
  spec own = (old list).places.first_where(it => it.member == member) else never
  spec position = (old list).places.find_where(it => it.member == member) else 0
  proof moving_to_the_end((old list).places, position)
  prove list.places.size + 1 == (old list).places.size
  prove list.late.first_where(it => it.member == member)?.seat == own.seat
  prove list.vacated_seat_for(member, capacity) == own.seat
  prove list.waiting == [member]
  promoted = list.fill(capacity, at_short_notice)

  prove promoted == [member]
  prove list.late == (old list).late
  prove list.places.size == (old list).places.size
  prove list.places[list.places.size - 1].member == member
  prove list.places[list.places.size - 1] == own
  prove list.places
    == (old list).places.filter(it => it.member != member) + [(old list).places[position]]
  prove is_permutation(list.places, (old list).places)
  prove every came: List<Text> {
    have_same_outcomes(attended_by(list, came), attended_by(old list, came), capacity)
  } by {
    order_of_places_is_ignored(attended_by(list, came), attended_by(old list, came), capacity)
  }
}

spec fn attended_by(list: Roster, came: [Text]) -> Roster {
  Roster { ..list, places: list.places.map(it => Place { ..it, came: came.has(it.member) }) }
}

spec fn have_same_outcomes(one: Roster, other: Roster, capacity: Size) -> Bool {
  every member: Text {
    fairness.outcome_due(one, capacity, member) == fairness.outcome_due(other, capacity, member)
  }
}

// ## Short notice

// That holds whether or not they come, and whatever the instructor does.
pub proof fn short_notice_never_lowers_a_limit(class: Class, member: Str, now: Moment) {
  require class.roster.is_sound(), class.roster.has_short_notice(member)
  claim not class.counts_against(member, now)
}

// They need no warning, and are left with nothing to answer for.
pub fn a_place_at_short_notice_is_free_to_give_up(edit class: Class, member: Str, now: Moment) {
  proved require class.roster.is_sound() and class.roster.has_short_notice(member)
  require class.stage is :scheduled and now < class.details.starts_at
  require class.roster.walk_ins == WalkIns {}  // since it hasn't started
  claim succeeds and fairness.outcome_due(class.roster, class.details.capacity, member) is none

  _ = class.cancel(member, now, knows_it_is_late: false)
}

pub proof fn short_notice_changes_no_other_outcome(
  list: Roster,
  capacity: Size,
  position: Size,
  other: Str,
) {
  require position < list.places.size and other != list.places[position].member

  spec places =
    list.places.with_item_at(position, Place { ..list.places[position], is_short_notice: true })
  claim fairness.outcome_due(Roster { ..list, places }, capacity, other)
    == fairness.outcome_due(list, capacity, other)
}

// ## Walk-ins

pub proof fn a_walk_in_never_gets_a_strike(class: Class, member: Str, now: Moment) {
  require class.roster.walk_ins.members.has(member)
  claim not class.counts_against(member, now)
}

pub fn removing_a_walk_in_undoes_it(edit class: Class, walk_in: WalkIn, now: Moment) {
  claim succeeds and class == old class

  class.add_walk_in(walk_in, now) catch _ { return }
  class.remove_walk_in(walk_in, now)
}

pub fn a_walk_in_gives_no_strike_and_lifts_at_most_one(
  edit class: Class,
  walk_in: WalkIn,
  now: Moment,
) {
  proved require class.roster.is_sound()
  spec before = old class.roster
  claim if succeeds {
    lifts_at_most_one(before, class.roster, class.details.capacity)
  }

  class.add_walk_in(walk_in, now)
  proof one_more_walk_in(before, class.roster, class.details.capacity, walk_in)
}

// Nobody gains a strike, and no two people lose one.
spec fn lifts_at_most_one(before: Roster, after: Roster, capacity: Size) -> Bool {
  (every member: Text {
    is_struck(before, capacity, member) or not is_struck(after, capacity, member)
  })
    and every one: Text {
      every other: Text {
        if is_lifted(before, after, capacity, one) and is_lifted(before, after, capacity, other) {
          one == other
        }
      }
    }
}

spec fn is_lifted(before: Roster, after: Roster, capacity: Size, member: Str) -> Bool {
  is_struck(before, capacity, member) and not is_struck(after, capacity, member)
}
