// The outcome that each person is due, as NOTES.md gives it. None of this runs. strikes.stet is
// proved to agree with it, so it mustn't call anything there.
import ../share/outcome { Outcome }
import ./roster { LateCancellation, Place, Roster }

pub spec fn outcome_due(list: Roster, capacity: Int, member: Str) -> Outcome? {
  if list.walk_ins.members.has(member) { return :came }
  if list.places.any(it => it.member == member and it.came) { return :came }
  if list.places.any(it => it.member == member and it.is_short_notice) {
    return :missed_at_short_notice
  }

  if list.places.any(it => it.member == member) { return :no_show }
  late_outcome_due(
    list,
    capacity,
    try order_of_forgiveness(list).find_where(it => it.member == member),
  )
}

// A late canceler who walks in drops out of it.
pub spec fn order_of_forgiveness(list: Roster) -> List<LateCancellation> {
  list.late.filter(it => not list.walk_ins.members.has(it.member))
}

// Forgiveness starts from the earliest cancellation, and the empty places are counted back from the
// last.
pub spec fn late_outcome_due(list: Roster, capacity: Int, position: Int) -> Outcome {
  if can_forgive_first(list, position + 1) {
    :forgiven
  } else if order_of_forgiveness(list).size - position <= places_left_empty(list, capacity) {
    :left_empty_place
  } else {
    :left_no_gap
  }
}

// The first `count` can each have a replacement of their own if enough people came after each, for
// that one and the rest of them. Walk-ins come after everyone.
pub spec fn can_forgive_first(list: Roster, count: Int) -> Bool {
  every i, cancellation in order_of_forgiveness(list) {
    if i < count {
      came_after(list.places, cancellation.turn) + forgiving_walk_ins(list) >= count - i
    }
  }
}

pub spec fn forgiving_walk_ins(list: Roster) -> Int {
  list.walk_ins.guests
    + list.walk_ins.members.count(member => every it in list.late { it.member != member })
}

pub spec fn came_after(places: [Place], turn: Int) -> Int {
  places.count(it => it.came and it.turn > turn)
}

// Every walk-in uses a place that would otherwise have stayed empty, while any is left.
pub spec fn places_left_empty(list: Roster, capacity: Int) -> Int {
  max(0, places_for_walk_ins(list, capacity) - list.walk_ins.members.size - list.walk_ins.guests)
}

// The places that were given up late, are still in the class, and have nobody ticked off in them.
// One that was given up more than once is counted at its last cancellation.
pub spec fn places_for_walk_ins(list: Roster, capacity: Int) -> Int {
  min(list.late.count(it => stands_empty(list, it)), capacity - list.places.size)
    + list.places.count(it => not it.came and was_given_up(list, it))
}

pub spec fn stands_empty(list: Roster, cancellation: LateCancellation) -> Bool {
  was_never_retaken(list, cancellation) and not list.taken_out.has(cancellation.seat)
}

pub spec fn was_never_retaken(list: Roster, cancellation: LateCancellation) -> Bool {
  (every place in list.places { place.seat != cancellation.seat }) and every other in list.late {
    other.seat != cancellation.seat or other.turn <= cancellation.turn
  }
}

pub spec fn was_given_up(list: Roster, place: Place) -> Bool {
  any cancellation in list.late { cancellation.seat == place.seat }
}

pub spec fn is_replacement(list: Roster, place: Place) -> Bool {
  any cancellation in list.late { cancellation.turn < place.turn }
}
