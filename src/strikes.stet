// Who gets a strike for a class. Strikes aren't saved, but worked out from the class's list, so the
// two can't disagree.
part proofs/strikes

import ../share/outcome { Outcome }
import ./fairness
import ./roster { Place, Roster }

// Returns none for someone who neither had a place nor canceled late.
pub fn outcome_for(list: Roster, capacity: Size, member: Str) -> Outcome? {
  // Someone who came never gets a strike, and a no-show does unless they had short notice.
  claim if list.places.first_where(it => it.member == member) is some(own) {
    (result == :came) == own.came
      and (result == :no_show) == not (own.came or own.is_short_notice)
      and result is some(:came | :no_show | :missed_at_short_notice)
  }

  // Nothing is held against someone who only waited, or who canceled in time.
  claim (result is none) == not (list.has_place(member) or list.late.any(it => it.member == member))

  // Everyone gets just what they're due, including those who canceled late.
  claim if list.is_sound() { result == fairness.outcome_due(list, capacity, member) }

  if list.places.first_where(it => it.member == member) is some(place) { return outcome_of(place) }

  position = try list.late.find_where(it => it.member == member)
  late_outcomes(list, capacity)[position]
}

pub fn outcome_of(place: Place) -> Outcome {
  if place.came {
    :came
  } else if place.is_short_notice {
    :missed_at_short_notice
  } else {
    :no_show
  }
}

// Returns the outcome of each late cancellation, earliest first.
pub fn late_outcomes(list: Roster, capacity: Size) -> List<Outcome> {
  claim result.size == list.late.size
  claim if list.is_sound() {
    every i in 0..result.size { result[i] == fairness.late_outcome_due(list, capacity, i) }
  }

  // Each replacement who came forgives exactly one person, starting from the earliest.
  claim every i in 0..result.size { (result[i] is :forgiven) == (i < forgivers(list).size) }

  // Nobody gets a strike while someone who canceled after them gets none.
  claim every i in 0..result.size {
    every later in i..result.size {
      if result[i].is_strike() { result[later].is_strike() }
    }
  }

  // There was an empty place in the room for each strike.
  claim every i in 0..result.size {
    if result[i].is_strike() {
      result.size - i <= capacity - list.places.count(it => it.came)
    }
  }

  // A place that was given up late, and that nobody took, is a strike for someone who wasn't
  // forgiven.
  claim every i in forgivers(list).size..result.size {
    if result.size - i <= min(list.vacated().size, capacity - list.places.size) {
      result[i].is_strike()
    }
  }

  forgiven = forgivers(list).size
  first_struck = list.late.size - unused_places(list, capacity)
  List.filled_by(list.late.size, i => {
    if i < forgiven {
      Outcome.forgiven
    } else if i < first_struck {
      :left_no_gap
    } else {
      :left_empty_place
    }
  })
}

// Pairs the late cancellations, earliest first, with the replacements who came, until those run
// out. Each takes the earliest replacement that it can, which leaves the most for those after it.
fn forgivers(list: Roster) -> List<Place> {
  // Each one came, and got their place after the cancellation that they forgive.
  claim result.size <= list.late.size
  claim every i in 0..result.size {
    list.places.has(result[i]) and result[i].came and result[i].turn > list.late[i].turn
  }

  // Nobody forgives two people.
  claim every i in 0..result.size {
    every j in 0..i { result[j] != result[i] }
  }

  // The first person who isn't forgiven has no replacement left who could forgive them.
  claim if list.late.get(result.size) is some(next) {
    every place in list.places {
      if place.came and place.turn > next.turn { result.has(place) }
    }
  }

  // No other pairing could forgive the next person too.
  claim if list.is_sound() {
    fairness.can_forgive_first(list, result.size)
      and (result.size == list.late.size or not fairness.can_forgive_first(list, result.size + 1))
  }

  var chosen = List<Place>()
  for cancellation in list.late {
    // This is the heart of the last claim, and proofs/strikes.stet has the argument.
    invariant if list.is_sound() { is_best_so_far(list, chosen) }

    candidates =
      list.places.filter(it => it.came and it.turn > cancellation.turn and not chosen.has(it))
    earliest = candidates.min_by(it => it.turn) else break
    prove if list.is_sound() { is_best_so_far(list, chosen + [earliest]) } by {
      earliest_is_best(list, chosen, earliest)
    }

    chosen.push(earliest)
  }

  chosen
}

// The places that were given up late and that nobody used: those that nobody has, unless the class
// has shrunk to leave them out, and those of replacements who didn't come.
fn unused_places(list: Roster, capacity: Size) -> Int {
  claim result == fairness.places_left_empty(list, capacity)

  min(list.vacated().size, capacity - list.places.size)
    + list.places.count(place => not place.came and list.late.any(it => it.seat == place.seat))
}
