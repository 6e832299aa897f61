// Who gets a strike for a class. Strikes aren't saved, but worked out from the class's list, so the
// two can't disagree.
part proofs/strikes

import ../share/outcome { Outcome }
import ./fairness
import ./roster { Place, Roster }

// Returns none for someone who didn't have a place, cancel late or walk in.
pub fn outcome_for(list: Roster, capacity: Size, member: Str) -> Outcome? {
  spec walked_in = list.walk_ins.members.has(member)
  claim if walked_in { result == :came }

  // Someone who came never gets a strike, and a no-show does unless they had short notice.
  claim if not walked_in and list.places.first_where(it => it.member == member) is some(own) {
    (result == :came) == own.came
      and (result == :no_show) == not (own.came or own.is_short_notice)
      and result is some(:came | :no_show | :missed_at_short_notice)
  }

  // Nothing is held against someone who only waited, or who canceled in time.
  claim (result is none)
    == not (walked_in or list.has_place(member) or list.late.any(it => it.member == member))

  // Everyone gets just what they're due, including those who canceled late.
  claim if list.is_sound() { result == fairness.outcome_due(list, capacity, member) }

  if list.walk_ins.members.has(member) { return :came }
  if list.places.first_where(it => it.member == member) is some(place) { return outcome_of(place) }

  position = try list.late_and_absent().find_where(it => it.member == member)
  late_outcomes(list, capacity)[position]
}

pub fn outcome_of(place: Place) -> Outcome {
  if place.came {
    :came
  } else if place.is_short_notice {
    :missed_at_short_notice
  } else {
    :no_show
  }
}

// Returns the outcome of each late canceler who didn't walk in, earliest first.
pub fn late_outcomes(list: Roster, capacity: Size) -> List<Outcome> {
  claim result.size == list.late_and_absent().size
  claim if list.is_sound() {
    every i in 0..result.size { result[i] == fairness.late_outcome_due(list, capacity, i) }
  }

  // Each replacement who came forgives exactly one person, starting from the earliest.
  claim every i in 0..result.size { (result[i] is :forgiven) == (i < forgiven_count(list)) }

  // Nobody gets a strike while someone who canceled after them gets none.
  claim every i in 0..result.size {
    every later in i..result.size {
      if result[i].is_strike() { result[later].is_strike() }
    }
  }

  // There was an empty place in the room for each strike.
  claim every i in 0..result.size {
    if result[i].is_strike() { result.size - i <= capacity - list.present() }
  }

  // A place that was given up late, and that nobody took or walked into, is a strike for someone
  // who wasn't forgiven.
  claim every i in forgiven_count(list)..result.size {
    if result.size - i + list.walk_ins.count()
        <= min(list.vacated().size, capacity - list.places.size) {
      result[i].is_strike()
    }
  }

  (absent, forgiven) = (list.late_and_absent().size, forgiven_count(list))
  first_struck = absent - unused_places(list, capacity)
  List.filled_by(absent, i => {
    if i < forgiven {
      Outcome.forgiven
    } else if i < first_struck {
      :left_no_gap
    } else {
      :left_empty_place
    }
  })
}

// A walk-in could forgive anyone, so each takes the next person that the other replacements don't
// reach. One who had canceled late neither forgives nor needs forgiving.
fn forgiven_count(list: Roster) -> Int {
  claim 0 <= result <= list.late_and_absent().size
  claim if list.is_sound() {
    every i in 0..list.late_and_absent().size {
      fairness.can_forgive_first(list, i + 1) == (i < result)
    }
  }

  absent = Roster { ..list, late: list.late_and_absent() }
  newcomers = list.walk_ins.guests
    + list.walk_ins.members.count(member => not list.late.any(it => it.member == member))
  prove if list.is_sound() { absent.is_sound() }
  prove newcomers == fairness.forgiving_walk_ins(list)

  // The walk-ins can take the last of them, which leaves the rest to those who were ticked off.
  prove every count: Int {
    fairness.can_forgive_first(list, count) == can_pair_first(absent, count - newcomers)
  }

  min(absent.late.size, forgivers(absent).size + newcomers)
}

// Pairs the late cancellations, earliest first, with the replacements who came, until those run
// out. Each takes the earliest replacement that it can, which leaves the most for those after it.
fn forgivers(list: Roster) -> List<Place> {
  // Each one came, and got their place after the cancellation that they forgive.
  claim result.size <= list.late.size
  claim every i in 0..result.size {
    list.places.has(result[i]) and result[i].came and result[i].turn > list.late[i].turn
  }

  // Nobody forgives two people.
  claim every i in 0..result.size {
    every j in 0..i { result[j] != result[i] }
  }

  // The first person who isn't forgiven has no replacement left who could forgive them.
  claim if list.late.get(result.size) is some(next) {
    every place in list.places {
      if place.came and place.turn > next.turn { result.has(place) }
    }
  }

  // No other pairing could forgive the next person too.
  claim if list.is_sound() {
    can_pair_first(list, result.size)
      and (result.size == list.late.size or not can_pair_first(list, result.size + 1))
  }

  var chosen = List<Place>()
  for cancellation in list.late {
    // This is the heart of the last claim, and proofs/strikes.stet has the argument.
    invariant if list.is_sound() { is_best_so_far(list, chosen) }

    candidates =
      list.places.filter(it => it.came and it.turn > cancellation.turn and not chosen.has(it))
    earliest = candidates.min_by(it => it.turn) else break
    prove if list.is_sound() { is_best_so_far(list, chosen + [earliest]) } by {
      earliest_is_best(list, chosen, earliest)
    }

    chosen.push(earliest)
  }

  chosen
}

// The places that were given up late and that nobody used: those in the class that nobody has, and
// those of replacements who didn't come. Each walk-in uses one.
fn unused_places(list: Roster, capacity: Size) -> Int {
  claim result == fairness.places_left_empty(list, capacity)

  // In a saved class the vacated places all fit. roster.stet says why they're trimmed anyway.
  free = min(list.vacated().size, capacity - list.places.size)
    + list.places.count(place => not place.came and list.late.any(it => it.seat == place.seat))
  max(0, free - list.walk_ins.count())
}
