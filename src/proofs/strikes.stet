// Why taking the earliest replacement each time forgives as many people as any pairing could.
part of strikes

// Whether those who were ticked off are enough for the first `count`, with no help from walk-ins.
spec fn can_pair_first(list: Roster, count: Int) -> Bool {
  every i, it in list.late {
    if i < count { fairness.came_after(list.places, it.turn) >= count - i }
  }
}

// How many of those who came after `turn` haven't yet forgiven anyone.
spec fn spare(places: [Place], chosen: [Place], turn: Int) -> Int {
  places.count(it => it.came and it.turn > turn and not chosen.has(it))
}

// What's true of `forgivers` once it has paired off the first `chosen.size` cancellations.
spec fn is_best_so_far(list: Roster, chosen: [Place]) -> Bool {
  has_had_enough(list, chosen) and has_wasted_nobody(list, chosen) and took_earliest(list, chosen)
}

spec fn has_had_enough(list: Roster, chosen: [Place]) -> Bool {
  every i, it in list.late {
    if i < chosen.size {
      fairness.came_after(list.places, it.turn)
        >= chosen.size - i + spare(list.places, chosen, it.turn)
    }
  }
}

// From some cancellation on, each replacement has either gone to one of those, or is still there
// for the next.
spec fn has_wasted_nobody(list: Roster, chosen: [Place]) -> Bool {
  next = list.late.get(chosen.size) else return true
  any i in 0..=chosen.size {
    fairness.came_after(list.places, list.late[i].turn)
      <= chosen.size - i + spare(list.places, chosen, next.turn)
  }
}

spec fn took_earliest(list: Roster, chosen: [Place]) -> Bool {
  next = list.late.get(chosen.size) else return true
  every it in list.places {
    if it.came and it.turn > next.turn and not chosen.has(it) {
      every taken in chosen { taken.turn <= it.turn }
    }
  }
}

proof fn all_are_spare(places: [Place], chosen: [Place], turn: Int) {
  require every taken in chosen { taken.turn <= turn }
  claim spare(places, chosen, turn) == fairness.came_after(places, turn)
}

proof fn one_fewer_is_spare(places: [Place], chosen: [Place], taken: Place, turn: Int) {
  require places.all_distinct(it => it.member), places.has(taken), not chosen.has(taken)
  require taken.came and taken.turn > turn
  claim spare(places, chosen + [taken], turn) == spare(places, chosen, turn) - 1
  claim spare(places, chosen, turn) <= fairness.came_after(places, turn)
}

proof fn earliest_is_best(list: Roster, chosen: [Place], earliest: Place) {
  require list.is_sound(), is_best_so_far(list, chosen), chosen.size < list.late.size
  require list.places.has(earliest), not chosen.has(earliest)
  require earliest.came and earliest.turn > list.late[chosen.size].turn
  require every it in list.places {
    if it.came and it.turn > list.late[chosen.size].turn and not chosen.has(it) {
      earliest.turn <= it.turn
    }
  }

  claim is_best_so_far(list, chosen + [earliest])

  prove every i in 0..=chosen.size {
    spare(list.places, chosen + [earliest], list.late[i].turn)
      == spare(list.places, chosen, list.late[i].turn) - 1
  } by {
    one_fewer_is_spare(list.places, chosen, earliest, list.late[i].turn)
  }

  if list.late.get(chosen.size + 1) is some(next) {
    if earliest.turn <= next.turn {
      // Nobody who has been taken could have forgiven the next one.
      all_are_spare(list.places, chosen + [earliest], next.turn)
    } else {
      // Everyone who is left could forgive the next one too.
      prove spare(list.places, chosen + [earliest], next.turn)
        == spare(list.places, chosen + [earliest], list.late[chosen.size].turn)
    }
  }
}
