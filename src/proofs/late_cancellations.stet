// Following a place that was given up late, as it stands empty, is handed on or is taken back.
part of harms

proof fn moving_to_the_end(places: [Place], position: Int) {
  require places.all_distinct(it => it.member), 0 <= position < places.size
  claim is_permutation(
    places.filter(it => it.member != places[position].member) + [places[position]],
    places,
  )
}

proof fn order_of_places_is_ignored(one: Roster, other: Roster, capacity: Size) {
  require one.late == other.late,
    one.walk_ins == other.walk_ins,
    one.taken_out == other.taken_out,
    is_permutation(one.places, other.places)
  claim have_same_outcomes(one, other, capacity)

  prove one.late.count(it => fairness.stands_empty(one, it))
    == other.late.count(it => fairness.stands_empty(other, it))
}

proof fn the_last_given_up_is_vacated(list: Roster) {
  require list.has_turns_in_order()
  require list.late.last() is some(last)
    and not list.places.any(it => it.seat == last.seat)
    and not list.taken_out.has(last.seat)
  claim list.vacated().last() == list.late.last()?.seat
}

proof fn each_place_retakes_one(late: [LateCancellation], places: [Place]) {
  require late.all_distinct(it => it.seat)
  claim late.count(it => places.any(place => place.seat == it.seat))
    <= places.count(place => late.any(it => it.seat == place.seat))

  if late.size > 0 { each_place_retakes_one(late[1..], places) }
}

proof fn each_retaken_place_was_given_up(late: [LateCancellation], places: [Place]) {
  require places.all_distinct(it => it.seat)
  claim places.count(place => late.any(it => it.seat == place.seat))
    <= late.count(it => places.any(place => place.seat == it.seat))

  if places.size > 0 { each_retaken_place_was_given_up(late, places[1..]) }
}
