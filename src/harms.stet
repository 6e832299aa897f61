// What must never happen to a member, whatever the rules for strikes say. Nothing calls this code.
import ./fairness
import ./roster { Place, Roster }

spec fn is_struck(list: Roster, capacity: Size, member: Str) -> Bool {
  fairness.outcome_due(list, capacity, member) is some(:no_show | :left_empty_place)
}

pub proof fn a_full_room_gives_no_strikes(list: Roster, member: Str) {
  require every place in list.places { place.came }
  claim not is_struck(list, list.places.size, member)
}

// If no replacement came, and each of them left a place of their own, nobody who canceled late gets
// away with it.
pub proof fn replacements_who_stay_away_help_nobody(list: Roster, capacity: Size) {
  require list.is_sound()
  require every place in list.places { not (place.came and fairness.is_replacement(list, place)) }
  require list.late.size + list.places.count(it => not fairness.is_replacement(list, it))
    <= capacity
  claim every cancellation in list.late { is_struck(list, capacity, cancellation.member) }
}

pub proof fn coming_never_gives_anyone_a_strike(
  list: Roster,
  capacity: Size,
  position: Size,
  member: Str,
) {
  require position < list.places.size

  spec ticked = list.places.with_item_at(position, Place { ..list.places[position], came: true })
  claim if is_struck(Roster { ..list, places: ticked }, capacity, member) {
    is_struck(list, capacity, member)
  }
}

// Someone who cancels late and books again can't pass for a friend's replacement, and is no worse
// off either.
pub fn taking_a_place_back_changes_no_outcome(
  edit list: Roster,
  capacity: Size,
  member: Str,
  at: Moment,
) {
  proved require list.is_sound() and list.has_place(member) and not list.places.any(it => it.came)
  require list.waiting.is_empty() and list.places.size <= capacity
  claim every came: List<Text> {
    have_same_outcomes(attended_by(list, came), attended_by(old list, came), capacity)
  }

  list.cancel_late(member, at)
  list.join(member)
  _ = list.fill(capacity)

  spec position = (old list).places.find_where(it => it.member == member) else 0
  proof moving_to_the_end((old list).places, position)
  prove list.late == (old list).late
  prove list.places
    == (old list).places.filter(it => it.member != member) + [(old list).places[position]]
  prove is_permutation(list.places, (old list).places)
  prove every came: List<Text> {
    have_same_outcomes(attended_by(list, came), attended_by(old list, came), capacity)
  } by {
    order_of_places_is_ignored(attended_by(list, came), attended_by(old list, came), capacity)
  }
}

spec fn attended_by(list: Roster, came: [Text]) -> Roster {
  Roster { ..list, places: list.places.map(it => Place { ..it, came: came.has(it.member) }) }
}

spec fn have_same_outcomes(one: Roster, other: Roster, capacity: Size) -> Bool {
  every member: Text {
    fairness.outcome_due(one, capacity, member) == fairness.outcome_due(other, capacity, member)
  }
}

proof fn moving_to_the_end(places: [Place], position: Int) {
  require places.all_distinct(it => it.member), 0 <= position < places.size
  claim is_permutation(
    places.filter(it => it.member != places[position].member) + [places[position]],
    places,
  )
}

proof fn order_of_places_is_ignored(one: Roster, other: Roster, capacity: Size) {
  require one.late == other.late, is_permutation(one.places, other.places)
  claim have_same_outcomes(one, other, capacity)
}
