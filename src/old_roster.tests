import ./cast { SmallCapacity, Who }
import ./stories { Step }
import ./strikes

fn without_seats(list: Roster) -> RosterV1 {
  RosterV1 {
    places: list.places.map(it => PlaceV1 { member: it.member, turn: it.turn, came: it.came }),
    waiting: list.waiting,
    late: list.late.map(it => LateCancellationV1 {
      member: it.member,
      at: it.at,
      turn: it.turn,
      booked_turn: it.booked_turn,
    }),
    last_turn: list.last_turn,
  }
}

test "an old list keeps its strikes, whoever came" {
  (capacity, story) = each(
    (2, "+ann +bo !ann"),
    (2, "+ann +bo +cy !ann"),
    (2, "+ed +ann +bo +cy !ann !bo"),
    (3, "+ann +bo +cy +di !bo !ann"),
    (9, "+ann +bo !ann +cy +di !bo"),
  )
  var list = stories.after(capacity, story)
  for edit place in list.places { place.came = each(false, true) }
  expect strikes.late_outcomes(without_seats(list).with_seats(), capacity)
    == strikes.late_outcomes(list, capacity)
}

test "an upgrade loses nothing, seats nobody together, and gives no new strike" (
  capacity: SmallCapacity,
  steps: List<(Step, Who)>,
  turnout: [Bool; 4],
) {
  story = stories.continued("+0 +1 +2", steps)
  var played = stories.after(capacity, story)
  for i in 0..played.places.size { played.places[i].came = turnout[i] }
  saved = without_seats(played)
  list = saved.with_seats()
  expect without_seats(list) == saved and not list.places.any(it => it.is_short_notice)
  expect Set.of(list.places.map(it => it.seat)).size == list.places.size

  // This is how many the earlier release held against late cancellations.
  first = saved.late.first() else return
  unused = capacity - saved.places.count(it => it.came or it.turn < first.turn)
  expect strikes.late_outcomes(list, capacity).count(it => it.is_strike()) <= unused
}
