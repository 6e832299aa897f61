import ./cast { SmallCapacity, Who }
import ./rules
import ./stories { Step }
import ./studio { march, yoga }

// The earlier release changed a class's size, and recorded nothing else about it.
fn saved(capacity: Size, story: Str, shrunk_to: Size) -> ClassV1 {
  ClassV1 { instructor_id: "ida", details: yoga(shrunk_to), roster: stories.after(capacity, story) }
}

test "a place that was taken out before the upgrade stays out, until it's put back" {
  var class = saved(2, "+ann +bo !ann", shrunk_to: 1).with_places_taken_out()
  _ = class.release("bo", march(2, 13))
  is_put_back = each(false, true)
  if is_put_back { _ = class.revise(yoga(2), march(2, 14)) }
  class.confirm(march(2, 19))
  expect class.outcome_for("ann") == if is_put_back { :left_empty_place } else { :left_no_gap }
}

test "a saved class that doesn't show what was taken out keeps its strike" {
  var class = saved(2, "+ann +bo !ann -bo", shrunk_to: 1).with_places_taken_out()
  class.confirm(march(2, 19))
  expect class.outcome_for("ann") == :left_empty_place
}

test "an upgrade loses nothing, changes no outcome, and leaves a class that passes the rules" (
  shrunk_to: SmallCapacity,
  steps: [(Step, Who); 8],
  turnout: [Bool; 4],
) {
  story = stories.continued("+0 +1 +2 +3 !0", steps)
  var list = stories.after(4, story)
  for i in 0..list.places.size { list.places[i].came = turnout[i] }
  details = yoga(max(shrunk_to, list.places.size))
  (zone, stage) = ("Europe/Paris", Stage.confirmed)
  excused: List<Text> = ["0"]
  was = Class { instructor_id: "ida", details, zone, stage, roster: list, excused }
  class = ClassV1 {
    instructor_id: "ida",
    details,
    zone,
    stage,
    roster: list,
    excused,
  }.with_places_taken_out()

  expect Class { ..class, roster: Roster { ..class.roster, taken_out: [] } } == was
  for member in 0..6 {
    expect class.outcome_for("{member}") == was.outcome_for("{member}")
  }

  expect rules.shares_no_seat(class) and rules.has_room_for_vacated_places(class)
}
