import ./stories { Step }

// Plays a story (see stories.tests) and ticks off those who `came`.
fn held(capacity: Size, story: Str, came: Str) -> Roster {
  var list = stories.after(capacity, story)
  for edit place in list.places { place.came = came.words().list().has(place.member) }
  list
}

fn struck(capacity: Size, story: Str, came: Str) -> Text {
  list = held(capacity, story, came)
  everyone: List<Text> = ["ann", "bo", "cy", "di", "ed"]
  everyone.filter(member => outcome_for(list, capacity, member)?.is_strike() == true).join(" ")
}

test "a no-show is a strike, but waiting or canceling in time isn't" {
  expect struck(2, "+ann +bo +cy +di -ann", came: "bo") == "cy"
  expect struck(2, "", came: "") == ""
}

test "a late cancellation is a strike unless a replacement comes" {
  expect struck(2, "+ann +bo !ann", came: "bo") == "ann"
  expect struck(2, "+ann +bo +cy !ann", came: "bo cy") == ""
  expect struck(2, "+ann +bo !ann +cy", came: "bo cy") == ""
  expect struck(2, "+ann +bo +cy !ann", came: "bo") == "ann cy"
}

test "someone else's no-show doesn't undo a replacement" {
  expect struck(2, "+ann +bo +cy !ann", came: "cy") == "bo"
}

test "those who canceled earliest are forgiven first, whoever booked first or got whose place" {
  expect struck(3, "+ann +bo +cy +di !cy !ann !bo", came: "di") == "ann bo"
  expect struck(2, "+ann +bo +cy +di !bo !ann", came: "di") == "ann cy"
}

test "in a class with room to spare, only someone who books afterward is a replacement" {
  expect struck(9, "+ann +bo !ann", came: "bo") == "ann"
  expect struck(9, "+ann !ann +bo", came: "bo") == ""
  expect struck(9, "+ann +bo !ann +cy +di !bo", came: "cy di") == "bo"
}

test "a place that's canceled late twice is one strike at most, and none if it's used" {
  expect late_outcomes(held(1, "+ann +bo +cy !ann !bo", "cy"), 1) == [:forgiven, :left_no_gap]
  expect struck(1, "+ann +bo !ann !bo", came: "") == "bo"
  expect struck(2, "+ed +ann +bo +cy !ann !bo", came: "cy") == "ed"
}

test "strikes fall on those who canceled last, even if two of them held the same place" {
  expect struck(2, "+ann +bo +cy +di !ann !bo !di", came: "") == "bo cy di"
}

test "one replacement doesn't let off two people while there are empty places" {
  expect struck(9, "+ann !ann +bo !bo +cy", came: "cy") == "bo"
}

test "taking your own place back clears you, and nobody else" {
  expect struck(2, "+ann +bo !ann !bo +bo", came: "bo") == "ann"
  expect struck(2, "+ann +bo +cy !ann !bo +ann", came: "ann cy") == ""
  expect outcome_for(held(1, "+ann !ann +ann", ""), 1, "ann") == :no_show
}

// NOTES.md tells this story, under "Who answers for a late cancellation".
test "whoever had your place meanwhile doesn't become the next canceler's replacement" {
  (story, without_anns) = ("+ann +bo +cy !ann +ann !bo", "+ann +bo +cy !bo")
  expect late_outcomes(held(2, without_anns, "ann cy"), 2) == [:forgiven]
  expect late_outcomes(held(2, story, "ann cy"), each(2, 3)) == [:left_no_gap]
  expect struck(2, without_anns, came: "ann") == "bo cy" and struck(2, story, came: "ann") == "cy"
  expect struck(2, story, came: "cy") == "ann bo"
}

// Gives the outcomes of Ann, Bo, Cy and Di in a class of two.
fn with_walk_ins(story: Str, came: Str, walked_in: Str) -> List<Outcome?> {
  var list = held(2, story, came)
  for name in walked_in.words() {
    list.walk_ins.add(if name == "guest" { :guest } else { :member(name) })
  }

  everyone: List<Text> = ["ann", "bo", "cy", "di"]
  everyone.map(member => outcome_for(list, 2, member))
}

test "a walk-in forgives the person whose replacement stayed away, who is still a no-show" {
  expect with_walk_ins("+ann +bo +cy +di !ann", came: "bo", walked_in: "di")
    == [:forgiven, :came, :no_show, :came]
}

test "each walk-in forgives one person, earliest first" {
  story = "+ann +bo !ann !bo"
  expect with_walk_ins(story, "", each("guest", "ed")) == [:forgiven, :left_empty_place, none, none]
  expect with_walk_ins(story, "", "guest guest") == [:forgiven, :forgiven, none, none]
}

test "a late canceler who walks in came, and forgives nobody" {
  story = "+ann +bo !ann !bo"
  expect with_walk_ins(story, "", "ann") == [:came, :left_empty_place, none, none]
  expect with_walk_ins(story, "", "bo") == [:left_empty_place, :came, none, none]
}

test "a late canceler who walks in uses a place that was given up" {
  story = "+ann +bo +cy !ann !bo"
  expect with_walk_ins(story, came: "cy", walked_in: "ann") == [:came, :left_no_gap, :came, none]
  expect with_walk_ins(story, came: "", walked_in: "ann")
    == [:came, :left_empty_place, :no_show, none]
}

test "a replacement forgives the next person, if the first walks in" {
  expect with_walk_ins("+ann +bo !ann !bo +cy", came: "cy", walked_in: "ann")
    == [:came, :forgiven, :came, none]
}

test "a walk-in uses a place that was canceled late twice, and forgives only the first" {
  story = "+ann +bo +cy +di !ann !cy"
  expect with_walk_ins(story, "bo", "guest") == [:forgiven, :came, :left_no_gap, :no_show]
  expect with_walk_ins(story, "bo", "") == [:left_no_gap, :came, :left_empty_place, :no_show]
}

// Pairings need more people and places than cast.tests has.
type Member = Int where 0 <= it <= 7
type Places = Int where 1 <= it <= 5

// The first `count` can all be forgiven if each has enough people after them who came, for
// themselves and the rest of those.
fn can_forgive(list: Roster, count: Int) -> Bool {
  every i in 0..count {
    list.places.count(it => it.came and it.turn > list.late[i].turn) >= count - i
  }
}

test "as many are forgiven as any pairing could manage" (
  capacity: Places,
  steps: List<(Step, Member)>,
  absent: List<Member>,
) {
  story = stories.continued("+0 +1 +2 +3", steps)
  var list = stories.after(capacity, story)
  for edit place in list.places {
    place.came = absent.count(it => "{it}" == place.member) % 3 != 1
  }

  forgiven = late_outcomes(list, capacity).count(it => it is :forgiven)
  expect can_forgive(list, forgiven)
  expect forgiven == list.late.size or not can_forgive(list, forgiven + 1)
}
