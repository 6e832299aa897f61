import ./stories { after }

fn summary(list: Roster) -> Text {
  (places, late) = (list.places.map(it => it.member), list.late.map(it => it.member))
  "booked {places.join(" ")}, waiting {list.waiting.join(" ")}, late {late.join(" ")}"
}

test "people get places until the class is full, and then wait" {
  expect summary(after(2, "+ann +bo +di +cy")) == "booked ann bo, waiting di cy, late "
}

test "a freed place goes to the first person waiting" {
  expect summary(after(2, "+ann +bo +di +cy -ann")) == "booked bo di, waiting cy, late "
  expect summary(after(2, "+ann +bo +di +cy !ann")) == "booked bo di, waiting cy, late ann"
}

test "someone who leaves and joins again goes to the back" {
  expect summary(after(1, "+ann +bo +cy -bo +bo")) == "booked ann, waiting cy bo, late "
  expect summary(after(1, "+ann +bo +cy !ann +ann")) == "booked bo, waiting cy ann, late ann"
}

test "getting a place again undoes a late cancellation" {
  expect after(2, "+ann !ann +ann").places == after(2, "+ann").places
  expect summary(after(1, "+ann +bo !ann +ann !bo")) == "booked ann, waiting , late bo"
}
