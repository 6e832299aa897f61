// Where scenes begin. Each of these posts Ida's Yoga, which is on Tuesday from 18:00 to 19:00 with
// a deadline of 06:00, and plays some of what leads up to it.
import server/scenarios { TestClient }
import ../share/outcome { Outcome }
import ./account { joined }
import ./studio { book, cancel_late, instructor, march, post, seen_by, wait_until, yoga }

pub data Evening {
  id: Text,
  ida: TestClient,
  ann: TestClient,
  bo: TestClient,
  cy: TestClient,
  di: TestClient,
}

// Ann's, Bo's, Cy's and Di's, as each of them sees it.
pub fn Evening.outcomes(self) -> List<Outcome?> { studio.outcomes(@id, [@ann, @bo, @cy, @di]) }

// Ann and Bo have the two places, and Cy and Di aren't on the list. It's still Monday.
pub fn quiet_monday() -> Evening {
  (ida, ann, bo, cy, di) = (instructor(), joined("ann"), joined("bo"), joined("cy"), joined("di"))
  id = post(ida, yoga(capacity: 2))
  book(id, [ann, bo])
  Evening { id, ida, ann, bo, cy, di }
}

// The same, with Cy waiting.
pub fn monday() -> Evening {
  evening = quiet_monday()
  book(evening.id, [evening.cy])
  evening
}

// Ann, Bo and Cy had the three places. Bo and then Ann canceled late, and Di got a place from the
// waiting list. It's now 13:00.
pub fn tuesday() -> Evening {
  (ida, ann, bo, cy, di) = (instructor(), joined("ann"), joined("bo"), joined("cy"), joined("di"))
  id = post(ida, yoga(capacity: 3))
  book(id, [ann, bo, cy, di])
  wait_until(march(2, 12))
  cancel_late(id, [bo])
  wait_until(march(2, 13))
  cancel_late(id, [ann])
  Evening { id, ida, ann, bo, cy, di }
}

// Cy and then Di were waiting. Ann canceled late, and Cy got her place. It's now 19:00.
pub fn di_still_waiting() -> Evening {
  evening = quiet_monday()
  book(evening.id, [evening.cy, evening.di])
  wait_until(march(2, 12))
  cancel_late(evening.id, [evening.ann])
  wait_until(march(2, 19))
  evening
}

// Ann and then Bo canceled late, and nobody booked. It's now 19:00.
pub fn both_canceled() -> Evening {
  evening = quiet_monday()
  wait_until(march(2, 12))
  cancel_late(evening.id, [evening.ann])
  wait_until(march(2, 13))
  cancel_late(evening.id, [evening.bo])
  wait_until(march(2, 19))
  evening
}
