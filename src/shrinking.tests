// Places that the instructor takes out of a class, and puts back.
import server/scenarios { kill, start }
import ./bookings
import ./evenings { Evening, monday, quiet_monday }
import ./main { play }
import ./records
import ./studio {
  allowance_of, book, cancel_late, march, revise, seen_by, set_disabled, take_attendance,
  wait_until, yoga,
}

with scenarios

// Ann has canceled late, and Ida has shrunk the class to one place, which is Bo's.
fn without_anns_place() -> Evening {
  evening = quiet_monday()
  wait_until(march(2, 12))
  cancel_late(evening.id, [evening.ann])
  revise(evening.ida, evening.id, yoga(capacity: 1))
  evening
}

// Confirms attendance, and returns who has a strike.
fn struck(evening: Evening, came: [Text]) -> List<Text> {
  wait_until(march(2, 19))
  take_attendance(evening.ida, evening.id, came)
  evening.ida.send(Server.records.recent()).strikes.map(it => it.member)
}

test "a place that's taken out stays out when a disabled member's comes free" {
  play(() => {
    evening = without_anns_place()
    kill()
    start([])
    set_disabled("bo", true)
    expect struck(evening, came: []).is_empty()
    expect seen_by(evening.ann, evening.id).outcome == :left_no_gap
    expect allowance_of(evening.ann).limit == 4
  })
}

test "someone who is waiting gets the place that came free, and not the one that was taken out" {
  does_cy_come = each(false, true)
  play(() => {
    evening = without_anns_place()
    Evening { id, ann, cy, .. } = evening
    book(id, [cy])
    set_disabled("bo", true)
    if does_cy_come {
      expect struck(evening, came: ["cy"]).is_empty() and seen_by(ann, id).outcome == :forgiven
    } else {
      expect struck(evening, came: []) == ["cy"] and seen_by(ann, id).outcome == :left_no_gap
    }
  })
}

test "a place that's taken out stays out when one is given up at short notice" {
  play(() => {
    evening = monday()
    Evening { id, ida, ann, cy, .. } = evening
    wait_until(march(2, 16) + 10m)
    revise(ida, id, yoga(capacity: 3))
    cancel_late(id, [ann])
    revise(ida, id, yoga(capacity: 2))
    cy.send(Server.bookings.cancel(id, false))
    expect struck(evening, came: ["bo"]).is_empty() and seen_by(ann, id).outcome == :left_no_gap
  })
}

test "growing puts back a place that was given up late" {
  play(() => {
    evening = without_anns_place()
    set_disabled("bo", true)
    revise(evening.ida, evening.id, yoga(capacity: 2))
    expect struck(evening, came: []) == ["ann"]
  })
}

test "a place that's given up late after the shrinking still counts" {
  play(() => {
    evening = without_anns_place()
    cancel_late(evening.id, [evening.bo])
    expect struck(evening, came: []) == ["bo"]
    expect seen_by(evening.ann, evening.id).outcome == :left_no_gap
  })
}

test "shrinking takes other free places before one that was given up late" {
  play(() => {
    evening = quiet_monday()
    Evening { id, ida, ann, .. } = evening
    revise(ida, id, yoga(capacity: 3))
    wait_until(march(2, 12))
    cancel_late(id, [ann])
    revise(ida, id, yoga(capacity: 2))
    expect struck(evening, came: ["bo"]) == ["ann"]
  })
}
