// Places that are handed over in the last two hours before a class.
import calls { Seen }
import tasks
import test_tabs { css }
import server/scenarios { TestClient, checkpoint, kill, start }
import ./account { joined }
import ./attendance
import ./bookings
import ./evenings { Evening, monday }
import ./main { play }
import ./people { id_of }
import ./records
import ./studio {
  book, booking, cancel_late, instructor, limits, mail_to, march, post, revise, seen_by,
  take_attendance, wait_until, yoga,
}

with scenarios

// Cy gets her place. The class starts at 18:00.
fn after_ann_cancels(at: Moment) -> Evening {
  evening = monday()
  wait_until(at)
  cancel_late(evening.id, [evening.ann])
  evening
}

test "missing a place that came a minute before is excused for good, but it still went unused"
    with test_tabs {
  play(() => {
    Evening { id, ida, ann, cy, .. } = after_ann_cancels(march(2, 18) - 1m)
    kill()
    start([])
    wait_until(march(2, 19))
    tab = ida.open_tab("/classes/{id}")
    tab.click("bo (bo@example.com) came")
    tab.click("Confirm attendance")
    expect tab.is_visible("1 of 2 came. 1 strike: ann (ann@example.com).")
    tab.click("Confirm")
    expect limits([ann, cy]) == [3, 4]
    expect tab.texts(css(".booked .badge")) == ["Came", "Excused: short notice"]
    for address in ["/mine", "/classes/{id}"] {
      expect cy.open_tab(address).texts(css(".badge")) == ["Excused: short notice"]
    }

    for is_excused in [false, true] {
      expect ida.send(Server.records.excuse(id, id_of(ida, "cy"), is_excused)) fails e
        and e.message.contains("no strike")
    }

    ida.send(Server.attendance.reopen(id))
    take_attendance(ida, id, ["bo"])
    expect limits([ann, cy]) == [3, 4]
    tab.visit("/records")
    expect tab.texts(css("td")) == [
      "cy cy@example.com", "Yoga", "Mar 2, 2027", "Excused: short notice", "Doesn't count", "",
      "ann ann@example.com", "Yoga", "Mar 2, 2027", "Left an empty place", "Apr 1, 2027", "Excuse",
    ]
    expect ida.send(Server.records.recent()).classes[0].strikes == 1
  })
}

test "someone who comes at short notice forgives as any replacement does" {
  play(() => {
    Evening { id, ida, ann, cy, .. } = after_ann_cancels(march(2, 18) - 1m)
    wait_until(march(2, 19))
    take_attendance(ida, id, ["bo", "cy"])
    expect seen_by(ann, id).outcome == :forgiven and seen_by(cy, id).outcome == :came
  })
}

// class.tests has the very moment, which a scene's clock can't land on.
test "missing a place that came two hours before is a strike" {
  play(() => {
    Evening { id, ida, ann, cy, .. } = after_ann_cancels(march(2, 16) - 1s)
    wait_until(march(2, 19))
    take_attendance(ida, id, ["bo"])
    expect limits([ann, cy]) == [3, 3]
  })
}

test "giving it up isn't late, and the earlier cancellation still counts" {
  does_di_book = each(false, true)
  play(() => {
    Evening { id, ida, ann, cy, di, .. } = after_ann_cancels(march(2, 17))
    wait_until(march(2, 17) + 10m)
    cy.send(Server.bookings.cancel(id, knows_it_is_late: each(false, true)))
    expect ida.send(Server.attendance.register(id)).late.map(it => it.person.value.name) == ["ann"]
    wait_until(march(2, 17) + 20m)
    if does_di_book { di.send(booking(di, id)) }
    wait_until(march(2, 19))
    take_attendance(ida, id, ["bo"])
    expect seen_by(cy, id).outcome is none
    expect limits([ann, cy, di]) == [3, 4, if does_di_book { 3 } else { 4 }]
  })
}

test "someone who canceled late and gets a place again isn't excused" {
  play(() => {
    Evening { id, ida, ann, .. } = after_ann_cancels(march(2, 12))
    book(id, [ann])
    wait_until(march(2, 17))
    revise(ida, id, yoga(capacity: 3))
    wait_until(march(2, 19))
    take_attendance(ida, id, ["bo", "cy"])
    expect seen_by(ann, id).outcome == :no_show and not seen_by(ann, id).is_excused
    expect limits([ann]) == [3]
  })
}

test "its holder is told that it won't count, and passes it on with no warning" with test_tabs {
  play(() => {
    (Evening { id, ann, bo, cy, di, .. }, since) = (monday(), checkpoint())
    book(id, [di])
    wait_until(march(2, 17))
    cancel_late(id, [ann])
    plea = "missing it won't count against you. If you can't come, please cancel to free it."
    mail = "A place has come free in Yoga on Tuesday, March 2 at 18:00 UTC, and it's yours. It's short notice, so {plea}"
    expect mail_to("cy", since) == [mail]
    expect bo.open_tab("/").is_visible("Any cancellation is now late")

    tab = cy.open_tab("/")
    expect tab.texts(css(".line small")) == ["Short notice: please cancel if you can't come"]
    tab.click("Yoga")
    expect tab.is_visible("You got this place at short notice, so {plea}")
    tab.click("Cancel Yoga")
    expect tab.is_visible("You got it at short notice, so this won't count against you.")
    tab.click("Give up my place")
    expect seen_by(cy, id).standing == :not_listed and not seen_by(cy, id).has_canceled_late
    expect mail_to("di", since) == [mail]
  })
}

test "those who wait are told about short notice, unless they canceled late" with test_tabs {
  play(() => {
    Evening { id, ann, di, .. } = after_ann_cancels(march(2, 12))
    book(id, [ann, di])
    are_told = [ann, di].map(
      it => it.open_tab("/classes/{id}").has_text(css(".own-part"), "less than 2 hours before")
    )
    expect are_told == [false, true]
  })
}

test "a place is ordinary just if it was free when they asked to wait, whichever call wins" {
  play(() => {
    (ida, ann, bo) = (instructor(), joined("ann"), joined("bo"))
    id = post(ida, yoga(capacity: 1, day: 1))
    book(id, [ann])
    wait_until(march(1, 17))
    asking = Server.bookings.join_waiting_list(id, Seen.of(yoga(day: 1).terms()))
    simulate(only: [], () => {
      had_to_wait = tasks.map_index(2, i => {
        if i == 0 { return bo.send(asking) is :waiting(_) }
        cancel_late(id, [ann])
        false
      })[0]

      expect seen_by(bo, id).standing == :booked and seen_by(bo, id).has_short_notice == had_to_wait
    })
  })
}
