import test_tabs { css, open_blank_tab }
import time
import server/scenarios { anonymous, becomes_true, checkpoint, wait }
import ./account { joined, sign_in_by_form, signed_in }
import ./evenings { Evening, monday }
import ./main { play }
import ./studio { book, cancel_late, instructor, limits, march, seen_by, wait_until, yoga }

with scenarios

test "only an instructor can post a class" {
  play(() => {
    expect studio.post(joined("ann"), yoga()) fails e and e.kind is :forbidden
    expect studio.post(anonymous(), yoga()) fails e and e.kind is :signed_out
  })
}

test "a class can't start in the past, or years from now" {
  play(() => {
    ida = instructor()
    expect studio.post(ida, Details { ..yoga(), starts_at: march(1, 8) }) fails e
      and e.message == "That time has already passed."
    expect studio.post(ida, Details { ..yoga(), starts_at: march(9, 8) + schedule.a_year }) fails e
      and e.message == "Choose a time within the next year."
  })
}

test "if a weekly class's last week is over a year away, none of it is posted" {
  play(() => {
    ida = instructor()
    first = time.parse("2028-02-22T18:00:00Z") else never
    details = Details { ..yoga(), starts_at: first }
    expect ida.send(Server.classes.post("UTC", details, 3)) fails e
      and e.message == "Choose a time within the next year."
    expect ida.send(Server.classes.mine()).is_empty()
    _ = ida.send(Server.classes.post("UTC", details, 2))
    expect ida.send(Server.classes.mine()).map(it => it.details.starts_at) == [first, first + 168h]
  })
}

test "an instructor posts a weekly class, and sees only their own under Teaching" with test_tabs {
  play(() => {
    _ = studio.post(instructor("joe"), yoga())
    (_, tab) = (instructor("ida"), open_blank_tab())
    tab.set_time_zone("America/New_York")
    tab.visit("/teaching")
    sign_in_by_form(tab, "ida", "a-password")
    expect tab.is_visible("You have no classes coming up.")
    tab.click("Post a class")
    tab.type("Name", "Tai chi")
    tab.type("Location", "The park")
    tab.type("Starts", "2027-03-09T18:30")
    tab.type("Deadline to cancel, in hours before", "24")
    expect tab.is_visible("Canceling is late after Monday, Mar 8 at 6:30 PM.")
    tab.type("Repeat", "Weekly, for 2 weeks")
    tab.type("Places", "0")
    tab.click("Post")
    expect tab.is_visible("A class has from 1 to 200 places.")

    tab.type("Places", "8")
    tab.click("Post")
    expect tab.texts(css(".day h2")) == ["Tuesday, Mar 9", "Tuesday, Mar 16"]
    expect tab.texts(css(".time strong")) == ["6:30 PM", "6:30 PM"]
    expect tab.texts(css(".places")) == ["8 of 8 places left", "8 of 8 places left"]
    expect joined("ann").open_tab("/teaching/new").is_visible("This page is for instructors.")
  })
}

test "a class can't shrink below those booked, and extra places go to those waiting"
    with test_tabs {
  play(() => {
    (ida, cy, di) = (instructor(), joined("cy"), joined("di"))
    id = studio.post(ida, yoga(capacity: 2))
    book(id, [joined("ann"), joined("bo"), cy, di])
    tab = ida.open_tab("/classes/{id}")
    tab.click("Edit")
    tab.type("Places", "1")
    tab.click("Save")
    expect tab.is_visible("2 people already have a place.")

    tab.type("Places", "3")
    tab.click("Save")
    expect tab.is_visible("3 of 3 booked")
    expect seen_by(cy, id).standing == :booked and seen_by(di, id).standing == :waiting(1)
  })
}

test "a class can only be rescheduled while its list is empty, and only edited until it starts" {
  play(() => {
    ida = instructor()
    id = studio.post(ida, yoga(day: 3))
    expect studio.revise(ida, id, Details { ..yoga(), starts_at: march(1, 8) }) fails e
      and e.message.contains("already passed")
    studio.revise(ida, id, yoga(day: 2))
    book(id, [joined("ann")])
    for rescheduled in [yoga(day: 4), Details { ..yoga(), notice_hours: 48 }] {
      expect studio.revise(ida, id, rescheduled) fails e
        and e.message.starts_with("People have signed up")
    }

    wait_until(march(2, 18))
    expect studio.revise(ida, id, yoga(capacity: 9)) fails e
      and e.message.contains("already started")
  })
}

test "a class's length is fixed while anyone is on its list, even as having canceled late" {
  (minutes, now) = (each(480, 45), each(march(1, 12), march(2, 12)))
  play(() => {
    (ida, ann) = (instructor(), joined("ann"))
    id = studio.post(ida, yoga())
    book(id, [ann])
    wait_until(now)
    if now > yoga().deadline() and each(false, true) { cancel_late(id, [ann]) }
    expect studio.revise(ida, id, Details { ..yoga(), minutes }) fails e
      and e.message.starts_with("People have signed up")
  })
}

test "only its instructor can edit a class, and only they or an admin can call it off" {
  play(() => {
    (id, admin) = (studio.post(instructor(), yoga()), signed_in("admin"))
    for other in [joined("ann"), instructor("joe")] {
      expect studio.revise(other, id, yoga(capacity: 9)) fails e and e.kind is :forbidden
      expect other.send(Server.classes.call_off(id)) fails e and e.kind is :forbidden
    }

    expect studio.revise(admin, id, yoga(capacity: 9)) fails e and e.kind is :forbidden
    admin.send(Server.classes.call_off(id))
  })
}

test "a class that's called off stays on the timetable, and takes no more changes" with test_tabs {
  play(() => {
    (ida, ann) = (instructor(), joined("ann"))
    id = studio.post(ida, yoga())
    book(id, [ann])
    tab = ida.open_tab("/classes/{id}")
    tab.click("Call off")
    tab.click("Call it off")

    anns = ann.open_tab("/")
    expect anns.texts(css(".class-card .badge")) == ["Called off"]
      and not anns.is_visible("Cancel Yoga")
    expect book(id, [joined("bo")]) fails e and e.message == "This class has been called off."
    expect cancel_late(id, [ann]) fails e and e.message == "This class has been called off."
    expect studio.revise(ida, id, yoga(capacity: 9)) fails e and e.message.contains("called off")
  })
}

test "a class that's over can be called off until it's confirmed, with no mail and no strikes"
    with test_tabs {
  play(() => {
    Evening { id, ida, ann, cy, .. } = monday()
    wait_until(march(2, 19))
    (tabs, since) = ([ann, cy].map(it => it.open_tab("/classes/{id}")), checkpoint())
    expect tabs.flat_map(it => it.texts(css(".own-part .badge")))
      == ["Attendance not in yet", "No place came free"]

    ida.send(Server.classes.call_off(id))
    notice = "This class has been called off. Nobody gets a strike for it."
    expect becomes_true(5s, () => tabs.all(it => it.is_visible(notice)))
    wait(15m)
    expect since.outgoing_calls("MAIL").is_empty() and limits([ann]) == [4]
  })
}
