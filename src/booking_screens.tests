// Booking and canceling through the page.
import test_tabs { css }
import server/scenarios { becomes_true, wait }
import ./account { joined, signed_in }
import ./main { play }
import ./people { invited }
import ./studio {
  book, cancel_late, instructor, march, post, revise, seen_by, take_attendance, wait_until, yoga,
}

with scenarios

test "members book, wait and cancel, and each sees the others' changes" with test_tabs {
  play(() => {
    id = post(instructor(), yoga(capacity: 3))
    book(id, [joined("di")])
    (ann, bo) = (joined("ann").open_tab("/"), joined("bo").open_tab("/"))
    expect ann.texts(css(".places")) == ["2 of 3 places left"]
    expect ann.attribute(css(".taken"), "style")?.contains("33%") == true
    expect ann.is_visible("Cancel by Mar 2, 6:00 AM")
    ann.click("Book Yoga")
    book(id, [joined("ed"), joined("cy")])
    expect becomes_true(5s, () => bo.texts(css(".places")) == ["Full, 1 waiting"])
    wait(2s)
    bo.click("Join waiting list for Yoga")
    expect ann.is_visible("You're booked") and bo.is_visible("You're number 2 in line")

    wait(3s)
    ann.click("Cancel Yoga")
    expect ann.is_visible("You're in time, so this won't count against you.")
    ann.click("Give up my place")
    expect becomes_true(5s, () => bo.is_visible("You're next in line"))
    wait(2s)
    bo.click("Leave waiting list for Yoga")
    bo.click("Leave the list")
    expect bo.texts(css(".places")) == ["Full"]
  })
}

test "a class's screen has its time, location, deadline and places" with test_tabs {
  play(() => {
    (id, ann) = (post(instructor(), yoga(capacity: 3)), joined("ann"))
    book(id, [ann])
    expect ann.open_tab("/classes/{id}").texts(css(".facts dd")) == [
      "Tuesday, Mar 2", "6:00 PM to 7:00 PM", "Main hall", "Tuesday, Mar 2", "6:00 AM",
      "1 of 3 booked", "2 of 3 places left",
    ]
  })
}

test "if the deadline passes while a member is deciding, they're asked again" with test_tabs {
  play(() => {
    (id, ann) = (post(instructor(), yoga()), joined("ann"))
    book(id, [ann])
    wait_until(march(2, 6) - 10s)
    tab = ann.open_tab("/")
    tab.click("Cancel Yoga")
    wait(20s)
    tab.click("Give up my place")
    expect tab.has_text(css("body"), "The deadline has just passed")
      and tab.is_visible("You're booked")

    tab.click("Cancel Yoga")
    expect tab.has_text(css("dialog"), "nobody is waiting")
    tab.click("Cancel late")
    expect tab.is_visible("You canceled late")
  })
}

test "of two people who both see the last place, the second is told that it has gone"
    with test_tabs {
  play(() => {
    _ = post(instructor(), yoga(capacity: 1))
    (ann, bo) = (joined("ann").open_tab("/"), joined("bo").open_tab("/"))
    bo.set_network(:late_request(2s))
    bo.click("Book Yoga")
    ann.click("Book Yoga")
    expect becomes_true(10s, () => bo.has_text(css("body"), "The last place has just gone."))
    expect ann.is_visible("You're booked") and not bo.is_visible("You're booked")
  })
}

test "someone who asks to wait is told whether they got a place instead" with test_tabs {
  play(() => {
    (id, ann) = (post(instructor(), yoga(capacity: 1, day: 1)), joined("ann"))
    book(id, [ann])
    (tab, comes_free) = (joined("bo").open_tab("/"), each(false, true))
    tab.set_network(:late_request(1s))
    tab.click("Join waiting list for Yoga")
    if comes_free { cancel_late(id, [ann]) }
    wait(3s)
    expect tab.has_text(css("body"), "You have a place in Yoga.") == comes_free
    expect tab.has_text(css("body"), "When it's your turn") == not comes_free
  })
}

test "a late canceler whose place was taken out isn't told that someone took it" with test_tabs {
  play(() => {
    (ida, ann) = (instructor(), joined("ann"))
    id = post(ida, yoga(capacity: 2, day: 1))
    book(id, [ann, joined("bo")])
    cancel_late(id, [ann])
    revise(ida, id, yoga(capacity: 1, day: 1))
    wait_until(march(1, 19))
    take_attendance(ida, id, ["bo"])
    expect ann.open_tab("/classes/{id}").texts(css(".own-part .badge, .own-part p"))
      == ["Left no gap", "You canceled late, but didn't leave a place empty, so there's no strike."]
  })
}

test "a booking is made once, whatever the network does" with test_tabs {
  play(() => {
    (id, ann) = (post(instructor(), yoga()), joined("ann"))
    tab = ann.open_tab("/")
    tab.set_network(each(:lost_request(1), :lost_reply(1), :repeat(5s)))
    tab.click("Book Yoga")
    wait(45s)
    expect seen_by(ann, id).booked == 1 and tab.is_visible("You're booked")
    expect not tab.has_text(css("body"), "already")
  })
}

test "a late cancellation says where the place will go, and can be thought better of"
    with test_tabs {
  play(() => {
    (id, ann) = (post(instructor(), yoga(capacity: 1, day: 1)), joined("ann"))
    book(id, [ann, joined("bo")])
    tab = ann.open_tab("/classes/{id}")
    tab.click("Cancel Yoga")
    expect tab.has_text(css("dialog"), "Your place goes to the first person waiting")
    tab.click("Keep my place")
    expect seen_by(ann, id).standing == :booked
  })
}

test "a class's screen offers each person just what they may do" with test_tabs {
  play(() => {
    ida = instructor()
    id = post(ida, yoga())
    offered = [ida, instructor("joe"), signed_in("admin"), joined("ann")].map(
      person => person.open_tab("/classes/{id}").texts(css("main button, main .button")).join(", ")
    )
    expect offered == ["Edit, Call off", "Book", "Call off, Book", "Book"]
  })
}

test "an instructor who has been demoted isn't offered what would be refused" with test_tabs {
  play(() => {
    (ida, ida_id) = invited("ida", :instructor)
    id = post(ida, yoga())
    signed_in("admin").send(Server.people.set_role(ida_id, :member))
    tab = ida.open_tab("/classes/{id}")
    expect tab.count(css("main button, main .button")) == 0
    expect tab.is_visible("0 of 2 booked") and not tab.has_text(css("body"), "permission")
  })
}
