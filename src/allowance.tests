import tasks
import test_tabs { css }
import server/scenarios { TestClient }
import ./account { joined, signed_in }
import ./bookings
import ./classes
import ./main { play }
import ./studio {
  allowance_of, book, booking, cancel_late, instructor, march, post, take_attendance, wait_until,
  yoga,
}

with scenarios

test "each strike costs one booking, down to the last" {
  expect [0, 1, 2, 3, 9].map(strikes => booking_limit(strikes)) == [4, 3, 2, 1, 1]
}

test "waiting counts as a booking, and a class that has started or is called off doesn't" {
  play(() => {
    (ida, ann) = (instructor(), joined("ann"))
    ids = [2, 3, 4, 5, 6, 7].map(day => post(ida, yoga(capacity: 1, day)))
    book(ids[3], [joined("bo")])
    for id in ids[..4] { book(id, [ann]) }
    expect book(ids[4], [ann]) fails e
      and e.message == "You can hold 4 bookings at once, counting waiting lists."

    ida.send(Server.classes.call_off(ids[1]))
    book(ids[4], [ann])
    wait_until(march(2, 18))
    book(ids[5], [ann])
    expect allowance_of(ann) == Allowance { held: 4, limit: 4, strikes: 0 }
  })
}

test "strikes lower the limit for 30 days, and take away no booking" {
  play(() => {
    (ida, joe, ann) = (instructor(), instructor("joe"), joined("ann"))
    (first, second) = (post(ida, yoga(day: 2)), post(joe, yoga(day: 3)))
    later = [10, 11, 12, 13].map(day => post(ida, yoga(day: day)))
    for id in [first, second] { book(id, [ann]) }
    wait_until(march(3, 19))
    for id in later[..3] { book(id, [ann]) }
    take_attendance(ida, first, [])
    take_attendance(joe, second, [])
    expect allowance_of(ann) == Allowance { held: 3, limit: 2, strikes: 2 }
    expect ann.send(booking(ann, later[3])) fails e
      and e.message.starts_with("You can hold 2 bookings at once while you have 2 recent strikes")
    ann.send(Server.bookings.cancel(later[0], false))

    wait_until(march(2, 18) + 720h - 1m)
    expect allowance_of(signed_in("ann")).limit == 2
    wait_until(march(2, 18) + 720h)
    expect allowance_of(signed_in("ann")).limit == 3
  })
}

test "booking six classes at the same instant gets a member only four" {
  play(() => {
    simulate(only: [], () => {
      (ida, ann) = (instructor(), joined("ann"))
      wanted = [2, 3, 4, 5, 6, 7].map(day => booking(ann, post(ida, yoga(day: day))))
      replies = tasks.map_index(wanted.size, i => ann.post_call(wanted[i]))
      expect replies.count(reply => reply.status() == 200) == 4 and allowance_of(ann).held == 4
    })
  })
}

test "My classes has a member's bookings, strikes and history" with test_tabs {
  play(() => {
    (ida, ann) = (instructor(), joined("ann"))
    ids = [
      yoga(day: 2),
      yoga(day: 3, title: "Spin"),
      yoga(day: 4, title: "Barre"),
      yoga(day: 9, title: "Judo"),
    ].map(details => post(ida, details))
    for day in [3, 8] {
      book(post(ida, yoga(day: day, title: "Not hers")), [joined("bo{day}")])
    }

    for id in ids { book(id, [ann]) }
    wait_until(march(4, 12))
    cancel_late(ids[2], [ann])
    wait_until(march(5, 9))
    take_attendance(ida, ids[0], [])
    take_attendance(ida, ids[1], ["ann"])
    take_attendance(ida, ids[2], [])

    tab = ann.open_tab("/")
    tab.click("2 recent strikes")
    expect tab.is_visible("You hold 1 of 2 bookings")
    expect (tab.count(css(".held")), tab.count(css(".free")), tab.count(css(".locked")))
      == (1, 1, 2)
    expect tab.texts(css(".class-card h3")) == ["Judo"]
    expect tab.texts(css(".strikes small"))
      == ["Thursday, Mar 4 · counts until Apr 3", "Tuesday, Mar 2 · counts until Apr 1"]
    expect tab.texts(css(".history a")) == ["Barre", "Spin", "Yoga"]
    expect tab.texts(css(".history .badge")) == ["Left an empty place", "Came", "No-show"]
    expect joined("cy").open_tab("/mine").is_visible("You have nothing booked.")
  })
}

test "My classes counts a waiting list, and says when the limit is reached" with test_tabs {
  play(() => {
    (ida, ann, bo) = (instructor(), joined("ann"), joined("bo"))
    for day in [2, 3, 4] { book(post(ida, yoga(day: day)), [ann]) }
    tab = ann.open_tab("/mine")
    expect tab.texts(css(".reason")) == ["You have no recent strikes."]
    book(post(ida, yoga(capacity: 1, day: 5)), [bo, ann])
    tab.reload()
    expect tab.texts(css(".class-card .badge"))[2..] == ["You're booked", "You're next in line"]
    expect tab.has_text(css(".reason"), "You can't book any more for now.")
  })
}
