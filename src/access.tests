import calls { Edit, Seen }
import server/access_test { Customer }
import server/scenarios { TestClient, anonymous, wait }
import server/two_worlds
import ../share/details { Details }
import ./account { joined, signed_in }
import ./attendance { Present }
import ./bookings
import ./evenings { Evening, quiet_monday, tuesday }
import ./main { play }
import ./people { invited }
import ./records
import ./studio {
  allowance_of, book, booking, cancel_late, instructor, march, moving, post, take_attendance,
  tick_off, wait_until, walk_in, yoga,
}

// This fails if a user can see or change what's another's, or use what's only for instructors. It
// finds each export by itself.
test "each route keeps users apart" with scenarios {
  set_time_limit(5m)
  access_test.run(play, set_up_users, [
    :shared("/_calls/account/join"),
    :shared("/_calls/reset/*"),
    :shared("/_calls/timetable/*"),
    // Anyone may book any class, so these are meant to work with an id that another member has
    // used.
    :shared_input("/_calls/bookings/*", "id"),
    :shared_table("classes"),
  ])
}

// The test above lets a `:shared` route send anything. This one plays a scene twice, changing only
// a secret, and fails if any route then sends an outsider something different.
test "only instructors can tell what a member's email address is" with scenarios {
  set_time_limit(5m)
  two_worlds.run(play, worlds => {
    (admin, (bo, _)) = (signed_in("admin"), invited("bo"))
    _ = worlds.secretly_either(
      owner: admin,
      outsiders: [bo, anonymous()],
      () => admin.post_call(Server.people.invite("Ann", "ann@example.com", :member)),
      () => admin.post_call(Server.people.invite("Ann", "amy@example.com", :member)),
    )

    _ = bo.post_call(Server.bookings.book("ann@example.com", Seen.of(yoga().terms())))
  })
}

// Either Cy or Di came, which changes both who has a strike and how many there are.
test "nobody else can tell who has a strike: not a classmate, another instructor or an admin"
    with scenarios {
  set_time_limit(5m)
  two_worlds.run(play, worlds => {
    (evening, ed) = (tuesday(), joined("ed"))
    (id, ida) = (evening.id, evening.ida)
    next_week = post(ida, yoga(day: 9))
    book(id, [joined("flo"), ed])
    book(next_week, [evening.cy])
    wait_until(march(2, 19))
    booked = ida.send(Server.attendance.register(id)).booked
    outsiders = [copy ed, instructor("joe"), signed_in("admin"), anonymous()]
    _ = worlds.secretly_either(
      owner: ida,
      outsiders,
      () => ida.post_call(Server.attendance.tick(booked[0].person.value.id, id, true)),
      () => ida.post_call(Server.attendance.tick(booked[1].person.value.id, id, true)),
    )

    came = ida.send(Server.attendance.register(id)).booked
      .filter(it => it.came)
      .map(it => it.person.value.id)
    ida.send(Server.attendance.confirm(id, Seen.of(Present { ticked: came })))
    try_booking(outsiders, next_week, yoga(day: 9))
    for outsider in outsiders {
      _ = outsider.post_call(Server.attendance.confirm(id, Seen.of(Present {
        ticked: [booked[0].person.value.id],
      })))
    }
  })
}

// Cy didn't come and Ann left an empty place. Each is an outsider to the other's strike.
test "nobody else can tell whether a strike was excused" with scenarios {
  set_time_limit(5m)
  which = each(0, 1)
  two_worlds.run(play, worlds => {
    Evening { id, ida, ann, bo, cy, .. } = tuesday()
    wait_until(march(2, 19))
    take_attendance(ida, id, ["di"])
    member_id = ida.send(Server.records.recent()).strikes[which].member_id
    outsiders = [
      if which == 0 { ann } else { cy },
      bo,
      instructor("joe"),
      signed_in("admin"),
      anonymous(),
    ]
    _ = worlds.secretly(
      owner: ida,
      outsiders,
      () => ida.post_call(Server.records.excuse(id, member_id, true)),
    )

    try_booking(outsiders, post(ida, yoga(day: 9)), yoga(day: 9))
    for outsider in outsiders {
      _ = outsider.post_call(Server.records.excuse(id, member_id, true))
      _ = outsider.post_call(Server.records.excuse(id, member_id, false))
    }

    for outsider in outsiders[..4] {
      name = outsider.send(Server.account.my_name())
      _ = outsider.post_call(Server.account.rename(Edit.of(name, "Sam")))
    }
  })
}

// Cy holds four bookings in Joe's classes, so a strike from Ida's puts him over his limit. Passing
// him over, dropping him or marking him would tell Joe, or Ed who is waiting behind him.
test "nobody else can tell that a member's limit has been lowered" with scenarios {
  set_time_limit(5m)
  two_worlds.run(play, worlds => {
    (ida, joe, (cy, cy_id)) = (instructor(), instructor("joe"), invited("cy"))
    (ann, ed) = (joined("ann"), joined("ed"))
    id = post(ida, yoga())
    book(id, [cy])
    wait_until(march(2, 19))
    later = [8, 9, 10, 11].map(day => post(joe, yoga(capacity: 1, day)))
    for class_id in later { book(class_id, [ann, cy, ed]) }
    (fifth, sixth) = (post(joe, yoga(day: 12)), post(joe, yoga(day: 13)))
    outsiders = [ann, ed, joe, signed_in("admin"), anonymous()]
    _ = worlds.secretly(
      owner: ida,
      outsiders,
      () => ida.post_call(Server.attendance.tick(cy_id, id, true)),
    )

    came = ida.send(Server.attendance.register(id)).booked
      .filter(it => it.came)
      .map(it => it.person.value.id)
    ida.send(Server.attendance.confirm(id, Seen.of(Present { ticked: came })))
    ann.send(Server.bookings.cancel(later[0], false))
    studio.revise(joe, later[1], yoga(capacity: 2, day: 9))

    // With the strike he can't move either, and Ed mustn't be given his place.
    if came.is_empty() {
      expect cy.send(moving(cy, later[0], fifth)) fails e and e.message.contains("strike")
    }

    ann.send(moving(ann, later[3], sixth))
    cy.send(Server.bookings.leave_waiting_list(later[2]))

    // With the strike he's now at his limit, and being refused has to look like never asking.
    expect allowance_of(cy).limit == 3 + came.size
    if came.is_empty() {
      expect cy.send(booking(cy, fifth)) fails e and e.message.contains("strike")
    }

    try_booking(outsiders, fifth, yoga(day: 12))
    for outsider in outsiders {
      _ = outsider.post_call(Server.attendance.remove_walk_in(id, :member(cy_id)))
    }
  })
}

// Ed takes the place of Ann, who doesn't come. Nobody canceled, so he changes nobody's outcome.
test "nobody else can tell whether someone walked in" with scenarios {
  set_time_limit(5m)
  two_worlds.run(play, worlds => {
    (Evening { id, ida, ann, bo, .. }, (_, ed_id)) = (quiet_monday(), invited("ed"))
    wait_until(march(2, 19))
    tick_off(ida, id, ["bo"])
    outsiders = [ann, bo, instructor("joe"), signed_in("admin"), anonymous()]
    _ = worlds.secretly(
      owner: ida,
      outsiders,
      () => ida.post_call(Server.attendance.add_walk_in(id, :member(ed_id))),
    )

    take_attendance(ida, id, [])
    try_booking(outsiders, post(ida, yoga(day: 9)), yoga(day: 9))
  })
}

// Ed holds a booking for Thursday, and three strikes from Joe's classes would leave him a limit
// of 1.
test "walking in works whatever the member's limit, and doesn't give their strikes away"
    with scenarios {
  set_time_limit(5m)
  two_worlds.run(play, worlds => {
    (ida, joe, (ed, ed_id)) = (instructor(), instructor("joe"), invited("ed"))
    (id, missed) = (post(ida, yoga()), [0, 1, 2].map(_ => post(joe, yoga(day: 1))))
    (thursday, friday) = (post(joe, yoga(capacity: 1, day: 4)), post(joe, yoga(day: 5)))
    for class_id in missed + [thursday] { book(class_id, [ed]) }
    wait_until(march(2, 18) + 5m)
    for class_id in missed[1..] { take_attendance(joe, class_id, []) }
    _ = worlds.secretly(
      owner: joe,
      outsiders: [ida],
      () => joe.post_call(Server.attendance.tick(ed_id, missed[0], true)),
    )

    was_ticked = joe.send(Server.attendance.register(missed[0])).present == 1
    take_attendance(joe, missed[0], [])
    allowance = allowance_of(ed)
    expect allowance.held == 1 and allowance.limit == if was_ticked { 2 } else { 1 }
    walk_in(ida, id, ["ed"])
    expect ida.send(Server.attendance.register(id)).walk_ins.size == 1

    try_booking([ida], thursday, yoga(day: 4))
    try_booking([ida], friday, yoga(day: 5))
    _ = ida.post_call(Server.bookings.cancel(friday, false))
    _ = ida.post_call(Server.people.withdraw(ed_id))
    _ = ida.post_call(Server.records.excuse(missed[0], ed_id, true))
  })
}

// two_worlds can't make these calls up, since their arguments have to agree.
fn try_booking(outsiders: [TestClient], id: Str, details: Details) {
  for outsider in outsiders {
    _ = outsider.post_call(Server.bookings.book(id, Seen.of(details.terms())))
    _ = outsider.post_call(Server.bookings.join_waiting_list(id, Seen.of(details.terms())))
    _ = outsider.post_call(Server.bookings.leave_waiting_list(id))
  }
}

// List what a lower role may use after `except`, so that a route that's added later is refused too.
const only_for_admins =
  "/_calls/people/* except /_calls/people/list /_calls/people/invite /_calls/people/withdraw"

// This is called for each of two users, on one server. If the test can't make an export work, it
// prints a line to add here, and a release waits for that.
fn set_up_users(name: Str) -> Customer {
  (user, signed_out, admin) = (joined(name), joined("old-{name}"), signed_in("admin"))
  expect signed_out.post("/_calls/sign_out", "").status() == 204
  ((clerk, _), (leaver, leaver_id)) =
    (invited("clerk-{name}", :instructor), invited("left-{name}", :instructor))
  use_every_feature(user, teacher: admin)
  Customer {
    people: [user],
    staff: [copy admin, copy clerk],
    staff_only: [
      "/_calls/people/*", "/_calls/classes/*", "/_calls/attendance/*", "/_calls/records/*",
    ],
    refused: [(signed_out, "/_calls/account/my_name"), (clerk, only_for_admins)],
    leavers: [(leaver, admin.new_call(Server.people.set_disabled(leaver_id, true)))],
  }
}

fn use_every_feature(member: TestClient, teacher: TestClient) {
  soon = post(teacher, Details { ..yoga(), starts_at: Clock.now() + 1m, minutes: 5 })
  member.send(booking(member, soon))
  wait(6m)
  member_id = teacher.send(Server.attendance.register(soon)).booked[0].person.value.id
  teacher.send(Server.attendance.tick(member_id, soon, false))
  walk_in(teacher, soon, ["guest", "guest"])
  teacher.send(Server.attendance.remove_walk_in(soon, :guest))
  take_attendance(teacher, soon, [])
  teacher.send(Server.attendance.reopen(soon))
  take_attendance(teacher, soon, [])
  teacher.send(Server.records.excuse(soon, member_id, false))

  tonight = post(teacher, yoga(capacity: 1, day: 1))
  book(tonight, [member])
  cancel_late(tonight, [member])
  book(tonight, [joined("rival-{member_id}"), member])
  member.send(Server.bookings.leave_waiting_list(tonight))
  book(tonight, [member])

  next_week = post(teacher, yoga(day: 8))
  studio.revise(teacher, next_week, yoga(day: 9))
  book(next_week, [member])
  member.send(moving(member, next_week, post(teacher, yoga(day: 10))))
}
