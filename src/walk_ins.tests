// Recording walk-ins through the server. strikes.tests and model.tests have more on the outcomes.
import tasks
import test_tabs { css }
import server/scenarios { TestClient, kill, start }
import ./account { joined, signed_in }
import ./attendance
import ./bookings
import ./classes
import ./evenings { Evening, both_canceled, di_still_waiting, quiet_monday }
import ./main { play }
import ./people { id_of }
import ./studio {
  book, cancel_late, confirming, instructor, limits, march, named, outcomes, post, seen_by,
  take_attendance, tick_off, wait_until, walk_in, yoga,
}

with scenarios

test "a walk-in from the waiting list forgives a late canceler, until they're removed" {
  play(() => {
    Evening { id, ida, ann, cy, di, .. } = di_still_waiting()
    walk_in(ida, id, ["di"])
    take_attendance(ida, id, ["bo"])
    kill()
    start([])
    expect outcomes(id, [ann, cy, di]) == [:forgiven, :no_show, :came]
    expect limits([ann, cy, di]) == [4, 3, 4]

    ida.send(Server.attendance.reopen(id))
    ida.send(Server.attendance.remove_walk_in(id, named(ida, "di")))
    take_attendance(ida, id, [])
    expect outcomes(id, [ann, cy, di]) == [:left_empty_place, :no_show, none]
    expect limits([ann]) == [3] and seen_by(di, id).standing == :waiting(1)
  })
}

test "a member who walked in sees that they came, only while attendance is confirmed"
    with test_tabs {
  which = each(0..3)
  play(() => {
    Evening { id, ida, ann, di, .. } = di_still_waiting()
    (name, member) = [("ed", joined("ed")), ("di", di), ("ann", ann)][which]
    before = (seen_by(member, id), member.send(Server.bookings.mine()))
    walk_in(ida, id, [name])
    expect (seen_by(member, id), member.send(Server.bookings.mine())) == before
    take_attendance(ida, id, [])
    tab = member.open_tab("/classes/{id}")
    expect tab.texts(css(".own-part .badge")) == ["Came"]
    tab.click("My classes")
    expect tab.texts(css(".history a")) == ["Yoga"]
      and tab.texts(css(".history .badge")) == ["Came"]
    ida.send(Server.attendance.reopen(id))
    expect (seen_by(member, id), member.send(Server.bookings.mine())) == before
  })
}

test "guests forgive one person each, until they fill the class" {
  play(() => {
    Evening { id, ida, ann, bo, .. } = both_canceled()
    walk_in(ida, id, ["guest"])
    take_attendance(ida, id, [])
    expect outcomes(id, [ann, bo]) == [:forgiven, :left_empty_place]

    ida.send(Server.attendance.reopen(id))
    walk_in(ida, id, ["guest"])
    expect walk_in(ida, id, ["guest"]) fails e and e.message.contains("fill the class")
    take_attendance(ida, id, [])
    expect outcomes(id, [ann, bo]) == [:forgiven, :forgiven]
  })
}

test "a late canceler who is added and removed is back in the order of forgiveness" {
  play(() => {
    Evening { id, ida, ann, bo, .. } = both_canceled()
    before = ida.send(Server.attendance.register(id))
    walk_in(ida, id, ["ann"])
    expect ida.send(Server.attendance.register(id)).late.map(it => it.outcome)
      == [:came, :left_empty_place]
    ida.send(Server.attendance.remove_walk_in(id, named(ida, "ann")))
    expect ida.send(Server.attendance.register(id)) == before
    walk_in(ida, id, ["guest"])
    take_attendance(ida, id, [])
    expect outcomes(id, [ann, bo]) == [:forgiven, :left_empty_place]
  })
}

test "a walk-in may use the place of someone who hasn't come, but must leave if they do" {
  does_ann_come = each(false, true)
  play(() => {
    (Evening { id, ida, ann, .. }, ed) = (quiet_monday(), joined("ed"))
    wait_until(march(2, 18) + 5m)
    tick_off(ida, id, ["bo"])
    walk_in(ida, id, ["ed"])
    expect walk_in(ida, id, ["guest"]) fails e and e.message.contains("fill the class")
    wait_until(march(2, 19))
    if does_ann_come {
      expect take_attendance(ida, id, ["ann"]) fails e
        and e.message.contains("More people are present")
      ida.send(Server.attendance.remove_walk_in(id, named(ida, "ed")))
    }

    take_attendance(ida, id, [])
    expect outcomes(id, [ann, ed]) == if does_ann_come { [:came, none] } else { [:no_show, :came] }
  })
}

test "walk-ins don't change before the start, after confirming, or in a class that's called off" {
  play(() => {
    Evening { id, ida, .. } = quiet_monday()
    (other, cy) = (post(ida, yoga()), named(ida, "cy"))
    wait_until(march(2, 18) - 1m)
    expect walk_in(ida, id, ["di"]) fails e and e.message.contains("hasn't started")
    wait_until(march(2, 19))
    for class_id in [id, other] { walk_in(ida, class_id, ["cy"]) }
    take_attendance(ida, id, [])
    ida.send(Server.classes.call_off(other))
    for (class_id, reason) in [(id, "already been confirmed"), (other, "called off")] {
      expect walk_in(ida, class_id, ["di"]) fails e and e.message.contains(reason)
      expect ida.send(Server.attendance.remove_walk_in(class_id, cy)) fails e
        and e.message.contains(reason)
    }
  })
}

test "nobody but its instructor adds or removes a class's walk-ins" {
  play(() => {
    Evening { id, ida, di, .. } = quiet_monday()
    wait_until(march(2, 18) + 5m)
    walk_in(ida, id, ["guest"])
    adding = Server.attendance.add_walk_in(id, named(ida, "di"))
    for other in [signed_in("admin"), instructor("joe"), di] {
      expect other.send(adding) fails e and e.kind is :forbidden
      expect other.send(Server.attendance.remove_walk_in(id, :guest)) fails e
        and e.kind is :forbidden
    }
  })
}

test "someone who can't be a walk-in is refused, with the reason" {
  play(() => {
    (Evening { id, ida, .. }, admin) = (quiet_monday(), signed_in("admin"))
    admin.send(Server.people.set_disabled(id_of(ida, "cy"), true))
    ida.send(Server.people.invite("flo", "flo@example.com", :member))
    wait_until(march(2, 18) + 5m)
    walk_in(ida, id, ["di"])
    for (name, reason) in [
      ("bo", "That person has a place, so tick them off instead."),
      ("di", "That person is already a walk-in."),
      ("ida", "You're teaching this class."),
      ("cy", "That person's account is disabled."),
      ("flo", "That person hasn't accepted their invitation."),
    ] {
      expect walk_in(ida, id, [name]) fails e and e.kind is :invalid and e.message == reason
    }

    expect ida.send(Server.attendance.add_walk_in(id, :member("nobody"))) fails e
      and e.message == "There's no such account."
  })
}

test "a walk-in who is disabled later stays recorded" {
  play(() => {
    Evening { id, ida, ann, .. } = di_still_waiting()
    walk_in(ida, id, ["di"])
    signed_in("admin").send(Server.people.set_disabled(id_of(ida, "di"), true))
    walk_in(ida, id, ["guest"])
    ida.send(Server.attendance.remove_walk_in(id, :guest))
    take_attendance(ida, id, [])
    expect ida.send(Server.attendance.register(id)).walk_ins.map(it => it.email)
      == ["di@example.com"]
    expect seen_by(ann, id).outcome == :forgiven
  })
}

test "attendance isn't confirmed from a screen whose walk-ins are out of date" {
  (removed, added) = each(("", "guest"), ("", "cy"), ("di", ""), ("di", "cy"), ("di", "guest"))
  play(() => {
    Evening { id, ida, .. } = both_canceled()
    walk_in(ida, id, ["di"])
    from_old_screen = confirming(ida, id)
    if removed != "" {
      ida.send(Server.attendance.remove_walk_in(id, named(ida, removed)))
    }

    if added != "" { walk_in(ida, id, [added]) }
    expect ida.send(from_old_screen) fails e and e.code == "changed_elsewhere"
  })
}

test "of walk-ins from several devices at once, only as many as fit get in, and nobody twice" {
  play(() => {
    simulate(only: [], () => {
      Evening { id, ida, .. } = both_canceled()
      calls =
        ["cy", "cy", "guest", "di"].map(it => Server.attendance.add_walk_in(id, named(ida, it)))
      replies = tasks.map_index(calls.size, i => ida.post_call(calls[i]))
      shown = ida.send(Server.attendance.register(id))
      expect replies.count(reply => reply.status() == 200) == 2 and shown.present == 2
      expect shown.walk_ins.count(it => it.name == "cy") <= 1
    })
  })
}

test "a confirmation that races a walk-in or a tick goes first or is refused" {
  play(() => {
    simulate(only: [], () => {
      Evening { id, ida, .. } = di_still_waiting()
      walk_in(ida, id, ["di"])
      calls = [
        confirming(ida, id),
        Server.attendance.add_walk_in(id, :guest),
        Server.attendance.tick(id_of(ida, "bo"), id, true),
      ]
      replies = tasks.map_index(calls.size, i => ida.post_call(calls[i]))
      is_unchanged = ida.send(Server.attendance.register(id)).present == 1
      expect (replies[0].status() == 200) == is_unchanged
    })
  })
}
