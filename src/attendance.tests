import server/scenarios { TestClient, kill, start }
import ./account { joined, signed_in }
import ./cast { SmallCapacity, Who, name_at_door, names, those_who }
import ./evenings { Evening, di_still_waiting, tuesday }
import ./main { play }
import ./model { Model, signing_up }
import ./people { invited }
import ./records
import ./studio {
  allowance_of, book, cancel_late, change_mind, instructor, march, post, seen_by, take_attendance,
  wait_until, walk_in, yoga,
}
import ./classes

with scenarios

fn tick_cy(evening: Evening, teacher: TestClient) {
  cy_id = evening.ida.send(Server.attendance.register(evening.id)).booked[0].person.value.id
  teacher.send(Server.attendance.tick(cy_id, evening.id, true))
}

test "there are no strikes until attendance is confirmed, and then they last" {
  play(() => {
    evening = tuesday()
    wait_until(march(3, 9))
    expect evening.outcomes().all(it => it is none)
    take_attendance(evening.ida, evening.id, ["di"])
    kill()
    start([])
    expect evening.outcomes()
      == [some(:left_empty_place), some(:forgiven), some(:no_show), some(:came)]
  })
}

test "ticking waits for the class to start, and confirming waits for it to end" {
  play(() => {
    evening = tuesday()
    expect tick_cy(evening, evening.ida) fails e and e.message.contains("hasn't started")
    wait_until(march(2, 18))
    tick_cy(evening, evening.ida)
    expect take_attendance(evening.ida, evening.id, ["cy"]) fails e
      and e.message.contains("is over")
    expect evening.ida.send(Server.attendance.tick("nobody", evening.id, true)) fails e
      and e.message.contains("doesn't have a place")
  })
}

test "a mistake is corrected by reopening, which lifts the strikes meanwhile" {
  play(() => {
    evening = tuesday()
    Evening { id, ida, cy, .. } = evening
    wait_until(march(2, 19))
    take_attendance(ida, id, ["di"])
    expect tick_cy(evening, ida) fails e and e.message.contains("already been confirmed")
    expect ida.send(Server.classes.call_off(id)) fails e
      and e.message.contains("already been confirmed")

    ida.send(Server.attendance.reopen(id))
    expect evening.outcomes().all(it => it is none)
    take_attendance(ida, id, ["cy", "di"])
    expect seen_by(cy, id).outcome == :came
  })
}

test "attendance isn't confirmed from a screen whose ticks are out of date" {
  play(() => {
    evening = tuesday()
    wait_until(march(2, 19))
    tick_cy(evening, evening.ida)
    expect evening.ida.send(Server.attendance.confirm(evening.id, Seen.of(Present {}))) fails e
      and e.code == "changed_elsewhere"
    expect evening.outcomes().all(it => it is none)
  })
}

test "a class that's called off gives no strikes" {
  play(() => {
    evening = tuesday()
    Evening { id, ida, .. } = evening
    ida.send(Server.classes.call_off(id))
    wait_until(march(2, 19))
    expect ida.send(Server.attendance.confirm(id, Seen.of(Present {}))) fails e
      and e.message.contains("called off")
    expect ida.send(Server.attendance.reopen(id)) fails e
      and e.message.contains("hasn't been confirmed")
    expect evening.outcomes().all(it => it is none)
  })
}

test "nobody but its instructor sees a class's list or takes its attendance, even an admin" {
  play(() => {
    evening = tuesday()
    id = evening.id
    wait_until(march(2, 19))
    for other in [evening.cy, instructor("joe"), signed_in("admin")] {
      expect other.send(Server.attendance.register(id)) fails e and e.kind is :forbidden
      expect tick_cy(evening, other) fails e and e.kind is :forbidden
      expect other.send(Server.attendance.confirm(id, Seen.of(Present {}))) fails e
        and e.kind is :forbidden
      expect other.send(Server.attendance.reopen(id)) fails e and e.kind is :forbidden
    }
  })
}

test "each row of the register is sent with its person's id, name and address as its own fields" {
  play(() => {
    Evening { id, ida, .. } = di_still_waiting()
    walk_in(ida, id, ["di"])
    reply = ida.post_call(Server.attendance.register(id))
    for (rows, name) in [("booked", "bo"), ("waiting", "di"), ("late", "ann"), ("walk_ins", "di")] {
      expect ["id", "name", "email"].map(field => reply.text_at("{rows}.0.{field}"))
        == [people.id_of(ida, name), name, "{name}@example.com"]
    }
  })
}

// Ann's place goes to Bo and then to Cy, who uses it. The empty place is another one.
test "a place that's added, or freed by disabling someone, isn't held against a late canceler" {
  play(() => {
    (ida, ann, bo, (ed, ed_id)) = (instructor(), joined("ann"), joined("bo"), invited("ed"))
    id = post(ida, yoga(capacity: 2))
    book(id, [ed, ann, bo, joined("cy")])
    wait_until(march(2, 12))
    cancel_late(id, [ann, bo])
    if each(true, false) {
      studio.revise(ida, id, yoga(capacity: 3))
    } else {
      signed_in("admin").send(Server.people.set_disabled(ed_id, true))
    }

    wait_until(march(2, 19))
    take_attendance(ida, id, ["ed", "cy"])
    expect seen_by(ann, id).outcome == :forgiven and seen_by(bo, id).outcome == :left_no_gap
  })
}

// Cy gets Ann's place, and Ann later gets Bo's.
test "a place that goes to an earlier canceler is a strike just if they don't use it" {
  (capacity, does_ann_come) = (each(2, 3), each(false, true))
  play(() => {
    (ida, ann, bo) = (instructor(), joined("ann"), joined("bo"))
    id = post(ida, yoga(capacity: 2))
    book(id, [ann, bo, joined("cy")])
    wait_until(march(2, 12))
    cancel_late(id, [ann])
    book(id, [ann])
    cancel_late(id, [bo])
    studio.revise(ida, id, yoga(capacity))
    wait_until(march(2, 19))
    take_attendance(ida, id, if does_ann_come { ["ann", "cy"] } else { [] })
    expect seen_by(bo, id).outcome == if does_ann_come { :left_no_gap } else { :left_empty_place }
  })
}

type ChangeCount = Int where 0 <= it <= 8

test "the preview, the records and each member's own screens all agree with the model" (
  capacity: SmallCapacity,
  late_changes: [Who; 8],
  before_last_hour: ChangeCount,
  turnout: [Bool; 6],
  arrivals: List<Who?>,
) {
  set_time_limit(5m)
  play(() => {
    (ida, members) = (instructor(), names.map(name => joined(name)))
    id = post(ida, yoga(capacity))
    var plain = Model(capacity)
    for step in signing_up(4) { plain.apply(step) }
    book(id, members[..4])
    wait_until(march(2, 12))
    for i, who in late_changes {
      if i == before_last_hour {
        wait_until(march(2, 17))
        plain.apply(:last_hour_begins)
      }

      change_mind(members[who], id)
      plain.apply(:changes_mind(who))
    }

    wait_until(march(2, 19))
    came = those_who(who => turnout[who])
    walk_ins = plain.admitted(came, arrivals.map(name_at_door))
    walk_in(ida, id, walk_ins)
    take_attendance(ida, id, came)
    shown = ida.send(Server.attendance.register(id))
    previews = shown.booked.map(it => (it.person.value.name, it.outcome))
      + shown.late.map(it => (it.person.value.name, it.outcome))
      + shown.walk_ins.map(it => (it.name, Outcome.came))
    recorded = ida.send(Server.records.recent()).strikes
    for who, expected in plain.outcomes(came, walk_ins) {
      strike_count = Int(expected is some(:no_show | :left_empty_place))
      expect seen_by(members[who], id).outcome == expected
      expect allowance_of(members[who]).limit == 4 - strike_count
      own = recorded.filter(it => it.member == names[who])
      expect own.count(it => not it.is_excused) == strike_count
      expect own.count(it => it.is_excused) == Int(expected is some(:missed_at_short_notice))
      expect previews.first_where(it => it.0 == names[who]).map(it => it.1) == expected
    }
  })
}
