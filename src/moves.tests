// Moving a place to another class.
import calls { ExportCall, Seen }
import tasks
import server/scenarios { TestClient, checkpoint, wait }
import ../share/details { Details }
import ./account { joined }
import ./allowance { Allowance }
import ./bookings
import ./classes
import ./evenings { Evening, monday }
import ./listing { Listing, Standing }
import ./main { play }
import ./studio {
  allowance_of, book, booking, cancel_late, change_mind, instructor, is_accepted, mail_to, march,
  moving, pilates, post, revise, seen_by, spin, take_attendance, wait_until, yoga,
}
import ./timetable

with scenarios

// Sends a move that has to be refused, and returns the reason. Nobody may then see any change, or
// get any mail.
fn refusal(evening: Evening, member: TestClient, call: ExportCall<()>) -> Text {
  wait(1m)  // for earlier mail to go
  (before, since) = (all_seen(evening), checkpoint())
  member.send(call) catch e {
    expect e.kind is :invalid | :not_found
    expect all_seen(evening) == before
    wait(5m)
    expect since.outgoing_calls("MAIL").is_empty()
    return e.message
  }

  panic("the move was made")
}

fn all_seen(evening: Evening) -> List<List<Listing>> {
  Evening { ann, bo, cy, di, .. } = evening
  [ann, bo, cy, di].map(member => {
    member.send(Server.timetable.upcoming()) + [seen_by(member, evening.id)]
  })
}

test "a move books the new class, and passes the old place on with no strike" {
  play(() => {
    Evening { id, ida, ann, cy, .. } = monday()
    (thursday, since) = (post(instructor("joe"), pilates()), checkpoint())
    ann.send(moving(ann, id, thursday))
    expect seen_by(ann, thursday).standing == :booked and seen_by(ann, id).standing == :not_listed
    expect allowance_of(ann).held == 1 and seen_by(cy, id).standing == :booked
    expect mail_to("cy", since) == [
      "A place has come free in Yoga on Tuesday, March 2 at 18:00 UTC, and it's yours. If you can't come, cancel by Tuesday, March 2 at 06:00 UTC.",
    ]
    expect since.outgoing_calls("MAIL").size == 1

    wait_until(march(2, 19))
    take_attendance(ida, id, ["bo", "cy"])
    mine = ann.send(Server.bookings.mine())
    expect mine.past.is_empty() and mine.upcoming.map(it => it.id) == [thursday]
    expect allowance_of(ann) == Allowance { held: 1, limit: 4, strikes: 0 }
  })
}

test "someone who is at their limit can move" {
  play(() => {
    Evening { id, ida, ann, .. } = monday()
    thursday = post(instructor("joe"), pilates())
    for day in [8, 9, 10] { book(post(ida, yoga(day: day)), [ann]) }
    expect ann.send(booking(ann, thursday)) fails e and e.message.contains("You can hold 4")
    ann.send(moving(ann, id, thursday))
    expect seen_by(ann, thursday).standing == :booked and allowance_of(ann).held == 4
  })
}

test "someone whom a strike has left over their limit can't move until they're back at it" {
  play(() => {
    evening = monday()
    Evening { id, ida, ann, .. } = evening
    (thursday, missed) = (post(ida, pilates()), post(ida, yoga(day: 1)))
    book(missed, [ann])
    wait_until(march(1, 19))
    later = [8, 9, 10].map(day => post(ida, yoga(day: day)))
    for class_id in later { book(class_id, [ann]) }
    take_attendance(ida, missed, [])
    expect refusal(evening, ann, moving(ann, id, thursday))
      .starts_with("You can hold 3 bookings at once while you have 1 recent strike")

    ann.send(Server.bookings.cancel(later[0], false))
    ann.send(moving(ann, id, thursday))
    expect allowance_of(ann) == Allowance { held: 3, limit: 3, strikes: 1 }
  })
}

test "of two people who move to the last place at once, the other keeps their old one" {
  play(() => {
    simulate(only: [], () => {
      Evening { id, ann, bo, cy, di, .. } = monday()
      thursday = post(instructor("joe"), pilates())
      book(thursday, [di])
      (racers, call, since) = ([ann, bo], moving(ann, id, thursday), checkpoint())
      replies = tasks.map_index(2, i => racers[i].post_call(call))
      expect replies.count(reply => reply.status() == 200) == 1
      for i, racer in racers {
        standings = (seen_by(racer, id).standing, seen_by(racer, thursday).standing)
        if replies[i].status() == 200 {
          expect standings == (:not_listed, :booked)
        } else {
          expect standings == (:booked, :not_listed)
          expect replies[i].body.contains("The last place has just gone.")
        }
      }

      expect seen_by(cy, id).standing == :booked and mail_to("cy", since).size == 1
    })
  })
}

test "moving one place to two classes at once gets a member only one" {
  play(() => {
    simulate(only: [], () => {
      Evening { id, ida, ann, .. } = monday()
      wanted = [3, 4].map(day => moving(ann, id, post(ida, yoga(day: day))))
      replies = tasks.map_index(2, i => ann.post_call(wanted[i]))
      expect replies.count(reply => reply.status() == 200) == 1 and allowance_of(ann).held == 1
    })
  })
}

test "a move is made whole or not at all, even if the server crashes or its disk fails" {
  play(() => {
    Evening { id, ida, ann, cy, .. } = monday()
    thursday = post(ida, pilates())
    (same_call, call) = (ann.with_header("idempotency-key", "only-once"), moving(ann, id, thursday))
    _ = simulate(() => same_call.post_call(call))
    expect allowance_of(ann).held == 1
    expect seen_by(cy, id).standing
      == if seen_by(ann, id).standing is :booked { :waiting(1) } else { :booked }

    same_call.send(call)
    expect seen_by(ann, thursday).standing == :booked and seen_by(cy, id).standing == :booked
  })
}

test "a move is refused if the new class's start, length or deadline has changed" {
  play(() => {
    (evening, joe) = (monday(), instructor("joe"))
    thursday = post(joe, pilates())
    from_old_screen = moving(evening.ann, evening.id, thursday)
    revise(
      joe,
      thursday,
      each(
        Details { ..pilates(), starts_at: march(4, 19) },
        Details { ..pilates(), minutes: 45 },
        Details { ..pilates(), notice_hours: 24 },
      ),
    )
    expect refusal(evening, evening.ann, from_old_screen).contains("has just changed")
  })
}

test "a move is refused, with the reason, if the new class couldn't be booked" {
  play(() => {
    (evening, joe) = (monday(), instructor("joe"))
    Evening { id, ann, bo, di, .. } = evening
    [off, full, started, booked] =
      [4, 4, 1, 4].map(day => post(joe, yoga(capacity: 1, day))) else never
    joe.send(Server.classes.call_off(off))
    book(full, [di, bo])
    book(booked, [ann])
    wait_until(march(1, 18))
    for (member, wanted, reason) in [
      (ann, off, "This class has been called off."),
      (ann, full, "The last place has just gone."),
      (ann, started, "This class has already started."),
      (ann, booked, "You already have a place in this class."),
      (ann, id, "Choose a different class to move to."),
      (bo, full, "You're already on the waiting list."),
    ] {
      expect refusal(evening, member, moving(member, id, wanted)).starts_with(reason)
    }

    spare = post(evening.ida, pilates())
    book(spare, [joe])
    expect refusal(evening, joe, moving(joe, spare, post(joe, pilates())))
      == "You're teaching this class."
    nowhere = Server.bookings.move_place(id, "nothing", Seen.of(pilates().terms()))
    expect refusal(evening, ann, nowhere) == "There's no such class."
  })
}

test "only a place can be moved, and only out of a class that's still to come" {
  play(() => {
    evening = monday()
    Evening { id, ida, ann, cy, di, .. } = evening
    (thursday, off) = (post(ida, pilates()), post(ida, yoga(day: 3)))
    book(off, [di])
    ida.send(Server.classes.call_off(off))
    expect refusal(evening, cy, moving(cy, id, thursday))
      == "A spot on a waiting list can't be moved."
    expect refusal(evening, di, moving(di, id, thursday))
      == "You don't have a place in the class you're leaving."
    expect refusal(evening, di, moving(di, off, thursday))
      == "The class you're leaving has been called off."
    wait_until(march(2, 18))
    expect refusal(evening, ann, moving(ann, id, thursday))
      == "The class you're leaving has already started."
  })
}

test "a move is no way around a late cancellation" {
  play(() => {
    evening = monday()
    Evening { id, ida, ann, .. } = evening
    thursday = post(ida, pilates())
    wait_until(march(2, 6))
    expect refusal(evening, ann, moving(ann, id, thursday))
      == "The deadline has passed, so your place can't be moved. You still have it."
  })
}

test "a move past the new class's deadline changes nothing, unless the member was warned" {
  play(() => {
    evening = monday()
    Evening { id, ann, cy, .. } = evening
    tonight = post(instructor("joe"), spin())
    unwarned = moving(ann, id, tonight)
    wait_until(march(1, 12))
    expect refusal(evening, ann, unwarned).starts_with("That class's deadline has just passed")

    // Ordinary booking needs no warning.
    cy.send(booking(cy, tonight))
    ann.send(moving(ann, id, tonight))
    expect seen_by(ann, tonight).standing == :booked and seen_by(cy, id).standing == :booked
  })
}

test "a place at short notice can be moved, and the new one is ordinary" {
  play(() => {
    Evening { id, ida, ann, cy, di, .. } = monday()
    tonight = post(ida, yoga(title: "Barre"))
    book(id, [di])
    wait_until(march(2, 17))
    cancel_late(id, [ann])
    cy.send(moving(cy, id, tonight))
    expect seen_by(di, id).has_short_notice and not seen_by(cy, tonight).has_short_notice

    wait_until(march(2, 19))
    for class_id in [id, tonight] { take_attendance(ida, class_id, ["bo"]) }
    expect cy.send(Server.bookings.mine()).past.map(it => (it.id, it.outcome))
      == [(tonight, some(:no_show))]
    expect seen_by(ann, id).outcome == :left_empty_place
  })
}

test "someone who moves in after a late cancellation is a replacement" {
  play(() => {
    Evening { id, ida, bo, cy, .. } = monday()
    thursday = post(instructor("joe"), pilates())
    cy.send(Server.bookings.leave_waiting_list(id))
    book(thursday, [cy])
    wait_until(march(2, 12))
    cancel_late(id, [bo])
    wait_until(march(2, 13))
    cy.send(moving(cy, thursday, id))
    wait_until(march(2, 19))
    take_attendance(ida, id, ["ann", "cy"])
    expect seen_by(bo, id).outcome == :forgiven and seen_by(cy, thursday).booked == 0
  })
}

test "moving back in after canceling late doesn't forgive a friend" {
  play(() => {
    Evening { id, ida, ann, bo, cy, .. } = monday()
    thursday = post(ida, pilates())
    cy.send(Server.bookings.leave_waiting_list(id))
    book(thursday, [ann])
    wait_until(march(2, 12))
    cancel_late(id, [bo, ann])
    ann.send(moving(ann, thursday, id))
    wait_until(march(2, 19))
    take_attendance(ida, id, ["ann"])
    expect seen_by(ann, id).outcome == :came and seen_by(bo, id).outcome == :left_empty_place
  })
}

type Step = changes_mind | moves_to_next | moves_to_previous | hours_pass
type Who = Int where 0 <= it <= 3
type Which = Int where 0 <= it <= 2

// The model has a queue for each class, in which the first two people have the places. Time passes
// in steps that never land in a class's last two hours, so no place is at short notice.
test "whatever people do, their standings match three simple queues" (
  steps: [(Step, Who, Which); 24],
) {
  set_time_limit(5m)
  play(() => {
    (ida, members) = (instructor(), ["ann", "bo", "cy", "di"].map(name => joined(name)))
    ids = [2, 3, 4].map(day => post(ida, yoga(day: day)))
    var queues: List<List<Int>> = [[0, 1, 2], [3], []], late: List<(Int, Int)> = []
    for i, queue in queues { book(ids[i], queue.map(who => copy members[who])) }
    for (step, who, here) in steps {
      has_place = queues[here].find(who) is some(0 | 1)
      is_late = Clock.now() > march(2 + here, 6)
      match step {
        :changes_mind => if Clock.now() < march(2 + here, 18) {
          change_mind(members[who], ids[here])
          if has_place and is_late { late.push((who, here)) }
          if queues[here].has(who) {
            queues[here].retain(other => other != who)
          } else {
            queues[here].push(who)
          }
        }
        :moves_to_next | :moves_to_previous => {
          there = (here + if step is :moves_to_next { 1 } else { 2 }) % 3
          is_allowed = has_place
            and not is_late
            and Clock.now() < march(2 + there, 18)
            and queues[there].size < 2
            and not queues[there].has(who)
          if Clock.now() > march(2 + there, 6) {
            terms = Seen.of(yoga(day: 2 + there).terms())
            unwarned = Server.bookings.move_place(ids[here], ids[there], terms, false)
            expect not is_accepted(() => members[who].send(unwarned))
          }

          call = moving(members[who], ids[here], ids[there])
          expect is_accepted(() => members[who].send(call)) == is_allowed
          if is_allowed {
            queues[here].retain(other => other != who)
            queues[there].push(who)
          }
        }
        :hours_pass => if here == 0 { wait(12h) }
      }

      late.retain(((member, class)) => queues[class].find(member) is not some(0 | 1))
      for i, member in members {
        for class, id in ids {
          shown = seen_by(member, id)
          expect shown.has_canceled_late == late.has((i, class))
          expect shown.standing == match queues[class].find(i) {
            none => Standing.not_listed
            some(at) => if at < 2 { :booked } else { :waiting(at - 1) }
          }
        }
      }
    }
  })
}
