import tasks
import server/scenarios { TestClient, anonymous, kill, start, wait }
import ../share/details { Details }
import ./account { joined }
import ./listing { Standing }
import ./main { play }
import ./studio {
  book, booking, cancel_late, instructor, is_accepted, march, post, seen_by, wait_until, yoga,
}

with scenarios

// A class of one place, which Ann has. Bo and then Cy are waiting.
fn full_class() -> (Text, TestClient, TestClient, TestClient) {
  id = post(instructor(), yoga(capacity: 1))
  (ann, bo, cy) = (joined("ann"), joined("bo"), joined("cy"))
  book(id, [ann, bo, cy])
  (id, ann, bo, cy)
}

test "a place that's given up in time goes to the first person waiting, even after a restart" {
  play(() => {
    (id, ann, bo, cy) = full_class()
    expect seen_by(cy, id).standing == :waiting(2)
    kill()
    start([])

    // Being ready for it to be late doesn't make it so.
    ann.send(Server.bookings.cancel(id, each(false, true)))
    expect seen_by(ann, id).standing == :not_listed and not seen_by(ann, id).has_canceled_late
    expect seen_by(bo, id).standing == :booked and seen_by(cy, id).standing == :waiting(1)
  })
}

test "after the deadline, a place is only given up by someone who knows that it's late" {
  play(() => {
    (id, ann, bo, _) = full_class()
    wait_until(march(2, 6) + 1s)
    expect ann.send(Server.bookings.cancel(id, false)) fails e
      and e.message.starts_with("The deadline has just passed")
    expect seen_by(ann, id).standing == :booked

    cancel_late(id, [ann])
    expect seen_by(ann, id).has_canceled_late and seen_by(bo, id).standing == :booked
    expect not seen_by(bo, id).has_canceled_late
  })
}

test "leaving the waiting list is never late, and never gives up a place" {
  play(() => {
    (id, ann, bo, cy) = full_class()
    wait_until(march(2, 17))
    cancel_late(id, [ann])
    expect bo.send(Server.bookings.leave_waiting_list(id)) fails e
      and e.message.starts_with("You've just been given a place.")
    cy.send(Server.bookings.leave_waiting_list(id))
    expect seen_by(cy, id).standing == :not_listed and not seen_by(cy, id).has_canceled_late
  })
}

test "each mistake is refused with its reason" {
  play(() => {
    ((id, ann, bo, _), di, joe) = (full_class(), joined("di"), instructor("joe"))
    expect ann.send(booking(ann, id)) fails e and e.message.contains("already have a place")
    expect book(id, [bo]) fails e and e.message.contains("already on the waiting list")
    expect di.send(booking(di, id)) fails e and e.message.contains("has just gone")
    expect cancel_late(id, [bo]) fails e and e.message.contains("don't have a place")
    expect di.send(Server.bookings.leave_waiting_list(id)) fails e
      and e.message.contains("aren't on")
    expect di.send(Server.bookings.book("nothing", Seen.of(yoga().terms()))) fails e
      and e.message == "There's no such class."
    expect anonymous().send(booking(di, id)) fails e and e.kind is :signed_out
    expect book(post(joe, yoga()), [joe]) fails e and e.message == "You're teaching this class."
  })
}

test "nobody is booked for a time that they haven't seen" {
  play(() => {
    (ida, ann) = (instructor(), joined("ann"))
    id = post(ida, yoga(day: 9))
    from_old_screen = booking(ann, id)
    studio.revise(ida, id, yoga(day: 1))
    expect ann.send(from_old_screen) fails e and e.message.contains("has just changed")
    ann.send(booking(ann, id))
  })
}

test "nobody is booked for a length that they haven't seen" {
  play(() => {
    (ida, di) = (instructor(), joined("di"))
    id = post(ida, yoga())
    studio.revise(ida, id, Details { ..yoga(), minutes: each(480, 45) })
    seen = Seen.of(yoga().terms())
    expect di.send(Server.bookings.book(id, seen)) fails e
      and e.message.contains("has just changed")
    expect di.send(Server.bookings.join_waiting_list(id, seen)) fails e
      and e.message.contains("has just changed")
    di.send(booking(di, id))
  })
}

test "the list is closed once the class starts" {
  play(() => {
    (id, ann, bo, _) = full_class()
    wait_until(march(2, 18))
    started = "This class has already started."
    expect cancel_late(id, [ann]) fails e and e.message == started
    expect bo.send(Server.bookings.leave_waiting_list(id)) fails e and e.message == started
    expect book(id, [joined("di")]) fails e and e.message == started
  })
}

test "five people race for two places, and exactly two get one" {
  play(() => {
    simulate(only: [], () => {
      id = post(instructor(), yoga(capacity: 2))
      racers = ["ann", "bo", "cy", "di", "ed"].map(name => joined(name))
      call = booking(racers[0], id)
      replies = tasks.map_index(racers.size, i => racers[i].post_call(call))
      expect replies.count(reply => reply.status() == 200) == 2
      expect racers.count(racer => seen_by(racer, id).standing == :booked) == 2
    })
  })
}

test "a cancellation passes the place on once, even if the server crashes or its disk fails" {
  play(() => {
    (id, ann, bo, cy) = full_class()
    same_call = ann.with_header("idempotency-key", "only-once")
    _ = simulate(() => same_call.post_call(Server.bookings.cancel(id, false)))
    same_call.send(Server.bookings.cancel(id, false))
    expect seen_by(bo, id).standing == :booked and seen_by(cy, id).standing == :waiting(1)
  })
}

type Step = joins | cancels | stops_waiting | class_grows | hours_pass
type Who = Int where 0 <= it <= 3

// The model is one queue, in which the first `capacity` people have the places.
test "whatever people do, their standings match a simple queue" (steps: [(Step, Who); 20]) {
  set_time_limit(5m)
  play(() => {
    (ida, members) = (instructor(), ["ann", "bo", "cy", "di"].map(name => joined(name)))
    id = post(ida, yoga(capacity: 1))
    book(id, members[..3])
    var queue: List<Int> = [0, 1, 2], capacity = 1
    for (step, who) in steps {
      (member, position) = (members[who], queue.find(who))
      is_open = Clock.now() < march(2, 18)
      match step {
        :joins => {
          is_allowed = is_open and position is none
          expect is_accepted(() => book(id, [member])) == is_allowed
          if is_allowed { queue.push(who) }
        }
        :cancels | :stops_waiting => {
          is_allowed = is_open and position is some(at) and (at < capacity) == (step is :cancels)
          call = if step is :cancels {
            Server.bookings.cancel(id, true)
          } else {
            Server.bookings.leave_waiting_list(id)
          }

          expect is_accepted(() => member.send(call)) == is_allowed
          if is_allowed { queue.retain(other => other != who) }
        }
        :class_grows => if is_open and who == 0 {
          capacity += 1
          studio.revise(ida, id, yoga(capacity))
        }
        :hours_pass => wait(7h)
      }

      for i, other in members {
        expect seen_by(other, id).standing == match queue.find(i) {
          none => Standing.not_listed
          some(at) => if at < capacity { :booked } else { :waiting(at - capacity + 1) }
        }
      }
    }
  })
}
