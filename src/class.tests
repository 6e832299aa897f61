// The exact moments at which things change, which a scene's clock can't land on.
import ./listing { Listing }
import ./stories
import ./studio { march, yoga }

fn with_ann() -> Class {
  Class { instructor_id: "ida", details: yoga(), roster: stories.after(2, "+ann") }
}

test "canceling at the very moment of the deadline is in time" {
  (delay, is_late) = each((0ms, false), (1ms, true))
  var class = with_ann()
  _ = class.cancel("ann", march(2, 6) + delay, knows_it_is_late: true)
  shown = Listing("1", class, "Ida", "ann", march(2, 6) + delay)
  expect shown.has_canceled_late == is_late and (shown.phase is :after_deadline) == is_late
}

test "a place can be moved at the very moment of the deadline, and no later" {
  var class = with_ann()
  expect class.move_out("ann", march(2, 6) + 1ms) fails e and e.message.contains("deadline")
  expect class == with_ann()
  _ = class.move_out("ann", march(2, 6))
  expect class.roster.is_empty()
}

test "a strike stops counting exactly 30 days after its class began" {
  var class = with_ann()
  class.confirm(march(9, 12))
  end = march(31, 18) + 24h
  expect class.strike_until("ann", end - 1ms) == end and class.strike_until("ann", end) is none
}

type Freeing = canceling | disabling | growing

test "exactly two hours is ordinary notice, whatever freed the place and whatever the deadline" {
  (delay, is_short) = each((0ms, false), (1ms, true))
  (now, details) = (march(2, 16) + delay, Details { ..yoga(), notice_hours: each(0, 1, 2, 12) })
  var class = Class { instructor_id: "ida", details, roster: stories.after(2, "+ann +bo +cy") }
  promoted = match each(Freeing.all) {
    :canceling => class.cancel("ann", now, knows_it_is_late: true)
    :disabling => class.release("ann", now)
    :growing => class.revise(Details { ..details, capacity: 3 }, now)
  }

  expect promoted == ["cy"] and class.roster.has_short_notice("cy") == is_short
  class.confirm(march(2, 19))
  expect (class.strike_until("cy", march(2, 19)) is none) == is_short
  expect class.outcome_for("bo") == :no_show
}

test "a free place that you take yourself is ordinary, even if you asked to wait" {
  var class = with_ann()
  class.book("bo", march(2, 18) - 1m, will_wait: each(false, true))
  expect class.roster.has_place("bo") and not class.roster.has_short_notice("bo")
}

test "walk-ins can be added and removed from the very start, as ticks can" {
  var class = with_ann()
  expect class.add_walk_in(:guest, march(2, 18) - 1ms) fails e
    and e.message.contains("hasn't started")
  class.add_walk_in(:guest, march(2, 18))
  class.remove_walk_in(:guest, march(2, 18))
  expect class.remove_walk_in(each(WalkIn.guest, WalkIn.member("ann")), march(2, 18)) fails e
    and e.message == "There's no such walk-in."
  expect class == with_ann()
}

test "a tick may overfill the room, which holds up the confirmation" {
  var class = with_ann()
  for _ in 0..2 { class.add_walk_in(:guest, march(2, 18)) }
  class.tick("ann", came: true, march(2, 18))
  expect class.confirm(march(2, 19)) fails e and e.message.contains("More people are present")
  class.remove_walk_in(:guest, march(2, 19))
  class.confirm(march(2, 19))
}

test "a confirmed class can't shrink around its walk-ins, even if the clock is set back" {
  var class = with_ann()
  for _ in 0..2 { class.add_walk_in(:guest, march(2, 18)) }
  class.confirm(march(2, 19))
  expect class.revise(yoga(capacity: 1), march(2, 17)) fails e
    and e.message.contains("already started")
}
