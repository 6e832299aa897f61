// A class as it's saved, and what can be done to it when. access.stet says who may do each thing.
import calls
import server/store
import ../share/details { Details }
import ../share/outcome { Outcome }
import ../share/policy { short_notice_hours, strike_days }
import ./fairness
import ./old_class { ClassV1 }
import ./proofs/changes
import ./roster { Roster }
import ./rules
import ./strikes
import ./walk_ins { WalkIn }

// A class is `confirmed` once its instructor has finished ticking off who came.
pub type Stage = scheduled | confirmed | called_off

pub data Class {
  instructor_id: Text,
  details: Details,
  zone: Text = "UTC",  // the instructor's time zone
  stage: Stage = :scheduled,
  roster: Roster = Roster {},
  excused: List<Text> = [],  // the members whose strikes don't count
}

pub Class is store.Row {
  version = 2
  fn upgrade(take old: ClassV1) -> Class { old.with_places_taken_out() }
}

pub fn Class.outcome_for(self, member: Str) -> Outcome? {
  // There are no strikes before attendance is confirmed, or for a class that's called off.
  claim if result is not none { @stage is :confirmed }

  // Once it's confirmed, everyone gets what they're due.
  claim if @stage is :confirmed and @roster.is_sound() {
    result == fairness.outcome_due(@roster, @details.capacity, member)
  }

  if @stage is :confirmed { strikes.outcome_for(@roster, @details.capacity, member) } else { none }
}

// If the member has a strike from this class that still counts, returns when it stops counting.
pub fn Class.strike_until(self, member: Str, now: Moment) -> Moment? {
  claim (result is not none) == @counts_against(member, now)
  claim if result is some(end) { end == @details.starts_at + 720h }

  if @excused.has(member) { return none }
  until = @details.starts_at + 24h * strike_days
  if now < until and (try @outcome_for(member)).is_strike() { until } else { none }
}

// A strike counts for 30 days from the start of its class, unless it's excused.
pub spec fn Class.counts_against(self, member: Str, now: Moment) -> Bool {
  @outcome_for(member) is some(:no_show | :left_empty_place)
    and not @excused.has(member)
    and now < @details.starts_at + 720h
}

// A place or a spot on the waiting list counts as a booking until the class starts or is called
// off.
pub spec fn Class.is_held_by(self, member: Str, now: Moment) -> Bool {
  @roster.is_listed(member)
    and member != @instructor_id
    and @stage is :scheduled
    and now < @details.starts_at
}

pub spec fn Class.is_taking_attendance(self, now: Moment) -> Bool {
  @stage is :scheduled and now >= @details.starts_at
}

// ## What members do

// Gives the member a place, or else a spot on the waiting list if they're willing to wait.
pub fn Class.book(edit self, member: Str, now: Moment, will_wait: Bool) {
  // The rules would all hold if every booking were refused, so this says when one is accepted.
  claim succeeds
    == (now < @details.starts_at
      and @stage is :scheduled
      and member != @instructor_id
      and not (old @roster).is_listed(member)
      and (will_wait or (old @roster).places.size < @details.capacity))
  claim if succeeds { changes.keeps_turns(old @roster, @roster) }
  claim if succeeds { rules.keeps_others_places(old self, self, member) }
  claim if succeeds { changes.gives_true_notice(old self, self, now) }
  claim if succeeds and not will_wait { changes.takes_free_place(old self, self, member) }

  @check_is_upcoming(now)
  if member == @instructor_id { fail calls.invalid("You're teaching this class.") }
  if @roster.has_place(member) {
    fail calls.invalid("You already have a place in this class.")
  }

  if @roster.waiting.has(member) { fail calls.invalid("You're already on the waiting list.") }
  if not will_wait and @roster.places.size >= @details.capacity {
    fail calls.invalid("The last place has just gone. You can join the waiting list.")
  }

  @roster.join(member)
  _ = @roster.fill(@details.capacity, at_short_notice: false)  // since they take it themselves
}

// Gives up the member's place, and returns who got it. Their screen may have been drawn before the
// deadline, so a late cancellation is only made if they know that it's late.
pub fn Class.cancel(edit self, member: Str, now: Moment, knows_it_is_late: Bool) -> List<Text> {
  spec is_late = now > (old @details).deadline() and not (old @roster).has_short_notice(member)
  claim succeeds
    == (now < @details.starts_at
      and @stage is :scheduled
      and (old @roster).has_place(member)
      and (knows_it_is_late or not is_late))
  claim if succeeds { changes.keeps_turns(old @roster, @roster) }
  claim if succeeds { rules.keeps_others_places(old self, self, member) }
  claim if succeeds { changes.gives_true_notice(old self, self, now) }

  // It's late just when it's after the deadline, unless the place came at short notice.
  claim if succeeds and (old @roster).is_sound() {
    not @roster.is_listed(member) and @roster.late.any(it => it.member == member) == is_late
  }

  @check_is_upcoming(now)
  if not @roster.has_place(member) { fail calls.invalid("You don't have a place in this class.") }
  if now <= @details.deadline() or @roster.has_short_notice(member) {
    @roster.leave(member)
  } else if knows_it_is_late {
    @roster.cancel_late(member, now)
  } else {
    fail calls.invalid(
      "The deadline has just passed, so you still have your place. Canceling now would be late."
    )
  }

  @hand_out_places(now)
}

// Gives up the member's place for one in another class, and returns who got it. A move gives no
// strike, so it's refused whenever canceling would be late.
pub fn Class.move_out(edit self, member: Str, now: Moment) -> List<Text> {
  claim succeeds
    == (now < @details.starts_at
      and @stage is :scheduled
      and (old @roster).has_place(member)
      and (now <= @details.deadline() or (old @roster).has_short_notice(member)))
  claim if succeeds { changes.keeps_turns(old @roster, @roster) }
  claim if succeeds { rules.keeps_others_places(old self, self, member) }
  claim if succeeds { changes.gives_true_notice(old self, self, now) }
  claim if succeeds { changes.leaves_freely(old self, self, member, now) }

  // The usual refusals say "this class", which could be taken for the other one.
  if @stage is :called_off {
    fail calls.invalid("The class you're leaving has been called off.")
  }

  if now >= @details.starts_at {
    fail calls.invalid("The class you're leaving has already started.")
  }

  if not @roster.has_place(member) {
    if @roster.waiting.has(member) {
      fail calls.invalid("A spot on a waiting list can't be moved.")
    }

    fail calls.invalid("You don't have a place in the class you're leaving.")
  }

  if now > @details.deadline() and not @roster.has_short_notice(member) {
    fail calls.invalid("The deadline has passed, so your place can't be moved. You still have it.")
  }

  @cancel(member, now, knows_it_is_late: false)
}

pub fn Class.stop_waiting(edit self, member: Str, now: Moment) {
  claim if succeeds { changes.keeps_turns(old @roster, @roster) }
  claim if succeeds { rules.keeps_others_places(old self, self, member) }

  @check_is_upcoming(now)
  if @roster.has_place(member) {
    fail calls.invalid("You've just been given a place. Cancel it if you can't come.")
  }

  if not @roster.waiting.has(member) { fail calls.invalid("You aren't on the waiting list.") }
  @roster.leave(member)
}

// ## What the instructor does

// Returns who got a place because the class has grown.
pub fn Class.revise(edit self, details: Details, now: Moment) -> List<Text> {
  claim if succeeds { rules.keeps_places_out(old self, self) }
  claim if succeeds { changes.keeps_turns(old @roster, @roster) }
  claim if succeeds { changes.gives_true_notice(old self, self, now) }

  @check_is_upcoming(now)
  if details.terms() != @details.terms() and not @roster.is_empty() {
    fail calls.invalid(
      "People have signed up, so the start, length and deadline can't change. Call the class off and post another."
    )
  }

  if details.capacity < @roster.places.size {
    fail calls.invalid("{@roster.places.size} people already have a place.", field: "capacity")
  }

  added = details.capacity - @details.capacity
  if added > 0 { @roster.grow_by(added) }
  if added < 0 { @roster.shrink_to(details.capacity) }
  @details = details
  @hand_out_places(now)
}

// Takes someone off the list with no risk of a strike, and returns who got their place.
pub fn Class.release(edit self, member: Str, now: Moment) -> List<Text> {
  claim if succeeds { not @roster.is_listed(member) }
  claim every it in @roster.late { (old @roster).late.has(it) }
  claim if succeeds { changes.keeps_turns(old @roster, @roster) }
  claim if succeeds { changes.gives_true_notice(old self, self, now) }

  @check_is_upcoming(now)
  @roster.leave(member)
  @hand_out_places(now)
}

// Gives any free places to those who were waiting, and returns who got one.
fn Class.hand_out_places(edit self, now: Moment) -> List<Text> {
  at_short_notice = @details.starts_at - now < 1h * short_notice_hours
  @roster.fill(@details.capacity, at_short_notice)
}

pub fn Class.call_off(edit self) {
  @check_is_unsettled()
  @stage = :called_off
}

// Someone who has a place is never turned away, even if a walk-in has filled the room.
pub fn Class.tick(edit self, member: Str, came: Bool, now: Moment) {
  claim succeeds == (@is_taking_attendance(now) and (old @roster).has_place(member))
  claim if (old @roster).is_sound() { @roster.is_sound() }

  @check_is_taking_attendance(now)
  position = @roster.places.find_where(it => it.member == member)
    else fail calls.invalid("That person doesn't have a place in this class.")
  @roster.places[position].came = came
}

pub fn Class.add_walk_in(edit self, walk_in: WalkIn, now: Moment) {
  spec was = old @roster
  claim succeeds
    == (@is_taking_attendance(now)
      and was.places.count(it => it.came) + was.walk_ins.members.size + was.walk_ins.guests
        < @details.capacity
      and if walk_in is :member(id) {
        id != @instructor_id and not was.has_place(id) and not was.walk_ins.members.has(id)
      })

  claim if succeeds {
    @roster.walk_ins.has(walk_in) and @roster.present() == was.present() + 1
  }

  // It isn't a booking, so nobody's place or position changes.
  claim self == Class { ..old self, roster: Roster { ..was, walk_ins: @roster.walk_ins } }

  @check_is_taking_attendance(now)
  if walk_in is :member(member) {
    if member == @instructor_id { fail calls.invalid("You're teaching this class.") }
    if @roster.has_place(member) {
      fail calls.invalid("That person has a place, so tick them off instead.")
    }

    if @roster.walk_ins.has(walk_in) { fail calls.invalid("That person is already a walk-in.") }
  }

  if @roster.present() >= @details.capacity {
    fail calls.invalid("Those present already fill the class.")
  }

  @roster.walk_ins.add(walk_in)
}

pub fn Class.remove_walk_in(edit self, walk_in: WalkIn, now: Moment) {
  @check_is_taking_attendance(now)
  if not @roster.walk_ins.has(walk_in) { fail calls.invalid("There's no such walk-in.") }
  @roster.walk_ins.remove(walk_in)
}

pub fn Class.confirm(edit self, now: Moment) {
  @check_is_unsettled()
  if now < @details.ends_at() {
    fail calls.invalid("You can confirm who came once the class is over.")
  }

  if @roster.present() > @details.capacity {
    fail calls.invalid("More people are present than there are places. Remove a walk-in or a tick.")
  }

  @stage = :confirmed
}

pub fn Class.reopen(edit self) {
  @check_is_confirmed()
  @stage = :scheduled
}

pub fn Class.excuse(edit self, member: Str, is_excused: Bool) {
  // Letting one person off never moves a strike to another.
  claim every other: Text { @outcome_for(other) == (old self).outcome_for(other) }
  claim changes.keeps_turns(old @roster, @roster)

  @check_is_confirmed()
  if @outcome_for(member)?.is_strike() != true {
    fail calls.invalid("That person has no strike from this class.")
  }

  @excused.retain(it => it != member)
  if is_excused { @excused.push(member) }
}

// ## Refusals that several of those share

fn Class.check_is_unsettled(self) {
  @check_is_on()
  if @stage is :confirmed {
    fail calls.invalid("This class's attendance has already been confirmed.")
  }
}

// That can begin at the door, as soon as the list has closed.
fn Class.check_is_taking_attendance(self, now: Moment) {
  @check_is_unsettled()
  if now < @details.starts_at { fail calls.invalid("This class hasn't started yet.") }
}

fn Class.check_is_confirmed(self) {
  if @stage is not :confirmed {
    fail calls.invalid("This class's attendance hasn't been confirmed.")
  }
}

fn Class.check_is_on(self) {
  if @stage is :called_off { fail calls.invalid("This class has been called off.") }
}

// A confirmed class stays closed even if the server's clock is set back.
fn Class.check_is_upcoming(self, now: Moment) {
  @check_is_on()
  if now >= @details.starts_at or @stage is :confirmed {
    fail calls.invalid("This class has already started.")
  }
}
