// These tests break each rule in `State.rules` on purpose. The mutations never do, so nothing else
// would notice if a rule were weakened or removed.
import ./class { Stage }
import ./stories
import ./studio { march, yoga }

// Returns the rule that this edit breaks, or "". Ida and Joe are instructors.
fn broken_by(user_id: Str, now: Moment, saved: Class, make_edit: fn(edit State)) -> Text {
  var before = State {}
  before.add_class("yoga", saved)
  role = match user_id {
    "admin" => Role.admin
    "ida" | "joe" => :instructor
    else => :member
  }

  var after = copy before, tx = saved_state.fake_tx(user_id, now, role.rank())
  make_edit(edit after)
  saved_state.run_rules(before, after, edit tx)
  tx.broken_rule.map(rule => "{rule.text()}") else ""
}

// It's on March 2 at 18:00, with its deadline at 06:00, and its two places have been through
// `story`.
fn idas_class(story: Str = "") -> Class {
  Class { instructor_id: "ida", details: yoga(), roster: stories.after(2, story) }
}

fn broken_between(user_id: Str, now: Moment, was: Class, class: Class) -> Text {
  broken_by(user_id, now, was, db => db.classes.put("yoga", Private("ida", class)))
}

// For an edit to that class while Ann and Bo are booked, and Cy and Di are waiting.
fn broken_in_class(user_id: Str, now: Moment, make_edit: fn(edit Class)) -> Text {
  was = idas_class("+ann +bo +cy +di")
  var class = copy was
  make_edit(edit class)
  broken_between(user_id, now, was, class)
}

// The same, where the story goes on.
fn broken_by_steps(user_id: Str, now: Moment, steps: Str) -> Text {
  broken_in_class(user_id, now, class => { class = idas_class("+ann +bo +cy +di {steps}") })
}

test "only an instructor can set someone else's name" {
  expect broken_by(each("ann", "ida"), march(1, 9), idas_class(), db => db.names.put("ann", "Ann"))
    == ""
  expect broken_by("bo", march(1, 9), idas_class(), db => db.names.put("ann", "Ann"))
    .contains("name")
}

test "only an instructor posts a class, and as their own" {
  expect broken_by("ida", march(1, 9), idas_class(), db => db.add_class("2", idas_class())) == ""
  expect broken_by("joe", march(1, 9), idas_class(), db => db.add_class("2", idas_class()))
    .contains("posts")
  anns = Class { instructor_id: "ann", details: yoga() }
  expect broken_by("ann", march(1, 9), idas_class(), db => db.add_class("2", anns))
    .contains("posts")
}

test "a class is never deleted" {
  expect broken_by("ida", march(1, 9), idas_class(), db => db.classes.remove("yoga"))
    .contains("deleted")
}

test "a class never changes hands" {
  expect broken_by(
    "joe",
    march(1, 9),
    idas_class(),
    db => db.classes.put("yoga", Private("joe", idas_class())),
  ) == "a class never changes hands"
}

test "a class is never overbooked" {
  expect broken_in_class(
    "cy",
    march(1, 9),
    class => _ = class.roster.fill(3, at_short_notice: false),
  ).contains("overbooked")
}

test "nobody waits while a place is free" {
  expect broken_in_class("ann", march(1, 9), class => class.roster.leave("ann")).contains("is free")
}

test "nobody is on a list twice" {
  expect broken_in_class("ann", march(1, 9), class => class.roster.join("ann")).contains("twice")
}

test "a list's turns are in order" {
  var class = idas_class("+ann +bo +cy !ann !bo")
  match each(0..4) {
    0 => class.roster.late[0].turn = class.roster.late[1].turn
    1 => class.roster.late[0].booked_turn = class.roster.late[0].turn
    2 => class.roster.late[1].turn += 1
    else => class.roster.places[0].turn = 99
  }

  off = Class { ..class, stage: :called_off }
  expect broken_between("ida", march(2, 12), class, off) == "a list's turns are in order"
}

const out_of_turn = "turns follow the order of events"

test "a late cancellation takes a new turn, and so does its replacement after that" {
  slip = each(0..4)
  broken = broken_in_class("ann", march(2, 12), class => {
    _ = class.cancel("ann", march(2, 12), knows_it_is_late: true) catch _ { panic("she may") }
    match slip {
      1 => class.roster.late[0].turn -= 1
      2 => class.roster.late[0].booked_turn += 1
      3 => class.roster.places[1].turn -= 1
      else => {}
    }
  })

  expect broken == if slip == 0 { "" } else { out_of_turn }
}

test "someone who takes a place back can't be given a new turn" {
  was = idas_class("+ann +bo !ann !bo")
  var class = idas_class("+ann +bo !ann !bo +bo")
  expect broken_between("bo", march(2, 12), was, class) == ""
  class.roster.places[0].turn = class.roster.last_turn
  expect broken_between("bo", march(2, 12), was, class) == out_of_turn
}

test "everyone keeps a seat of their own, and a late cancellation names it" {
  slip = each(0..4)
  broken = broken_in_class("ann", march(2, 12), class => {
    _ = class.cancel("ann", march(2, 12), knows_it_is_late: true) catch _ { panic("she may") }
    match slip {
      1 => class.roster.late[0].seat = 99
      2 => class.roster.places[0].seat = 99
      3 => class.roster.places[1].seat = class.roster.places[0].seat
      else => {}
    }
  })

  expect broken == match slip {
    0 => ""
    3 => "nobody shares a seat"
    else => "everyone keeps their seat"
  }
}

// Ann and Bo canceled late, and Ida then shrank the class from three places to one.
fn shrunk_class() -> Class {
  var class = Class { ..idas_class(), roster: stories.after(3, "+ann +bo +cy !ann !bo") }
  class.roster.shrink_to(1)
  class.details.capacity = 1
  class
}

test "no more places are put back than a class grows by, and none is taken out unless it shrinks" {
  (growth, put_back) = (each(0, 1, 2), each(0, 1, 2))
  var was = shrunk_class()
  was.roster.leave("cy")
  var class = copy was
  class.details.capacity += growth
  class.roster.grow_by(put_back)
  broken = "only resizing a class takes a place out or puts it back"
  expect broken_between("ida", march(2, 12), was, class)
    == if put_back > growth { broken } else { "" }
  if growth == 0 and put_back == 1 {
    expect broken_between("ida", march(2, 12), class, was) == broken
  }
}

test "a place that no longer fits is taken out, and nobody is given it" {
  was = Class {
    ..idas_class(),
    details: yoga(3),
    roster: stories.after(3, "+ann +bo +cy !ann !bo"),
  }

  var forgetful = shrunk_class(), reused = shrunk_class()
  _ = forgetful.roster.taken_out.pop()
  reused.roster.taken_out.push(reused.roster.places[0].seat)
  expect broken_between("ida", march(2, 12), was, shrunk_class()) == ""
  expect broken_between("ida", march(2, 12), was, forgetful).contains("no longer fits")
  expect broken_between("ida", march(2, 12), was, reused) == "nobody shares a seat"
}

test "nobody jumps the queue" {
  expect broken_by_steps("ann", march(1, 9), "-ann") == ""
  expect broken_by_steps("ann", march(1, 9), "-cy -ann +cy").contains("jumps")
}

test "nobody books or cancels for someone else" {
  expect broken_by_steps("ed", march(1, 9), "+ed") == ""
  expect broken_by_steps(each("bo", "ida"), march(1, 9), each("+ed", "-ann", "-di"))
    .contains("someone else")
}

test "not even an admin sends someone from a place back to the waiting list" {
  broken = broken_in_class("admin", march(1, 9), class => {
    class.details.capacity = 1
    class.roster.leave("bo")
    class.roster.waiting.insert(0, "bo")
  })

  expect broken == "nobody books or cancels for someone else"
}

test "only an admin takes a place or a waiting spot away, and only from someone who is disabled" {
  (role, is_disabled) = (each(Role.instructor, Role.admin), each(false, true))
  ahead = each("", "+bo +cy")
  var tx = saved_state.fake_tx("joe", march(1, 9), role.rank())
  ann = members.add_account(edit tx, "ann", members.no_password(), database).id
  if is_disabled {
    members.disable(edit tx, ann, members.allowed_by_app(), database)
  }

  var before = State {}
  before.add_class("yoga", idas_class("{ahead} +{ann}"))
  var after = copy before
  after.classes.put("yoga", Private("ida", idas_class("{ahead} +{ann} -{ann}")))
  saved_state.run_rules(before, after, edit tx)
  broken = tx.broken_rule.map(rule => "{rule.text()}") else ""
  expect broken == match role {
    :admin if is_disabled => ""
    :instructor if ahead == "" => "only an admin takes someone else's place away"
    else => "nobody books or cancels for someone else"
  }
}

test "a list is closed once its class starts" {
  expect broken_by_steps("ed", march(2, 18) - 1ms, "+ed") == ""
  expect broken_by_steps("ed", march(2, 18), "+ed").contains("closed")
}

test "a cancellation is late just when it's after the deadline" {
  (now, is_recorded) = (march(2, 6) + each(0ms, 1ms), each(false, true))
  broken = broken_in_class("ann", now, class => {
    if is_recorded { class.roster.cancel_late("ann", now) } else { class.roster.leave("ann") }
    _ = class.roster.fill(2, at_short_notice: false)
  })

  expect if is_recorded == (now > march(2, 6)) { broken == "" } else { broken.contains("deadline") }
}

test "a place is at short notice just if it's handed over less than two hours before" {
  (now, at_short_notice) = (march(2, 16) + each(0ms, 1ms), each(false, true))
  broken = broken_in_class("ann", now, class => {
    class.roster.cancel_late("ann", now)
    _ = class.roster.fill(2, at_short_notice)
  })

  expect if at_short_notice == (now > march(2, 16)) {
    broken == ""
  } else {
    broken.contains("short notice")
  }
}

test "no place is at short notice if it was taken, already held, or given to a late canceler" {
  (story, step) = each(("+ann", "+bo"), ("+ann +cy", "+bo"), ("+ann +bo +cy !ann +ann", "-bo"))
  var was = idas_class(story), class = idas_class("{story} {step}")
  was.details.notice_hours = 0
  class.details.notice_hours = 0
  expect broken_between("bo", march(2, 17), was, class) == ""
  class.roster.places[1].is_short_notice = true
  expect broken_between("bo", march(2, 17), was, class).contains("short notice")
}

test "giving up a place at short notice can't be recorded as late" {
  var was = idas_class("+ann")
  was.roster.places[0].is_short_notice = true
  var class = copy was
  class.roster.cancel_late("ann", march(2, 17))
  expect broken_between("ann", march(2, 17), was, class).contains("deadline")
}

test "the start, length and deadline are fixed once people sign up" {
  expect broken_in_class("ida", march(1, 9), it => { it.details.minutes = 45 }).contains("fixed")
  expect broken_in_class("ida", march(1, 9), it => { it.details.starts_at += 1h }).contains("fixed")
  expect broken_in_class("ida", march(1, 9), it => { it.details.notice_hours = 48 })
    .contains("fixed")
}

// Either edit would change whether Bo has a strike.
test "a class's details and turns are final once it starts" {
  was = idas_class("+ed +ann +bo +cy !ann !bo")
  var grown = copy was, reordered = copy was
  grown.details.capacity = 3
  reordered.roster.places[1].turn = 0
  expect broken_between("ida", march(2, 18) - 1ms, was, grown) == ""
  expect broken_between("ida", march(2, 18), was, each(grown, reordered)).contains("final")
}

test "a class that's called off never changes again" {
  off = Class { ..idas_class("+ann"), stage: :called_off }
  expect broken_between("ida", march(1, 9), off, idas_class("+ann")).contains("called off")
}

test "only its instructor runs a class" {
  user_id = each("ida", "joe", "ann")
  broken = if user_id == "ida" { "" } else { "only its instructor runs a class" }
  expect broken_in_class(user_id, march(1, 9), it => { it.details.title = "Judo" }) == broken
  expect broken_in_class(user_id, march(1, 9), it => { it.stage = :called_off }) == broken
  expect broken_in_class(user_id, march(2, 18), it => { it.roster.places[0].came = true }) == broken
  expect broken_in_class(user_id, march(2, 18), it => it.roster.walk_ins.add(:guest)) == broken
  expect broken_in_class(user_id, march(2, 19), it => { it.stage = :confirmed }) == broken
  expect broken_in_class(user_id, march(2, 19), it => it.excused.push("ann")) == broken
}

test "ticks only change between the start and the confirmation" {
  (now, stage) = each((march(2, 17), Stage.scheduled), (march(2, 20), Stage.confirmed))
  was = Class { ..idas_class("+ann"), stage }
  var ticked = copy was
  ticked.roster.places[0].came = true
  expect broken_between("ida", now, was, ticked).contains("ticks")
}

test "walk-ins only change between the start and the confirmation" {
  (now, stage) = each((march(2, 18) - 1ms, Stage.scheduled), (march(2, 20), Stage.confirmed))
  var was = Class { ..idas_class("+ann"), stage }
  was.roster.walk_ins.guests = 1
  var class = copy was
  class.roster.walk_ins.guests = each(0, 2)
  expect broken_between("ida", now, was, class).contains("walk-ins only change")
}

test "a walk-in isn't the instructor, someone with a place, or a walk-in already" {
  var was = idas_class("+ann")
  was.roster.walk_ins.add(:member("ed"))
  var class = copy was
  class.roster.walk_ins.add(:member(each("ida", "ann", "ed")))
  expect broken_between("ida", march(2, 18), was, class) == "a walk-in isn't in the class already"
}

// A fake transaction can't give anyone a password, so here Ed is only invited.
test "a new walk-in's account is in use" {
  var tx = saved_state.fake_tx("ida", march(2, 18), Role.instructor.rank())
  ed = members.add_account(edit tx, "ed", members.no_password(), database).id
  var before = State {}, class = idas_class()
  before.add_class("yoga", class)
  class.roster.walk_ins.add(:member(if each(false, true) { ed } else { "nobody" }))
  var after = copy before
  after.classes.put("yoga", Private("ida", class))
  saved_state.run_rules(before, after, edit tx)
  expect tx.broken_rule.map(rule => "{rule.text()}") == "a new walk-in's account is in use"

  disabled = each(false, true)
  expect rules.is_in_use(members.Member { id: ed, name: "ed", role: 0, disabled }) != disabled
}

test "a tick may overfill the room, but a walk-in or a confirmation may not" {
  var full = idas_class("+ann +bo")
  full.roster.places[0].came = true
  full.roster.walk_ins.add(:guest)
  var ticked = copy full, crowded = copy full
  ticked.roster.places[1].came = true
  crowded.roster.walk_ins.add(:guest)
  expect broken_between("ida", march(2, 19), full, ticked) == ""
  expect broken_between("ida", march(2, 19), full, crowded).contains("overfills")
  expect broken_between("ida", march(2, 19), full, Class { ..full, stage: :confirmed }) == ""
  expect broken_between("ida", march(2, 19), ticked, Class { ..ticked, stage: :confirmed })
    .contains("more people present")
}

test "attendance isn't confirmed before the end" {
  expect broken_in_class("ida", march(2, 19) - 1ms, it => { it.stage = :confirmed })
    .contains("the end")
}

test "nobody books beyond their limit, which a strike lowers" {
  (stage, limit) = each((Stage.scheduled, 4), (Stage.confirmed, 3))
  (missed, count) = (Class { ..idas_class("+joe"), stage }, limit + each(0, 1))
  booked = Class { instructor_id: "joe", details: yoga(day: 9), roster: stories.after(2, "+joe") }
  broken = broken_by("joe", march(3, 9), missed, db => {
    for i in 0..count { db.add_class("{i}", booked) }
  })

  expect broken == if count > limit { "nobody books beyond their limit" } else { "" }
}

// The server refuses a booking before this rule sees it, so no scene would show that it's too lax.
test "the rule counts both kinds of strike, until they're excused or 30 days old" {
  (story, is_excused, age) = (each("+joe", "+joe !joe"), each(false, true), 720h - each(0ms, 1ms))
  var missed = Class { ..idas_class(story), stage: :confirmed }
  if is_excused { missed.excused.push("joe") }
  var booked = Class { instructor_id: "joe", details: yoga(), roster: stories.after(2, "+joe") }
  booked.details.starts_at += 1000h
  broken = broken_by("joe", march(2, 18) + age, missed, db => {
    for i in 0..4 { db.add_class("{i}", booked) }
  })

  expect broken == if is_excused or age == 720h { "" } else { "nobody books beyond their limit" }
}
