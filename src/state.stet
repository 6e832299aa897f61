// What the server saves, and the rules that it follows. Rows are held in memory, and each change is
// synced to a log on disk before the reply is sent.
import server/members
import server/private_rows { Private, Reader, read_as }
import server/saved_state
import server/store
import ../share/policy { strike_days }
import ./class { Class }
import ./roles { Role }
import ./roster { Roster }
import ./rules

// A form shows the message that follows each `where`.
pub type UserName = Text
  where not it.is_blank() and it.char_count() <= 100, "Enter a name of up to 100 characters."

pub data ClassIndexes { start: store.Index<Moment> }

pub ClassIndexes is store.Indexes<Text, Private<Class>> {
  fn add_keys(edit self, _id: Text, stored: Private<Class>) {
    @start.add(stored.read_for_index(@start).details.starts_at)
  }
}

pub type State {
  // By user id. A member only sees instructors' names, and never anyone's email address.
  pub names: store.Table<Text, UserName> = store.Table(),

  // By id. Strikes are worked out from a class's list, so each row is private to its instructor.
  pub classes: store.Table<Text, Private<Class>, store.InMemory, ClassIndexes> = store.Table(),
}

pub State is store.Tables

pub fn State.name_of(self, user_id: Str) -> Text { @names.get(user_id) else "" }

// The classes that start after `since`, with their ids, soonest first.
pub fn State.classes_after(self, since: Moment) -> List<(Text, Private<Class>)> {
  claim every (id, stored) in result { identical(@classes.row(id), some(stored)) }
  claim every id: Text {
    result.map(row => row.0).has(id)
      == (@class_at(id) is some(class) and class.details.starts_at > since)
  }

  @classes.all_by(it => it.start).after(since).to_list()
}

// Only proofs can call these two, so they aren't a way for a query to read a private row.
pub spec fn State.class_at(self, id: Text) -> Class? {
  stored = try @classes.row(id)
  stored.read(read_as(stored.owner))
}

pub spec fn class_in(stored: Private<Class>) -> Class {
  stored.read(read_as(stored.owner)) else never
}

spec fn State.has_sound_lists(self) -> Bool {
  every id: Text {
    if @classes.row(id) is some(stored) { class_in(stored).roster.is_sound() }
  }
}

pub proof fn a_new_server_has_sound_lists() { claim State {}.has_sound_lists() }

// No class that began over 30 days ago can count toward either of these.
pub spec fn State.strikes_against(self, member: Str, now: Moment) -> Int {
  @classes_after(now - 720h).count(((_, stored)) => class_in(stored).counts_against(member, now))
}

pub spec fn State.bookings_held_by(self, member: Str, now: Moment) -> Int {
  @classes_after(now - 720h).count(((_, stored)) => class_in(stored).is_held_by(member, now))
}

pub fn State.add_class(edit self, id: Str, class: Class) {
  @classes.insert(id, Private(class.instructor_id, class))
}

pub const database = saved_state.Database<State>.new()

// Users sign in with an email address that they've shown is theirs. Their session is in a cookie.
pub const store_options: saved_state.Options = saved_state.Options {
  members: members.Options {
    token_transport: :cookie,
    names: :confirmed_emails,
    // So that an admin who leaves can be removed by another. Any admin can then demote or disable
    // the rest, as README.md says.
    top_role: Role.admin.rank(),
  },
}

pub State is saved_state.Stored {
  keeps_members = true
  keeps_jobs = true
  staff_role = Role.instructor.rank()  // The lowest rank for an export that takes `Staff`.

  // This runs after every change, whichever mutation, job or sign-up made it. If a rule is broken,
  // nothing is saved.
  fn rules(before: State, after: State, edit tx: saved_state.Tx) {
    State { names, classes } = after

    only_own_name = names.all_changes(before.names, (member_id, _, _) => member_id == tx.user_id)
    tx.guard_rule(
      "only an instructor can set someone else's name",
      only_own_name or tx.role >= Role.instructor.rank(),
    )

    is_own_class = classes.all_new_values(
      before.classes,
      stored => stored.owner,
      owner => owner == tx.user_id and tx.role >= Role.instructor.rank(),
    )
    kept_own_class =
      tx.keeps_rule("only an instructor posts a class, and as their own", is_own_class)
    proved require kept_own_class

    none_deleted = classes.all_changes(before.classes, (_, _, stored) => stored is not none)
    kept_classes = tx.keeps_rule("a class is never deleted", none_deleted)
    proved require kept_classes

    // Whoever owns a row can see its strikes.
    same_owner = classes.all_changes(before.classes, (_, old_row, new_row) => {
      old_row is none or new_row is none or old_row?.owner == new_row?.owner
    })

    kept_owner = tx.keeps_rule("a class never changes hands", same_owner)
    proved require kept_owner

    // These are handed `read_as`, so that none of them is another way into the private rows.
    rules_for_places(before, after, edit tx, read_as)
    rules_for_members(before, after, edit tx, read_as)
    rules_for_instructors(before, after, edit tx, read_as)
    rules_for_walk_ins(before, after, edit tx, read_as)
    rules_for_turns(before, after, edit tx, read_as)
  }

  // Together these make each list sound, which the proofs about strikes rest on. They're also run
  // on the rows that another release saved.
  fn invariants(before: State, after: State, edit checks: saved_state.Checks) {
    listed_once = each_change(before, after, read_as, (_, class) => rules.lists_nobody_twice(class))
    checks.guard_rule("nobody is on a list twice", listed_once)

    in_order = each_change(before, after, read_as, (_, class) => rules.has_turns_in_order(class))
    checks.guard_rule("a list's turns are in order", in_order)

    seated_apart = each_change(before, after, read_as, (_, class) => rules.shares_no_seat(class))
    checks.guard_rule("nobody shares a seat", seated_apart)
  }
}

// How places are shared out.
fn rules_for_places(
  before: State,
  after: State,
  edit tx: saved_state.Tx,
  reader_for: fn(Str) -> Reader,
) {
  // A proof starts from any rows at all, so these two say that no change makes them false.
  has_room = each_change(before, after, reader_for, (was, class) => {
    rules.has_room_for_everyone(class) or not rules.has_room_for_everyone(was)
  })

  kept_room = tx.keeps_rule("a class is never overbooked", has_room)
  proved require kept_room

  none_wasted = each_change(before, after, reader_for, (was, class) => {
    rules.wastes_no_place(class) or not rules.wastes_no_place(was)
  })

  kept_none_wasted = tx.keeps_rule("nobody waits while a place is free", none_wasted)
  proved require kept_none_wasted

  tx.guard_rule("nobody jumps the queue", each_change(before, after, reader_for, rules.keeps_order))

  seats_stay = each_change(before, after, reader_for, rules.records_seats)
  tx.guard_rule("everyone keeps their seat", seats_stay)

  stay_out = each_change(before, after, reader_for, rules.keeps_places_out)
  kept_out = tx.keeps_rule("only resizing a class takes a place out or puts it back", stay_out)
  proved require kept_out

  all_fit =
    each_change(before, after, reader_for, (_, class) => rules.has_room_for_vacated_places(class))
  tx.guard_rule("a place that no longer fits is taken out", all_fit)
}

// Who may book and cancel, and when.
fn rules_for_members(
  before: State,
  after: State,
  edit tx: saved_state.Tx,
  reader_for: fn(Str) -> Reader,
) {
  places_stay = tx.role >= Role.admin.rank()
    or each_change(before, after, reader_for, (was, class) => {
      rules.keeps_others_places(was, class, tx.user_id)
    })

  kept_places = tx.keeps_rule("only an admin takes someone else's place away", places_stay)
  proved require kept_places

  only_own_booking = each_change(before, after, reader_for, (was, class) => {
    rules.only_in(class, was).all(member => member == tx.user_id)
      and (rules.only_in(was, class) + rules.lost_places(was, class)).all(member => {
        member == tx.user_id
          or (tx.role >= Role.admin.rank() and tx.members.get(member)?.disabled == true)
      })
  })

  tx.guard_rule("nobody books or cancels for someone else", only_own_booking)

  has_not_booked =
    each_change(before, after, reader_for, (was, class) => { rules.only_in(class, was).is_empty() })
  if not has_not_booked {
    recent = after.classes_after(tx.now - 24h * strike_days)
      .filter_map(((_, stored)) => copy stored.read(reader_for(stored.owner)))
    tx.guard_rule(
      "nobody books beyond their limit",
      rules.is_within_limit(recent, tx.user_id, tx.now),
    )
  }

  in_time = each_change(before, after, reader_for, (was, class) => {
    rules.list_changes_in_time(was, class, tx.now)
  })

  kept_in_time = tx.keeps_rule("a list is closed once its class starts", in_time)
  proved require kept_in_time

  late_is_recorded = each_change(before, after, reader_for, (was, class) => {
    rules.records_late_cancellations(was, class, tx.user_id, tx.now)
  })

  tx.guard_rule(
    "giving up an ordinary place is late just when the deadline has passed",
    late_is_recorded,
  )

  notice_is_recorded = each_change(before, after, reader_for, (was, class) => {
    rules.records_short_notice(was, class, tx.now)
  })

  tx.guard_rule(
    "short notice is for a place that's handed over in the last two hours",
    notice_is_recorded,
  )
}

// How a class is edited, called off and ticked off.
fn rules_for_instructors(
  before: State,
  after: State,
  edit tx: saved_state.Tx,
  reader_for: fn(Str) -> Reader,
) {
  times_stay = each_change(before, after, reader_for, rules.keeps_agreed_times)
  kept_times =
    tx.keeps_rule("the start, length and deadline are fixed once people sign up", times_stay)
  proved require kept_times

  past_stays = each_change(before, after, reader_for, (was, class) => {
    rules.keeps_the_past(was, class, tx.now)
  })

  kept_past = tx.keeps_rule("a class's details and turns are final once it starts", past_stays)
  proved require kept_past

  stays_off = each_change(before, after, reader_for, rules.stays_called_off)
  kept_off = tx.keeps_rule("a class that's called off never changes again", stays_off)
  proved require kept_off

  only_instructor = each_change(before, after, reader_for, (was, class) => {
    (was.instructor_id == tx.user_id and tx.role >= Role.instructor.rank())
      or rules.leaves_instructors_part(was, class, is_admin: tx.role >= Role.admin.rank())
  })

  tx.guard_rule("only its instructor runs a class", only_instructor)

  ticks_in_time = each_change(before, after, reader_for, (was, class) => {
    rules.ticks_in_time(was, class, tx.now)
  })

  tx.guard_rule("ticks only change between the start and the confirmation", ticks_in_time)

  confirms_in_time = each_change(before, after, reader_for, (was, class) => {
    rules.confirms_in_time(was, class, tx.now)
  })

  kept_confirming = tx.keeps_rule("attendance isn't confirmed before the end", confirms_in_time)
  proved require kept_confirming
}

// Who may walk in, and when.
fn rules_for_walk_ins(
  before: State,
  after: State,
  edit tx: saved_state.Tx,
  reader_for: fn(Str) -> Reader,
) {
  in_time = each_change(before, after, reader_for, (was, class) => {
    rules.walk_ins_change_in_time(was, class, tx.now)
  })

  tx.guard_rule("walk-ins only change between the start and the confirmation", in_time)

  counted_once = each_change(before, after, reader_for, rules.counts_each_walk_in_once)
  tx.guard_rule("a walk-in isn't in the class already", counted_once)

  are_active = each_change(before, after, reader_for, (was, class) => {
    rules.new_walk_ins(was, class).all(member => rules.is_in_use(tx.members.get(member)))
  })

  tx.guard_rule("a new walk-in's account is in use", are_active)

  has_room = each_change(before, after, reader_for, rules.has_room_for_new_walk_ins)
  tx.guard_rule("a walk-in never overfills the room", has_room)

  fits = each_change(before, after, reader_for, (was, class) => {
    rules.fits_if_confirmed(class) or not rules.fits_if_confirmed(was)
  })

  kept_fit = tx.keeps_rule("a confirmed class has no more people present than places", fits)
  proved require kept_fit
}

// What the proofs about strikes take for granted about a list.
fn rules_for_turns(
  before: State,
  after: State,
  edit tx: saved_state.Tx,
  reader_for: fn(Str) -> Reader,
) {
  turns_are_true = each_change(before, after, reader_for, (was, class) => {
    rules.records_turns(was.roster, class.roster)
  })

  tx.guard_rule("turns follow the order of events", turns_are_true)

  // No mutation can break that, or `invariants`. Only the tests skip these proofs, so that
  // they can break the rules on purpose.
  if not tx.skips_proof {
    proved require if before.has_sound_lists() { turns_are_true }
    proved require if before.has_sound_lists() { after.has_sound_lists() }
  }
}

// Tests each class that has changed, as it was and as it is. A new one counts as having had an
// empty list.
fn each_change(
  before: State,
  after: State,
  reader_for: fn(Str) -> Reader,
  holds: fn(Class, Class) -> Bool,
) -> Bool {
  after.classes.all_changes(before.classes, (_, old_row, new_row) => {
    stored = new_row else return true
    class = stored.read(reader_for(stored.owner)) else return false
    earlier = old_row else return holds(Class { ..class, roster: Roster {} }, class)
    earlier.read(reader_for(earlier.owner)) is some(was) and holds(was, class)
  })
}
