// The words that a function's claims use for what it has changed, so that its callers' proofs can
// go on from there. They aren't rules, and none of this runs.
import ../class { Class }
import ../roster { Roster }
import ../rules
import ../state { State, class_in }

// ## A change to one class

// Each change to a list claims this, for the proofs in `rules_for_turns`.
pub spec fn keeps_turns(before: Roster, after: Roster) -> Bool {
  if before.is_sound() { after.is_sound() and rules.records_turns(before, after) }
}

// Each way of getting a place claims this.
pub spec fn gives_true_notice(before: Class, after: Class, now: Moment) -> Bool {
  if before.roster.is_sound() and rules.wastes_no_place(before) {
    rules.records_short_notice(before, after, now)
  }
}

// They had a place that they could give up without it being late. Now they aren't on the list, and
// have no late cancellation to answer for.
pub spec fn leaves_freely(before: Class, after: Class, member: Str, now: Moment) -> Bool {
  before.roster.has_place(member)
    and (now <= before.details.deadline() or before.roster.has_short_notice(member))
    and if before.roster.is_sound() {
      not after.roster.is_listed(member) and not after.roster.late.any(it => it.member == member)
    }
}

// They weren't on the list, and now they have an ordinary place, by booking or by moving.
pub spec fn takes_free_place(before: Class, after: Class, member: Str) -> Bool {
  not before.roster.is_listed(member)
    and if rules.wastes_no_place(before) {
      after.roster.has_place(member) and not after.roster.has_short_notice(member)
    }
}

// ## A change to the saved classes

// `leaves_freely`, for the class `id`.
pub spec fn leaves_freely_in(
  before: State,
  after: State,
  id: Text,
  member: Str,
  now: Moment,
) -> Bool {
  before.classes.row(id) is some(was)
    and after.classes.row(id) is some(stored)
    and leaves_freely(class_in(was), class_in(stored), member, now)
}

// `takes_free_place`, for the class `id`.
pub spec fn takes_free_place_in(before: State, after: State, id: Text, member: Str) -> Bool {
  before.classes.row(id) is some(was)
    and after.classes.row(id) is some(stored)
    and takes_free_place(class_in(was), class_in(stored), member)
}

// `rules.keeps_others_places`, for every class.
pub spec fn displaces_nobody_but(user_id: Str, before: State, after: State) -> Bool {
  every id: Text {
    if before.classes.row(id) is some(was) and after.classes.row(id) is some(stored) {
      rules.keeps_others_places(class_in(was), class_in(stored), user_id)
    }
  }
}

pub spec fn touches_no_class_but(ids: [Text], before: State, after: State) -> Bool {
  every id: Text {
    ids.has(id) or identical(after.classes.row(id), before.classes.row(id))
  }
}

// What the proofs of `State.rules` need to know about a booking, a cancellation or a release.
pub spec fn touches_only_lists(before: State, after: State, now: Moment) -> Bool {
  every id: Text {
    identical(after.classes.row(id), before.classes.row(id))
      or (before.classes.row(id) is some(was)
        and after.classes.row(id) is some(stored)
        and stored.owner == was.owner
        and is_list_change(class_in(was), class_in(stored), now))
  }
}

spec fn is_list_change(was: Class, class: Class, now: Moment) -> Bool {
  now < was.details.starts_at
    and was.stage is :scheduled
    and class.stage == was.stage
    and class.details == was.details
    and class.roster.taken_out == was.roster.taken_out
    and keeps_turns(was.roster, class.roster)
    and (rules.wastes_no_place(class) or not rules.wastes_no_place(was))
    and (rules.has_room_for_everyone(class) or not rules.has_room_for_everyone(was))
}

// What they need to know about an excuse.
pub spec fn touches_only_excuses(before: State, after: State) -> Bool {
  every id: Text {
    identical(after.classes.row(id), before.classes.row(id))
      or (after.classes.row(id)?.owner == before.classes.row(id)?.owner
        and before.class_at(id) is some(was)
        and after.class_at(id) is some(class)
        and identical(class, Class { ..was, excused: class.excused }))
  }
}
