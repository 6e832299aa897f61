// What has come of an instructor's own past classes.
import fields
import server/backend { Now, Request, Staff, Tx }
import ../share/outcome { Outcome }
import ../share/policy { history_days }
import ./access
import ./class { Class }
import ./people
import ./proofs/changes
import ./state { State, database }

pub data PastClass {
  id: Text,
  title: Text,
  starts_at: Moment,
  capacity: Int,
  came: Int,
  walked_in: Int,  // of those who came
  canceled_late: Int,
  strikes: Int,
}

pub PastClass is fields.Fields

// `counts_until` is none if it has been excused or has expired.
pub data Strike {
  class_id: Text,
  title: Text,
  starts_at: Moment,
  member_id: Text,
  member: Text,
  email: Text = "",
  outcome: Outcome,
  is_excused: Bool,
  counts_until: Moment?,
}

pub Strike is fields.Fields

// Both have the most recent class first.
pub data Records { classes: List<PastClass> = [], strikes: List<Strike> = [] }

export query recent(request: Request, staff: Staff, now: Now) -> Records {
  var records = database.read(request, db => read_records(staff, db, now))
  for edit strike in records.strikes { strike.email = people.email_of(strike.member_id) }
  records
}

fn read_records(staff: Staff, db: State, now: Moment) -> Records {
  var records = Records {}
  for (id, stored) in reverse db.classes_after(now - 24h * history_days) {
    class = access.own_class(staff, stored) else continue
    if class.stage is not :confirmed { continue }
    strikes = strikes_from(db, id, class, now)
    records.classes.push(PastClass {
      id,
      title: class.details.title,
      starts_at: class.details.starts_at,
      capacity: class.details.capacity,
      came: class.roster.present(),
      walked_in: class.roster.walk_ins.count(),
      canceled_late: class.roster.late.size,
      strikes: strikes.count(it => not it.is_excused),
    })

    records.strikes.append(strikes)
  }

  records
}

fn strikes_from(db: State, class_id: Str, class: Class, now: Moment) -> List<Strike> {
  var strikes = List<Strike>()
  for member_id in class.roster.places.map(it => it.member)
      + class.roster.late.map(it => it.member) {
    outcome = class.outcome_for(member_id) else continue
    had_short_notice = outcome is :missed_at_short_notice
    if not (outcome.is_strike() or had_short_notice) { continue }
    strikes.push(Strike {
      class_id,
      title: class.details.title,
      starts_at: class.details.starts_at,
      member_id,
      member: db.name_of(member_id),
      outcome,
      is_excused: had_short_notice or class.excused.has(member_id),
      counts_until: class.strike_until(member_id, now),
    })
  }

  strikes
}

export mutation excuse(
  _: Staff,
  edit db: State,
  edit tx: Tx,
  id: Text,
  member: Text,
  is_excused: Bool,
) {
  // This spares the proofs of `State.rules` from working out who has a strike.
  claim if succeeds { changes.touches_only_excuses(old db, db) }

  var class = access.class_to_change(db, tx, id)
  class.excuse(member, is_excused)
  access.save_own_class(edit db, tx, id, class)
}
