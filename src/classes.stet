// What instructors do to classes.
import calls { Edit }
import server/backend { Now, Staff, Tx, User }
import ../share/details { Details }
import ../share/policy { history_days }
import ./access
import ./class { Class }
import ./listing { Listing }
import ./notices
import ./roster { Roster }
import ./schedule
import ./state { State }

pub type Weeks = Int where 1 <= it <= 12, "A class can be posted for up to 12 weeks at once."
pub type ZoneName = Text where it.size <= 64

export query mine(staff: Staff, db: State, now: Now) -> List<Listing> {
  since = now - 24h * history_days
  access.listings(db, User.of_staff(staff), since, now).filter(it => it.standing is :teaching)
}

// Posts a separate class for each week, and returns the first one's id.
export mutation post(
  _: Staff,
  edit db: State,
  edit tx: Tx,
  zone: ZoneName,
  details: Details,
  weeks: Weeks,
) -> Text {
  var ids = List<Text>()
  for week in 0..weeks {
    // Each class is either as it was, or new and empty.
    invariant every key: Text {
      identical(db.classes.row(key), (old db).classes.row(key))
        or ((old db).classes.row(key) is none
          and db.class_at(key) is some(added)
          and added.roster == Roster {}
          and added.stage is :scheduled)
    }

    starts_at = schedule.weeks_after(details.starts_at, week, zone)
    schedule.check_start(starts_at, tx.now)
    id = tx.new_id()
    db.add_class(id, Class {
      instructor_id: tx.user_id,
      details: Details { ..details, starts_at },
      zone,
    })

    ids.push(id)
  }

  ids[0]
}

export mutation revise(
  _: Staff,
  edit db: State,
  edit tx: Tx,
  id: Text,
  change: Edit<Details>,
) -> Details {
  var class = access.class_to_change(db, tx, id)
  details = change.over(class.details)
  is_relocated = details.location != class.details.location
  promoted = class.revise(details, tx.now)
  schedule.check_start(details.starts_at, tx.now)
  notices.tell(edit tx, promoted, :got_place, id)
  if is_relocated { notices.tell(edit tx, class.roster.line(), :relocated, id) }

  access.save_own_class(edit db, tx, id, class)
  details
}

export mutation call_off(_: Staff, edit db: State, edit tx: Tx, id: Text) {
  access.call_off(edit db, edit tx, id)
}
