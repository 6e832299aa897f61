// A class's list as its instructor sees it, ticking off who came, and recording walk-ins.
import calls { Seen }
import format { Flat }
import server/backend { Request, Staff, Tx }
import ../share/outcome { Outcome }
import ./access
import ./class { Class }
import ./people { Contact }
import ./state { State, database }
import ./strikes
import ./walk_ins { WalkIn }

// Until attendance is confirmed, `outcome` is what the ticks and walk-ins so far would lead to.
// `Flat` sends a person's fields as the row's own, so all four lists name people alike in JSON.
pub data Attendee { person: Flat<Contact>, came: Bool, outcome: Outcome }
pub data LateCanceler { person: Flat<Contact>, at: Moment, outcome: Outcome }

pub data Register {
  booked: List<Attendee>,
  waiting: List<Contact>,
  late: List<LateCanceler>,
  excused: List<Text>,
  walk_ins: List<Contact>,
  guests: Size,
  present: Int,
  capacity: Int,
}

export query register(request: Request, staff: Staff, id: Text) -> Register {
  (class, late_outcomes) = database.read(request, db => read_register(staff, db, id))
  list = class.roster
  Register {
    booked: list.places.map(it => Attendee {
      person: Flat(people.contact(it.member)),
      came: it.came,
      outcome: strikes.outcome_of(it),
    }),
    waiting: list.waiting.map(member => people.contact(member)),
    late: List.filled_by(list.late.size, i => LateCanceler {
      person: Flat(people.contact(list.late[i].member)),
      at: list.late[i].at,
      outcome: late_outcomes[i],
    }),
    excused: class.excused,
    walk_ins: list.walk_ins.members.map(member => people.contact(member)),
    guests: list.walk_ins.guests,
    present: list.present(),
    capacity: class.details.capacity,
  }
}

// Returns the class, and an outcome for each of its late cancellations.
pub fn read_register(staff: Staff, db: State, id: Text) -> (Class, List<Outcome>) {
  claim succeeds == (db.classes.row(id)?.owner == staff.id)

  class = access.class_to_show(db, staff, id)
  list = class.roster
  (absent, outcomes) = (list.late_and_absent(), strikes.late_outcomes(list, class.details.capacity))
  late_outcomes = list.late.map(it => match absent.find(it) {
    some(position) => outcomes[position]
    none => Outcome.came  // They walked in.
  })

  (class, late_outcomes)
}

export mutation tick(_: Staff, edit db: State, edit tx: Tx, member: Text, id: Text, came: Bool) {
  var class = access.class_to_change(db, tx, id)
  class.tick(member, came, tx.now)
  access.save_own_class(edit db, tx, id, class)
}

export mutation add_walk_in(_: Staff, edit db: State, edit tx: Tx, id: Text, walk_in: WalkIn) {
  var class = access.class_to_change(db, tx, id)
  if walk_in is :member(member) { check_is_active(tx, member) }
  class.add_walk_in(walk_in, tx.now)
  access.save_own_class(edit db, tx, id, class)
}

fn check_is_active(tx: Tx, member: Str) {
  account = tx.members.get(member) else fail calls.invalid("There's no such account.")
  if account.disabled { fail calls.invalid("That person's account is disabled.") }
  if account.invited {
    fail calls.invalid("That person hasn't accepted their invitation.")
  }
}

export mutation remove_walk_in(_: Staff, edit db: State, edit tx: Tx, id: Text, walk_in: WalkIn) {
  var class = access.class_to_change(db, tx, id)
  class.remove_walk_in(walk_in, tx.now)
  access.save_own_class(edit db, tx, id, class)
}

// Who was present on the instructor's screen. The lists have members' ids.
pub data Present { ticked: List<Text> = [], walk_ins: List<Text> = [], guests: Size = 0 }

export mutation confirm(_: Staff, edit db: State, edit tx: Tx, id: Text, seen: Seen<Present>) {
  var class = access.class_to_change(db, tx, id)
  class.confirm(tx.now)
  seen.check_unchanged(Present {
    ticked: class.roster.places.filter(it => it.came).map(it => it.member),
    walk_ins: class.roster.walk_ins.members,
    guests: class.roster.walk_ins.guests,
  })

  access.save_own_class(edit db, tx, id, class)
}

export mutation reopen(_: Staff, edit db: State, edit tx: Tx, id: Text) {
  var class = access.class_to_change(db, tx, id)
  class.reopen()
  access.save_own_class(edit db, tx, id, class)
}
