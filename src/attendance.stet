// A class's list as its instructor sees it, and ticking off who came.
import calls { Seen }
import server/backend { Request, Staff, Tx }
import ../share/outcome { Outcome }
import ./access
import ./people
import ./state { State, database }
import ./strikes

pub data Waiter { key id: Text, name: Text, email: Text = "" }

// Until attendance is confirmed, `outcome` is what the ticks so far would lead to.
pub data Attendee { key id: Text, name: Text, email: Text = "", came: Bool, outcome: Outcome }
pub data LateCanceler { key id: Text, name: Text, email: Text = "", at: Moment, outcome: Outcome }

pub data Register {
  booked: List<Attendee>,
  waiting: List<Waiter>,
  late: List<LateCanceler>,
  excused: List<Text>,
}

export query register(request: Request, staff: Staff, id: Text) -> Register {
  var found = database.read(request, db => read_register(staff, db, id))
  for edit row in found.booked { row.email = people.email_of(row.id) }
  for edit row in found.waiting { row.email = people.email_of(row.id) }
  for edit row in found.late { row.email = people.email_of(row.id) }
  found
}

pub fn read_register(staff: Staff, db: State, id: Text) -> Register {
  claim succeeds == (db.classes.row(id)?.owner == staff.id)

  class = access.class_to_show(db, staff, id)
  list = class.roster
  (absent, outcomes) = (list.late_and_absent(), strikes.late_outcomes(list, class.details.capacity))
  late = list.late.map(it => LateCanceler {
    id: it.member,
    name: db.name_of(it.member),
    at: it.at,
    outcome: match absent.find(it) {
      some(position) => outcomes[position]
      none => :came  // They walked in.
    },
  })

  Register {
    booked: list.places.map(it => Attendee {
      id: it.member,
      name: db.name_of(it.member),
      came: it.came,
      outcome: strikes.outcome_of(it),
    }),
    waiting: list.waiting.map(member => Waiter { id: member, name: db.name_of(member) }),
    late,
    excused: class.excused,
  }
}

export mutation tick(_: Staff, edit db: State, edit tx: Tx, member: Text, id: Text, came: Bool) {
  var class = access.class_to_change(db, tx, id)
  class.tick(member, came, tx.now)
  access.save_own_class(edit db, tx, id, class)
}

// `seen` has the ids of those who were ticked on the instructor's screen.
export mutation confirm(_: Staff, edit db: State, edit tx: Tx, id: Text, seen: Seen<List<Text>>) {
  var class = access.class_to_change(db, tx, id)
  class.confirm(tx.now)
  seen.check_unchanged(class.roster.places.filter(it => it.came).map(it => it.member))
  access.save_own_class(edit db, tx, id, class)
}

export mutation reopen(_: Staff, edit db: State, edit tx: Tx, id: Text) {
  var class = access.class_to_change(db, tx, id)
  class.reopen()
  access.save_own_class(edit db, tx, id, class)
}
