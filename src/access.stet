// Who may see and do what. Classes are private rows, so queries and mutations can only get at them
// through these functions.
import server/private_rows { Private }
import ./class { Class }
import ./listing { Listing }
import ./state { State }

// Every member may see this much of any class.
pub fn listing(db: State, id: Str, stored: Private<Class>) -> Listing {
  class = stored.read(private_rows.read_as(stored.owner)) else never
  Listing(id, class, db.name_of(class.instructor_id))
}

// The classes that start after `since`, soonest first.
pub fn listings(db: State, since: Moment) -> List<Listing> {
  db.classes_after(since).map(((id, stored)) => listing(db, id, stored))
}
