// Posting classes.
import calls
import server/backend { Staff, Tx }
import ../share/details { Details }
import ./class { Class }
import ./state { State }

const a_year = 24h * 366

// Returns the new class's id.
export mutation post(_: Staff, edit db: State, edit tx: Tx, details: Details) -> Text {
  check_start(details.starts_at, tx.now)
  id = tx.new_id()
  db.add_class(id, Class { instructor_id: tx.user_id, details })
  id
}

fn check_start(starts_at: Moment, now: Moment) {
  if starts_at <= now {
    fail calls.invalid("That time has already passed.", field: "starts_at")
  }

  if starts_at > now + a_year {
    fail calls.invalid("Choose a time within the next year.", field: "starts_at")
  }
}
