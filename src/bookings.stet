// Booking, waiting and canceling.
import server/backend { Tx }
import ./access
import ./state { State }

export mutation book(edit db: State, edit tx: Tx, id: Text) {
  access.change_own_booking(edit db, edit tx, id, :book(will_wait: false))
}

// If a place has come free since their screen was drawn, they get it.
export mutation join_waiting_list(edit db: State, edit tx: Tx, id: Text) {
  access.change_own_booking(edit db, edit tx, id, :book(will_wait: true))
}

export mutation cancel(edit db: State, edit tx: Tx, id: Text, knows_it_is_late: Bool) {
  access.change_own_booking(edit db, edit tx, id, :cancel(knows_it_is_late))
}

export mutation leave_waiting_list(edit db: State, edit tx: Tx, id: Text) {
  access.change_own_booking(edit db, edit tx, id, :stop_waiting)
}
