// What the scenes share. A scene starts on Monday, March 1, 2027, just after 09:00 UTC.
import calls { Edit, ExportCall, Seen }
import time
import server/scenarios { TestClient, wait }
import ../share/details { Capacity, Details, Terms, Title }
import ./attendance
import ./bookings
import ./classes
import ./listing { Listing }
import ./people { invited }
import ./timetable

pub fn march(day: Int, hour: Int) -> Moment {
  (time.Date.of(2027, 3, day) else panic("March has no such day")).start_of_day() + 1h * hour
}

// By default it's on Tuesday from 18:00 to 19:00, and its deadline is at 06:00 that day.
pub fn yoga(capacity: Capacity = 2, day: Int = 2, title: Title = "Yoga") -> Details {
  Details { title, location: "Main hall", starts_at: march(day, 18), capacity }
}

pub fn instructor(name: Str = "ida") -> TestClient { invited(name, :instructor).0 }

pub fn post(teacher: TestClient, details: Details) -> Text {
  teacher.send(Server.classes.post("UTC", details, 1))
}

pub fn revise(teacher: TestClient, id: Str, details: Details) {
  _ = teacher.send(Server.classes.revise(id, Edit.of(seen_by(teacher, id).details, details)))
}

// Each of them takes a place, or else joins the waiting list.
pub fn book(id: Str, members: [TestClient]) {
  for member in members {
    _ = member.send(Server.bookings.join_waiting_list(id, terms_seen_by(member, id)))
  }
}

// The call that the Book button makes, which never joins the waiting list.
pub fn booking(member: TestClient, id: Str) -> ExportCall<()> {
  Server.bookings.book(id, terms_seen_by(member, id))
}

fn terms_seen_by(member: TestClient, id: Str) -> Seen<Terms> {
  Seen.of(seen_by(member, id).details.terms())
}

pub fn cancel_late(id: Str, members: [TestClient]) {
  for member in members { member.send(Server.bookings.cancel(id, true)) }
}

// They leave the list if they're on it, and otherwise join it.
pub fn change_mind(member: TestClient, id: Str) {
  match seen_by(member, id).standing {
    :booked => cancel_late(id, [member])
    :waiting(_) => member.send(Server.bookings.leave_waiting_list(id))
    else => book(id, [member])
  }
}

// Ticks off those who are named, and confirms.
pub fn take_attendance(teacher: TestClient, id: Str, came: [Text]) {
  booked = teacher.send(Server.attendance.register(id)).booked
  ids = booked.filter(it => came.has(it.name)).map(it => it.id)
  for member in ids { teacher.send(Server.attendance.tick(member, id, true)) }
  teacher.send(Server.attendance.confirm(id, Seen.of(ids)))
}

pub fn seen_by(member: TestClient, id: Str) -> Listing { member.send(Server.timetable.one(id)) }

pub fn wait_until(moment: Moment) { wait(moment - Clock.now()) }
