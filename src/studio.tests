// What people do and see in scenes. A scene starts on Monday, March 1, 2027, just after 09:00 UTC.
import calls { Edit, ExportCall, Seen }
import test_tabs { BrowserTab, css }
import time
import server/scenarios { Checkpoint, TestClient, last_as_reply, wait }
import ../share/details { Capacity, Details, Terms, Title }
import ../share/outcome { Outcome }
import ./account { signed_in }
import ./allowance { Allowance }
import ./attendance { Present }
import ./bookings
import ./classes
import ./listing { Listing }
import ./people { id_of, invited }
import ./timetable
import ./walk_ins { WalkIn }

// ## The time

pub fn march(day: Int, hour: Int) -> Moment {
  (time.Date.of(2027, 3, day) else panic("March has no such day")).start_of_day() + 1h * hour
}

pub fn wait_until(moment: Moment) { wait(moment - Clock.now()) }

// ## Classes

// By default it's on Tuesday from 18:00 to 19:00, and its deadline is at 06:00 that day.
pub fn yoga(capacity: Capacity = 2, day: Int = 2, title: Title = "Yoga") -> Details {
  Details { title, location: "Main hall", starts_at: march(day, 18), capacity }
}

// It's on Thursday from 18:00 to 19:00, and its deadline is at 06:00 that day.
pub fn pilates() -> Details { yoga(day: 4, title: "Pilates") }

// It's on Monday from 18:00 to 19:00, and its deadline is at 12:00.
pub fn spin() -> Details { Details { ..yoga(day: 1, title: "Spin"), notice_hours: 6 } }

// ## What people do

// If a scene needs a second instructor, he's Joe.
pub fn instructor(name: Str = "ida") -> TestClient { invited(name, :instructor).0 }

pub fn post(teacher: TestClient, details: Details) -> Text {
  teacher.send(Server.classes.post("UTC", details, 1))
}

pub fn revise(teacher: TestClient, id: Str, details: Details) {
  _ = teacher.send(Server.classes.revise(id, Edit.of(seen_by(teacher, id).details, details)))
}

// Each of them takes a place, or else joins the waiting list.
pub fn book(id: Str, members: [TestClient]) {
  for member in members {
    _ = member.send(Server.bookings.join_waiting_list(id, terms_seen_by(member, id)))
  }
}

// The call that the Book button makes, which never joins the waiting list.
pub fn booking(member: TestClient, id: Str) -> ExportCall<()> {
  Server.bookings.book(id, terms_seen_by(member, id))
}

// The call that "Move here" makes, from the class `id` as it is now.
pub fn moving(member: TestClient, old_id: Str, id: Str) -> ExportCall<()> {
  was_warned = seen_by(member, id).phase is :after_deadline
  Server.bookings.move_place(old_id, id, terms_seen_by(member, id), was_warned)
}

fn terms_seen_by(member: TestClient, id: Str) -> Seen<Terms> {
  Seen.of(seen_by(member, id).details.terms())
}

pub fn cancel_late(id: Str, members: [TestClient]) {
  for member in members { member.send(Server.bookings.cancel(id, true)) }
}

// They leave the list if they're on it, and otherwise join it.
pub fn change_mind(member: TestClient, id: Str) {
  match seen_by(member, id).standing {
    :booked => cancel_late(id, [member])
    :waiting(_) => member.send(Server.bookings.leave_waiting_list(id))
    else => book(id, [member])
  }
}

pub fn set_disabled(name: Str, is_disabled: Bool) {
  admin = signed_in("admin")
  admin.send(Server.people.set_disabled(id_of(admin, name), is_disabled))
}

// Ticks off those who are named, and confirms.
pub fn take_attendance(teacher: TestClient, id: Str, came: [Text]) {
  tick_off(teacher, id, came)
  teacher.send(confirming(teacher, id))
}

pub fn tick_off(teacher: TestClient, id: Str, came: [Text]) {
  for attendee in teacher.send(Server.attendance.register(id)).booked {
    person = attendee.person.value
    if came.has(person.name) { teacher.send(Server.attendance.tick(person.id, id, true)) }
  }
}

// The call that Confirm would make, from the register as it is now.
pub fn confirming(teacher: TestClient, id: Str) -> ExportCall<()> {
  shown = teacher.send(Server.attendance.register(id))
  ticked = shown.booked.filter(it => it.came).map(it => it.person.value.id)
  walk_ins = shown.walk_ins.map(it => it.id)
  Server.attendance.confirm(id, Seen.of(Present { ticked, walk_ins, guests: shown.guests }))
}

// Each of `names` is a member's, or "guest".
pub fn walk_in(teacher: TestClient, id: Str, names: [Text]) {
  for name in names {
    teacher.send(Server.attendance.add_walk_in(id, named(teacher, name)))
  }
}

pub fn named(teacher: TestClient, name: Str) -> WalkIn {
  if name == "guest" { :guest } else { :member(id_of(teacher, name)) }
}

// ## What they see

pub fn seen_by(member: TestClient, id: Str) -> Listing { member.send(Server.timetable.one(id)) }

pub fn outcomes(id: Str, members: [TestClient]) -> List<Outcome?> {
  members.map(member => seen_by(member, id).outcome)
}

pub fn allowance_of(member: TestClient) -> Allowance { member.send(Server.bookings.my_allowance()) }

pub fn limits(members: [TestClient]) -> List<Int> { members.map(it => allowance_of(it).limit) }

// A refusal has to be one that's explained, and not a broken rule or a panic.
pub fn is_accepted(call: fn() fails calls.CallError) -> Bool {
  call() catch refusal {
    expect refusal.kind is :invalid
    return false
  }

  true
}

// The first line of each mail that they've been sent.
pub fn mail_to(name: Str, since: Checkpoint) -> List<Text> {
  wait(15m)
  since.outgoing_calls("MAIL {name}@example.com")
    .map(it => Text(last_as_reply([copy it]).body.lines()[0]))
}

pub fn subjects_to(name: Str, since: Checkpoint) -> List<Text> {
  wait(15m)
  since.outgoing_calls("MAIL {name}@example.com").map(it => it.header("subject"))
}

// Searches the table on the screen, and returns the text of whatever then matches `selector`.
pub fn search(tab: BrowserTab, words: Str, selector: Literal) -> List<Text> {
  tab.type(css("input[type=search]"), words)
  wait(1s)
  tab.texts(css(selector))
}
