// A class's list: who has a place, who is waiting, and who canceled late. It knows nothing of the
// time or of who is asking, which class.stet and access.stet see to.

// Each new place and each late cancellation takes the next turn. That puts them in order even if
// they happen at the same instant, as a cancellation and its replacement do.
pub type Turn = Int

pub data Place { member: Text, turn: Turn, came: Bool = false }

// `booked_turn` is the turn of the place that they gave up.
pub data LateCancellation { member: Text, at: Moment, turn: Turn, booked_turn: Turn }

pub data Roster {
  places: List<Place> = [],
  waiting: List<Text> = [],           // first in line first
  late: List<LateCancellation> = [],  // earliest first
  last_turn: Turn = 0,
}

pub fn Roster.is_empty(self) -> Bool {
  @places.is_empty() and @waiting.is_empty() and @late.is_empty()
}

pub fn Roster.has_place(self, member: Str) -> Bool { @places.any(place => place.member == member) }

pub fn Roster.is_listed(self, member: Str) -> Bool { @has_place(member) or @waiting.has(member) }

// Everyone who has a place, and then everyone who is waiting.
pub fn Roster.line(self) -> List<Text> { @places.map(place => place.member) + @waiting }

// Puts someone at the back of the line. If there's room, `fill` then gives them a place.
pub fn Roster.join(edit self, member: Str) { @waiting.push(member) }

// Takes someone out of the line, with no consequences for them.
pub fn Roster.leave(edit self, member: Str) {
  // Everyone else keeps their place, or their order in the queue.
  claim @places == (old @places).filter(place => place.member != member)
  claim @waiting == (old @waiting).filter(other => other != member)

  @places.retain(place => place.member != member)
  @waiting.retain(other => other != member)
}

pub fn Roster.cancel_late(edit self, member: Str, at: Moment) {
  booked_turn = @places.first_where(place => place.member == member)?.turn else return
  @last_turn += 1
  @late.push(LateCancellation { member, at, turn: @last_turn, booked_turn })
  @leave(member)
}

// Gives any free places to those who are waiting, and returns who got one.
pub fn Roster.fill(edit self, capacity: Size) -> List<Text> {
  // The places go to the front of the queue, and the rest keep their order.
  claim result + @waiting == old @waiting
  claim @places.map(place => place.member) == (old @places).map(place => place.member) + result

  // Nobody is left waiting beside an empty place, and the room is never overfilled.
  claim @waiting.is_empty() or @places.size >= capacity
  claim @places.size <= max(capacity, (old @places).size)

  count = (capacity - @places.size).clamp(0, @waiting.size)
  promoted: List<Text> = @waiting[..count]
  @waiting.remove_range(0, count)
  for member in promoted { @give_place(member) }
  promoted
}

// Someone who canceled late gets their old turn back, as though they had never left. Otherwise they
// could cancel and rebook to pass for a friend's replacement.
fn Roster.give_place(edit self, member: Str) {
  @last_turn += 1
  turn = @late.first_where(it => it.member == member)?.booked_turn else @last_turn
  @late.retain(it => it.member != member)
  @places.push(Place { member, turn })
}
