// A class's list: who has a place, who is waiting, who canceled late, and who walked in. It knows
// nothing of the time or of who is asking, which class.stet and access.stet see to.
//
// When a class shrinks, `taken_out` records any late-canceled places that go, and they stay there
// until it grows. That record alone decides which places are in the class.
//
// `vacated_seat_for` and `strikes.unused_places` also trim the vacated places to those that fit.
// That drops nothing from a saved class, as `rules.has_room_for_vacated_places` claims. It's there
// because that rule is checked on every change but not proved. With the trimming, no claim has to
// assume it, such as the one that a full class gives no strike for canceling late.
part proofs/resizing

import server/store
import ./old_roster { RosterV1 }
import ./walk_ins { WalkIns }

// Each new place and each late cancellation takes the next turn. That puts them in order even if
// they happen at the same instant, as a cancellation and its replacement do.
pub type Turn = Int

// Tells a class's places apart, so that one can be followed from hand to hand. It's the turn at
// which someone first got that place.
pub type Seat = Int

pub data Place {
  member: Text,
  turn: Turn,
  seat: Seat,
  came: Bool = false,
  is_short_notice: Bool = false,
}

// `booked_turn` and `seat` are those of the place that they gave up.
pub data LateCancellation { member: Text, at: Moment, turn: Turn, booked_turn: Turn, seat: Seat }

pub data Roster {
  places: List<Place> = [],
  waiting: List<Text> = [],           // first in line first
  late: List<LateCancellation> = [],  // earliest first
  last_turn: Turn = 0,
  walk_ins: WalkIns = WalkIns {},
  taken_out: List<Seat> = [],  // given up late, and then taken out of the class
}

pub Roster is store.Row {
  version = 2
  fn upgrade(take old: RosterV1) -> Roster { old.with_seats() }
}

// Strikes are only fair if a list is sound. Each method below keeps it so.
pub spec fn Roster.is_sound(self) -> Bool {
  @has_nobody_twice() and @has_turns_in_order() and @shares_no_seat()
}

// Someone who has canceled late may wait for another place, but can't also have one.
pub spec fn Roster.has_nobody_twice(self) -> Bool {
  @places.all_distinct(it => it.member)
    and @waiting.all_distinct(it => it)
    and @late.all_distinct(it => it.member)
    and every place in @places {
      not @waiting.has(place.member) and every it in @late { it.member != place.member }
    }
}

pub spec fn Roster.has_turns_in_order(self) -> Bool {
  (every place in @places { place.turn <= @last_turn }) and every i, it in @late {
    it.booked_turn < it.turn <= @last_turn and every j in 0..i { @late[j].turn < it.turn }
  }
}

// Nobody has a seat that's been taken out. None is named after a turn that's still to come, so a
// new one won't be shared either.
pub spec fn Roster.shares_no_seat(self) -> Bool {
  @places.all_distinct(it => it.seat)
    and (every place in @places { place.seat <= @last_turn })
    and (every it in @late { it.seat <= @last_turn })
    and every seat in @taken_out {
      seat <= @last_turn and not @places.any(it => it.seat == seat)
    }
}

pub fn Roster.is_empty(self) -> Bool {
  @places.is_empty() and @waiting.is_empty() and @late.is_empty()
}

pub fn Roster.has_place(self, member: Str) -> Bool { @places.any(place => place.member == member) }

pub fn Roster.has_short_notice(self, member: Str) -> Bool {
  @places.any(place => place.member == member and place.is_short_notice)
}

pub fn Roster.is_listed(self, member: Str) -> Bool { @has_place(member) or @waiting.has(member) }

// Everyone who has a place, and then everyone who is waiting.
pub fn Roster.line(self) -> List<Text> { @places.map(place => place.member) + @waiting }

// How many have been ticked off or have walked in.
pub fn Roster.present(self) -> Int { @places.count(it => it.came) + @walk_ins.count() }

// The late cancellations of those who didn't walk in after all, earliest first.
pub fn Roster.late_and_absent(self) -> List<LateCancellation> {
  @late.filter(it => not @walk_ins.members.has(it.member))
}

// The places that were given up late, are still in the class and that nobody has, earliest first.
pub fn Roster.vacated(self) -> List<Seat> { @abandoned(is_taken_out: false) }

// The places that were given up late and that nobody has, earliest first: either those that have
// been taken out, or those that haven't.
fn Roster.abandoned(self, is_taken_out: Bool) -> List<Seat> {
  @late
    .filter(it => not @has_passed_on(it) and @taken_out.has(it.seat) == is_taken_out)
    .map(it => it.seat)
}

fn Roster.has_passed_on(self, cancellation: LateCancellation) -> Bool {
  @places.any(it => it.seat == cancellation.seat)
    or @late.any(it => it.seat == cancellation.seat and it.turn > cancellation.turn)
}

// Other free places go first. Then those that were given up late do, earliest first.
pub fn Roster.shrink_to(edit self, capacity: Size) {
  claim @vacated().size <= max(0, capacity - @places.size)
  claim if (old self).vacated().size <= capacity - @places.size { self == old self }
  claim if (old self).is_sound() { @is_sound() }

  (vacated, free) = (@vacated(), max(0, capacity - @places.size))
  @taken_out.extend(vacated[..max(0, vacated.size - free)])
  proof taking_out_more(old self, self, vacated[..max(0, vacated.size - free)])
  proof dropping_the_first(vacated, max(0, vacated.size - free))
}

// Places that were given up late come back before any new one, the last to be given up first.
pub fn Roster.grow_by(edit self, added: Size) {
  claim Set.of((old @taken_out).filter(seat => not @taken_out.has(seat))).size <= added
  claim if (old self).is_sound() { @is_sound() }

  out = @abandoned(is_taken_out: true)
  put_back = out[max(0, out.size - added)..]
  @taken_out.retain(seat => not put_back.has(seat))
  proof no_more_than(Set.of((old @taken_out).filter(seat => not @taken_out.has(seat))), put_back)
}

// Puts someone at the back of the line. If there's room, `fill` then gives them a place.
pub fn Roster.join(edit self, member: Str) {
  claim if (old self).is_sound() and not (old self).is_listed(member) { @is_sound() }

  @waiting.push(member)
}

// Takes someone out of the line, with no consequences for them.
pub fn Roster.leave(edit self, member: Str) {
  // Everyone else keeps their place, or their order in the queue.
  claim @places == (old @places).filter(place => place.member != member)
  claim @waiting == (old @waiting).filter(other => other != member)
  claim @late == old @late and @last_turn == old @last_turn
  claim if (old self).is_sound() { @is_sound() }

  @places.retain(place => place.member != member)
  @waiting.retain(other => other != member)
}

pub fn Roster.cancel_late(edit self, member: Str, at: Moment) {
  // It's recorded after everything that has happened so far, with the place that was given up.
  claim if (old @places).first_where(it => it.member == member) is some(place) {
    @last_turn > old @last_turn
      and @late
        == old @late + [
          LateCancellation {
            member,
            at,
            turn: @last_turn,
            booked_turn: place.turn,
            seat: place.seat,
          },
        ]
      and @places == (old @places).filter(it => it.member != member)
      and @waiting == (old @waiting).filter(it => it != member)
  } else {
    self == old self
  }

  claim if (old self).is_sound() { @is_sound() }

  given_up = @places.first_where(place => place.member == member) else return
  (booked_turn, seat) = (given_up.turn, given_up.seat)
  @last_turn += 1
  @late.push(LateCancellation { member, at, turn: @last_turn, booked_turn, seat })
  @leave(member)
}

// Gives any free places to those who are waiting, and returns who got one.
pub fn Roster.fill(edit self, capacity: Size, at_short_notice: Bool) -> List<Text> {
  // The places go to the front of the queue, and the rest keep their order.
  claim result + @waiting == old @waiting
  claim @places.map(place => place.member) == (old @places).map(place => place.member) + result

  // Nobody is left waiting beside an empty place, and the room is never overfilled.
  claim @waiting.is_empty() or @places.size >= capacity
  claim @places.size <= max(capacity, (old @places).size)

  // Those who had a place keep their turns, and a late cancellation is only undone by a new place.
  claim @places[..(old @places).size] == old @places
  claim if (old self).is_sound() {
    every place in @places[(old @places).size..] { (old self).could_give(place, at_short_notice) }
  }

  claim @late == (old @late).filter(it => not result.has(it.member))
  claim @last_turn >= old @last_turn
  claim if (old self).is_sound() { @is_sound() }

  // The first of them is offered any place that was given up late.
  claim if result.first() is some(first)
      and (old self).vacated_seat_for(first, capacity) is some(seat) {
    @places[(old @places).size].seat == seat
  }

  count = (capacity - @places.size).clamp(0, @waiting.size)
  promoted: List<Text> = @waiting[..count]
  @waiting.remove_range(0, count)
  for done, member in promoted {
    invariant @late == (old @late).filter(it => not promoted[..done].has(it.member))
    invariant @last_turn >= old @last_turn and @places.size == (old @places).size + done
    invariant if (old self).is_sound() {
      every place in @places[(old @places).size..] { (old self).could_give(place, at_short_notice) }
    }

    invariant if done == 0 {
      identical(@places, old @places) and identical(@late, old @late)
    }

    invariant if done > 0 and (old self).vacated_seat_for(promoted[0], capacity) is some(seat) {
      @places[(old @places).size].seat == seat
    }

    @give_place(member, @vacated_seat_for(member, capacity), at_short_notice)
    proof dropping_one_more(old @late, promoted, done)
  }

  promoted
}

// Someone gets their own place back if it's still empty. Otherwise a place that was given up late
// is only handed on when there's no other, and the last to be given up goes first.
pub fn Roster.vacated_seat_for(self, member: Str, capacity: Size) -> Seat? {
  claim if result is some(seat) {
    @late.any(it => it.seat == seat)
      and not @places.any(it => it.seat == seat)
      and not @taken_out.has(seat)
  }

  claim if capacity == @places.size + 1 { result == @vacated().last() }

  (vacated, free) = (@vacated(), capacity - @places.size)

  // In a saved class that's all of them. The top of this file says why they're trimmed anyway.
  on_offer = vacated[max(0, vacated.size - free)..]
  if @late.first_where(it => it.member == member) is some(own) and on_offer.has(own.seat) {
    return own.seat
  }

  if on_offer.size < free { none } else { on_offer.last() }
}

// Someone who canceled late gets their old turn back, as though they had never left. Otherwise they
// could cancel and rebook to pass for a friend's replacement. Nor is it ever at short notice for
// them, or they could shed their own strike that way.
fn Roster.give_place(edit self, member: Str, vacated_seat: Seat?, at_short_notice: Bool) {
  claim @places.last() is some(place)
    and @places == old @places + [place]
    and place.member == member
    and place.seat == (vacated_seat else @last_turn)
    and (old self).could_give(place, at_short_notice)
  claim @late == (old @late).filter(it => it.member != member)
  claim @last_turn > old @last_turn

  @last_turn += 1
  turn = @late.first_where(it => it.member == member)?.booked_turn else @last_turn
  is_short_notice = at_short_notice and not @late.any(it => it.member == member)
  @late.retain(it => it.member != member)
  @places.push(Place { member, turn, seat: vacated_seat else @last_turn, is_short_notice })
}

// A new place comes after everything that has happened so far, unless it's one that's taken back.
pub spec fn Roster.could_give(self, place: Place, at_short_notice: Bool) -> Bool {
  not place.came and match @late.first_where(it => it.member == place.member) {
    some(cancellation) => place.turn == cancellation.booked_turn and not place.is_short_notice
    none => place.turn > @last_turn and place.is_short_notice == at_short_notice
  }
}

proof fn dropping_one_more(late: [LateCancellation], members: [Text], done: Int) {
  require 0 <= done < members.size
  claim late
      .filter(it => not members[..done].has(it.member))
      .filter(it => it.member != members[done])
    == late.filter(it => not members[..done + 1].has(it.member))
}
