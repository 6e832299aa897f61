// A class's list as it was saved before places had seats.
import server/store
import ./roster { LateCancellation, Place, Roster }

pub data PlaceV1 { member: Text, turn: Int, came: Bool = false }
pub data LateCancellationV1 { member: Text, at: Moment, turn: Int, booked_turn: Int }

pub data RosterV1 {
  places: List<PlaceV1> = [],
  waiting: List<Text> = [],
  late: List<LateCancellationV1> = [],
  last_turn: Int = 0,
}

pub RosterV1 is store.Row

// Who got whose place wasn't recorded. So each late cancellation counts as a place of its own,
// which went to the next person to get one.
pub fn RosterV1.with_seats(self) -> Roster {
  late = @late.map(it => LateCancellation {
    member: it.member,
    at: it.at,
    turn: it.turn,
    booked_turn: it.booked_turn,
    seat: it.booked_turn,
  })

  var places = List<Place>()
  for place in @places {
    replaced =
      late.first_where(it => it.turn < place.turn and places.all(other => other.seat != it.seat))
    seat = replaced?.seat else place.turn
    places.push(Place { member: place.member, turn: place.turn, seat, came: place.came })
  }

  Roster { places, waiting: @waiting, late, last_turn: @last_turn }
}
