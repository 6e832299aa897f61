// Counting the places that resizing takes out of a class, or puts back.
part of roster

proof fn no_more_than(seats: Set<Seat>, among: [Seat]) {
  require every seat in seats { among.has(seat) }
  claim seats.size <= among.size

  pigeonhole(seats.into_list(), seat => seat, among)
}

proof fn taking_out_more(before: Roster, after: Roster, seats: [Seat]) {
  require after.late == before.late and after.places == before.places
  require after.taken_out == before.taken_out + seats
  claim after.vacated().size == before.vacated().count(seat => not seats.has(seat))

  prove after.vacated().size == before.late.count(it => {
    not before.has_passed_on(it) and not before.taken_out.has(it.seat) and not seats.has(it.seat)
  })
}

proof fn dropping_the_first(seats: [Seat], count: Int) {
  require 0 <= count <= seats.size
  claim seats.count(seat => not seats[..count].has(seat)) <= seats.size - count

  prove seats == seats[..count] + seats[count..]
  prove seats[..count].count(seat => not seats[..count].has(seat)) == 0
}

// No seat is both held and vacated, or vacated twice.
pub proof fn counting_seats(list: Roster, seats: Set<Seat>) {
  require list.is_sound(), every place in list.places { seats.has(place.seat) }
  require every it in list.late { list.taken_out.has(it.seat) or seats.has(it.seat) }
  claim list.places.size + list.vacated().size <= seats.size

  spec counted = list.places.map(it => it.seat) + list.vacated()
  prove list.vacated().all_distinct(it => it)
  prove counted.all_distinct(it => it)
  pigeonhole(counted, seat => seat, seats.into_list())
}
