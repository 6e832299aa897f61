// Why a walk-in lifts at most one strike. Those who have one for canceling late are the last few in
// the order of forgiveness, and only the first of them, or the walk-in, can lose it.
part of harms

proof fn one_more_walk_in(before: Roster, after: Roster, capacity: Size, walk_in: WalkIn) {
  require before.is_sound(), after == Roster { ..before, walk_ins: after.walk_ins }
  require match walk_in {
    :guest => after.walk_ins == WalkIns { ..before.walk_ins, guests: before.walk_ins.guests + 1 }
    :member(id) => after.walk_ins.members == before.walk_ins.members + [id]
      and after.walk_ins.guests == before.walk_ins.guests
      and not before.walk_ins.members.has(id)
      and not before.has_place(id)
  }

  claim lifts_at_most_one(before, after, capacity)

  prove fairness.places_left_empty(after, capacity)
    == max(0, fairness.places_left_empty(before, capacity) - 1)

  if walk_in is :member(id) { leaving_the_order(before.late, before.walk_ins.members, id) }
  if walk_in is :member(id)
      and fairness.order_of_forgiveness(before).find_where(it => it.member == id)
        is some(position) {
    prove fairness.order_of_forgiveness(after)
      == fairness.order_of_forgiveness(before).filter(it => it.member != id)
    a_late_canceler_walks_in(before, after, capacity, position)
  } else {
    // Anyone else leaves the order as it was, and forgives one more person.
    prove fairness.order_of_forgiveness(after) == fairness.order_of_forgiveness(before)
    prove fairness.forgiving_walk_ins(after) == fairness.forgiving_walk_ins(before) + 1
  }
}

// Those ahead of them are as they were, and those behind them move up.
proof fn a_late_canceler_walks_in(before: Roster, after: Roster, capacity: Size, position: Size) {
  spec order = fairness.order_of_forgiveness(before)
  spec shorter = fairness.order_of_forgiveness(after)

  require before.is_sound(), position < order.size, after.places == before.places
  require after.walk_ins.members == before.walk_ins.members + [order[position].member]
  require shorter == order.filter(it => it.member != order[position].member)
  require fairness.forgiving_walk_ins(after) == fairness.forgiving_walk_ins(before)
  require fairness.places_left_empty(after, capacity)
    == max(0, fairness.places_left_empty(before, capacity) - 1)

  claim lifts_at_most_one(before, after, capacity)

  dropping_at(order, position)
  prove shorter == order[..position] + order[position + 1..]

  // Whoever came after one cancellation came after the earlier ones too.
  prove every i in 0..order.size {
    every j in 0..i {
      fairness.came_after(before.places, order[i].turn)
        <= fairness.came_after(before.places, order[j].turn)
    }
  }

  prove every i in 0..position {
    is_struck_at(after, capacity, i) == is_struck_at(before, capacity, i)
  }

  // Moving up leaves everyone forgiven who was, and reaches one more person at most.
  prove every i in position + 1..order.size {
    if fairness.can_forgive_first(before, i + 1) { fairness.can_forgive_first(after, i) }
  }

  prove every i in position + 1..order.size {
    if fairness.can_forgive_first(after, i) { fairness.can_forgive_first(before, i) }
  }

  prove every i in position + 1..order.size {
    if is_struck_at(after, capacity, i - 1) { is_struck_at(before, capacity, i) }
  }

  prove every i in 0..order.size {
    every j in i..order.size {
      if is_struck_at(before, capacity, i) { is_struck_at(before, capacity, j) }
    }
  }
}

proof fn leaving_the_order(late: [LateCancellation], members: [Text], id: Text) {
  claim late.filter(it => not (members + [id]).has(it.member))
    == late.filter(it => not members.has(it.member)).filter(it => it.member != id)

  if late.size > 0 { leaving_the_order(late[1..], members, id) }
}

proof fn dropping_at(order: [LateCancellation], position: Size) {
  require order.all_distinct(it => it.member), position < order.size
  claim order.filter(it => it.member != order[position].member)
    == order[..position] + order[position + 1..]
}
