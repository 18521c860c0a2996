part of annealing

// What the vans in these orders pick up at a station on their present tours.
spec fn picked_by_vans(tours: [Tour], orders: [Order], station: Int) -> Int {
  claim result >= 0

  orders.sum(order => if tours.get(order.van) is some(t) { picked_at(t.stops, station) } else { 0 })
}

spec fn dropped_by_vans(tours: [Tour], orders: [Order], station: Int) -> Int {
  claim result >= 0

  orders.sum(order => if tours.get(order.van) is some(t) {
    dropped_at(t.stops, station)
  } else {
    0
  })
}

// These orders' vans have given their work back, and the trials have taken theirs.
spec fn is_released(
  now: [Leeway],
  before: [Leeway],
  tours: [Tour],
  orders: [Order],
  trials: [Tour],
) -> Bool {
  now.size == before.size and every at, left in before {
    now[at].bikes == left.bikes + picked_by_vans(tours, orders, at) - picked_by(trials, at)
      and now[at].docks == left.docks + dropped_by_vans(tours, orders, at) - dropped_by(trials, at)
  }
}

spec fn are_for_different_vans(orders: [Order], tours: [Tour]) -> Bool {
  every order in orders { order.van < tours.size }
    and (orders.size <= 1 or (orders.size == 2 and orders[0].van != orders[1].van))
}

// The tours, after each order's van has taken on its trial.
spec fn replaced(tours: [Tour], orders: [Order], trials: [Tour]) -> [Tour] {
  claim result.size == tours.size

  last = orders.last() else return tours
  earlier = replaced(tours, orders[..orders.size - 1], trials)
  if last.van >= tours.size or orders.size > trials.size { return earlier }
  earlier.with_item_at(last.van, trials[orders.size - 1])
}

// Some of the tours do no more than all of them.
proof fn can_release(problem: Problem, tours: [Tour], orders: [Order], leeways: [Leeway]) {
  require tour.leave(tours, problem, leeways), are_for_different_vans(orders, tours)

  claim every at, left in leeways {
    left.bikes + picked_by_vans(tours, orders, at) <= max_picked(problem, at)
      and left.docks + dropped_by_vans(tours, orders, at) <= max_dropped(problem, at)
  }

  if orders.size > 0 {
    others = tours
      .with_item_at(orders[0].van, Tour.idle())
      .with_item_at(orders[orders.size - 1].van, Tour.idle())

    // What stays taken after the release is just what the other vans take.
    prove every at in 0..leeways.size {
      picked_by(others, at) == picked_by(tours, at) - picked_by_vans(tours, orders, at)
        and dropped_by(others, at) == dropped_by(tours, at) - dropped_by_vans(tours, orders, at)
    }
  }
}

proof fn trials_take_over(
  problem: Problem,
  tours: [Tour],
  orders: [Order],
  trials: [Tour],
  before: [Leeway],
  now: [Leeway],
) {
  require tours.size == problem.vans.size, tour.leave(tours, problem, before)
  require are_for_different_vans(orders, tours), orders.size <= trials.size
  require is_released(now, before, tours, orders, trials[..orders.size])
  require every i, order in orders { is_safe_route(problem, order.van, trials[i].stops) }

  claim tour.leave(replaced(tours, orders, trials), problem, now)
  claim tour.are_safe(replaced(tours, orders, trials), problem)
}

proof fn labor_is_small(total: Score, tours: [Tour]) {
  require has_labor_of(total, tours), tours.size <= 1 << 56

  claim 0 <= total.driving <= 1 << 112
    and 0 <= total.stops <= 1 << 112
    and 0 <= total.moved <= 1 << 112

  sum_bounds(tours, t => t.moved, 0, 1 << 56)
}
