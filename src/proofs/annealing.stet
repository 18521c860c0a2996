part of annealing

// What the vans in these orders take from a station on their present tours.
spec fn taken_by_vans(tours: [Tour], orders: [Order], station: Int) -> Int {
  orders.sum(order => if tours.get(order.van) is some(t) {
    taken_from(t.stops, station)
  } else {
    0
  })
}

// These orders' vans have given their work back, and the trials have taken theirs.
spec fn is_released(
  now: Excess,
  before: Excess,
  tours: [Tour],
  orders: [Order],
  trials: [Tour],
) -> Bool {
  now.size == before.size and every at, bikes in before {
    now[at] == bikes + taken_by_vans(tours, orders, at) - taken_by(trials, at)
  }
}

spec fn are_for_different_vans(orders: [Order], tours: [Tour]) -> Bool {
  every order in orders { order.van < tours.size }
    and (orders.size <= 1 or (orders.size == 2 and orders[0].van != orders[1].van))
}

// The tours, after each order's van has taken on its trial.
spec fn replaced(tours: [Tour], orders: [Order], trials: [Tour]) -> [Tour] {
  claim result.size == tours.size

  last = orders.last() else return tours
  earlier = replaced(tours, orders[..orders.size - 1], trials)
  if last.van >= tours.size or orders.size > trials.size { return earlier }
  earlier.with_item_at(last.van, trials[orders.size - 1])
}

proof fn goes_one_way(problem: Problem, tours: [Tour]) {
  require every t in tours { rules.only_helps(problem.stations, t.stops) }

  claim every at, station in problem.stations {
    if station.stock > station.target { taken_by(tours, at) >= 0 } else { taken_by(tours, at) <= 0 }
  }

  claim every at, station in problem.stations {
    station.stock != station.target or taken_by(tours, at) == 0
  }
}

proof fn first_tours_fit(problem: Problem, tours: [Tour], count: Int) {
  require tour.are_safe(tours, problem), 0 <= count <= tours.size

  claim every at, station in problem.stations {
    rules.is_between(taken_by(tours[..count], at), 0, station.stock - station.target)
  }

  goes_one_way(problem, tours[count..])
}

// All the tours move a station the same way, so some of them do no more than all of them.
proof fn can_release(problem: Problem, tours: [Tour], orders: [Order], excess: Excess) {
  require tour.leave(tours, problem, excess), are_for_different_vans(orders, tours)

  claim every at, station in problem.stations {
    rules.is_between(
      excess[at] + taken_by_vans(tours, orders, at),
      0,
      station.stock - station.target,
    )
  }

  if orders.size > 0 {
    others = tours
      .with_item_at(orders[0].van, Tour.idle())
      .with_item_at(orders[orders.size - 1].van, Tour.idle())
    goes_one_way(problem, others)

    // What stays taken after the release is just what the other vans take.
    prove every at in 0..excess.size {
      taken_by(others, at) == taken_by(tours, at) - taken_by_vans(tours, orders, at)
    }
  }
}

proof fn trials_take_over(
  problem: Problem,
  tours: [Tour],
  orders: [Order],
  trials: [Tour],
  before: Excess,
  now: Excess,
) {
  require tours.size == problem.vans.size, tour.leave(tours, problem, before)
  require are_for_different_vans(orders, tours), orders.size <= trials.size
  require is_released(now, before, tours, orders, trials[..orders.size]), is_excess_of(now, problem)
  require every i, order in orders { is_safe_route(problem, order.van, trials[i].stops) }

  claim tour.leave(replaced(tours, orders, trials), problem, now)
  claim tour.are_safe(replaced(tours, orders, trials), problem)
}

proof fn score_is_small(total: Score, tours: [Tour]) {
  require is_score_of(total, tours), tours.size <= 1 << 56

  claim -(1 << 112) <= total.0 <= 0 and 0 <= total.1 <= 1 << 112 and 0 <= total.2 <= 1 << 112

  sum_bounds(tours, t => t.moved, 0, 1 << 56)
}
