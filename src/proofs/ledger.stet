part of ledger

// Each visit adds to one van just what it takes from one station.
proof fn visits_conserve_bikes(problem: Problem, visits: [Visit]) {
  require every visit in visits {
    visit.van < problem.vans.size and visit.stop.station < problem.stations.size
  }

  claim bikes_after(problem, visits) == bikes_at_start(problem)

  if visits.last() is some(last) {
    earlier = visits[..visits.size - 1]
    visits_conserve_bikes(problem, earlier)
    sum_differs_at(
      range_list(0, problem.vans.size),
      last.van,
      van => load_after(problem, visits, van),
      van => load_after(problem, earlier, van),
    )
    sum_differs_at(
      range_list(0, problem.stations.size),
      last.stop.station,
      station => stock_after(problem, visits, station),
      station => stock_after(problem, earlier, station),
    )
  }
}

// A station has lost no more than all the vans may pick up, and gained no more than they may drop.
spec fn is_within_limits(problem: Problem, visits: [Visit]) -> Bool {
  every at, station in problem.stations {
    -rules.max_picked(problem, at)
      <= stock_after(problem, visits, at) - station.stock
      <= rules.max_dropped(problem, at)
  }
}

// What one van has taken from a station so far.
spec fn taken_so_far(routes: [Route], visits: [Visit], van: Int, station: Int) -> Int {
  route = routes.get(van) else return 0
  made = route[..min(stops_made(visits, van), route.size)]
  picked_at(made, station) - dropped_at(made, station)
}

// A van's load depends only on how far along its own route it is.
proof fn load_follows_route(problem: Problem, routes: [Route], visits: [Visit], van: Int) {
  require is_interleaving(visits, routes), 0 <= van < routes.size, van < problem.vans.size

  claim stops_made(visits, van) <= routes[van].size
  claim load_after(problem, visits, van)
    == problem.vans[van].load + routes[van][..stops_made(visits, van)].sum(stop => stop.change)

  if visits.size > 0 {
    load_follows_route(problem, routes, visits[..visits.size - 1], van)
  }
}

// A station's stock depends only on how far along its route each van is.
proof fn stock_follows_routes(problem: Problem, routes: [Route], visits: [Visit], station: Int) {
  require is_interleaving(visits, routes), 0 <= station < problem.stations.size

  claim stock_after(problem, visits, station)
    == problem.stations[station].stock
      - range_list(0, routes.size).sum(van => taken_so_far(routes, visits, van, station))

  if visits.last() is some(last) {
    earlier = visits[..visits.size - 1]
    stock_follows_routes(problem, routes, earlier, station)
    sum_differs_at(
      range_list(0, routes.size),
      last.van,
      van => taken_so_far(routes, visits, van, station),
      van => taken_so_far(routes, earlier, van, station),
    )
  }
}

proof fn safe_so_far(problem: Problem, routes: [Route], visits: [Visit]) {
  require are_safe(problem, routes), is_interleaving(visits, routes)

  claim is_within_capacity(problem, visits) and is_within_limits(problem, visits)

  prove every i, van in problem.vans { 0 <= load_after(problem, visits, i) <= van.capacity } by {
    load_follows_route(problem, routes, visits, i)
  }

  prove every at, station in problem.stations {
    -rules.max_picked(problem, at)
      <= stock_after(problem, visits, at) - station.stock
      <= rules.max_dropped(problem, at)
  } by {
    stock_follows_routes(problem, routes, visits, at)
    part_of_the_work(routes, visits, at)
  }
}

// At worst, all of a station's picks have been made and none of its drops, or the other way round.
proof fn part_of_the_work(routes: [Route], visits: [Visit], at: Int) {
  claim -routes.sum(route => dropped_at(route, at))
    <= range_list(0, routes.size).sum(van => taken_so_far(routes, visits, van, at))
    <= routes.sum(route => picked_at(route, at))

  prove every van, route in routes {
    -dropped_at(route, at) <= taken_so_far(routes, visits, van, at) <= picked_at(route, at)
  }
}
