part of ledger

// Each visit adds to one van just what it takes from one station.
proof fn visits_conserve_bikes(problem: Problem, visits: [Visit]) {
  require every visit in visits {
    visit.van < problem.vans.size and visit.stop.station < problem.stations.size
  }

  claim bikes_after(problem, visits) == bikes_at_start(problem)

  if visits.last() is some(last) {
    earlier = visits[..visits.size - 1]
    visits_conserve_bikes(problem, earlier)
    sum_differs_at(
      range_list(0, problem.vans.size),
      last.van,
      van => load_after(problem, visits, van),
      van => load_after(problem, earlier, van),
    )
    sum_differs_at(
      range_list(0, problem.stations.size),
      last.stop.station,
      station => stock_after(problem, visits, station),
      station => stock_after(problem, earlier, station),
    )
  }
}

spec fn is_short_of_targets(problem: Problem, visits: [Visit]) -> Bool {
  every at, station in problem.stations {
    is_between(stock_after(problem, visits, at), station.stock, station.target)
  }
}

// What one van has taken from a station so far.
spec fn taken_so_far(routes: [Route], visits: [Visit], van: Int, station: Int) -> Int {
  route = routes.get(van) else return 0
  taken_from(route[..min(stops_made(visits, van), route.size)], station)
}

// A van's load depends only on how far along its own route it is.
proof fn load_follows_route(problem: Problem, routes: [Route], visits: [Visit], van: Int) {
  require is_interleaving(visits, routes), 0 <= van < routes.size, van < problem.vans.size

  claim stops_made(visits, van) <= routes[van].size
  claim load_after(problem, visits, van)
    == problem.vans[van].load + routes[van][..stops_made(visits, van)].sum(stop => stop.change)

  if visits.size > 0 {
    load_follows_route(problem, routes, visits[..visits.size - 1], van)
  }
}

// A station's stock depends only on how far along its route each van is.
proof fn stock_follows_routes(problem: Problem, routes: [Route], visits: [Visit], station: Int) {
  require is_interleaving(visits, routes), 0 <= station < problem.stations.size

  claim stock_after(problem, visits, station)
    == problem.stations[station].stock
      - range_list(0, routes.size).sum(van => taken_so_far(routes, visits, van, station))

  if visits.last() is some(last) {
    earlier = visits[..visits.size - 1]
    stock_follows_routes(problem, routes, earlier, station)
    sum_differs_at(
      range_list(0, routes.size),
      last.van,
      van => taken_so_far(routes, visits, van, station),
      van => taken_so_far(routes, earlier, van, station),
    )
  }
}

// All the stops at a station go the same way, so part of the work is less than the whole of it.
proof fn safe_so_far(problem: Problem, routes: [Route], visits: [Visit]) {
  require are_safe(problem, routes), is_interleaving(visits, routes)

  claim is_within_capacity(problem, visits) and is_short_of_targets(problem, visits)

  prove every i, van in problem.vans { 0 <= load_after(problem, visits, i) <= van.capacity } by {
    load_follows_route(problem, routes, visits, i)
  }

  prove every at, station in problem.stations {
    is_between(stock_after(problem, visits, at), station.stock, station.target)
  } by {
    stock_follows_routes(problem, routes, visits, at)
    part_of_the_work(problem, routes, visits, at)
  }
}

proof fn part_of_the_work(problem: Problem, routes: [Route], visits: [Visit], at: Int) {
  require every route in routes { rules.only_helps(problem.stations, route) }
  require 0 <= at < problem.stations.size

  claim is_between(
    range_list(0, routes.size).sum(van => taken_so_far(routes, visits, van, at)),
    0,
    routes.sum(route => taken_from(route, at)),
  )

  station = problem.stations[at]
  prove every van, route in routes {
    so_far = taken_so_far(routes, visits, van, at)
    if station.stock > station.target {
      0 <= so_far <= taken_from(route, at)
    } else {
      taken_from(route, at) <= so_far <= 0
    }
  }
}
