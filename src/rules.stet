// The terms in which both the search and the replay state their claims. Nothing here ever runs, so
// the two still share no code.
import ./problem { Change, Problem, Route, Seconds, Station, Stop, Van }

// Leg i leads to stop i, and one more leads back to the base.
pub spec fn leg_time(problem: Problem, base: Size, route: [Stop], leg: Int) -> Size? {
  from = if 0 < leg <= route.size { route[leg - 1].station } else { base }
  to = if 0 <= leg < route.size { route[leg].station } else { base }
  problem.travel.between(from, to)
}

// The minutes at the wheel in the first `legs` legs.
pub spec fn driven(problem: Problem, base: Size, route: [Stop], legs: Int) -> Int {
  range_list(0, legs).sum(leg => leg_time(problem, base, route, leg) else 0)
}

// The minutes that one stop's bikes take: the fewest whole ones that give each bike its seconds.
pub spec fn handling_time(change: Change, seconds: Seconds) -> Int {
  claim result >= 0 and 60 * (result - 1) < change.abs() * seconds <= 60 * result

  (change.abs() * seconds).ceil_div(60)
}

pub spec fn handled(stops: [Stop], seconds: Seconds) -> Int {
  claim result >= 0

  stops.sum(stop => handling_time(stop.change, seconds))
}

// The minute at which a leg ends, after all the driving and all the stops before it.
pub spec fn arrival(problem: Problem, base: Size, route: [Stop], leg: Int) -> Int {
  require 0 <= leg <= route.size

  driven(problem, base, route, leg + 1)
    + leg * problem.stop_minutes
    + handled(route[..leg], problem.handling_seconds)
}

pub spec fn fits_shift(problem: Problem, van: Int, route: [Stop]) -> Bool {
  require 0 <= van < problem.vans.size

  base = problem.vans[van].base
  arrival(problem, base, route, route.size) <= problem.vans[van].shift
    and every leg in 0..=route.size { leg_time(problem, base, route, leg) is not none }
}

// The van can drive all these stops in `driving` minutes, and is then at `place`.
pub spec fn has_reached(
  problem: Problem,
  base: Size,
  route: [Stop],
  place: Int,
  driving: Int,
) -> Bool {
  place == (route.last()?.station else base)
    and driving == driven(problem, base, route, route.size)
    and every leg in 0..route.size { leg_time(problem, base, route, leg) is not none }
}

// A new stop changes none of the legs before it.
pub proof fn one_more_stop(problem: Problem, base: Size, route: [Stop], stop: Stop) {
  claim every leg in 0..route.size {
    leg_time(problem, base, route + [stop], leg) == leg_time(problem, base, route, leg)
  }

  claim driven(problem, base, route + [stop], route.size)
    == driven(problem, base, route, route.size)
}

pub spec fn picked_at(route: [Stop], station: Int) -> Int {
  claim result >= 0

  route.sum(stop => if stop.station == station { max(stop.change, 0) } else { 0 })
}

pub spec fn dropped_at(route: [Stop], station: Int) -> Int {
  claim result >= 0

  route.sum(stop => if stop.station == station { max(-stop.change, 0) } else { 0 })
}

pub spec fn starts_out_of_range(problem: Problem) -> Bool {
  any station in problem.stations {
    station.range is some(range) and (station.stock < range.low or station.stock > range.high)
  }
}

// The most that all the vans together may pick up at a station.
pub spec fn max_picked(problem: Problem, at: Int) -> Int {
  claim 0 <= result <= 4_294_967_295

  station = problem.stations.get(at) else return 0
  lowest = if starts_out_of_range(problem) and station.range is some(range) {
    range.low
  } else {
    station.target
  }

  max(station.stock - lowest, 0)
}

pub spec fn max_dropped(problem: Problem, at: Int) -> Int {
  claim 0 <= result <= 4_294_967_295

  station = problem.stations.get(at) else return 0
  highest = if starts_out_of_range(problem) and station.range is some(range) {
    range.high
  } else {
    station.target
  }

  max(highest - station.stock, 0)
}

pub spec fn fits_van(van: Van, route: [Stop]) -> Bool {
  every done in 0..=route.size {
    0 <= van.load + route[..done].sum(stop => stop.change) <= van.capacity
  }
}

// Each stop is at a station, and picks up or drops something.
pub spec fn moves_bikes(stations: [Station], route: [Stop]) -> Bool {
  every stop in route { stop.station < stations.size and stop.change != 0 }
}

pub spec fn is_between(value: Int, one_end: Int, other_end: Int) -> Bool {
  one_end <= value <= other_end or other_end <= value <= one_end
}

pub spec fn is_safe_route(problem: Problem, van: Int, route: [Stop]) -> Bool {
  0 <= van < problem.vans.size
    and fits_shift(problem, van, route)
    and fits_van(problem.vans[van], route)
    and moves_bikes(problem.stations, route)
}

// Each route works by itself, and together they keep to each station's limits. Such routes keep
// every rule, in whatever order the vans arrive.
pub spec fn are_safe(problem: Problem, routes: [Route]) -> Bool {
  routes.size == problem.vans.size
    and every van, route in routes { is_safe_route(problem, van, route) }
    and every at in 0..problem.stations.size {
      routes.sum(route => picked_at(route, at)) <= max_picked(problem, at)
        and routes.sum(route => dropped_at(route, at)) <= max_dropped(problem, at)
    }
}
