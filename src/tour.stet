// The planner's own view of a route. It chooses only the order of the stations, and the loads
// follow from that order: at each one, the van moves as many bikes as help, unless it's sharing
// that station with another van.
import ./problem { Bikes, Change, Problem, Route, Stop }
import ./rules { fits_van, is_between, is_safe_route, only_helps, taken_from }
import ./travel { Minutes }

// For each station, the bikes above its target that no tour has dealt with yet. It's negative for
// a shortage. All the tours draw on this one list, and each only brings it nearer to zero. So vans
// can share a station in any order, and it stays between its starting stock and its target.
pub type Excess = List<Change>

// No station has been moved away from its target, or past it.
pub spec fn is_excess_of(excess: [Change], problem: Problem) -> Bool {
  excess.size == problem.stations.size and every at, station in problem.stations {
    is_between(excess[at], 0, station.stock - station.target)
  }
}

// The route's bikes are all the difference between the two lists.
pub spec fn is_taken_off(after: [Change], before: [Change], route: [Stop]) -> Bool {
  after.size == before.size
    and every at, bikes in before { after[at] == bikes - taken_from(route, at) }
}

pub fn starting_excess(problem: Problem) -> Excess {
  problem.stations.map(station => station.stock - station.target)
}

// Returns the most that a van can do for a station.
pub fn best_change(excess: Change, load: Bikes, capacity: Bikes) -> Change {
  require load <= capacity

  // The van can take it, and the station goes toward its target but not past it.
  claim 0 <= load + result <= capacity
  claim min(excess, 0) <= result <= max(excess, 0)

  // It stops short only because the van is full or empty.
  claim result == excess or load + result == if excess > 0 { capacity } else { 0 }

  excess.clamp(-load, capacity - load)
}

// Cuts a pick down to the bikes that the van can drop at the stations `ahead`, or a drop down to
// the room that it can fill there.
fn needed_part(
  change: Change,
  load: Bikes,
  capacity: Bikes,
  ahead: [Size],
  excess: [Change],
) -> Change {
  proved require every station in ahead { station < excess.size }

  claim is_between(result, 0, change)

  var needed: Bikes = 0
  for station in reverse ahead {
    wanted = if change > 0 { -excess[station] } else { excess[station] }
    needed = (needed + wanted).clamp(0, capacity)
  }

  if change > 0 {
    (needed - load).clamp(0, change)
  } else {
    (capacity - load - needed).clamp(change, 0)
  }
}

// `moved` counts each bike that's picked up and each that's dropped. Every one of those brings a
// station one bike nearer to its target.
pub type Tour { pub readonly stops: Route, pub readonly moved: Size, pub readonly driving: Minutes }

// With no more stops than this, a tour's count of bikes can't overflow.
const max_stops = 1 << 24

pub fn Tour.idle() -> Tour { Tour { stops: [], moved: 0, driving: 0 } }

pub fn Tour.of(take stops: Route, driving: Minutes) -> Tour {
  require stops.size <= max_stops

  Tour { moved: stops.sum(stop => stop.change.abs()), stops, driving }
}

pub spec fn taken_by(tours: [Tour], station: Int) -> Int {
  tours.sum(tour => taken_from(tour.stops, station))
}

// The first vans can safely make these tours, and `excess` is the work that they leave.
pub spec fn leave(tours: [Tour], problem: Problem, excess: [Change]) -> Bool {
  is_excess_of(excess, problem)
    and every van, tour in tours { is_safe_route(problem, van, tour.stops) }
    and every at, station in problem.stations {
      excess[at] == station.stock - station.target - taken_by(tours, at)
    }
}

pub spec fn are_safe(tours: [Tour], problem: Problem) -> Bool {
  rules.are_safe(problem, tours.map(tour => tour.stops))
}

// Makes this the tour that visits `order`, leaving out the stations where the van could do nothing,
// and takes its bikes off `excess`. Returns whether it fits the shift. If it doesn't, the tour is
// good only for `release`. At the station `sharing`, the van does only what its later stops need.
pub fn Tour.follow(
  edit self,
  problem: Problem,
  van_number: Size,
  order: [Size],
  edit excess: Excess,
  sharing: Size? = none,
) -> Bool {
  proved require van_number < problem.vans.size and is_excess_of(excess, problem)
  proved require every station in order { station < problem.stations.size }

  claim never panics
  claim is_excess_of(excess, problem) and is_taken_off(excess, old excess, @stops)
  claim only_helps(problem.stations, @stops)
  claim if result { is_safe_route(problem, van_number, @stops) }

  van = problem.vans[van_number]
  @stops.clear()
  if order.size > max_stops { return false }

  var load = van.load, place = van.base, moved: Size = 0, driving: i128 = 0
  for done, station in order {
    invariant is_excess_of(excess, problem) and is_taken_off(excess, old excess, @stops)
    invariant only_helps(problem.stations, @stops) and fits_van(van, @stops)
    invariant @stops.size <= done and moved <= done * (1 << 32) and 0 <= driving <= done * (1 << 56)
    invariant load == van.load + @stops.sum(stop => stop.change)
    invariant rules.has_reached(problem, van.base, @stops, place, driving)

    var change = best_change(excess[station], load, van.capacity)
    if sharing == station {
      ahead = order[done + 1..]
      until_back = ahead[..ahead.find(station) else ahead.size]
      change = needed_part(change, load, van.capacity, until_back, excess)
    }

    if change == 0 { continue }
    driving += problem.travel.between(place, station) else return false
    place = station
    load += change
    moved += change.abs()
    excess[station] -= change
    proof rules.one_more_stop(problem, van.base, @stops, Stop { station, change })
    @stops.push(Stop { station, change })
  }

  driving += problem.travel.between(place, van.base) else return false
  if driving + @stops.size * problem.stop_minutes > van.shift { return false }
  @moved = moved
  @driving = Int(driving)
  true
}

// Each count stays in range while the route's bikes are given back (`times` is 1) or taken (-1).
pub spec fn can_adjust(excess: [Change], route: [Stop], times: Int) -> Bool {
  every stop in route { stop.station < excess.size } and every done in 0..=route.size {
    every at, bikes in excess {
      (bikes + times * taken_from(route[..done], at)).abs() <= 4_294_967_295
    }
  }
}

// Leaves this tour's work for other tours to do.
pub fn Tour.release(self, edit excess: Excess) {
  proved require can_adjust(excess, @stops, 1)

  claim never panics
  claim is_taken_off(old excess, excess, @stops)

  for stop in @stops { excess[stop.station] += stop.change }
}

// Undoes `release`.
pub fn Tour.reserve(self, edit excess: Excess) {
  proved require can_adjust(excess, @stops, -1)

  claim never panics
  claim is_taken_off(excess, old excess, @stops)

  for stop in @stops { excess[stop.station] -= stop.change }
}

// A route moves each station only one way, so a count that ends in range is in range all along.
pub proof fn ends_in_range(problem: Problem, excess: [Change], route: [Stop], times: Int) {
  require only_helps(problem.stations, route),
    excess.size == problem.stations.size,
    times == 1 or times == -1
  require every at, station in problem.stations {
    is_between(excess[at] + times * taken_from(route, at), 0, station.stock - station.target)
  }

  claim can_adjust(excess, route, times)

  prove every done in 0..=route.size {
    every at in 0..excess.size {
      is_between(taken_from(route[..done], at), 0, taken_from(route, at))
    }
  }
}
