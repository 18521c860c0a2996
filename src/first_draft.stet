// Builds tours quickly, by always driving to the station with the most bikes to move per minute.
import ./problem { Bikes, Problem, Route, Stop, Van }
import ./rules { fits_van, is_safe_route, only_helps }
import ./tour { Excess, Tour, is_excess_of, is_taken_off }
import ./travel { Minutes }

// No real shift has room for this many. It keeps a problem with billions of bikes and roads that
// take no time from filling the memory.
const max_stops_per_van = 10_000

pub fn tours(problem: Problem) -> List<Tour> {
  claim tour.are_safe(result, problem)
  claim never panics

  var excess = tour.starting_excess(problem), drafted = List<Tour>()
  for van in 0..problem.vans.size {
    invariant drafted.size == van and tour.leave(drafted, problem, excess)

    drafted.push(greedy_tour(problem, van, edit excess))
  }

  drafted
}

type Position { place: Size, load: Bikes, driving: Minutes, clock: Minutes }

// Takes the tour's bikes off `excess`.
fn greedy_tour(problem: Problem, van_number: Size, edit excess: Excess) -> Tour {
  proved require van_number < problem.vans.size and is_excess_of(excess, problem)

  claim is_excess_of(excess, problem) and is_taken_off(excess, old excess, result.stops)
  claim is_safe_route(problem, van_number, result.stops)

  van = problem.vans[van_number]
  var stops = Route(), now = Position { place: van.base, load: van.load, driving: 0, clock: 0 }
  while stops.size < max_stops_per_van {
    invariant is_excess_of(excess, problem) and is_taken_off(excess, old excess, stops)
    invariant only_helps(problem.stations, stops) and fits_van(van, stops)
    invariant now.load == van.load + stops.sum(stop => stop.change)
    invariant rules.has_reached(problem, van.base, stops, now.place, now.driving)
    invariant now.clock == now.driving + stops.size * problem.stop_minutes
    invariant can_get_back(problem, van, now) and now.driving <= now.clock

    next = best_next_stop(problem, van, excess, now) else break
    stop = Stop { station: next.place, change: next.load - now.load }
    excess[stop.station] -= stop.change
    proof rules.one_more_stop(problem, van.base, stops, stop)
    stops.push(stop)
    now = next
  }

  way_back = problem.travel.between(now.place, van.base) else panic("each stop left a way back")
  Tour.of(stops, now.driving + way_back)
}

spec fn can_get_back(problem: Problem, van: Van, now: Position) -> Bool {
  problem.travel.between(now.place, van.base) is some(way_back)
    and now.clock + way_back <= van.shift
}

// The van drives on from `now`, and moves some of the bikes that a station is off by.
spec fn is_next(next: Position, now: Position, problem: Problem, van: Van, excess: Excess) -> Bool {
  excess.get(next.place) is some(bikes)
    and next.load != now.load
    and next.load <= van.capacity
    and rules.is_between(next.load - now.load, 0, bikes)
    and problem.travel.between(now.place, next.place) is some(minutes)
    and next.driving == now.driving + minutes
    and next.clock == now.clock + minutes + problem.stop_minutes
    and can_get_back(problem, van, next)
}

// Returns where the van stands after the best stop that still lets it get back in time.
fn best_next_stop(problem: Problem, van: Van, excess: Excess, now: Position) -> Position? {
  proved require now.load <= van.capacity and now.driving <= now.clock

  claim if result is some(next) { is_next(next, now, problem, van, excess) }

  var best: Position? = none, best_rate = 0.0
  for station, bikes in excess {
    change = tour.best_change(bikes, now.load, van.capacity)
    if change == 0 { continue }
    driving = problem.travel.between(now.place, station) else continue
    minutes = problem.stop_minutes + driving
    rate = F64(change.abs()) / F64(minutes + 1)  // A stop may take no time at all.
    if rate <= best_rate { continue }
    way_back = problem.travel.between(station, van.base) else continue
    if now.clock + minutes + way_back > van.shift { continue }
    best = Position {
      place: station,
      load: now.load + change,
      driving: now.driving + driving,
      clock: now.clock + minutes,
    }

    best_rate = rate
  }

  best
}
