// Builds tours quickly, by always driving to the station with the most bikes to move per minute.
import ./leeway { Leeway, is_taken_off }
import ./problem { Bikes, Problem, Route, Stop, Van }
import ./rules { fits_van, is_safe_route, moves_bikes }
import ./tour { Tour }
import ./travel { Minutes }

// No real shift has room for this many. It keeps a problem with billions of bikes and roads that
// take no time from filling the memory.
const max_stops_per_van = 10_000

pub fn tours(problem: Problem) -> List<Tour> {
  claim tour.are_safe(result, problem)
  claim never panics

  var leeways = leeway.at_start(problem), drafted = List<Tour>()
  for van in 0..problem.vans.size {
    invariant drafted.size == van and tour.leave(drafted, problem, leeways)

    drafted.push(greedy_tour(problem, van, edit leeways))
  }

  drafted
}

type Position { place: Size, load: Bikes, driving: Minutes, clock: Minutes }

// Takes the tour's bikes off `leeways`.
fn greedy_tour(problem: Problem, van_number: Size, edit leeways: List<Leeway>) -> Tour {
  proved require van_number < problem.vans.size and leeways.size == problem.stations.size

  claim is_taken_off(leeways, old leeways, result.stops)
  claim is_safe_route(problem, van_number, result.stops)

  van = problem.vans[van_number]
  var stops = Route(), now = Position { place: van.base, load: van.load, driving: 0, clock: 0 }
  while stops.size < max_stops_per_van {
    invariant is_taken_off(leeways, old leeways, stops)
    invariant moves_bikes(problem.stations, stops) and fits_van(van, stops)
    invariant now.load == van.load + stops.sum(stop => stop.change)
    invariant rules.has_reached(problem, van.base, stops, now.place, now.driving)
    invariant now.clock == now.driving + stops.size * problem.stop_minutes
    invariant can_get_back(problem, van, now) and now.driving <= now.clock

    next = best_next_stop(problem, van, leeways, now) else break
    stop = Stop { station: next.place, change: next.load - now.load }
    leeways[stop.station].use_up(stop.change)
    proof rules.one_more_stop(problem, van.base, stops, stop)
    stops.push(stop)
    now = next
  }

  way_back = problem.travel.between(now.place, van.base) else panic("each stop left a way back")
  Tour.of(stops, now.driving + way_back)
}

spec fn can_get_back(problem: Problem, van: Van, now: Position) -> Bool {
  problem.travel.between(now.place, van.base) is some(way_back)
    and now.clock + way_back <= van.shift
}

// The van drives on from `now`, and moves bikes that a station has leeway for.
spec fn is_next(
  next: Position,
  now: Position,
  problem: Problem,
  van: Van,
  leeways: [Leeway],
) -> Bool {
  leeways.get(next.place) is some(left)
    and next.load != now.load
    and next.load <= van.capacity
    and left.allows(next.load - now.load)
    and problem.travel.between(now.place, next.place) is some(minutes)
    and next.driving == now.driving + minutes
    and next.clock == now.clock + minutes + problem.stop_minutes
    and can_get_back(problem, van, next)
}

// Returns where the van stands after the best stop that still lets it get back in time.
fn best_next_stop(problem: Problem, van: Van, leeways: [Leeway], now: Position) -> Position? {
  proved require now.load <= van.capacity and now.driving <= now.clock

  claim if result is some(next) { is_next(next, now, problem, van, leeways) }

  var best: Position? = none, best_rate = 0.0
  for station, left in leeways {
    change = tour.best_change(left.net(), now.load, van.capacity)
    if change == 0 { continue }
    driving = problem.travel.between(now.place, station) else continue
    minutes = problem.stop_minutes + driving
    rate = F64(change.abs()) / F64(minutes + 1)  // A stop may take no time at all.
    if rate <= best_rate { continue }
    way_back = problem.travel.between(station, van.base) else continue
    if now.clock + minutes + way_back > van.shift { continue }
    best = Position {
      place: station,
      load: now.load + change,
      driving: now.driving + driving,
      clock: now.clock + minutes,
    }

    best_rate = rate
  }

  best
}
