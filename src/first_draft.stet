// Builds tours quickly, by always driving to the station with the most bikes to move per minute.
// Each van first does what it can for the stations that are outside their ranges.
import ./handling
import ./leeway { Goal, Leeway, is_taken_off }
import ./problem { Bikes, Change, Problem, Route, Stop, Van }
import ./rules { fits_van, is_safe_route, moves_bikes }
import ./tour { Tour }
import ./travel { Minutes }
import ./work_order { best_change }

// No real shift has room for this many. It keeps a problem with billions of bikes and roads that
// take no time from filling the memory.
const max_stops_per_van = 10_000

pub fn tours(problem: Problem) -> List<Tour> {
  claim tour.are_safe(result, problem)
  claim never panics

  goals = leeway.goals(problem)
  var leeways = leeway.at_start(problem), drafted = List<Tour>()
  for van in 0..problem.vans.size {
    invariant drafted.size == van and tour.leave(drafted, problem, leeways)

    drafted.push(greedy_tour(problem, van, goals, edit leeways))
  }

  drafted
}

// A van keeps the first stops of its tour, and then goes to `station` as soon as it has anything to
// do there.
pub data Detour { kept_stops: Size, station: Size }

// Drafts the rest of one van's tour afresh, from the work that the others leave.
pub fn with_detour(
  problem: Problem,
  take tours: List<Tour>,
  van: Size,
  detour: Detour,
) -> List<Tour> {
  proved require tour.are_safe(tours, problem) and van < tours.size

  claim tour.are_safe(result, problem)
  claim never panics

  before = replace(edit tours[van], Tour.idle())
  var leeways = tour.leeways_left(problem, tours)
  kept = before.stops.first_items(detour.kept_stops)
  tours[van] = greedy_tour(problem, van, leeway.goals(problem), edit leeways, kept, detour.station)
  tours
}

type Position { place: Size, load: Bikes, driving: Minutes, clock: Minutes }

fn Position.at_start(van: Van) -> Position {
  Position { place: van.base, load: van.load, driving: 0, clock: 0 }
}

// Whether the van's shift has time to drive straight there, stop, and drive back.
pub fn can_visit(problem: Problem, van: Van, station: Size) -> Bool {
  Position.at_start(van).can_visit(station, problem, van)
}

// Takes the tour's bikes off `leeways`. It begins with the `kept` stops, and then goes to
// `heading`.
fn greedy_tour(
  problem: Problem,
  van_number: Size,
  goals: [Goal],
  edit leeways: List<Leeway>,
  kept: [Stop] = [],
  take heading: Size? = none,
) -> Tour {
  proved require goals.size == leeways.size
  proved require van_number < problem.vans.size and leeways.size == problem.stations.size

  claim is_taken_off(leeways, old leeways, result.stops)
  claim is_safe_route(problem, van_number, result.stops)

  van = problem.vans[van_number]
  var stops = Route(), now = Position.at_start(van)
  var is_serving_ranges = true
  while stops.size < max_stops_per_van {
    invariant is_taken_off(leeways, old leeways, stops)
    invariant moves_bikes(problem.stations, stops) and fits_van(van, stops)
    invariant now.load == van.load + stops.sum(stop => stop.change)
    invariant rules.has_reached(problem, van.base, stops, now.place, now.driving)
    invariant now.clock
      == now.driving
        + stops.size * problem.stop_minutes
        + rules.handled(stops, problem.handling_seconds)
    invariant can_get_back(problem, van, now) and now.driving <= now.clock

    var found = next_on_detour(problem, van, goals, leeways, now, kept.get(stops.size), heading)
    if found is none and is_serving_ranges {
      found = next_for_range(problem, van, goals, leeways, now)
      is_serving_ranges = found is not none
    }

    next = (found else next_for_target(problem, van, goals, leeways, now)) else break
    stop = Stop { station: next.place, change: next.load - now.load }
    if stops.size >= kept.size and heading == stop.station { heading = none }
    leeways[stop.station].use_up(stop.change)
    proof rules.one_more_stop(problem, van.base, stops, stop)
    stops.push(stop)
    now = next
  }

  way_back = problem.travel.between(now.place, van.base) else panic("each stop left a way back")
  Tour.of(stops, now.driving + way_back)
}

spec fn can_get_back(problem: Problem, van: Van, now: Position) -> Bool {
  problem.travel.between(now.place, van.base) is some(way_back)
    and now.clock + way_back <= van.shift
}

// The van drives on from `now`, and moves bikes that a station has leeway for.
spec fn is_next(
  next: Position,
  now: Position,
  problem: Problem,
  van: Van,
  leeways: [Leeway],
) -> Bool {
  leeways.get(next.place) is some(left)
    and next.load != now.load
    and next.load <= van.capacity
    and left.allows(next.load - now.load)
    and problem.travel.between(now.place, next.place) is some(minutes)
    and next.driving == now.driving + minutes
    and next.clock
      == now.clock
        + minutes
        + problem.stop_minutes
        + rules.handling_time(next.load - now.load, problem.handling_seconds)
    and can_get_back(problem, van, next)
}

// Makes the stop that's `kept`, or if there's none, does what it can at the station `heading`.
fn next_on_detour(
  problem: Problem,
  van: Van,
  goals: [Goal],
  leeways: [Leeway],
  now: Position,
  kept: Stop?,
  heading: Size?,
) -> Position? {
  proved require now.load <= van.capacity
    and now.driving <= now.clock
    and goals.size == leeways.size

  claim if result is some(next) { is_next(next, now, problem, van, leeways) }

  station = try (kept?.station else heading)
  left = try leeways.get(station)
  change = left.limit(kept?.change else goals[station].excess(left))
  now.after(Stop { station, change }, problem, van)
}

fn next_for_target(
  problem: Problem,
  van: Van,
  goals: [Goal],
  leeways: [Leeway],
  now: Position,
) -> Position? {
  proved require now.load <= van.capacity
    and now.driving <= now.clock
    and goals.size == leeways.size

  claim if result is some(next) { is_next(next, now, problem, van, leeways) }

  best_next_stop(problem, van, leeways, now, at => goals[at].excess(leeways[at]), _ => true)
}

fn next_outside(
  problem: Problem,
  van: Van,
  goals: [Goal],
  leeways: [Leeway],
  now: Position,
) -> Position? {
  proved require now.load <= van.capacity
    and now.driving <= now.clock
    and goals.size == leeways.size

  claim if result is some(next) { is_next(next, now, problem, van, leeways) }

  best_next_stop(problem, van, leeways, now, at => goals[at].outside(leeways[at]), _ => true)
}

// Goes to a station that's outside its range, or else to one that has the bikes or the docks for
// that.
fn next_for_range(
  problem: Problem,
  van: Van,
  goals: [Goal],
  leeways: [Leeway],
  now: Position,
) -> Position? {
  proved require now.load <= van.capacity
    and now.driving <= now.clock
    and goals.size == leeways.size

  claim if result is some(next) { is_next(next, now, problem, van, leeways) }

  var wanted = List<Stop>(), short: Bikes = 0, over: Bikes = 0
  for station, left in leeways {
    change = left.limit(goals[station].outside(left))
    if change == 0 { continue }

    // Trying each supplier for each station that's out of reach would be slow.
    if now.can_visit(station, problem, van) { wanted.push(Stop { station, change }) }
    short = min(short + max(-change, 0), van.capacity)
    over = min(over + max(change, 0), van.capacity)
  }

  direct = next_outside(problem, van, goals, leeways, now)
  if direct is not none { return direct }
  supplied = try best_next_stop(
    problem,
    van,
    leeways,
    now,
    _ => if now.load == 0 { short } else { -over },
    next => {
      // It's worth going if there's time to use even one bike or dock.
      token = Stop { station: next.place, change: (next.load - now.load).sign() }
      quickest = now.after(token, problem, van) else return false
      hurried = Position { ..next, clock: quickest.clock }
      wanted.any(stop => hurried.after(stop, problem, van) is not none)
    },
  )

  var most: Change = supplied.load - now.load
  var usable = usable_part(most, problem, van, goals, leeways, supplied)

  // A shorter stop here leaves more time to use what it supplies, so the best is between those two.
  while problem.handling_seconds > 0 and (most - usable).abs() > 1 {
    invariant rules.is_between(usable, 0, most)
    invariant rules.is_between(most, 0, supplied.load - now.load)
    decreases (most - usable).abs()

    change = (usable + most) / 2
    start = try now.after(Stop { station: supplied.place, change }, problem, van)
    if usable_part(change, problem, van, goals, copy leeways, start) == change {
      usable = change
    } else {
      most = change
    }
  }

  now.after(Stop { station: supplied.place, change: usable }, problem, van)
}

// Cuts the pick or drop that led to `start` down to what the van has time to use for ranges.
fn usable_part(
  change: Change,
  problem: Problem,
  van: Van,
  goals: [Goal],
  take leeways: List<Leeway>,
  start: Position,
) -> Change {
  proved require start.load <= van.capacity
    and start.driving <= start.clock
    and goals.size == leeways.size

  claim rules.is_between(result, 0, change)

  var now = start, least = start.load, most = start.load
  for _ in 0..max_stops_per_van {
    next = next_outside(problem, van, goals, leeways, now) else break
    leeways[next.place].use_up(next.load - now.load)
    (least, most) = (min(least, next.load), max(most, next.load))
    now = next
  }

  change.clamp(start.load - most, start.load - least)
}

// Returns where the van stands after the best of the stops that `is_useful` passes. `wish` says
// what to pick up or drop at each station.
inline fn best_next_stop(
  problem: Problem,
  van: Van,
  leeways: [Leeway],
  now: Position,
  wish: fn(Size) -> Int,
  is_useful: fn(Position) -> Bool,
) -> Position? {
  proved require now.load <= van.capacity and now.driving <= now.clock

  claim if result is some(next) { is_next(next, now, problem, van, leeways) }

  var best: Position? = none, best_rate = 0.0
  for station, left in leeways {
    invariant if best is some(found) { is_next(found, now, problem, van, leeways) }

    change = best_change(left.limit(wish(station)), now.load, van.capacity)
    if change == 0 { continue }
    driving = problem.travel.between(now.place, station) else continue
    minutes = driving + problem.stop_minutes + handling.minutes(change, problem.handling_seconds)
    if rate_of(change, minutes) <= best_rate { continue }
    next = now.after(Stop { station, change }, problem, van) else continue
    rate = rate_of(next.load - now.load, next.clock - now.clock)  // The shift may cut it short.
    if rate > best_rate and is_useful(next) { (best, best_rate) = (next, rate) }
  }

  best
}

fn rate_of(change: Change, minutes: Int) -> F64 {
  F64(change.abs()) / F64(minutes + 1)  // A stop may take no time at all.
}

fn Position.can_visit(self, station: Size, problem: Problem, van: Van) -> Bool {
  problem.travel.between(@place, station) is some(driving)
    and problem.travel.between(station, van.base) is some(way_back)
    and @clock + driving + problem.stop_minutes + way_back <= van.shift
}

// Makes as much of the stop as the van can, and still get back in time. Returns none if that's
// nothing.
fn Position.after(self, stop: Stop, problem: Problem, van: Van) -> Position? {
  wish = best_change(stop.change, @load, van.capacity)
  if wish == 0 { return none }
  driving = try problem.travel.between(@place, stop.station)
  clock = @clock + driving + problem.stop_minutes
  way_back = try problem.travel.between(stop.station, van.base)
  if clock + way_back > van.shift { return none }
  change = handling.part_within(van.shift - clock - way_back, wish, problem.handling_seconds)
  if change == 0 { return none }
  Position {
    place: stop.station,
    load: @load + change,
    driving: @driving + driving,
    clock: clock + handling.minutes(change, problem.handling_seconds),
  }
}
