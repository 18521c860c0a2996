// Builds tours quickly, by always driving to the station with the most bikes to move per minute.
// Each van first does what it can for the stations that are outside their ranges.
import ./handling
import ./leeway { Goal, Leeway, is_taken_off }
import ./problem { Bikes, Change, Problem, Route, Stop, Van }
import ./rules { fits_van, is_safe_route, moves_bikes }
import ./tour { Tour }
import ./travel { Minutes }
import ./work_order { best_change }

// No real shift has room for this many. It keeps a problem with billions of bikes and roads that
// take no time from filling the memory.
const max_stops_per_van = 10_000

pub fn tours(problem: Problem) -> List<Tour> {
  claim tour.are_safe(result, problem)
  claim never panics

  goals = leeway.goals(problem)
  var leeways = leeway.at_start(problem), drafted = List<Tour>()
  for van in 0..problem.vans.size {
    invariant drafted.size == van and tour.leave(drafted, problem, leeways)

    drafted.push(greedy_tour(problem, van, goals, edit leeways))
  }

  drafted
}

// A van makes the `kept` stops first, and then goes to `station` as soon as it has anything to do
// there.
pub data Detour { kept: Route, station: Size }

// Drafts the rest of one van's tour afresh, from the work that the others leave.
pub fn with_detour(
  problem: Problem,
  take tours: List<Tour>,
  van: Size,
  take detour: Detour,
) -> List<Tour> {
  proved require tour.are_safe(tours, problem) and van < tours.size

  claim tour.are_safe(result, problem)
  claim never panics

  tours[van] = Tour.idle()
  var leeways = tour.leeways_left(problem, tours)
  tours[van] = greedy_tour(problem, van, leeway.goals(problem), edit leeways, detour)
  tours
}

type Position { place: Size, load: Bikes, driving: Minutes, clock: Minutes }

fn Position.at_start(van: Van) -> Position {
  Position { place: van.base, load: van.load, driving: 0, clock: 0 }
}

// Whether the van's shift has time to drive straight there, stop, and drive back.
pub fn can_visit(problem: Problem, van: Van, station: Size) -> Bool {
  Position.at_start(van).can_visit(station, problem, van)
}

// Takes the tour's bikes off `leeways`. Any detour comes first, then the ranges, then the targets.
fn greedy_tour(
  problem: Problem,
  van_number: Size,
  goals: [Goal],
  edit leeways: List<Leeway>,
  take detour: Detour? = none,
) -> Tour {
  proved require goals.size == leeways.size
  proved require van_number < problem.vans.size and leeways.size == problem.stations.size

  claim is_taken_off(leeways, old leeways, result.stops)
  claim is_safe_route(problem, van_number, result.stops)

  van = problem.vans[van_number]
  var stops = Route(), now = Position.at_start(van)
  var is_serving_ranges = true
  while stops.size < max_stops_per_van {
    invariant is_taken_off(leeways, old leeways, stops)
    invariant moves_bikes(problem.stations, stops) and fits_van(van, stops)
    invariant now.load == van.load + stops.sum(stop => stop.change)
    invariant rules.has_reached(problem, van.base, stops, now.place, now.driving)
    invariant now.clock
      == now.driving
        + stops.size * problem.stop_minutes
        + rules.handled(stops, problem.handling_seconds)
    invariant can_get_back(problem, van, now) and now.driving <= now.clock

    here = Crossroads { problem, van, goals, leeways, now }
    var found = if detour is some(way) { here.next_on_detour(way, stops.size) } else { none }
    if found is none and is_serving_ranges {
      found = here.next_outside_range() else here.next_supplier()
      is_serving_ranges = found is not none
    }

    next = (found else here.next_off_target()) else break
    stop = Stop { station: next.place, change: next.load - now.load }
    if detour is some(way) and stops.size >= way.kept.size and way.station == stop.station {
      detour = none
    }

    leeways[stop.station].use_up(stop.change)
    proof rules.one_more_stop(problem, van.base, stops, stop)
    stops.push(stop)
    now = next
  }

  way_back = problem.travel.between(now.place, van.base) else panic("each stop left a way back")
  Tour.of(stops, now.driving + way_back)
}

spec fn can_get_back(problem: Problem, van: Van, now: Position) -> Bool {
  problem.travel.between(now.place, van.base) is some(way_back)
    and now.clock + way_back <= van.shift
}

// A van that has come as far as `now`, and all that it needs to choose its next stop. Each `next_`
// method makes one kind of choice, and returns where the van stands after that stop.
type Crossroads {
  problem: read Problem,
  van: read Van,
  goals: [Goal],
  leeways: [Leeway],
  now: Position,
}
  claim @now.load <= @van.capacity and @now.driving <= @now.clock and @goals.size == @leeways.size

// The van drives on to `next`, and moves bikes that the station there has leeway for.
spec fn Crossroads.leads_to(self, next: Position) -> Bool {
  change = next.load - @now.load
  @leeways.get(next.place) is some(left)
    and change != 0
    and next.load <= @van.capacity
    and left.allows(change)
    and @problem.travel.between(@now.place, next.place) is some(minutes)
    and next.driving == @now.driving + minutes
    and next.clock
      == @now.clock
        + minutes
        + @problem.stop_minutes
        + rules.handling_time(change, @problem.handling_seconds)
    and can_get_back(@problem, @van, next)
}

// Makes as much of the stop as the station's leeway, the van and its shift allow.
fn Crossroads.after(self, station: Size, wish: Int) -> Position? {
  claim if result is some(next) { @leads_to(next) }

  left = try @leeways.get(station)
  @now.after(Stop { station, change: left.limit(wish) }, @problem, @van)
}

// The stop that the detour keeps after `stops_made` others, or else the detour's own station.
fn Crossroads.next_on_detour(self, detour: Detour, stops_made: Size) -> Position? {
  if detour.kept.get(stops_made) is some(kept) { return @after(kept.station, kept.change) }
  left = try @leeways.get(detour.station)
  @after(detour.station, @goals[detour.station].excess(left))
}

// A station that's off its target.
fn Crossroads.next_off_target(self) -> Position? {
  @best_stop(at => @goals[at].excess(@leeways[at]), _ => true)
}

// A station that's outside its range, and that the van can help with the load that it has.
fn Crossroads.next_outside_range(self) -> Position? {
  @best_stop(at => @goals[at].outside(@leeways[at]), _ => true)
}

// A station that has bikes for those below their ranges, or docks to make room for those above. It
// supplies only what the van then has time to use.
fn Crossroads.next_supplier(self) -> Position? {
  demand = @demand()
  supply = if @now.load == 0 { demand.short } else { -demand.over }
  supplied = try @best_stop(_ => supply, next => @leaves_time_for_any(next, demand.in_reach))
  @after(supplied.place, try @usable_supply(supplied))
}

// What the stations that are outside their ranges need.
data Demand {
  short: Bikes = 0,           // The bikes that they lack, up to a vanload.
  over: Bikes = 0,            // The bikes that they have too many, likewise.
  in_reach: List<Stop> = [],  // A stop for each one that the van has time to get to.
}

fn Crossroads.demand(self) -> Demand {
  var demand = Demand {}
  for station, left in @leeways {
    change = left.limit(@goals[station].outside(left))
    if change == 0 { continue }
    demand.short = min(demand.short + max(-change, 0), @van.capacity)
    demand.over = min(demand.over + max(change, 0), @van.capacity)

    // Trying each supplier for each station that's out of reach would be slow.
    if @now.can_visit(station, @problem, @van) { demand.in_reach.push(Stop { station, change }) }
  }

  demand
}

// A supplier is worth going to if there's time to use even one of its bikes or docks.
fn Crossroads.leaves_time_for_any(self, supplied: Position, wanted: [Stop]) -> Bool {
  token = Stop { station: supplied.place, change: (supplied.load - @now.load).sign() }
  quickest = @now.after(token, @problem, @van) else return false
  hurried = Position { ..supplied, clock: quickest.clock }
  wanted.any(stop => hurried.after(stop, @problem, @van) is not none)
}

// The most of the pick or drop that leads to `supplied` that the van has time to use for ranges. A
// shorter stop leaves more time to use what it supplies, so with handling this takes a bisection.
fn Crossroads.usable_supply(self, supplied: Position) -> Change? {
  proved require @leads_to(supplied)

  var most: Change = supplied.load - @now.load
  var usable = @part_used(supplied)
  while @problem.handling_seconds > 0 and (most - usable).abs() > 1 {
    // The answer lies between these two, which are both picks or both drops.
    invariant rules.is_between(usable, 0, most)
    decreases (most - usable).abs()

    change = (usable + most) / 2
    if @part_used(try @after(supplied.place, change)) == change {
      usable = change
    } else {
      most = change
    }
  }

  usable
}

// Goes on from `supplied` to stations that are outside their ranges, and returns how much of the
// pick or drop that led there they use.
fn Crossroads.part_used(self, supplied: Position) -> Change {
  proved require @leads_to(supplied)

  claim rules.is_between(result, 0, supplied.load - @now.load)

  var leeways = copy @leeways, now = supplied, least = supplied.load, most = supplied.load
  for _ in 0..max_stops_per_van {
    next = Crossroads { ..self, leeways, now }.next_outside_range() else break
    leeways[next.place].use_up(next.load - now.load)
    (least, most) = (min(least, next.load), max(most, next.load))
    now = next
  }

  (supplied.load - @now.load).clamp(supplied.load - most, supplied.load - least)
}

// Of the stops that `is_useful` passes, makes the one that moves the most bikes per minute. `wish`
// says what to pick up or drop at each station.
inline fn Crossroads.best_stop(
  self,
  wish: fn(Size) -> Int,
  is_useful: fn(Position) -> Bool,
) -> Position? {
  claim if result is some(next) { @leads_to(next) }

  Crossroads { problem, van, leeways, now, .. } = self
  var best: Position? = none, best_rate = 0.0
  for station, left in leeways {
    invariant if best is some(found) { @leads_to(found) }

    change = best_change(left.limit(wish(station)), now.load, van.capacity)
    if change == 0 { continue }
    driving = problem.travel.between(now.place, station) else continue
    minutes = driving + problem.stop_minutes + handling.minutes(change, problem.handling_seconds)
    if rate_of(change, minutes) <= best_rate { continue }
    next = @after(station, change) else continue
    rate = rate_of(next.load - now.load, next.clock - now.clock)  // The shift may cut it short.
    if rate > best_rate and is_useful(next) { (best, best_rate) = (next, rate) }
  }

  best
}

fn rate_of(change: Change, minutes: Int) -> F64 {
  F64(change.abs()) / F64(minutes + 1)  // A stop may take no time at all.
}

fn Position.can_visit(self, station: Size, problem: Problem, van: Van) -> Bool {
  problem.travel.between(@place, station) is some(driving)
    and problem.travel.between(station, van.base) is some(way_back)
    and @clock + driving + problem.stop_minutes + way_back <= van.shift
}

// Makes as much of the stop as the van can, and still get back in time. Returns none if that's
// nothing.
fn Position.after(self, stop: Stop, problem: Problem, van: Van) -> Position? {
  wish = best_change(stop.change, @load, van.capacity)
  if wish == 0 { return none }
  driving = try problem.travel.between(@place, stop.station)
  clock = @clock + driving + problem.stop_minutes
  way_back = try problem.travel.between(stop.station, van.base)
  if clock + way_back > van.shift { return none }
  change = handling.part_within(van.shift - clock - way_back, wish, problem.handling_seconds)
  if change == 0 { return none }
  Position {
    place: stop.station,
    load: @load + change,
    driving: @driving + driving,
    clock: clock + handling.minutes(change, problem.handling_seconds),
  }
}
