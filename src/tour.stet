// The search's own view of a route, and how a van makes one by following an order. The count at
// each stop depends on the order, on what the other tours leave, and on the time in the shift.
import random { Rng }
import ./budget { Meter }
import ./cutback { Job }
import ./handling
import ./leeway { Goal, Leeway, is_taken_off }
import ./outlook { Outlook }
import ./problem { Bikes, Change, Problem, Route, Stop, Van }
import ./rules { dropped_at, fits_van, is_safe_route, moves_bikes, picked_at }
import ./travel { Minutes }
import ./work_order { Order, best_change }

// `moved` counts each bike that's picked up and each that's dropped.
pub type Tour { pub readonly stops: Route, pub readonly moved: Size, pub readonly driving: Minutes }

// With no more stops than this, a tour's count of bikes can't overflow.
const max_stops = 1 << 24

pub fn Tour.idle() -> Tour { Tour { stops: [], moved: 0, driving: 0 } }

pub fn Tour.of(take stops: Route, driving: Minutes) -> Tour {
  require stops.size <= max_stops

  Tour { moved: stops.sum(stop => stop.change.abs()), stops, driving }
}

// No memory could hold as many as the limit, which is only there to keep sums of work in range.
pub fn count_stops(tours: [Tour]) -> Size {
  Int(min(tours.sum(tour => i128(tour.stops.size)), 1 << 56))
}

pub spec fn picked_by(tours: [Tour], station: Int) -> Int {
  claim result >= 0

  tours.sum(tour => picked_at(tour.stops, station))
}

pub spec fn dropped_by(tours: [Tour], station: Int) -> Int {
  claim result >= 0

  tours.sum(tour => dropped_at(tour.stops, station))
}

// The first vans can safely make these tours, and `leeways` is what they leave.
pub spec fn leave(tours: [Tour], problem: Problem, leeways: [Leeway]) -> Bool {
  leeways.size == problem.stations.size
    and every van, tour in tours { is_safe_route(problem, van, tour.stops) }
    and every at, left in leeways {
      left.bikes == rules.max_picked(problem, at) - picked_by(tours, at)
        and left.docks == rules.max_dropped(problem, at) - dropped_by(tours, at)
    }
}

pub spec fn are_safe(tours: [Tour], problem: Problem) -> Bool {
  rules.are_safe(problem, tours.map(tour => tour.stops))
}

// What these tours leave for others to do.
pub fn leeways_left(problem: Problem, tours: [Tour]) -> List<Leeway> {
  proved require are_safe(tours, problem)

  claim never panics
  claim leave(tours, problem, result)

  var leeways = leeway.at_start(problem)
  for van, planned in tours {
    invariant leeways.size == problem.stations.size
    invariant every at, left in leeways {
      left.bikes == rules.max_picked(problem, at) - picked_by(tours[..van], at)
        and left.docks == rules.max_dropped(problem, at) - dropped_by(tours[..van], at)
    }

    proof first_tours_fit(problem, tours, van + 1)
    planned.reserve(edit leeways)
  }

  leeways
}

proof fn first_tours_fit(problem: Problem, tours: [Tour], count: Int) {
  require are_safe(tours, problem), 0 <= count <= tours.size

  claim every at in 0..problem.stations.size {
    picked_by(tours[..count], at) <= rules.max_picked(problem, at)
      and dropped_by(tours[..count], at) <= rules.max_dropped(problem, at)
  }
}

// Makes this the tour that carries out `order`, and takes its bikes off `leeways`. Returns whether
// it fits the shift. If it doesn't, the tour is good only for saying what it took.
//
// The usual count at a stop is all that brings the station nearer its target. When stations lend,
// that's bent to serve the station's own range first, and then the ranges further on.
pub inline fn Tour.follow(
  edit self,
  problem: Problem,
  order: Order,
  goals: [Goal],
  edit leeways: [Leeway],
  edit lending: Outlook?,  // It's none if no station lends.
  edit meter: Meter,
) -> Bool {
  proved require goals.size == leeways.size
  proved require if lending is some(view) { view.station_count() == goals.size }
  proved require order.van < problem.vans.size and leeways.size == problem.stations.size
  proved require every station in order.stations { station < problem.stations.size }

  claim never panics
  claim is_taken_off(leeways, old leeways, @stops)
  claim moves_bikes(problem.stations, @stops) and @stops.size <= max_stops
  claim if lending is some(view) { view.station_count() == goals.size }
  claim if result { is_safe_route(problem, order.van, @stops) }

  van = problem.vans[order.van]
  stations = order.stations
  var now = @set_out(van)
  if stations.size > max_stops { return false }

  // This is the commonest case, so it has a loop with no tests for the others.
  if lending is none and order.counts is :usual {
    for at, station in stations {
      invariant is_taken_off(leeways, old leeways, @stops)
      invariant @has_come_to(now, problem, van)
      invariant @stops.size <= at and now.moved <= at * (1 << 32)

      wish = leeways[station].net()
      if @call_at(station, wish, edit now, problem, van, edit leeways) is :out_of_reach {
        return false
      }
    }

    return @come_home(now, problem, van)
  }

  // Given counts have no use for the outlook, but they pay for it like any others. Sparing them
  // that would change the plan that a seed gives.
  if edit lending is some(view) { view.survey(stations, goals, leeways, van.capacity) }
  for at, station in stations {
    invariant is_taken_off(leeways, old leeways, @stops)
    invariant @has_come_to(now, problem, van)
    invariant @stops.size <= at and now.moved <= at * (1 << 32)

    (goal, left) = (goals[station], leeways[station])
    usual = if lending is some(view) {
      view.needs_after(at).bend(goal.excess(left), goal.outside(left), now.load, now.capacity)
    } else {
      left.net()
    }

    wish = left.limit(order.wish_at(at, usual, now.load, problem, goals, leeways))
    match @call_at(station, wish, edit now, problem, van, edit leeways) {
      :stopped => if edit lending is some(view) {
        view.revise(at, stations, goals, leeways, van.capacity, edit meter)
      }
      :nothing_to_do => {}
      :out_of_reach => return false
    }
  }

  @come_home(now, problem, van)
}

// How far a van has got with its tour. It has the van's limits too, which keeps them in registers.
type Progress {
  capacity: Bikes,
  shift: Minutes,
  place: Size,
  load: Bikes,
  driving: Minutes = 0,
  moved: Size = 0,
} where load <= capacity

// The tour's stops so far bring the van to `now`.
spec fn Tour.has_come_to(self, now: Progress, problem: Problem, van: Van) -> Bool {
  now.capacity == van.capacity
    and now.shift == van.shift
    and moves_bikes(problem.stations, @stops)
    and fits_van(van, @stops)
    and now.load == van.load + @stops.sum(stop => stop.change)
    and rules.has_reached(problem, van.base, @stops, now.place, now.driving)
}

// Empties the tour, which is then made by `call_at` for each station, and `come_home`.
fn Tour.set_out(edit self, van: Van) -> Progress {
  @stops.clear()
  Progress { capacity: van.capacity, shift: van.shift, place: van.base, load: van.load }
}

type Call = stopped | nothing_to_do | out_of_reach

// Makes as much of the pick or drop as the van can, and takes it off `leeways`, which must allow
// it.
inline fn Tour.call_at(
  edit self,
  station: Size,
  wish: Change,
  edit now: Progress,
  problem: Problem,
  van: Van,
  edit leeways: [Leeway],
) -> Call {
  proved require @has_come_to(now, problem, van) and station < problem.stations.size

  claim @has_come_to(now, problem, van)

  change = best_change(wish, now.load, now.capacity)
  if change == 0 { return :nothing_to_do }
  driving = now.driving + (problem.travel.between(now.place, station) else return :out_of_reach)
  if driving > now.shift { return :out_of_reach }
  now.place = station
  now.load += change
  now.driving = driving
  now.moved += change.abs()
  leeways[station].use_up(change)
  proof rules.one_more_stop(problem, van.base, @stops, Stop { station, change })
  @stops.push(Stop { station, change })
  :stopped
}

// Returns whether the van is back at its base within its shift.
inline fn Tour.come_home(edit self, now: Progress, problem: Problem, van: Van) -> Bool {
  driving = now.driving + (problem.travel.between(now.place, van.base) else return false)
  lifting = handling.total_minutes(@stops, problem.handling_seconds)
  if lifting > van.shift - driving - @stops.size * problem.stop_minutes { return false }
  @moved = now.moved
  @driving = driving
  true
}

// After `follow` has found that this tour doesn't fit the shift, makes the same stops with fewer
// bikes. Returns whether it fits now.
pub fn Tour.cut_back(
  edit self,
  problem: Problem,
  van_number: Size,
  goals: [Goal],
  edit leeways: [Leeway],
  edit rng: Rng,
  edit meter: Meter,
) -> Bool {
  proved require goals.size == leeways.size and problem.handling_seconds > 0
  proved require van_number < problem.vans.size and leeways.size == problem.stations.size
  proved require moves_bikes(problem.stations, @stops) and @stops.size <= max_stops
  proved require @can_be_released(leeways)

  claim never panics
  claim leeways.size == old leeways.size and every at, left in old leeways {
    leeways[at].bikes + picked_at(@stops, at) == left.bikes + picked_at(old @stops, at)
      and leeways[at].docks + dropped_at(@stops, at) == left.docks + dropped_at(old @stops, at)
  }

  claim moves_bikes(problem.stations, @stops)
  claim if result { is_safe_route(problem, van_number, @stops) }

  van = problem.vans[van_number]
  seconds = problem.handling_seconds
  time = @time_for_handling(problem, van) else return false
  overtime = handling.total_minutes(@stops, seconds) - time
  if overtime <= 0 or time / @stops.size < handling.minutes(1, seconds) { return false }

  var jobs = List<Job>()
  for at, stop in reverse @stops {
    invariant is_taken_off(old leeways, leeways, @stops[at..]) and jobs.size == @stops.size - at
    invariant every job in jobs { job.station < leeways.size }

    leeways[stop.station].give_back(stop.change)
    jobs.push(Job(stop, goals[stop.station], leeways[stop.station]))
  }

  jobs.reverse()
  meter.count_cut_back(jobs.size)
  cutback.save(edit jobs, overtime, van, seconds, edit rng, edit meter)

  spec released = leeways
  var now = @set_out(van)
  for at, job in jobs {
    invariant is_taken_off(leeways, released, @stops)
    invariant @has_come_to(now, problem, van)
    invariant @stops.size <= at and now.moved <= at * (1 << 32)

    wish = leeways[job.station].limit(job.change)
    if @call_at(job.station, wish, edit now, problem, van, edit leeways) is :out_of_reach {
      return false
    }
  }

  @come_home(now, problem, van)
}

// What the driving and the stops themselves leave of the shift.
fn Tour.time_for_handling(self, problem: Problem, van: Van) -> Minutes? {
  var time = van.shift, place = van.base
  for stop in @stops {
    driving = try problem.travel.between(place, stop.station)
    time = try Minutes.of(time - driving - problem.stop_minutes)
    place = stop.station
  }

  Minutes.of(time - try problem.travel.between(place, van.base))
}

spec fn Tour.can_be_released(self, leeways: [Leeway]) -> Bool {
  every at, left in leeways {
    left.bikes + picked_at(@stops, at) <= 4_294_967_295
      and left.docks + dropped_at(@stops, at) <= 4_294_967_295
  }
}

// Leaves this tour's work for other tours to do.
pub fn Tour.release(self, edit leeways: [Leeway]) {
  proved require every stop in @stops { stop.station < leeways.size }
  proved require @can_be_released(leeways)

  claim never panics
  claim is_taken_off(old leeways, leeways, @stops)

  for done, stop in @stops {
    invariant is_taken_off(old leeways, leeways, @stops[..done])

    leeways[stop.station].give_back(stop.change)
  }
}

// Takes this tour's work away from the others.
pub fn Tour.reserve(self, edit leeways: [Leeway]) {
  proved require every stop in @stops { stop.station < leeways.size }
  proved require every at, left in leeways {
    picked_at(@stops, at) <= left.bikes and dropped_at(@stops, at) <= left.docks
  }

  claim never panics
  claim is_taken_off(leeways, old leeways, @stops)

  for done, stop in @stops {
    invariant is_taken_off(leeways, old leeways, @stops[..done])

    leeways[stop.station].use_up(stop.change)
  }
}
