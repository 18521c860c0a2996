// The planner's own view of a route. It chooses only the order of the stations, and the loads
// follow from that order: at each one, the van moves as many bikes as help, unless it's sharing
// that station with another van, or a station further on is outside its range, or there isn't time.
import random { Rng }
import ./cutback { Job }
import ./handling
import ./leeway { Goal, Leeway, is_taken_off }
import ./meter { Meter }
import ./outlook { Outlook }
import ./problem { Bikes, Change, Problem, Route, Stop, Van }
import ./rules { dropped_at, fits_van, is_between, is_safe_route, moves_bikes, picked_at }
import ./travel { Minutes }

// Returns as much of a pick or a drop as the van can make.
pub fn best_change(wish: Change, load: Bikes, capacity: Bikes) -> Change {
  require load <= capacity

  // The van can take it, and it's no more than was wished for.
  claim 0 <= load + result <= capacity
  claim min(wish, 0) <= result <= max(wish, 0)

  // It stops short only because the van is full or empty.
  claim result == wish or load + result == if wish > 0 { capacity } else { 0 }

  wish.clamp(-load, capacity - load)
}

// Cuts a pick down to the bikes that the van can drop at the stations `ahead`, or a drop down to
// the room that it can fill there.
fn needed_part(
  change: Change,
  load: Bikes,
  capacity: Bikes,
  ahead: [Size],
  goals: [Goal],
  leeways: [Leeway],
) -> Change {
  proved require goals.size == leeways.size and every station in ahead { station < leeways.size }

  claim is_between(result, 0, change)

  if change == 0 { return 0 }
  var needed: Bikes = 0
  for station in reverse ahead {
    excess = goals[station].toward_target(leeways[station]).net()
    wanted = if change > 0 { -excess } else { excess }
    needed = (needed + wanted).clamp(0, capacity)
  }

  if change > 0 {
    (needed - load).clamp(0, change)
  } else {
    (capacity - load - needed).clamp(change, 0)
  }
}

// A station where a van leaves what it doesn't need, for another van or for its own next visit.
pub data Sharing {
  station: Size,
  only_at: Size? = none,  // A position in the order, if it's for just one of the van's visits.

  // Whether it borrows even for the targets ahead, in the hope that the next van will make that
  // good.
  is_relay: Bool = false,
}

// What the van has to do there for the sake of the stations `ahead`, and no more.
fn Sharing.change(
  self,
  load: Bikes,
  capacity: Bikes,
  ahead: [Size],
  goals: [Goal],
  leeways: [Leeway],
) -> Change {
  proved require goals.size == leeways.size and @station < goals.size
  proved require every later in ahead { later < goals.size }

  claim never panics
  claim leeways[@station].allows(result)

  left = leeways[@station]
  offer = if @is_relay { left } else { goals[@station].toward_target(left) }
  for_targets = needed_part(offer.bikes, load, capacity, ahead, goals, leeways)
    + needed_part(-offer.docks, load, capacity, ahead, goals, leeways)
  needs = outlook.bare_needs(ahead, goals, leeways, capacity)
  left.limit(needs.bend(for_targets, outside: 0, load, capacity))
}

// Stops that a van leaves early. Handling is rounded up, so a few odd bikes can cost a
// whole minute at one stop, and nothing at another.
pub data Haste {
  from: Size = 0,  // A position in the order.
  stops: u8 = 0,   // It has a bit for each position from there on.
  share: u8 = 0,   // How much more than a minute each of them gives up, in 256ths of its time.
}

fn Haste.is_at(self, at: Size) -> Bool {
  @stops != 0 and 0 <= at - @from < 8 and ((@stops >> (at - @from)) & 1) == 1
}

// `moved` counts each bike that's picked up and each that's dropped.
pub type Tour { pub readonly stops: Route, pub readonly moved: Size, pub readonly driving: Minutes }

// With no more stops than this, a tour's count of bikes can't overflow.
const max_stops = 1 << 24

pub fn Tour.idle() -> Tour { Tour { stops: [], moved: 0, driving: 0 } }

pub fn Tour.of(take stops: Route, driving: Minutes) -> Tour {
  require stops.size <= max_stops

  Tour { moved: stops.sum(stop => stop.change.abs()), stops, driving }
}

pub spec fn picked_by(tours: [Tour], station: Int) -> Int {
  claim result >= 0

  tours.sum(tour => picked_at(tour.stops, station))
}

pub spec fn dropped_by(tours: [Tour], station: Int) -> Int {
  claim result >= 0

  tours.sum(tour => dropped_at(tour.stops, station))
}

// The first vans can safely make these tours, and `leeways` is what they leave.
pub spec fn leave(tours: [Tour], problem: Problem, leeways: [Leeway]) -> Bool {
  leeways.size == problem.stations.size
    and every van, tour in tours { is_safe_route(problem, van, tour.stops) }
    and every at, left in leeways {
      left.bikes == rules.max_picked(problem, at) - picked_by(tours, at)
        and left.docks == rules.max_dropped(problem, at) - dropped_by(tours, at)
    }
}

pub spec fn are_safe(tours: [Tour], problem: Problem) -> Bool {
  rules.are_safe(problem, tours.map(tour => tour.stops))
}

// What these tours leave for others to do.
pub fn leeways_left(problem: Problem, tours: [Tour]) -> List<Leeway> {
  proved require are_safe(tours, problem)

  claim never panics
  claim leave(tours, problem, result)

  var leeways = leeway.at_start(problem)
  for van, planned in tours {
    invariant leeways.size == problem.stations.size
    invariant every at, left in leeways {
      left.bikes == rules.max_picked(problem, at) - picked_by(tours[..van], at)
        and left.docks == rules.max_dropped(problem, at) - dropped_by(tours[..van], at)
    }

    proof first_tours_fit(problem, tours, van + 1)
    planned.reserve(edit leeways)
  }

  leeways
}

proof fn first_tours_fit(problem: Problem, tours: [Tour], count: Int) {
  require are_safe(tours, problem), 0 <= count <= tours.size

  claim every at in 0..problem.stations.size {
    picked_by(tours[..count], at) <= rules.max_picked(problem, at)
      and dropped_by(tours[..count], at) <= rules.max_dropped(problem, at)
  }
}

// Makes this the tour that visits `order`, leaving out the stations where the van could do nothing,
// and takes its bikes off `leeways`. Returns whether it fits the shift. If it doesn't, the tour is
// good only for saying what it took. At the station `sharing`, the van does only what its later
// stops need.
pub inline fn Tour.follow(
  edit self,
  problem: Problem,
  van_number: Size,
  order: [Size],
  goals: [Goal],
  edit leeways: [Leeway],
  edit lending: Outlook?,  // It's none if no station lends.
  edit meter: Meter,
  sharing: Sharing? = none,
  haste: Haste = Haste {},
  wishes: [Change] = [],  // What to pick up or drop at each station, if that's already chosen.
) -> Bool {
  proved require goals.size == leeways.size
  proved require if lending is some(view) { view.station_count() == goals.size }
  proved require van_number < problem.vans.size and leeways.size == problem.stations.size
  proved require every station in order { station < problem.stations.size }

  claim never panics
  claim is_taken_off(leeways, old leeways, @stops)
  claim moves_bikes(problem.stations, @stops) and @stops.size <= max_stops
  claim if lending is some(view) { view.station_count() == goals.size }
  claim if result { is_safe_route(problem, van_number, @stops) }

  van = problem.vans[van_number]
  @stops.clear()
  if order.size > max_stops { return false }
  if edit lending is some(view) { view.survey(order, goals, leeways, van.capacity) }

  Van { capacity, shift, .. } = van
  var load = van.load, place = van.base, moved: Size = 0, driving = 0
  for done, station in order {
    // The leeways have lost just what the stops so far have moved.
    invariant is_taken_off(leeways, old leeways, @stops)
    invariant moves_bikes(problem.stations, @stops) and fits_van(van, @stops)
    invariant @stops.size <= done and moved <= done * (1 << 32) and 0 <= driving <= van.shift
    invariant load == van.load + @stops.sum(stop => stop.change)
    invariant rules.has_reached(problem, van.base, @stops, place, driving)

    left = leeways[station]
    wish = if wishes.get(done) is some(chosen) {
      left.limit(chosen)
    } else if sharing is some(share)
        and share.station == station
        and (share.only_at else done) == done {
      ahead = order[done + 1..]
      until_back = ahead[..ahead.find(station) else ahead.size]
      share.change(load, van.capacity, until_back, goals, leeways)
    } else if lending is some(view) {
      goal = goals[station]
      needs = view.needs_after(done)
      left.limit(needs.bend(goal.excess(left), goal.outside(left), load, van.capacity))
    } else {
      left.net()
    }

    var change = best_change(wish, load, capacity)
    if haste.is_at(done) {
      change = handling.shortened(change, haste.share, problem.handling_seconds)
    }

    if change == 0 { continue }
    driving += problem.travel.between(place, station) else return false
    if driving > shift { return false }
    place = station
    load += change
    moved += change.abs()
    leeways[station].use_up(change)
    if edit lending is some(view) {
      view.revise(done, order, goals, leeways, van.capacity, edit meter)
    }

    proof rules.one_more_stop(problem, van.base, @stops, Stop { station, change })
    @stops.push(Stop { station, change })
  }

  driving += problem.travel.between(place, van.base) else return false
  lifting = handling.total_minutes(@stops, problem.handling_seconds)
  if lifting > shift - driving - @stops.size * problem.stop_minutes { return false }
  @moved = moved
  @driving = driving
  true
}

// After `follow` has found that this tour doesn't fit the shift, makes the same stops with fewer
// bikes. Returns whether it fits now.
pub fn Tour.cut_back(
  edit self,
  problem: Problem,
  van_number: Size,
  goals: [Goal],
  edit leeways: [Leeway],
  edit rng: Rng,
  edit meter: Meter,
) -> Bool {
  proved require goals.size == leeways.size and problem.handling_seconds > 0
  proved require van_number < problem.vans.size and leeways.size == problem.stations.size
  proved require moves_bikes(problem.stations, @stops) and @stops.size <= max_stops
  proved require @can_be_released(leeways)

  claim never panics
  claim leeways.size == old leeways.size and every at, left in old leeways {
    leeways[at].bikes + picked_at(@stops, at) == left.bikes + picked_at(old @stops, at)
      and leeways[at].docks + dropped_at(@stops, at) == left.docks + dropped_at(old @stops, at)
  }

  claim moves_bikes(problem.stations, @stops)
  claim if result { is_safe_route(problem, van_number, @stops) }

  van = problem.vans[van_number]
  seconds = problem.handling_seconds
  time = @time_for_handling(problem, van) else return false
  overtime = handling.total_minutes(@stops, seconds) - time
  if overtime <= 0 or time / @stops.size < handling.minutes(1, seconds) { return false }

  var jobs = List<Job>()
  for at, stop in reverse @stops {
    invariant is_taken_off(old leeways, leeways, @stops[at..]) and jobs.size == @stops.size - at

    leeways[stop.station].give_back(stop.change)
    jobs.push(Job(stop.change, goals[stop.station], leeways[stop.station]))
  }

  jobs.reverse()
  meter.add(2 * jobs.size)  // For listing the jobs, and for following them afterward.
  cutback.save(edit jobs, overtime, van, seconds, edit rng, edit meter)
  order = @stops.map(stop => stop.station)
  wishes = jobs.map(job => job.change)
  var no_lending: Outlook? = none
  @follow(
    problem,
    van_number,
    order,
    goals,
    edit leeways,
    edit no_lending,
    edit meter,
    wishes: wishes,
  )
}

// What the driving and the stops themselves leave of the shift.
fn Tour.time_for_handling(self, problem: Problem, van: Van) -> Minutes? {
  var time = van.shift, place = van.base
  for stop in @stops {
    driving = try problem.travel.between(place, stop.station)
    time = try Minutes.of(time - driving - problem.stop_minutes)
    place = stop.station
  }

  Minutes.of(time - try problem.travel.between(place, van.base))
}

spec fn Tour.can_be_released(self, leeways: [Leeway]) -> Bool {
  every at, left in leeways {
    left.bikes + picked_at(@stops, at) <= 4_294_967_295
      and left.docks + dropped_at(@stops, at) <= 4_294_967_295
  }
}

// Leaves this tour's work for other tours to do.
pub fn Tour.release(self, edit leeways: [Leeway]) {
  proved require every stop in @stops { stop.station < leeways.size }
  proved require @can_be_released(leeways)

  claim never panics
  claim is_taken_off(old leeways, leeways, @stops)

  for done, stop in @stops {
    invariant is_taken_off(old leeways, leeways, @stops[..done])

    leeways[stop.station].give_back(stop.change)
  }
}

// Takes this tour's work away from the others.
pub fn Tour.reserve(self, edit leeways: [Leeway]) {
  proved require every stop in @stops { stop.station < leeways.size }
  proved require every at, left in leeways {
    picked_at(@stops, at) <= left.bikes and dropped_at(@stops, at) <= left.docks
  }

  claim never panics
  claim is_taken_off(leeways, old leeways, @stops)

  for done, stop in @stops {
    invariant is_taken_off(leeways, old leeways, @stops[..done])

    leeways[stop.station].use_up(stop.change)
  }
}
