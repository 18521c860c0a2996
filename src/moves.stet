// Suggests small random changes to the order of the vans' stations, or to the time that they spend
// at them. Nothing here has to be drivable or useful, since the search tries each suggestion before
// it keeps it.
import parallel
import random { Rng }
import ./handling
import ./leeway
import ./problem { Change, Problem, Seconds, Stop }
import ./tour { Tour }
import ./work_order { Haste, Order, Sharing }

const neighbors_per_place = 40

// Says which stations are worth trying next to a place.
pub type Neighbors {
  is_lending: Bool,
  with_leeway: List<Size>,
  nearest: List<List<Size>>,  // For each station and base, with the nearest first.
}

pub spec fn are_stations(places: [Size], problem: Problem) -> Bool {
  every place in places { place < problem.stations.size }
}

pub spec fn Neighbors.is_for(self, problem: Problem) -> Bool {
  @with_leeway.size > 0
    and are_stations(@with_leeway, problem)
    and @nearest.size >= problem.stations.size
    and every van in problem.vans { van.base < @nearest.size }
    and every close in @nearest { are_stations(close, problem) }
}

// Returns none if there's no station where a van may do anything.
pub fn Neighbors.of(problem: Problem) -> Neighbors? {
  claim if result is some(neighbors) { neighbors.is_for(problem) }

  var with_leeway = List<Size>()
  for at, left in leeway.at_start(problem) {
    if left.bikes > 0 or left.docks > 0 { with_leeway.push(at) }
  }

  if with_leeway.is_empty() { return none }
  places = max(problem.stations.size, problem.vans.map(van => van.base + 1).max() else 0)
  nearest = parallel.filled_by(places, place => nearest_to(problem, place, with_leeway))
  Neighbors { is_lending: leeway.is_lending(problem), with_leeway, nearest }
}

fn nearest_to(problem: Problem, place: Size, stations: [Size]) -> List<Size> {
  claim every station in result { stations.has(station) }

  var reachable = stations.filter_map(station => {
    if station == place { return none }
    (try problem.travel.between(place, station), station)
  })

  reachable.sort_by_int(((minutes, _)) => minutes)
  reachable.first_items(neighbors_per_place).map(((_, station)) => station)
}

// Usually picks a close station, but may pick any, so that none is out of the search's reach.
fn Neighbors.pick(self, place: Size, edit rng: Rng) -> Size {
  close = @nearest[place]
  if close.is_empty() or rng.below(10) == 0 { return @with_leeway[rng.below(@with_leeway.size)] }
  close[rng.below(1 + rng.below(close.size))]
}

// New orders for one van, or for two different ones. The first gets first pick of the bikes.
// One Move is used over and over, so that the search doesn't allocate.
pub type Move { orders: [Order; 2] = [Order {}, Order {}], count: Size = 0 }

pub fn Move.new() -> Move { Move {} }

pub fn Move.changes(self) -> [Order] { @orders[..@count] }

pub fn Move.station_count(self) -> Size {
  @orders[0].stations.size + if @count == 2 { @orders[1].stations.size } else { 0 }
}

pub spec fn Move.is_for(self, problem: Problem) -> Bool {
  1 <= @count <= 2
    and every order in @orders[..@count] {
      order.van < problem.vans.size and are_stations(order.stations, problem)
    }
    and (@count == 1 or @orders[0].van != @orders[1].van)
}

// A position in a van's tour, just before the stop with this index.
data Gap { van: Size, index: Size }

spec fn Gap.is_in(self, tours: [Tour]) -> Bool {
  tours.get(@van) is some(t) and @index <= t.stops.size
}

spec fn Gap.is_at_stop(self, tours: [Tour]) -> Bool {
  tours.get(@van) is some(t) and @index < t.stops.size
}

pub spec fn are_tours_of(tours: [Tour], problem: Problem) -> Bool {
  tours.size == problem.vans.size and every t in tours {
    every stop in t.stops { stop.station < problem.stations.size }
  }
}

pub spec fn are_hints_for(last_visitor: [Size], problem: Problem) -> Bool {
  last_visitor.size == problem.stations.size
    and every van in last_visitor { van < problem.vans.size }
}

// `last_visitor` has a van that has been to each station. It's only a hint, and may be out of date.
pub fn Move.choose(
  edit self,
  problem: Problem,
  neighbors: Neighbors,
  tours: [Tour],
  van: Size,
  last_visitor: [Size],
  edit rng: Rng,
) {
  proved require are_tours_of(tours, problem) and van < tours.size
  proved require neighbors.is_for(problem) and are_hints_for(last_visitor, problem)

  claim @is_for(problem)
  claim never panics

  @count = 0
  stops = tours[van].stops
  if problem.handling_seconds > 0 and not stops.is_empty() and rng.below(10) == 0 {
    @repeat(tours, van)
    @orders[0].counts = :given(shifted_counts(stops, problem.handling_seconds, edit rng))
    return
  }

  gap = Gap { van, index: rng.below(stops.size + 1) }
  place = if gap.index == 0 { problem.vans[van].base } else { stops[gap.index - 1].station }

  // A place isn't its own neighbor, but a van that's based at a station may well begin there.
  begins_at_base = gap.index == 0 and place < problem.stations.size and rng.below(4) == 0
  station = if begins_at_base { place } else { neighbors.pick(place, edit rng) }
  visit = find_stop(tours, last_visitor[station], station, edit rng)

  kind = rng.below(10)
  if kind == 0 {
    @replace_run(stops, gap, run_length(stops.size - gap.index, edit rng), [])
  } else if kind >= 3 and visit is some(other) {
    @bring_together(tours, gap, other, edit rng)
  } else {
    added = [station, neighbors.pick(station, edit rng)]
    removed = if rng.below(2) == 0 { 0 } else { run_length(stops.size - gap.index, edit rng) }
    @replace_run(stops, gap, removed, added[..1 + rng.below(2)])

    if neighbors.is_lending and rng.below(3) == 0 {
      // Other vans' stops stand, so that this one can refill a station that lent to them.
      if rng.below(4) == 0 { @send_another_van(tours, station, edit rng) }
    } else if visit is some(other) and other.van != van {
      // If another van serves that station, it makes do with what this one leaves.
      @replace_run(tours[other.van].stops, other, 0, [])
    }
  }

  @adjust_counts(problem, neighbors.is_lending, station, edit rng)
}

// May have the first van share a station, and either van hurry some of its stops.
fn Move.adjust_counts(edit self, problem: Problem, is_lending: Bool, station: Size, edit rng: Rng) {
  if @choose_sharing(is_lending, station, edit rng) is some(sharing) {
    @orders[0].counts = :adjusted(sharing, none)
  }

  if problem.handling_seconds > 0 { @hurry_some_stops(edit rng) }
}

// Keeps the counts of a van's present `stops`, apart from a few that get more time or less. Those
// then move all the bikes that their minutes have room for.
fn shifted_counts(stops: [Stop], seconds: Seconds, edit rng: Rng) -> List<Change> {
  proved require stops.size > 0

  var counts = stops.map(stop => stop.change)
  minutes = if rng.below(2) == 0 { 1 } else { rng.between(1, 6) }
  var at = rng.below(stops.size)
  for _ in 0..rng.between(1, 4) {
    change = stops[at].change
    counts[at] = if rng.below(4) == 0 {
      Change.of(change + 2 * rng.below(2) - 1) else change
    } else {
      handling.refitted(change, i8(minutes * rng.between(-1, 1)), seconds)
    }

    at = (at + 1 + rng.below(1 + rng.below(stops.size))) % stops.size  // Usually one soon after.
  }

  counts
}

// On a short tour, a new order may be better only once its minutes are shared out another way. Done
// often on a long one, this lengthens the driving in towns that have time to spare.
fn Move.hurry_some_stops(edit self, edit rng: Rng) {
  for edit order in @orders[..@count] {
    if order.stations.is_empty() or rng.below(min(order.stations.size, 10)) > 0 { continue }
    haste = Haste {
      from: rng.below(order.stations.size),
      stops: u8.wrap(rng.next()) | 1,  // The first, and half of the rest.
      share: if rng.below(3) == 0 { 0 } else { u8.wrap(rng.next()) },
    }

    sharing = if order.counts is :adjusted(chosen, _) { chosen } else { none }
    order.counts = :adjusted(sharing, haste)
  }
}

// The other van may refill the station, if it lends to the first.
fn Move.send_another_van(edit self, tours: [Tour], station: Size, edit rng: Rng) {
  van = rng.below(tours.size)
  if van == @orders[0].van { return }
  stops = tours[van].stops
  @replace_run(stops, Gap { van, index: rng.below(stops.size + 1) }, 0, [station])
}

// Suggests a van's present order, so that its loads are worked out afresh.
pub fn Move.repeat(edit self, tours: [Tour], van: Size) {
  proved require van < tours.size

  claim every problem: Problem {
    if are_tours_of(tours, problem) { @is_for(problem) }
  }

  claim never panics

  @count = 0
  @replace_run(tours[van].stops, Gap { van, index: 0 }, 0, [])
}

// May choose a station for the first van to share. If two vans compete for a lender, it's most
// likely the `station` that the move is about.
fn Move.choose_sharing(self, is_lending: Bool, station: Size, edit rng: Rng) -> Sharing? {
  if @count == 1 {
    if is_lending and rng.below(4) == 0 { @share_a_visit(edit rng) } else { none }
  } else if is_lending and @orders[1].stations.has(station) and rng.below(3) > 0 {
    Sharing { station, is_relay: rng.below(3) == 0 }
  } else if rng.below(2) == 0 {
    @share_a_station(edit rng)
  } else {
    none
  }
}

// Without this, the first van could take all of a station's bikes and leave the second with none
// to deliver.
fn Move.share_a_station(self, edit rng: Rng) -> Sharing? {
  station = try rng.choice(@orders[0].stations)
  if @orders[1].stations.has(station) { Sharing { station } } else { none }
}

// Without this, a van would always borrow all that it needs from the first lender on its way.
fn Move.share_a_visit(self, edit rng: Rng) -> Sharing? {
  stations = @orders[0].stations
  if stations.is_empty() { return none }
  at = rng.below(stations.size)
  Sharing { station: stations[at], only_at: at }
}

// Finds one of the van's stops at this station, if it has any.
fn find_stop(tours: [Tour], van: Size, station: Size, edit rng: Rng) -> Gap? {
  stops = tours[van].stops
  start = rng.below(stops.size + 1)
  if stops[start..].find_where(stop => stop.station == station) is some(offset) {
    return Gap { van, index: start + offset }
  }

  Gap { van, index: try stops[..start].find_where(stop => stop.station == station) }
}

// Picks how many stops in a row to work on: usually a few, and sometimes all that are `available`.
fn run_length(available: Size, edit rng: Rng) -> Size {
  match rng.below(8) {
    0 => available
    1 => min(available, 1 + rng.below(available + 1))
    else => min(available, 1 + rng.below(1 + rng.below(5)))
  }
}

// Rearranges the tours so that the stop at `other` comes next to the one before `gap`.
fn Move.bring_together(edit self, tours: [Tour], gap: Gap, other: Gap, edit rng: Rng) {
  proved require @count == 0 and gap.is_in(tours) and other.is_at_stop(tours)

  claim every problem: Problem {
    if are_tours_of(tours, problem) { @is_for(problem) }
  }

  claim never panics

  if gap.van != other.van { return @trade_runs(tours, gap, other, edit rng) }

  stops = tours[gap.van].stops
  low = min(gap.index, other.index)
  high = max(gap.index, other.index)
  edit order = @start(gap.van)
  order.add(stops[..low])
  if rng.below(3) == 0 {
    (start, end) = if gap.index <= other.index { (low, high + 1) } else { (low + 1, high) }
    order.add(stops[low..start])
    order.add_reversed(stops[start..end])
    order.add(stops[end..])
    return
  }

  // Two runs change places. The one at the gap is often empty, so that the other just moves.
  var low_size = run_length(high - low, edit rng)
  var high_size = run_length(stops.size - high, edit rng)
  if rng.below(3) > 0 {
    if gap.index == low { low_size = 0 } else { high_size = 0 }
  }

  add_either_way(edit order, stops[high..high + high_size], edit rng)
  order.add(stops[low + low_size..high])
  add_either_way(edit order, stops[low..low + low_size], edit rng)
  order.add(stops[high + high_size..])
}

// Two vans trade runs of stops. The first one's is often empty, so that it just takes over work.
fn Move.trade_runs(edit self, tours: [Tour], gap: Gap, other: Gap, edit rng: Rng) {
  proved require @count == 0 and gap.is_in(tours) and other.is_at_stop(tours)
  proved require gap.van != other.van

  claim every problem: Problem {
    if are_tours_of(tours, problem) { @is_for(problem) }
  }

  claim never panics

  ours = tours[gap.van].stops
  theirs = tours[other.van].stops
  (our_end, their_end) = match rng.below(5) {
    0 => (ours.size, theirs.size)
    1 | 2 => (gap.index, other.index + run_length(theirs.size - other.index, edit rng))
    else => (
      gap.index + run_length(ours.size - gap.index, edit rng),
      other.index + run_length(theirs.size - other.index, edit rng),
    )
  }

  edit first = @start(gap.van)
  first.add(ours[..gap.index])
  add_either_way(edit first, theirs[other.index..their_end], edit rng)
  first.add(ours[our_end..])

  edit second = @start(other.van)
  second.add(theirs[..other.index])
  add_either_way(edit second, ours[gap.index..our_end], edit rng)
  second.add(theirs[their_end..])
}

inline fn Move.replace_run(edit self, stops: [Stop], gap: Gap, removed: Size, added: [Size]) {
  edit order = @start(gap.van)
  order.add(stops[..gap.index])
  order.stations.extend(added)
  order.add(stops[gap.index + removed..])
}

fn Move.start(edit self, van: Size) -> edit Order {
  @count += 1
  @orders[@count - 1].van = van
  @orders[@count - 1].stations.clear()
  @orders[@count - 1].counts = :usual
  @orders[@count - 1]
}

inline fn add_either_way(edit order: Order, stops: [Stop], edit rng: Rng) {
  if rng.below(4) == 0 { order.add_reversed(stops) } else { order.add(stops) }
}
