// What the tours may still do at each station. They all draw on one list, in which a drop never
// makes room for a pick, nor a pick for a drop. So vans can share a station in any order.
import ./problem { Bikes, Change, Problem, Station, Stop }
import ./rules { dropped_at, max_dropped, max_picked, picked_at }

// The bikes that may still be picked up, and the docks that may still be filled.
pub data Leeway { bikes: Bikes, docks: Bikes }

// Stations with ranges lend only if some station starts outside its own.
pub fn is_lending(problem: Problem) -> Bool {
  claim result == rules.starts_out_of_range(problem)

  problem.stations.any(station => {
    station.range is some(range) and not range.low <= station.stock <= range.high
  })
}

pub fn at_start(problem: Problem) -> List<Leeway> {
  claim result.size == problem.stations.size and every at, left in result {
    left.bikes == max_picked(problem, at) and left.docks == max_dropped(problem, at)
  }

  may_lend = is_lending(problem)
  problem.stations.map(station => Leeway.of(station, may_lend))
}

fn Leeway.of(station: Station, may_lend: Bool) -> Leeway {
  (low, high) = if may_lend and station.range is some(range) {
    (range.low, range.high)
  } else {
    (station.target, station.target)
  }

  Leeway { bikes: max(station.stock - low, 0), docks: max(high - station.stock, 0) }
}

// For a station that doesn't lend, this is the bikes above its target, or below it if negative.
pub fn Leeway.net(self) -> Change { @bikes - @docks }

pub spec fn Leeway.allows(self, change: Int) -> Bool { -@docks <= change <= @bikes }

// Cuts a pick or a drop down to what's allowed.
pub fn Leeway.limit(self, change: Int) -> Change { change.clamp(-@docks, @bikes) }

pub fn Leeway.use_up(edit self, change: Change) {
  require -@docks <= change <= @bikes

  picked = max(change, 0)
  @bikes -= picked
  @docks -= picked - change
}

pub fn Leeway.give_back(edit self, change: Change) {
  picked: Bikes = max(change, 0)
  dropped: Bikes = picked - change
  @bikes += picked
  @docks += dropped
}

// The route's bikes are all the difference between the two lists.
pub spec fn is_taken_off(after: [Leeway], before: [Leeway], route: [Stop]) -> Bool {
  after.size == before.size and every at, left in before {
    after[at].bikes == left.bikes - picked_at(route, at)
      and after[at].docks == left.docks - dropped_at(route, at)
  }
}

// What a station should end with. One with no range may end with anything up to its capacity.
pub data Goal {
  low: Bikes,
  target: Bikes,
  high: Bikes,
  when_used_up: Bikes,  // What it ends with if the tours use all of its leeway.
}

pub fn goals(problem: Problem) -> List<Goal> {
  may_lend = is_lending(problem)
  problem.stations.map(station => Goal {
    low: station.range?.low else 0,
    target: station.target,
    high: station.range?.high else station.capacity,
    when_used_up: station.stock - Leeway.of(station, may_lend).net(),
  })
}

fn Goal.ending(self, left: Leeway) -> Int { @when_used_up + left.net() }

// The bikes that the station ends with above its target. It's negative for a shortage.
pub fn Goal.excess(self, left: Leeway) -> Int { @ending(left) - @target }

// Likewise, above or below its range.
pub fn Goal.outside(self, left: Leeway) -> Int {
  @ending(left) - max(@low, min(@ending(left), @high))
}

// The part of a leeway that doesn't lend.
pub fn Goal.toward_target(self, left: Leeway) -> Leeway {
  change = left.limit(@excess(left))
  Leeway { bikes: max(change, 0), docks: max(-change, 0) }
}
