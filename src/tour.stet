// The planner's own view of a route. It chooses only the order of the stations, and the loads
// follow from that order: at each one, the van moves as many bikes as help.
import ./problem { Bikes, Change, Problem, Route, Stop, Van }

// For each station, the bikes above its target that no tour has dealt with yet. It's negative for
// a shortage. All the tours draw on this one list, and each only brings it nearer to zero. So vans
// can share a station in any order, and it stays between its starting stock and its target.
pub type Excess = List<Change>

pub fn starting_excess(problem: Problem) -> Excess {
  problem.stations.map(station => station.stock - station.target)
}

// Returns the most that a van can do for a station.
pub fn best_change(excess: Change, load: Bikes, capacity: Bikes) -> Change {
  require load <= capacity

  // The van can take it, and the station goes toward its target but not past it.
  claim 0 <= load + result <= capacity
  claim min(excess, 0) <= result <= max(excess, 0)

  // It stops short only because the van is full or empty.
  claim result == excess or load + result == if excess > 0 { capacity } else { 0 }

  excess.clamp(-load, capacity - load)
}

// `moved` counts each bike that's picked up and each that's dropped. Every one of those brings a
// station one bike nearer to its target.
pub type Tour { pub readonly stops: Route, pub readonly moved: Int, pub readonly driving: Int }

pub fn Tour.idle() -> Tour { Tour { stops: [], moved: 0, driving: 0 } }

// Makes this the tour that visits `order`, leaving out the stations where the van could do nothing,
// and takes its bikes off `excess`. Returns whether it fits the shift. If it doesn't, the tour is
// good only for `release`.
pub fn Tour.follow(
  edit self,
  problem: Problem,
  van: Van,
  order: [Size],
  edit excess: Excess,
) -> Bool {
  @stops.clear()
  var load = van.load, place = van.base, moved = 0, driving = 0
  for station in order {
    change = best_change(excess[station], load, van.capacity)
    if change == 0 { continue }
    driving += problem.travel.between(place, station) else return false
    place = station
    load += change
    moved += change.abs()
    excess[station] -= change
    @stops.push(Stop { station, change })
  }

  @moved = moved
  @driving = driving + (problem.travel.between(place, van.base) else return false)
  @minutes(problem) <= van.shift
}

// How long the van is out.
pub fn Tour.minutes(self, problem: Problem) -> Int { @driving + @stops.size * problem.stop_minutes }

// Leaves this tour's work for other tours to do.
pub fn Tour.release(self, edit excess: Excess) {
  for stop in @stops { excess[stop.station] += stop.change }
}

// Undoes `release`.
pub fn Tour.reserve(self, edit excess: Excess) {
  for stop in @stops { excess[stop.station] -= stop.change }
}
