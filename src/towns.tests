// Builds the generated and drawn towns that the search is tested on.
import random
import ./problem { Problem, ServiceRange, Station, Van }
import ./problem_file
import ./travel { Road, TravelTimes }

pub type Few = Int where 0 <= it <= 9
type Place = Int where 0 <= it < 6
type Shift = Int where 0 <= it <= 60
type StationSketch { stock: Few, target: Few, spare_docks: Few }
type VanSketch { load: Few, room: Few, shift: Shift, base: Place }

// Five stations and a depot, whose roads may be missing, one-way or slower than a detour.
pub type TownSketch {
  stations: [StationSketch; 5],
  vans: [VanSketch; 3],
  minutes: [[Few?; 6]; 6],
  stop_minutes: Few,
  handling_seconds: u8?,
}

pub fn TownSketch.problem(self) -> Problem {
  var roads = List<Road>()
  for from, row in @minutes {
    for to, given in row {
      if from != to and given is some(minutes) { roads.push(Road { from, to, minutes }) }
    }
  }

  Problem {
    stations: @stations.map(s => {
      capacity = max(s.stock, s.target) + s.spare_docks
      Station { name: "", capacity, stock: s.stock, target: s.target }
    }),
    vans: @vans.map(v => {
      Van { name: "", capacity: v.load + v.room, load: v.load, shift: v.shift, base: v.base }
    }),
    travel: TravelTimes(6, roads),
    stop_minutes: @stop_minutes,
    handling_seconds: @handling_seconds else 0,
  }
}

// How far each station's range, if it has one, reaches below and above its target.
pub type Margins = [(Few, Few)?; 5]

pub fn with_ranges(take town: Problem, margins: [(Few, Few)?]) -> Problem {
  town.stations = List.filled_by(town.stations.size, at => {
    s = town.stations[at]
    (below, above) = margins[at] else return s
    low = max(s.target - below, 0)
    Station { ..s, range: ServiceRange { low, high: min(s.target + above, s.capacity) } }
  })

  town
}

type Share = Int where 1 <= it <= 500
pub type Shares = List<Share> where 2 <= it.size <= 4

// There's a van for each outlying station, with time for just one. Either the hub has the bikes
// that they lack, and the vans start empty, or it lacks the bikes that they have over, and the vans
// start full. Any one van could do all of the hub's part.
pub fn hub_and_spokes(shares: Shares, spare_room: Few, is_hub_full: Bool) -> Problem {
  total = shares.sum(share => Int(share))
  capacity = total + spare_room
  (hub_stock, load) = if is_hub_full { (total, 0) } else { (0, capacity) }
  var text = "station Hub capacity {total} stock {hub_stock} target {total - hub_stock}\n"
  for at, share in shares {
    stock = if is_hub_full { 0 } else { share }
    text.add("station S{at} capacity {share} stock {stock} target {share - stock}\n")
    text.add("van V{at} capacity {capacity} load {load} shift 20 base Hub\nroad Hub S{at} 10\n")
  }

  problem_file.parse(text)
}

// Four stations on a grid of streets, and two vans that compete for them.
pub fn village(seed: Int) -> Problem {
  var rng = random.new(seed), text = "stop {rng.below(3)}\n", corners = List<(Int, Int)>()
  for at in 0..4 {
    text.add("station S{at} capacity 5 stock {rng.below(6)} target {rng.below(6)}\n")
    (x, y) = (rng.below(7), rng.below(7))
    for other, (other_x, other_y) in corners {
      text.add("road S{at} S{other} {(x - other_x).abs() + (y - other_y).abs()}\n")
    }

    corners.push((x, y))
  }

  for at in 0..2 {
    text.add("van V{at} capacity {rng.between(2, 4)} load {rng.below(3)}")
    text.add(" shift {rng.between(10, 30)} base S{rng.below(4)}\n")
  }

  problem_file.parse(text)
}

pub fn village_with_ranges(seed: Int) -> Problem {
  var rng = random.stream(seed, 1), margins = List<(Few, Few)?>()
  for _ in 0..4 {
    if rng.below(5) == 0 { margins.push(none) } else { margins.push((rng.below(3), rng.below(3))) }
  }

  with_ranges(village(seed), margins)
}

// A full station, an empty one, and perhaps a third. The van has time to drive round two of them,
// and only a few minutes more for their bikes.
pub fn hurried_village(seed: Int) -> Problem {
  var rng = random.new(seed), text = "depot Yard\nstop 3\n"
  for at in 0..rng.between(2, 3) {
    half = rng.between(10, 15)
    stock = [2 * half, 0, rng.below(2 * half)][at]
    text.add("station S{at} capacity {2 * half} stock {stock} target {half}\nroad Yard S{at} 4\n")
    for other in 0..at { text.add("road S{at} S{other} {rng.between(3, 5)}\n") }
  }

  if rng.below(4) > 0 {
    text.add("keep bikes {rng.between(3, 10)} docks {rng.between(3, 10)}\n")
  }

  capacity = rng.between(8, 20)
  text.add("van Red capacity {capacity} load {capacity * rng.below(2)}")
  text.add(" shift {rng.between(21, 27)} base Yard\nhandling {5 * rng.between(4, 9)} seconds")
  problem_file.parse(text)
}

// 36 stations on a grid of streets, and two vans whose shifts are too long to matter.
pub fn grid(seed: Int, stop_minutes: u16) -> Text {
  var rng = random.new(seed), text = "stop {stop_minutes}\n"
  for at in 0..36 {
    text.add("station S{at} capacity 20 stock {rng.below(21)} target 10\n")
    if at % 6 > 0 { text.add("road S{at} S{at - 1} {rng.between(2, 5)}\n") }
    if at >= 6 { text.add("road S{at} S{at - 6} {rng.between(2, 5)}\n") }
  }

  for at in 0..2 {
    text.add("van V{at} capacity 20 load 10 shift 4294967295 base S{rng.below(36)}\n")
  }

  text
}
