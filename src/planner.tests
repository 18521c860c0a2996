import ./problem { Station, Van }
import ./problem_file
import ./samples { drop, pick }
import ./travel { Road, TravelTimes }

fn plan_for(text: Str) -> Ledger { plan(problem_file.parse(text), effort: 1, seed: 1) }

test "a small van makes several trips" {
  expect plan_for("""
    station Hill capacity 9 stock 7 target 0
    station Quay capacity 9 stock 0 target 7
    van Red capacity 4 load 0 shift 20 base Hill
    road Hill Quay 5
    """).routes
    == [[pick(4, 0), drop(4, 1), pick(3, 0), drop(3, 1)]]
}

test "a station that's too far, or has no way back, is left as it is" {
  expect plan_for("""
    station Near capacity 9 stock 0 target 2
    station Far capacity 9 stock 0 target 9
    station Pit capacity 9 stock 0 target 9
    station Island capacity 9 stock 0 target 9
    depot Yard
    van Red capacity 9 load 9 shift 11 base Yard
    road Yard Near 5
    road Yard Far 6
    oneway Yard Pit 1
    """).routes
    == [[drop(2, 0)]]
}

test "there's a plan even with no vans, or no stations" {
  expect plan_for("station Hill capacity 9 stock 7 target 0").stocks == [7]
  expect plan_for("depot Yard\nvan Red capacity 4 load 2 shift 20 base Yard").loads == [2]
  expect plan_for("").routes.is_empty()
}

type Few = Int where 0 <= it <= 9
type Place = Int where 0 <= it < 6
type Shift = Int where 0 <= it <= 60
type StationSketch { stock: Few, target: Few, spare_docks: Few }
type VanSketch { load: Few, room: Few, shift: Shift, base: Place }

// Five stations and a depot, whose roads may be missing, one-way or slower than a detour.
type TownSketch {
  stations: [StationSketch; 5],
  vans: [VanSketch; 3],
  minutes: [[Few?; 6]; 6],
  stop_minutes: Few,
}

fn TownSketch.problem(self) -> Problem {
  var roads = List<Road>()
  for from, row in @minutes {
    for to, given in row {
      if from != to and given is some(minutes) { roads.push(Road { from, to, minutes }) }
    }
  }

  Problem {
    stations: @stations.map(s => {
      capacity = max(s.stock, s.target) + s.spare_docks
      Station { name: "", capacity, stock: s.stock, target: s.target }
    }),
    vans: @vans.map(v => {
      Van { name: "", capacity: v.load + v.room, load: v.load, shift: v.shift, base: v.base }
    }),
    travel: TravelTimes(6, roads),
    stop_minutes: @stop_minutes,
  }
}

// Since each stop goes toward the target, the plan also holds if vans run early or late.
test "any town gets a plan, whose every stop brings a station nearer its target" (
  sketch: TownSketch,
) {
  town = sketch.problem()
  var stocks = town.stations.map(station => Int(station.stock))
  for visit in plan(town, effort: 1, seed: 1).timetable.visits {
    at = visit.stop.station
    gap_before = (stocks[at] - town.stations[at].target).abs()
    stocks[at] -= visit.stop.change
    expect visit.stop.change != 0
    expect (stocks[at] - town.stations[at].target).abs() == gap_before - visit.stop.change.abs()
  }
}

test "the search finds the short way round, where the greedy draft zigzags" {
  town = problem_file.parse("""
    station A capacity 9 stock 0 target 1
    station B capacity 9 stock 0 target 9
    station C capacity 9 stock 0 target 1
    station D capacity 9 stock 0 target 1
    depot Yard
    van Red capacity 12 load 12 shift 99 base Yard
    road Yard A 2
    road A B 2
    road B C 2
    road C D 3
    road D Yard 2
    """)
  expect plan(town, effort: 0, seed: 1).timetable.trips[0].driving > 11
  expect plan(town, effort: 1, seed: 1).timetable.trips[0].driving == 11
}

test "a far station is served even for one bike, if the shift allows" {
  expect plan_for("""
    station Near capacity 9 stock 0 target 2
    station Far capacity 9 stock 0 target 1
    van Red capacity 3 load 3 shift 2000 base Near
    road Near Far 1000
    """).stocks
    == [2, 1]
}

test "the search is never worse than the draft, and a seed repeats its plan" (
  sketch: TownSketch,
  seed: Int,
) {
  town = sketch.problem()
  tours = find_tours(town, 1, seed)
  expect annealing.score(tours) <= annealing.score(find_tours(town, 0, seed))
  expect tours == find_tours(town, 1, seed)
}
