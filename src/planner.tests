import ./exhaustive { Aims, aims_met, best_aims }
import ./problem { ServiceRange, Station, Van }
import ./problem_file
import ./samples { drop, pick }
import ./towns { Few, Margins, Shares, TownSketch }
import ./travel { TravelTimes }

fn plan_for(text: Str) -> Ledger { plan(problem_file.parse(text), effort: 1, seed: 1) }

fn aims_of_search(town: Problem) -> Aims { aims_met(town, plan(town, default_effort, seed: 1)) }

// The rules that every plan keeps.

test "there's a plan even with no vans, or no stations" {
  expect plan_for("station Hill capacity 9 stock 7 target 0").stocks == [7]

  // A file with no stations is refused, but the planner doesn't rely on that.
  empty = Problem { stations: [], vans: [], travel: TravelTimes(0, []), stop_minutes: 0 }
  red = Van { name: "Red", capacity: 4, load: 2, shift: 20, base: 0 }
  yard = Problem { ..empty, vans: [red], travel: TravelTimes(1, []) }
  expect plan(yard, effort: 1, seed: 1).loads == [2]
  expect plan(empty, effort: 1, seed: 1).routes.is_empty()
}

// Since each stop goes toward the target, the plan also holds if vans run early or late.
test "any town gets a plan, whose every stop brings a station nearer its target" (
  sketch: TownSketch,
) {
  town = sketch.problem()
  var stocks = town.stations.map(station => Int(station.stock))
  for visit in plan(town, effort: 1, seed: 1).timetable.visits {
    at = visit.stop.station
    gap_before = (stocks[at] - town.stations[at].target).abs()
    stocks[at] -= visit.stop.change
    expect visit.stop.change != 0
    expect (stocks[at] - town.stations[at].target).abs() == gap_before - visit.stop.change.abs()
  }
}

test "however the vans' stops are timed, none breaks a range or a capacity" (
  sketch: TownSketch,
  margins: Margins,
  seed: Int,
) {
  town = towns.with_ranges(sketch.problem(), margins)
  routes = plan(town, effort: each(0, 1), seed).routes
  var rng = random.new(seed), turns = List<Int>()
  for van, route in routes { turns.grow_by(route.size, van) }
  for _ in 0..20 {
    rng.shuffle(edit turns)
    var stocks = town.stations.map(station => Int(station.stock))
    var loads = town.vans.map(van => Int(van.load)), made = [0; 3]
    for van in turns {
      stop = routes[van][made[van]]
      station = town.stations[stop.station]
      made[van] += 1
      loads[van] += stop.change
      stocks[stop.station] -= stop.change
      stock = stocks[stop.station]
      expect 0 <= loads[van] <= town.vans[van].capacity and 0 <= stock <= station.capacity
      if stop.change > 0 {
        expect stock >= (station.range?.low else station.target)
      } else {
        expect stop.change < 0 and stock <= (station.range?.high else station.target)
      }
    }
  }
}

test "ranges change nothing if every station starts inside its own" (sketch: TownSketch) {
  town = sketch.problem()
  roomy = towns.with_ranges(town, List<(Few, Few)?>.filled(5, (9, 9)))
  expect plan(roomy, effort: 1, seed: 1).routes == plan(town, effort: 1, seed: 1).routes
}

test "a plan is never worse than the one for the same file without its keep and range lines" (
  seed: Int,
) {
  text = towns.grid(seed, stop_minutes: 2).replace("4294967295", each("60", "4294967295"))
  town = problem_file.parse(text + "keep bikes 3 docks 2\nrange S0 9 to 12")
  effort: u32 = each(0, 1)
  unranged = plan(problem_file.parse(text), effort, seed)
  expect aims_met(town, plan(town, effort, seed))
    <= aims_met(town, ledger.replay(town, unranged.routes))
}

test "the search is never worse than the draft, and a seed repeats its plan" (
  sketch: TownSketch,
  seed: Int,
) {
  town = sketch.problem()
  tours = find_tours(town, 1, seed)
  expect annealing.score(town, tours) <= annealing.score(town, find_tours(town, 0, seed))
  expect tours == find_tours(town, 1, seed)
}

// Targets and driving.

test "a small van makes several trips" {
  expect plan_for("""
    station Hill capacity 9 stock 7 target 0
    station Quay capacity 9 stock 0 target 7
    van Red capacity 4 load 0 shift 20 base Hill
    road Hill Quay 5
    """).routes
    == [[pick(4, 0), drop(4, 1), pick(3, 0), drop(3, 1)]]
}

test "a station that's too far, or has no way back, is left as it is" {
  expect plan_for("""
    station Near capacity 9 stock 0 target 2
    station Far capacity 9 stock 0 target 9
    station Pit capacity 9 stock 0 target 9
    station Island capacity 9 stock 0 target 9
    depot Yard
    van Red capacity 9 load 9 shift 11 base Yard
    road Yard Near 5
    road Yard Far 6
    oneway Yard Pit 1
    """).routes
    == [[drop(2, 0)]]
}

test "a far station is served even for one bike, if the shift allows" {
  expect plan_for("""
    station Near capacity 9 stock 0 target 2
    station Far capacity 9 stock 0 target 1
    van Red capacity 3 load 3 shift 2000 base Near
    road Near Far 1000
    """).stocks
    == [2, 1]
}

test "the search finds the short way round, where the greedy draft zigzags" {
  town = problem_file.parse("""
    station A capacity 9 stock 0 target 1
    station B capacity 9 stock 0 target 9
    station C capacity 9 stock 0 target 1
    station D capacity 9 stock 0 target 1
    depot Yard
    van Red capacity 12 load 12 shift 99 base Yard
    road Yard A 2
    road A B 2
    road B C 2
    road C D 3
    road D Yard 2
    """)
  expect plan(town, effort: 0, seed: 1).timetable.trips[0].driving > 11
  expect plan(town, effort: 1, seed: 1).timetable.trips[0].driving == 11
}

test "slow stops are no reason to drive further, if there's time for them" {
  set_time_limit(120s)
  quick = aims_of_search(problem_file.parse(towns.grid(4, stop_minutes: 0)))
  slow = aims_of_search(problem_file.parse(towns.grid(4, stop_minutes: 60)))
  expect slow.off_target == quick.off_target and slow.driving * 100 <= quick.driving * 105
}

// Each van has time for just one of East and West, and room for all of Hub's surplus.
test "a van leaves the bikes that it can't deliver for one that can" {
  expect plan_for("""
    station Hub capacity 20 stock 20 target 10
    station East capacity 10 stock 0 target 5
    station West capacity 10 stock 0 target 5
    van Red capacity 10 load 0 shift 20 base Hub
    van Blue capacity 10 load 0 shift 20 base Hub
    road Hub East 10
    road Hub West 10
    """).stocks
    == [10, 5, 5]
}

test "vans share a station's bikes, or its docks, so that every target is met" (
  shares: Shares,
  spare_room: Few,
  is_hub_full: Bool,
  seed: Int,
) {
  set_time_limit(120s)
  town = towns.hub_and_spokes(shares, spare_room, is_hub_full)
  expect plan(town, default_effort, seed).stocks == town.stations.map(station => station.target)
}

// Ranges and lending.

test "one bike toward a range outweighs billions toward a target" {
  expect plan_for("""
    depot Yard
    station Near capacity 4294967295 stock 0 target 4294967295
    station Far capacity 1 stock 0 target 1
    range Far 1 to 1
    van Red capacity 4294967295 load 4294967295 shift 20 base Yard
    road Yard Near 3
    road Yard Far 10
    """).routes
    == [[drop(1, 1)]]
}

test "even the first draft puts ranges first, and borrows only what it can deliver" {
  town = problem_file.parse("""
    keep bikes 5 docks 0
    station Park capacity 30 stock 20 target 20
    station Near capacity 30 stock 30 target 5
    station Hill capacity 9 stock 0 target 9
    station Island capacity 9 stock 0 target 9
    van Red capacity 3 load 0 shift 20 base Park
    road Park Hill 5
    road Park Near 6
    """)
  expect plan(town, effort: 0, seed: 1).routes == [[pick(3, 0), drop(3, 2), pick(2, 0), drop(2, 2)]]
}

test "vans share a station that's on its target, so that every range is met" (
  shares: Shares,
  spare_room: Few,
  is_hub_full: Bool,
  seed: Int,
) {
  var town = towns.hub_and_spokes(shares, spare_room, is_hub_full)
  wanted = town.stations.map(station => station.target)
  town.stations = town.stations.map(s => if s.name == "Hub" {
    Station { ..s, target: s.stock, range: ServiceRange { low: 0, high: s.capacity } }
  } else {
    Station { ..s, range: ServiceRange { low: s.target, high: s.target } }
  })

  expect plan(town, effort: 1, seed).stocks == wanted
}

test "one van refills the station that lends to another" {
  town = problem_file.parse("""
    keep bikes 2 docks 0
    station Hub capacity 20 stock 10 target 10
    station Hill capacity 9 stock 0 target 8
    van Red capacity 9 load 0 shift 20 base Hub
    van Blue capacity 9 load 6 shift 0 base Hub
    road Hub Hill 10
    """)
  expect plan(town, effort: 10, seed: each(1..=5)).routes
    == [[pick(6, 0), drop(6, 1)], [drop(6, 0)]]
}

// Each van passes a small lender of its own, and needs half of Hub's bikes besides.
test "a van borrows from a shared lender only what it can't get further on" {
  town = problem_file.parse("""
    keep bikes 4 docks 0
    station Hub capacity 9 stock 8 target 8
    station A capacity 9 stock 6 target 6
    station B capacity 9 stock 6 target 6
    station East capacity 9 stock 0 target 9
    station West capacity 9 stock 0 target 9
    van Red capacity 9 load 0 shift 15 base Hub
    van Blue capacity 9 load 0 shift 15 base Hub
    oneway Hub A 5
    oneway A East 5
    oneway East Hub 5
    oneway Hub B 5
    oneway B West 5
    oneway West Hub 5
    """)
  expect plan(town, effort: 10, seed: each(1..=5)).stocks == [4, 4, 4, 4, 4]
}

// Handling.

// There are 10 minutes for handling, and Hill is 8 bikes below its range.
const hurried_town: Str = """
  handling 60 seconds
  keep bikes 8 docks 0
  station Park capacity 40 stock 30 target 30
  station Hill capacity 20 stock 0 target 15
  van Red capacity 20 load 0 shift 20 base Park
  road Park Hill 5
  """

test "the first draft moves as many bikes as it has time for" {
  town = problem_file.parse(hurried_town.replace("load 0", "load 20").replace("keep", "# keep"))
  expect plan(town, effort: 0, seed: 1).routes == [[drop(10, 1)]]
}

test "the first draft leaves itself time to deliver what it borrows" {
  town = problem_file.parse(hurried_town.replace("bikes 8", "bikes {each(5..=15)}"))
  expect plan(town, effort: 0, seed: 1).routes == [[pick(5, 0), drop(5, 1)]]
}

// There are 6 minutes for handling. All 8 of Hub's bikes would take 4 of them, and leave time to
// drop only 4. But 7 take just 3.
test "a van leaves a bike that would cost a whole minute, if that lets it move more" {
  town = problem_file.parse("""
    handling 25 seconds
    station Hub capacity 9 stock 8 target 0
    station Hill capacity 9 stock 0 target 7
    van Red capacity 10 load 2 shift 16 base Hub
    road Hub Hill 5
    """)
  expect plan(town, effort: 1, seed: each(1..=5)).routes == [[pick(7, 0), drop(7, 1)]]
}

// Against the exhaustive search.

// The search doesn't promise the best plan, so this guards against its getting worse.
test "in villages, the search does as well as trying everything" {
  set_time_limit(120s)
  town = towns.village(each(0..20))
  expect aims_of_search(town) == best_aims(town)
}

// These are the hardest of villages 0 to 1,499, in all of which the search finds the fewest bikes
// off target and the least driving.
test "the bold searches solve villages where calm ones got stuck" {
  set_time_limit(120s)
  town = towns.village(each(70, 254, 539, 544, 784, 940, 967, 1067, 1231, 1374, 1431, 1497))
  expect aims_of_search(town) == best_aims(town)
}

test "in villages with ranges, the search meets all five aims as well as trying everything" {
  set_time_limit(120s)
  town = towns.village_with_ranges(each(0..30))
  expect aims_of_search(town) == best_aims(town)
}

test "when bikes take time, the search still meets all five aims as well as trying everything" {
  set_time_limit(120s)
  seed = each(0..30)
  var town = if seed % 2 == 0 { towns.village(seed) } else { towns.village_with_ranges(seed) }
  town.handling_seconds = [20, 30, 45, 60, 150][seed % 5]
  expect aims_of_search(town) == best_aims(town)
}

test "with a few minutes for many bikes, the search meets all five aims as well as trying everything" {
  set_time_limit(120s)
  town = towns.hurried_village(each(0..150))
  expect aims_met(town, plan(town, effort: 20, seed: 1)) == best_aims(town)
}
