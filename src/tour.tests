import ./problem_file
import ./samples { drop, pick }
import ./work_order { Counts, Haste, Sharing }

fn nets(leeways: [Leeway]) -> List<Change> { leeways.map(left => left.net()) }

// Calls `follow` with a new outlook, if the town needs one, and a new meter.
fn Tour.visit(
  edit self,
  town: Problem,
  van: Size,
  stations: [Size],
  edit leeways: List<Leeway>,
  counts: Counts = :usual,
) -> Bool {
  var lending: Outlook? = if leeway.is_lending(town) { Outlook(town.stations.size) } else { none }
  var meter = Meter()
  order = Order { van, stations, counts }
  @follow(town, order, leeway.goals(town), edit leeways, edit lending, edit meter)
}

test "a van moves all that helps, and skips a station where nothing does" {
  town = problem_file.parse(samples.town)
  var leeways = leeway.at_start(town), tour = Tour.idle()
  expect tour.visit(town, 0, [2, 0, 1, 0], edit leeways)
  expect tour == Tour { stops: [pick(8, 0), drop(8, 1)], moved: 16, driving: 20 }
  expect nets(leeways) == [0, -1, -4]
}

test "a second van gets only the work that's left" {
  town = problem_file.parse(samples.town)
  var leeways = leeway.at_start(town), red = Tour.idle(), blue = Tour.idle()
  expect red.visit(town, 0, [0, 1], edit leeways)
  expect blue.visit(town, 1, [1, 2], edit leeways)
  expect blue.stops == [drop(1, 1), drop(2, 2)]

  red.release(edit leeways)
  expect nets(leeways) == [8, -8, -2]
  red.reserve(edit leeways)
  expect nets(leeways) == [0, 0, -2]
}

test "a van that's sharing a station moves only what its later stops need" {
  town = problem_file.parse("""
    station Hub capacity 20 stock 20 target 0
    station Low capacity 9 stock 0 target 6
    station High capacity 9 stock 2 target 0
    van Red capacity 10 load 1 shift 0 base Hub
    van Blue capacity 10 load 9 shift 0 base Hub
    road Hub Low 0
    road Hub High 0
    """)
  (van, order, stops): (Size, List<Size>, Route) = each(
    (0, [0, 1], [pick(5, 0), drop(6, 1)]),
    (0, [0, 2, 1], [pick(3, 0), pick(2, 2), drop(6, 1)]),
    (0, [0, 1, 2], [pick(5, 0), drop(6, 1), pick(2, 2)]),
    (0, [0, 2, 0, 1], [pick(2, 2), pick(3, 0), drop(6, 1)]),
    (1, [1, 2], [drop(1, 1), pick(2, 2)]),
  )
  var leeways = leeway.at_start(town), tour = Tour.idle()
  expect tour.visit(town, van, order, edit leeways, :adjusted(Sharing { station: order[0] }, none))
  expect tour.stops == stops
}

test "a tour that doesn't fit the shift says so, and can be released" {
  town = problem_file.parse(samples.town)
  var leeways = leeway.at_start(town), tour = Tour.idle()
  expect not tour.visit(town, 1, [0, 1], edit leeways)
  tour.release(edit leeways)
  expect leeways == leeway.at_start(town)
}

test "stations lend, or take in, just what the ranges further on need" {
  town = problem_file.parse("""
    keep bikes 6 docks 2
    station Even capacity 30 stock 15 target 15
    station Empty capacity 30 stock 0 target 15
    station Low capacity 30 stock 6 target 15
    station High capacity 30 stock 16 target 15
    station Full capacity 30 stock 30 target 15
    van Red capacity 10 load 0 shift 0 base Even
    van Blue capacity 10 load 10 shift 0 base Even
    van Small capacity 4 load 0 shift 0 base Even
    road Even Empty 0
    road Even Low 0
    road Even High 0
    road Even Full 0
    """)
  (van, order, stops): (Size, List<Size>, Route) = each(
    (0, [0, 2], []),
    (0, [0, 2, 1], [pick(6, 0), drop(6, 1)]),
    (0, [0, 3, 1], [pick(5, 0), pick(1, 3), drop(6, 1)]),
    (0, [0, 1, 4, 0], [pick(6, 0), drop(6, 1), pick(10, 4), drop(6, 0)]),
    (1, [2, 1], [drop(4, 2), drop(6, 1)]),
    (1, [0, 3, 4], [drop(2, 0), pick(2, 4)]),
    (2, [0, 1, 0, 1], [pick(4, 0), drop(4, 1), pick(2, 0), drop(2, 1)]),
  )
  var leeways = leeway.at_start(town), tour = Tour.idle()
  expect tour.visit(town, van, order, edit leeways)
  expect tour.stops == stops
}

test "a van that's short of time gives up loans first, then targets, and ranges last" (seed: Int) {
  (load, shift, order, stops): (Int, Int, List<Size>, Route) = each(
    (10, 7, [2], [drop(7, 2)]),
    (0, 8, [0, 1], [pick(4, 0), drop(4, 1)]),
    (3, 7, [0, 1], [pick(2, 0), drop(5, 1)]),
    (20, 9, [2, 1], [drop(3, 2), drop(6, 1)]),
    (20, 5, [2, 1], [drop(1, 2), drop(4, 1)]),
    (20, 4, [0, 3], [drop(2, 0), pick(2, 3)]),
  )
  town = problem_file.parse("""
    handling 60 seconds
    keep bikes 6 docks 4
    station Even capacity 30 stock 15 target 15
    station Empty capacity 30 stock 0 target 6
    station Low capacity 30 stock 6 target 15
    station Full capacity 30 stock 30 target 15
    van Red capacity 20 load {load} shift {shift} base Even
    road Even Empty 0
    road Even Low 0
    road Even Full 0
    """)
  var leeways = leeway.at_start(town), tour = Tour.idle(), rng = random.new(seed), meter = Meter()
  expect not tour.visit(town, 0, order, edit leeways)
  expect tour.cut_back(town, 0, leeway.goals(town), edit leeways, edit rng, edit meter)
  expect tour.stops == stops
  tour.release(edit leeways)
  expect leeways == leeway.at_start(town)
}

test "a van in a hurry leaves a stop's odd bikes, unless they're all that it came for" {
  (haste, stops): (Haste?, Route) = each(
    (none, [pick(7, 0), drop(2, 1), drop(5, 2)]),
    (Haste { from: 0, stops: 0b001 }, [pick(6, 0), drop(2, 1), drop(4, 2)]),
    (Haste { from: 1, stops: 0b011 }, [pick(7, 0), drop(2, 1), drop(3, 2)]),
    (Haste { from: 0, stops: 0b001, share: 128 }, [pick(3, 0), drop(2, 1), drop(1, 2)]),
  )
  town = problem_file.parse("""
    handling 20 seconds
    station Hub capacity 9 stock 7 target 0
    station East capacity 9 stock 0 target 2
    station West capacity 9 stock 0 target 5
    van Red capacity 9 load 0 shift 99 base Hub
    road Hub East 1
    road Hub West 1
    """)
  var leeways = leeway.at_start(town), tour = Tour.idle()
  expect tour.visit(town, 0, [0, 1, 2], edit leeways, :adjusted(none, haste))
  expect tour.stops == stops
}

test "given counts are kept, as far as the van and the stations allow" {
  (counts, stops): (List<Change>, Route) = each(
    ([5, -3], [pick(5, 0), drop(3, 1)]),
    ([9, -9], [pick(8, 0), drop(8, 1)]),
    ([2, -9], [pick(2, 0), drop(2, 1)]),
    ([4, 1], [pick(4, 0)]),
  )
  town = problem_file.parse(samples.town)
  var leeways = leeway.at_start(town), tour = Tour.idle()
  expect tour.visit(town, 0, [0, 1], edit leeways, :given(counts))
  expect tour.stops == stops
}
