// What a printed plan has to say, word for word. Only claims use this. Each count is worked out
// from the problem and the stops, and none comes from the replay's entries or from the printer.
import ./ledger { load_after, stock_after }
import ./problem { Problem, Route, Stop }
import ./rules { arrival, driven }
import ./timetable { Visit }

spec fn number(n: Int) -> [u8] { signed_decimal(n) }

spec fn noun(count: Int, one: [u8], many: [u8]) -> [u8] {
  if count == 1 { one } else { many }
}

pub spec fn stop_words(problem: Problem, stop: Stop) -> [[u8]] {
  station = problem.stations.get(stop.station) else return []
  [if stop.change < 0 { "drop" } else { "pick" }, number(stop.change.abs()), station.name]
}

pub spec fn route_lines(problem: Problem, routes: [Route]) -> [[[u8]]] {
  route = routes.last() else return []
  van = problem.vans.get(routes.size - 1) else return []
  route_lines(problem, routes[..routes.size - 1])
    + [["route", van.name]]
    + route.map(stop => stop_words(problem, stop))
}

spec fn count_words(before: Int, after: Int, capacity: Int) -> [[u8]] {
  [number(before), "->", number(after), "of", number(capacity)]
}

pub spec fn visit_line(problem: Problem, visits: [Visit], at: Int) -> [[u8]] {
  visit = visits.get(at) else return []
  van = problem.vans.get(visit.van) else return []
  station = problem.stations.get(visit.stop.station) else return []
  (before, after) = (visits[..at], visits[..at + 1])
  [number(visit.minute), van.name]
    + stop_words(problem, visit.stop)
    + count_words(
      load_after(problem, before, visit.van),
      load_after(problem, after, visit.van),
      van.capacity,
    )
    + count_words(
      stock_after(problem, before, visit.stop.station),
      stock_after(problem, after, visit.stop.station),
      station.capacity,
    )
}

pub spec fn visit_lines(problem: Problem, visits: [Visit]) -> [[[u8]]] {
  [["minute", "van", "move", "station", "van", "load", "station", "stock"]]
    + range_list(0, visits.size).map(at => visit_line(problem, visits, at))
}

pub spec fn driving_of(problem: Problem, routes: [Route], at: Int) -> Int {
  van = problem.vans.get(at) else return 0
  route = routes.get(at) else return 0
  driven(problem, van.base, route, route.size + 1)
}

pub spec fn van_line(problem: Problem, routes: [Route], visits: [Visit], at: Int) -> [[u8]] {
  van = problem.vans.get(at) else return []
  route = routes.get(at) else return []
  back_at = arrival(problem, van.base, route, route.size)
  load = load_after(problem, visits, at)
  ["van", van.name, decimal_with_commas(route.size), noun(route.size, "stop", "stops")]
    + ["drives", number(driving_of(problem, routes, at)), "min"]
    + ["back", "at", "minute", number(back_at), "of", number(van.shift)]
    + ["with", number(load), noun(load, "bike", "bikes")]
}

pub spec fn van_lines(problem: Problem, routes: [Route], visits: [Visit]) -> [[[u8]]] {
  range_list(0, problem.vans.size).map(at => van_line(problem, routes, visits, at))
}

// How many bikes a station has above its target.
pub spec fn excess_after(problem: Problem, visits: [Visit], at: Int) -> Int {
  stock_after(problem, visits, at) - (problem.stations.get(at)?.target else 0)
}

pub spec fn unbalanced_line(problem: Problem, visits: [Visit], at: Int) -> [[u8]] {
  station = problem.stations.get(at) else return []
  excess = excess_after(problem, visits, at)
  ["unbalanced", station.name, "has", number(stock_after(problem, visits, at))] + [
    "wants",
    number(station.target),
    number(excess.abs()),
    if excess > 0 { "over" } else { "short" },
  ]
}

// There's one for each station that ends off its target, and for no other.
pub spec fn unbalanced_lines(problem: Problem, visits: [Visit]) -> [[[u8]]] {
  range_list(0, problem.stations.size)
    .filter(at => excess_after(problem, visits, at) != 0)
    .map(at => unbalanced_line(problem, visits, at))
}

pub spec fn is_outside(problem: Problem, visits: [Visit], at: Int) -> Bool {
  problem.stations.get(at) is some(station)
    and station.range is some(range)
    and not range.low <= stock_after(problem, visits, at) <= range.high
}

// How far a station is below or above its range.
spec fn gap_after(problem: Problem, visits: [Visit], at: Int) -> Int {
  station = problem.stations.get(at) else return 0
  range = station.range else return 0
  stock = stock_after(problem, visits, at)
  max(range.low - stock, 0) + max(stock - range.high, 0)
}

pub spec fn outside_line(problem: Problem, visits: [Visit], at: Int) -> [[u8]] {
  station = problem.stations.get(at) else return []
  range = station.range else return []
  stock = stock_after(problem, visits, at)
  ["outside", station.name, "has", number(stock)]
    + ["range", number(range.low), "to", number(range.high)]
    + [number(gap_after(problem, visits, at)), if stock < range.low { "short" } else { "over" }]
}

// There's one for each station that ends outside its range, and for no other.
pub spec fn outside_lines(problem: Problem, visits: [Visit]) -> [[[u8]]] {
  range_list(0, problem.stations.size)
    .filter(at => is_outside(problem, visits, at))
    .map(at => outside_line(problem, visits, at))
}

pub spec fn out_of_range(problem: Problem, visits: [Visit]) -> Int {
  range_list(0, problem.stations.size).sum(at => gap_after(problem, visits, at))
}

// There's one if any station has a range.
pub spec fn range_total_lines(problem: Problem, visits: [Visit]) -> [[[u8]]] {
  if every station in problem.stations { station.range is none } { return [] }
  before = out_of_range(problem, [])
  after = out_of_range(problem, visits)
  bikes = noun(before, "bike", "bikes")
  [["out", "of", "range:", number(before), bikes, "before,", number(after), "after"]]
}

pub spec fn docked(problem: Problem, visits: [Visit]) -> Int {
  range_list(0, problem.stations.size).sum(at => stock_after(problem, visits, at))
}

pub spec fn carried(problem: Problem, visits: [Visit]) -> Int {
  range_list(0, problem.vans.size).sum(at => load_after(problem, visits, at))
}

pub spec fn off_target(problem: Problem, visits: [Visit]) -> Int {
  range_list(0, problem.stations.size).sum(at => excess_after(problem, visits, at).abs())
}

pub spec fn total_driving(problem: Problem, routes: [Route]) -> Int {
  range_list(0, problem.vans.size).sum(at => driving_of(problem, routes, at))
}

spec fn census_words(problem: Problem, visits: [Visit]) -> [[u8]] {
  (in_docks, in_vans) = (docked(problem, visits), carried(problem, visits))
  [number(in_docks), "docked", "+", number(in_vans), "in", "vans", "=", number(in_docks + in_vans)]
}

pub spec fn total_lines(problem: Problem, routes: [Route], visits: [Visit]) -> [[[u8]]] {
  before = off_target(problem, [])
  after = off_target(problem, visits)
  [
    ["bikes", "before:"] + census_words(problem, []),
    ["bikes", "after:"] + census_words(problem, visits),
  ]
    + range_total_lines(problem, visits)
    + [
      [
        "off",
        "target:",
        number(before),
        noun(before, "bike", "bikes"),
        "before,",
        number(after),
        "after",
      ],
      ["driving:", number(total_driving(problem, routes)), "min"],
    ]
}

pub spec fn outcome_lines(problem: Problem, routes: [Route], visits: [Visit]) -> [[[u8]]] {
  unbalanced_lines(problem, visits)
    + outside_lines(problem, visits)
    + total_lines(problem, routes, visits)
}

pub spec fn ledger_lines(problem: Problem, routes: [Route], visits: [Visit]) -> [[[u8]]] {
  [["ledger"]]
    + visit_lines(problem, visits)
    + van_lines(problem, routes, visits)
    + outcome_lines(problem, routes, visits)
}

pub spec fn plan_lines(problem: Problem, routes: [Route], visits: [Visit]) -> [[[u8]]] {
  route_lines(problem, routes) + ledger_lines(problem, routes, visits)
}
