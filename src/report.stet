// Writes out a plan that has passed its replay: the routes, the ledger, and how the day ends.
// Each part is proved to have the words that ledger_format.stet gives it.
import ./ledger { Ledger }
import ./ledger_format as format
import ./lines { in_file }
import ./page { Cell, Page, is_printable, words_in_row }
import ./problem { Bikes, Problem, Station, Stop }

pub spec fn can_report(problem: Problem, ledger: Ledger) -> Bool {
  problem.has_good_names() and ledger.is_true_of(problem)
}

pub fn plan_text(problem: Problem, ledger: Ledger) -> Text {
  proved require can_report(problem, ledger)

  claim in_file(result) == format.plan_lines(problem, ledger.routes, ledger.timetable.visits)

  var page = Page()
  add_routes(edit page, problem, ledger)
  add_ledger(edit page, problem, ledger)
  page.text
}

pub fn ledger_text(problem: Problem, ledger: Ledger) -> Text {
  proved require can_report(problem, ledger)

  claim in_file(result) == format.ledger_lines(problem, ledger.routes, ledger.timetable.visits)

  var page = Page()
  add_ledger(edit page, problem, ledger)
  page.text
}

// Lists the stations that are left off their targets or outside their ranges, and the plan's
// totals.
pub fn outcome_text(problem: Problem, ledger: Ledger) -> Text {
  proved require can_report(problem, ledger)

  claim in_file(result) == format.outcome_lines(problem, ledger.routes, ledger.timetable.visits)

  var page = Page()
  add_outcome(edit page, problem, ledger)
  page.text
}

fn add_routes(edit page: Page, problem: Problem, ledger: Ledger) {
  proved require can_report(problem, ledger)

  claim page.lines() == (old page).lines() + format.route_lines(problem, ledger.routes)

  for van, route in ledger.routes {
    invariant page.lines() == (old page).lines() + format.route_lines(problem, ledger.routes[..van])

    page.add_line(["route", problem.vans[van].name])
    spec heading = page.lines()
    for at, stop in route {
      invariant page.lines() == heading + route[..at].map(done => format.stop_words(problem, done))

      page.add_line(move_words(stop) + [problem.stations[stop.station].name], [2])
    }

    page.add_blank_line()
  }
}

fn move_words(stop: Stop) -> Cell {
  if stop.change < 0 { ["drop", "{-stop.change}"] } else { ["pick", "{stop.change}"] }
}

pub fn move_text(stop: Stop) -> Text { move_words(stop).join(" ") }

// No line here begins with a name, so that none can be taken for part of a route.
fn add_ledger(edit page: Page, problem: Problem, ledger: Ledger) {
  proved require can_report(problem, ledger)

  claim page.lines()
    == (old page).lines() + format.ledger_lines(problem, ledger.routes, ledger.timetable.visits)

  page.add_line(["ledger"])
  add_visits(edit page, problem, ledger)
  page.add_blank_line()
  add_vans(edit page, problem, ledger)
  if not problem.vans.is_empty() { page.add_blank_line() }
  add_outcome(edit page, problem, ledger)
}

fn add_visits(edit page: Page, problem: Problem, ledger: Ledger) {
  proved require can_report(problem, ledger)

  claim page.lines() == (old page).lines() + format.visit_lines(problem, ledger.timetable.visits)

  var rows: List<List<Cell>> = [
    [["minute"], ["van"], ["move"], ["station"], ["van", "load"], ["station", "stock"]],
  ]
  for at in 0..ledger.entries.size {
    invariant rows.size == at + 1 and every row in rows { is_printable(words_in_row(row)) }
    invariant every i, row in rows {
      words_in_row(row) == format.visit_lines(problem, ledger.timetable.visits)[i]
    }

    rows.push(visit_row(problem, ledger, at))
  }

  page.add_table(rows, [:right, :left, :left, :left, :counts, :counts])
}

fn visit_row(problem: Problem, ledger: Ledger, at: Size) -> List<Cell> {
  proved require can_report(problem, ledger) and at < ledger.entries.size

  claim words_in_row(result) == format.visit_line(problem, ledger.timetable.visits, at)
  claim is_printable(words_in_row(result))

  visit = ledger.timetable.visits[at]
  van = problem.vans[visit.van]
  station = problem.stations[visit.stop.station]
  entry = ledger.entries[at]
  [
    ["{visit.minute}"],
    [van.name],
    move_words(visit.stop),
    [station.name],
    count_words(entry.load - visit.stop.change, entry.load, van.capacity),
    count_words(entry.stock + visit.stop.change, entry.stock, station.capacity),
  ]
}

fn count_words(before: Int, after: Int, capacity: Int) -> Cell {
  ["{before}", "->", "{after}", "of", "{capacity}"]
}

fn add_vans(edit page: Page, problem: Problem, ledger: Ledger) {
  proved require can_report(problem, ledger)

  claim page.lines()
    == (old page).lines() + format.van_lines(problem, ledger.routes, ledger.timetable.visits)

  page.add_table(List.filled_by(problem.vans.size, at => van_row(problem, ledger, at)), [])
}

fn van_row(problem: Problem, ledger: Ledger, at: Size) -> List<Cell> {
  proved require can_report(problem, ledger) and at < problem.vans.size

  claim words_in_row(result) == format.van_line(problem, ledger.routes, ledger.timetable.visits, at)
  claim is_printable(words_in_row(result))

  van = problem.vans[at]
  trip = ledger.timetable.trips[at]
  stops = ledger.routes[at].size
  [
    ["van", van.name],
    [stops.with_commas(), if stops == 1 { "stop" } else { "stops" }],
    ["drives", "{trip.driving}", "min"],
    ["back", "at", "minute", "{trip.back_at}", "of", "{van.shift}"],
    ["with", "{ledger.loads[at]}", bikes_noun(ledger.loads[at])],
  ]
}

fn add_outcome(edit page: Page, problem: Problem, ledger: Ledger) {
  proved require can_report(problem, ledger)

  claim page.lines()
    == (old page).lines() + format.outcome_lines(problem, ledger.routes, ledger.timetable.visits)

  add_paragraph(edit page, unbalanced_rows(problem, ledger))
  add_paragraph(edit page, outside_rows(problem, ledger))
  add_totals(edit page, problem, ledger)
}

fn add_paragraph(edit page: Page, rows: [List<Cell>]) {
  proved require every row in rows { is_printable(words_in_row(row)) }

  claim page.lines() == (old page).lines() + rows.map(row => words_in_row(row))

  page.add_table(rows, [])
  if not rows.is_empty() { page.add_blank_line() }
}

fn unbalanced_rows(problem: Problem, ledger: Ledger) -> List<List<Cell>> {
  proved require can_report(problem, ledger)

  claim result.map(row => words_in_row(row))
    == format.unbalanced_lines(problem, ledger.timetable.visits)
  claim every row in result { is_printable(words_in_row(row)) }

  spec visits = ledger.timetable.visits
  off = unbalanced(problem.stations, ledger.stocks)
  prove off == range_list(0, problem.stations.size)
    .filter(at => format.excess_after(problem, visits, at) != 0)
  off.map(at => unbalanced_row(problem, ledger, at))
}

fn unbalanced_row(problem: Problem, ledger: Ledger, at: Size) -> List<Cell> {
  proved require can_report(problem, ledger) and at < problem.stations.size

  claim words_in_row(result) == format.unbalanced_line(problem, ledger.timetable.visits, at)
  claim is_printable(words_in_row(result))

  station = problem.stations[at]
  excess = ledger.stocks[at] - station.target
  [
    ["unbalanced", station.name],
    ["has", "{ledger.stocks[at]}"],
    ["wants", "{station.target}"],
    if excess > 0 { ["{excess}", "over"] } else { ["{-excess}", "short"] },
  ]
}

fn outside_rows(problem: Problem, ledger: Ledger) -> List<List<Cell>> {
  proved require can_report(problem, ledger)

  claim result.map(row => words_in_row(row))
    == format.outside_lines(problem, ledger.timetable.visits)
  claim every row in result { is_printable(words_in_row(row)) }

  spec visits = ledger.timetable.visits
  listed = outside(problem.stations, ledger.stocks)
  prove listed
    == range_list(0, problem.stations.size).filter(at => format.is_outside(problem, visits, at))
  listed.map(at => outside_row(problem, ledger, at))
}

fn outside_row(problem: Problem, ledger: Ledger, at: Size) -> List<Cell> {
  proved require can_report(problem, ledger) and at < problem.stations.size

  claim words_in_row(result) == format.outside_line(problem, ledger.timetable.visits, at)
  claim is_printable(words_in_row(result))

  station = problem.stations[at]
  stock = ledger.stocks[at]
  range = station.range else panic("a station with no range is never outside one")
  [
    ["outside", station.name],
    ["has", "{stock}"],
    ["range", "{range.low}", "to", "{range.high}"],
    ["{bikes_outside(station, stock)}", if stock < range.low { "short" } else { "over" }],
  ]
}

fn add_totals(edit page: Page, problem: Problem, ledger: Ledger) {
  proved require can_report(problem, ledger)

  claim page.lines()
    == (old page).lines() + format.total_lines(problem, ledger.routes, ledger.timetable.visits)

  spec visits = ledger.timetable.visits
  starting_stocks = problem.stations.map(station => station.stock)
  off_before = off_target(problem.stations, starting_stocks)
  off_after = off_target(problem.stations, ledger.stocks)
  docked_before = problem.stations.sum(station => Int(station.stock))
  carried_before = problem.vans.sum(van => Int(van.load))
  docked = ledger.stocks.sum(stock => Int(stock))
  carried = ledger.loads.sum(load => Int(load))
  driving = ledger.timetable.trips.sum(trip => trip.driving)
  prove off_before == format.off_target(problem, [])
  prove off_after == format.off_target(problem, visits)
  prove docked_before == format.docked(problem, []) and docked == format.docked(problem, visits)
  prove carried_before == format.carried(problem, []) and carried == format.carried(problem, visits)
  prove driving == format.total_driving(problem, ledger.routes)

  page.add_line(census_words("before:", docked_before, carried_before))
  page.add_line(census_words("after:", docked, carried), [0, 0, 1])
  add_range_total(edit page, problem, ledger)
  page.add_line(
    ["off", "target:", "{off_before}", bikes_noun(off_before), "before,", "{off_after}", "after"],
    [0, 0, 2],
  )
  page.add_line(["driving:", "{driving}", "min"], [0, 5])
}

fn add_range_total(edit page: Page, problem: Problem, ledger: Ledger) {
  proved require can_report(problem, ledger)

  claim page.lines()
    == (old page).lines() + format.range_total_lines(problem, ledger.timetable.visits)

  if problem.stations.all(station => station.range is none) { return }
  before = out_of_range(problem.stations, problem.stations.map(station => station.stock))
  after = out_of_range(problem.stations, ledger.stocks)
  prove before == format.out_of_range(problem, [])
  prove after == format.out_of_range(problem, ledger.timetable.visits)

  page.add_line([
    "out",
    "of",
    "range:",
    "{before}",
    bikes_noun(before),
    "before,",
    "{after}",
    "after",
  ])
}

fn census_words(when: Str, docked: Int, carried: Int) -> List<Text> {
  ["bikes", when, "{docked}", "docked", "+", "{carried}", "in", "vans", "=", "{docked + carried}"]
}

pub fn off_target(stations: [Station], stocks: [Bikes]) -> i128 {
  claim result
    == range_list(0, stations.size).sum(at => ((stocks.get(at) else 0) - stations[at].target).abs())

  var total: i128 = 0
  for at, station in stations { total += (stocks[at] - station.target).abs() }
  total
}

pub fn out_of_range(stations: [Station], stocks: [Bikes]) -> i128 {
  claim result
    == range_list(0, stations.size).sum(at => bikes_outside(stations[at], stocks.get(at) else 0))

  var total: i128 = 0
  for at, station in stations { total += bikes_outside(station, stocks[at]) }
  total
}

fn bikes_outside(station: Station, stock: Bikes) -> Bikes {
  range = station.range else return 0
  (stock - stock.clamp(range.low, range.high)).abs()
}

fn bikes_noun(bikes: i128) -> Text {
  if bikes == 1 { "bike" } else { "bikes" }
}

pub fn bikes_text(bikes: Int) -> Text { "{bikes} {bikes_noun(bikes)}" }

fn unbalanced(stations: [Station], stocks: [Bikes]) -> List<Size> {
  require stocks.size == stations.size

  // Every station that's off its target is listed once, and no other is.
  claim result == range_list(0, stations.size).filter(at => stocks[at] != stations[at].target)

  var off = List<Size>()
  for at, station in stations {
    if stocks[at] != station.target { off.push(at) }
  }

  off
}

fn outside(stations: [Station], stocks: [Bikes]) -> List<Size> {
  require stocks.size == stations.size

  claim result
    == range_list(0, stations.size).filter(at => bikes_outside(stations[at], stocks[at]) > 0)

  var listed = List<Size>()
  for at, station in stations {
    if bikes_outside(station, stocks[at]) > 0 { listed.push(at) }
  }

  listed
}
