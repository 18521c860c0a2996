// Writes out a plan that has passed its replay: the routes, the ledger, and how the day ends.
import unicode
import ./ledger { Ledger }
import ./problem { Bikes, Problem, Station, Stop }

pub fn routes_text(problem: Problem, ledger: Ledger) -> Text {
  var text = ""
  for van, route in ledger.routes {
    text.add("route {problem.vans[van].name}\n")
    for stop in route {
      text.add("  {move_text(stop)} {problem.stations[stop.station].name}\n")
    }

    text.add("\n")
  }

  text
}

pub fn move_text(stop: Stop) -> Text {
  if stop.change < 0 { "drop {-stop.change}" } else { "pick {stop.change}" }
}

// No line here begins with a name, so that none can be taken for part of a route.
pub fn ledger_text(problem: Problem, ledger: Ledger) -> Text {
  sections: List<Text> = [
    stops_table(problem, ledger),
    vans_table(problem, ledger),
    outcome_text(problem, ledger),
  ]
  "ledger\n" + sections.filter(section => not section.is_empty()).join("\n")
}

fn stops_table(problem: Problem, ledger: Ledger) -> Text {
  var rows: List<List<Text>> = [["minute", "van", "move", "station", "van load", "station stock"]]
  for at, visit in ledger.timetable.visits {
    van = problem.vans[visit.van]
    station = problem.stations[visit.stop.station]
    entry = ledger.entries[at]
    rows.push([
      "{visit.minute}",
      van.name,
      move_text(visit.stop),
      station.name,
      count_text(entry.load - visit.stop.change, entry.load, van.capacity),
      count_text(entry.stock + visit.stop.change, entry.stock, station.capacity),
    ])
  }

  unicode.format_table(rows, [:right])
}

// The counts are padded to line up with any others that have two digits.
fn count_text(before: Int, after: Int, capacity: Int) -> Text {
  "{"{before}".pad_start(2)} -> {"{after}".pad_start(2)} of {capacity}"
}

fn vans_table(problem: Problem, ledger: Ledger) -> Text {
  var rows = List<List<Text>>()
  for at, van in problem.vans {
    trip = ledger.timetable.trips[at]
    rows.push([
      "van {van.name}",
      ledger.routes[at].size.with_noun("stop", "stops"),
      "drives {trip.driving} min",
      "back at minute {trip.back_at} of {van.shift}",
      "with {bikes_text(ledger.loads[at])}",
    ])
  }

  unicode.format_table(rows, [])
}

// Lists the stations that are left off their targets, and the plan's totals.
pub fn outcome_text(problem: Problem, ledger: Ledger) -> Text {
  gaps = unbalanced(problem.stations, ledger.stocks)
  rows = gaps.map(gap => gap_row(problem.stations[gap.station], gap))
  starting_stocks = problem.stations.map(station => station.stock)
  off_before = unbalanced(problem.stations, starting_stocks).sum(gap => gap.excess.abs())
  off_after = gaps.sum(gap => gap.excess.abs())
  docked_before = problem.stations.sum(station => Int(station.stock))
  carried_before = problem.vans.sum(van => Int(van.load))
  docked = ledger.stocks.sum(stock => Int(stock))
  carried = ledger.loads.sum(load => Int(load))
  driving = ledger.timetable.trips.sum(trip => trip.driving)

  var text = unicode.format_table(rows, [])
  if not rows.is_empty() { text.add("\n") }
  text.add("bikes before: {docked_before} docked + {carried_before} in vans")
  text.add(" = {docked_before + carried_before}\n")
  text.add("bikes after:  {docked} docked + {carried} in vans = {docked + carried}\n")
  text.add("off target:   {bikes_text(off_before)} before, {off_after} after\n")
  text.add("driving:      {driving} min\n")
  text
}

fn gap_row(station: Station, gap: Gap) -> List<Text> {
  [
    "unbalanced {station.name}",
    "has {station.target + gap.excess}",
    "wants {station.target}",
    if gap.excess > 0 { "{gap.excess} over" } else { "{-gap.excess} short" },
  ]
}

pub fn bikes_text(bikes: Int) -> Text {
  if bikes == 1 { "1 bike" } else { "{bikes} bikes" }
}

// `excess` is how many bikes a station has above its target. It's negative for a shortage.
data Gap { station: Size, excess: Int }

fn unbalanced(stations: [Station], stocks: [Bikes]) -> List<Gap> {
  require stocks.size == stations.size

  // Every station that's off its target is listed once, with the right amount, and no other is.
  claim every at, station in stations {
    result.count(gap => gap.station == at) == if stocks[at] == station.target { 0 } else { 1 }
  }

  claim every gap in result {
    gap.station < stations.size and gap.excess == stocks[gap.station] - stations[gap.station].target
  }

  var gaps = List<Gap>()
  for at, station in stations {
    excess = stocks[at] - station.target
    if excess != 0 { gaps.push(Gap { station: at, excess }) }
  }

  gaps
}
