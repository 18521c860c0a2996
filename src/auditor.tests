// A slow model of the whole tool, written from README.md. It imports none of the program's code or
// claims, so a slip that the planner, the checker and their claims all share still shows here.
import random

type Few = Int where 0 <= it <= 5
type Place = Int where 0 <= it < 4
type StationNumber = Int where 0 <= it < 3
type Shift = Int where 0 <= it <= 60
type Change = Int where -2 <= it <= 2

type StationSketch {
  stock: Few,
  target: Few,
  spare_docks: Few,
  margins: (Few, Few)?,  // How far its own range reaches below and above its target.
}

type VanSketch { load: Few, room: Few, shift: Shift, base: Place }

// Three stations, a depot and two vans. A road may be missing, one-way, instant or slower than a
// detour.
pub type Town {
  stations: [StationSketch; 3],
  vans: [VanSketch; 2],
  roads: [[Few?; 4]; 4],
  stop_minutes: Few,
  handling_seconds: u8?,
  keep: (Few, Few)?,
  line_order: Int,
}

// Each stop is a station, and the bikes that the van takes from it.
pub type Stops = List<(Int, Int)>
pub type ShortRoute = List<(StationNumber, Change)> where it.size <= 3

fn StationSketch.capacity(self) -> Int { max(@stock, @target) + @spare_docks }

fn StationSketch.own_range(self) -> (Int, Int)? {
  (below, above) = try @margins
  (max(@target - below, 0), min(@target + above, @capacity()))
}

fn Town.range(self, at: Int) -> (Int, Int)? {
  station = @stations[at]
  if station.own_range() is some(own) { return own }
  (bikes, docks) = try @keep
  (min(bikes, station.target), max(station.capacity() - docks, station.target))
}

fn VanSketch.capacity(self) -> Int { @load + @room }

// The stations keep their order, and so do the vans. The other lines go anywhere among them.
pub fn Town.text(self) -> Text {
  var lines = List<Text>(), others: List<Text> = ["depot P3", "stop {@stop_minutes}"]
  for at, van in @vans {
    lines.push(
      "van V{at} capacity {van.capacity()} load {van.load} shift {van.shift} base P{van.base}"
    )
  }

  for at, s in @stations {
    lines.push("station P{at} capacity {s.capacity()} stock {s.stock} target {s.target}")
    if s.own_range() is some((low, high)) { others.push("range P{at} {low} to {high}") }
  }

  if @keep is some((bikes, docks)) { others.push("keep bikes {bikes} docks {docks}") }
  if @handling_seconds is some(seconds) { others.push("handling {seconds} seconds") }

  for from, row in @roads {
    for to, given in row {
      minutes = given else continue
      if @roads[to][from] != given {
        others.push("oneway P{from} P{to} {minutes}")
      } else if from < to {
        others.push("road P{from} P{to} {minutes}")
      }
    }
  }

  var rng = random.new(@line_order)
  for line in others { lines.insert(rng.below(lines.size + 1), line) }
  lines.join("\n")
}

// Tries every chain of up to `most_roads` roads.
fn Town.quickest(self, from: Int, to: Int, most_roads: Int) -> Int? {
  if from == to { return 0 }
  if most_roads == 0 { return none }
  var best: Int? = none
  for next, given in @roads[from] {
    total = (given else continue) + (@quickest(next, to, most_roads - 1) else continue)
    best = min(total, best else total)
  }

  best
}

fn Town.minutes(self, from: Int, to: Int) -> Int? {
  if from != to and @roads[from][to] is some(given) { given } else { @quickest(from, to, 3) }
}

fn move_text(change: Int) -> Text {
  if change < 0 { "drop {-change}" } else { "pick {change}" }
}

pub fn routes_text(routes: [Stops]) -> Text {
  var text = ""
  for van, route in routes {
    text.add("route V{van}\n")
    for (station, change) in route { text.add("{move_text(change)} P{station}\n") }
  }

  text
}

pub fn routes_in(plan: Str) -> List<Stops> {
  var routes = List<Stops>()
  for line in plan.lines() {
    match line.words().list() {
      ["route", _] => routes.push([])
      ["pick", bikes, place] => routes[routes.size - 1].push((number(place[1..]), number(bikes)))
      ["drop", bikes, place] => routes[routes.size - 1].push((number(place[1..]), -number(bikes)))
      else => {}
    }
  }

  routes
}

fn number(word: Str) -> Int { word.to_int() else panic("it's a number") }

pub fn single_spaced(text: Str) -> Text {
  text.lines()
    .filter(line => not line.is_blank())
    .map(line => line.words().list().join(" "))
    .join("\n")
}

// Returns the whole plan with single spaces, or none if the routes break a rule.
pub fn Town.audit(self, routes: [Stops]) -> Text? {
  var visits = List<(Int, Int, Int, Int)>(), trips = List<Text>(), all_driving = 0
  for at, van in @vans {
    var place: Int = van.base, clock = 0, standing = 0
    for (station, change) in routes[at] {
      clock += try @minutes(place, station)
      visits.push((clock, at, station, change))
      var stay: Int = @stop_minutes, seconds_left = change.abs() * Int(@handling_seconds else 0)
      while seconds_left > 0 {
        stay += 1
        seconds_left -= 60
      }

      clock += stay
      standing += stay
      place = station
    }

    clock += try @minutes(place, van.base)
    if clock > van.shift { return none }
    driving = clock - standing
    all_driving += driving
    stops = routes[at].size.with_noun("stop")
    trips.push("{stops} drives {driving} min back at minute {clock} of {van.shift}")
  }

  var loads = List.filled_by(2, at => Int(@vans[at].load))
  var stocks = List.filled_by(3, at => Int(@stations[at].stock))
  (bikes_before, off_before) = (census(stocks, loads), @off_target(stocks))
  out_before = @out_of_range(stocks)
  var text = routes_text(routes) + "ledger\nminute van move station van load station stock\n"
  for (minute, van, at, change) in visits.sorted_by(visit => visit.0) {
    (load, stock) = (loads[van] + change, stocks[at] - change)
    (racks, docks) = (@vans[van].capacity(), @stations[at].capacity())
    if not (0 <= load <= racks and 0 <= stock <= docks) { return none }
    text.add("{minute} V{van} {move_text(change)} P{at} {loads[van]} -> {load} of {racks}")
    text.add(" {stocks[at]} -> {stock} of {docks}\n")
    loads[van] = load
    stocks[at] = stock
  }

  for at, trip in trips {
    text.add("van V{at} {trip} with {loads[at].with_noun("bike")}\n")
  }

  for at, stock in stocks {
    target = @stations[at].target
    if stock == target { continue }
    gap = if stock > target { "{stock - target} over" } else { "{target - stock} short" }
    text.add("unbalanced P{at} has {stock} wants {target} {gap}\n")
  }

  for at, stock in stocks {
    (low, high) = @range(at) else continue
    start = "outside P{at} has {stock} range {low} to {high}"
    if stock < low { text.add("{start} {low - stock} short\n") }
    if stock > high { text.add("{start} {stock - high} over\n") }
  }

  text.add("bikes before: {bikes_before}\nbikes after: {census(stocks, loads)}\n")
  if @keep is not none or @stations.any(s => s.margins is not none) {
    out_after = @out_of_range(stocks)
    text.add("out of range: {out_before.with_noun("bike")} before, {out_after} after\n")
  }

  text.add("off target: {off_before.with_noun("bike")} before, {@off_target(stocks)} after\n")
  text + "driving: {all_driving} min"
}

fn census(stocks: [Int], loads: [Int]) -> Text {
  "{stocks.sum()} docked + {loads.sum()} in vans = {stocks.sum() + loads.sum()}"
}

fn Town.off_target(self, stocks: [Int]) -> Int {
  var total = 0
  for at, stock in stocks { total += (stock - @stations[at].target).abs() }
  total
}

fn Town.out_of_range(self, stocks: [Int]) -> Int {
  var total = 0
  for at, stock in stocks {
    if @range(at) is some((low, high)) { total += max(0, max(low - stock, stock - high)) }
  }

  total
}
