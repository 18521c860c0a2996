import ./problem { Stop }
import ./problem_file
import ./samples { drop, pick }

const hill = 0
const quay = 1

// Red reaches Quay at minute 5. Blue reaches it at `blue_arrives`.
fn town(blue_arrives: Int = 5) -> Problem {
  problem_file.parse("""
    station Hill capacity 9 stock 7 target 0
    station Quay capacity 4 stock 1 target 4
    depot North
    depot South
    van Red  capacity 5 load 3 shift 24 base North
    van Blue capacity 4 load 2 shift 30 base South
    road North Quay 5
    road South Quay {blue_arrives}
    road Quay Hill 3
    stop 1
    """)
}

test "a ledger follows two vans through one station" {
  ledger = replay(town(6), [[drop(3, quay), pick(5, hill)], [pick(2, quay)]])
  expect ledger.entries
    == [Entry { load: 0, stock: 4 }, Entry { load: 4, stock: 2 }, Entry { load: 5, stock: 2 }]
  expect ledger.loads == [5, 4] and ledger.stocks == [2, 2]
}

test "each limit stops a plan that's one bike over it" {
  expect replay(town(), [[pick(2, quay)], []]) fails Breach { limit: :station_empty, .. }
  expect replay(town(), [[pick(3, hill)], []]) fails Breach { limit: :van_full, .. }
  expect replay(town(), [[], [drop(3, quay)]]) fails Breach { limit: :van_empty, .. }
  expect replay(town(), [[drop(3, hill)], []]) fails Breach { limit: :station_full, .. }
}

test "two drops that each fit can overfill a station together" {
  expect replay(town(), [[drop(2, quay)], [drop(2, quay)]]) fails Breach {
    limit: :station_full,
    load: 2,
    stock: 3,
    ..,
  }
}

test "a van can't collect bikes before another has left them" {
  routes: List<Route> = [[drop(3, quay)], [pick(2, quay)]]
  expect replay(town(blue_arrives: 4), routes) fails Breach { limit: :station_empty, .. }
  expect replay(town(blue_arrives: 6), routes).stocks[quay] == 2
}

test "in the same minute, the van that's listed first goes first" {
  expect replay(town(), [[drop(3, quay)], [pick(2, quay)]]).stocks[quay] == 2
  expect replay(town(), [[pick(2, quay)], [drop(2, quay)]]) fails Breach {
    limit: :station_empty,
    ..,
  }
}

type SmallStop { station: StationNumber, change: SmallChange }
type StationNumber = Int where 0 <= it <= 1
type SmallChange = Int where -2 <= it <= 2
type ShortRoute = List<SmallStop> where it.size <= 5
type Minute = Int where 3 <= it <= 7

// The model ticks through the minutes of `town`, and hands over one bike at a time. It returns the
// final loads and stocks, or none if the plan can't be carried out.
fn act_out(routes: [Route], blue_arrives: Int) -> List<Int>? {
  var held: List<Int> = [3, 2, 7, 1]
  capacities = [5, 4, 9, 4]
  to_quay = [5, blue_arrives]
  shifts = [24, 30]
  var next = [0, 0], due = [0, 0]
  for van, route in routes {
    if route.first() is some(stop) {
      due[van] = to_quay[van] + if stop.station == hill { 3 } else { 0 }
    }
  }

  for minute in 0..100 {
    for van, route in routes {
      if due[van] != minute { continue }
      stop = route.get(next[van]) else continue
      (giver, taker) = if stop.change > 0 {
        (2 + stop.station, van)
      } else {
        (van, 2 + stop.station)
      }

      for _ in 0..stop.change.abs() {
        if held[giver] == 0 or held[taker] == capacities[taker] { return none }
        held[giver] -= 1
        held[taker] += 1
      }

      next[van] += 1
      due[van] += 1 + match route.get(next[van]) {
        some(following) => if following.station == stop.station { 0 } else { 3 }
        none => to_quay[van] + if stop.station == hill { 3 } else { 0 }
      }
    }
  }

  if due[0] > shifts[0] or due[1] > shifts[1] { none } else { held }
}

test "matches a model that hands over one bike at a time" (
  red: ShortRoute,
  blue: ShortRoute,
  blue_arrives: Minute,
) {
  routes: List<Route> =
    [red, blue].map(route => route.map(stop => Stop { station: stop.station, change: stop.change }))
  expected = act_out(routes, blue_arrives)
  ledger = replay(town(blue_arrives), routes) catch _ {
    expect expected is none
    return
  }

  expect expected == (ledger.loads + ledger.stocks).map(bikes => Int(bikes))
}
