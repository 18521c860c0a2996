import ./problem_file
import ./samples { town_ledger, town_routes }

const extra_places: Str = """
  station Island capacity 5 stock 0 target 0
  station Pit capacity 5 stock 0 target 0
  oneway Park Pit 1
  """

fn verdict(text: Str, problem_text: Str = samples.town) -> Text {
  town = problem_file.parse(problem_text)
  _ = check(town, text) catch Rejection(e) {
    return match e {
      :broken_rule(line, message) | :wrong_ledger(line, message) => "{line}: {message}"
    }
  }

  "passed"
}

test "a good plan passes, with its ledger or without" {
  expect verdict(town_routes + town_ledger) == "passed"
  expect verdict(town_routes) == "passed"
}

test "a stop that can't be made is explained" {
  expect verdict("route Blue\npick 2 Park")
    == "2: at minute 0, Blue can't pick 2 at Park: the station has 1 bike"
  expect verdict("route Blue\ndrop 1 Park\ndrop 3 Quay")
    == "3: at minute 5, Blue can't drop 3 at Quay: the van has 2 bikes"
  expect verdict("route Red\npick 3 Hill\npick 6 Hill")
    == "3: at minute 8, Red can't pick 6 at Hill: the van has room for 5 bikes"
  expect verdict(
    "route Red\npick 8 Hill\ndrop 3 Park\nroute Blue\ndrop 3 Park",
    samples.town.replace("30", "40"),
  ) == "3: at minute 15, Red can't drop 3 at Park: the station has room for 2 bikes"
}

test "a route that can't be driven is explained" {
  expect verdict("route Blue\npick 1 Hill")
    == "2: Blue is back at minute 16, but its shift ends at minute 12"
  town = samples.town + extra_places
  expect verdict("route Blue\ndrop 1 Island\ndrop 1 Park", town)
    == "2: no road takes Blue on to Island"
  expect verdict("route Blue\ndrop 1 Park\ndrop 1 Pit", town)
    == "3: no road takes Blue back to its base"
}

test "a ledger that no longer fits its routes is refused" {
  expect verdict(town_routes.replace("drop 7", "drop 6") + town_ledger)
    == "14: the ledger should say `12 Red drop 6 Quay 8 -> 2 of 8 2 -> 8 of 12`"
}

test "a ledger can't be cut short or added to" {
  expect verdict(town_routes + town_ledger.replace("driving:", "# driving:"))
    == "23: the ledger ends before `driving: 26 min`"
  expect verdict(town_routes + town_ledger + "all is well") == "25: the ledger should have ended"
}

test "no digit of a ledger can be changed" {
  for at, byte in town_ledger.bytes {
    if not byte.is_digit() { continue }
    forged = "{town_ledger[..at]}{if byte == '7' { 8 } else { 7 }}{town_ledger[at + 1..]}"
    expect verdict(town_routes + forged).contains("the ledger should say")
  }
}

test "a ledger's spacing and comments don't matter" {
  expect verdict(town_routes + town_ledger.replace("  ", "\t").replace("\n", " # seen\r\n"))
    == "passed"
}

type Small = Int where -3 <= it <= 3
type StationNumber = Int where 0 <= it <= 2
type ShortRoute = List<(StationNumber, Small)> where it.size <= 3

test "any plan that's printed passes, with the same routes" (red: ShortRoute, blue: ShortRoute) {
  routes: List<Route> =
    [red, blue].map(route => route.map(((at, bikes)) => samples.pick(bikes, at)))
  expect printed_plan_passes(problem_file.parse(samples.town), routes)
}
