import ./problem_file
import ./samples { drop, pick }

fn in_town(text: Str) -> PlanFile { parse(problem_file.parse(samples.town), text) }

test "a written plan reads back" {
  text = samples.town_routes + samples.town_ledger
  plan = in_town(text)
  expect plan.routes == [[pick(8, 0), drop(7, 1)], [drop(1, 2), drop(2, 1)]]
  expect plan.stop_lines == [[2, 3], [6, 7]]
  expect plan.ledger.size == 13 and plan.ledger[0].number == 9
}

test "routes may come in any order, and a van may be left out" {
  expect in_town("route Blue\ndrop 1 Park\nroute Red\npick 2 Hill").routes
    == [[pick(2, 0)], [drop(1, 2)]]
  plan = in_town("# by hand\nroute Blue\ndrop 1 Park  # quickly")
  expect plan.routes == [[], [drop(1, 2)]] and plan.ledger.is_empty()
}

fn complaint(text: Str) -> Text {
  _ = in_town(text) catch mistake { return "{mistake.line}: {mistake.message}" }
  "nothing"
}

test "mistakes are named, with their lines" {
  expect complaint("route Green") == "1: there's no van called Green"
  expect complaint("route Red\nroute Blue\nroute Red") == "3: Red already has a route"
  expect complaint("pick 1 Hill") == "1: expected `route VAN` before the first stop"
  expect complaint("route Red\npick 1 Yard") == "2: there's no station called Yard"
  expect complaint("route Red\npick -1 Hill")
    == "2: expected a whole number from 0 to 4294967295, but found -1"
  expect complaint("route Red\ntake 1 Hill")
    == "2: expected `route VAN`, `pick N STATION`, `drop N STATION` or `ledger`"
}

test "a stop below the ledger isn't ignored" {
  expect complaint("route Red\nledger\npick 1 Hill") == "3: routes have to come before the ledger"
}

test "an empty file isn't a plan" { expect complaint("# nothing\n") == "1: the plan is empty" }
