// Reads a plan file, which may have been edited by hand. README.md describes the format.
import ./lines { Line, Mistake, in_file, words_of }
import ./plan_format { are_route_lines, heading, last_heading, says_routes }
import ./problem { Problem, Route, Stop }

pub data PlanFile {
  routes: List<Route>,
  stop_lines: List<List<Int>>,  // The line number of each route's stops, for messages.
  ledger: List<Line>,  // The line `ledger` and all that follow it, or nothing if it has none.
}

pub fn parse(problem: Problem, text: Str) -> PlanFile {
  from text
  proved require problem.has_good_names()

  claim succeeds == plan_format.is_readable(in_file(text), problem)
  claim if succeeds {
    says_routes(plan_format.routes_part(in_file(text)), result.routes, problem)
      and words_of(result.ledger) == plan_format.ledger_part(in_file(text))
  }

  all = lines.list(text)

  // A failed command or a slip with > leaves an empty file, which mustn't pass as a good plan.
  if all.is_empty() { fail Mistake { line: 1, message: "the plan is empty" } }

  ledger_start = all.find_where(line => line.words == ["ledger"]) else all.size
  prove words_of(all[..ledger_start]) == plan_format.routes_part(in_file(text))
  var plan = parse_routes(problem, all[..ledger_start])
  check_has_no_routes(all[ledger_start..])
  plan.ledger.extend(all[ledger_start..])
  plan
}

// A stop in the ledger would be left out of the replay without a word.
fn check_has_no_routes(ledger: [Line]) {
  claim succeeds == plan_format.has_no_routes(words_of(ledger))

  for line in ledger {
    if line.words is ["route" | "pick" | "drop", ..] {
      fail line.mistake("routes have to come before the ledger")
    }
  }
}

fn parse_routes(problem: Problem, part: [Line]) -> PlanFile {
  from part
  proved require problem.has_good_names()

  claim succeeds == are_route_lines(words_of(part), problem)
  claim if succeeds {
    says_routes(words_of(part), result.routes, problem) and result.ledger.is_empty()
  }

  var routes = List.filled(problem.vans.size, Route())
  var stop_lines = List.filled(problem.vans.size, List<Int>())
  var routed_vans = List<Size>()
  stations = station_numbers(problem)
  spec file = words_of(part)
  for at, line in part {
    invariant are_route_lines(file[..at], problem) and says_routes(file[..at], routes, problem)
    invariant every van in routed_vans { van < problem.vans.size }
    invariant routed_vans.is_empty() == (at == 0)
    invariant if routed_vans.last() is some(van) {
      last_heading(file[..at]) == problem.vans[van].name
    }

    invariant every van, named in problem.vans {
      routed_vans.has(van) == any words in file[..at] { heading(words) == named.name }
    }

    prove file[at] == line.words and file[..at + 1] == file[..at] + [line.words]
    if line.words is ["route", name] {
      van = problem.vans.find_where(van => van.name == name)
        else fail line.mistake("there's no van called {name}")
      if routed_vans.has(van) { fail line.mistake("{name} already has a route") }
      routed_vans.push(van)
    } else {
      stop = parse_stop(line, stations)
      van = routed_vans.last() else fail line.mistake("expected `route VAN` before the first stop")
      routes[van].push(stop)
      stop_lines[van].push(line.number)
    }
  }

  PlanFile { routes, stop_lines, ledger: [] }
}

fn station_numbers(problem: Problem) -> Map<Text, Size> {
  claim every name, at in result { problem.stations.get(at)?.name == name }
  claim every station in problem.stations { result.has(station.name) }

  var numbers = Map<Text, Size>()
  for at, station in problem.stations { numbers[station.name] = at }
  numbers
}

fn parse_stop(line: Line, stations: Map<Text, Size>) -> Stop {
  (change, name) = match line.words {
    ["pick", bikes, name] => (Int(line.count(bikes)), name)
    ["drop", bikes, name] => (-Int(line.count(bikes)), name)
    else =>
      fail line.mistake("expected `route VAN`, `pick N STATION`, `drop N STATION` or `ledger`")
  }

  station = stations.get(name) else fail line.mistake("there's no station called {name}")
  Stop { station, change }
}
