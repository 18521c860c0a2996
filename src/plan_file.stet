// Reads a plan file, which may have been edited by hand. README.md describes the format.
import ./lines { Line, Mistake }
import ./problem { Problem, Route, Stop }

pub data PlanFile {
  routes: List<Route>,
  stop_lines: List<List<Int>>,  // The line number of each route's stops, for messages.
  ledger: List<Line>,  // The line `ledger` and all that follow it, or nothing if it has none.
}

pub fn parse(problem: Problem, text: Str) -> PlanFile {
  from text

  var plan = PlanFile {
    routes: List.filled(problem.vans.size, Route()),
    stop_lines: List.filled(problem.vans.size, List<Int>()),
    ledger: [],
  }

  stations =
    Map.of_pairs(List.filled_by(problem.stations.size, at => (problem.stations[at].name, at)))
  var routed_vans = List<Size>()
  for line in lines.of(text) {
    if line.words == ["ledger"] or not plan.ledger.is_empty() {
      // A stop down here would be left out of the replay without a word.
      if line.words[0] is "route" | "pick" | "drop" {
        fail line.mistake("routes have to come before the ledger")
      }

      plan.ledger.push(line)
    } else if line.words is ["route", name] {
      van = problem.vans.find_where(van => van.name == name)
        else fail line.mistake("there's no van called {name}")
      if routed_vans.has(van) { fail line.mistake("{name} already has a route") }
      routed_vans.push(van)
    } else {
      stop = parse_stop(line, stations)
      van = routed_vans.last() else fail line.mistake("expected `route VAN` before the first stop")
      plan.routes[van].push(stop)
      plan.stop_lines[van].push(line.number)
    }
  }

  // A failed command or a slip with > leaves an empty file, which mustn't pass as a good plan.
  if routed_vans.is_empty() and plan.ledger.is_empty() {
    fail Mistake { line: 1, message: "the plan is empty" }
  }

  plan
}

fn parse_stop(line: Line, stations: Map<Text, Int>) -> Stop {
  (change, name) = match line.words {
    ["pick", bikes, name] => (Int(line.count(bikes)), name)
    ["drop", bikes, name] => (-Int(line.count(bikes)), name)
    else =>
      fail line.mistake("expected `route VAN`, `pick N STATION`, `drop N STATION` or `ledger`")
  }

  station = stations.get(name) else fail line.mistake("there's no station called {name}")
  Stop { station, change }
}
