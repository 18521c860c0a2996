// What the routes in a plan file mean, as README.md describes them. Only claims use this. A file is
// given as the words of each of its lines.
import ./lines { count_in }
import ./problem { Problem, Route, Stop }

pub spec fn ledger_start(file: [[[u8]]]) -> Int {
  file.find_where(words => words is ["ledger"]) else file.size
}

pub spec fn routes_part(file: [[[u8]]]) -> [[[u8]]] { file[..ledger_start(file)] }

pub spec fn ledger_part(file: [[[u8]]]) -> [[[u8]]] { file[ledger_start(file)..] }

// The van that a `route` line names.
pub spec fn heading(words: [[u8]]) -> [u8]? {
  if words is ["route", name] { name } else { none }
}

pub spec fn last_heading(part: [[[u8]]]) -> [u8]? {
  last = part.last() else return none
  heading(last) else last_heading(part[..part.size - 1])
}

// The lines between `route NAME` and the next route.
pub spec fn lines_under(name: [u8], part: [[[u8]]]) -> [[[u8]]] {
  last = part.last() else return []
  earlier = part[..part.size - 1]
  is_ours = heading(last) is none and last_heading(earlier) == name
  lines_under(name, earlier) + if is_ours { [last] } else { [] }
}

pub spec fn says_stop(words: [[u8]], stop: Stop, problem: Problem) -> Bool {
  words is [verb, bikes, name]
    and problem.stations.get(stop.station) is some(station)
    and station.name == name
    and count_in(bikes) is some(count)
    and ((verb == "pick" and stop.change == count) or (verb == "drop" and stop.change == -count))
}

// Each van has just the stops that are listed under its name, in that order.
pub spec fn says_routes(part: [[[u8]]], routes: [Route], problem: Problem) -> Bool {
  routes.size == problem.vans.size and every van, route in routes {
    listed = lines_under(problem.vans[van].name, part)
    listed.size == route.size and every at, stop in route { says_stop(listed[at], stop, problem) }
  }
}

// A line either begins the route of a van that has none yet, or is a stop on a route.
pub spec fn can_follow(words: [[u8]], earlier: [[[u8]]], problem: Problem) -> Bool {
  if heading(words) is some(name) {
    any van in problem.vans { van.name == name }
      and every other in earlier { heading(other) != name }
  } else {
    earlier.size > 0
      and words is ["pick" | "drop", bikes, name]
      and count_in(bikes) is not none
      and any station in problem.stations { station.name == name }
  }
}

pub spec fn are_route_lines(part: [[[u8]]], problem: Problem) -> Bool {
  every at, words in part { can_follow(words, part[..at], problem) }
}

// No route or stop hides in the ledger, where the replay wouldn't see it.
pub spec fn has_no_routes(part: [[[u8]]]) -> Bool {
  every words in part { words is not ["route" | "pick" | "drop", ..] }
}

pub spec fn is_readable(file: [[[u8]]], problem: Problem) -> Bool {
  file.size > 0 and are_route_lines(routes_part(file), problem) and has_no_routes(ledger_part(file))
}
