part of checker

import ../plan_format {
  are_route_lines, has_no_routes, heading, last_heading, lines_under, says_stop,
}
import ../problem { Stop }
import ../timetable { Visit }

proof fn has_one_meaning(problem: Problem, part: [[[u8]]], some_routes: [Route], others: [Route]) {
  require problem.has_good_names()
  require says_routes(part, some_routes, problem), says_routes(part, others, problem)

  claim some_routes == others
}

proof fn parts_read_back(problem: Problem, first: [[[u8]]], second: [[[u8]]]) {
  require are_route_lines(first, problem), second.size > 0, second[0] is ["ledger"]

  claim routes_part(first + second) == first and ledger_part(first + second) == second
}

proof fn ledger_has_no_routes(problem: Problem, routes: [Route], visits: [Visit]) {
  claim has_no_routes(ledger_format.ledger_lines(problem, routes, visits))

  prove has_no_routes(ledger_format.visit_lines(problem, visits))
  prove has_no_routes(ledger_format.van_lines(problem, routes, visits))
  prove has_no_routes(ledger_format.unbalanced_lines(problem, visits))
}

proof fn stop_reads_back(problem: Problem, stop: Stop) {
  require stop.station < problem.stations.size

  claim says_stop(ledger_format.stop_words(problem, stop), stop, problem)
}

// Stops that are added to the last route go to its van, and to no other.
proof fn stops_read_back(problem: Problem, earlier: [[[u8]]], name: [u8], stops: [[[u8]]]) {
  require are_route_lines(earlier, problem), last_heading(earlier) == name
  require every words in stops {
    any stop: Stop { says_stop(words, stop, problem) }
  }

  claim are_route_lines(earlier + stops, problem) and last_heading(earlier + stops) == name
  claim every van in problem.vans {
    lines_under(van.name, earlier + stops)
      == lines_under(van.name, earlier) + if van.name == name { stops } else { [] }
  }

  if stops.last() is some(last) {
    rest = stops[..stops.size - 1]
    stops_read_back(problem, earlier, name, rest)
  }
}

// It covers the first vans' routes too, for the induction.
proof fn routes_read_back(problem: Problem, routes: [Route]) {
  require problem.has_good_names(), routes.size <= problem.vans.size
  require every route in routes {
    every stop in route { stop.station < problem.stations.size }
  }

  claim are_route_lines(route_lines(problem, routes), problem)
  claim every at, van in problem.vans {
    lines_under(van.name, route_lines(problem, routes))
      == (routes.get(at) else []).map(stop => ledger_format.stop_words(problem, stop))
  }

  claim every van in problem.vans[routes.size..] {
    every words in route_lines(problem, routes) { heading(words) != van.name }
  }

  claim routes.size < problem.vans.size
    or says_routes(route_lines(problem, routes), routes, problem)

  prove every route in routes {
    every stop in route {
      says_stop(ledger_format.stop_words(problem, stop), stop, problem)
    }
  } by {
    stop_reads_back(problem, stop)
  }

  if routes.last() is some(route) {
    routes_read_back(problem, routes[..routes.size - 1])
    name = problem.vans[routes.size - 1].name
    earlier = route_lines(problem, routes[..routes.size - 1])
    headed = earlier + [["route", name]]
    prove are_route_lines(headed, problem) and last_heading(headed) == name

    stops = route.map(stop => ledger_format.stop_words(problem, stop))
    stops_read_back(problem, headed, name, stops)
  }
}
