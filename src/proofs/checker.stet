part of checker

proof fn has_one_meaning(problem: Problem, part: [[[u8]]], some_routes: [Route], others: [Route]) {
  require problem.has_good_names()
  require says_routes(part, some_routes, problem), says_routes(part, others, problem)

  claim some_routes == others

  prove every van, route in some_routes { route == others[van] } by {
    prove every at, stop in route { stop == others[van][at] }
  }
}
