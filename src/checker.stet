// Judges a plan file, and explains what's wrong in the terms of that file.
import ./ledger { Breach, Ledger }
import ./ledger_format { route_lines }
import ./lines { in_file }
import ./plan_file { PlanFile }
import ./plan_format { is_readable, ledger_part, routes_part, says_routes }
import ./problem { Problem, Route }
import ./report { bikes_text }
import ./trip { Undrivable }

part proofs/checker

pub type Rejection = broken_rule(line: Int, message: Text) | wrong_ledger(line: Int, message: Text)

pub data Passed { ledger: Ledger, had_ledger: Bool }

// The ledger is for the routes that the file gives, and they keep every rule.
pub spec fn is_replay_of(replayed: Ledger, file: [[[u8]]], problem: Problem) -> Bool {
  says_routes(routes_part(file), replayed.routes, problem) and replayed.keeps_rules(problem)
}

// If a file has a ledger, it has to say just what the replay does, apart from spacing and comments.
spec fn is_right_or_absent(part: [[[u8]]], replayed: Ledger, problem: Problem) -> Bool {
  part.size == 0
    or part == ledger_format.ledger_lines(problem, replayed.routes, replayed.timetable.visits)
}

pub fn check(problem: Problem, text: Str) -> Passed {
  proved require problem.has_good_names()

  // No plan passes unless it keeps the rules, and any ledger that it has is right.
  claim if succeeds {
    is_replay_of(result.ledger, in_file(text), problem)
      and is_right_or_absent(ledger_part(in_file(text)), result.ledger, problem)
      and result.had_ledger == (ledger_part(in_file(text)).size > 0)
  }

  // Every such plan passes, if it's well formed.
  claim every routes: List<Route> {
    if is_readable(in_file(text), problem)
        and says_routes(routes_part(in_file(text)), routes, problem) {
      if ledger.replay(problem, routes) returns replayed {
        if is_right_or_absent(ledger_part(in_file(text)), replayed, problem) { succeeds }
      }
    }
  }

  plan = read_plan(problem, text)
  replayed = check_routes(problem, plan)
  check_ledger(problem, plan, replayed)
  Passed { ledger: replayed, had_ledger: not plan.ledger.is_empty() }
}

// Whatever plan is printed reads back as the same routes, and passes the check. Only the proof and
// the tests use this.
pub fn printed_plan_passes(problem: Problem, routes: List<Route>) -> Bool {
  require routes.size == problem.vans.size
  require routes.all(route => route.all(stop => stop.station < problem.stations.size))
  proved require problem.has_good_names()

  claim result

  replayed = ledger.replay(problem, routes) catch _ { return true }
  text = report.plan_text(problem, replayed)
  spec in_ledger = ledger_format.ledger_lines(problem, routes, replayed.timetable.visits)
  proof routes_read_back(problem, routes)
  proof ledger_has_no_routes(problem, routes, replayed.timetable.visits)
  proof parts_read_back(problem, route_lines(problem, routes), in_ledger)
  passed = check(problem, text) catch _ { return false }
  proof has_one_meaning(problem, routes_part(in_file(text)), routes, passed.ledger.routes)
  passed.had_ledger and passed.ledger.routes == routes
}

// Replays the routes, and takes no notice of the file's own ledger.
pub fn replay(problem: Problem, text: Str) -> Ledger {
  proved require problem.has_good_names()

  claim if succeeds { is_replay_of(result, in_file(text), problem) }

  // A well-formed plan whose routes keep the rules is never refused, whatever its old ledger says.
  claim every routes: List<Route> {
    if is_readable(in_file(text), problem)
        and says_routes(routes_part(in_file(text)), routes, problem) {
      if ledger.replay(problem, routes) returns _ { succeeds }
    }
  }

  check_routes(problem, read_plan(problem, text))
}

fn read_plan(problem: Problem, text: Str) -> PlanFile {
  from text
  proved require problem.has_good_names()

  // The file can't be taken to give any routes but these.
  claim if succeeds {
    every routes: List<Route> {
      if says_routes(routes_part(in_file(text)), routes, problem) { routes == result.routes }
    }
  }

  plan = plan_file.parse(problem, text)
  prove every routes: List<Route> {
    if says_routes(routes_part(in_file(text)), routes, problem) { routes == plan.routes }
  } by {
    has_one_meaning(problem, routes_part(in_file(text)), routes, plan.routes)
  }

  plan
}

fn check_routes(problem: Problem, plan: PlanFile) -> Ledger {
  ledger.replay(problem, plan.routes) catch e {
    fail match e {
      Undrivable(reason) => explain_undrivable(problem, plan, reason)
      Breach(breach) => explain_breach(problem, plan, breach)
    }
  }
}

fn check_ledger(problem: Problem, plan: PlanFile, replayed: Ledger) {
  proved require report.can_report(problem, replayed)

  claim succeeds == is_right_or_absent(lines.words_of(plan.ledger), replayed, problem)

  last_line = plan.ledger.last() else return
  true_text = report.ledger_text(problem, replayed)
  true_lines = lines.list(true_text)
  spec true_words = ledger_format.ledger_lines(problem, replayed.routes, replayed.timetable.visits)
  for at, true_line in true_lines {
    invariant at <= plan.ledger.size and lines.words_of(plan.ledger)[..at] == true_words[..at]

    words = true_line.words.join(" ")
    line = plan.ledger.get(at)
      else fail Rejection.wrong_ledger(last_line.number, "the ledger ends before `{words}`")
    if line.words != true_line.words {
      fail Rejection.wrong_ledger(line.number, "the ledger should say `{words}`")
    }
  }

  if plan.ledger.get(true_lines.size) is some(extra) {
    fail Rejection.wrong_ledger(extra.number, "the ledger should have ended")
  }
}

fn explain_undrivable(problem: Problem, plan: PlanFile, reason: Undrivable) -> Rejection {
  match reason {
    :no_way(van, leg) => {
      name = problem.vans[van].name
      if plan.routes[van].get(leg) is some(stop) {
        station = problem.stations[stop.station].name
        :broken_rule(plan.stop_lines[van][leg], "no road takes {name} on to {station}")
      } else {
        :broken_rule(last_stop_line(plan, van), "no road takes {name} back to its base")
      }
    }
    :over_shift(van, back_at) => {
      late = problem.vans[van]
      message = "{late.name} is back at minute {back_at}, but its shift ends at minute {late.shift}"
      :broken_rule(last_stop_line(plan, van), message)
    }
  }
}

fn last_stop_line(plan: PlanFile, van: Size) -> Int {
  plan.stop_lines[van].last() else panic("a van with no stops is at its base from minute 0")
}

fn explain_breach(problem: Problem, plan: PlanFile, breach: Breach) -> Rejection {
  visit = breach.visit
  van = problem.vans[visit.van]
  station = problem.stations[visit.stop.station]
  reason = match breach.limit {
    :station_empty => "the station has {bikes_text(breach.stock)}"
    :station_full => "the station has room for {bikes_text(station.capacity - breach.stock)}"
    :van_empty => "the van has {bikes_text(breach.load)}"
    :van_full => "the van has room for {bikes_text(van.capacity - breach.load)}"
  }

  attempt = "{van.name} can't {report.move_text(visit.stop)} at {station.name}"
  line = plan.stop_lines[visit.van][visit.index]
  :broken_rule(line, "at minute {visit.minute}, {attempt}: {reason}")
}
