// Judges a plan file, and explains what's wrong in the terms of that file.
import ./ledger { Breach, Ledger }
import ./lines
import ./plan_file { PlanFile }
import ./problem { Problem }
import ./report { bikes_text }
import ./trip { Undrivable }

pub type Rejection = broken_rule(line: Int, message: Text) | wrong_ledger(line: Int, message: Text)

// Replays the routes, and takes no notice of the file's own ledger.
pub fn check_routes(problem: Problem, plan: PlanFile) -> Ledger {
  ledger.replay(problem, plan.routes) catch e {
    fail match e {
      Undrivable(reason) => explain_undrivable(problem, plan, reason)
      Breach(breach) => explain_breach(problem, plan, breach)
    }
  }
}

// If the file has a ledger, it has to say just what the replay does, apart from spacing and
// comments.
pub fn check_ledger(problem: Problem, plan: PlanFile, replayed: Ledger) {
  proved require report.can_report(problem, replayed)

  last_line = plan.ledger.last() else return
  true_text = report.ledger_text(problem, replayed)
  true_lines = lines.of(true_text).list()
  for at, true_line in true_lines {
    words = true_line.words.join(" ")
    line = plan.ledger.get(at)
      else fail Rejection.wrong_ledger(last_line.number, "the ledger ends before `{words}`")
    if line.words != true_line.words {
      fail Rejection.wrong_ledger(line.number, "the ledger should say `{words}`")
    }
  }

  if plan.ledger.get(true_lines.size) is some(extra) {
    fail Rejection.wrong_ledger(extra.number, "the ledger should have ended")
  }
}

fn explain_undrivable(problem: Problem, plan: PlanFile, reason: Undrivable) -> Rejection {
  match reason {
    :no_way(van, leg) => {
      name = problem.vans[van].name
      if plan.routes[van].get(leg) is some(stop) {
        station = problem.stations[stop.station].name
        :broken_rule(plan.stop_lines[van][leg], "no road takes {name} on to {station}")
      } else {
        :broken_rule(last_stop_line(plan, van), "no road takes {name} back to its base")
      }
    }
    :over_shift(van, back_at) => {
      late = problem.vans[van]
      message = "{late.name} is back at minute {back_at}, but its shift ends at minute {late.shift}"
      :broken_rule(last_stop_line(plan, van), message)
    }
  }
}

fn last_stop_line(plan: PlanFile, van: Size) -> Int {
  plan.stop_lines[van].last() else panic("a van with no stops is at its base from minute 0")
}

fn explain_breach(problem: Problem, plan: PlanFile, breach: Breach) -> Rejection {
  visit = breach.visit
  van = problem.vans[visit.van]
  station = problem.stations[visit.stop.station]
  reason = match breach.limit {
    :station_empty => "the station has {bikes_text(breach.stock)}"
    :station_full => "the station has room for {bikes_text(station.capacity - breach.stock)}"
    :van_empty => "the van has {bikes_text(breach.load)}"
    :van_full => "the van has room for {bikes_text(van.capacity - breach.load)}"
  }

  attempt = "{van.name} can't {report.move_text(visit.stop)} at {station.name}"
  line = plan.stop_lines[visit.van][visit.index]
  :broken_rule(line, "at minute {visit.minute}, {attempt}: {reason}")
}
