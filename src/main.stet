// The command line. This is the only module that reads files or prints.
import cli
import io
import system
import ./checker { Rejection }
import ./lines { Mistake }
import ./planner
import ./problem { Problem }
import ./problem_file
import ./problem_format
import ./report

// Plans van routes that rebalance shared bikes among docking stations, and checks such plans.
type Command =
  | plan(problem: cli.File, SearchOptions)  // find routes, and print them with their ledger
  | check(problem: cli.File, plan: cli.FileOrDash)  // replay a plan, and check its ledger too
  | replay(problem: cli.File, plan: cli.FileOrDash)  // print an edited plan with a new ledger

data SearchOptions {
  effort: u32 = planner.default_effort,  // how long to search; 0 gives a quick first draft
  seed: Int = 1,                         // another seed may find another plan
}

// These are the defaults that README.md promises.
claim SearchOptions {} == SearchOptions { effort: 100, seed: 1 }

Command is cli.Cli
SearchOptions is cli.Cli

data Failure { exit_code: u8, message: Text }

const exit_rejected: u8 = 1
const exit_bad_input: u8 = 2
const exit_output_lost: u8 = 3

fn main() -> u8 {
  command = cli.read<Command>("rebalance") catch e { return cli.report(e) }
  run(command) catch failure {
    return io.report(failure.exit_code, "rebalance: {system.unquoted_line(failure.message)}")
  }

  0
}

fn run(command: Command) {
  // Each command prints just the report on a ledger, for the problem that was read.
  claim if succeeds {
    any read_problem(_) returned problem {
      match command {
        :plan(_, _) => any planner.plan(given, _, _) returned planned {
          given == problem and io.printed() == report.plan_text(problem, planned)
        }
        :check(_, _) => any checker.check(given, _) returned passed {
          given == problem and io.printed() == verdict_text(problem, passed)
        }
        :replay(_, _) => any checker.replay(given, _) returned replayed {
          given == problem and io.printed() == report.plan_text(problem, replayed)
        }
      }
    }
  }

  // A file that has lost its stations never passes for a balanced town.
  claim if succeeds {
    every read_problem(_) returned problem { problem.stations.size > 0 }
  }

  // If the problem is refused, nothing else is read, and nothing is printed.
  claim if read_problem failed _ { fails and read_text.calls.size == 1 and io.printed() == "" }

  // The search gets the command's own effort and seed.
  claim before planner.plan(_, effort, seed) {
    command is :plan(_, options) and effort == options.effort and seed == options.seed
  }

  output = match command {
    :plan(problem_name, options) => make_plan(read_problem(problem_name), options)
    :check(problem_name, plan_name) => check_plan(read_problem(problem_name), plan_name)
    :replay(problem_name, plan_name) => replay_plan(read_problem(problem_name), plan_name)
  }

  io.with_stdout(add => add(output)) catch e {
    fail Failure { exit_code: exit_output_lost, message: "the output is incomplete: {e}" }
  }
}

fn make_plan(problem: Problem, options: SearchOptions) -> Text {
  proved require problem.has_good_names()

  report.plan_text(problem, planner.plan(problem, options.effort, options.seed))
}

fn check_plan(problem: Problem, file: cli.FileOrDash) -> Text {
  proved require problem.has_good_names()

  claim before checker.check(_, judged) {
    any read_text(_, _) returned contents { judged == contents }
  }

  verdict_text(problem, judge_file(file, text => checker.check(problem, text)))
}

fn verdict_text(problem: Problem, passed: checker.Passed) -> Text {
  proved require report.can_report(problem, passed.ledger)

  ledger_note = if passed.had_ledger { "Its ledger is right." } else { "It has no ledger." }
  "The plan keeps every rule. {ledger_note}\n\n{report.outcome_text(problem, passed.ledger)}"
}

fn replay_plan(problem: Problem, file: cli.FileOrDash) -> Text {
  proved require problem.has_good_names()

  claim before checker.replay(_, judged) {
    any read_text(_, _) returned contents { judged == contents }
  }

  report.plan_text(problem, judge_file(file, text => checker.replay(problem, text)))
}

// Reads a plan file for `judge`, and turns its refusal into the command's failure.
fn judge_file<T: Owned>(file: cli.FileOrDash, judge: fn(Str) -> T fails Mistake | Rejection) -> T {
  text = read_text(file.path(), file.text())
  judge(text) catch e {
    fail match e {
      Mistake(mistake) => bad_line(file.text(), mistake)
      Rejection(rejection) => rejected(file.text(), rejection)
    }
  }
}

fn read_problem(file: cli.File) -> Problem {
  claim if succeeds { result.has_good_names() }
  claim if succeeds {
    any read_text(_, _) returned contents {
      problem_format.says_problem(lines.in_file(contents), result)
    }
  }

  text = read_text(file.path(), file.text())
  problem_file.parse(text) catch e { fail bad_line(file.text(), e) }
}

// Reads standard input if there's no path.
fn read_text(path: Path?, name: Str) -> Text {
  bytes = io.reader_or_stdin(path).read_all() catch e {
    fail Failure { exit_code: exit_bad_input, message: "{e.unquoted()}" }
  }

  bytes.into_text()
    else fail Failure { exit_code: exit_bad_input, message: "{name}: this isn't UTF-8 text" }
}

fn bad_line(name: Str, mistake: Mistake) -> Failure {
  Failure { exit_code: exit_bad_input, message: "{name}:{mistake.line}: {mistake.message}" }
}

fn rejected(name: Str, rejection: Rejection) -> Failure {
  message = match rejection {
    :broken_rule(line, reason) => "{name}:{line}: {reason}"
    :wrong_ledger(line, reason) => "{name}:{line}: {reason} (`rebalance replay` writes a new one)"
  }

  Failure { exit_code: exit_rejected, message }
}
