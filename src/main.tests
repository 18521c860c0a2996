// Runs the real main on a simulated machine. The tests in end_to_end/ use these helpers, and have a
// file for each subject.
import server/scenarios { CommandResult, run_command, start_command, write_file }
import ./samples { town_ledger, town_routes }

// The machine starts with the sample town in the file `town`, and a good plan for it in `plan`.
pub fn with_tool(scene: fn()) {
  plan = town_routes + town_ledger
  scenarios.run(main, autostart: false, files: [("town", samples.town), ("plan", plan)], scene)
}

// Checks all that `plan` prints for this problem.
pub fn expect_plan(problem: Str, stdout: Str, options: Str = "") {
  with_tool(() => {
    write_file("given", problem)
    expect run_command("plan given {options}") == CommandResult { stdout }
  })
}

// Checks that `replay` prints this whole plan, when it's given just the plan's routes.
pub fn expect_replay(problem: Str, stdout: Str) {
  with_tool(() => {
    write_file("given", problem)
    expect run_command("replay given -", input: stdout.cut_text("ledger").0)
      == CommandResult { stdout }
  })
}

pub fn refusal(exit_code: u8, message: Str) -> CommandResult {
  CommandResult { exit_code, stderr: "rebalance: {message}\n" }
}

test "a reader that goes away ends the tool with 141" with scenarios {
  with_tool(() => {
    process = start_command("replay town plan")
    process.close_output()
    expect process.wait_for_exit(1m) == 141
  })
}
