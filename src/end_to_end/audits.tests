// Compares the whole tool with the auditor, on generated towns.
import server/scenarios { run_command, write_file }
import ../auditor { ShortRoute, Stops, Town, single_spaced }
import ../main { with_tool }

test "the auditor finds the same ledger as plan prints" (town: Town) with scenarios {
  with_tool(() => {
    write_file("any", town.text())
    planned = run_command("plan any --effort 1")
    expect planned.exit_code == 0
    expect town.audit(auditor.routes_in(planned.stdout)) == single_spaced(planned.stdout)
  })
}

test "the auditor and the tool agree on routes written by hand" (
  town: Town,
  first: ShortRoute,
  second: ShortRoute,
) with scenarios {
  routes: List<Stops> =
    [first, second].map(route => route.map(((at, change)) => (Int(at), Int(change))))
  with_tool(() => {
    write_file("any", town.text())
    replayed = run_command("replay any -", input: auditor.routes_text(routes))
    if town.audit(routes) is some(plan) {
      expect replayed.exit_code == 0 and single_spaced(replayed.stdout) == plan
      expect run_command("check any -", input: plan).stdout.contains("Its ledger is right")
    } else {
      expect replayed.exit_code == 1 and replayed.stdout == ""
      expect run_command("check any -", input: auditor.routes_text(routes)).exit_code == 1
    }
  })
}
