// What `plan` prints, and what its options do.
import server/scenarios { CommandResult, run_command, write_file }
import ../main { expect_plan, with_tool }
import ../planner
import ../problem_file
import ../report
import ../samples
import ../towns

test "plan prints what it can do, even if targets are missed, and check accepts it" with scenarios {
  with_tool(() => {
    planned = run_command("plan town --effort 1")
    expect planned.exit_code == 0 and planned.stderr == ""
    expect planned.stdout.contains("off target:   21 bikes before, 2 after")
    expect planned.stdout.contains("\nunbalanced ")
    expect run_command("check town -", input: planned.stdout).stdout.contains("ledger is right")
  })
}

test "a plan reads back whatever its stations and vans are called" with scenarios {
  name = each("ledger", "route", "pick", "7", "->", "Dock#1", "東京", "e\u{301}\u{200b}")
  with_tool(() => {
    write_file("odd", samples.town.replace("Hill", name).replace("Red", name))
    planned = run_command("plan odd --effort 1").stdout
    expect planned.contains("route {name}\n  pick 8 {name}\n")
    expect run_command("check odd -", input: planned).stdout.contains("ledger is right")
  })
}

test "one station is enough, even with no vans, no roads or nothing to move" with scenarios {
  with_tool(() => {
    write_file("lone", "station Hill capacity 5 stock 5 target 2\n")
    stdout = """
      ledger
      minute  van  move  station  van load  station stock

      unbalanced Hill  has 5  wants 2  3 over

      bikes before: 5 docked + 0 in vans = 5
      bikes after:  5 docked + 0 in vans = 5
      off target:   3 bikes before, 3 after
      driving:      0 min

      """
    expect run_command("plan lone") == CommandResult { stdout }
    expect run_command("replay lone -", input: stdout) == CommandResult { stdout }
    expect run_command("check lone -", input: stdout).exit_code == 0

    write_file("lone", "station Hill capacity 0 stock 0 target 0\n")
    planned = run_command("plan lone")
    expect planned.exit_code == 0 and planned.stdout.contains("0 bikes before, 0 after")
  })
}

test "a time that the file gives stands, even where other roads are quicker" with scenarios {
  text = """
    depot Yard
    station Mid capacity 10 stock 5 target 5
    station Far capacity 10 stock 0 target 4
    van Red capacity 4 load 4 shift 60 base Yard
    road Yard Far 100
    road Yard Mid 1
    road Mid Far 1
    """
  stdout = """
    route Red

    ledger
    minute  van  move  station  van load  station stock

    van Red  0 stops  drives 0 min  back at minute 0 of 60  with 4 bikes

    unbalanced Far  has 0  wants 4  4 short

    bikes before: 5 docked + 4 in vans = 9
    bikes after:  5 docked + 4 in vans = 9
    off target:   4 bikes before, 4 after
    driving:      0 min

    """
  expect_plan(text, stdout)
}

// Each van has time for one outlying station, and a short search often pairs them up wrongly.
const hub: Str = """
  station Hub capacity 30 stock 27 target 10
  station North capacity 10 stock 0 target 5
  station East capacity 10 stock 0 target 2
  station South capacity 10 stock 0 target 4
  station West capacity 10 stock 0 target 6
  van Red capacity 20 load 0 shift 20 base Hub
  van Blue capacity 20 load 0 shift 22 base Hub
  van Green capacity 20 load 0 shift 24 base Hub
  van Gold capacity 20 load 0 shift 26 base Hub
  road Hub North 10
  road Hub East 11
  road Hub South 12
  road Hub West 13
  """

const best_hub_plan: Str = """
  route Red
    pick 5 Hub
    drop 5 North

  route Blue
    pick 2 Hub
    drop 2 East

  route Green
    pick 4 Hub
    drop 4 South

  route Gold
    pick 6 Hub
    drop 6 West

  ledger
  minute  van    move    station  van load        station stock
       0  Red    pick 5  Hub       0 ->  5 of 20  27 -> 22 of 30
       0  Blue   pick 2  Hub       0 ->  2 of 20  22 -> 20 of 30
       0  Green  pick 4  Hub       0 ->  4 of 20  20 -> 16 of 30
       0  Gold   pick 6  Hub       0 ->  6 of 20  16 -> 10 of 30
      10  Red    drop 5  North     5 ->  0 of 20   0 ->  5 of 10
      11  Blue   drop 2  East      2 ->  0 of 20   0 ->  2 of 10
      12  Green  drop 4  South     4 ->  0 of 20   0 ->  4 of 10
      13  Gold   drop 6  West      6 ->  0 of 20   0 ->  6 of 10

  van Red    2 stops  drives 20 min  back at minute 20 of 20  with 0 bikes
  van Blue   2 stops  drives 22 min  back at minute 22 of 22  with 0 bikes
  van Green  2 stops  drives 24 min  back at minute 24 of 24  with 0 bikes
  van Gold   2 stops  drives 26 min  back at minute 26 of 26  with 0 bikes

  bikes before: 27 docked + 0 in vans = 27
  bikes after:  27 docked + 0 in vans = 27
  off target:   34 bikes before, 0 after
  driving:      92 min

  """

test "without --effort, the search is long enough to meet the hub's targets" with scenarios {
  expect_plan(hub, best_hub_plan, each("", "--seed 7"))
}

test "seeds can give different plans, and each repeats its own" with scenarios {
  with_tool(() => {
    write_file("hub", hub)
    var plans = Set<Text>()
    for seed in 1..=20 {
      planned = run_command("plan hub --effort 1 --seed {seed}")
      expect planned.exit_code == 0
      expect run_command("plan hub --effort 1 --seed {seed}") == planned
      _ = plans.add(planned.stdout)
    }

    expect plans.size > 1
  })
}

// The grid is large enough that another effort or seed seldom ends in the same plan.
test "plan searches with the options given, or else with effort 100 and seed 1" with scenarios {
  set_time_limit(120s)
  (options, effort, seed) =
    each(("", 100, 1), ("--effort 0", 0, 1), ("--effort 2", 2, 1), ("--seed -7 --effort 3", 3, -7))
  text = towns.grid(4, stop_minutes: 0)
  town = problem_file.parse(text)
  stdout = report.plan_text(town, planner.plan(town, u32(effort), seed))
  expect_plan(text, stdout, options)
}
