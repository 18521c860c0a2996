// These tests run the real main on a simulated machine.
import server/scenarios { CommandResult, run_command, start_command, write_file }
import ./auditor { ShortRoute, Stops, Town, single_spaced }
import ./samples { town_ledger, town_outcome, town_routes }

fn with_tool(scene: fn()) {
  plan = town_routes + town_ledger
  scenarios.run(main, autostart: false, files: [("town", samples.town), ("plan", plan)], scene)
}

// Checks all that `plan` prints for this problem.
fn expect_plan(problem: Str, stdout: Str, options: Str = "") {
  with_tool(() => {
    write_file("given", problem)
    expect run_command("plan given {options}") == CommandResult { stdout }
  })
}

// Checks that `replay` prints this whole plan, when it's given just the plan's routes.
fn expect_replay(problem: Str, stdout: Str) {
  with_tool(() => {
    write_file("given", problem)
    expect run_command("replay given -", input: stdout.cut_text("ledger").0)
      == CommandResult { stdout }
  })
}

fn refusal(exit_code: u8, message: Str) -> CommandResult {
  CommandResult { exit_code, stderr: "rebalance: {message}\n" }
}

test "plan prints what it can do, even if targets are missed, and check accepts it" with scenarios {
  with_tool(() => {
    planned = run_command("plan town --effort 1")
    expect planned.exit_code == 0 and planned.stderr == ""
    expect planned.stdout.contains("off target:   21 bikes before, 2 after")
    expect planned.stdout.contains("\nunbalanced ")
    expect run_command("check town -", input: planned.stdout).stdout.contains("ledger is right")
  })
}

test "the auditor finds the same ledger as plan prints" (town: Town) with scenarios {
  with_tool(() => {
    write_file("any", town.text())
    planned = run_command("plan any --effort 1")
    expect planned.exit_code == 0
    expect town.audit(auditor.routes_in(planned.stdout)) == single_spaced(planned.stdout)
  })
}

test "the auditor and the tool agree on routes written by hand" (
  town: Town,
  first: ShortRoute,
  second: ShortRoute,
) with scenarios {
  routes: List<Stops> =
    [first, second].map(route => route.map(((at, change)) => (Int(at), Int(change))))
  with_tool(() => {
    write_file("any", town.text())
    replayed = run_command("replay any -", input: auditor.routes_text(routes))
    if town.audit(routes) is some(plan) {
      expect replayed.exit_code == 0 and single_spaced(replayed.stdout) == plan
      expect run_command("check any -", input: plan).stdout.contains("Its ledger is right")
    } else {
      expect replayed.exit_code == 1 and replayed.stdout == ""
      expect run_command("check any -", input: auditor.routes_text(routes)).exit_code == 1
    }
  })
}

test "a plan reads back whatever its stations and vans are called" with scenarios {
  name = each("ledger", "route", "pick", "7", "->", "Dock#1", "東京", "e\u{301}\u{200b}")
  with_tool(() => {
    write_file("odd", samples.town.replace("Hill", name).replace("Red", name))
    planned = run_command("plan odd --effort 1").stdout
    expect planned.contains("route {name}\n  pick 8 {name}\n")
    expect run_command("check odd -", input: planned).stdout.contains("ledger is right")
  })
}

test "check passes a good plan, and says how it ends" with scenarios {
  with_tool(() => {
    expect run_command("check town plan") == CommandResult {
      stdout: "The plan keeps every rule. Its ledger is right.\n\n{town_outcome}",
    }

    expect run_command("check town -", input: town_routes)
      == CommandResult { stdout: "The plan keeps every rule. It has no ledger.\n\n{town_outcome}" }
  })
}

test "a plan that breaks a rule gets exit code 1, and no ledger" with scenarios {
  command = each("check", "replay")
  with_tool(() => {
    write_file("edited", town_routes.replace("pick 8", "pick 9") + town_ledger)
    expect run_command("{command} town edited")
      == refusal(1, "edited:2: at minute 6, Red can't pick 9 at Hill: the van has room for 8 bikes")
  })
}

test "after a fair edit, replay writes a ledger that check accepts" with scenarios {
  with_tool(() => {
    write_file("edited", town_routes.replace("drop 7", "drop 8") + town_ledger)
    complaint = "the ledger should say `12 Red drop 8 Quay 8 -> 0 of 8 2 -> 10 of 12`"
    expect run_command("check town edited")
      == refusal(1, "edited:14: {complaint} (`rebalance replay` writes a new one)")
    replayed = run_command("replay town edited").stdout
    expect replayed.contains("unbalanced Quay  has 10  wants 9  1 over")
    expect run_command("check town -", input: replayed).exit_code == 0
  })
}

test "replay leaves an unedited plan as it is" with scenarios {
  with_tool(() => {
    expect run_command("replay town plan") == CommandResult { stdout: town_routes + town_ledger }
  })
}

test "a comment ends with its line, even if that ends in a bare carriage return" with scenarios {
  with_tool(() => {
    write_file("mac", "# Monday\r" + samples.town.replace("\n", "\r"))
    expect run_command("plan mac --effort 0") == run_command("plan town --effort 0")
    expect run_command("check town -", input: "route Red # early\rpick 9 Hill\r")
      == refusal(1, "-:2: at minute 6, Red can't pick 9 at Hill: the van has room for 8 bikes")
  })
}

test "input that can't be read gets exit code 2" with scenarios {
  with_tool(() => {
    expect run_command("check nowhere plan") == refusal(2, "nowhere: no such file or folder")
    expect run_command("check town -", input: [255]) == refusal(2, "-: this isn't UTF-8 text")
    expect run_command("check town -") == refusal(2, "-:1: the plan is empty")
    expect run_command("replay town -") == refusal(2, "-:1: the plan is empty")
    write_file("bad", "\ndepot")
    expect run_command("check bad plan") == refusal(2, "bad:2: expected `depot NAME`")
    expect run_command("check town").exit_code == 2
  })
}

test "every command refuses a problem with no stations, whatever the plan is" with scenarios {
  text = each(
    "",
    "\u{feff} \r\n",
    "# Monday\n\n# station Hill capacity 9 stock 8 target 3\n",
    "depot station\n",
    "depot Yard\ndepot Shed\nroad Yard Shed 4\nvan Red capacity 5 load 2 shift 60 base Yard\nstop 3\n",
  )
  with_tool(() => {
    write_file("bare", text)
    write_file("idle", "route Red\n")
    refused = refusal(2, "./bare:1: the problem has no stations")
    expect run_command("plan ./bare") == refused
    for command in ["check", "replay"] {
      expect run_command("{command} ./bare idle") == refused
      expect run_command("{command} ./bare -", input: "route Red\npick 5 Hill\n") == refused
      expect run_command("{command} ./bare nowhere") == refused
    }
  })
}

test "a mistake on a line is reported ahead of having no stations" with scenarios {
  with_tool(() => {
    write_file("bad", "depot Yard\nstaton Hill capacity 5 stock 5 target 2\n")
    keywords = "station, depot, van, road, oneway, stop, range, keep, handling"
    expect run_command("plan bad")
      == refusal(2, "bad:2: expected one of {keywords}, but found staton")

    // Roads are read in a later pass than places.
    write_file("bad", "depot Yard\nroad Yard Hill 4\n")
    expect run_command("plan bad") == refusal(2, "bad:2: there's no station or depot called Hill")
  })
}

test "every command refuses a range that leaves out its target" with scenarios {
  command = each("plan bad", "check bad plan", "replay bad plan")
  with_tool(() => {
    write_file("bad", "station Hill capacity 15 stock 4 target 8\nrange Hill 2 to 7\n")
    expect run_command(command) == refusal(2, "bad:2: Hill's range leaves out its target")
  })
}

test "one station is enough, even with no vans, no roads or nothing to move" with scenarios {
  with_tool(() => {
    write_file("lone", "station Hill capacity 5 stock 5 target 2\n")
    stdout = """
      ledger
      minute  van  move  station  van load  station stock

      unbalanced Hill  has 5  wants 2  3 over

      bikes before: 5 docked + 0 in vans = 5
      bikes after:  5 docked + 0 in vans = 5
      off target:   3 bikes before, 3 after
      driving:      0 min

      """
    expect run_command("plan lone") == CommandResult { stdout }
    expect run_command("replay lone -", input: stdout) == CommandResult { stdout }
    expect run_command("check lone -", input: stdout).exit_code == 0

    write_file("lone", "station Hill capacity 0 stock 0 target 0\n")
    planned = run_command("plan lone")
    expect planned.exit_code == 0 and planned.stdout.contains("0 bikes before, 0 after")
  })
}

test "a time that the file gives stands, even where other roads are quicker" with scenarios {
  text = """
    depot Yard
    station Mid capacity 10 stock 5 target 5
    station Far capacity 10 stock 0 target 4
    van Red capacity 4 load 4 shift 60 base Yard
    road Yard Far 100
    road Yard Mid 1
    road Mid Far 1
    """
  stdout = """
    route Red

    ledger
    minute  van  move  station  van load  station stock

    van Red  0 stops  drives 0 min  back at minute 0 of 60  with 4 bikes

    unbalanced Far  has 0  wants 4  4 short

    bikes before: 5 docked + 4 in vans = 9
    bikes after:  5 docked + 4 in vans = 9
    off target:   4 bikes before, 4 after
    driving:      0 min

    """
  expect_plan(text, stdout)
}

test "a reader that goes away ends the tool with 141" with scenarios {
  with_tool(() => {
    process = start_command("replay town plan")
    process.close_output()
    expect process.wait_for_exit(1m) == 141
  })
}

// Each van has time for one outlying station, and a short search often pairs them up wrongly.
const hub: Str = """
  station Hub capacity 30 stock 27 target 10
  station North capacity 10 stock 0 target 5
  station East capacity 10 stock 0 target 2
  station South capacity 10 stock 0 target 4
  station West capacity 10 stock 0 target 6
  van Red capacity 20 load 0 shift 20 base Hub
  van Blue capacity 20 load 0 shift 22 base Hub
  van Green capacity 20 load 0 shift 24 base Hub
  van Gold capacity 20 load 0 shift 26 base Hub
  road Hub North 10
  road Hub East 11
  road Hub South 12
  road Hub West 13
  """

const best_hub_plan: Str = """
  route Red
    pick 5 Hub
    drop 5 North

  route Blue
    pick 2 Hub
    drop 2 East

  route Green
    pick 4 Hub
    drop 4 South

  route Gold
    pick 6 Hub
    drop 6 West

  ledger
  minute  van    move    station  van load        station stock
       0  Red    pick 5  Hub       0 ->  5 of 20  27 -> 22 of 30
       0  Blue   pick 2  Hub       0 ->  2 of 20  22 -> 20 of 30
       0  Green  pick 4  Hub       0 ->  4 of 20  20 -> 16 of 30
       0  Gold   pick 6  Hub       0 ->  6 of 20  16 -> 10 of 30
      10  Red    drop 5  North     5 ->  0 of 20   0 ->  5 of 10
      11  Blue   drop 2  East      2 ->  0 of 20   0 ->  2 of 10
      12  Green  drop 4  South     4 ->  0 of 20   0 ->  4 of 10
      13  Gold   drop 6  West      6 ->  0 of 20   0 ->  6 of 10

  van Red    2 stops  drives 20 min  back at minute 20 of 20  with 0 bikes
  van Blue   2 stops  drives 22 min  back at minute 22 of 22  with 0 bikes
  van Green  2 stops  drives 24 min  back at minute 24 of 24  with 0 bikes
  van Gold   2 stops  drives 26 min  back at minute 26 of 26  with 0 bikes

  bikes before: 27 docked + 0 in vans = 27
  bikes after:  27 docked + 0 in vans = 27
  off target:   34 bikes before, 0 after
  driving:      92 min

  """

test "without --effort, the search is long enough to meet the hub's targets" with scenarios {
  expect_plan(hub, best_hub_plan, each("", "--seed 7"))
}

test "seeds can give different plans, and each repeats its own" with scenarios {
  with_tool(() => {
    write_file("hub", hub)
    var plans = Set<Text>()
    for seed in 1..=20 {
      planned = run_command("plan hub --effort 1 --seed {seed}")
      expect planned.exit_code == 0
      expect run_command("plan hub --effort 1 --seed {seed}") == planned
      _ = plans.add(planned.stdout)
    }

    expect plans.size > 1
  })
}

// The district is large enough that another effort or seed seldom ends in the same plan.
test "plan searches with the options given, or else with effort 100 and seed 1" with scenarios {
  set_time_limit(120s)
  (options, effort, seed) =
    each(("", 100, 1), ("--effort 0", 0, 1), ("--effort 2", 2, 1), ("--seed -7 --effort 3", 3, -7))
  text = samples.district(4, stop_minutes: 0)
  district = problem_file.parse(text)
  stdout = report.plan_text(district, planner.plan(district, u32(effort), seed))
  expect_plan(text, stdout, options)
}

const kept_town: Str = """
  depot Yard
  keep bikes 3 docks 4
  station Harbor capacity 24 stock 10 target 10
  station Kiosk capacity 3 stock 2 target 2
  station Closed capacity 10 stock 0 target 0
  station Mill capacity 16 stock 6 target 8
  van Red capacity 10 load 0 shift 60 base Yard
  road Yard Harbor 2
  road Harbor Kiosk 3
  road Kiosk Mill 4
  road Mill Closed 1
  """

const careless_routes: Str = """
  route Red
    pick 9 Harbor
    drop 1 Kiosk
    drop 8 Mill


  """

const careless_visits: Str = """
  ledger
  minute  van  move    station  van load        station stock
       2  Red  pick 9  Harbor    0 ->  9 of 10  10 ->  1 of 24
       5  Red  drop 1  Kiosk     9 ->  8 of 10   2 ->  3 of 3
       9  Red  drop 8  Mill      8 ->  0 of 10   6 -> 14 of 16

  van Red  3 stops  drives 18 min  back at minute 18 of 60  with 0 bikes


  """

const careless_outcome: Str = """
  unbalanced Harbor  has 1   wants 10  9 short
  unbalanced Kiosk   has 3   wants 2   1 over
  unbalanced Mill    has 14  wants 8   6 over

  outside Harbor  has 1   range 3 to 20  2 short
  outside Kiosk   has 3   range 2 to 2   1 over
  outside Mill    has 14  range 3 to 12  2 over

  bikes before: 18 docked + 0 in vans = 18
  bikes after:  18 docked + 0 in vans = 18
  out of range: 0 bikes before, 5 after
  off target:   2 bikes before, 16 after
  driving:      18 min

  """

test "a plan by hand may break ranges, and each station outside is named" with scenarios {
  plan = careless_routes + careless_visits + careless_outcome
  with_tool(() => {
    write_file("kept", kept_town)
    expect run_command("replay kept -", input: careless_routes) == CommandResult { stdout: plan }
    expect run_command("check kept -", input: plan) == CommandResult {
      stdout: "The plan keeps every rule. Its ledger is right.\n\n{careless_outcome}",
    }
  })
}

test "check refuses a ledger that leaves out the ranges" with scenarios {
  (start, line, words) = each(
    ("out", 22, "outside Harbor has 1 range 3 to 20 2 short"),
    ("out of", 25, "out of range: 0 bikes before, 5 after"),
  )
  plan = careless_routes + careless_visits + careless_outcome.replace("\n{start}", "\n# {start}")
  with_tool(() => {
    write_file("kept", kept_town)
    complaint = "the ledger should say `{words}` (`rebalance replay` writes a new one)"
    expect run_command("check kept -", input: plan) == refusal(1, "-:{line}: {complaint}")
  })
}

test "a station on its target lends just what an empty one needs" with scenarios {
  text = """
    depot Yard
    stop 2
    keep bikes 3 docks 2
    station Park capacity 20 stock 10 target 10
    station Hill capacity 15 stock 0 target 8
    van Red capacity 10 load 0 shift 30 base Yard
    road Yard Park 4
    road Park Hill 5
    road Yard Hill 6
    """
  stdout = """
    route Red
      pick 3 Park
      drop 3 Hill

    ledger
    minute  van  move    station  van load        station stock
         4  Red  pick 3  Park      0 ->  3 of 10  10 ->  7 of 20
        11  Red  drop 3  Hill      3 ->  0 of 10   0 ->  3 of 15

    van Red  2 stops  drives 15 min  back at minute 19 of 30  with 0 bikes

    unbalanced Park  has 7  wants 10  3 short
    unbalanced Hill  has 3  wants 8   5 short

    bikes before: 10 docked + 0 in vans = 10
    bikes after:  10 docked + 0 in vans = 10
    out of range: 3 bikes before, 0 after
    off target:   8 bikes before, 8 after
    driving:      15 min

    """
  expect_plan(text, stdout)
}

test "a station takes in spare bikes, to make room for a full one's" with scenarios {
  text = """
    range Pier 2 to 9
    depot Yard
    stop 2
    station Pier capacity 12 stock 12 target 6
    station Mill capacity 10 stock 4 target 5
    van Red capacity 4 load 4 shift 30 base Yard
    road Yard Mill 4
    road Mill Pier 5
    road Yard Pier 6
    keep bikes 1 docks 1
    """
  stdout = """
    route Red
      drop 3 Mill
      pick 3 Pier

    ledger
    minute  van  move    station  van load       station stock
         4  Red  drop 3  Mill      4 ->  1 of 4   4 ->  7 of 10
        11  Red  pick 3  Pier      1 ->  4 of 4  12 ->  9 of 12

    van Red  2 stops  drives 15 min  back at minute 19 of 30  with 4 bikes

    unbalanced Pier  has 9  wants 6  3 over
    unbalanced Mill  has 7  wants 5  2 over

    bikes before: 16 docked + 4 in vans = 20
    bikes after:  16 docked + 4 in vans = 20
    out of range: 3 bikes before, 0 after
    off target:   7 bikes before, 5 after
    driving:      15 min

    """
  expect_plan(text, stdout)
}

test "a far station's range comes before a near one's target" with scenarios {
  text = """
    depot Yard
    stop 2
    keep bikes 3 docks 0
    station Near capacity 20 stock 4 target 10
    station Far capacity 10 stock 0 target 1
    van Red capacity 6 load 6 shift 22 base Yard
    road Yard Near 3
    road Yard Far 10
    """
  stdout = """
    route Red
      drop 1 Far

    ledger
    minute  van  move    station  van load       station stock
        10  Red  drop 1  Far       6 ->  5 of 6   0 ->  1 of 10

    van Red  1 stop  drives 20 min  back at minute 22 of 22  with 5 bikes

    unbalanced Near  has 4  wants 10  6 short

    bikes before: 4 docked + 6 in vans = 10
    bikes after:  5 docked + 5 in vans = 10
    out of range: 1 bike before, 0 after
    off target:   7 bikes before, 6 after
    driving:      20 min

    """
  expect_plan(text, stdout)
}

test "a lender stops at its range, and a station with none doesn't lend" with scenarios {
  text = """
    stop 2
    station Hub capacity 20 stock 10 target 10
    station North capacity 10 stock 0 target 5
    station Southgate capacity 12 stock 0 target 6
    station Square capacity 20 stock 10 target 10
    range Hub 7 to 20
    range Southgate 4 to 10
    range North 4 to 8
    van Red capacity 6 load 0 shift 24 base North
    van Blue capacity 6 load 0 shift 28 base Southgate
    road Hub North 10
    road Hub Southgate 12
    road Southgate Square 4
    """
  stdout = """
    route Red
      pick 3 Hub
      drop 3 North

    route Blue

    ledger
    minute  van  move    station  van load       station stock
        10  Red  pick 3  Hub       0 ->  3 of 6  10 ->  7 of 20
        22  Red  drop 3  North     3 ->  0 of 6   0 ->  3 of 10

    van Red   2 stops  drives 20 min  back at minute 24 of 24  with 0 bikes
    van Blue  0 stops  drives 0 min   back at minute 0 of 28   with 0 bikes

    unbalanced Hub        has 7  wants 10  3 short
    unbalanced North      has 3  wants 5   2 short
    unbalanced Southgate  has 0  wants 6   6 short

    outside North      has 3  range 4 to 8   1 short
    outside Southgate  has 0  range 4 to 10  4 short

    bikes before: 20 docked + 0 in vans = 20
    bikes after:  20 docked + 0 in vans = 20
    out of range: 8 bikes before, 5 after
    off target:   11 bikes before, 11 after
    driving:      20 min

    """
  expect_plan(text, stdout)
}

const handled_town: Str = """
  depot Yard
  stop 2
  handling 30 seconds
  station Park capacity 20 stock 17 target 10
  station Hill capacity 15 stock 1 target 8
  van Red capacity 10 load 0 shift 90 base Yard
  road Yard Park 4
  road Park Hill 5
  road Yard Hill 6

  """

test "plan counts the time to handle each bike" with scenarios {
  stdout = """
    route Red
      pick 7 Park
      drop 7 Hill

    ledger
    minute  van  move    station  van load        station stock
         4  Red  pick 7  Park      0 ->  7 of 10  17 -> 10 of 20
        15  Red  drop 7  Hill      7 ->  0 of 10   1 ->  8 of 15

    van Red  2 stops  drives 15 min  back at minute 27 of 90  with 0 bikes

    bikes before: 18 docked + 0 in vans = 18
    bikes after:  18 docked + 0 in vans = 18
    off target:   14 bikes before, 0 after
    driving:      15 min

    """
  expect_plan(handled_town, stdout)
}

test "replay rounds handling up at each stop, and counts none at the base" with scenarios {
  stdout = """
    route Red
      pick 1 Park
      pick 3 Park
      pick 0 Hill
      drop 4 Hill

    ledger
    minute  van  move    station  van load        station stock
         4  Red  pick 1  Park      3 ->  4 of 10  17 -> 16 of 20
         7  Red  pick 3  Park      4 ->  7 of 10  16 -> 13 of 20
        15  Red  pick 0  Hill      7 ->  7 of 10   1 ->  1 of 15
        17  Red  drop 4  Hill      7 ->  3 of 10   1 ->  5 of 15

    van Red  4 stops  drives 15 min  back at minute 27 of 90  with 3 bikes

    unbalanced Park  has 13  wants 10  3 over
    unbalanced Hill  has 5   wants 8   3 short

    bikes before: 18 docked + 3 in vans = 21
    bikes after:  18 docked + 3 in vans = 21
    off target:   14 bikes before, 6 after
    driving:      15 min

    """
  expect_replay(
    handled_town.replace("30 seconds", "20 seconds").replace("load 0", "load 3"),
    stdout,
  )
}

test "a van that handles fewer bikes overtakes another" with scenarios {
  stdout = """
    route Red
      pick 5 Park
      drop 5 Hill

    route Tan
      pick 2 Park
      drop 2 Hill

    ledger
    minute  van  move    station  van load        station stock
         4  Red  pick 5  Park      0 ->  5 of 10  17 -> 12 of 20
         4  Tan  pick 2  Park      0 ->  2 of 10  12 -> 10 of 20
        11  Tan  drop 2  Hill      2 ->  0 of 10   1 ->  3 of 15
        14  Red  drop 5  Hill      5 ->  0 of 10   3 ->  8 of 15

    van Red  2 stops  drives 15 min  back at minute 25 of 90  with 0 bikes
    van Tan  2 stops  drives 15 min  back at minute 19 of 90  with 0 bikes

    bikes before: 18 docked + 0 in vans = 18
    bikes after:  18 docked + 0 in vans = 18
    off target:   14 bikes before, 0 after
    driving:      30 min

    """
  text = handled_town.replace("stop 2\nhandling 30 seconds\n", "")
    + "van Tan capacity 10 load 0 shift 90 base Yard\nhandling 60 seconds\n"
  expect_replay(text, stdout)
}

test "bikes that are lent take time too" with scenarios {
  stdout = """
    route Red
      pick 3 Park
      drop 3 Hill

    ledger
    minute  van  move    station  van load        station stock
         4  Red  pick 3  Park      0 ->  3 of 10  10 ->  7 of 20
        14  Red  drop 3  Hill      3 ->  0 of 10   0 ->  3 of 15

    van Red  2 stops  drives 15 min  back at minute 25 of 90  with 0 bikes

    unbalanced Park  has 7  wants 10  3 short
    unbalanced Hill  has 3  wants 8   5 short

    bikes before: 10 docked + 0 in vans = 10
    bikes after:  10 docked + 0 in vans = 10
    out of range: 3 bikes before, 0 after
    off target:   8 bikes before, 8 after
    driving:      15 min

    """
  text = handled_town
    .replace("30 seconds", "45 seconds")
    .replace("stock 17", "stock 10")
    .replace("stock 1 ", "stock 0 ")
  expect_plan(text + "keep bikes 3 docks 2\n", stdout)
}

test "a ledger that leaves out handling is right only if that takes no time" with scenarios {
  stdout = """
    route Red
      pick 7 Park
      drop 7 Hill

    ledger
    minute  van  move    station  van load        station stock
         4  Red  pick 7  Park      0 ->  7 of 10  17 -> 10 of 20
        11  Red  drop 7  Hill      7 ->  0 of 10   1 ->  8 of 15

    van Red  2 stops  drives 15 min  back at minute 19 of 90  with 0 bikes

    bikes before: 18 docked + 0 in vans = 18
    bikes after:  18 docked + 0 in vans = 18
    off target:   14 bikes before, 0 after
    driving:      15 min

    """
  with_tool(() => {
    for line in ["", "handling 0 seconds"] {
      write_file("instant", handled_town.replace("handling 30 seconds", line))
      expect run_command("plan instant") == CommandResult { stdout }
    }

    write_file("timed", handled_town)
    complaint = "the ledger should say `15 Red drop 7 Hill 7 -> 0 of 10 1 -> 8 of 15`"
    expect run_command("check timed -", input: stdout)
      == refusal(1, "-:8: {complaint} (`rebalance replay` writes a new one)")
  })
}

test "every command refuses a second handling line, or one in minutes" with scenarios {
  command = each("plan bad", "check bad plan", "replay bad plan")
  with_tool(() => {
    write_file("bad", handled_town + "handling 30 seconds\n")
    expect run_command(command) == refusal(2, "bad:10: the time to handle a bike is given twice")
    write_file("bad", handled_town.replace("30 seconds", "1 minutes"))
    expect run_command(command) == refusal(2, "bad:3: expected `handling N seconds`")
  })
}

// Red and Tan reach Quay in the same minute, and Tan needs the bikes that Red brings.
const tied_town: Str = """
  depot Yard
  stop 1
  station Quay capacity 6 stock 1 target 4
  station Hill capacity 9 stock 2 target 4
  van Red capacity 5 load 5 shift 20 base Yard
  van Tan capacity 5 load 0 shift 20 base Yard
  van Sky capacity 5 load 1 shift 20 base Hill
  road Yard Quay 4
  road Quay Hill 3

  """

const tied_routes: Str = """
  route Tan
    pick 2 Quay
    drop 2 Hill
  route Red
    drop 5 Quay
    drop 0 Quay

  """

test "vans that arrive together take turns in the problem's order, and not the plan's"
    with scenarios {
  stdout = """
    route Red
      drop 5 Quay
      pick 0 Quay

    route Tan
      pick 2 Quay
      drop 2 Hill

    route Sky

    ledger
    minute  van  move    station  van load       station stock
         4  Red  drop 5  Quay      5 ->  0 of 5   1 ->  6 of 6
         4  Tan  pick 2  Quay      0 ->  2 of 5   6 ->  4 of 6
         5  Red  pick 0  Quay      0 ->  0 of 5   4 ->  4 of 6
         8  Tan  drop 2  Hill      2 ->  0 of 5   2 ->  4 of 9

    van Red  2 stops  drives 8 min   back at minute 10 of 20  with 0 bikes
    van Tan  2 stops  drives 14 min  back at minute 16 of 20  with 0 bikes
    van Sky  0 stops  drives 0 min   back at minute 0 of 20   with 1 bike

    bikes before: 3 docked + 6 in vans = 9
    bikes after:  8 docked + 1 in vans = 9
    off target:   5 bikes before, 0 after
    driving:      22 min

    """
  red = "van Red capacity 5 load 5 shift 20 base Yard\n"
  with_tool(() => {
    write_file("tied", tied_town)
    expect run_command("replay tied -", input: tied_routes) == CommandResult { stdout }

    write_file("tied", tied_town.replace(red, "").replace("van Sky", red + "van Sky"))
    expect run_command("check tied -", input: tied_routes)
      == refusal(1, "-:2: at minute 4, Tan can't pick 2 at Quay: the station has 1 bike")
  })
}

test "check reads a problem and a plan whose lines end in different ways" with scenarios {
  stdout = """
    The plan keeps every rule. It has no ledger.

    bikes before: 3 docked + 6 in vans = 9
    bikes after:  8 docked + 1 in vans = 9
    off target:   5 bikes before, 0 after
    driving:      22 min

    """
  routes = tied_routes.replace("Tan", "Tan # by hand").replace("\n", "\r\n")
  with_tool(() => {
    write_file("mac", "# Monday\r" + tied_town.replace("\n", "\r"))
    expect run_command("check mac -", input: routes) == CommandResult { stdout }
  })
}

test "replay refuses a route that its handling takes past the shift" with scenarios {
  with_tool(() => {
    write_file("timed", tied_town + "handling 61 seconds\n")
    expect run_command("replay timed -", input: tied_routes)
      == refusal(1, "-:3: Tan is back at minute 22, but its shift ends at minute 20")
  })
}

test "replay refuses a stop that comes after the word ledger" with scenarios {
  with_tool(() => {
    write_file("tied", tied_town)
    expect run_command("replay tied -", input: "route Red\n  drop 3 Quay\nledger\n  drop 2 Hill\n")
      == refusal(2, "-:4: routes have to come before the ledger")
  })
}

test "a van with no time to drive refills its base, so that another can borrow more"
    with scenarios {
  text = """
    keep bikes 2 docks 0
    station Hub capacity 20 stock 10 target 10
    station Hill capacity 9 stock 0 target 8
    van Red capacity 9 load 0 shift 20 base Hub
    van Tan capacity 9 load 5 shift 0 base Hub
    road Hub Hill 10
    """
  stdout = """
    route Red
      pick 5 Hub
      drop 5 Hill

    route Tan
      drop 5 Hub

    ledger
    minute  van  move    station  van load       station stock
         0  Red  pick 5  Hub       0 ->  5 of 9  10 ->  5 of 20
         0  Tan  drop 5  Hub       5 ->  0 of 9   5 -> 10 of 20
        10  Red  drop 5  Hill      5 ->  0 of 9   0 ->  5 of 9

    van Red  2 stops  drives 20 min  back at minute 20 of 20  with 0 bikes
    van Tan  1 stop   drives 0 min   back at minute 0 of 0    with 0 bikes

    unbalanced Hill  has 5  wants 8  3 short

    bikes before: 10 docked + 5 in vans = 15
    bikes after:  15 docked + 0 in vans = 15
    out of range: 2 bikes before, 0 after
    off target:   8 bikes before, 3 after
    driving:      20 min

    """
  expect_plan(text, stdout)
}

test "the first draft borrows only the bikes that it has time to deliver" with scenarios {
  text = """
    handling 60 seconds
    keep bikes 7 docks 0
    station Park capacity 40 stock 30 target 30
    station Hill capacity 20 stock 0 target 15
    van Red capacity 20 load 0 shift 18 base Park
    road Park Hill 5
    """
  stdout = """
    route Red
      pick 4 Park
      drop 4 Hill

    ledger
    minute  van  move    station  van load        station stock
         0  Red  pick 4  Park      0 ->  4 of 20  30 -> 26 of 40
         9  Red  drop 4  Hill      4 ->  0 of 20   0 ->  4 of 20

    van Red  2 stops  drives 10 min  back at minute 18 of 18  with 0 bikes

    unbalanced Park  has 26  wants 30  4 short
    unbalanced Hill  has 4   wants 15  11 short

    outside Hill  has 4  range 7 to 20  3 short

    bikes before: 30 docked + 0 in vans = 30
    bikes after:  30 docked + 0 in vans = 30
    out of range: 7 bikes before, 3 after
    off target:   15 bikes before, 15 after
    driving:      10 min

    """
  expect_plan(text, stdout, "--effort 0")
}

test "a station with no way back is left outside its range" with scenarios {
  text = """
    depot Yard
    keep bikes 2 docks 0
    station Near capacity 9 stock 2 target 5
    station Pit capacity 9 stock 0 target 6
    van Red capacity 9 load 9 shift 60 base Yard
    road Yard Near 5
    oneway Yard Pit 1
    """
  stdout = """
    route Red
      drop 3 Near

    ledger
    minute  van  move    station  van load       station stock
         5  Red  drop 3  Near      9 ->  6 of 9   2 ->  5 of 9

    van Red  1 stop  drives 10 min  back at minute 10 of 60  with 6 bikes

    unbalanced Pit  has 0  wants 6  6 short

    outside Pit  has 0  range 2 to 9  2 short

    bikes before: 2 docked + 9 in vans = 11
    bikes after:  5 docked + 6 in vans = 11
    out of range: 2 bikes before, 2 after
    off target:   9 bikes before, 6 after
    driving:      10 min

    """
  expect_plan(text, stdout)
}
