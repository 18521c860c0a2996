// What `check` and `replay` make of a plan.
import server/scenarios { CommandResult, run_command, write_file }
import ../main { refusal, with_tool }
import ../samples { town_ledger, town_outcome, town_routes }

test "check passes a good plan, and says how it ends" with scenarios {
  with_tool(() => {
    expect run_command("check town plan") == CommandResult {
      stdout: "The plan keeps every rule. Its ledger is right.\n\n{town_outcome}",
    }

    expect run_command("check town -", input: town_routes)
      == CommandResult { stdout: "The plan keeps every rule. It has no ledger.\n\n{town_outcome}" }
  })
}

test "replay leaves an unedited plan as it is" with scenarios {
  with_tool(() => {
    expect run_command("replay town plan") == CommandResult { stdout: town_routes + town_ledger }
  })
}

test "after a fair edit, replay writes a ledger that check accepts" with scenarios {
  with_tool(() => {
    write_file("edited", town_routes.replace("drop 7", "drop 8") + town_ledger)
    complaint = "the ledger should say `12 Red drop 8 Quay 8 -> 0 of 8 2 -> 10 of 12`"
    expect run_command("check town edited")
      == refusal(1, "edited:14: {complaint} (`rebalance replay` writes a new one)")
    replayed = run_command("replay town edited").stdout
    expect replayed.contains("unbalanced Quay  has 10  wants 9  1 over")
    expect run_command("check town -", input: replayed).exit_code == 0
  })
}

test "a plan that breaks a rule gets exit code 1, and no ledger" with scenarios {
  command = each("check", "replay")
  with_tool(() => {
    write_file("edited", town_routes.replace("pick 8", "pick 9") + town_ledger)
    expect run_command("{command} town edited")
      == refusal(1, "edited:2: at minute 6, Red can't pick 9 at Hill: the van has room for 8 bikes")
  })
}

// Red and Tan reach Quay in the same minute, and Tan needs the bikes that Red brings.
const tied_town: Str = """
  depot Yard
  stop 1
  station Quay capacity 6 stock 1 target 4
  station Hill capacity 9 stock 2 target 4
  van Red capacity 5 load 5 shift 20 base Yard
  van Tan capacity 5 load 0 shift 20 base Yard
  van Sky capacity 5 load 1 shift 20 base Hill
  road Yard Quay 4
  road Quay Hill 3

  """

const tied_routes: Str = """
  route Tan
    pick 2 Quay
    drop 2 Hill
  route Red
    drop 5 Quay
    drop 0 Quay

  """

test "vans that arrive together take turns in the problem's order, and not the plan's"
    with scenarios {
  stdout = """
    route Red
      drop 5 Quay
      pick 0 Quay

    route Tan
      pick 2 Quay
      drop 2 Hill

    route Sky

    ledger
    minute  van  move    station  van load       station stock
         4  Red  drop 5  Quay      5 ->  0 of 5   1 ->  6 of 6
         4  Tan  pick 2  Quay      0 ->  2 of 5   6 ->  4 of 6
         5  Red  pick 0  Quay      0 ->  0 of 5   4 ->  4 of 6
         8  Tan  drop 2  Hill      2 ->  0 of 5   2 ->  4 of 9

    van Red  2 stops  drives 8 min   back at minute 10 of 20  with 0 bikes
    van Tan  2 stops  drives 14 min  back at minute 16 of 20  with 0 bikes
    van Sky  0 stops  drives 0 min   back at minute 0 of 20   with 1 bike

    bikes before: 3 docked + 6 in vans = 9
    bikes after:  8 docked + 1 in vans = 9
    off target:   5 bikes before, 0 after
    driving:      22 min

    """
  red = "van Red capacity 5 load 5 shift 20 base Yard\n"
  with_tool(() => {
    write_file("tied", tied_town)
    expect run_command("replay tied -", input: tied_routes) == CommandResult { stdout }

    write_file("tied", tied_town.replace(red, "").replace("van Sky", red + "van Sky"))
    expect run_command("check tied -", input: tied_routes)
      == refusal(1, "-:2: at minute 4, Tan can't pick 2 at Quay: the station has 1 bike")
  })
}

test "replay refuses a route that its handling takes past the shift" with scenarios {
  with_tool(() => {
    write_file("timed", tied_town + "handling 61 seconds\n")
    expect run_command("replay timed -", input: tied_routes)
      == refusal(1, "-:3: Tan is back at minute 22, but its shift ends at minute 20")
  })
}

test "replay refuses a stop that comes after the word ledger" with scenarios {
  with_tool(() => {
    write_file("tied", tied_town)
    expect run_command("replay tied -", input: "route Red\n  drop 3 Quay\nledger\n  drop 2 Hill\n")
      == refusal(2, "-:4: routes have to come before the ledger")
  })
}

test "check reads a problem and a plan whose lines end in different ways" with scenarios {
  stdout = """
    The plan keeps every rule. It has no ledger.

    bikes before: 3 docked + 6 in vans = 9
    bikes after:  8 docked + 1 in vans = 9
    off target:   5 bikes before, 0 after
    driving:      22 min

    """
  routes = tied_routes.replace("Tan", "Tan # by hand").replace("\n", "\r\n")
  with_tool(() => {
    write_file("mac", "# Monday\r" + tied_town.replace("\n", "\r"))
    expect run_command("check mac -", input: routes) == CommandResult { stdout }
  })
}

test "a comment ends with its line, even if that ends in a bare carriage return" with scenarios {
  with_tool(() => {
    write_file("mac", "# Monday\r" + samples.town.replace("\n", "\r"))
    expect run_command("plan mac --effort 0") == run_command("plan town --effort 0")
    expect run_command("check town -", input: "route Red # early\rpick 9 Hill\r")
      == refusal(1, "-:2: at minute 6, Red can't pick 9 at Hill: the van has room for 8 bikes")
  })
}
