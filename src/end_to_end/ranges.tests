// How the commands serve ranges, and report on them.
import server/scenarios { CommandResult, run_command, write_file }
import ../main { expect_plan, refusal, with_tool }

test "a station on its target lends just what an empty one needs" with scenarios {
  text = """
    depot Yard
    stop 2
    keep bikes 3 docks 2
    station Park capacity 20 stock 10 target 10
    station Hill capacity 15 stock 0 target 8
    van Red capacity 10 load 0 shift 30 base Yard
    road Yard Park 4
    road Park Hill 5
    road Yard Hill 6
    """
  stdout = """
    route Red
      pick 3 Park
      drop 3 Hill

    ledger
    minute  van  move    station  van load        station stock
         4  Red  pick 3  Park      0 ->  3 of 10  10 ->  7 of 20
        11  Red  drop 3  Hill      3 ->  0 of 10   0 ->  3 of 15

    van Red  2 stops  drives 15 min  back at minute 19 of 30  with 0 bikes

    unbalanced Park  has 7  wants 10  3 short
    unbalanced Hill  has 3  wants 8   5 short

    bikes before: 10 docked + 0 in vans = 10
    bikes after:  10 docked + 0 in vans = 10
    out of range: 3 bikes before, 0 after
    off target:   8 bikes before, 8 after
    driving:      15 min

    """
  expect_plan(text, stdout)
}

test "a station takes in spare bikes, to make room for a full one's" with scenarios {
  text = """
    range Pier 2 to 9
    depot Yard
    stop 2
    station Pier capacity 12 stock 12 target 6
    station Mill capacity 10 stock 4 target 5
    van Red capacity 4 load 4 shift 30 base Yard
    road Yard Mill 4
    road Mill Pier 5
    road Yard Pier 6
    keep bikes 1 docks 1
    """
  stdout = """
    route Red
      drop 3 Mill
      pick 3 Pier

    ledger
    minute  van  move    station  van load       station stock
         4  Red  drop 3  Mill      4 ->  1 of 4   4 ->  7 of 10
        11  Red  pick 3  Pier      1 ->  4 of 4  12 ->  9 of 12

    van Red  2 stops  drives 15 min  back at minute 19 of 30  with 4 bikes

    unbalanced Pier  has 9  wants 6  3 over
    unbalanced Mill  has 7  wants 5  2 over

    bikes before: 16 docked + 4 in vans = 20
    bikes after:  16 docked + 4 in vans = 20
    out of range: 3 bikes before, 0 after
    off target:   7 bikes before, 5 after
    driving:      15 min

    """
  expect_plan(text, stdout)
}

test "a far station's range comes before a near one's target" with scenarios {
  text = """
    depot Yard
    stop 2
    keep bikes 3 docks 0
    station Near capacity 20 stock 4 target 10
    station Far capacity 10 stock 0 target 1
    van Red capacity 6 load 6 shift 22 base Yard
    road Yard Near 3
    road Yard Far 10
    """
  stdout = """
    route Red
      drop 1 Far

    ledger
    minute  van  move    station  van load       station stock
        10  Red  drop 1  Far       6 ->  5 of 6   0 ->  1 of 10

    van Red  1 stop  drives 20 min  back at minute 22 of 22  with 5 bikes

    unbalanced Near  has 4  wants 10  6 short

    bikes before: 4 docked + 6 in vans = 10
    bikes after:  5 docked + 5 in vans = 10
    out of range: 1 bike before, 0 after
    off target:   7 bikes before, 6 after
    driving:      20 min

    """
  expect_plan(text, stdout)
}

test "a lender stops at its range, and a station with none doesn't lend" with scenarios {
  text = """
    stop 2
    station Hub capacity 20 stock 10 target 10
    station North capacity 10 stock 0 target 5
    station Southgate capacity 12 stock 0 target 6
    station Square capacity 20 stock 10 target 10
    range Hub 7 to 20
    range Southgate 4 to 10
    range North 4 to 8
    van Red capacity 6 load 0 shift 24 base North
    van Blue capacity 6 load 0 shift 28 base Southgate
    road Hub North 10
    road Hub Southgate 12
    road Southgate Square 4
    """
  stdout = """
    route Red
      pick 3 Hub
      drop 3 North

    route Blue

    ledger
    minute  van  move    station  van load       station stock
        10  Red  pick 3  Hub       0 ->  3 of 6  10 ->  7 of 20
        22  Red  drop 3  North     3 ->  0 of 6   0 ->  3 of 10

    van Red   2 stops  drives 20 min  back at minute 24 of 24  with 0 bikes
    van Blue  0 stops  drives 0 min   back at minute 0 of 28   with 0 bikes

    unbalanced Hub        has 7  wants 10  3 short
    unbalanced North      has 3  wants 5   2 short
    unbalanced Southgate  has 0  wants 6   6 short

    outside North      has 3  range 4 to 8   1 short
    outside Southgate  has 0  range 4 to 10  4 short

    bikes before: 20 docked + 0 in vans = 20
    bikes after:  20 docked + 0 in vans = 20
    out of range: 8 bikes before, 5 after
    off target:   11 bikes before, 11 after
    driving:      20 min

    """
  expect_plan(text, stdout)
}

test "a van with no time to drive refills its base, so that another can borrow more"
    with scenarios {
  text = """
    keep bikes 2 docks 0
    station Hub capacity 20 stock 10 target 10
    station Hill capacity 9 stock 0 target 8
    van Red capacity 9 load 0 shift 20 base Hub
    van Tan capacity 9 load 5 shift 0 base Hub
    road Hub Hill 10
    """
  stdout = """
    route Red
      pick 5 Hub
      drop 5 Hill

    route Tan
      drop 5 Hub

    ledger
    minute  van  move    station  van load       station stock
         0  Red  pick 5  Hub       0 ->  5 of 9  10 ->  5 of 20
         0  Tan  drop 5  Hub       5 ->  0 of 9   5 -> 10 of 20
        10  Red  drop 5  Hill      5 ->  0 of 9   0 ->  5 of 9

    van Red  2 stops  drives 20 min  back at minute 20 of 20  with 0 bikes
    van Tan  1 stop   drives 0 min   back at minute 0 of 0    with 0 bikes

    unbalanced Hill  has 5  wants 8  3 short

    bikes before: 10 docked + 5 in vans = 15
    bikes after:  15 docked + 0 in vans = 15
    out of range: 2 bikes before, 0 after
    off target:   8 bikes before, 3 after
    driving:      20 min

    """
  expect_plan(text, stdout)
}

test "a station with no way back is left outside its range" with scenarios {
  text = """
    depot Yard
    keep bikes 2 docks 0
    station Near capacity 9 stock 2 target 5
    station Pit capacity 9 stock 0 target 6
    van Red capacity 9 load 9 shift 60 base Yard
    road Yard Near 5
    oneway Yard Pit 1
    """
  stdout = """
    route Red
      drop 3 Near

    ledger
    minute  van  move    station  van load       station stock
         5  Red  drop 3  Near      9 ->  6 of 9   2 ->  5 of 9

    van Red  1 stop  drives 10 min  back at minute 10 of 60  with 6 bikes

    unbalanced Pit  has 0  wants 6  6 short

    outside Pit  has 0  range 2 to 9  2 short

    bikes before: 2 docked + 9 in vans = 11
    bikes after:  5 docked + 6 in vans = 11
    out of range: 2 bikes before, 2 after
    off target:   9 bikes before, 6 after
    driving:      10 min

    """
  expect_plan(text, stdout)
}

const kept_town: Str = """
  depot Yard
  keep bikes 3 docks 4
  station Harbor capacity 24 stock 10 target 10
  station Kiosk capacity 3 stock 2 target 2
  station Closed capacity 10 stock 0 target 0
  station Mill capacity 16 stock 6 target 8
  van Red capacity 10 load 0 shift 60 base Yard
  road Yard Harbor 2
  road Harbor Kiosk 3
  road Kiosk Mill 4
  road Mill Closed 1
  """

const careless_routes: Str = """
  route Red
    pick 9 Harbor
    drop 1 Kiosk
    drop 8 Mill


  """

const careless_visits: Str = """
  ledger
  minute  van  move    station  van load        station stock
       2  Red  pick 9  Harbor    0 ->  9 of 10  10 ->  1 of 24
       5  Red  drop 1  Kiosk     9 ->  8 of 10   2 ->  3 of 3
       9  Red  drop 8  Mill      8 ->  0 of 10   6 -> 14 of 16

  van Red  3 stops  drives 18 min  back at minute 18 of 60  with 0 bikes


  """

const careless_outcome: Str = """
  unbalanced Harbor  has 1   wants 10  9 short
  unbalanced Kiosk   has 3   wants 2   1 over
  unbalanced Mill    has 14  wants 8   6 over

  outside Harbor  has 1   range 3 to 20  2 short
  outside Kiosk   has 3   range 2 to 2   1 over
  outside Mill    has 14  range 3 to 12  2 over

  bikes before: 18 docked + 0 in vans = 18
  bikes after:  18 docked + 0 in vans = 18
  out of range: 0 bikes before, 5 after
  off target:   2 bikes before, 16 after
  driving:      18 min

  """

test "a plan by hand may break ranges, and each station outside is named" with scenarios {
  plan = careless_routes + careless_visits + careless_outcome
  with_tool(() => {
    write_file("kept", kept_town)
    expect run_command("replay kept -", input: careless_routes) == CommandResult { stdout: plan }
    expect run_command("check kept -", input: plan) == CommandResult {
      stdout: "The plan keeps every rule. Its ledger is right.\n\n{careless_outcome}",
    }
  })
}

test "check refuses a ledger that leaves out the ranges" with scenarios {
  (start, line, words) = each(
    ("out", 22, "outside Harbor has 1 range 3 to 20 2 short"),
    ("out of", 25, "out of range: 0 bikes before, 5 after"),
  )
  plan = careless_routes + careless_visits + careless_outcome.replace("\n{start}", "\n# {start}")
  with_tool(() => {
    write_file("kept", kept_town)
    complaint = "the ledger should say `{words}` (`rebalance replay` writes a new one)"
    expect run_command("check kept -", input: plan) == refusal(1, "-:{line}: {complaint}")
  })
}
