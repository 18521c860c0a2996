// How the commands count the time that bikes take.
import server/scenarios { CommandResult, run_command, write_file }
import ../main { expect_plan, expect_replay, refusal, with_tool }

const handled_town: Str = """
  depot Yard
  stop 2
  handling 30 seconds
  station Park capacity 20 stock 17 target 10
  station Hill capacity 15 stock 1 target 8
  van Red capacity 10 load 0 shift 90 base Yard
  road Yard Park 4
  road Park Hill 5
  road Yard Hill 6

  """

test "plan counts the time to handle each bike" with scenarios {
  stdout = """
    route Red
      pick 7 Park
      drop 7 Hill

    ledger
    minute  van  move    station  van load        station stock
         4  Red  pick 7  Park      0 ->  7 of 10  17 -> 10 of 20
        15  Red  drop 7  Hill      7 ->  0 of 10   1 ->  8 of 15

    van Red  2 stops  drives 15 min  back at minute 27 of 90  with 0 bikes

    bikes before: 18 docked + 0 in vans = 18
    bikes after:  18 docked + 0 in vans = 18
    off target:   14 bikes before, 0 after
    driving:      15 min

    """
  expect_plan(handled_town, stdout)
}

test "bikes that are lent take time too" with scenarios {
  stdout = """
    route Red
      pick 3 Park
      drop 3 Hill

    ledger
    minute  van  move    station  van load        station stock
         4  Red  pick 3  Park      0 ->  3 of 10  10 ->  7 of 20
        14  Red  drop 3  Hill      3 ->  0 of 10   0 ->  3 of 15

    van Red  2 stops  drives 15 min  back at minute 25 of 90  with 0 bikes

    unbalanced Park  has 7  wants 10  3 short
    unbalanced Hill  has 3  wants 8   5 short

    bikes before: 10 docked + 0 in vans = 10
    bikes after:  10 docked + 0 in vans = 10
    out of range: 3 bikes before, 0 after
    off target:   8 bikes before, 8 after
    driving:      15 min

    """
  text = handled_town
    .replace("30 seconds", "45 seconds")
    .replace("stock 17", "stock 10")
    .replace("stock 1 ", "stock 0 ")
  expect_plan(text + "keep bikes 3 docks 2\n", stdout)
}

test "the first draft borrows only the bikes that it has time to deliver" with scenarios {
  text = """
    handling 60 seconds
    keep bikes 7 docks 0
    station Park capacity 40 stock 30 target 30
    station Hill capacity 20 stock 0 target 15
    van Red capacity 20 load 0 shift 18 base Park
    road Park Hill 5
    """
  stdout = """
    route Red
      pick 4 Park
      drop 4 Hill

    ledger
    minute  van  move    station  van load        station stock
         0  Red  pick 4  Park      0 ->  4 of 20  30 -> 26 of 40
         9  Red  drop 4  Hill      4 ->  0 of 20   0 ->  4 of 20

    van Red  2 stops  drives 10 min  back at minute 18 of 18  with 0 bikes

    unbalanced Park  has 26  wants 30  4 short
    unbalanced Hill  has 4   wants 15  11 short

    outside Hill  has 4  range 7 to 20  3 short

    bikes before: 30 docked + 0 in vans = 30
    bikes after:  30 docked + 0 in vans = 30
    out of range: 7 bikes before, 3 after
    off target:   15 bikes before, 15 after
    driving:      10 min

    """
  expect_plan(text, stdout, "--effort 0")
}

test "replay rounds handling up at each stop, and counts none at the base" with scenarios {
  stdout = """
    route Red
      pick 1 Park
      pick 3 Park
      pick 0 Hill
      drop 4 Hill

    ledger
    minute  van  move    station  van load        station stock
         4  Red  pick 1  Park      3 ->  4 of 10  17 -> 16 of 20
         7  Red  pick 3  Park      4 ->  7 of 10  16 -> 13 of 20
        15  Red  pick 0  Hill      7 ->  7 of 10   1 ->  1 of 15
        17  Red  drop 4  Hill      7 ->  3 of 10   1 ->  5 of 15

    van Red  4 stops  drives 15 min  back at minute 27 of 90  with 3 bikes

    unbalanced Park  has 13  wants 10  3 over
    unbalanced Hill  has 5   wants 8   3 short

    bikes before: 18 docked + 3 in vans = 21
    bikes after:  18 docked + 3 in vans = 21
    off target:   14 bikes before, 6 after
    driving:      15 min

    """
  expect_replay(
    handled_town.replace("30 seconds", "20 seconds").replace("load 0", "load 3"),
    stdout,
  )
}

test "a van that handles fewer bikes overtakes another" with scenarios {
  stdout = """
    route Red
      pick 5 Park
      drop 5 Hill

    route Tan
      pick 2 Park
      drop 2 Hill

    ledger
    minute  van  move    station  van load        station stock
         4  Red  pick 5  Park      0 ->  5 of 10  17 -> 12 of 20
         4  Tan  pick 2  Park      0 ->  2 of 10  12 -> 10 of 20
        11  Tan  drop 2  Hill      2 ->  0 of 10   1 ->  3 of 15
        14  Red  drop 5  Hill      5 ->  0 of 10   3 ->  8 of 15

    van Red  2 stops  drives 15 min  back at minute 25 of 90  with 0 bikes
    van Tan  2 stops  drives 15 min  back at minute 19 of 90  with 0 bikes

    bikes before: 18 docked + 0 in vans = 18
    bikes after:  18 docked + 0 in vans = 18
    off target:   14 bikes before, 0 after
    driving:      30 min

    """
  text = handled_town.replace("stop 2\nhandling 30 seconds\n", "")
    + "van Tan capacity 10 load 0 shift 90 base Yard\nhandling 60 seconds\n"
  expect_replay(text, stdout)
}

test "a ledger that leaves out handling is right only if that takes no time" with scenarios {
  stdout = """
    route Red
      pick 7 Park
      drop 7 Hill

    ledger
    minute  van  move    station  van load        station stock
         4  Red  pick 7  Park      0 ->  7 of 10  17 -> 10 of 20
        11  Red  drop 7  Hill      7 ->  0 of 10   1 ->  8 of 15

    van Red  2 stops  drives 15 min  back at minute 19 of 90  with 0 bikes

    bikes before: 18 docked + 0 in vans = 18
    bikes after:  18 docked + 0 in vans = 18
    off target:   14 bikes before, 0 after
    driving:      15 min

    """
  with_tool(() => {
    for line in ["", "handling 0 seconds"] {
      write_file("instant", handled_town.replace("handling 30 seconds", line))
      expect run_command("plan instant") == CommandResult { stdout }
    }

    write_file("timed", handled_town)
    complaint = "the ledger should say `15 Red drop 7 Hill 7 -> 0 of 10 1 -> 8 of 15`"
    expect run_command("check timed -", input: stdout)
      == refusal(1, "-:8: {complaint} (`rebalance replay` writes a new one)")
  })
}

test "every command refuses a second handling line, or one in minutes" with scenarios {
  command = each("plan bad", "check bad plan", "replay bad plan")
  with_tool(() => {
    write_file("bad", handled_town + "handling 30 seconds\n")
    expect run_command(command) == refusal(2, "bad:10: the time to handle a bike is given twice")
    write_file("bad", handled_town.replace("30 seconds", "1 minutes"))
    expect run_command(command) == refusal(2, "bad:3: expected `handling N seconds`")
  })
}
