import ./ledger { replay }
import ./problem_file
import ./samples { drop, pick }

test "a plan is written as its routes and its ledger" {
  town = problem_file.parse(samples.town)
  replayed = replay(town, [[pick(8, 0), drop(7, 1)], [drop(1, 2), drop(2, 1)]])
  expect plan_text(town, replayed) == samples.town_routes + samples.town_ledger
  expect ledger_text(town, replayed) == samples.town_ledger
}

test "a surplus is reported as well as a shortage" {
  town = problem_file.parse(samples.town)
  expect outcome_text(town, replay(town, [[], []])).starts_with("""
    unbalanced Hill  has 18  wants 10  8 over
    unbalanced Quay  has 0   wants 9   9 short
    unbalanced Park  has 1   wants 5   4 short
    """)
}

test "a balanced town has only totals" {
  town = problem_file.parse("station Hill capacity 5 stock 2 target 2")
  expect outcome_text(town, replay(town, [])) == """
    bikes before: 2 docked + 0 in vans = 2
    bikes after:  2 docked + 0 in vans = 2
    off target:   0 bikes before, 0 after
    driving:      0 min

    """
}

test "one range is enough for the total, even if nothing is outside it" {
  town = problem_file.parse("""
    station Hill capacity 5 stock 2 target 2
    station Quay capacity 5 stock 0 target 0
    range Hill 2 to 2
    """)
  expect outcome_text(town, replay(town, [])) == """
    bikes before: 2 docked + 0 in vans = 2
    bikes after:  2 docked + 0 in vans = 2
    out of range: 0 bikes before, 0 after
    off target:   0 bikes before, 0 after
    driving:      0 min

    """
}
