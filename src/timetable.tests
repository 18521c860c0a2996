import ./problem_file
import ./samples { drop, pick }

// Hill and Quay are next door, so it takes no time to go from one to the other.
fn town() -> Problem {
  problem_file.parse("""
    station Hill capacity 9 stock 9 target 0
    station Quay capacity 9 stock 0 target 9
    depot Yard
    van Red  capacity 5 load 0 shift 10 base Yard
    van Blue capacity 5 load 0 shift 10 base Yard
    van Gold capacity 5 load 0 shift 0 base Quay
    road Yard Hill 5
    road Hill Quay 0
    """)
}

test "stops go by minute, then by the order of the vans, then by the order of the route" {
  routes: List<Route> = [[pick(2, 1), drop(2, 0)], [pick(1, 0)], [pick(3, 0)]]
  expect of(town(), routes).visits == [
    Visit { minute: 0, van: 2, index: 0, stop: pick(3, 0) },
    Visit { minute: 5, van: 0, index: 0, stop: pick(2, 1) },
    Visit { minute: 5, van: 0, index: 1, stop: drop(2, 0) },
    Visit { minute: 5, van: 1, index: 0, stop: pick(1, 0) },
  ]
}

test "one late van spoils the timetable" {
  var problem = town()
  problem.stop_minutes = 1
  expect of(problem, [[], [pick(1, 0)], []]) fails :over_shift(1, 11)
}
