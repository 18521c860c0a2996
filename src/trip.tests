import ./problem_file
import ./samples { drop, pick }

fn town(shift: Int) -> Problem {
  problem_file.parse("""
    station Hill capacity 9 stock 9 target 0
    station Quay capacity 9 stock 0 target 9
    station DeadEnd capacity 9 stock 0 target 9
    depot Yard
    van Blue capacity 5 load 0 shift {shift} base Yard
    oneway Yard Hill 7
    oneway Hill Quay 3
    oneway Quay Yard 5
    oneway Quay DeadEnd 1
    stop 2
    """)
}

test "a trip counts the driving, each stop and the way back" {
  expect drive(town(19), 0, [pick(5, 0), drop(5, 1)])
    == Trip { arrivals: [7, 12], driving: 15, back_at: 19 }
}

test "one minute over the shift is refused" {
  expect drive(town(18), 0, [pick(5, 0), drop(5, 1)]) fails :over_shift(0, 19)
}

test "a van with no stops stays at its base" {
  expect drive(town(0), 0, []) == Trip { arrivals: [], driving: 0, back_at: 0 }
}

test "a leg with no way is refused, even if it's the way back" {
  expect drive(town(99), 0, [pick(1, 0), drop(1, 2), pick(1, 0)]) fails :no_way(0, 2)
  expect drive(town(99), 0, [pick(0, 2)]) fails :no_way(0, 1)
}

test "handling is rounded up to a whole minute, for a pick or a drop" {
  (bikes, minutes) = each((0, 2), (1, 3), (2, 3), (7, 6))
  stop = Stop { station: 0, change: bikes * each(1, -1) }
  expect drive(Problem { ..town(99), handling_seconds: 30 }, 0, [stop, stop])
    == Trip { arrivals: [7, 7 + minutes], driving: 15, back_at: 15 + 2 * minutes }
}

test "handling at the last stop can make a van late" {
  slow = Problem { ..town(24), handling_seconds: 30 }
  expect drive(slow, 0, [pick(5, 0), drop(4, 1)]).back_at == 24
  expect drive(slow, 0, [pick(5, 0), drop(5, 1)]) fails :over_shift(0, 25)
}

test "the most bikes at the slowest handling are timed exactly" {
  slow = Problem { ..town(99), handling_seconds: 4_294_967_295 }
  expect drive(slow, 0, [pick(4_294_967_295, 0)]) fails :over_shift(0, 307_445_734_418_660_301)
}
