import ./problem_file
import ./samples

fn town_with(line: Str) -> Problem { problem_file.parse(samples.town + line) }

test "when stations lend, the search gets half the work, less what its draft took" {
  expect Budget(town_with(""), effort: 2, drafted_stops: 100)
    == Budget { annealing: 30_000, scouting: 2_400, settling: 1_200 }

  ranged = town_with("keep bikes 3 docks 4")
  expect Budget(ranged, effort: 2, drafted_stops: 100).annealing == 14_700
  expect Budget(ranged, effort: 2, drafted_stops: 9_000)
    == Budget { annealing: 0, scouting: 0, settling: 0 }
}

test "a move pays for its extra steps only when stations lend, and handling gets a few free" {
  var meter = Meter()
  meter.count_cut_back(30)
  (plain, timed) = (town_with(""), town_with("handling 30 seconds"))
  expect for_move(timed, is_lending: false, stops: 5, meter) == 15
  expect for_move(plain, is_lending: true, stops: 5, meter) == 35
  expect for_move(timed, is_lending: true, stops: 5, meter) == 30
}
