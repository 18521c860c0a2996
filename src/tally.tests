import ./problem_file
import ./samples { drop, pick }

test "the totals follow the stops, and go back to the last save" {
  town = problem_file.parse(samples.town + "keep bikes 3 docks 4")
  var leeways = leeway.at_start(town), tally = Tally(leeway.goals(town), leeways)
  expect (tally.out_of_range, tally.off_target) == (7, 21)

  leeways[0].use_up(8)
  tally.recount(leeways, [pick(8, 0)])
  tally.save()
  saved = leeways
  expect (tally.out_of_range, tally.off_target) == (5, 13)

  route = [drop(1, 1), drop(4, 2), drop(1, 1)]
  for stop in route { leeways[stop.station].use_up(stop.change) }
  tally.recount(leeways, route)
  expect (tally.out_of_range, tally.off_target) == (1, 7)

  tally.undo(edit leeways)
  expect leeways == saved and (tally.out_of_range, tally.off_target) == (5, 13)
}

test "stops that were never counted can be taken back" {
  town = problem_file.parse(samples.town)
  var leeways = leeway.at_start(town)
  tally = Tally(leeway.goals(town), leeways)
  leeways[0].use_up(8)
  tally.restore(edit leeways, [pick(8, 0)])
  expect leeways == leeway.at_start(town)
}
