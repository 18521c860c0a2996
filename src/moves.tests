import ./first_draft
import ./problem_file
import ./samples

fn neighbors_in(town: Problem) -> Neighbors { Neighbors.of(town) else panic("it's off target") }

test "a place's neighbors are the stations that are off target, nearest first" {
  var town = problem_file.parse(samples.town)
  expect neighbors_in(town).nearest == [[1, 2], [2, 0], [1, 0], [0, 1, 2]]

  town.stations[1].stock = town.stations[1].target
  expect neighbors_in(town).nearest == [[2], [2, 0], [0], [0, 2]]
}

test "a balanced town has no neighbors to try" {
  expect Neighbors.of(problem_file.parse("station Hill capacity 5 stock 2 target 2")) is none
}

test "moves add, remove, reorder and trade stations, and never name a van twice" {
  town = problem_file.parse(samples.town)
  tours = first_draft.tours(town)
  expect tours.map(tour => tour.stops.map(stop => stop.station)) == [[0, 1], [2]]

  neighbors = neighbors_in(town)
  var move = Move(), rng = random.new(1), seen = Set<Text>()
  for _ in 0..2_000 {
    move.choose(town, neighbors, tours, rng.below(2), [0, 0, 1], edit rng)
    expect move.changes().map(order => order.van) is [0] | [1] | [0, 1] | [1, 0]
    seen.add(move.changes().map(order => "{order.van}: {order.stations}").join(", "))
  }

  expect seen.has("0: [1]") and seen.has("0: [1, 0]") and seen.has("0: [0, 1, 0, 1]")
  expect seen.has("0: [0, 1, 2], 1: []") and seen.has("1: [2, 1], 0: [0, 1]")
}
