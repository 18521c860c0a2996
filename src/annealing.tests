import ./first_draft
import ./problem { Route }
import ./problem_file
import ./samples
import ./towns

test "the search's running totals stay in step with its tours" (seed: Int) {
  town = problem_file.parse(
    samples.town + each("", "keep bikes 3 docks 4") + each("", "\nhandling 45 seconds")
  )
  neighbors = Neighbors.of(town) else panic("it's off target")
  var search = Search(town, first_draft.tours(town)), move = Move(), rng = random.new(seed)
  var meter = Meter()
  for _ in 0..100 {
    move.choose(town, neighbors, search.tours, rng.below(2), search.last_visitor, edit rng)
    search.try_move(
      town,
      move,
      Climate { temperature: 10.0, bike_worth: 2.0, range_worth: 4.0 },
      edit rng,
      edit meter,
    )
    reached = search.score
    recounted = Search(town, search.tours)
    expect (search.tally.out_of_range, search.tally.off_target)
      == (reached.out_of_range, reached.off_target)
    expect reached == score(town, search.tours) and search.leeways == recounted.leeways
    expect search.best_score == score(town, search.best) and search.best_score <= reached
  }
}

fn improved(town: Problem, start: [Tour], seed: Int) -> List<Route> {
  neighbors = Neighbors.of(town) else panic("it's off target")
  var rng = random.new(seed)
  improve(town, neighbors, start, work: 20_000, Style {}, edit rng).map(tour => tour.stops)
}

test "the time for a stop matters to the search only when a shift runs out" (
  seed: Int,
  stop_minutes: u16,
) {
  quick = problem_file.parse(towns.grid(seed, stop_minutes: 0))
  slow = problem_file.parse(towns.grid(seed, stop_minutes))
  start = first_draft.tours(slow)
  expect improved(slow, start, seed) == improved(quick, start, seed)
}

test "a loan that no range needs is trimmed, even with no search" {
  town = problem_file.parse("""
    keep bikes 3 docks 0
    station Park capacity 20 stock 10 target 10
    station Hill capacity 15 stock 0 target 8
    van Red capacity 10 load 0 shift 10 base Park
    road Park Hill 5
    """)
  neighbors = Neighbors.of(town) else panic("it's off target")
  generous = Tour.of([samples.pick(7, 0), samples.drop(7, 1)], driving: 10)
  var rng = random.new(1)
  expect improve(town, neighbors, [generous], work: 0, Style {}, edit rng)[0].stops
    == [samples.pick(3, 0), samples.drop(3, 1)]
}
