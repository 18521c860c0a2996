// Improves tours by simulated annealing: it keeps each move that helps, and at first some that
// don't, so as to get out of dead ends.
import random { Rng }
import ./leeway { Leeway }
import ./moves { Move, Neighbors, Order }
import ./problem { Problem }
import ./rules { dropped_at, is_safe_route, max_dropped, max_picked, picked_at }
import ./tour { Tour, dropped_by, picked_by }

part proofs/annealing

// Lower is better. Balance comes first, then driving, and then the number of stops.
pub type Score = (i128, i128, i128)

spec fn is_score_of(total: Score, tours: [Tour]) -> Bool {
  total.0 == -tours.sum(t => t.moved)
    and total.1 == tours.sum(t => t.driving)
    and total.2 == tours.sum(t => t.stops.size)
}

pub fn score(tours: [Tour]) -> Score {
  claim is_score_of(result, tours)
  claim never panics

  (
    -tours.sum(t => i128(t.moved)),
    tours.sum(t => i128(t.driving)),
    tours.sum(t => i128(t.stops.size)),
  )
}

// Both are in minutes of driving. A move that wastes `temperature` minutes is kept about one time
// in three.
data Climate { temperature: F64, bike_worth: F64 }

const stages = 100
const first_strict_stage = 85     // From here on, no bike is given up to save time.
const first_polishing_stage = 97  // Here the search goes back to the best tours so far.

// Work is counted in stops that are tried, so that long tours don't make the search slow.
const work_per_move = 10

type Search {
  tours: List<Tour>,
  leeways: List<Leeway>,
  last_visitor: List<Size>,
  trials: [Tour; 2],  // The tours that the latest move leads to.
  score: Score,  // Of `tours`. It's kept up to date, so that a large fleet doesn't slow each move.
  best: List<Tour>,
  best_score: Score,
}

spec fn Search.is_safe(self, problem: Problem) -> Bool {
  @tours.size == problem.vans.size
    and tour.leave(@tours, problem, @leeways)
    and tour.are_safe(@best, problem)
    and moves.are_hints_for(@last_visitor, problem)
    and is_score_of(@score, @tours)
}

// Returns the best tours that it sees, which are never worse than `start`. A `boldness` above 1
// makes it try longer detours.
pub fn improve(
  problem: Problem,
  neighbors: Neighbors,
  start: [Tour],
  work: i128,
  boldness: F64,
  edit rng: Rng,
) -> List<Tour> {
  proved require tour.are_safe(start, problem) and start.size > 0 and neighbors.is_for(problem)

  claim never panics
  claim terminates
  claim tour.are_safe(result, problem)

  var search = Search(problem, start), move = Move()
  pace = boldness * driving_per_stop(start)
  for stage in 0..stages {
    invariant search.is_safe(problem)

    if stage == first_polishing_stage { search = Search(problem, search.best) }
    climate = climate_at(stage, pace)
    var work_left = work / stages
    while work_left > 0 {
      move.choose(problem, neighbors, search.tours, search.last_visitor, edit rng)
      search.try_move(problem, move, climate, edit rng)
      work_left -= work_per_move + move.station_count()
    }
  }

  search.best
}

// This sets the scale of the search, so that it works alike in a village and across a region.
fn driving_per_stop(tours: [Tour]) -> F64 {
  (1.0 + tours.sum(t => F64(t.driving))) / (1.0 + tours.sum(t => F64(t.stops.size)))
}

// Bikes are cheap at first, so that a tour can give some up on its way to a better shape. By the
// end, one bike is worth more than any shift. The factors were tuned on random towns of 60 to 400
// stations, with both short and long shifts.
fn climate_at(stage: Int, pace: F64) -> Climate {
  progress = F64(stage) / F64(stages)
  Climate {
    temperature: pace * glide(0.6, 0.03, progress),
    bike_worth: if stage < first_strict_stage { pace * glide(0.18, 4.0, progress) } else { 1e12 },
  }
}

// Goes from `start` to `end` by equal ratios, as `progress` goes from 0 to 1.
fn glide(start: F64, end: F64, progress: F64) -> F64 { start * (end / start).pow(progress) }

fn Search.new(problem: Problem, tours: [Tour]) -> Search {
  proved require tour.are_safe(tours, problem) and tours.size > 0

  claim never panics
  claim result.is_safe(problem)

  var leeways = leeway.at_start(problem)
  var last_visitor = List<Size>.filled(problem.stations.size, 0)
  for van, planned in tours {
    invariant leeways.size == problem.stations.size and moves.are_hints_for(last_visitor, problem)
    invariant every at, left in leeways {
      left.bikes == max_picked(problem, at) - picked_by(tours[..van], at)
        and left.docks == max_dropped(problem, at) - dropped_by(tours[..van], at)
    }

    proof first_tours_fit(problem, tours, van + 1)
    planned.reserve(edit leeways)
    for stop in planned.stops { last_visitor[stop.station] = van }
  }

  Search {
    tours,
    leeways,
    last_visitor,
    trials: [Tour.idle(), Tour.idle()],
    score: score(tours),
    best: tours,
    best_score: score(tours),
  }
}

fn Search.try_move(edit self, problem: Problem, move: Move, climate: Climate, edit rng: Rng) {
  proved require @is_safe(problem) and move.is_for(problem)

  claim never panics
  claim @is_safe(problem)

  // The vans give their work back and try their new orders. If those aren't kept, it's all undone.
  orders = move.changes()
  for done, order in orders {
    invariant is_released(@leeways, old @leeways, @tours, orders[..done], [])

    proof can_release(problem, @tours, orders[..done + 1], old @leeways)
    @tours[order.van].release(edit @leeways)
  }

  proof can_release(problem, @tours, orders, old @leeways)

  var tried = 0, fits = true, more_bikes = 0, more_driving = 0
  while fits and tried < orders.size {
    invariant 0 <= tried <= orders.size
    invariant every trial in @trials[..tried] { rules.moves_bikes(problem.stations, trial.stops) }
    invariant is_released(@leeways, old @leeways, @tours, orders, @trials[..tried])
    invariant if fits {
      every i in 0..tried { is_safe_route(problem, orders[i].van, @trials[i].stops) }
    }

    order = orders[tried]
    edit trial = @trials[tried]
    fits = trial.follow(problem, order.van, order.stations, edit @leeways, order.sharing)
    more_bikes += trial.moved - @tours[order.van].moved
    more_driving += trial.driving - @tours[order.van].driving
    tried += 1
  }

  if fits and climate.accepts(more_bikes, more_driving, edit rng) {
    proof trials_take_over(problem, @tours, orders, @trials, old @leeways, @leeways)
    return @keep_trials(orders)
  }

  for done, trial in @trials[..tried] {
    invariant is_released(@leeways, old @leeways, @tours, orders, @trials[done..tried])

    trial.release(edit @leeways)
  }

  for done, order in orders {
    invariant is_released(@leeways, old @leeways, @tours, orders[done..], [])

    proof can_release(problem, @tours, orders[done + 1..], old @leeways)
    @tours[order.van].reserve(edit @leeways)
  }
}

fn Climate.accepts(self, more_bikes: Int, more_driving: Int, edit rng: Rng) -> Bool {
  loss = F64(more_driving) - @bike_worth * F64(more_bikes)
  loss <= 0.0 or (loss < 20.0 * @temperature and rng.chance((-loss / @temperature).exp()))
}

fn Search.keep_trials(edit self, orders: [Order]) {
  proved require are_for_different_vans(orders, @tours) and is_score_of(@score, @tours)
  proved require every trial in @trials[..orders.size] {
    every stop in trial.stops { stop.station < @last_visitor.size }
  }

  proved require every van in @last_visitor { van < @tours.size }

  claim never panics
  claim @last_visitor.size == old @last_visitor.size
    and every van in @last_visitor { van < @tours.size }
  claim is_score_of(@score, @tours)
  claim @leeways == old @leeways and (@best == old @best or @best == @tours)
  claim @tours == replaced(old @tours, orders, old @trials)

  for at, order in orders {
    invariant @tours == replaced(old @tours, orders[..at], old @trials)
    invariant is_score_of(@score, @tours)
    invariant @trials[at..] == (old @trials)[at..]

    proof score_is_small(@score, @tours)
    edit kept = @tours[order.van]
    edit trial = @trials[at]
    @score.0 -= trial.moved - kept.moved
    @score.1 += trial.driving - kept.driving
    @score.2 += trial.stops.size - kept.stops.size
    swap(edit kept, edit trial)
    for stop in kept.stops { @last_visitor[stop.station] = order.van }
  }

  if @score < @best_score {
    @best = @tours
    @best_score = @score
  }
}
