// Improves tours by simulated annealing: it keeps each move that helps, and at first some that
// don't, so as to get out of dead ends.
import random { Rng }
import ./budget { Meter, Work }
import ./leeway { Goal, Leeway }
import ./moves { Move, Neighbors }
import ./outlook { Outlook }
import ./problem { Problem }
import ./rules { dropped_at, is_safe_route, max_dropped, max_picked, picked_at }
import ./score { Score }
import ./tally { Tally }
import ./tour { Tour, dropped_by, picked_by }
import ./work_order { Order }

part proofs/annealing

// The score has the driving, the stops and the bikes moved that these tours take.
spec fn has_labor_of(total: Score, tours: [Tour]) -> Bool {
  total.driving == tours.sum(t => t.driving)
    and total.stops == tours.sum(t => t.stops.size)
    and total.moved == tours.sum(t => t.moved)
}

fn score_of(counts: Tally, tours: [Tour]) -> Score {
  claim has_labor_of(result, tours)
  claim never panics

  Score {
    out_of_range: counts.out_of_range,
    off_target: counts.off_target,
    driving: tours.sum(t => i128(t.driving)),
    stops: tours.sum(t => i128(t.stops.size)),
    moved: tours.sum(t => i128(t.moved)),
  }
}

pub fn score(problem: Problem, tours: [Tour]) -> Score {
  proved require tour.are_safe(tours, problem) and tours.size > 0

  claim has_labor_of(result, tours)
  claim never panics

  Search(problem, tours).score
}

// All are in minutes of driving. A move that wastes `temperature` minutes is kept about one time
// in three. A bike is worth `bike_worth` toward a target, and `range_worth` more toward a range.
data Climate { temperature: F64, bike_worth: F64, range_worth: F64 }

const stages = 100
type Stage = Int where 0 <= it < stages

// Tours that are worth keeping skip the first stages, which would break them up. At the first of
// these, the temperature is still a third of an average leg, and so is a bike's worth, so a tour
// can take another order. By the second, the temperature is a tenth of a leg and a bike is worth
// more than a whole one, so a tour keeps its work and only settles.
pub const reordering_stage = 20
pub const settling_stage = 60

const first_strict_stage = 85     // From here on, no bike is given up to save time.
const first_polishing_stage = 97  // Here the search goes back to the best tours so far.

type Search {
  lending: Outlook?,  // It's none if no station lends.
  tours: List<Tour>,
  leeways: List<Leeway>,
  tally: Tally,
  last_visitor: List<Size>,
  trials: [Tour; 2],  // The tours that the latest move leads to.
  score: Score,  // Of `tours`. It's kept up to date, so that a large fleet doesn't slow each move.
  best: List<Tour>,
  best_score: Score,
}

spec fn Search.is_safe(self, problem: Problem) -> Bool {
  @tours.size == problem.vans.size
    and tour.leave(@tours, problem, @leeways)
    and tour.are_safe(@best, problem)
    and moves.are_hints_for(@last_visitor, problem)
    and has_labor_of(@score, @tours)
    and @tally.goals == leeway.goals(problem)
    and (@lending?.station_count() else @leeways.size) == @leeways.size
    and @tally.counted == @leeways
    and @tally.saved() == @leeways
}

pub data Style {
  boldness: F64 = 1.0,  // Above 1, it's readier to try extra driving.

  // Whether it all but ignores the targets while any station is outside its range, so that they
  // don't take up the shifts.
  is_single_minded: Bool = false,

  first_stage: Stage = 0,  // The later this is, the more it keeps of the tours' present shape.
  focus: Focus? = none,    // It's none if the search works on all the vans.
}

// Every move starts from the tour of `van` or of its `helper`, which may be the same van. The pace
// comes from `van` alone, since it's that tour that needs shaping. The helper only takes over some
// of its work, and may be idle, or busy among stations that are much closer together.
pub data Focus { van: Size, helper: Size }

fn Style.choose_van(self, van_count: Size, edit rng: Rng) -> Size {
  focus = @focus else return rng.below(van_count)
  if rng.below(2) == 0 { focus.van } else { focus.helper }
}

// Returns the best tours that it sees, which are never worse than `start`.
pub fn improve(
  problem: Problem,
  neighbors: Neighbors,
  start: [Tour],
  work: Work,
  style: Style,
  edit rng: Rng,
) -> List<Tour> {
  proved require tour.are_safe(start, problem) and start.size > 0 and neighbors.is_for(problem)
  proved require if style.focus is some(focus) {
    focus.van < start.size and focus.helper < start.size
  }

  claim never panics
  claim terminates
  claim tour.are_safe(result, problem)

  var search = Search(problem, start), move = Move(), work_left: i128 = 0
  paced = if style.focus is some(focus) { start[focus.van..focus.van + 1] } else { start }
  pace = style.boldness * driving_per_stop(paced)
  for stage in style.first_stage..stages {
    invariant search.is_safe(problem) and work_left <= 0

    if stage == first_polishing_stage { search = Search(problem, search.best) }
    var climate = climate_at(stage, pace)
    if style.is_single_minded and stage < first_strict_stage and search.tally.out_of_range > 0 {
      climate.bike_worth /= 50.0
    }

    // One move on a long tour may have overdrawn the last stage.
    work_left += work / (stages - style.first_stage)
    while work_left > 0 {
      van = style.choose_van(start.size, edit rng)
      move.choose(problem, neighbors, search.tours, van, search.last_visitor, edit rng)
      var meter = Meter()
      search.try_move(problem, move, climate, edit rng, edit meter)
      work_left -= budget.for_move(problem, search.lending is not none, move.station_count(), meter)
    }
  }

  if search.lending is none { search.best } else { trim_loans(problem, search.best, edit rng) }
}

// A van may have borrowed bikes that it doesn't need, now that the other tours are settled.
fn trim_loans(problem: Problem, tours: [Tour], edit rng: Rng) -> List<Tour> {
  proved require tour.are_safe(tours, problem) and tours.size > 0

  claim never panics
  claim tour.are_safe(result, problem)

  var search = Search(problem, tours), move = Move(), meter = Meter()
  for van in 0..tours.size {
    move.repeat(search.tours, van)
    search.try_move(problem, move, Climate.strict(temperature: 0.0), edit rng, edit meter)
  }

  search.best
}

// This sets the scale of the search, so that it works alike in a village and across a region.
fn driving_per_stop(tours: [Tour]) -> F64 {
  (1.0 + tours.sum(t => F64(t.driving))) / (1.0 + tours.sum(t => F64(t.stops.size)))
}

// Bikes are cheap at first, so that a tour can give some up on its way to a better shape. The
// factors were tuned on random towns of 60 to 400 stations, with both short and long shifts.
fn climate_at(stage: Int, pace: F64) -> Climate {
  progress = F64(stage) / F64(stages)
  temperature = pace * glide(0.6, 0.03, progress)
  if stage >= first_strict_stage { return Climate.strict(temperature) }

  Climate {
    temperature,
    bike_worth: pace * glide(0.18, 4.0, progress),
    range_worth: pace * glide(0.8, 40.0, progress),
  }
}

// One bike is worth more than any shift, and one toward a range more than any number toward
// targets.
fn Climate.strict(temperature: F64) -> Climate {
  Climate { temperature, bike_worth: 1e12, range_worth: 1e32 }
}

// Goes from `start` to `end` by equal ratios, as `progress` goes from 0 to 1.
fn glide(start: F64, end: F64, progress: F64) -> F64 { start * (end / start).pow(progress) }

fn Search.new(problem: Problem, tours: [Tour]) -> Search {
  proved require tour.are_safe(tours, problem) and tours.size > 0

  claim never panics
  claim result.is_safe(problem)

  leeways = tour.leeways_left(problem, tours)
  var last_visitor = List<Size>.filled(problem.stations.size, 0)
  for van, planned in tours {
    invariant moves.are_hints_for(last_visitor, problem)

    for stop in planned.stops { last_visitor[stop.station] = van }
  }

  counts = Tally(leeway.goals(problem), leeways)
  at_start = score_of(counts, tours)
  Search {
    lending: if leeway.is_lending(problem) { Outlook(problem.stations.size) } else { none },
    tours,
    leeways,
    tally: counts,
    last_visitor,
    trials: [Tour.idle(), Tour.idle()],
    score: at_start,
    best: tours,
    best_score: at_start,
  }
}

fn Search.try_move(
  edit self,
  problem: Problem,
  move: Move,
  climate: Climate,
  edit rng: Rng,
  edit meter: Meter,
) {
  proved require @is_safe(problem) and move.is_for(problem)

  claim never panics
  claim @is_safe(problem)

  // The vans give their work back and try their new orders. If those aren't kept, it's all undone.
  orders = move.changes()
  for done, order in orders {
    invariant is_released(@leeways, old @leeways, @tours, orders[..done], [])

    proof can_release(problem, @tours, orders[..done + 1], old @leeways)
    @tours[order.van].release(edit @leeways)
  }

  proof can_release(problem, @tours, orders, old @leeways)

  var tried = 0, fits = true, more_moved = 0, more_driving = 0
  while fits and tried < orders.size {
    invariant 0 <= tried <= orders.size
    invariant (@lending?.station_count() else @leeways.size) == @leeways.size
    invariant every trial in @trials[..tried] { rules.moves_bikes(problem.stations, trial.stops) }
    invariant is_released(@leeways, old @leeways, @tours, orders, @trials[..tried])
    invariant if fits {
      every i in 0..tried { is_safe_route(problem, orders[i].van, @trials[i].stops) }
    }

    order = orders[tried]
    edit trial = @trials[tried]
    fits = try_order(
      edit trial,
      problem,
      order,
      @tally.goals,
      edit @leeways,
      edit @lending,
      edit rng,
      edit meter,
    )
    more_moved += trial.moved - @tours[order.van].moved
    more_driving += trial.driving - @tours[order.van].driving
    tried += 1
  }

  // Unless stations lend, each bike that's moved is one fewer off target. So the move can be judged
  // without a recount, which is much quicker.
  if not fits
      or (@lending is none and not climate.accepts(0.0, F64(-more_moved), more_driving, edit rng)) {
    for order in orders { @tally.restore(edit @leeways, @tours[order.van].stops) }
    for trial in @trials[..tried] { @tally.restore(edit @leeways, trial.stops) }
    return
  }

  (out_of_range, off_target) = (@tally.out_of_range, @tally.off_target)
  for order in orders { @tally.recount(@leeways, @tours[order.van].stops) }
  for trial in @trials[..tried] { @tally.recount(@leeways, trial.stops) }

  if @lending is not none {
    more_outside = F64(@tally.out_of_range - out_of_range)
    more_off_target = F64(@tally.off_target - off_target)
    if not climate.accepts(more_outside, more_off_target, more_driving, edit rng) {
      return @tally.undo(edit @leeways)
    }
  }

  proof trials_take_over(problem, @tours, orders, @trials, old @leeways, @leeways)
  @tally.save()
  @keep_trials(orders)
}

// Like `Tour.follow`, but leaves out some bikes if there isn't time to handle them all.
inline fn try_order(
  edit trial: Tour,
  problem: Problem,
  order: Order,
  goals: [Goal],
  edit leeways: [Leeway],
  edit lending: Outlook?,
  edit rng: Rng,
  edit meter: Meter,
) -> Bool {
  proved require goals.size == leeways.size and leeways.size == problem.stations.size
  proved require if lending is some(view) { view.station_count() == goals.size }
  proved require order.van < problem.vans.size and moves.are_stations(order.stations, problem)

  claim never panics
  claim leeway.is_taken_off(leeways, old leeways, trial.stops)
  claim rules.moves_bikes(problem.stations, trial.stops)
  claim if lending is some(view) { view.station_count() == goals.size }
  claim if result { is_safe_route(problem, order.van, trial.stops) }

  fits = trial.follow(problem, order, goals, edit leeways, edit lending, edit meter)
  if fits or problem.handling_seconds == 0 { return fits }
  trial.cut_back(problem, order.van, goals, edit leeways, edit rng, edit meter)
}

fn Climate.accepts(
  self,
  more_outside: F64,
  more_off_target: F64,
  more_driving: Int,
  edit rng: Rng,
) -> Bool {
  loss = F64(more_driving) + @bike_worth * more_off_target + @range_worth * more_outside
  loss <= 0.0 or (loss < 20.0 * @temperature and rng.chance((-loss / @temperature).exp()))
}

fn Search.keep_trials(edit self, orders: [Order]) {
  proved require are_for_different_vans(orders, @tours) and has_labor_of(@score, @tours)
  proved require every trial in @trials[..orders.size] {
    every stop in trial.stops { stop.station < @last_visitor.size }
  }

  proved require every van in @last_visitor { van < @tours.size }

  claim never panics
  claim @last_visitor.size == old @last_visitor.size
    and every van in @last_visitor { van < @tours.size }
  claim has_labor_of(@score, @tours)
  claim @leeways == old @leeways and (@best == old @best or @best == @tours)
  claim @tours == replaced(old @tours, orders, old @trials)

  for at, order in orders {
    proof labor_is_small(@score, @tours)
    edit kept = @tours[order.van]
    edit trial = @trials[at]
    @score.driving += trial.driving - kept.driving
    @score.stops += trial.stops.size - kept.stops.size
    @score.moved += trial.moved - kept.moved
    swap(edit kept, edit trial)
    for stop in kept.stops { @last_visitor[stop.station] = order.van }
  }

  @score.out_of_range = @tally.out_of_range
  @score.off_target = @tally.off_target
  if @score < @best_score {
    @best = @tours
    @best_score = @score
  }
}
