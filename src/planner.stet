// Finds a plan. The search only proposes routes, and the replay has the last word on them.
import parallel
import random
import ./aims
import ./annealing { Style }
import ./budget { Budget }
import ./first_draft
import ./ledger { Ledger }
import ./leeway
import ./moves { Neighbors }
import ./problem { Problem }
import ./rules
import ./scouting
import ./tour { Tour }

// There's one search for each of these. The calm ones do best in large towns, and the bold ones
// find the far-off trades that small towns need. Their number doesn't follow the number of cores,
// so that a seed gives the same plan however many there are.
const boldnesses: [F64; 4] = [0.8, 1.2, 3.0, 10.0]

pub const default_effort: u32 = 100

pub fn plan(problem: Problem, effort: u32, seed: Int) -> Ledger {
  // There's always a plan.
  claim never panics
  claim terminates
  claim result.keeps_rules(problem)

  // Only a lender is moved away from its target, or past it, and never beyond its range, even if
  // the vans run early or late (see `ledger.safe_in_any_order`).
  claim rules.are_safe(problem, result.routes)
  claim ledger.always_nears_targets(problem, result.timetable.visits)
  claim ledger.never_breaks_ranges(problem, result.timetable.visits)

  // Ranges only ever add to what the vans may do, so a plan that ignores them is always to be had.
  unranged = find_tours(problem.without_ranges(), effort, seed)
  fallback = replayed(problem, unranged)
  if not leeway.is_lending(problem) { return fallback }
  aims.better(problem, fallback, replayed(problem, find_tours(problem, effort, seed, unranged)))
}

fn replayed(problem: Problem, tours: [Tour]) -> Ledger {
  proved require tour.are_safe(tours, problem)

  routes = tours.map(tour => tour.stops)
  ledger.replay(problem, routes) catch _ { panic("the search proposed a plan that breaks a rule") }
}

// Take out a problem's ranges, plan it, and replay that plan with the ranges back in. The plan for
// the whole problem is never worse than that one.
pub proof fn ranges_never_make_a_plan_worse(problem: Problem, effort: u32, seed: Int) {
  claim if ledger.replay(
    problem,
    plan(problem.without_ranges(), effort, seed).routes,
  ) returns other {
    aims.of(problem, plan(problem, effort, seed)) <= aims.of(problem, other)
  }
}

fn find_tours(problem: Problem, effort: u32, seed: Int, head_start: [Tour]? = none) -> List<Tour> {
  proved require if head_start is some(tours) { tour.are_safe(tours, problem) }

  claim tour.are_safe(result, problem)

  draft = first_draft.tours(problem)
  if problem.vans.is_empty() { return draft }
  neighbors = Neighbors.of(problem) else return draft
  work = Budget(problem, effort, tour.count_stops(draft))
  searches = Searches { problem, neighbors, work, seed }
  searches.scout(searches.anneal(draft, head_start))
}

// What the searches have in common. In each phase they run side by side, and the best one wins.
type Searches { problem: read Problem, neighbors: Neighbors, work: Budget, seed: Int }
  claim @problem.vans.size > 0 and @neighbors.is_for(@problem)

// Half of the searches go for the ranges alone, which is best where the shifts are barely long
// enough for them. The other half begin with `head_start`, if there is one, in place of the draft.
fn Searches.anneal(self, draft: [Tour], head_start: [Tour]?) -> List<Tour> {
  proved require tour.are_safe(draft, @problem)
  proved require if head_start is some(tours) { tour.are_safe(tours, @problem) }

  claim tour.are_safe(result, @problem)

  best_of_searches(@problem, index => {
    var rng = random.stream(@seed, index)
    style = Style { boldness: boldnesses[index], is_single_minded: index % 2 == 1 }
    start = if not style.is_single_minded and head_start is some(tours) { tours } else { draft }
    annealing.improve(@problem, @neighbors, start, @work.annealing, style, edit rng)
  })
}

// Looks for districts that are left unserved, and then settles all the tours around what it finds.
fn Searches.scout(self, annealed: [Tour]) -> List<Tour> {
  proved require tour.are_safe(annealed, @problem)

  claim tour.are_safe(result, @problem)

  best_of_searches(@problem, index => {
    var rng = random.stream(@seed, boldnesses.size + index)
    scouted = scouting.improve(@problem, @neighbors, annealed, @work.scouting, edit rng)
    gentle = Style { first_stage: annealing.settling_stage }
    annealing.improve(@problem, @neighbors, scouted, @work.settling, gentle, edit rng)
  })
}

inline fn best_of_searches(problem: Problem, search: pure fn(Int) -> List<Tour>) -> List<Tour> {
  parallel.filled_by(boldnesses.size, search).min_by(tours => annealing.score(problem, tours))
    else panic("there's more than one search")
}
