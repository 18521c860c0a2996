// Finds a plan. The search only proposes routes, and the replay has the last word on them.
import parallel
import random
import ./aims
import ./annealing { Style }
import ./first_draft
import ./ledger { Ledger }
import ./leeway
import ./moves { Neighbors }
import ./problem { Problem }
import ./rules
import ./scouting
import ./tour { Tour }

// There's one search for each of these. The calm ones do best in large towns, and the bold ones
// find the far-off trades that small towns need. Their number doesn't follow the number of cores,
// so that a seed gives the same plan however many there are.
const boldnesses: [F64; 4] = [0.8, 1.2, 3.0, 10.0]

// Effort counts work and not seconds, for the same reason.
pub const default_effort: u32 = 100
const work_per_station = 5_000  // For each unit of effort.

// After annealing, a little more work goes to scouting for districts that are left unserved, and
// then to fitting all the tours around what that finds.
const scouting_percent = 8
const settling_percent = 4

pub fn plan(problem: Problem, effort: u32, seed: Int) -> Ledger {
  // There's always a plan.
  claim never panics
  claim terminates
  claim result.keeps_rules(problem)

  // Only a lender is moved away from its target, or past it, and never beyond its range, even if
  // the vans run early or late (see `ledger.safe_in_any_order`).
  claim rules.are_safe(problem, result.routes)
  claim ledger.always_nears_targets(problem, result.timetable.visits)
  claim ledger.never_breaks_ranges(problem, result.timetable.visits)

  // Ranges only ever add to what the vans may do, so a plan that ignores them is always to be had.
  unranged = find_tours(problem.without_ranges(), effort, seed)
  fallback = replayed(problem, unranged)
  if not leeway.is_lending(problem) { return fallback }
  aims.better(problem, fallback, replayed(problem, find_tours(problem, effort, seed, unranged)))
}

fn replayed(problem: Problem, tours: [Tour]) -> Ledger {
  proved require tour.are_safe(tours, problem)

  routes = tours.map(tour => tour.stops)
  ledger.replay(problem, routes) catch _ { panic("the search proposed a plan that breaks a rule") }
}

// Take out a problem's ranges, plan it, and replay that plan with the ranges back in. The plan for
// the whole problem is never worse than that one.
pub proof fn ranges_never_make_a_plan_worse(problem: Problem, effort: u32, seed: Int) {
  claim if ledger.replay(
    problem,
    plan(problem.without_ranges(), effort, seed).routes,
  ) returns other {
    aims.of(problem, plan(problem, effort, seed)) <= aims.of(problem, other)
  }
}

// Half of the searches begin with `head_start`, if there is one, in place of the first draft.
fn find_tours(problem: Problem, effort: u32, seed: Int, head_start: [Tour]? = none) -> List<Tour> {
  proved require if head_start is some(tours) { tour.are_safe(tours, problem) }

  claim tour.are_safe(result, problem)

  draft = first_draft.tours(problem)
  if problem.vans.is_empty() { return draft }
  neighbors = Neighbors.of(problem) else return draft
  var work = work_per_station * i128(effort) * problem.stations.size

  // When stations lend, each stop takes over twice as long to try. The draft may be far longer than
  // without ranges too, and it has looked at every station for each of its stops.
  if leeway.is_lending(problem) {
    drafting = min(draft.sum(tour => i128(tour.stops.size)), 1 << 56) * problem.stations.size
    work = max(work / 2 - drafting, 0)
  }

  annealed = best_of_searches(problem, index => {
    var rng = random.stream(seed, index)

    // Half go for the ranges alone, which is best where the shifts are barely long enough for them.
    style = Style { boldness: boldnesses[index], is_single_minded: index % 2 == 1 }
    start = if not style.is_single_minded and head_start is some(tours) { tours } else { draft }
    annealing.improve(problem, neighbors, start, work, style, edit rng)
  })

  best_of_searches(problem, index => {
    var rng = random.stream(seed, boldnesses.size + index)
    scouted =
      scouting.improve(problem, neighbors, annealed, work * scouting_percent / 100, edit rng)
    gentle = Style { first_stage: 60 }
    annealing.improve(problem, neighbors, scouted, work * settling_percent / 100, gentle, edit rng)
  })
}

inline fn best_of_searches(problem: Problem, search: pure fn(Int) -> List<Tour>) -> List<Tour> {
  parallel.filled_by(boldnesses.size, search).min_by(tours => annealing.score(problem, tours))
    else panic("there's more than one search")
}
