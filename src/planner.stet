// Finds a plan. The search only proposes routes, and the replay has the last word on them.
import parallel
import random
import ./annealing
import ./first_draft
import ./ledger { Ledger }
import ./moves { Neighbors }
import ./problem { Problem }
import ./tour { Tour }

// This doesn't follow the number of cores, so that a seed gives the same plan on any machine.
const searches = 4

const work_per_station = 5_000

pub fn plan(problem: Problem, effort: u32, seed: Int) -> Ledger {
  routes = find_tours(problem, effort, seed).map(tour => tour.stops)
  ledger.replay(problem, routes) catch _ { panic("the search proposed a plan that breaks a rule") }
}

fn find_tours(problem: Problem, effort: u32, seed: Int) -> List<Tour> {
  draft = first_draft.tours(problem)
  if problem.vans.is_empty() { return draft }
  neighbors = Neighbors.of(problem) else return draft
  work = work_per_station * Int(effort) * problem.stations.size
  results = parallel.filled_by(searches, index => {
    var rng = random.stream(seed, index)
    annealing.improve(problem, neighbors, draft, work, edit rng)
  })

  results.min_by(tours => annealing.score(tours)) else panic("there's more than one search")
}
