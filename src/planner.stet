// Finds a plan. The search only proposes routes, and the replay has the last word on them.
import ./first_draft
import ./ledger { Ledger }
import ./problem { Problem }

pub fn plan(problem: Problem) -> Ledger {
  routes = first_draft.tours(problem).map(tour => tour.stops)
  ledger.replay(problem, routes) catch _ { panic("the search proposed a plan that breaks a rule") }
}
