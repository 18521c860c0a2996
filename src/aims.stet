// The planner's five aims, by which any two plans for a problem can be compared.
import ./ledger { Ledger }
import ./ledger_format as format
import ./problem { Problem }

// In order of importance, and lower is better. The first three are the totals that a plan prints,
// and then come its stops, and the bikes that it picks and drops.
pub spec fn of(problem: Problem, planned: Ledger) -> (Int, Int, Int, Int, Int) {
  visits = planned.timetable.visits
  (
    format.out_of_range(problem, visits),
    format.off_target(problem, visits),
    format.total_driving(problem, planned.routes),
    visits.size,
    visits.sum(visit => visit.stop.change.abs()),
  )
}
