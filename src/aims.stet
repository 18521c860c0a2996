// The planner's five aims, by which any two plans for a problem can be compared.
import ./ledger { Ledger }
import ./ledger_format as format
import ./problem { Problem }
import ./report
import ./score { Score }

// In order of importance, and lower is better. The first three are the totals that a plan prints,
// and then come its stops, and the bikes that it picks and drops. Only claims use this. It spells
// out the order for itself, so that they would catch a slip in the order of a Score's fields.
pub spec fn of(problem: Problem, planned: Ledger) -> (Int, Int, Int, Int, Int) {
  visits = planned.timetable.visits
  (
    format.out_of_range(problem, visits),
    format.off_target(problem, visits),
    format.total_driving(problem, planned.routes),
    visits.size,
    visits.sum(visit => visit.stop.change.abs()),
  )
}

// Returns the first plan, unless the second is better.
pub fn better(problem: Problem, take first: Ledger, take second: Ledger) -> Ledger {
  proved require first.is_true_of(problem) and second.is_true_of(problem)

  claim never panics
  claim identical(result, first) or identical(result, second)
  claim of(problem, result) <= of(problem, first) and of(problem, result) <= of(problem, second)

  if measure(problem, second) < measure(problem, first) { second } else { first }
}

fn measure(problem: Problem, planned: Ledger) -> Score {
  proved require planned.is_true_of(problem)

  claim never panics
  claim (result.out_of_range, result.off_target, result.driving, result.stops, result.moved)
    == of(problem, planned)

  visits = planned.timetable.visits
  Score {
    out_of_range: report.out_of_range(problem.stations, planned.stocks),
    off_target: report.off_target(problem.stations, planned.stocks),
    driving: planned.timetable.trips.sum(trip => i128(trip.driving)),
    stops: visits.size,
    moved: visits.sum(visit => i128(visit.stop.change.abs())),
  }
}
