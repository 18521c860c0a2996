// The planner's five aims, by which any two plans for a problem can be compared.
import ./ledger { Ledger }
import ./ledger_format as format
import ./problem { Problem }

// In order of importance, and lower is better. The first three are the totals that a plan prints,
// and then come its stops, and the bikes that it picks and drops.
pub spec fn of(problem: Problem, planned: Ledger) -> (Int, Int, Int, Int, Int) {
  visits = planned.timetable.visits
  (
    format.out_of_range(problem, visits),
    format.off_target(problem, visits),
    format.total_driving(problem, planned.routes),
    visits.size,
    visits.sum(visit => visit.stop.change.abs()),
  )
}

// Returns the first plan, unless the second is better.
pub fn better(problem: Problem, take first: Ledger, take second: Ledger) -> Ledger {
  proved require first.is_true_of(problem) and second.is_true_of(problem)

  claim never panics
  claim identical(result, first) or identical(result, second)
  claim of(problem, result) <= of(problem, first) and of(problem, result) <= of(problem, second)

  if measure(problem, second) < measure(problem, first) { second } else { first }
}

fn measure(problem: Problem, planned: Ledger) -> (i128, i128, i128, i128, i128) {
  proved require planned.is_true_of(problem)

  claim never panics
  claim result == of(problem, planned)

  var out_of_range: i128 = 0, off_target: i128 = 0
  for at, station in problem.stations {
    stock = planned.stocks[at]
    off_target += (stock - station.target).abs()
    if station.range is some(range) {
      out_of_range += max(range.low - stock, 0) + max(stock - range.high, 0)
    }
  }

  visits = planned.timetable.visits
  (
    out_of_range,
    off_target,
    planned.timetable.trips.sum(trip => i128(trip.driving)),
    visits.size,
    visits.sum(visit => i128(visit.stop.change.abs())),
  )
}
