// Sends vans to the parts of town that their tours leave unserved. A far district may repay the
// drive only if a van makes many stops there, and the annealing, which adds a stop or two at a
// time, never gets that far.
import random { Rng }
import ./annealing { Focus, Style }
import ./budget { Work }
import ./first_draft { Detour }
import ./leeway
import ./moves { Neighbors }
import ./problem { Problem, Stop }
import ./tour { Tour }

// Returns the best tours that it sees, which are never worse than `start`.
pub fn improve(
  problem: Problem,
  neighbors: Neighbors,
  start: [Tour],
  work: Work,
  edit rng: Rng,
) -> List<Tour> {
  proved require tour.are_safe(start, problem) and start.size > 0 and neighbors.is_for(problem)

  claim never panics
  claim terminates
  claim tour.are_safe(result, problem)

  var best = copy start, best_score = annealing.score(problem, start), work_left = work
  while work_left > 0 and best_score.off_target > 0 {
    decreases work_left

    work_left -= budget.for_setting_up(problem, tour.count_stops(best))
    van = rng.below(best.size)
    detour = choose_detour(problem, best, van, edit rng) else continue
    drafted = first_draft.with_detour(problem, copy best, van, detour)
    stops = drafted[van].stops
    work_left -= budget.for_draft(problem, stops.size)
    if not stops.any(stop => stop.station == detour.station) { continue }

    // Another van may have to take over some of what this one has given up.
    helper = if rng.below(2) == 0 { van } else { rng.below(best.size) }

    // There's no telling how much of the draft's order is worth keeping, so the tries differ.
    first_stage = rng.between(annealing.reordering_stage, annealing.settling_stage)
    style = Style { first_stage, focus: Focus { van, helper } }
    settling = budget.for_redrafted(stops.size, work)
    settled = annealing.improve(problem, neighbors, drafted, settling, style, edit rng)
    work_left -= settling
    score = annealing.score(problem, settled)
    if score < best_score { (best, best_score) = (settled, score) }
  }

  best
}

// Of a few stations that are left off target, it heads for the one that's furthest from the van's
// present tour. Returns none if the van can't get to any.
fn choose_detour(problem: Problem, tours: [Tour], van: Size, edit rng: Rng) -> Detour? {
  proved require tour.are_safe(tours, problem) and van < tours.size

  claim never panics

  goals = leeway.goals(problem)
  var unserved = List<Size>()
  for at, left in tour.leeways_left(problem, tours) {
    if goals[at].excess(left) != 0 and first_draft.can_visit(problem, problem.vans[van], at) {
      unserved.push(at)
    }
  }

  stops = tours[van].stops
  drawn = rng.sample(unserved, rng.between(1, 4))
  station = try drawn.max_by(at => minutes_from(problem, stops, at) else 0)
  kept_count = if rng.below(2) == 0 { 0 } else { rng.below(stops.size + 1) }
  Detour { kept: stops[..kept_count], station }
}

// From the nearest of these stops.
fn minutes_from(problem: Problem, stops: [Stop], station: Size) -> Size? {
  stops.filter_map(stop => problem.travel.between(stop.station, station)).min()
}
