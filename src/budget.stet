// How much work the search may do, and what each part of it is charged. Effort counts work and not
// seconds, so that a seed gives the same plan on any machine.
//
// These charges are also what keeps planning with ranges within about three times the usual time,
// which is the time without them. When stations lend, it adds up like this:
// 1. The planner first plans without the ranges, which takes the usual time.
// 2. It plans again with them, on half the work. Each stop takes over twice as long to try, so this
//    takes from one to two times the usual time.
// 3. Whatever else can grow with lending comes out of that half. That's the first draft, in
//    `Budget.new`, and the steps that a Meter counts, in `for_move`.
// The draft is made whole even if it costs more than the half, which is the rule's one exception.
// test/pace.sh times the rule, so run it after changing any number here.
import ./leeway
import ./problem { Problem }

// One unit is about the time that it takes to try one stop, if no station lends.
pub type Work = i128 where 0 <= it <= 1 << 110

// What each of the planner's searches may spend, on each of its three phases.
pub data Budget { annealing: Work, scouting: Work, settling: Work }

const work_per_station = 5_000  // For each unit of effort.

// These come on top of the annealing. Taking them out of it left ordinary cities a little worse.
const scouting_percent = 8
const settling_percent = 4

pub fn Budget.new(problem: Problem, effort: u32, drafted_stops: Size) -> Budget {
  usual = work_per_station * i128(effort) * problem.stations.size
  annealing = if leeway.is_lending(problem) {
    max(usual / 2 - for_draft(problem, drafted_stops), 0)
  } else {
    usual
  }

  Budget {
    annealing,
    scouting: annealing * scouting_percent / 100,
    settling: annealing * settling_percent / 100,
  }
}

// A draft looks at every station for each of its stops.
pub fn for_draft(problem: Problem, stops: Size) -> i128 { i128(stops) * problem.stations.size }

// Counts the steps that trying a move takes, apart from following its stops. On a long tour there
// can be far more of those than stops, so a search that didn't count them could run for minutes.
pub type Meter { steps: Size = 0 }

// No search has this much work to spend, so there's no need to count further.
const full_scale = 1 << 56

pub fn Meter.new() -> Meter { Meter {} }

// The outlook, or the search for bikes to cut, has looked at one stop.
pub fn Meter.count_look(edit self) { @add(1) }

// Cutting back a tour goes over its stops twice: to list them, and to drive them afterward.
pub fn Meter.count_cut_back(edit self, stops: Size) { @add(2 * stops) }

fn Meter.add(edit self, steps: Size) { @steps = min(@steps + steps, full_scale) }

const work_per_move = 10  // That's for choosing and judging it, besides the stops that it tries.
const steps_per_unit = 3  // This many of a Meter's steps take about as long as trying one stop.

// With handling, the plan without ranges is cut back too, and isn't charged for it. That takes a
// few steps for each stop, so the plan with ranges can have as many at no charge.
const free_steps_per_stop = 3

// For a move that tried this many stops. The meter is read only if stations lend.
pub fn for_move(problem: Problem, is_lending: Bool, stops: Size, meter: Meter) -> Work {
  claim result > 0

  if not is_lending { return work_per_move + stops }
  free_steps = if problem.handling_seconds > 0 { free_steps_per_stop * stops } else { 0 }
  work_per_move + stops + max(meter.steps - free_steps, 0) / steps_per_unit
}

// Each of scouting's tries copies the tours, and counts up the stations and the stops several times
// over. These two are rough prices for that. They make even a try that finds nothing cost
// something, so that scouting ends.
const set_up_per_stop = 20  // It's the same for each station.
const stops_per_van = 5     // What a van's own list counts as, even if it's empty.

// For one of scouting's tries, when the tours have this many stops in all.
pub fn for_setting_up(problem: Problem, stops: Size) -> Work {
  claim result >= problem.vans.size

  set_up_per_stop * (i128(problem.stations.size) + stops + stops_per_van * problem.vans.size)
}

// A redrafted tour gets this many moves for each of its stops, before it has to beat the old one.
const moves_per_stop = 150

// However long the tours are, there's work enough for this many of them.
const fewest_tries = 8

// How much of all the `scouting` work may go to annealing one redrafted tour of this many stops.
pub fn for_redrafted(stops: Size, scouting: Work) -> Work {
  moves = i128(moves_per_stop) * stops
  min(moves * (work_per_move + stops), scouting / fewest_tries)
}
