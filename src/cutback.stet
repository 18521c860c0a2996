// Chooses which bikes a van leaves alone when it hasn't time to handle them all. It keeps each of
// its stops, since it's for the search to try leaving one out.
import random { Rng }
import ./budget { Meter }
import ./handling
import ./leeway { Goal, Leeway }
import ./problem { Bikes, Change, Seconds, Stop, Van }

// A pick or a drop. Its first `for_range` bikes bring the station nearer its range, its first
// `for_target` bring it nearer its target, and any others are a loan.
pub type Job {
  pub readonly station: Size,
  pub readonly change: Change,
  for_range: Bikes,
  for_target: Bikes,
}

// `left` is the station's leeway before the stop.
pub fn Job.new(stop: Stop, goal: Goal, left: Leeway) -> Job {
  Stop { station, change } = stop
  Job {
    station,
    change,
    for_range: (goal.outside(left) * change.sign()).clamp(0, change.abs()),
    for_target: (goal.excess(left) * change.sign()).clamp(0, change.abs()),
  }
}

// A bike for a range is worth more than two for targets, even if it has to be borrowed.
table Purpose | worth: i8 {
  loan        | -1
  target      | 1
  range       | 9
}

// What two bikes' handling can be worth, from the least up.
const prices: [Int; 6] = [-2, 0, 2, 8, 10, 18]

// What the job's last bikes are for, and how many of those it can do without.
fn Job.last_bikes(self) -> (Purpose, Bikes) {
  bikes = @change.abs()
  (purpose, others): (Purpose, Bikes) = if bikes > @for_target {
    (:loan, @for_target)
  } else if bikes > @for_range {
    (:target, @for_range)
  } else {
    (:range, 0)
  }

  (purpose, max(bikes - max(others, 1), 0))
}

// Returns the minutes that this saves.
fn Job.cut(edit self, bikes: Bikes, seconds: Seconds) -> Int {
  require bikes <= @change.abs()

  claim @change.abs() == (old @change).abs() - bikes and 0 <= result <= 1 << 59

  before = handling.minutes(@change, seconds)
  @change += if @change > 0 { -bikes } else { bikes }
  before - handling.minutes(@change, seconds)
}

// Tries to save `overtime` minutes, by giving up the bikes that are worth least. Among equals it
// starts at a random stop, so that the search gets to try other choices.
pub fn save(
  edit jobs: [Job],
  overtime: i128,
  van: Van,
  seconds: Seconds,
  edit rng: Rng,
  edit meter: Meter,
) {
  proved require 0 < jobs.size <= 1 << 24 and overtime > 0 and seconds > 0

  claim never panics
  claim terminates
  claim jobs.size == old jobs.size
    and every at, job in jobs { job.station == (old jobs)[at].station }

  start = rng.below(jobs.size)
  var late = overtime

  // Without loans, the lowest prices would find nothing.
  least = if jobs.any(job => job.change.abs() > job.for_target) { Purpose.loan } else { :target }
  for price in prices {
    if price < 2 * least.worth { continue }
    for (from, to) in [(start, jobs.size), (0, start)] {
      var load: Int = van.load + jobs[..from].sum(job => Int(job.change))
      for at in from..to {
        invariant load.abs() <= (at + 1) * (1 << 32)

        while find_cut(jobs[at..], load, van.capacity, price, edit meter) is some(cut) {
          decreases jobs[at].change.abs()

          // Rounding may save up to a minute more at each stop, so the last bikes go one by one.
          stops = if cut.partner is none { 1 } else { 2 }
          minutes = Int(min(late, 1 << 56)) / stops - 1
          bikes = (60 * minutes / seconds + 1).clamp(1, cut.most)
          late -= jobs[at].cut(bikes, seconds)
          if cut.partner is some(offset) { late -= jobs[at + offset].cut(bikes, seconds) }
          if late <= 0 { return }
        }

        load += jobs[at].change
      }
    }
  }
}

// Bikes that a van doesn't pick up come off a later drop, and those that it doesn't drop come off a
// later pick. With no such `partner`, it goes home with a different load.
data Cut { most: Bikes, partner: Size? } where most > 0

// How many stops ahead to look for a partner, while a cut can't be afforded without one. Going to
// the end from every stop made the search 20 times slower for a huge van with a long tour.
const partner_reach = 12

// Finds a way to cut the first of these jobs, which the van comes to with `load`.
fn find_cut(jobs: [Job], load: Int, capacity: Bikes, price: Int, edit meter: Meter) -> Cut? {
  proved require 0 < jobs.size <= 1 << 24 and load.abs() <= 1 << 60

  claim never panics
  claim if result is some(cut) { cut.most <= jobs[0].change.abs() }
  claim if result is some(cut) and cut.partner is some(at) {
    0 < at < jobs.size and cut.most <= jobs[at].change.abs()
  }

  is_pick = jobs[0].change > 0
  (purpose, bikes) = jobs[0].last_bikes()
  if purpose.worth + Purpose.loan.worth > price { return none }
  needs_partner = 2 * purpose.worth > price
  var most: Int = bikes, aboard = load
  for at, job in jobs.first_items(if needs_partner { partner_reach } else { jobs.size }) {
    invariant (aboard - load).abs() <= at * (1 << 32) and most <= bikes and (at == 0 or most > 0)

    meter.count_look()
    if (job.change > 0) != is_pick {
      (other, spare) = job.last_bikes()
      if spare > 0 and purpose.worth + other.worth <= price {
        return Cut { most: min(most, spare), partner: at }
      }
    }

    aboard += job.change
    most = min(most, if is_pick { aboard } else { capacity - aboard })
    if most <= 0 { return none }
  }

  if needs_partner { none } else { Cut { most, partner: none } }
}
