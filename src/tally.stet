// Keeps count of how far the tours leave the stations from their goals. A move changes only a few
// of the stations that its vans visit, so just those are counted again, or put back.
import ./leeway { Goal, Leeway }
import ./problem { Stop }
import ./rules { dropped_at, picked_at }

data Earlier { station: Size, left: Leeway }

pub type Tally {
  pub readonly goals: List<Goal>,
  pub readonly counted: List<Leeway>,  // The leeways that the totals are for.
  pub readonly out_of_range: i128,
  pub readonly off_target: i128,
  journal: List<Earlier>,  // What has been replaced in `counted` since the last save.
}
  claim @goals.size == @counted.size
  claim every earlier in @journal { earlier.station < @counted.size }
  claim @out_of_range == total_outside(@goals, @counted)
  claim @off_target == total_off_target(@goals, @counted)

pub spec fn total_outside(goals: [Goal], leeways: [Leeway]) -> Int {
  claim 0 <= result <= goals.size * (1 << 34)

  range_list(0, min(goals.size, leeways.size)).sum(at => goals[at].outside(leeways[at]).abs())
}

pub spec fn total_off_target(goals: [Goal], leeways: [Leeway]) -> Int {
  claim 0 <= result <= goals.size * (1 << 34)

  range_list(0, min(goals.size, leeways.size)).sum(at => goals[at].excess(leeways[at]).abs())
}

spec fn undone(leeways: [Leeway], journal: [Earlier]) -> [Leeway] {
  last = journal.last() else return leeways
  if last.station >= leeways.size { return leeways }
  undone(leeways.with_item_at(last.station, last.left), journal[..journal.size - 1])
}

pub spec fn Tally.saved(self) -> [Leeway] { undone(@counted, @journal) }

pub fn Tally.new(goals: [Goal], leeways: [Leeway]) -> Tally {
  proved require goals.size == leeways.size

  claim result.goals == goals and result.counted == leeways and result.saved() == leeways

  var out_of_range: i128 = 0, off_target: i128 = 0
  for at, goal in goals {
    out_of_range += goal.outside(leeways[at]).abs()
    off_target += goal.excess(leeways[at]).abs()
  }

  Tally { goals, counted: leeways, out_of_range, off_target, journal: [] }
}

// The list now matches `source` wherever the route moves bikes, and wherever it did before.
pub spec fn has_caught_up(
  now: [Leeway],
  before: [Leeway],
  source: [Leeway],
  route: [Stop],
) -> Bool {
  now.size == source.size and before.size == source.size and every at, left in now {
    left == source[at]
      or (left == before[at] and picked_at(route, at) == 0 and dropped_at(route, at) == 0)
  }
}

// Catches up with `leeways` at this route's stations.
pub fn Tally.recount(edit self, leeways: [Leeway], route: [Stop]) {
  proved require leeways.size == @counted.size
  proved require every stop in route { stop.station < leeways.size }

  claim never panics
  claim @saved() == (old self).saved() and @goals == old @goals
  claim has_caught_up(@counted, old @counted, leeways, route)

  for stop in route {
    at = stop.station
    if leeways[at] != @counted[at] {
      @journal.push(Earlier { station: at, left: @counted[at] })
      @set(at, leeways[at])
    }
  }
}

// The reverse of `recount`: takes `leeways` back to what was counted, at this route's stations.
pub fn Tally.restore(self, edit leeways: [Leeway], route: [Stop]) {
  require leeways.size == @counted.size
  proved require every stop in route { stop.station < leeways.size }

  claim never panics
  claim has_caught_up(leeways, old leeways, @counted, route)

  for stop in route { leeways[stop.station] = @counted[stop.station] }
}

pub fn Tally.save(edit self) {
  claim @saved() == @counted

  @journal.clear()
}

// Takes both itself and `leeways` back to the last save.
pub fn Tally.undo(edit self, edit leeways: List<Leeway>) {
  proved require leeways == @counted

  claim never panics
  claim leeways == (old self).saved() and @counted == leeways and @saved() == leeways
  claim @goals == old @goals

  while @journal.pop() is some(earlier) {
    @set(earlier.station, earlier.left)
    leeways[earlier.station] = earlier.left
  }
}

fn Tally.set(edit self, at: Size, left: Leeway) {
  proved require at < @counted.size

  claim never panics
  claim @counted == (old @counted).with_item_at(at, left)

  prove 0 <= @out_of_range <= 1 << 90 and 0 <= @off_target <= 1 << 90
  goal = @goals[at]
  @out_of_range += goal.outside(left).abs() - goal.outside(@counted[at]).abs()
  @off_target += goal.excess(left).abs() - goal.excess(@counted[at]).abs()
  @counted[at] = left
}
