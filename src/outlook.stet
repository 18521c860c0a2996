// Looks along a van's order of stations, to see what it needs for those that are outside their
// ranges. That's all that a station is ever asked to lend, or to take in.
import ./budget { Meter }
import ./leeway { Goal, Leeway }
import ./problem { Bikes }

// The bikes and the room that a van should leave a station with.
pub data Needs { bikes: Bikes = 0, room: Bikes = 0 }

// What the van needs on its way to a station, where it can count on picking up or dropping `offer`.
fn Needs.before(self, outside: Int, offer: Leeway, capacity: Bikes) -> Needs {
  Needs {
    bikes: (@bikes + max(-outside, 0) - offer.bikes).clamp(0, capacity),
    room: (@room + max(outside, 0) - offer.docks).clamp(0, capacity),
  }
}

// The same, where it counts on the station going toward its target, but not on its lending.
fn Needs.before_stop(self, goal: Goal, left: Leeway, capacity: Bikes) -> Needs {
  @before(goal.outside(left), goal.toward_target(left), capacity)
}

// Bends a change that's meant for a station's target, so that it serves the station's own range
// first, and then these needs.
pub fn Needs.bend(self, change: Int, outside: Int, load: Bikes, capacity: Bikes) -> Int {
  bent = max(@bikes - load, min(change, capacity - @room - load))
  if outside > 0 { max(bent, outside) } else if outside < 0 { min(bent, outside) } else { bent }
}

// What the van still needs if the stations `ahead` lend, and take in, all that they can.
pub fn bare_needs(ahead: [Size], goals: [Goal], leeways: [Leeway], capacity: Bikes) -> Needs {
  proved require goals.size == leeways.size and every station in ahead { station < goals.size }

  claim never panics

  var needs = Needs {}
  for station in reverse ahead {
    needs = needs.before(goals[station].outside(leeways[station]), leeways[station], capacity)
  }

  needs
}

// `back_at` is the position where the van next comes to the same station, or 0 if it doesn't.
data Step { needs: Needs = Needs {}, back_at: Size = 0 }

// Its needs count on later stations going toward their targets, but not on their lending. So the
// first lender on the way lends all that's needed. One Outlook is used over and over.
pub type Outlook {
  steps: List<Step>,    // For each position in the order.
  seen_at: List<Size>,  // For each station. It may be left over from an earlier order.
}

pub fn Outlook.new(station_count: Size) -> Outlook {
  Outlook { steps: [], seen_at: List<Size>.filled(station_count, 0) }
}

pub spec fn Outlook.station_count(self) -> Int { @seen_at.size }

pub spec fn Outlook.covers(self, order: [Size]) -> Bool {
  order.size <= @steps.size and every at in 0..order.size { @steps[at].back_at < order.size }
}

pub fn Outlook.needs_after(self, at: Size) -> Needs { @steps[at].needs }

pub fn Outlook.survey(edit self, order: [Size], goals: [Goal], leeways: [Leeway], capacity: Bikes) {
  proved require goals.size == leeways.size and goals.size == @station_count()
  proved require every station in order { station < goals.size }

  claim never panics
  claim @covers(order) and @station_count() == goals.size

  @steps.grow_to(order.size, Step {})
  var needs = Needs {}
  for at, station in reverse order {
    seen = replace(edit @seen_at[station], at)
    back_at = if seen > at and order.get(seen) == station { seen } else { 0 }
    @steps[at] = Step { needs, back_at }
    needs = needs.before_stop(goals[station], leeways[station], capacity)
  }
}

// Call this after a stop, since a later one at the same station now has less to do. It works back
// from that one, only as far as the needs change.
pub inline fn Outlook.revise(
  edit self,
  at: Size,
  order: [Size],
  goals: [Goal],
  leeways: [Leeway],
  capacity: Bikes,
  edit meter: Meter,
) {
  proved require goals.size == leeways.size and every station in order { station < goals.size }
  proved require @covers(order) and at < order.size

  claim never panics
  claim @covers(order) and @station_count() == (old self).station_count()

  for earlier in reverse at..@steps[at].back_at {
    meter.count_look()
    station = order[earlier + 1]
    needs = @steps[earlier + 1].needs.before_stop(goals[station], leeways[station], capacity)
    if replace(edit @steps[earlier].needs, needs) == needs { break }
  }
}
