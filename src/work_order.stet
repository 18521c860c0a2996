// What the search tells a van to do: the stations to visit, and how to choose the count at each.
import ./handling
import ./leeway { Goal, Leeway }
import ./outlook
import ./problem { Bikes, Change, Problem, Stop }
import ./rules { is_between }

pub data Order { van: Size = 0, stations: List<Size> = [], counts: Counts = :usual }

// Sharing and haste both adjust the usual counts, so they may come together, but never with counts
// that are given. Where both fall on one stop, haste shortens what sharing chose.
pub type Counts =
  | usual  // All that helps, as `Tour.follow` works it out.
  | adjusted(sharing: Sharing?, haste: Haste?)
  | given(List<Change>)  // One for each of the order's stations.

pub fn Order.add(edit self, stops: [Stop]) {
  claim @stations == old @stations + stops.map(stop => stop.station)

  for stop in stops { @stations.push(stop.station) }
}

pub fn Order.add_reversed(edit self, stops: [Stop]) {
  claim @stations == old @stations + stops.reversed().map(stop => stop.station)

  for stop in reverse stops { @stations.push(stop.station) }
}

// What the van would like to pick up or drop at this position in the order, where it arrives with
// `load`. That's the `usual` count, unless the order says otherwise.
pub inline fn Order.wish_at(
  self,
  at: Size,
  usual: Int,
  load: Bikes,
  problem: Problem,
  goals: [Goal],
  leeways: [Leeway],
) -> Int {
  proved require @van < problem.vans.size and load <= problem.vans[@van].capacity
  proved require at < @stations.size and goals.size == leeways.size
  proved require every station in @stations { station < leeways.size }

  claim never panics

  match @counts {
    :usual => usual
    :given(changes) => changes.get(at) else usual
    :adjusted(sharing, haste) => {
      station = @stations[at]
      capacity = problem.vans[@van].capacity
      wish = if sharing is some(share) and share.is_at(at, station) {
        ahead = @stations[at + 1..]
        until_back = ahead[..ahead.find(station) else ahead.size]
        share.change(load, capacity, until_back, goals, leeways)
      } else {
        leeways[station].limit(usual)
      }

      if haste is some(hurry) and hurry.is_at(at) {
        handling.shortened(best_change(wish, load, capacity), hurry.share, problem.handling_seconds)
      } else {
        wish
      }
    }
  }
}

// Returns as much of a pick or a drop as the van can make.
pub fn best_change(wish: Change, load: Bikes, capacity: Bikes) -> Change {
  require load <= capacity

  // The van can take it, and it's no more than was wished for.
  claim 0 <= load + result <= capacity
  claim min(wish, 0) <= result <= max(wish, 0)

  // It stops short only because the van is full or empty.
  claim result == wish or load + result == if wish > 0 { capacity } else { 0 }

  wish.clamp(-load, capacity - load)
}

// A station where a van leaves what it doesn't need, for another van or for its own next visit.
pub data Sharing {
  station: Size,
  only_at: Size? = none,  // A position in the order, if it's for just one of the van's visits.

  // Whether it borrows even for the targets ahead, in the hope that the next van will make that
  // good.
  is_relay: Bool = false,
}

fn Sharing.is_at(self, at: Size, station: Size) -> Bool {
  @station == station and (@only_at else at) == at
}

// What the van has to do there for the sake of the stations `ahead`, and no more.
fn Sharing.change(
  self,
  load: Bikes,
  capacity: Bikes,
  ahead: [Size],
  goals: [Goal],
  leeways: [Leeway],
) -> Change {
  proved require goals.size == leeways.size and @station < goals.size
  proved require every later in ahead { later < goals.size }

  claim never panics
  claim leeways[@station].allows(result)

  left = leeways[@station]
  offer = if @is_relay { left } else { goals[@station].toward_target(left) }
  for_targets = needed_part(offer.bikes, load, capacity, ahead, goals, leeways)
    + needed_part(-offer.docks, load, capacity, ahead, goals, leeways)
  needs = outlook.bare_needs(ahead, goals, leeways, capacity)
  left.limit(needs.bend(for_targets, outside: 0, load, capacity))
}

// Cuts a pick down to the bikes that the van can drop at the stations `ahead`, or a drop down to
// the room that it can fill there.
fn needed_part(
  change: Change,
  load: Bikes,
  capacity: Bikes,
  ahead: [Size],
  goals: [Goal],
  leeways: [Leeway],
) -> Change {
  proved require goals.size == leeways.size and every station in ahead { station < leeways.size }

  claim is_between(result, 0, change)

  if change == 0 { return 0 }
  var needed: Bikes = 0
  for station in reverse ahead {
    excess = goals[station].toward_target(leeways[station]).net()
    wanted = if change > 0 { -excess } else { excess }
    needed = (needed + wanted).clamp(0, capacity)
  }

  if change > 0 {
    (needed - load).clamp(0, change)
  } else {
    (capacity - load - needed).clamp(change, 0)
  }
}

// Stops that a van leaves early. Handling is rounded up, so a few odd bikes can cost a
// whole minute at one stop, and nothing at another.
pub data Haste {
  from: Size,     // A position in the order.
  stops: u8,      // It has a bit for each position from there on.
  share: u8 = 0,  // How much more than a minute each of them gives up, in 256ths of its time.
}

fn Haste.is_at(self, at: Size) -> Bool {
  0 <= at - @from < 8 and ((@stops >> (at - @from)) & 1) == 1
}
