// A slow model of the planner, which finds the best that any plan for a small town can do. It
// shares no code with the search, and counts the aims for itself.
import ./ledger { Ledger }
import ./problem { Problem }

// The five aims, in README.md's order. This isn't the program's Score, so a slip in that shows
// here.
pub data Aims { out_of_range: Int, off_target: Int, driving: Int, stops: Int, moved: Int }

Aims is Ordered

pub fn aims_met(town: Problem, planned: Ledger) -> Aims {
  stocks = planned.stocks.map(stock => Int(stock))
  visits = planned.timetable.visits
  Aims {
    out_of_range: bikes_out_of_range(town, stocks),
    off_target: bikes_off_target(town, stocks),
    driving: planned.timetable.trips.sum(trip => trip.driving),
    stops: visits.size,
    moved: visits.sum(visit => visit.stop.change.abs()),
  }
}

// A point in the exhaustive search below, which runs the vans one after another. Each station has
// a stock for the timing where its picks all come first, and one for where its drops do.
data Progress {
  van: Int = 0,
  place: Int = 0,
  load: Int = 0,
  clock: Int = 0,
  lowest: List<Int>,
  highest: List<Int>,
  driving: Int = 0,
}

// Tries every order of stops, and every number of bikes that goes toward a target, or that a range
// lets a station lend or take in.
pub fn best_aims(town: Problem) -> Aims {
  stocks = town.stations.map(station => Int(station.stock))
  may_lend = bikes_out_of_range(town, stocks) > 0
  start = Progress { lowest: stocks, highest: stocks }

  // This goes breadth first, so that each point is first reached by its fewest stops.
  var waiting = Deque<(Progress, Int)>(), seen = Set<Progress>(), best = start.aims(town, 0)
  waiting.push_back((start.setting_out(town, 0), 0))
  while waiting.pop_front() is some((now, stops)) {
    if not seen.add(now) { continue }
    van = town.vans[now.van]
    if town.travel.between(now.place, van.base) is some(back) and now.clock + back <= van.shift {
      home = Progress { ..now, driving: now.driving + back }
      if home.aims(town, stops) < best { best = home.aims(town, stops) }
      if now.van + 1 < town.vans.size {
        waiting.push_front((home.setting_out(town, now.van + 1), stops))
      }
    }

    for at, station in town.stations {
      minutes = town.travel.between(now.place, at) else continue
      range = if may_lend { station.range } else { none }
      most = max(now.lowest[at] - (range?.low else station.target), 0)
      least = min(now.highest[at] - (range?.high else station.target), 0)
      for change in least..=most {
        load = now.load + change
        lifting = (change.abs() * town.handling_seconds).ceil_div(60)
        clock = now.clock + minutes + town.stop_minutes + lifting
        if change == 0 or clock > van.shift or not 0 <= load <= van.capacity { continue }
        var next = Progress { ..now, place: at, load, clock, driving: now.driving + minutes }
        if change > 0 { next.lowest[at] -= change } else { next.highest[at] -= change }
        waiting.push_back((next, stops + 1))
      }
    }
  }

  best
}

fn Progress.setting_out(self, town: Problem, van: Int) -> Progress {
  Progress { ..self, van, place: town.vans[van].base, load: town.vans[van].load, clock: 0 }
}

fn Progress.aims(self, town: Problem, stops: Int) -> Aims {
  stocks = List.filled_by(@lowest.size, at => @lowest[at] + @highest[at] - town.stations[at].stock)
  moved = @highest.sum() - @lowest.sum()
  Aims {
    out_of_range: bikes_out_of_range(town, stocks),
    off_target: bikes_off_target(town, stocks),
    driving: @driving,
    stops,
    moved,
  }
}

fn bikes_out_of_range(town: Problem, stocks: [Int]) -> Int {
  var total = 0
  for at, station in town.stations {
    range = station.range else continue
    total += max(range.low - stocks[at], 0) + max(stocks[at] - range.high, 0)
  }

  total
}

fn bikes_off_target(town: Problem, stocks: [Int]) -> Int {
  var total = 0
  for at, station in town.stations { total += (stocks[at] - station.target).abs() }
  total
}
