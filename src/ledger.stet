// Replays a plan stop by stop, and either gives its ledger or says which rule it breaks.
// It knows nothing of how the plan was found.
import ./problem { Bikes, Problem, Route }
import ./rules { are_safe, dropped_at, picked_at }
import ./timetable { Timetable, Visit, is_interleaving, stops_made }

part proofs/ledger

// What the visiting van and the station hold after a visit.
pub data Entry { load: Bikes, stock: Bikes }

// Only `replay` can make a Ledger, so a function that takes one has a plan that passed.
pub type Ledger {
  pub readonly routes: List<Route>,
  pub readonly timetable: Timetable,
  pub readonly entries: List<Entry>,  // One for each of the timetable's visits.
  pub readonly loads: List<Bikes>,    // What each van holds at the end.
  pub readonly stocks: List<Bikes>,   // What each station holds at the end.
}

pub type Limit = station_empty | station_full | van_empty | van_full

// The first visit that can't be made, and what the van and the station held just before it.
pub data Breach { visit: Visit, limit: Limit, load: Bikes, stock: Bikes }

// A van holds what it started with, plus all that it picked up, less all that it dropped.
pub spec fn load_after(problem: Problem, visits: [Visit], van: Int) -> Int {
  (problem.vans.get(van)?.load else 0)
    + visits.sum(visit => if visit.van == van { visit.stop.change } else { 0 })
}

// A station holds what it started with, less all that any van took, plus all that any van left.
pub spec fn stock_after(problem: Problem, visits: [Visit], station: Int) -> Int {
  (problem.stations.get(station)?.stock else 0)
    - visits.sum(visit => if visit.stop.station == station { visit.stop.change } else { 0 })
}

spec fn is_within_capacity(problem: Problem, visits: [Visit]) -> Bool {
  every i, van in problem.vans { 0 <= load_after(problem, visits, i) <= van.capacity }
    and every i, station in problem.stations {
      0 <= stock_after(problem, visits, i) <= station.capacity
    }
}

spec fn is_always_within_capacity(problem: Problem, visits: [Visit]) -> Bool {
  every done in 0..=visits.size { is_within_capacity(problem, visits[..done]) }
}

// Each visit leaves its station nearer to its target than it found it, and not past it, unless the
// station has a range and some station starts outside its own.
pub spec fn always_nears_targets(problem: Problem, visits: [Visit]) -> Bool {
  every at, visit in visits {
    before = stock_after(problem, visits[..at], visit.stop.station)
    after = stock_after(problem, visits[..at + 1], visit.stop.station)
    problem.stations.get(visit.stop.station) is some(station)
      and (before < after <= station.target
        or station.target <= after < before
        or (station.range is not none and rules.starts_out_of_range(problem)))
  }
}

// No pick leaves a station below its range, and no drop leaves one above it.
pub spec fn never_breaks_ranges(problem: Problem, visits: [Visit]) -> Bool {
  every at, visit in visits {
    after = stock_after(problem, visits[..at + 1], visit.stop.station)
    if problem.stations.get(visit.stop.station) is some(station) and station.range is some(range) {
      if visit.stop.change < 0 { after <= range.high } else { after >= range.low }
    }
  }
}

spec fn bikes_at_start(problem: Problem) -> Int {
  problem.vans.sum(van => van.load) + problem.stations.sum(station => station.stock)
}

spec fn bikes_after(problem: Problem, visits: [Visit]) -> Int {
  range_list(0, problem.vans.size).sum(van => load_after(problem, visits, van))
    + range_list(0, problem.stations.size).sum(station => stock_after(problem, visits, station))
}

spec fn are_true_entries(entries: [Entry], problem: Problem, visits: [Visit]) -> Bool {
  entries.size == visits.size and every i, visit in visits {
    entries[i].load == load_after(problem, visits[..i + 1], visit.van)
      and entries[i].stock == stock_after(problem, visits[..i + 1], visit.stop.station)
  }
}

spec fn are_true_counts(
  loads: [Bikes],
  stocks: [Bikes],
  problem: Problem,
  visits: [Visit],
) -> Bool {
  loads.size == problem.vans.size
    and stocks.size == problem.stations.size
    and every van, load in loads { load == load_after(problem, visits, van) }
    and every station, stock in stocks { stock == stock_after(problem, visits, station) }
}

// The ledger has its routes' own stops, with the counts that they really leave.
pub spec fn Ledger.is_true_of(self, problem: Problem) -> Bool {
  timetable.is_timetable_of(@timetable, problem, @routes)
    and every route in @routes {
      every stop in route { stop.station < problem.stations.size }
    }
    and are_true_entries(@entries, problem, @timetable.visits)
    and are_true_counts(@loads, @stocks, problem, @timetable.visits)
}

// It's true, every route fits its shift, and no stop takes a van or a station out of its capacity.
pub spec fn Ledger.keeps_rules(self, problem: Problem) -> Bool {
  @is_true_of(problem)
    and timetable.all_fit_shifts(problem, @routes)
    and is_always_within_capacity(problem, @timetable.visits)
}

pub fn replay(problem: Problem, routes: [Route]) -> Ledger {
  require routes.size == problem.vans.size
  require routes.all(route => route.all(stop => stop.station < problem.stations.size))

  // Every plan gets a verdict, however long its routes are.
  claim never panics
  claim terminates

  // Every route can be driven within its van's shift.
  claim if succeeds { timetable.all_fit_shifts(problem, routes) }

  // After every stop, every van and every station holds between zero bikes and its capacity.
  claim if succeeds { is_always_within_capacity(problem, result.timetable.visits) }

  // No bike appears or vanishes, at any stop or in the final count.
  claim if succeeds {
    every done in 0..=result.timetable.visits.size {
      bikes_after(problem, result.timetable.visits[..done]) == bikes_at_start(problem)
    }
  }

  claim if succeeds {
    result.loads.sum() + result.stocks.sum() == bikes_at_start(problem)
  }

  // The ledger has the plan's own stops, with the counts that they really leave.
  claim if succeeds { result.routes == routes and result.is_true_of(problem) }

  // A plan that keeps the rules is never refused.
  claim if timetable.of(problem, routes) returns timed {
    if is_always_within_capacity(problem, timed.visits) { succeeds }
  }

  // Routes of the kind that the planner makes always pass.
  claim if are_safe(problem, routes) {
    succeeds
      and always_nears_targets(problem, result.timetable.visits)
      and never_breaks_ranges(problem, result.timetable.visits)
  }

  timed = timetable.of(problem, routes)
  prove if are_safe(problem, routes) {
    is_always_within_capacity(problem, timed.visits)
      and always_nears_targets(problem, timed.visits)
      and never_breaks_ranges(problem, timed.visits)
  } by {
    safe_in_any_order(problem, routes, timed.visits)
  }

  var loads = problem.vans.map(van => van.load)
  var stocks = problem.stations.map(station => station.stock)
  var entries = List<Entry>()
  for at, visit in timed.visits {
    invariant are_true_counts(loads, stocks, problem, timed.visits[..at])
    invariant are_true_entries(entries, problem, timed.visits[..at])
    invariant every done in 0..=at { is_within_capacity(problem, timed.visits[..done]) }
    invariant loads.sum() + stocks.sum() == bikes_at_start(problem)

    entry = exchange(problem, visit, loads[visit.van], stocks[visit.stop.station])
    loads[visit.van] = entry.load
    stocks[visit.stop.station] = entry.stock
    entries.push(entry)
  }

  prove every done in 0..=timed.visits.size {
    bikes_after(problem, timed.visits[..done]) == bikes_at_start(problem)
  } by {
    visits_conserve_bikes(problem, timed.visits[..done])
  }

  Ledger { routes, timetable: timed, entries, loads, stocks }
}

// Moves one visit's bikes between a van that holds `load` and a station that holds `stock`.
fn exchange(problem: Problem, visit: Visit, load: Bikes, stock: Bikes) -> Entry {
  new_load = load + visit.stop.change
  new_stock = stock - visit.stop.change
  limit: Limit = if new_stock < 0 {
    :station_empty
  } else if new_load < 0 {
    :van_empty
  } else if new_load > problem.vans[visit.van].capacity {
    :van_full
  } else if new_stock > problem.stations[visit.stop.station].capacity {
    :station_full
  } else {
    return Entry { load: new_load, stock: new_stock }
  }

  fail Breach { visit, limit, load, stock }
}

// Safe routes stay within every capacity, break no range, and only bring a station that doesn't
// lend nearer to its target, however early or late each van runs.
pub proof fn safe_in_any_order(problem: Problem, routes: [Route], visits: [Visit]) {
  require are_safe(problem, routes), is_interleaving(visits, routes)

  claim is_always_within_capacity(problem, visits)
  claim always_nears_targets(problem, visits)
  claim never_breaks_ranges(problem, visits)

  prove every done in 0..=visits.size {
    is_within_capacity(problem, visits[..done]) and is_within_limits(problem, visits[..done])
  } by {
    safe_so_far(problem, routes, visits[..done])
  }
}
