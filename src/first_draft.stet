// Builds tours quickly, by always driving to the station with the most bikes to move per minute.
import ./problem { Bikes, Problem, Van }
import ./tour { Excess, Tour }

// No real shift has room for this many. It keeps a problem with billions of bikes and roads that
// take no time from filling the memory.
const max_stops_per_van = 10_000

pub fn tours(problem: Problem) -> List<Tour> {
  var excess = tour.starting_excess(problem), drafted = List<Tour>()
  for van in problem.vans {
    var next = Tour.idle()
    order = greedy_order(problem, van, copy excess)
    if not next.follow(problem, van, order, edit excess) {
      panic("each stop left time to get back")
    }

    drafted.push(next)
  }

  drafted
}

type Position { place: Size, load: Bikes, clock: Int }

fn greedy_order(problem: Problem, van: Van, take excess: Excess) -> List<Size> {
  var order = List<Size>(), now = Position { place: van.base, load: van.load, clock: 0 }
  while order.size < max_stops_per_van {
    next = best_next_stop(problem, van, excess, now) else break
    excess[next.place] -= next.load - now.load
    order.push(next.place)
    now = next
  }

  order
}

// Returns where the van stands after the best stop that still lets it get back in time.
fn best_next_stop(problem: Problem, van: Van, excess: Excess, now: Position) -> Position? {
  var best: Position? = none, best_rate = 0.0
  for station, bikes in excess {
    change = tour.best_change(bikes, now.load, van.capacity)
    if change == 0 { continue }
    minutes = problem.stop_minutes + (problem.travel.between(now.place, station) else continue)
    rate = F64(change.abs()) / F64(minutes + 1)  // A stop may take no time at all.
    if rate <= best_rate { continue }
    way_back = problem.travel.between(station, van.base) else continue
    if now.clock + minutes + way_back > van.shift { continue }
    best = Position { place: station, load: now.load + change, clock: now.clock + minutes }
    best_rate = rate
  }

  best
}
