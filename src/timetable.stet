// Puts all the vans' stops into the one order in which they happen.
import ./problem { Problem, Route, Stop }
import ./rules
import ./trip { Trip }

// `index` is the stop's position in the van's route.
pub data Visit { minute: Int, van: Size, index: Size, stop: Stop }

pub data Timetable { trips: List<Trip>, visits: List<Visit> }

// Vans that arrive in the same minute take turns, in the order that the problem lists them.
pub spec fn happens_before(a: Visit, b: Visit) -> Bool {
  a.minute < b.minute
    or (a.minute == b.minute and (a.van < b.van or (a.van == b.van and a.index < b.index)))
}

// The visit is one of the routes' stops, at the minute that its van gets there.
pub spec fn is_planned(visit: Visit, routes: [Route], trips: [Trip]) -> Bool {
  routes.get(visit.van) is some(route)
    and route.get(visit.index) == visit.stop
    and trips.get(visit.van) is some(timed)
    and timed.arrivals.get(visit.index) == visit.minute
}

// Each van's trip is timed rightly, and the visits are the routes' stops: all of them, once each,
// and in the order that they happen.
pub spec fn is_timetable_of(timetable: Timetable, problem: Problem, routes: [Route]) -> Bool {
  Timetable { trips, visits } = timetable
  routes.size == problem.vans.size
    and trips.size == routes.size
    and every van, route in routes {
      trip.is_trip_of(trips[van], problem, problem.vans[van].base, route)
    }
    and every visit in visits { is_planned(visit, routes, trips) }
    and every van, route in routes {
      every index in 0..route.size {
        any visit in visits { visit.van == van and visit.index == index }
      }
    }
    and every j in 0..visits.size {
      every i in 0..j { happens_before(visits[i], visits[j]) }
    }
}

spec fn keeps_route_order(visits: [Visit]) -> Bool {
  every j, later in visits {
    every earlier in visits[..j] { earlier.van != later.van or earlier.index < later.index }
  }
}

pub spec fn stops_made(visits: [Visit], van: Int) -> Int { visits.count(visit => visit.van == van) }

// Each visit is the next stop on some van's route. The minutes play no part, so this covers any way
// that the day may really go, with vans that run early or late, or break down.
pub spec fn is_interleaving(visits: [Visit], routes: [Route]) -> Bool {
  every at, visit in visits {
    routes.get(visit.van) is some(route)
      and route.get(stops_made(visits[..at], visit.van)) == visit.stop
  }
}

pub spec fn all_fit_shifts(problem: Problem, routes: [Route]) -> Bool {
  routes.size == problem.vans.size
    and every van, route in routes { rules.fits_shift(problem, van, route) }
}

pub fn of(problem: Problem, routes: [Route]) -> Timetable {
  require routes.size == problem.vans.size

  claim succeeds == all_fit_shifts(problem, routes)
  claim if succeeds { is_timetable_of(result, problem, routes) }

  // Merging the routes never changes the order of a van's own stops.
  claim if succeeds {
    keeps_route_order(result.visits) and is_interleaving(result.visits, routes)
  }

  var trips = List<Trip>()
  for van, route in routes { trips.push(trip.drive(problem, van, route)) }

  visits = list_visits(routes, trips).sorted_by(visit => (visit.minute, visit.van, visit.index))
  timetable = Timetable { trips, visits }
  proof timetable_is_interleaving(timetable, problem, routes, timetable.visits.size)
  timetable
}

fn list_visits(routes: [Route], trips: [Trip]) -> List<Visit> {
  proved require trips.size == routes.size
  proved require every van, route in routes { trips[van].arrivals.size == route.size }

  claim every visit in result { is_planned(visit, routes, trips) }
  claim every van, route in routes {
    every index in 0..route.size {
      any visit in result { visit.van == van and visit.index == index }
    }
  }

  claim every j in 0..result.size {
    every i in 0..j {
      result[i].van != result[j].van or result[i].index != result[j].index
    }
  }

  var visits = List<Visit>()
  for van, route in routes {
    invariant every visit in visits { visit.van < van and is_planned(visit, routes, trips) }

    visits.append(List.filled_by(route.size, index => {
      Visit { minute: trips[van].arrivals[index], van, index, stop: route[index] }
    }))
  }

  visits
}

// A van's visits are numbered 0, 1, 2 and so on, since they're in order and none is missing.
proof fn timetable_is_interleaving(timed: Timetable, problem: Problem, routes: [Route], done: Int) {
  require is_timetable_of(timed, problem, routes), keeps_route_order(timed.visits)
  require 0 <= done <= timed.visits.size
  decreases done

  claim is_interleaving(timed.visits[..done], routes)
  claim every at, visit in timed.visits {
    (at < done) == (visit.index < stops_made(timed.visits[..done], visit.van))
  }

  if done > 0 {
    timetable_is_interleaving(timed, problem, routes, done - 1)
    last = timed.visits[done - 1]
    made = stops_made(timed.visits[..done - 1], last.van)
    prove any visit in timed.visits { visit.van == last.van and visit.index == made }
  }
}
