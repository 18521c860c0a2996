// Drives one van's route against the clock, from its base and back.
import ./problem { Problem, Stop, Van }
import ./rules { arrival, driven, fits_shift, handled, leg_time }

pub data Trip { arrivals: List<Int>, driving: Int, back_at: Int }

pub type Undrivable = no_way(van: Size, leg: Size) | over_shift(van: Size, back_at: i128)

pub spec fn is_trip_of(trip: Trip, problem: Problem, base: Size, route: [Stop]) -> Bool {
  trip.driving == driven(problem, base, route, route.size + 1)
    and trip.back_at == arrival(problem, base, route, route.size)
    and trip.arrivals.size == route.size
    and every i, minute in trip.arrivals { minute == arrival(problem, base, route, i) }
}

pub fn drive(problem: Problem, van: Size, route: [Stop]) -> Trip {
  require van < problem.vans.size

  // A route is refused if, and only if, a leg can't be driven or the van would be back late.
  claim succeeds == fits_shift(problem, van, route)
  claim if succeeds { is_trip_of(result, problem, problem.vans[van].base, route) }

  // Whatever the arithmetic above says, time never runs backward, and no stop is after the shift.
  claim if succeeds { result.arrivals.is_sorted() }
  claim if succeeds {
    every minute in result.arrivals {
      0 <= minute and minute + problem.stop_minutes <= problem.vans[van].shift
    }
  }

  // Nor is a van due anywhere, even at its base, before its crew has had the seconds for each bike.
  claim if succeeds {
    every i, stop in route {
      due = result.arrivals.get(i + 1) else result.back_at
      60 * (due - result.arrivals[i] - problem.stop_minutes)
        >= stop.change.abs() * problem.handling_seconds
    }
  }

  Van { base, shift, .. } = problem.vans[van]

  // A long route by hand can take more minutes than an Int holds, and still has to be refused.
  var arrivals = List<Int>(), place = base, driving: i128 = 0, clock: i128 = 0
  for leg, stop in route {
    invariant place == if leg == 0 { base } else { route[leg - 1].station }
    invariant driving == driven(problem, base, route, leg) and driving >= 0
    invariant clock
      == driving + leg * problem.stop_minutes + handled(route[..leg], problem.handling_seconds)
    invariant clock <= leg * (1 << 60)
    invariant every i in 0..leg { leg_time(problem, base, route, i) is not none }
    invariant (arrivals.size == leg or clock > shift) and arrivals.is_sorted()
    invariant every minute in arrivals { 0 <= minute and minute + problem.stop_minutes <= clock }
    invariant clock > shift
      or every i, minute in arrivals { minute == arrival(problem, base, route, i) }

    minutes = problem.travel.between(place, stop.station) else fail Undrivable.no_way(van, leg)
    if clock + minutes <= shift { arrivals.push(Int(clock + minutes)) }
    driving += minutes
    seconds = u64(stop.change.abs()) * u64(problem.handling_seconds)
    clock += minutes + problem.stop_minutes + Int(seconds.ceil_div(60))
    place = stop.station
  }

  way_back = problem.travel.between(place, base) else fail Undrivable.no_way(van, route.size)
  back_at = clock + way_back
  if back_at > shift { fail Undrivable.over_shift(van, back_at) }
  Trip { arrivals, driving: Int(driving + way_back), back_at: Int(back_at) }
}
