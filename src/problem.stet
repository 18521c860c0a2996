// What the dispatcher knows before the vans set out, and the routes that answer it.
import ./lines { is_word }
import ./travel { Minutes, TravelTimes }

pub type Bikes = Int where 0 <= it <= 4_294_967_295  // The same range as Minutes.
pub type Seconds = Int where 0 <= it <= 4_294_967_295

// A station stays usable if it ends with `low` to `high` bikes, inclusive.
pub data ServiceRange { low: Bikes, high: Bikes }

pub data Station {
  name: Text,
  capacity: Bikes,
  stock: Bikes,
  target: Bikes,
  range: ServiceRange? = none,
}
  where stock <= capacity,
    target <= capacity,
    (range?.low else 0) <= target <= (range?.high else capacity) <= capacity

// A van leaves the place `base` at minute 0, and has to be back there by minute `shift`.
pub data Van { name: Text, capacity: Bikes, load: Bikes, shift: Minutes, base: Size }
  where load <= capacity

// A station's place number is its index in `stations`. The depots' numbers come after those.
pub data Problem {
  stations: List<Station>,
  vans: List<Van>,
  travel: TravelTimes,
  stop_minutes: Minutes,          // How long each stop takes, apart from handling its bikes.
  handling_seconds: Seconds = 0,  // For each bike that's picked or dropped.
} where vans.all(van => van.base < travel.place_count())

// The problem that its file would give with no `keep` or `range` lines.
pub fn Problem.without_ranges(self) -> Problem {
  Problem { ..self, stations: @stations.map(station => Station { ..station, range: none }) }
}

pub spec fn are_good_names(names: [[u8]]) -> Bool {
  every j, name in names {
    is_word(name) and every i in 0..j { names[i] != name }
  }
}

// Each name is one word, and tells its station or its van from all the others.
pub spec fn Problem.has_good_names(self) -> Bool {
  are_good_names(@stations.map(station => station.name))
    and are_good_names(@vans.map(van => van.name))
}

// The bikes that go from a station into a van. A drop is negative.
pub type Change = Int where -4_294_967_295 <= it <= 4_294_967_295

pub data Stop { station: Size, change: Change }

// One van's stops, in order. A plan has a route for each van, which may be empty.
pub type Route = List<Stop>
