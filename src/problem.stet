// What the dispatcher knows before the vans set out.
import ./travel { Minutes, TravelTimes }

pub type Bikes = Int where 0 <= it <= 4_294_967_295  // The same range as Minutes.

pub data Station { name: Text, capacity: Bikes, stock: Bikes, target: Bikes }
  where stock <= capacity, target <= capacity

// A van leaves the place `base` at minute 0, and has to be back there by minute `shift`.
pub data Van { name: Text, capacity: Bikes, load: Bikes, shift: Minutes, base: Size }
  where load <= capacity

// A station's place number is its index in `stations`. The depots' numbers come after those.
pub data Problem {
  stations: List<Station>,
  vans: List<Van>,
  travel: TravelTimes,
  stop_minutes: Minutes,  // How long each stop takes, however many bikes it moves.
}
