// The search's own reckoning of the time that bikes take to pick up or drop.
import ./problem { Change, Seconds, Stop }
import ./rules
import ./travel { Minutes }

// At one stop, if each bike takes `seconds`.
pub fn minutes(change: Change, seconds: Seconds) -> Int {
  claim result == rules.handling_time(change, seconds) and 0 <= result <= 1 << 59

  Int((u64(change.abs()) * u64(seconds) + 59) / 60)  // The seconds may not fit in an Int.
}

pub fn total_minutes(stops: [Stop], seconds: Seconds) -> i128 {
  claim result == rules.handled(stops, seconds)

  if seconds == 0 { return 0 }  // This spares the search a pass over each tour that it tries.
  stops.sum(stop => i128(minutes(stop.change, seconds)))
}

// Returns as much of a pick or a drop as there's time for.
pub fn part_within(time: Minutes, change: Change, seconds: Seconds) -> Change {
  claim rules.is_between(result, 0, change) and rules.handling_time(result, seconds) <= time

  // It stops short only because one more bike would take too long.
  claim result == change or (result.abs() + 1) * seconds > 60 * time

  if seconds == 0 { return change }
  most = 60 * time / seconds
  change.clamp(-most, most)
}

// Leaves out the bikes of a stop's last minute, and of `share` 256ths of its other minutes, unless
// that's all of them.
pub fn shortened(change: Change, share: u8, seconds: Seconds) -> Change {
  claim rules.is_between(result, 0, change)

  time = Minutes.of(minutes(change, seconds) - 1) else return change
  part = part_within(time - time * share / 256, change, seconds)
  if part == 0 { change } else { part }
}

// Returns all that there's time to pick up or drop, if a stop takes `more` minutes than it does.
pub fn refitted(change: Change, more: i8, seconds: Seconds) -> Change {
  time = Minutes.of(minutes(change, seconds) + more) else return change
  part_within(time, change.sign() * 4_294_967_295, seconds)
}
