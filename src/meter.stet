// Counts the steps that trying a move takes, apart from following its stops. On a long tour there
// can be far more of those than stops, so a search that didn't count them could run for minutes.

// Work is counted in stops that are tried, so that long tours don't make a search slow.
pub type Work = i128 where 0 <= it <= 1 << 110

pub type Meter { steps: Size = 0 }

const steps_per_stop = 3  // This many take about as long as following one stop.

// No search has this much work to spend, so there's no need to count further.
const full_scale = 1 << 56

pub fn Meter.new() -> Meter { Meter {} }

pub fn Meter.add(edit self, steps: Size) { @steps = min(@steps + steps, full_scale) }

// What the steps cost, if the first `allowed` of them are already paid for.
pub fn Meter.extra_work(self, allowed: Work) -> Work { max(@steps - allowed, 0) / steps_per_stop }
