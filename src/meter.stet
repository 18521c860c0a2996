// Counts the steps that trying a move takes, apart from following its stops. On a long tour there
// can be far more of those than stops, so a search that didn't count them could run for minutes.

pub type Meter { steps: Size = 0 }

const steps_per_stop = 3  // This many take about as long as following one stop.

// No search has this much work to spend, so there's no need to count further.
const full_scale = 1 << 56

pub fn Meter.new() -> Meter { Meter {} }

pub fn Meter.add(edit self, steps: Size) { @steps = min(@steps + steps, full_scale) }

// What the steps cost, measured in stops, if the first `allowed` of them are already paid for.
pub fn Meter.extra_work(self, allowed: i128) -> i128 { max(@steps - allowed, 0) / steps_per_stop }
