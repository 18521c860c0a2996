// Counts the steps that trying a move takes, apart from following its stops. On a long tour there
// can be far more of those than stops, so a search that didn't count them could run for minutes.

pub type Meter { steps: Size = 0 }

// No search has this much work to spend, so there's no need to count further.
const full_scale = 1 << 56

pub fn Meter.new() -> Meter { Meter {} }

pub fn Meter.add(edit self, steps: Size) { @steps = min(@steps + steps, full_scale) }

// What the steps cost, measured in stops. An ordinary tour takes up to 3 for each of its `stops`,
// which the planner has allowed for, and each 3 more take about as long as a stop.
pub fn Meter.extra_work(self, stops: Int) -> Int { max(@steps / 3 - stops, 0) }
