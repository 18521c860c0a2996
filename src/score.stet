// How well a plan meets the five aims. The search scores its tours, and aims.stet scores a replayed
// ledger. They share this record, but count for themselves.

// Lower is better, and each field outweighs all those after it.
pub data Score {
  out_of_range: i128,  // Bikes, summed over the stations.
  off_target: i128,    // Likewise.
  driving: i128,       // Minutes.
  stops: i128,
  moved: i128,  // Each bike that's picked up, and each that's dropped.
}

Score is Ordered
