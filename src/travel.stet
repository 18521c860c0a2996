// Works out how long it takes to drive between any two places, which are numbered from 0.
import parallel

part proofs/travel

pub type Minutes = Int where 0 <= it <= 4_294_967_295

// A road goes one way. A two-way street is two of them.
pub data Road { from: Size, to: Size, minutes: Minutes }

// There's a cell for every pair of places, so it's a bare number, at half the size of an optional.
type Cell = Int where -1 <= it <= 1 << 56
const no_way = -1

// The table is large, so copies of a problem share it.
pub type TravelTimes { rows: Frozen<List<List<Cell>>> }
  // It takes no time to stay where you are.
  claim every place, row in @rows { row.size == @rows.size and row[place] == 0 }

pub spec data Chain { roads: List<Road> }

// The chain is made of these roads, and each begins where the one before it ended.
spec fn leads(chain: [Road], roads: [Road], from: Int, to: Int) -> Bool {
  last = chain.last() else return from == to
  roads.has(last) and last.to == to and leads(chain[..chain.size - 1], roads, from, last.from)
}

spec fn has_chain(roads: [Road], from: Int, to: Int, minutes: Int) -> Bool {
  any chain: Chain {
    leads(chain.roads, roads, from, to) and chain.roads.sum(road => road.minutes) == minutes
  }
}

// Some chain takes this long and none takes less, or it's `no_way` and there's no chain at all.
spec fn is_quickest(minutes: Int, roads: [Road], from: Int, to: Int) -> Bool {
  (minutes == no_way or has_chain(roads, from, to, minutes)) and every chain: Chain {
    if leads(chain.roads, roads, from, to) { 0 <= minutes <= chain.roads.sum(road => road.minutes) }
  }
}

// A time that the dispatcher gave is used as it is, even if a chain of other roads adds up to less,
// since a sum of rounded times can be too hopeful. Other pairs get the quickest chain.
spec fn is_travel_time(minutes: Int, roads: [Road], from: Int, to: Int) -> Bool {
  if from == to {
    minutes == 0
  } else if any road in roads { road.from == from and road.to == to } {
    any road in roads {
      road.from == from and road.to == to and road.minutes == minutes
    }
  } else {
    is_quickest(minutes, roads, from, to)
  }
}

pub spec fn are_times_of(times: TravelTimes, roads: [Road]) -> Bool {
  every from in 0..times.place_count() {
    every to in 0..times.place_count() {
      is_travel_time(times.between(from, to) else no_way, roads, from, to)
    }
  }
}

// No two roads may have the same `from` and `to`.
pub fn TravelTimes.new(place_count: Size, roads: [Road]) -> TravelTimes {
  require roads.all(road => road.from < place_count and road.to < place_count)

  claim result.place_count() == place_count and are_times_of(result, roads)

  // Whatever the rule above says, no time is too hopeful: a van can really make each trip in it.
  claim every from in 0..place_count {
    every to in 0..place_count {
      if result.between(from, to) is some(minutes) { has_chain(roads, from, to, minutes) }
    }
  }

  network = Network(place_count, roads)
  TravelTimes { rows: Frozen.of(parallel.filled_by(place_count, from => network.times_from(from))) }
}

pub fn TravelTimes.place_count(self) -> Size { @rows.size }

// Returns none if no chain of roads leads there, or if either of the two isn't a place.
pub fn TravelTimes.between(self, from: Int, to: Int) -> Size? {
  cell = try @rows.get(from)?.get(to)
  if cell == no_way { none } else { cell }
}

// A road out of a place. It's small, since every search reads all of them.
type Exit { to: u32, minutes: u32 }

type Network { exits: List<List<Exit>>, roads: ProofOnly<List<Road>> }
  claim are_exits_of(@exits, @roads)

fn Network.new(place_count: Size, roads: [Road]) -> Network {
  proved require every road in roads { road.from < place_count and road.to < place_count }
  claim result.exits.size == place_count and result.roads == roads

  var exits = List.filled(place_count, List<Exit>())
  for road in roads {
    exits[road.from].push(Exit { to: u32(road.to), minutes: u32(road.minutes) })
  }

  Network { exits, roads: proof_only(roads) }
}

fn Network.times_from(self, from: Size) -> List<Cell> {
  proved require from < @exits.size
  claim result.size == @exits.size
  claim every to, minutes in result { is_travel_time(minutes, @roads, from, to) }
  claim every to, minutes in result { minutes == no_way or has_chain(@roads, from, to, minutes) }

  var row = List<Cell>.filled(@exits.size, no_way)
  for at, exit in @exits[from] {
    invariant every earlier in @exits[from][..at] { row[earlier.to] != no_way }

    row[exit.to] = exit.minutes
  }

  row[from] = 0
  proof chain_of_no_roads(@roads, from)
  prove every to, minutes in row { minutes == no_way or has_chain(@roads, from, to, minutes) } by {
    if minutes != no_way and to != from { chain_grows(@roads, from, 0, Road { from, to, minutes }) }
  }

  if not row.has(no_way) { return row }  // A full table of times needs no search.

  quickest = @quickest_from(from)
  List.filled_by(row.size, to => if row[to] == no_way { quickest[to] } else { row[to] })
}

type Arrival { minutes: Cell, place: Size }

fn is_sooner(a: Arrival, b: Arrival) -> Bool { a.minutes < b.minutes }

// This is Dijkstra's search. The graph library has one too, but its proof leaves out a cycle that
// takes no time, and one road of 0 minutes makes such a cycle.
fn Network.quickest_from(self, from: Size) -> List<Cell> {
  proved require from < @exits.size
  claim result.size == @exits.size
  claim every to, minutes in result { is_quickest(minutes, @roads, from, to) }

  var best = List<Cell>.filled(@exits.size, no_way), waiting = Heap<Arrival>()
  best[from] = 0
  waiting.push(Arrival { minutes: 0, place: from }, is_sooner)
  proof chain_of_no_roads(@roads, from)
  while waiting.pop(is_sooner) is some(here) {
    // Each time so far is a real chain's, and each place whose exits may improve on one is waiting.
    invariant every to, minutes in best {
      minutes == no_way or has_chain(@roads, from, to, minutes)
    }

    invariant every a in waiting.items() {
      a.place < best.size and best[a.place] != no_way and best[a.place] <= a.minutes
    }

    invariant every place, minutes in best {
      is_settled(best, @exits[place], minutes) or waiting.items().has(Arrival { minutes, place })
    }

    if here.minutes > best[here.place] { continue }
    for at, exit in @exits[here.place] {
      invariant best.size == @exits.size and best[from] == 0 and best[here.place] == here.minutes

      invariant is_settled(best, @exits[here.place][..at], here.minutes)
      invariant every place, minutes in best {
        place == here.place
          or is_settled(best, @exits[place], minutes)
          or waiting.items().has(Arrival { minutes, place })
      }

      total = here.minutes + exit.minutes
      if best[exit.to] == no_way or total < best[exit.to] {
        proof chain_grows(@roads, from, here.minutes, Road {
          from: here.place,
          to: exit.to,
          minutes: exit.minutes,
        })

        best[exit.to] = total
        waiting.push(Arrival { minutes: total, place: exit.to }, is_sooner)
      }
    }
  }

  prove every to, minutes in best { is_quickest(minutes, @roads, from, to) } by {
    prove every chain: Chain {
      if leads(chain.roads, @roads, from, to) {
        0 <= minutes <= chain.roads.sum(road => road.minutes)
      }
    } by {
      no_chain_is_quicker(best, @exits, @roads, chain.roads, from, to)
    }
  }

  best
}
