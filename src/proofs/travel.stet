part of travel

spec fn are_exits_of(exits: [List<Exit>], roads: [Road]) -> Bool {
  every from, out in exits {
    every exit in out {
      exit.to < exits.size and roads.has(Road { from, to: exit.to, minutes: exit.minutes })
    }
  }
    and every road in roads {
      exits.get(road.from) is some(out)
        and any exit in out { exit.to == road.to and exit.minutes == road.minutes }
    }
}

// None of these exits, from a place that's reached in `minutes`, would improve on `best`.
spec fn is_settled(best: [Cell], exits: [Exit], minutes: Int) -> Bool {
  minutes == no_way or every exit in exits {
    exit.to < best.size and 0 <= best[exit.to] <= minutes + exit.minutes
  }
}

proof fn is_chain(chain: Chain, roads: [Road], from: Int, to: Int) {
  require leads(chain.roads, roads, from, to)
  claim has_chain(roads, from, to, chain.roads.sum(road => road.minutes))
}

proof fn chain_of_no_roads(roads: [Road], from: Int) {
  claim has_chain(roads, from, from, 0)

  is_chain(Chain { roads: [] }, roads, from, from)
}

proof fn chain_grows(roads: [Road], from: Int, minutes: Int, next: Road) {
  require has_chain(roads, from, next.from, minutes), roads.has(next)
  claim has_chain(roads, from, next.to, minutes + next.minutes)

  prove every chain: Chain {
    if leads(chain.roads, roads, from, next.from) {
      has_chain(roads, from, next.to, chain.roads.sum(road => road.minutes) + next.minutes)
    }
  } by {
    is_chain(Chain { roads: chain.roads + [next] }, roads, from, next.to)
  }
}

proof fn no_chain_is_quicker(
  best: [Cell],
  exits: [List<Exit>],
  roads: [Road],
  chain: [Road],
  from: Int,
  to: Int,
) {
  require best.size == exits.size,
    0 <= from < best.size,
    best[from] == 0,
    are_exits_of(exits, roads)
  require every place, minutes in best { is_settled(best, exits[place], minutes) }
  require leads(chain, roads, from, to)
  claim 0 <= to < best.size and 0 <= best[to] <= chain.sum(road => road.minutes)

  if chain.last() is some(last) {
    no_chain_is_quicker(best, exits, roads, chain[..chain.size - 1], from, last.from)
  }
}
