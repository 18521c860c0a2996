// Works out how long it takes to drive between any two places, which are numbered from 0.
import graph
import parallel

pub type Minutes = Int where 0 <= it <= 4_294_967_295  // The graph library's costs are u32s.

// A road goes one way. A two-way street is two of them.
pub data Road { from: Size, to: Size, minutes: Minutes }

// There's a cell for every pair of places, so it's a bare number, at half the size of an optional.
type Cell = Int where -1 <= it <= 1 << 56
const no_way = -1

pub type TravelTimes { rows: List<List<Cell>> }

// A time that the dispatcher gave is used as it is, even if a chain of other roads adds up to less,
// since a sum of rounded times can be too hopeful. Other pairs get the quickest chain.
// No two roads may have the same `from` and `to`.
pub fn TravelTimes.new(place_count: Size, roads: [Road]) -> TravelTimes {
  network = graph.Network.from_edges(place_count, roads.map(road => (road.from, road.to)))
    else panic("each road joins two of the places")
  costs = roads.map(road => u32(road.minutes))
  TravelTimes { rows: parallel.filled_by(place_count, from => times_from(network, costs, from)) }
}

fn times_from(network: graph.Network, costs: [u32], from: Size) -> List<Cell> {
  var row = List<Cell>.filled(network.graph.node_count, no_way)
  for at, road in network.out_edges(from) { row[network.successors(from)[at]] = costs[road] }
  row[from] = 0
  if not row.has(no_way) { return row }  // A full table of times needs no search.

  paths = network.shortest_paths([from], costs)
  for to in 0..row.size {
    if row[to] == no_way and paths.cost(to) is some(minutes) { row[to] = minutes }
  }

  row
}

// Returns none if no chain of roads leads there, or if either of the two isn't a place.
pub fn TravelTimes.between(self, from: Int, to: Int) -> Size? {
  cell = try @rows.get(from)?.get(to)
  if cell == no_way { none } else { cell }
}
