// What a problem file means, as README.md describes it. Only claims use this. A file is given as
// the words of each of its lines.
import ./lines { count_in }
import ./problem { Problem, ServiceRange, Station, Van }
import ./travel { Road }

pub spec fn lines_for(keyword: [u8], file: [[[u8]]]) -> [[[u8]]] {
  file.filter(words => words.size > 0 and words[0] == keyword)
}

pub spec fn names_in(lines: [[[u8]]]) -> [[u8]] { lines.map(words => words.get(1) else []) }

// The places' names, in the order of their numbers.
pub spec fn places_in(file: [[[u8]]]) -> [[u8]] {
  names_in(lines_for("station", file)) + names_in(lines_for("depot", file))
}

pub spec fn says_station(words: [[u8]], station: Station) -> Bool {
  words is ["station", name, "capacity", capacity, "stock", stock, "target", target]
    and name == station.name
    and count_in(capacity) == station.capacity
    and count_in(stock) == station.stock
    and count_in(target) == station.target
}

pub spec fn says_van(words: [[u8]], van: Van, places: [[u8]]) -> Bool {
  words is ["van", name, "capacity", capacity, "load", load, "shift", shift, "base", base]
    and name == van.name
    and count_in(capacity) == van.capacity
    and count_in(load) == van.load
    and count_in(shift) == van.shift
    and places.get(van.base) == base
}

pub spec fn says_road(words: [[u8]], road: Road, places: [[u8]]) -> Bool {
  words is [keyword, first, second, minutes]
    and count_in(minutes) == road.minutes
    and places.get(road.from) is some(from)
    and places.get(road.to) is some(to)
    and (((keyword == "oneway" or keyword == "road") and from == first and to == second)
      or (keyword == "road" and from == second and to == first))
}

pub spec fn says_stations(file: [[[u8]]], stations: [Station]) -> Bool {
  given = lines_for("station", file)
  given.size == stations.size and every at, words in given { says_station(words, stations[at]) }
}

pub spec fn says_vans(file: [[[u8]]], vans: [Van], places: [[u8]]) -> Bool {
  given = lines_for("van", file)
  given.size == vans.size and every at, words in given { says_van(words, vans[at], places) }
}

pub spec fn says_roads(file: [[[u8]]], roads: [Road], places: [[u8]]) -> Bool {
  every road: Road {
    roads.has(road) == any words in file { says_road(words, road, places) }
  }
}

pub spec fn says_stop_minutes(file: [[[u8]]], minutes: Int) -> Bool {
  match lines_for("stop", file) {
    [] => minutes == 0
    [[_, given]] => count_in(given) == minutes
    else => false
  }
}

pub spec fn says_handling(file: [[[u8]]], seconds: Int) -> Bool {
  match lines_for("handling", file) {
    [] => seconds == 0
    [[_, given, "seconds"]] => count_in(given) == seconds
    else => false
  }
}

// The station has one `range` line with these ends, or it has neither.
pub spec fn says_own_range(file: [[[u8]]], name: [u8], own: ServiceRange?) -> Bool {
  match range_lines(name, file) {
    [] => own is none
    [[_, _, low, "to", high]] =>
      own is some(range) and count_in(low) == range.low and count_in(high) == range.high
    else => false
  }
}

spec fn range_lines(name: [u8], file: [[[u8]]]) -> [[[u8]]] {
  file.filter(words => words.size > 1 and words[0] == "range" and words[1] == name)
}

// A station's range comes from its own line, or else from `keep`, stretched to include its target.
spec fn says_range(file: [[[u8]]], station: Station) -> Bool {
  if range_lines(station.name, file).size > 0 or lines_for("keep", file).size == 0 {
    return says_own_range(file, station.name, station.range)
  }

  kept_in(file) is some((bikes, docks))
    and station.range is some(range)
    and range.low == min(bikes, station.target)
    and range.high == max(station.capacity - docks, station.target)
}

// The bikes and the docks of the file's one `keep` line.
pub spec fn kept_in(file: [[[u8]]]) -> (Int, Int)? {
  [[_, "bikes", bikes, "docks", docks]] = lines_for("keep", file) else return none
  (try count_in(bikes), try count_in(docks))
}

// The problem has the file's stations, ranges and vans, and the travel times of just its roads.
pub spec fn says_problem(file: [[[u8]]], problem: Problem) -> Bool {
  places = places_in(file)
  says_stations(file, problem.stations)
    and every station in problem.stations { says_range(file, station) }
    and says_vans(file, problem.vans, places)
    and says_stop_minutes(file, problem.stop_minutes)
    and says_handling(file, problem.handling_seconds)
    and problem.travel.place_count() == places.size
    and any roads: List<Road> {
      says_roads(file, roads, places) and travel.are_times_of(problem.travel, roads)
    }
}
