// Reads a problem file. README.md describes the format.
import ./lines { Line, in_file }
import ./problem { Bikes, Problem, Seconds, ServiceRange, Station, Van, are_good_names }
import ./problem_format {
  lines_for, names_in, places_in, says_handling, says_problem, says_roads, says_stations,
  says_stop_minutes, says_vans,
}
import ./travel { Minutes, Road, TravelTimes }

table Keyword | form: Str {
  station     | "station NAME capacity N stock N target N"
  depot       | "depot NAME"
  van         | "van NAME capacity N load N shift MINUTES base PLACE"
  road        | "road PLACE PLACE MINUTES"
  oneway      | "oneway FROM TO MINUTES"
  stop        | "stop MINUTES"
  range       | "range STATION N to N"
  keep        | "keep bikes N docks N"
  handling    | "handling N seconds"
}

// The bikes and the free docks to keep at each station that has no range of its own.
data Keep { bikes: Bikes, docks: Bikes }

type Draft {
  places: Map<Text, Size> = Map(),
  stations: List<Station> = [],
  vans: List<Van> = [],
  roads: List<Road> = [],
  timed_pairs: Set<(Size, Size)> = Set(),
  stop_minutes: Minutes? = none,
  handling_seconds: Seconds? = none,
  ranges: Map<Text, ServiceRange> = Map(),
  keep: Keep? = none,
}
  // A place's number is its position.
  claim every at, entry in @places.entry_list() { entry.value == at }

spec fn Draft.place_names(self) -> [[u8]] { @places.entry_list().map(entry => entry.key) }

spec fn Draft.has_ranges_of(self, file: [[[u8]]]) -> Bool {
  every name: Text { problem_format.says_own_range(file, name, @ranges.get(name)) }
    and if @keep is some(keep) {
      problem_format.kept_in(file) is some((bikes, docks))
        and bikes == keep.bikes
        and docks == keep.docks
    } else {
      lines_for("keep", file).size == 0
    }
}

pub fn parse(text: Str) -> Problem {
  claim if succeeds {
    says_problem(in_file(text), result) and result.has_good_names()
  }

  claim if lines_for("station", in_file(text)).size == 0 { fails }

  // Lines may come in any order, so the places are numbered first, with stations before depots.
  var draft = Draft {}
  draft.add_places(text)
  draft.add_the_rest(text)

  // This comes last, so that a mistake on any line is reported first.
  if draft.stations.is_empty() {
    fail lines.Mistake { line: 1, message: "the problem has no stations" }
  }

  stations = draft.stations.map(station => Station { ..station, range: draft.range_of(station) })

  // Without this step, the proof of good names needs a long search.
  prove are_good_names(stations.map(station => station.name)) by {
    prove stations.map(station => station.name) == draft.place_names()[..stations.size]
  }

  Problem {
    travel: TravelTimes(draft.places.size, draft.roads),
    stations,
    vans: draft.vans,
    stop_minutes: draft.stop_minutes else 0,
    handling_seconds: draft.handling_seconds else 0,
  }
}

fn Draft.add_places(edit self, text: Str) {
  proved require identical(self, Draft {})

  claim if succeeds {
    @place_names() == places_in(in_file(text)) and says_stations(in_file(text), @stations)
  }

  claim every station in @stations { lines.is_word(station.name) }
  claim identical(self, Draft { ..old self, places: @places, stations: @stations })

  spec file = in_file(text)
  spec var done = 0
  var depots = List<Line>()
  for line in lines.of(text) {
    invariant 0 <= done <= file.size and _rest.left() == file[done..]
    invariant says_stations(file[..done], @stations)
    invariant every station in @stations { lines.is_word(station.name) }
    invariant @place_names() == names_in(lines_for("station", file[..done]))
    invariant lines.words_of(depots) == lines_for("depot", file[..done])

    prove file[..done + 1] == file[..done] + [line.words]
    match keyword_of(line) {
      :station => @add_station(line)
      :depot => depots.push(line)
      :van | :road | :oneway | :stop | :range | :keep | :handling => {}
    }

    spec done += 1
  }

  for at, line in depots {
    invariant @place_names()
      == names_in(lines_for("station", file)) + names_in(lines.words_of(depots[..at]))

    @add_depot(line)
  }
}

fn Draft.add_the_rest(edit self, text: Str) {
  proved require @vans.is_empty() and @roads.is_empty() and @stop_minutes is none
  proved require @ranges.is_empty() and @keep is none and @handling_seconds is none

  claim if succeeds {
    says_vans(in_file(text), @vans, @place_names())
      and says_roads(in_file(text), @roads, @place_names())
      and says_stop_minutes(in_file(text), @stop_minutes else 0)
      and says_handling(in_file(text), @handling_seconds else 0)
      and @has_ranges_of(in_file(text))
  }

  claim are_good_names(@vans.map(van => van.name))
  claim identical(@places, old @places) and @stations == old @stations

  spec file = in_file(text)
  spec var done = 0
  for line in lines.of(text) {
    invariant 0 <= done <= file.size and _rest.left() == file[done..]

    // The draft has just what the lines so far say, for each kind of line.
    invariant says_vans(file[..done], @vans, @place_names())
      and are_good_names(@vans.map(van => van.name))
    invariant @has_ranges_of(file[..done])
    invariant says_roads(file[..done], @roads, @place_names())
    invariant says_stop_minutes(file[..done], @stop_minutes else 0)
    invariant (@stop_minutes is none) == (lines_for("stop", file[..done]).size == 0)
    invariant says_handling(file[..done], @handling_seconds else 0)
    invariant (@handling_seconds is none) == (lines_for("handling", file[..done]).size == 0)

    prove file[..done + 1] == file[..done] + [line.words]
    match keyword_of(line) {
      :station | :depot => {}
      :van => @add_van(line)
      :road => @add_roads(line, both_ways: true)
      :oneway => @add_roads(line, both_ways: false)
      :stop => @set_stop_minutes(line)
      :range => @add_range(line)
      :keep => @set_keep(line)
      :handling => @set_handling(line)
    }

    spec done += 1
  }
}

fn keyword_of(line: Line) -> Keyword {
  Keyword.from_name(line.words[0]) else {
    keywords = Keyword.all.map(keyword => keyword.name).join(", ")
    fail line.mistake("expected one of {keywords}, but found {line.words[0]}")
  }
}

fn wrong_form(line: Line) -> lines.Mistake { line.mistake("expected `{keyword_of(line).form}`") }

fn Draft.add_station(edit self, line: Line) {
  [_, name, "capacity", capacity_word, "stock", stock_word, "target", target_word] =
    line.words else fail wrong_form(line)
  capacity = line.count(capacity_word)
  stock = line.count(stock_word)
  target = line.count(target_word)
  if stock > capacity { fail line.mistake("{name}'s stock is above its capacity") }
  if target > capacity { fail line.mistake("{name}'s target is above its capacity") }
  @add_place(line, name)
  @stations.push(Station { name, capacity, stock, target })
}

fn Draft.add_depot(edit self, line: Line) {
  [_, name] = line.words else fail wrong_form(line)
  @add_place(line, name)
}

fn Draft.add_place(edit self, line: Line, name: Str) {
  check_name(line, name)
  if @places.has(name) { fail line.mistake("there are two places called {name}") }
  @places[name] = @places.size
}

fn Draft.add_van(edit self, line: Line) {
  [_, name, "capacity", capacity_word, "load", load_word, "shift", shift, "base", base] =
    line.words else fail wrong_form(line)
  check_name(line, name)
  if @vans.any(van => van.name == name) { fail line.mistake("there are two vans called {name}") }
  capacity = line.count(capacity_word)
  load = line.count(load_word)
  if load > capacity { fail line.mistake("{name}'s load is above its capacity") }
  @vans.push(Van { name, capacity, load, shift: line.count(shift), base: @place(line, base) })
}

fn Draft.add_roads(edit self, line: Line, both_ways: Bool) {
  proved require line.words.size > 0 and line.words[0] == if both_ways { "road" } else { "oneway" }

  claim if succeeds {
    every road: Road {
      @roads.has(road)
        == ((old @roads).has(road) or problem_format.says_road(line.words, road, @place_names()))
    }
  }

  [_, from_name, to_name, minutes_word] = line.words else fail wrong_form(line)
  from = @place(line, from_name)
  to = @place(line, to_name)
  minutes = line.count(minutes_word)
  if from == to { fail line.mistake("a road has to join two different places") }
  @add_road(line, Road { from, to, minutes })
  if both_ways { @add_road(line, Road { from: to, to: from, minutes }) }
}

fn Draft.add_road(edit self, line: Line, road: Road) {
  if not @timed_pairs.add((road.from, road.to)) {
    names = @places.keys()
    fail line.mistake("the time from {names[road.from]} to {names[road.to]} is given twice")
  }

  @roads.push(road)
}

fn Draft.set_stop_minutes(edit self, line: Line) {
  [_, minutes] = line.words else fail wrong_form(line)
  if @stop_minutes is not none { fail line.mistake("the time for a stop is given twice") }
  @stop_minutes = line.count(minutes)
}

fn Draft.set_handling(edit self, line: Line) {
  [_, seconds, "seconds"] = line.words else fail wrong_form(line)
  if @handling_seconds is not none {
    fail line.mistake("the time to handle a bike is given twice")
  }

  @handling_seconds = line.count(seconds)
}

fn Draft.add_range(edit self, line: Line) {
  [_, name, low_word, "to", high_word] = line.words else fail wrong_form(line)
  place = @places.get(name) else fail line.mistake("there's no station called {name}")
  station =
    @stations.get(place) else fail line.mistake("{name} is a depot, so it can't have a range")
  low = line.count(low_word)
  high = line.count(high_word)
  if @ranges.has(name) { fail line.mistake("{name}'s range is given twice") }
  if not low <= station.target <= high { fail line.mistake("{name}'s range leaves out its target") }
  if high > station.capacity { fail line.mistake("{name}'s range goes above its capacity") }
  @ranges[name] = ServiceRange { low, high }
}

fn Draft.set_keep(edit self, line: Line) {
  [_, "bikes", bikes, "docks", docks] = line.words else fail wrong_form(line)
  if @keep is not none {
    fail line.mistake("the bikes and docks to keep are given twice")
  }

  @keep = Keep { bikes: line.count(bikes), docks: line.count(docks) }
}

fn Draft.range_of(self, station: Station) -> ServiceRange? {
  if @ranges.get(station.name) is some(own) { return own }
  keep = try @keep
  ServiceRange {
    low: min(keep.bikes, station.target),
    high: max(station.capacity - keep.docks, station.target),
  }
}

fn Draft.place(self, line: Line, name: Str) -> Size {
  claim if succeeds { @place_names().get(result) == name }
  claim if succeeds {
    every at, other in @place_names() { other != name or at == result }
  }

  @places.get(name) else fail line.mistake("there's no station or depot called {name}")
}

// Names are printed in plans, which have to be safe to show and to read back.
fn check_name(line: Line, name: Str) {
  if name.chars.any(c => c.is_unsafe_to_print()) {
    fail line.mistake("a name can't contain a control character")
  }
}
