// Reads a problem file. README.md describes the format.
import ./lines { Line }
import ./problem { Problem, Station, Van }
import ./travel { Minutes, Road, TravelTimes }

table Keyword | form: Str {
  station     | "station NAME capacity N stock N target N"
  depot       | "depot NAME"
  van         | "van NAME capacity N load N shift MINUTES base PLACE"
  road        | "road PLACE PLACE MINUTES"
  oneway      | "oneway FROM TO MINUTES"
  stop        | "stop MINUTES"
}

type Draft {
  places: Map<Text, Size> = Map(),
  stations: List<Station> = [],
  vans: List<Van> = [],
  roads: List<Road> = [],
  timed_pairs: Set<(Size, Size)> = Set(),
  stop_minutes: Minutes? = none,
}

pub fn parse(text: Str) -> Problem {
  var draft = Draft {}

  // Lines may come in any order, so the places are numbered first, with stations before depots.
  var depots = List<Line>()
  for line in lines.of(text) {
    match keyword_of(line) {
      :station => draft.add_station(line)
      :depot => depots.push(line)
      :van | :road | :oneway | :stop => {}
    }
  }

  for line in depots { draft.add_depot(line) }

  for line in lines.of(text) {
    match keyword_of(line) {
      :station | :depot => {}
      :van => draft.add_van(line)
      :road => draft.add_roads(line, both_ways: true)
      :oneway => draft.add_roads(line, both_ways: false)
      :stop => draft.set_stop_minutes(line)
    }
  }

  Problem {
    travel: TravelTimes(draft.places.size, draft.roads),
    stations: draft.stations,
    vans: draft.vans,
    stop_minutes: draft.stop_minutes else 0,
  }
}

fn keyword_of(line: Line) -> Keyword {
  Keyword.from_name(line.words[0]) else {
    keywords = Keyword.all.map(keyword => keyword.name).join(", ")
    fail line.mistake("expected one of {keywords}, but found {line.words[0]}")
  }
}

fn wrong_form(line: Line) -> lines.Mistake { line.mistake("expected `{keyword_of(line).form}`") }

fn Draft.add_station(edit self, line: Line) {
  [_, name, "capacity", capacity_word, "stock", stock_word, "target", target_word] =
    line.words else fail wrong_form(line)
  capacity = line.count(capacity_word)
  stock = line.count(stock_word)
  target = line.count(target_word)
  if stock > capacity { fail line.mistake("{name}'s stock is above its capacity") }
  if target > capacity { fail line.mistake("{name}'s target is above its capacity") }
  @add_place(line, name)
  @stations.push(Station { name, capacity, stock, target })
}

fn Draft.add_depot(edit self, line: Line) {
  [_, name] = line.words else fail wrong_form(line)
  @add_place(line, name)
}

fn Draft.add_place(edit self, line: Line, name: Str) {
  check_name(line, name)
  if @places.has(name) { fail line.mistake("there are two places called {name}") }
  @places[name] = @places.size
}

fn Draft.add_van(edit self, line: Line) {
  [_, name, "capacity", capacity_word, "load", load_word, "shift", shift, "base", base] =
    line.words else fail wrong_form(line)
  check_name(line, name)
  if @vans.any(van => van.name == name) { fail line.mistake("there are two vans called {name}") }
  capacity = line.count(capacity_word)
  load = line.count(load_word)
  if load > capacity { fail line.mistake("{name}'s load is above its capacity") }
  @vans.push(Van { name, capacity, load, shift: line.count(shift), base: @place(line, base) })
}

fn Draft.add_roads(edit self, line: Line, both_ways: Bool) {
  [_, from_name, to_name, minutes_word] = line.words else fail wrong_form(line)
  from = @place(line, from_name)
  to = @place(line, to_name)
  minutes = line.count(minutes_word)
  if from == to { fail line.mistake("a road has to join two different places") }
  @add_road(line, Road { from, to, minutes })
  if both_ways { @add_road(line, Road { from: to, to: from, minutes }) }
}

fn Draft.add_road(edit self, line: Line, road: Road) {
  if not @timed_pairs.add((road.from, road.to)) {
    names = @places.keys()
    fail line.mistake("the time from {names[road.from]} to {names[road.to]} is given twice")
  }

  @roads.push(road)
}

fn Draft.set_stop_minutes(edit self, line: Line) {
  [_, minutes] = line.words else fail wrong_form(line)
  if @stop_minutes is not none { fail line.mistake("the time for a stop is given twice") }
  @stop_minutes = line.count(minutes)
}

fn Draft.place(self, line: Line, name: Str) -> Size {
  @places.get(name) else fail line.mistake("there's no station or depot called {name}")
}

// Names are printed in plans, which have to be safe to show and to read back.
fn check_name(line: Line, name: Str) {
  if name.chars.any(c => c.is_unsafe_to_print()) {
    fail line.mistake("a name can't contain a control character")
  }
}
