const sample: Str = """
  # Roads and vans may come before the places that they name.
  van Blue capacity 10 load 2 shift 60 base Garage
  road Garage Dock#1 4   # both ways
  oneway Dock#1 Café 3
  depot Garage

  station Dock#1 capacity 20 stock 18 target 10
  station Café   capacity 12 stock 0  target 6
  stop 2
  """

test "every kind of line is read" {
  problem = parse(sample)
  expect problem.stations == [
    Station { name: "Dock#1", capacity: 20, stock: 18, target: 10 },
    Station { name: "Café", capacity: 12, stock: 0, target: 6 },
  ]
  expect problem.vans == [Van { name: "Blue", capacity: 10, load: 2, shift: 60, base: 2 }]
  expect problem.stop_minutes == 2
  expect problem.travel.between(2, 0) == 4 and problem.travel.between(0, 2) == 4
  expect problem.travel.between(0, 1) == 3 and problem.travel.between(1, 0) is none
}

test "a file from Windows reads the same" {
  expect parse("\u{feff}" + sample.replace("\n", "\r\n")).stations == parse(sample).stations
}

test "a stop takes no time unless the file says so" {
  expect parse("station A capacity 0 stock 0 target 0").stop_minutes == 0
}

// Returns what's wrong with the last of these lines, when they're added to the end of the sample.
fn complaint(added: Str) -> Text {
  _ = parse("{sample}\n{added}") catch mistake {
    expect mistake.line == 9 + added.lines().size
    return mistake.message
  }

  "nothing"
}

test "nothing may start above its capacity" {
  expect complaint("station S capacity 5 stock 5 target 5") == "nothing"
  expect complaint("station S capacity 5 stock 6 target 5") == "S's stock is above its capacity"
  expect complaint("station S capacity 5 stock 5 target 6") == "S's target is above its capacity"
  expect complaint("van V capacity 5 load 5 shift 0 base Café") == "nothing"
  expect complaint("van V capacity 5 load 6 shift 0 base Café") == "V's load is above its capacity"
}

test "nothing may be given twice" {
  expect complaint("depot Café") == "there are two places called Café"
  expect complaint("van Blue capacity 1 load 0 shift 1 base Café")
    == "there are two vans called Blue"
  expect complaint("oneway Café Dock#1 8") == "nothing"
  expect complaint("road Café Dock#1 8") == "the time from Dock#1 to Café is given twice"
  expect complaint("stop 2") == "the time for a stop is given twice"
}

test "a number has to be whole and in range" {
  word = each("-1", "1.5", "ten", "4294967296", "99999999999999999999999")
  expect complaint("road Garage Café {word}")
    == "expected a whole number from 0 to 4294967295, but found {word}"
  expect complaint("road Garage Café 4294967295") == "nothing"
}

test "other mistakes are named" {
  expect complaint("truck T")
    == "expected one of station, depot, van, road, oneway, stop, range, keep, handling, but found truck"
  expect complaint("station S 5 5 5") == "expected `station NAME capacity N stock N target N`"
  expect complaint("van V 5 0 60 Café")
    == "expected `van NAME capacity N load N shift MINUTES base PLACE`"
  expect complaint("road Garage Café") == "expected `road PLACE PLACE MINUTES`"
  expect complaint("stop 2 min") == "expected `stop MINUTES`"
  expect complaint("depot North Yard") == "expected `depot NAME`"
  expect complaint("road Garage Moon 5") == "there's no station or depot called Moon"
  expect complaint("road Garage Garage 5") == "a road has to join two different places"
  expect complaint("depot \u{1b}[2J") == "a name can't contain a control character"
  expect complaint("depot A\u{200e}") == "a name can't contain a control character"
}

// Returns the stations' ranges, when these lines come before the sample.
fn ranges_with(added: Str) -> List<(Int, Int)?> {
  parse("{added}\n{sample}").stations.map(s => s.range.map(r => (Int(r.low), Int(r.high))))
}

test "a station has its own range, or else the one from keep, or else none" {
  expect ranges_with("") == [none, none]
  expect ranges_with("range Café 4 to 12") == [none, (4, 12)]
  expect ranges_with("keep bikes 3 docks 2") == [(3, 18), (3, 10)]
  expect ranges_with("keep bikes 3 docks 2\nrange Café 0 to 12") == [(3, 18), (0, 12)]
  expect ranges_with("range Café 6 to 6\nkeep bikes 0 docks 0") == [(0, 20), (6, 6)]
}

test "keep's range stretches to include the target" {
  expect ranges_with("keep bikes 7 docks 7") == [(7, 13), (6, 6)]
  expect ranges_with("keep bikes 4294967295 docks 4294967295") == [(10, 10), (6, 6)]
}

test "a range has to be a station's, include its target and fit its capacity" {
  expect complaint("range Garage 0 to 0") == "Garage is a depot, so it can't have a range"
  expect complaint("range Blue 0 to 0") == "there's no station called Blue"
  expect complaint("range Café 0 to 13") == "Café's range goes above its capacity"
  for ends in ["7 to 12", "0 to 5", "8 to 4"] {
    expect complaint("range Café {ends}") == "Café's range leaves out its target"
  }
}

test "range and keep have one form each, and can't be given twice" {
  expect complaint("range Café 4 - 8") == "expected `range STATION N to N`"
  expect complaint("keep docks 2 bikes 3") == "expected `keep bikes N docks N`"
  expect complaint("range Café -1 to 8").starts_with("expected a whole number")
  expect complaint("keep bikes 1 docks x").starts_with("expected a whole number")
  expect complaint("range Café 4 to 8\nrange Café 4 to 8") == "Café's range is given twice"
  expect complaint("keep bikes 0 docks 0\nkeep bikes 0 docks 0")
    == "the bikes and docks to keep are given twice"
}

test "handling takes no time unless a line says so, which may be anywhere" {
  expect parse(sample).handling_seconds == 0
  expect parse("handling 30 seconds\n{sample}").handling_seconds == 30
  expect parse("{sample}\nhandling 4294967295 seconds").handling_seconds == 4_294_967_295
}

test "handling has one form, and can't be given twice" {
  for rest in ["", "30", "seconds", "1 second", "1 minutes", "30 Seconds", "30 seconds each"] {
    expect complaint("handling {rest}") == "expected `handling N seconds`"
  }

  for word in ["-1", "1.5", "ten", "4294967296"] {
    expect complaint("handling {word} seconds")
      == "expected a whole number from 0 to 4294967295, but found {word}"
  }

  expect complaint("handling 0 seconds\nhandling 0 seconds")
    == "the time to handle a bike is given twice"
}
