fn road(from: Size, to: Size, minutes: Minutes) -> Road { Road { from, to, minutes } }

test "a pair with no road of its own gets the quickest chain" {
  times = TravelTimes(4, [road(0, 1, 2), road(1, 3, 9), road(1, 2, 3), road(2, 3, 4)])
  expect times.between(0, 3) == 9
  expect times.between(0, 0) == 0
  expect times.between(3, 0) is none
}

test "a time that was given stands, even if a chain is quicker" {
  expect TravelTimes(3, [road(0, 1, 1), road(1, 2, 1), road(0, 2, 5)]).between(0, 2) == 5
}

test "a chain can be longer than any one road may be" {
  times = TravelTimes(3, [road(0, 1, 4_294_967_295), road(1, 2, 4_294_967_295)])
  expect times.between(0, 2) == 8_589_934_590
}

test "a ring of roads that take no time is no shortcut to it" {
  times = TravelTimes(4, [road(0, 1, 7), road(1, 2, 0), road(2, 1, 0), road(2, 3, 0)])
  expect times.between(0, 3) == 7 and times.between(1, 3) == 0
  expect times.between(2, 0) is none
}

type Place = Int where 0 <= it < 5

test "matches a simple model" (given: Map<(Place, Place), Minutes>) {
  roads = given.filter_map((ends, minutes) => {
    if ends.0 == ends.1 { none } else { road(ends.0, ends.1, minutes) }
  })

  times = TravelTimes(5, roads)
  for from in 0..5 {
    var quickest = Map.of_pairs([(from, 0)])
    for _ in 0..5 {
      for next in roads {
        total = (quickest.get(next.from) else continue) + next.minutes
        quickest[next.to] = min(total, quickest.get(next.to) else total)
      }
    }

    for next in roads {
      if next.from == from { quickest[next.to] = next.minutes }
    }

    for to in 0..5 { expect times.between(from, to) == quickest.get(to) }
  }
}
