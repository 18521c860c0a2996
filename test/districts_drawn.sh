#!/bin/sh
# Plans many drawn towns that have several districts, using the built program, $PROGRAM. Their best
# plans aren't known, so each has to do as well as a plan for any one district. districts_by_hand.sh
# has the towns whose answers are known. It runs in an empty folder.
set -e

# Prints town number N. District 0 is around the yard, and one to three others are far from it, each
# along a road, on a one-way loop or around a hub. The shifts have time for about one of those. With
# a DISTRICT too, the stations of all the others are only places to drive through.
town() {
  awk -v seed="$1" -v only="$2" '
    function draw(n) { seed = (seed * 16807) % 2147483647; return seed % n }
    function station(d, i, stock) {
      if (only != "" && only != d) print "depot D" d "S" i
      else print "station D" d "S" i, "capacity 20 stock", stock, "target 10"
    }
    BEGIN {
      seed *= 7919
      stop = 1 + draw(3); far = 20 + draw(60); size = 8 + 2 * draw(5); handling = draw(4) ? 0 : 6
      print "depot Yard\nstop", stop, "\nhandling", handling, "seconds"
      if (draw(3)) print "keep bikes 3 docks 3"
      shift = 2 * far + size * (stop + 1 + handling / 6) + draw(size)
      for (v = draw(3) ? 0 : 1; v >= 0; v--) {
        print "van V" v, "capacity 20 load 0 shift", shift, "base Yard"
      }
      for (i = size + draw(4); i > 0; i--) {
        station(0, i, i % 2 ? 18 : 2)
        print "road Yard D0S" i, 1 + draw(2)
      }
      for (d = 1 + draw(3); d > 0; d--) {
        shape = draw(3); road = shape == 1 ? "oneway" : "road"; run = 1 + draw(2)
        print road, "Yard D" d "S0", far
        if (shape == 1) print road, "D" d "S" size - 1, "Yard", far
        for (i = 0; i < size; i++) {
          station(d, i, int(i / run) % 2 ? 0 : 20)
          if (i > 0) print road, "D" d "S" (shape == 2 ? 0 : i - 1), "D" d "S" i, 1
        }
      }
    }'
}

# Prints a plan's first two aims as one number, which is lower for a better plan.
shortfall() {
  awk '/^out of range:/ { n += 1000000 * $7 } /^off target:/ { n += $6 } END { print n }' "$1"
}

# No plan for just one district is better than the plan for the whole town.
failed=0
for number in $(seq 24); do
  town $number > whole
  "$PROGRAM" plan whole --seed $number > plan
  for district in $(sed -n 's/^station D\(.\)S1 .*/\1/p' whole); do
    town $number $district > part
    "$PROGRAM" plan part --effort 10 > narrow
    "$PROGRAM" replay whole narrow > rival
    if [ "$(shortfall rival)" -lt "$(shortfall plan)" ]; then
      echo "town $number: $(shortfall plan), but $(shortfall rival) by serving district $district"
      failed=1
    fi
  done
done

exit $failed
