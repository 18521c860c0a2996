#!/bin/sh
# Plans a few towns that were made so that their work is best done far from the yard, using the
# built program, $PROGRAM. Every seed has to reach the known count. districts_drawn.sh tries many
# more shapes of town, with one seed each. It runs in an empty folder.
set -e

# Prints a town for a van with this SHIFT. Twelve stations by the yard are each 8 bikes off target.
# Twelve more, half an hour away, are empty or full. They're along a `road`, or on a `oneway` loop.
town() {
  printf 'stop 2\ndepot Yard\nvan Red capacity 20 load 0 shift %s base Yard\n' "$1"
  for i in $(seq 12); do
    echo "station Near$i capacity 20 stock $((i % 2 ? 18 : 2)) target 10"
    echo "road Yard Near$i 2"
  done
  for i in $(seq 12); do
    echo "station Far$i capacity 20 stock $((i % 2 ? 20 : 0)) target 10"
    [ $i = 1 ] || echo "$2 Far$((i - 1)) Far$i 1"
  done
  echo "$2 Yard Far1 30"
  [ "$2" = road ] || echo 'oneway Far12 Yard 30'
}

# Reads a problem, and checks that each seed from 1 to 20 leaves this TOTAL at COUNT.
expect_left() {
  cat > problem
  for seed in $(seq 20); do
    "$PROGRAM" plan problem --seed $seed > plan
    grep -q "^$1: .* $2 after" plan || { echo "seed $seed: $(grep "^$1:" plan), not $2"; return 1; }
  done
}

keep='keep bikes 3 docks 3'
{ town 100 road; echo "$keep"; } | expect_left 'out of range' 18
{ town 106 road; echo "$keep"; } | expect_left 'out of range' 12
{ town 95 oneway; echo "$keep"; } | expect_left 'out of range' 12
town 95 oneway | expect_left 'off target' 96
