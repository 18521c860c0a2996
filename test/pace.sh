#!/bin/sh
# Times the built program, $PROGRAM, with ranges and without. It runs in an empty folder.
set -e

. "$(dirname "$0")/cities.sh"

# Prints the milliseconds of processor time that planning takes. Unlike the time on the clock, that
# hardly depends on what else the machine is doing.
time_to_plan() {
  ("$PROGRAM" plan "$@" > plan; times) | awk -F '[ms ]' 'NR == 2 { print int(60000 * $1 + 1000 * $2) }'
}

# Ranges may make it take about three times as long. A busy machine gets three tries.
expect_pace() {
  without_ranges "$1" > plain
  for _ in 1 2 3; do
    plain_time=$(time_to_plan plain --effort "$2")
    ranged_time=$(time_to_plan "$1" --effort "$2")
    echo "$1: $ranged_time ms with ranges, $plain_time ms without"
    [ $((2 * ranged_time)) -gt $((7 * plain_time)) ] || return 0
  done
  return 1
}

# One van does all the work of a city that's half full and half empty.
even_grid 10 30 halves > halves
printf 'van Red capacity 10 load 0 shift 10000 base S0\nstop 2\nkeep bikes 2 docks 2\n' >> halves
expect_pace halves 100
