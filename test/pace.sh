#!/bin/sh
# Times the built program, $PROGRAM, with ranges and without. It runs in an empty folder.
set -e

. "$(dirname "$0")/helpers.sh"

# Prints the milliseconds of processor time that planning takes. Unlike the time on the clock, that
# hardly depends on what else the machine is doing.
time_to_plan() {
  ("$PROGRAM" plan "$@" > plan; times) |
    awk -F '[ms ]' 'NR == 2 { print int(60000 * $1 + 1000 * $2) }'
}

# Ranges may make it take about three times as long. A busy machine gets three tries.
expect_pace() {
  without_ranges "$1" > plain
  for _ in 1 2 3; do
    plain_time=$(time_to_plan plain --effort "$2")
    ranged_time=$(time_to_plan "$1" --effort "$2")
    [ $((2 * ranged_time)) -gt $((7 * plain_time)) ] || return 0
  done
  echo "$1: $ranged_time ms with ranges, but $plain_time ms without"
  failed=1
}

failed=0

# One van does all the work of a city that's half full and half empty.
even_grid 10 30 halves > halves
printf 'van Red capacity 10 load 0 shift 10000 base S0\nstop 2\nkeep bikes 2 docks 2\n' >> halves
expect_pace halves 100

# Every mix of what makes a route long, or a stop hard to choose: vans from tiny to huge, stations
# that are emptied or only lend, and shifts with time to spare or filled by handling.
for layout in halves 3; do
  for van in 1 10 1000; do
    for time in '100000 0' '100000 30' '700 30'; do
      name=$(echo "$layout $van $time" | tr ' ' -)
      even_grid 12 30 $layout > $name
      echo "van Red capacity $van load 0 shift ${time% *} base S0" >> $name
      printf 'handling %s seconds\nstop 2\nkeep bikes 10 docks 2\n' "${time#* }" >> $name
      expect_pace $name 10
    done
  done
done

exit $failed
