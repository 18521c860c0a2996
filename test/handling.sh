#!/bin/sh
# Plans and checks large problems in which bikes take time, using the built program, $PROGRAM. It
# runs in an empty folder.
set -e

. "$(dirname "$0")/helpers.sh"

# Prints a problem with a handling line added.
handled() {
  cat "$1"
  echo "handling $2 seconds"
}

city 20 20 6 streets > plain
{ cat plain; echo 'keep bikes 2 docks 2'; } > ranged
for problem in plain ranged; do
  # Handling that takes no time changes nothing.
  "$PROGRAM" plan $problem --effort 10 > before
  handled $problem 0 > instant
  "$PROGRAM" plan instant --effort 10 | cmp - before

  # At 45 seconds a bike, that plan overruns the shifts. The search then beats the first draft.
  handled $problem 45 > timed
  expect_exit 1 "$PROGRAM" replay timed before
  expect_text err 'is back at minute'
  plan_and_check timed --effort 0
  draft_left=$left
  plan_and_check timed --effort 20
  [ "$left" -lt "$draft_left" ]
done

# There wasn't time for all the targets, but the ranges came first.
grep -q '^out of range: .* 0 after' verdict

# One huge van has a long tour, and nearly every move has to be cut back.
city 25 40 0 streets > long
cat >> long <<END
van Giant capacity 100000 load 50000 shift 7000 base S0
keep bikes 100 docks 100
handling 30 seconds
END
plan_and_check long --effort 0
draft_left=$left
plan_and_check long --effort 5
[ "$left" -lt "$draft_left" ]

# Every number is as large as it may be. The longest shift has time for 60 of the slowest bikes.
most=4294967295
cat > huge <<END
station Full capacity $most stock $most target 0
station Empty capacity $most stock 0 target $most
van Giant capacity $most load 0 shift $most base Full
road Full Empty 0
END
for keep in '' "keep bikes $most docks $most"; do
  echo "$keep" >> huge
  handled huge 1 > quick
  plan_and_check quick
  [ "$left" -eq 0 ]
  handled huge 60 > slow
  plan_and_check slow
  [ "$left" -eq "$most" ]
  handled huge $most > slowest
  plan_and_check slowest
  [ "$left" -eq $((2 * most - 60)) ]
done

# A route by hand whose handling takes more than 2^64 minutes is refused like any that's too long.
awk -v most=$most 'BEGIN {
  print "route Giant"
  for (i = 0; i < 50; i++) print "pick " most " Full\ndrop " most " Full"
}' > to-and-fro
expect_exit 1 "$PROGRAM" check slowest to-and-fro
expect_text err 'Giant is back at minute 30744573441866028400, but'
