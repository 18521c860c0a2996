#!/bin/sh
# Plans and checks large problems with the built program, $PROGRAM. It runs in an empty folder.
set -e

. "$(dirname "$0")/helpers.sh"

# In a city of 2,000 stations, all that's left is the surplus that the vans have no room for. That
# takes much less driving than the first draft does.
city 40 50 40 streets > grid
plan_and_check grid --effort 0
draft_driving=$driving
plan_and_check grid --effort 20
[ "$left" -eq "$(no_room_for grid)" ]
[ $((driving * 100)) -le $((draft_driving * 80)) ]

# A full table of times has half a million lines. Five vans can't finish, but beat the first draft.
city 25 40 5 all > table
plan_and_check table --effort 0
draft_left=$left
plan_and_check table --effort 20
[ "$left" -lt "$draft_left" ]

# Every number is as large as it may be.
most=4294967295
cat > huge <<END
station Full capacity $most stock $most target 0
station Empty capacity $most stock 0 target $most
station Remote capacity $most stock $most target 0
van Giant capacity $most load $most shift $most base Full
van Tiny capacity 1 load 0 shift $most base Full
road Full Empty 0
road Empty Remote $most
END
plan_and_check huge
[ "$left" -eq "$most" ]
echo "keep bikes $most docks $most" >> huge
plan_and_check huge
grep -q "^out of range: .* $most after" verdict

# A route by hand that takes more than 2^63 minutes is refused like any other that's too long.
awk -v most=$most 'BEGIN {
  for (i = 0; i < 4000; i++) print "station S" i, "capacity 1 stock 0 target 0"
  for (i = 1; i < 4000; i++) print "road S" i, "S" i - 1, most
  print "van V capacity 1 load 0 shift 10 base S0"
}' > line
awk 'BEGIN { print "route V"; for (i = 0; i < 300000; i++) print "pick 0 S3999\npick 0 S0" }' > to-and-fro
expect_exit 1 "$PROGRAM" check line to-and-fro
expect_text err 'V is back at minute 10305344527623000000, but'
