#!/bin/sh
# Plans and checks large problems with the built program, $PROGRAM. It runs in an empty folder.
set -e

# Prints a problem with ROWS x COLUMNS stations and VANS vans. With `all`, it gives a time for every
# pair of stations, and otherwise only for the streets of the grid.
city() {
  awk -v rows="$1" -v columns="$2" -v vans="$3" -v pairs="$4" '
    function draw(n) { seed = (seed * 16807) % 2147483647; return seed % n }
    function apart(a, b) { return a < b ? b - a : a - b }
    BEGIN {
      seed = 1
      count = rows * columns
      print "stop 3"
      for (i = 0; i < count; i++) {
        half = 6 + draw(15)
        print "station S" i, "capacity", 2 * half, "stock", draw(2 * half + 1), "target", half
        if (pairs == "all") {
          for (j = 0; j < i; j++) {
            blocks = apart(i % columns, j % columns) + apart(int(i / columns), int(j / columns))
            print "road S" i, "S" j, 2 * blocks
          }
        } else {
          if (i % columns > 0) print "road S" i, "S" i - 1, 1 + draw(3)
          if (i >= columns) print "road S" i, "S" i - columns, 1 + draw(3)
        }
      }
      for (i = 0; i < vans; i++) {
        print "van V" i, "capacity 25 load 12 shift 480 base S" draw(count)
      }
    }'
}

# Plans the problem, checks the plan, and sets `left` and `driving` from the check's report.
plan_and_check() {
  "$PROGRAM" plan "$@" > plan
  "$PROGRAM" check "$1" plan > verdict
  grep -q 'Its ledger is right' verdict
  left=$(awk '/^off target:/ { print $6 }' verdict)
  driving=$(awk '/^driving:/ { print $2 }' verdict)
  echo "$*: $left bikes off target, $driving minutes of driving"
}

# In a city of 2,000 stations, all that's left is the surplus that the vans have no room for. That
# takes much less driving than the first draft does.
city 40 50 40 streets > grid
no_room_for=$(awk '/^station/ { n += $6 - $8 } /^van/ { n -= $4 - $6 } END { print n }' grid)
plan_and_check grid --effort 0
draft_driving=$driving
plan_and_check grid --effort 20
[ "$left" -eq "$no_room_for" ]
[ $((driving * 100)) -le $((draft_driving * 80)) ]

# A full table of times has half a million lines. Five vans can't finish, but beat the first draft.
city 25 40 5 all > table
plan_and_check table --effort 0
draft_left=$left
plan_and_check table --effort 20
[ "$left" -lt "$draft_left" ]

# A city of 400 stations is short of bikes. Without ranges dozens are left empty, and with them none
# is left empty or full. That holds even on roads so slow that the shifts can't serve the targets too.
city 20 20 6 streets | awk '/^station/ && NR % 5 == 0 { $6 = 0 } { print }' > short
plan_and_check short
[ "$(grep -c '^unbalanced .* has 0 ' verdict)" -ge 24 ]
plain_left=$left
echo 'keep bikes 2 docks 2' >> short
plan_and_check short
grep -q '^out of range: .* 0 after' verdict
[ "$left" -eq "$plain_left" ]
awk '/^road/ { $4 *= 4 } { print }' short > slow
plan_and_check slow
grep -q '^out of range: .* 0 after' verdict

echo 'keep bikes 2 docks 2' >> grid
plan_and_check grid --effort 20
grep -q '^out of range: .* 0 after' verdict
[ "$left" -eq "$no_room_for" ]

# Every number is as large as it may be.
most=4294967295
cat > huge <<END
station Full capacity $most stock $most target 0
station Empty capacity $most stock 0 target $most
station Remote capacity $most stock $most target 0
van Giant capacity $most load $most shift $most base Full
van Tiny capacity 1 load 0 shift $most base Full
road Full Empty 0
road Empty Remote $most
END
plan_and_check huge
[ "$left" -eq "$most" ]
echo "keep bikes $most docks $most" >> huge
plan_and_check huge
grep -q "^out of range: .* $most after" verdict

# A route by hand that takes more than 2^63 minutes is refused like any other that's too long.
awk -v most=$most 'BEGIN {
  for (i = 0; i < 4000; i++) print "station S" i, "capacity 1 stock 0 target 0"
  for (i = 1; i < 4000; i++) print "road S" i, "S" i - 1, most
  print "van V capacity 1 load 0 shift 10 base S0"
}' > line
awk 'BEGIN { print "route V"; for (i = 0; i < 300000; i++) print "pick 0 S3999\npick 0 S0" }' > to-and-fro
code=0
"$PROGRAM" check line to-and-fro 2> complaint || code=$?
[ "$code" -eq 1 ]
grep -q 'V is back at minute 10305344527623000000, but' complaint
