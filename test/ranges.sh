#!/bin/sh
# Plans and checks cities with ranges, using the built program, $PROGRAM. It runs in an empty folder.
set -e

. "$(dirname "$0")/helpers.sh"

# A city of 400 stations is short of bikes. Without ranges dozens are left empty, and with them none
# is left empty or full. That holds even on roads so slow that the shifts can't serve the targets too.
city 20 20 6 streets | awk '/^station/ && NR % 5 == 0 { $6 = 0 } { print }' > short
plan_and_check short
[ "$(grep -c '^unbalanced .* has 0 ' verdict)" -ge 24 ]
plain_left=$left
echo 'keep bikes 2 docks 2' >> short
plan_and_check short
grep -q '^out of range: .* 0 after' verdict
[ "$left" -eq "$plain_left" ]
awk '/^road/ { $4 *= 4 } { print }' short > slow
plan_and_check slow
grep -q '^out of range: .* 0 after' verdict

# In a city of 2,000 stations, the ranges are met at no cost to the targets.
city 40 50 40 streets > grid
echo 'keep bikes 2 docks 2' >> grid
plan_and_check grid --effort 20
grep -q '^out of range: .* 0 after' verdict
[ "$left" -eq "$(no_room_for grid)" ]

# One van has just the time to meet every target of a city that's half full and half empty. Asking
# for ranges too doesn't change that.
for size in '10 1440' '20 8200'; do
  even_grid ${size% *} 30 halves > halves
  echo "van Red capacity 10 load 0 shift ${size#* } base S0" >> halves
  printf 'stop 2\nkeep bikes 2 docks 2\n' >> halves
  plan_and_check halves
  [ "$left" -eq 0 ]
done
