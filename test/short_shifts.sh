#!/bin/sh
# Plans small towns whose shifts have only a few minutes for handling, using the built program,
# $PROGRAM. It runs in an empty folder.
set -e

# Reads a problem, and checks that each seed from 1 to 20 gives Red these two stops.
expect_route() {
  cat > town
  printf 'route Red\n  %s\n  %s\n\n' "$1" "$2" > expected
  for seed in $(seq 20); do
    "$PROGRAM" plan town --seed $seed > plan
    head -n 4 plan | diff expected -
  done
}

expect_route 'pick 6 Quay' 'drop 3 Hill' <<END
station Quay capacity 30 stock 30 target 15
station Hill capacity 24 stock 0 target 12
depot Yard
keep bikes 10 docks 7
van Red capacity 20 load 0 shift 22 base Yard
road Yard Quay 4
road Quay Hill 6
road Hill Yard 3
stop 3
handling 20 seconds
END

expect_route 'pick 8 Quay' 'drop 4 Hill' <<END
station Quay capacity 24 stock 24 target 12
station Hill capacity 30 stock 0 target 15
depot Yard
keep bikes 4 docks 9
van Red capacity 12 load 0 shift 26 base Yard
road Yard Quay 6
road Quay Hill 6
road Hill Yard 4
stop 2
handling 30 seconds
END

expect_route 'drop 4 Park' 'pick 4 Quay' <<END
station Quay capacity 30 stock 30 target 15
station Hill capacity 24 stock 24 target 12
station Park capacity 30 stock 1 target 15
depot Yard
keep bikes 8 docks 5
van Red capacity 20 load 20 shift 23 base Yard
road Hill Quay 5
road Park Quay 3
road Park Hill 4
road Yard Quay 5
road Yard Hill 5
road Yard Park 3
stop 3
handling 45 seconds
END

expect_route 'drop 5 Hill' 'pick 4 Quay' <<END
station Quay capacity 20 stock 20 target 10
station Hill capacity 24 stock 0 target 12
station Park capacity 30 stock 20 target 15
depot Yard
keep bikes 7 docks 9
van Red capacity 20 load 20 shift 27 base Yard
road Hill Quay 5
road Park Quay 3
road Park Hill 6
road Yard Quay 5
road Yard Hill 4
road Yard Park 5
stop 3
handling 45 seconds
END
