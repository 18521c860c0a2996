#!/bin/sh
# Tests the output and exit codes of the built program, $PROGRAM. It runs in an empty folder.
set -e

. "$(dirname "$0")/helpers.sh"

# Checks that README.md shows all of this file, as an indented block.
expect_in_readme() {
  case $(cat "$(dirname "$0")/../README.md") in
    *"$(sed 's/^./    &/' "$1")"*) ;;
    *) echo "README.md doesn't show $1: $(cat "$1")"; exit 1 ;;
  esac
}

cat > town <<'END'
station Hill capacity 9 stock 8 target 3
station Quay capacity 6 stock 1 target 6
van Red capacity 5 load 0 shift 20 base Hill
road Hill Quay 4
END

printf 'route Red\npick 5 Hill\ndrop 5 Quay\n' > by-hand
expect_exit 0 "$PROGRAM" replay town by-hand
mv out replayed
expect_exit 0 "$PROGRAM" check town - < replayed
expect_text out 'Its ledger is right'

sed 's/pick 5 Hill/pick 6 Hill/' replayed > edited
expect_exit 1 "$PROGRAM" check town edited
expect_text err 'edited:2: at minute 0, Red can'"'"'t pick 6 at Hill'

# These are README.md's examples.
harbor=$(dirname "$0")/../examples/harbor.txt
expect_exit 0 "$PROGRAM" plan "$harbor"
expect_in_readme "$harbor"
expect_in_readme out
mv out planned
expect_exit 0 "$PROGRAM" check "$harbor" planned
expect_text out 'off target:   41 bikes before, 5 after'
expect_text out 'driving:      52 min'

expect_exit 0 "$PROGRAM" plan "$(dirname "$0")/../examples/lending.txt"
expect_text out 'outside Hill  has 4  range 5 to 13  1 short'
expect_text out 'out of range: 5 bikes before, 1 after'

expect_exit 0 "$PROGRAM" plan "$(dirname "$0")/../examples/handling.txt"
expect_text out '10  Red  drop 6  Hill'
expect_text out 'drives 10 min  back at minute 20 of 20'

if [ -w /dev/full ]; then
  expect_exit 3 sh -c '"$PROGRAM" plan town > /dev/full'
  expect_text err 'the output is incomplete'
fi

expect_exit 2 "$PROGRAM" check town missing
expect_text err 'no such file or folder'

expect_exit 0 "$PROGRAM" --help
expect_text out usage
