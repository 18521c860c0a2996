# Helpers that the scripts here share. This file isn't a test, so it has no #! line.

# Runs a command, saves what it prints in the files out and err, and checks its exit code.
expect_exit() {
  expected_code=$1
  shift
  code=0
  "$@" > out 2> err || code=$?
  if [ "$code" != "$expected_code" ]; then
    echo "$*: expected exit code $expected_code, but got $code: $(cat err)"
    exit 1
  fi
}

expect_text() {
  grep -qF -- "$2" "$1" || { echo "expected '$2' in $1, but got: $(cat "$1")"; exit 1; }
}

# Prints a problem with ROWS x COLUMNS stations and VANS vans. With `all`, it gives a time for every
# pair of stations, and otherwise only for the streets of the grid.
city() {
  awk -v rows="$1" -v columns="$2" -v vans="$3" -v pairs="$4" '
    function draw(n) { seed = (seed * 16807) % 2147483647; return seed % n }
    function apart(a, b) { return a < b ? b - a : a - b }
    BEGIN {
      seed = 1
      count = rows * columns
      print "stop 3"
      for (i = 0; i < count; i++) {
        half = 6 + draw(15)
        print "station S" i, "capacity", 2 * half, "stock", draw(2 * half + 1), "target", half
        if (pairs == "all") {
          for (j = 0; j < i; j++) {
            blocks = apart(i % columns, j % columns) + apart(int(i / columns), int(j / columns))
            print "road S" i, "S" j, 2 * blocks
          }
        } else {
          if (i % columns > 0) print "road S" i, "S" i - 1, 1 + draw(3)
          if (i >= columns) print "road S" i, "S" i - columns, 1 + draw(3)
        }
      }
      for (i = 0; i < vans; i++) {
        print "van V" i, "capacity 25 load 12 shift 480 base S" draw(count)
      }
    }'
}

# Plans the problem, checks the plan, and sets `left` and `driving` from the check's report.
plan_and_check() {
  "$PROGRAM" plan "$@" > plan
  "$PROGRAM" check "$1" plan > verdict
  grep -q 'Its ledger is right' verdict
  left=$(awk '/^off target:/ { print $6 }' verdict)
  driving=$(awk '/^driving:/ { print $2 }' verdict)
  echo "$*: $left bikes off target, $driving minutes of driving"
}

# Prints the stations and 1-minute streets of a SIDE x SIDE grid. Each station has CAPACITY docks,
# and wants half of them filled. With `halves`, the first half are full and the rest empty. With a
# number N, every Nth is empty and the rest are on target.
even_grid() {
  awk -v side="$1" -v capacity="$2" -v layout="$3" 'BEGIN {
    for (i = 0; i < side * side; i++) {
      if (layout == "halves") stock = i < side * side / 2 ? capacity : 0
      else stock = i % layout == 0 ? 0 : capacity / 2
      print "station S" i, "capacity", capacity, "stock", stock, "target", capacity / 2
      if (i % side > 0) print "road S" i, "S" i - 1, 1
      if (i >= side) print "road S" i, "S" i - side, 1
    }
  }'
}

# Prints the bikes that a `city` has over its targets, beyond those that its vans have room for. No
# plan can leave fewer off target.
no_room_for() {
  awk '/^station/ { n += $6 - $8 } /^van/ { n -= $4 - $6 } END { print n }' "$1"
}

without_ranges() {
  grep -v '^keep \|^range ' "$1"
}
