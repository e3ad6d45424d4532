#!/bin/sh
# Runs the built program, $PROGRAM, on long scripts and charts. Each scenario has a folder of its own.
set -eu
. "$(dirname "$0")/support/expect.sh"

# Prints a script of this many pieces, each with a fix to find and a conflict to name.
pieces() {
  for n in $(seq "$1"); do
    cat <<END
body$n = round(chest * 2.2)  # require: even
front$n = body$n // 2
for _ in range(5): front$n -= 2
# require front$n: multiple of 8 plus 3
cuff$n = 4 * round(wrist * 2.2 / 4)  # require: multiple of 4
while cuff$n < arm: cuff$n += 2
# require cuff$n: odd
END
  done
}

ordinary_sizes() {
  echo size,chest,wrist,arm
  for n in $(seq 39); do echo "s$n,$((70 + n)).5,17,60"; done
}

# The last size has loops that are too long to follow.
all_sizes() {
  ordinary_sizes
  echo endless,96,17,1000000000
}

# Prints a report without the lines that quote the script's code or list its names.
findings() {
  grep -v '^    \|^Taken\|^To change\|^$' "$1"
}

long_script() {
  pieces 25 > sizes.py
  expect_exit 1 "$PROGRAM" sizes.py
  expect_lines 25 out '^Suggestion'
  expect_lines 25 out '^Conflict'
  expect_lines 1 out '^25 of 125 checks guaranteed\.$'
}

long_chart() {
  pieces 25 > sizes.py
  all_sizes > chart.csv
  expect_exit 1 "$PROGRAM" sizes.py --sizes chart.csv
  expect_lines 125 out '^  s1 .*, endless ?$'
  expect_lines 25 out '^  in your sizes: s1 157 to 154, .*, endless ? to ?$'
  expect_lines 1 out '^Sizes not worked out: endless$'
}

# Naming the numbers changes nothing in the report that's given, which is long_chart's. The constants
# come last, so the lines keep their numbers.
named_numbers() {
  pieces 25 | sed 's/multiple of 8 plus 3/multiple of LACE plus EDGE/; s/multiple of 4/multiple of RIB/' > named.py
  echo 'RIB = 4; LACE = 2 * RIB; EDGE = 3' >> named.py
  all_sizes > chart.csv
  expect_exit 1 "$PROGRAM" named.py --sizes chart.csv
  findings "$1" > expected
  findings out | cmp - expected
}

# They neither change a report nor hold it up.
endless_generators() {
  ordinary_sizes > chart.csv
  pieces 3 > without.py
  expect_exit 1 "$PROGRAM" without.py --sizes chart.csv
  mv out expected

  cat without.py - > with.py <<'END'
def rows():
    while True:
        yield 1
def increases(chest):
    while chest > 0:
        chest += 2
        yield chest
END
  expect_exit 1 timeout 30 "$PROGRAM" with.py --sizes chart.csv
  cmp out expected
}

scenario() (
  echo "$1"
  mkdir "$1"
  cd "$1"
  "$@"
)

scenario long_script
scenario long_chart
scenario named_numbers ../long_chart/out
scenario endless_generators
