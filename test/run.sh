#!/bin/sh
# Tests the output and exit codes of the built program, $PROGRAM. It runs in an empty folder.
set -eu
. "$(dirname "$0")/support/expect.sh"

# The script would fail, and leave a file behind, if it were run.
cat > sizes.py <<'END'
open("was-run", "w")
body = 4 * round(chest * 2.2 / 4)  # require: even
END
expect_exit 0 "$PROGRAM" sizes.py
expect_text out 'line 2: guaranteed: body is even'
test ! -e was-run

printf 'size,chest\r\nS,86\r\n' > chart.csv
expect_exit 0 "$PROGRAM" sizes.py --sizes chart.csv
expect_text out '  S 188'
test ! -e was-run

echo 'body = round(chest * 2.2)  # require: even' > sizes.py
expect_exit 1 "$PROGRAM" sizes.py
expect_text out 'line 1: not guaranteed'

if [ -e /dev/full ]; then
  expect_exit 3 sh -c '"$PROGRAM" sizes.py > /dev/full'
  expect_text err 'the report is incomplete'
fi

expect_exit 2 "$PROGRAM" missing
expect_text err 'no such file or folder'

expect_exit 0 "$PROGRAM" --help
expect_text out usage
