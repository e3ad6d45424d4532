#!/bin/sh
# A long script: 25 pieces, each with a fix to find and a conflict to name.
set -eu

for n in $(seq 25); do
  cat <<END
body$n = round(chest * 2.2)  # require: even
front$n = body$n // 2
for _ in range(5): front$n -= 2
# require front$n: multiple of 8 plus 3
cuff$n = 4 * round(wrist * 2.2 / 4)  # require: multiple of 4
while cuff$n < arm: cuff$n += 2
# require cuff$n: odd
END
done > sizes.py

code=0
"$PROGRAM" sizes.py > out || code=$?
test "$code" = 1
test "$(grep -c '^Suggestion' out)" = 25
test "$(grep -c '^Conflict' out)" = 25
grep -qx '25 of 125 checks guaranteed.' out

# The same with a chart of 40 sizes, one of which has loops that are too long to follow.
echo size,chest,wrist,arm > chart.csv
for n in $(seq 39); do echo "s$n,$((70 + n)).5,17,60"; done >> chart.csv
echo endless,96,17,1000000000 >> chart.csv

code=0
"$PROGRAM" sizes.py --sizes chart.csv > out || code=$?
test "$code" = 1
test "$(grep -c '^  s1 .*, endless ?$' out)" = 125
test "$(grep -c '^  in your sizes: s1 157 to 154, .*, endless ? to ?$' out)" = 25
grep -qx 'Sizes not worked out: endless' out

# Endless generators neither change a report nor hold it up.
head -n 40 chart.csv > ordinary.csv
head -n 21 sizes.py > short.py
"$PROGRAM" short.py --sizes ordinary.csv > expected || test $? = 1
cat >> short.py <<'END'
def rows():
    while True:
        yield 1
def increases(chest):
    while chest > 0:
        chest += 2
        yield chest
END
timeout 30 "$PROGRAM" short.py --sizes ordinary.csv > with_generators || test $? = 1
cmp with_generators expected

# The long script with its numbers named. The constants come last, so the lines keep their numbers.
mv out typed
sed 's/multiple of 8 plus 3/multiple of LACE plus EDGE/; s/multiple of 4/multiple of RIB/' sizes.py > named.py
echo 'RIB = 4; LACE = 2 * RIB; EDGE = 3' >> named.py

code=0
"$PROGRAM" named.py --sizes chart.csv > out || code=$?
test "$code" = 1
grep -v '^    \|^Taken\|^To change\|^$' typed > expected
grep -v '^    \|^Taken\|^To change\|^$' out | cmp - expected
