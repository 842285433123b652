#!/bin/sh
# Plans the most devices that a bus can have, over the longest cycle, with the built program.
set -eu

# Writes a table with that budget, in which device i has a period of $2 slots.
write_table() {
  printf 'slot 10ms\nbudget %s\nbaud 100000000\n' "$1"
  for i in $(seq 0 255); do
    echo "device d$i address=$i period=$((10 * ($2)))ms reply=$((1 + i % 50)) deadline=1h"
  done
}

write_table 200 'i == 0 ? 100000 : 100' > table
"$PROGRAM" table --dry-run > out
grep -q 'repeats every 100,000 slots' out
grep -q '^Each device has 3ms to answer' out
awk '$3 ~ /%$/ { slots++; if ($2 > 200) over = 1 } END { exit over || slots != 100000 }' out

write_table 60 '20 + i' > table
code=0
"$PROGRAM" table --dry-run > out 2> err || code=$?
test "$code" = 1
grep -q '^buspoll: slot [0-9]* overflows' err

write_table 9000 'i == 0 ? 100000 : 20' > table
code=0
"$PROGRAM" table --dry-run > out 2> err || code=$?
test "$code" = 1
grep -q '^buspoll: slot [0-9]* overflows: it leaves less than 1ms each' err

echo 'answer 2ms' >> table
code=0
"$PROGRAM" table --dry-run > out 2> err || code=$?
test "$code" = 1
grep -q '^buspoll: slot [0-9]* overflows: it needs [0-9]*ms for .*, and a slot is 10ms' err

write_table 200 'i == 0 ? 100000 : 100' > table
echo 'answer 3ms' >> table
"$PROGRAM" table --dry-run > out
awk '/^d[0-9]/ { devices++; if ($7 + 0 < 3) short = 1 } END { exit short || devices != 256 }' out
