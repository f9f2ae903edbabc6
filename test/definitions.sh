#!/bin/sh
# Opens a database of 2,000 long rules, which takes a fraction of a second if the time is linear.
set -eu

awk 'BEGIN {
  print "table t (id int, n int);"
  for (i = 0; i < 2000; i++) {
    printf "rule r%d on delete of t {", i
    for (j = 0; j < 50; j++) printf " update t set n = n + %d where id = old.id;", j
    print " }"
  }
}' > script
"$PROGRAM" run db script

timeout 10 "$PROGRAM" dump db > out || { echo "the database didn't open in 10 seconds"; exit 1; }
[ "$(grep -c '^rule' out)" = 2000 ]
