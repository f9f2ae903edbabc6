#!/bin/sh
# Opens a database of 2,000 long rules, which takes a fraction of a second if the time is linear.
set -eu
. "$(dirname "$0")/helpers.sh"

awk 'BEGIN {
  print "table t (id int, n int);"
  for (i = 0; i < 2000; i++) {
    printf "rule r%d on delete of t {", i
    for (j = 0; j < 50; j++) printf " update t set n = n + %d where id = old.id;", j
    print " }"
  }
}' > script
"$PROGRAM" run db script

expect_exit 0 timeout 10 "$PROGRAM" dump db
expect_count '^rule' 2000
