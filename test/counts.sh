#!/bin/sh
# Counts 100,000 rows again and again. Each run takes a second or two, but would take many minutes if
# a count went through the rows that match.
set -eu

# Runs the script on standard input on a copy of the jobs. $2 lines of its output must match $1.
expect_lines() {
  rm -rf db
  cp -R jobs db
  timeout 30 "$PROGRAM" run db > out || { echo "$case: failed or too slow"; exit 1; }
  found=$(grep -c -- "$1" out || true)
  [ "$found" = "$2" ] || { echo "$case: expected $2 lines with '$1', but got $found"; exit 1; }
}

awk 'BEGIN {
  print "table jobs (id int, state text, n int); table log (id int, job int); begin;"
  for (i = 1; i <= 100000; i++) printf "insert jobs (id = %d, state = \"new\", n = 0);\n", i
  print "commit;"
}' | "$PROGRAM" run jobs > out

case='an audit rule'
expect_lines 'insert log (id = \([0-9]*\), job = \1)' 100000 <<'END'
rule audit on update of jobs { insert log (id = count(log) + 1, job = new.id); }
update jobs set state = "done";
END
