#!/bin/sh
# Retries a transaction of 200,000 actions, and has 1,000 sessions race to retire a theme's releases.
set -eu
. "$(dirname "$0")/helpers.sh"

awk 'BEGIN {
  print "table tally (id int, n int); insert tally (id = 1, n = 0); ann: begin;"
  for (i = 0; i < 200000; i++) print "ann: update tally set n = n + 1 where id = 1;"
  print "update tally set n = 7; ann: commit or retry;"
}' > script
"$PROGRAM" run long script > out
expect_count 'retrying' 1
"$PROGRAM" dump long > out
expect_count 'n = 200007)' 1

cat > script <<'END'
table themes (id int, hidden bool);
table releases (id int, theme int);
rule hide_theme on delete of releases when not exists(releases where theme = old.theme) {
  update themes set hidden = true where id = old.theme;
}
begin;
insert themes (id = 1, hidden = false);
END
awk 'BEGIN {
  for (i = 0; i < 1000; i++) printf "insert releases (id = %d, theme = 1);\n", i
  print "commit;"
  for (i = 0; i < 1000; i++) printf "s%d: begin; s%d: delete releases where id = %d;\n", i, i, i
  for (i = 0; i < 1000; i++) printf "s%d: commit or retry;\n", i
}' >> script
"$PROGRAM" run race script > out
expect_count 'retrying: rule hide_theme relied on' 999
expect_count '^s[0-9]*: committed as' 1000
expect_count 'round 1: hide_theme' 1
"$PROGRAM" dump race > out
expect_count '^insert' 1
expect_count '^insert.*hidden = true' 1
