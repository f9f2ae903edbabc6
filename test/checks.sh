#!/bin/sh
# Runs checks on 300,000 rows. Each run takes a few seconds, but would take minutes or hours if a
# commit went through a whole table.
set -eu
. "$(dirname "$0")/helpers.sh"

awk 'BEGIN {
  print "table themes (id int); table releases (id int, theme int); table notes (id int); begin;"
  for (i = 0; i < 50000; i++) printf "insert themes (id = %d);\n", i
  for (i = 0; i < 250000; i++) printf "insert releases (id = %d, theme = %d);\n", i, i % 50000
  print "commit; check has_theme on releases: exists(themes where id = row.theme);"
}' | expect_exit 0 timeout 60 "$PROGRAM" run db

awk 'BEGIN {
  for (i = 0; i < 1000; i++) {
    printf "insert releases (id = %d, theme = %d);\n", 250000 + i, 1000 + i
    printf "begin; delete themes where id = %d; delete releases where theme = %d; commit;\n", i, i
  }
  print "delete themes;"
}' | expect_exit 1 timeout 60 "$PROGRAM" run db
expect_count '^committed as' 2000
expect_count '^discarded: check has_theme fails for 246,000 rows in releases$' 1
expect_count '^  (id' 20

# This check has no such clause as has_theme's, but the commits change no table that it names.
awk 'BEGIN {
  print "check untied on releases: exists(themes where id = row.theme + 0);"
  for (i = 0; i < 1000; i++) printf "insert notes (id = %d);\n", i
}' | expect_exit 0 timeout 60 "$PROGRAM" run db

# One room has 100,000 seats, which are counted once and not for each seat.
awk 'BEGIN {
  print "table seats (id int, room int);"
  print "check no_gap on seats: row.id <= count(seats where room = row.room); begin;"
  for (i = 1; i <= 100000; i++) printf "insert seats (id = %d, room = 1);\n", i
  print "commit; delete seats where id = 1;"
}' | expect_exit 1 timeout 60 "$PROGRAM" run db
expect_count '^committed as' 1
expect_count '^discarded: check no_gap fails for 1 row in seats$' 1
