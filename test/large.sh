#!/bin/sh
# Runs the built program on 200,000 rows, 1,000 open sessions and a cascade 10,000 rounds deep.
set -eu
. "$(dirname "$0")/helpers.sh"

cat > script <<'END'
table themes (id int, hidden bool);
table releases (id int, theme int);
table bundles (id int, theme int, hidden bool);
rule hide_theme on delete of releases when not exists(releases where theme = old.theme) {
  update themes set hidden = true where id = old.theme;
}
rule hide_bundles on update of themes when new.hidden {
  update bundles set hidden = true where theme = new.id;
}
END
awk 'BEGIN {
  print "begin;"
  for (i = 0; i < 50000; i++) {
    printf "insert themes (id = %d, hidden = false);\n", i
    printf "insert bundles (id = %d, theme = %d, hidden = false);\n", i, i
    for (j = 0; j < 2; j++) printf "insert releases (id = %d, theme = %d);\n", 2 * i + j, i
  }
  print "commit;"
}' >> script
"$PROGRAM" run db script > out

# Each pair of sessions deletes both releases of one theme, so exactly one of each pair must lose.
awk 'BEGIN {
  for (i = 0; i < 1000; i++) printf "s%d: begin; s%d: delete releases where id = %d;\n", i, i, i
  for (i = 0; i < 1000; i++) printf "s%d: commit;\n", i
}' > script
expect_exit 1 "$PROGRAM" run db script
expect_count 'committed as' 500
expect_count 'discarded: rule hide_theme relied on' 500

echo 'delete releases;' | "$PROGRAM" run db > out
expect_count 'round 1: hide_theme' 50000
expect_count 'round 2: hide_bundles' 50000

"$PROGRAM" dump db > out
expect_count '^insert' 100000
expect_count '^insert.*hidden = true' 100000

"$PROGRAM" run chain --rounds 10000 > out <<'END'
table links (id int);
rule next on insert of links when new.id < 10000 { insert links (id = new.id + 1); }
insert links (id = 0);
END
expect_count 'round 10000: next, because of 10000$' 1
