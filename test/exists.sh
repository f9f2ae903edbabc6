#!/bin/sh
# Makes bulk edits whose rule asks whether any rows are left. Each run takes a second or two, but
# would take minutes if each firing looked at the same rows again.
set -eu
. "$(dirname "$0")/helpers.sh"

awk 'BEGIN {
  print "table jobs (id int, state text); table log (id int); begin;"
  for (i = 1; i <= 100000; i++) printf "insert jobs (id = %d, state = \"new\");\n", i
  print "commit;"
}' | "$PROGRAM" run jobs > out

case='finishing every job'
run_on_copy jobs <<'END'
rule idle on update of jobs when not exists(jobs where state = "new") { insert log (id = new.id); }
update jobs set state = "done";
END
expect_count 'because of' 100000

awk 'BEGIN {
  print "table releases (id int, theme int, supported bool, n int); table log (id int); begin;"
  for (i = 1; i <= 100000; i++) {
    printf "insert releases (id = %d, theme = 1, supported = true, n = 0);\n", i
  }
  print "commit;"
}' | "$PROGRAM" run releases > out

is_gone='not exists(releases where theme = old.theme and supported = true)'
case='deleting every release'
run_on_copy releases <<END
rule hide on delete of releases when $is_gone { insert log (id = old.id); }
delete releases where theme = 1;
END
expect_count 'because of' 100000

# Theme 1 gains 50,000 unsupported releases, and theme 2 as many supported ones. So each clause goes
# on matching many rows, even when none matches both.
"$PROGRAM" run releases > out <<END
for each in releases where id <= 50000 {
  insert releases (id = each.id + 100000, theme = 1, supported = false, n = 0);
  insert releases (id = each.id + 150000, theme = 2, supported = true, n = 0);
}
rule hide on update, delete of releases when exists(log where id = 0) and $is_gone {
  insert log (id = old.id);
}
END

# The rows in the way may be stored, the session's own, or changed by another since it began.
# Log 0 keeps the rule out of Bob's commit.
for other in '' 'bob: update releases set n = 1 where id <= 100000;'; do
  while read -r firings edit; do
    case="$edit $other"
    echo "begin; insert log (id = 0); $edit $other commit or retry;" | run_on_copy releases
    expect_count 'because of' "$firings"
  done <<'END'
100000 delete releases where theme = 1 and supported = true;
0 delete releases where id < 100000;
100000 update releases set supported = false where id <= 100000;
150000 update releases set supported = theme = 2, n = 2;
END
done
