#!/bin/sh
# Counts 100,000 rows again and again. Each run takes a second or two, but would take many minutes
# if a count went through the rows that match.
set -eu
. "$(dirname "$0")/helpers.sh"

awk 'BEGIN {
  print "table jobs (id int, state text, n int); table log (id int, job int); begin;"
  for (i = 1; i <= 100000; i++) printf "insert jobs (id = %d, state = \"new\", n = 0);\n", i
  print "commit;"
}' | "$PROGRAM" run jobs > out

case='an audit rule'
run_on_copy jobs <<'END'
rule audit on update of jobs { insert log (id = count(log) + 1, job = new.id); }
update jobs set state = "done";
END
expect_count 'insert log (id = \([0-9]*\), job = \1)' 100000

# The rows that are counted may be stored, the session's own, or changed by another since it began.
# Log 0 keeps the rule out of Bob's commit.
for query in 'jobs' 'jobs where state = "new"'; do
  for other in '' 'bob: update jobs set n = 2;'; do
    while read -r total edit; do
      case="count($query) after $edit $other"
      run_on_copy jobs <<END
rule audit on insert, update, delete of jobs
    when exists(log where id = 0) and count($query) = $total {
  insert log (id = row.id, job = row.id);
}
begin; insert log (id = 0, job = 0); $edit $other commit or retry;
END
      expect_count 'audit, because' 100000
    done <<'END'
100000 update jobs set n = 1;
0 delete jobs;
200000 for job in jobs { insert jobs (id = job.id + 100000, state = "new", n = 0); }
END
  done
done

case='many small transactions'
awk 'BEGIN {
  for (i = 0; i < 50000; i++) {
    print "select jobs where id = count(jobs) - count(jobs where state = \"new\") + 1;"
  }
}' | run_on_copy jobs
expect_count '(id = 1,' 50000

case='a large transaction that counts between the commits of others'
awk 'BEGIN {
  print "begin; update jobs set n = 1;"
  for (i = 1; i <= 3000; i++) {
    printf "bob: delete jobs where id = %d; select jobs where id = count(jobs where n = 1);\n", i
  }
  print "rollback;"
}' | run_on_copy jobs
expect_count '(id = 100000,' 3000
