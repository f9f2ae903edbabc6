#!/bin/sh
# Runs a rule that doubles its rows in each round, up to the default limit on changes.
set -eu
. "$(dirname "$0")/helpers.sh"

cat > script <<'END'
table nodes (id int);
rule split on insert of nodes {
  insert nodes (id = new.id + new.id);
  insert nodes (id = new.id + new.id + 1);
}
insert nodes (id = 1);
select nodes;
END

# This one makes the same keys by counting.
sed 's/id = new.id.*/id = count(nodes) + 1);/' script > counting

cat > expected <<'END'
discarded: rule split failed on nodes 500001: the rules made more than 1000000 changes
  1. insert nodes (id = 1)
  round 1: split, because of 1
    2. insert nodes (id = 2)
    3. insert nodes (id = 3)
  round 2: split, because of 2
    4. insert nodes (id = 4)
    5. insert nodes (id = 5)
  round 2: split, because of 3
    6. insert nodes (id = 6)
    7. insert nodes (id = 7)
  round 3: split, because of 4
    8. insert nodes (id = 8)
    9. insert nodes (id = 9)
  round 3: split, because of 5
    10. insert nodes (id = 10)
    11. insert nodes (id = 11)
  round 3: split, because of 6
    12. insert nodes (id = 12)
    13. insert nodes (id = 13)
  round 3: split, because of 7
0 rows in nodes
END

# The first run has so few rounds that it can't fill the memory, even if the limit is broken.
for arguments in 'script --rounds 18' script counting; do
  expect_exit 1 timeout 60 "$PROGRAM" run db $arguments
  cmp -s expected out || fail "the run printed $(wc -l < out) lines: $(head -3 out)"
done
