#!/bin/sh
# Tests the output and exit codes of the built program, $PROGRAM. It runs in an empty folder.
set -eu
. "$(dirname "$0")/helpers.sh"

cat > script <<'END'
table items (id int, stock int);
rule sold_out on update of items when new.stock = 0 { delete items where id = new.id; }
insert items (id = 1, stock = 1);
END
expect_exit 0 "$PROGRAM" run db script

echo 'insert items (id = 1, stock = 5);' > script
expect_exit 1 "$PROGRAM" run db script
expect_text out 'items 1 already exists'

echo 'update items set stock = stock - 1;' > script
expect_exit 0 "$PROGRAM" run db < script
expect_text out 'round 1: sold_out, because of 1'

# If a commit can't be reported, it's still stored, and the script stops there.
echo 'insert items (id = 2, stock = 1); insert items (id = 3, stock = 1);' > script
expect_exit 3 sh -c '"$PROGRAM" run db script > /dev/full'
expect_text err 'output was lost'
echo 'select items;' > script
expect_exit 0 "$PROGRAM" run db script
expect_text out '1 row in items'

expect_exit 2 "$PROGRAM" run db missing
expect_text err 'no such file or folder'

expect_exit 2 "$PROGRAM" run mistyped script
[ ! -e mistyped ] || fail 'a run that was refused left a folder'

expect_exit 0 "$PROGRAM" --help
expect_text out usage
