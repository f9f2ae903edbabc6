# Helpers for the scripts beside this file. Each of those runs in an empty folder, with the built
# program in $PROGRAM. A script may set $case, to say in a failure what it was trying.

fail() {
  echo "${case:+$case: }$1"
  exit 1
}

# Runs the command that follows $1, which is the exit code that it must have. What it prints is
# saved in the files out and err. A command that `timeout` stops exits with 124.
expect_exit() {
  expected_code=$1
  shift
  code=0
  "$@" > out 2> err || code=$?
  [ "$code" = "$expected_code" ] ||
    fail "$*: expected exit code $expected_code, but got $code: $(cat err; head -3 out)"
}

# $2 lines of the file out must match $1.
expect_count() {
  found=$(grep -c -- "$1" out || true)
  [ "$found" = "$2" ] || fail "expected $2 lines with '$1', but got $found"
}

# The file $1 must contain $2.
expect_text() {
  grep -qF -- "$2" "$1" || fail "expected '$2' in $1, but got: $(cat "$1")"
}

# Runs the script on standard input on a copy of the database $1. It must succeed in 30 seconds.
run_on_copy() {
  rm -rf db
  cp -R "$1" db
  expect_exit 0 timeout 30 "$PROGRAM" run db
}
