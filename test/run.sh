#!/bin/sh
# Tests the output and exit codes of the built program, $PROGRAM, on the example in README.md.
set -eu

examples=$(cd "$(dirname "$0")/../examples" && pwd)
cp "$examples"/* .

# Runs the program, saves what it prints in the files out and err, and checks its exit code.
expect_exit() {
  expected_code=$1
  shift
  code=0
  "$PROGRAM" "$@" > out 2> err || code=$?
  if [ "$code" != "$expected_code" ]; then
    echo "$*: expected exit code $expected_code, but got $code: $(cat err)"
    exit 1
  fi
}

expect_exit 1 films.map monday.rec tuesday.rec
diff report.txt out

head -4 monday.rec > good.rec
expect_exit 0 films.map good.rec

printf 'start 1\ndown 2\nright 3\nup 1\ndown 2\n' > forgets.rec
expect_exit 1 rows.map forgets.rec
grep -qF 'keys: down right up down' out

expect_exit 2 films.map missing.rec
grep -qF 'missing.rec: no such file or folder' err

expect_exit 0 --help
grep -q usage out
