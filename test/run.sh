#!/bin/sh
# Tests the output and exit codes of the built program, $PROGRAM. It runs in an empty folder.
set -eu

# Runs a command, saves what it prints in the files out and err, and checks its exit code.
expect_exit() {
  expected_code=$1
  shift
  code=0
  "$@" > out 2> err || code=$?
  if [ "$code" != "$expected_code" ]; then
    echo "$*: expected exit code $expected_code, but got $code: $(cat err)"
    exit 1
  fi
}

expect_text() {
  grep -qF -- "$2" "$1" || { echo "expected '$2' in $1, but got: $(cat "$1")"; exit 1; }
}

cat > job <<'END'
units us
weight 2
max-tension 300
max-sidewall 300
friction 0.2 0.5
place Near reel 1 winch 1
run 200
bend 90 radius 1
run 5
place Far reel 1 winch 1
END

expect_exit 0 "$PROGRAM" job
expect_text out 'Feed the cable in at Far, and pull it toward Near.'
expect_text out '211.3 lbf'

sed 's/Far reel 1/Far/' job > one-way
expect_exit 1 "$PROGRAM" < one-way
expect_text out 'No setup passes.'

expect_exit 2 "$PROGRAM" missing
expect_text err 'no such file or folder'

expect_exit 0 "$PROGRAM" --help
expect_text out usage

if [ -w /dev/full ]; then
  expect_exit 3 sh -c '"$PROGRAM" job > /dev/full'
  expect_text err 'the work sheet is incomplete'
fi
