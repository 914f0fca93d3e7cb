#!/bin/sh
# Tests the output and exit codes of the built program, $PROGRAM. It runs in an empty folder.
set -eu

# Runs a command, saves what it prints in the files out and err, and checks its exit code.
expect_exit() {
  expected_code=$1
  shift
  code=0
  "$@" > out 2> err || code=$?
  if [ "$code" != "$expected_code" ]; then
    echo "$*: expected exit code $expected_code, but got $code: $(cat err)"
    exit 1
  fi
}

expect_text() {
  grep -qF -- "$2" "$1" || { echo "expected '$2' in $1, but got: $(cat "$1")"; exit 1; }
}

printf 'name,scale,min,max\ncpu,linear,0,97\n' > in
printf 'cpu: same (nothing changes)\n0 of 1 chart would look different\n' > expected
expect_exit 0 "$PROGRAM" --brief in
diff expected out

expect_exit 2 "$PROGRAM" missing
expect_text err 'no such file or folder'

expect_exit 0 "$PROGRAM" --help
expect_text out usage
expect_text out --short

printf 'name,scale,min,max\nqueue,log,0,10\n' > refused
expect_exit 1 "$PROGRAM" < refused
expect_text out 'new     refused'

# Ends that differ only in their 50,000th decimal place still get different labels.
zeros=$(printf '%049999d' 0)
printf 'name,scale,min,max\nlong,linear,1,1.%s1\n' "$zeros" > long
expect_exit 0 "$PROGRAM" long
expect_text out " 1.${zeros}0"
test "$(grep -cF " 1.${zeros}1" out)" = 2  # It's in the data's line, and is the last label.

# So do those with --short, where a letter would only make them longer.
printf 'name,scale,min,max\nlong,linear,25000,25000.%s1\n' "$zeros" > long
expect_exit 0 "$PROGRAM" --short long
expect_text out " 25000.${zeros}0"
test "$(grep -cF " 25000.${zeros}1" out)" = 2

expect_exit 2 "$PROGRAM" --unknown

if [ -w /dev/full ]; then
  expect_exit 3 sh -c '"$PROGRAM" in > /dev/full'
  expect_text err 'the output is incomplete'
fi
