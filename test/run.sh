#!/bin/sh
# Tests the output and exit codes of the built program, $PROGRAM. It runs in an empty folder.
set -eu

# Runs a command, saves what it prints in the files out and err, and checks its exit code.
expect_exit() {
  expected_code=$1
  shift
  code=0
  "$@" > out 2> err || code=$?
  if [ "$code" != "$expected_code" ]; then
    echo "$*: expected exit code $expected_code, but got $code: $(cat err)"
    exit 1
  fi
}

expect_text() {
  grep -qF -- "$2" "$1" || { echo "expected '$2' in $1, but got: $(cat "$1")"; exit 1; }
}

examples=$(dirname "$0")/../examples

expect_exit 0 "$PROGRAM" "$examples/kestrel.json" kestrel.svg
expect_text out 'Clear: it opens in 14.00 s'
expect_text kestrel.svg 'Sunlit panel area'

expect_exit 1 "$PROGRAM" "$examples/snagged.json" snagged.svg
expect_text snagged.svg 'tip and boom clash'

expect_exit 2 "$PROGRAM" missing out.svg
expect_text err 'no such file or folder'

# A second design is left alone, whether it's named or linked to.
cp "$examples/snagged.json" second.json
ln -s second.json link.svg
for name in second.json link.svg; do
  expect_exit 2 "$PROGRAM" "$examples/kestrel.json" "$name"
  expect_text err "the animation's name can't end in .json"
  cmp second.json "$examples/snagged.json"
done

# A schedule that couldn't be printed mustn't pass for a clear one.
if [ -c /dev/full ]; then
  expect_exit 3 sh -c '"$PROGRAM" "$1" lost.svg > /dev/full' sh "$examples/kestrel.json"
fi

expect_exit 0 "$PROGRAM" --help
expect_text out usage
