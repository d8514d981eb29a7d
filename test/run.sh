#!/bin/sh
# Tests the output and exit codes of the built program, $PROGRAM. It runs in an empty folder.
set -e
set -u

# Runs a command, saves what it prints in the files out and err, and checks its exit code.
expect_exit() {
  expected_code=$1
  shift
  code=0
  "$@" > out 2> err || code=$?
  if [ "$code" != "$expected_code" ]; then
    echo "$*: expected exit code $expected_code, but got $code: $(cat err)"
    exit 1
  fi
}

expect_text() {
  grep -qF -- "$2" "$1" || { echo "expected '$2' in $1, but got: $(cat "$1")"; exit 1; }
}

printf 'station a windows 2\ncommand x 2\nreading y 1\n' > in
expect_exit 0 "$PROGRAM" in
expect_text out 'with no reuse'
expect_exit 0 "$PROGRAM" --addresses in
expect_text out 'command,a/x,0,0,16'

# Whatever a command line prints, and however that's lost, the exit code is 3 and there's an error.
expect_loss() {
  for first in in - --addresses --help -h; do
    for second in '' --addresses --help -h; do
      expect_exit 3 sh -c "\"\$PROGRAM\" $first $second < in $1"
      expect_text err 'plant-image: the output is incomplete'
    done
  done
}

expect_loss '>&-'
expect_loss '1< in'
if [ -w /dev/full ]; then expect_loss '> /dev/full'; fi

echo 'sensor x 1' > in
expect_exit 1 "$PROGRAM" in
expect_text err 'line 1: expected'

expect_exit 2 "$PROGRAM" missing
expect_text err 'no such file or folder'

expect_exit 0 "$PROGRAM" --help
expect_text out usage
expect_text out --addresses
