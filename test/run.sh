#!/bin/sh
# Tests the output and exit codes of the built program, $PROGRAM. It runs in an empty folder.
set -eu

# Runs a command, saves what it prints in the files out and err, and checks its exit code.
expect_exit() {
  expected_code=$1
  shift
  code=0
  "$@" > out 2> err || code=$?
  if [ "$code" != "$expected_code" ]; then
    echo "$*: expected exit code $expected_code, but got $code: $(cat err)"
    exit 1
  fi
}

expect_text() {
  grep -qF -- "$2" "$1" || { echo "expected '$2' in $1, but got: $(cat "$1")"; exit 1; }
}

echo '{"tests": [{"name": "a", "estimate_ms": 1}]}' > suite.json
expect_exit 0 "$PROGRAM" suite.json

expect_exit 2 "$PROGRAM" missing
expect_text err 'no such file or folder'

expect_exit 0 "$PROGRAM" --help
expect_text out usage
expect_text out 10000

# The most runners that are allowed.
expect_exit 0 "$PROGRAM" suite.json -n 10000

# The estimates can be saved into a pipe.
mkfifo pipe
timeout 20 cat pipe > piped.json &
expect_exit 0 "$PROGRAM" suite.json --save pipe
wait
expect_exit 0 "$PROGRAM" piped.json

# Nothing is saved if the output couldn't be written.
into_full_device() { "$@" > /dev/full; }
expect_exit 3 into_full_device "$PROGRAM" suite.json --loss 0 --duplication 0 --delay 1 --save next.json
expect_text err 'output was lost'
[ ! -e next.json ] || { echo "next.json was saved, though the output was lost"; exit 1; }
