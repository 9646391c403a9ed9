#!/bin/sh
# Tests the output and exit codes of the built program, $PROGRAM. It runs in an empty folder.
set -eu

# Runs a command, saves what it prints in the files out and err, and checks its exit code.
expect_exit() {
  expected_code=$1
  shift
  code=0
  "$@" > out 2> err || code=$?
  if [ "$code" != "$expected_code" ]; then
    echo "$*: expected exit code $expected_code, but got $code: $(cat err)"
    exit 1
  fi
}

expect_text() {
  grep -qF -- "$2" "$1" || { echo "expected '$2' in $1, but got: $(cat "$1")"; exit 1; }
}

printf '1 publish pad 1 aa\n2 publish pad 2 bb\n' > journal
printf 'pad 1 aa\n' > behind
expect_exit 0 "$PROGRAM" journal behind
expect_text out 'fetch pad 2 bb'

printf 'pad 1 ff\n' > broken
expect_exit 1 "$PROGRAM" journal - < broken
expect_text out 'pad 1 ff: the journal never had this checksum'

expect_exit 2 "$PROGRAM" journal missing
expect_text err 'no such file or folder'

# This opens, and only fails when it's read. It mustn't pass for an empty listing.
expect_exit 2 "$PROGRAM" journal - < .
expect_text err "standard input: it's a folder"

expect_exit 0 "$PROGRAM" --help
expect_text out usage
