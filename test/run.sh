#!/bin/sh
# Tests the output and exit codes of the built program, $PROGRAM. It runs in an empty folder.
set -eu

# Runs a command, saves what it prints in the files out and err, and checks its exit code.
expect_exit() {
  expected_code=$1
  shift
  code=0
  "$@" > out 2> err || code=$?
  if [ "$code" != "$expected_code" ]; then
    echo "$*: expected exit code $expected_code, but got $code: $(cat err)"
    exit 1
  fi
}

expect_text() {
  grep -qF -- "$2" "$1" || { echo "expected '$2' in $1, but got: $(cat "$1")"; exit 1; }
}

printf '1 publish pad 1 aa\n2 publish pad 2 bb\n' > journal
printf 'pad 1 aa\n' > behind
expect_exit 0 "$PROGRAM" journal behind
expect_text out 'fetch pad 2 bb'

printf 'pad 1 ff\n' > broken
expect_exit 1 "$PROGRAM" journal - < broken
expect_text out 'pad 1 ff: the journal never had this checksum'

expect_exit 2 "$PROGRAM" journal missing
expect_text err 'no such file or folder'

# This opens, and only fails when it's read. It mustn't pass for an empty listing.
expect_exit 2 "$PROGRAM" journal - < .
expect_text err "standard input: it's a folder"

# Prints the repairs under a misspelled rule, and then the exit code.
warned_repairs() {
  code=0
  "$PROGRAM" journal behind --carries rules --show repairs || code=$?
  echo "exit $code"
}

printf 'exclude pda\n' > rules
printf 'fetch pad 2 bb\nexit 0\n' > expected
warned_repairs 2> err | diff expected -
expect_text err 'line 1: exclude pda'

# Those are the same if standard error is closed, on a full disk, or a pipe whose reader has gone.
mkfifo pipe
exec 3<> pipe 4> pipe 3<&-
warned_repairs 2>&- | diff expected -
warned_repairs 2> /dev/full | diff expected -
warned_repairs 2>&4 | diff expected -

expect_exit 0 "$PROGRAM" --help
expect_text out usage
