#!/bin/sh
# Tests the output and exit codes of the built program, $PROGRAM. It runs in an empty folder.
set -eu

# Runs a command, saves what it prints in the files out and err, and checks its exit code.
expect_exit() {
  expected_code=$1
  shift
  code=0
  "$@" > out 2> err || code=$?
  if [ "$code" != "$expected_code" ]; then
    echo "$*: expected exit code $expected_code, but got $code: $(cat err)"
    exit 1
  fi
}

expect_text() {
  grep -qF -- "$2" "$1" || { echo "expected '$2' in $1, but got: $(cat "$1")"; exit 1; }
}

expect_exit 0 "$PROGRAM" guide init
printf 'Fees\n\nThe fee is $20.\n' > fees.txt
expect_exit 0 "$PROGRAM" guide save fees en fees.txt
cmp fees.txt guide/drafts/section-fees/en-1.txt

expect_exit 1 "$PROGRAM" guide save fees en missing
expect_text err 'no such file or folder'

# The longest id has to fit in each file's name on a real disk.
longest=$(printf '%0242d' 0)
for language in en fr; do expect_exit 0 "$PROGRAM" guide save "$longest" "$language" fees.txt; done
expect_exit 0 "$PROGRAM" guide approve "$longest" --en 1 --fr 1
expect_exit 0 "$PROGRAM" guide publish
expect_text "guide/live/fr/section-$longest.html" 'The fee is $20.'

expect_exit 0 "$PROGRAM" --help
expect_text out usage
