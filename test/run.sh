#!/bin/sh
# Tests the output and exit codes of the built program, $PROGRAM. It runs in an empty folder.
set -eu

# Runs a command, saves what it prints in the files out and err, and checks its exit code.
expect_exit() {
  expected_code=$1
  shift
  code=0
  "$@" > out 2> err || code=$?
  if [ "$code" != "$expected_code" ]; then
    echo "$*: expected exit code $expected_code, but got $code: $(cat err)"
    exit 1
  fi
}

expect_text() {
  grep -qF -- "$2" "$1" || { echo "expected '$2' in $1, but got: $(cat "$1")"; exit 1; }
}

printf 'Shall I com-pare\n' > poem
printf 'meter iambic: x/ | x/\n' > meters
printf '  x   /  x  /\r\nShall I compare\r\n' > ann
printf '  /   /  x  /\nShall I compare\n' > ben

expect_exit 0 "$PROGRAM" poem meters ann ben
expect_text out 'Closest meter: iambic (1 departure)'
expect_text out 'Line 1, "Shall" (syllable 1): 1 strong, 1 weak'

ln -s ann link
expect_exit 1 "$PROGRAM" poem meters ann link
expect_text err 'already given, as ann'

expect_exit 1 "$PROGRAM" poem meters ann --key link
expect_text err 'link: this file was already given, as ann'

expect_exit 0 "$PROGRAM" poem meters ben --key ann --only scores
expect_text out 'ben,3,1,0,0,iambic,no'

expect_exit 2 "$PROGRAM" poem meters ann --lines 1-2
expect_text err '--lines goes past'

expect_exit 2 "$PROGRAM" poem meters missing
expect_text err 'no such file or folder'

expect_exit 0 "$PROGRAM" --help
expect_text out usage
