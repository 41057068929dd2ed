#!/bin/sh
# Tests the output and exit codes of the built program, $PROGRAM. It runs in an empty folder.
set -eu

# Runs a command, saves what it prints in the files out and err, and checks its exit code.
expect_exit() {
  expected_code=$1
  shift
  code=0
  "$@" > out 2> err || code=$?
  if [ "$code" != "$expected_code" ]; then
    echo "$*: expected exit code $expected_code, but got $code: $(cat err)"
    exit 1
  fi
}

expect_text() {
  grep -qF -- "$2" "$1" || { echo "expected '$2' in $1, but got: $(cat "$1")"; exit 1; }
}

sample=$(dirname "$0")/../sample

expect_exit 0 "$PROGRAM" classify "$sample/2025"
expect_text out '102,Eastbank,urban,connected,200,180,18.5'

# README.md shows that table.
sed -n '/^    id,name,label,reason/,/^$/s/^    //p' "$(dirname "$0")/../README.md" | diff - out

expect_exit 0 "$PROGRAM" totals "$sample/2025"
expect_text out 'all,7,3190'

expect_exit 2 "$PROGRAM" classify missing
expect_text err 'no such file or folder'

expect_exit 0 "$PROGRAM" --help
expect_text out usage

# A warning changes neither the table nor the exit code, even if it can't be written.
cp -R "$sample/2025" fractions
sed 's/,[0-9.]*$/,0.42/' "$sample/2025/farm_shares.csv" > fractions/farm_shares.csv
expect_exit 0 "$PROGRAM" classify fractions
expect_text err 'fractions/farm_shares.csv: the farm_percent values look like fractions'

"$PROGRAM" classify fractions > full 2> /dev/full
cmp out full
"$PROGRAM" classify fractions > closed 2>&-
cmp out closed

# This pipe has no reader left.
mkfifo pipe
exec 3<> pipe 4> pipe 3<&-
"$PROGRAM" classify fractions > unread 2>&4
cmp out unread
