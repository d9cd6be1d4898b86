#!/bin/sh
# Tests the output and exit codes of the built program, $PROGRAM. It runs in an empty folder.
set -eu

# Runs a command, saves what it prints in the files out and err, and checks its exit code.
expect_exit() {
  expected_code=$1
  shift
  code=0
  "$@" > out 2> err || code=$?
  if [ "$code" != "$expected_code" ]; then
    echo "$*: expected exit code $expected_code, but got $code: $(cat err)"
    exit 1
  fi
}

expect_text() {
  grep -qF -- "$2" "$1" || { echo "expected '$2' in $1, but got: $(cat "$1")"; exit 1; }
}

printf 'file,frames,pitch\na.wav,1000,C4\n' > studio.csv

echo '<control> check_lokey=60 check_hikey=61 <region> sample=a.wav' > good.sfz
expect_exit 0 "$PROGRAM" -i studio.csv good.sfz
expect_text out 'good.sfz: no faults'

echo '<control> check_lokey=60 check_hikey=61 <region> sample=a.wav key=60' > bad.sfz
expect_exit 1 "$PROGRAM" -i studio.csv bad.sfz
expect_text out 'hole: key C#4 (61), velocity 1-127'

expect_exit 2 "$PROGRAM" -i studio.csv missing
expect_text err 'no such file or folder'

expect_exit 0 "$PROGRAM" --help
expect_text out usage
