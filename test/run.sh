#!/bin/sh
# Tests the output and exit codes of the built program, $PROGRAM. It runs in an empty folder.
set -eu

# Runs a command, saves what it prints in the files out and err, and checks its exit code.
expect_exit() {
  expected_code=$1
  shift
  code=0
  "$@" > out 2> err || code=$?
  if [ "$code" != "$expected_code" ]; then
    echo "$*: expected exit code $expected_code, but got $code: $(cat err)"
    exit 1
  fi
}

expect_text() {
  grep -qF -- "$2" "$1" || { echo "expected '$2' in $1, but got: $(cat "$1")"; exit 1; }
}

cp "$(dirname "$0")"/../examples/*.csv .

expect_exit 0 "$PROGRAM" accounts.csv team.csv
expect_text out 'What each step in fairness costs'
expect_text out '12       500 km      2%        2.0%'
expect_text out '11 to 12   -59.0 h   -6.4 km     +8'
expect_text out 'Bilbao Wind  90.0 h  nobody with capacity speaks es'

# README.md's example prints and saves what it shows.
expect_exit 0 "$PROGRAM" accounts.csv team.csv --move-cost 500 --moves 3 --out owners.csv
{ cat out; sed -n 2,4p owners.csv | tr -d '\r'; } > shown
while IFS= read -r line; do
  expect_text "$(dirname "$0")/../README.md" "$line"
done < shown

expect_exit 1 "$PROGRAM" team.csv accounts.csv
expect_text err "there's no capacity column"

expect_exit 2 "$PROGRAM" missing team.csv
expect_text err 'no such file or folder'

expect_exit 0 "$PROGRAM" --help
expect_text out usage
