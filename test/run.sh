#!/bin/sh
# Tests the output and exit codes of the built program, $PROGRAM. It runs in an empty folder.
set -eu

# Runs a command, saves what it prints in the files out and err, and checks its exit code.
expect_exit() {
  expected_code=$1
  shift
  code=0
  "$@" > out 2> err || code=$?
  if [ "$code" != "$expected_code" ]; then
    echo "$*: expected exit code $expected_code, but got $code: $(cat err)"
    exit 1
  fi
}

expect_text() {
  grep -qF -- "$2" "$1" || { echo "expected '$2' in $1, but got: $(cat "$1")"; exit 1; }
}

printf 'stall,frontage,power,water,neighbors\nA,3,,,B\nB,3,,,\n' > stalls
printf 'vendor,sells,frontage,power,water,seniority,prefers\nAl,tea,3,,,2,B\nBo,coffee,3,,,1,\n' > vendors
echo tea,coffee > competing

expect_exit 0 "$PROGRAM" stalls vendors competing
expect_text out 'B      Al       tea    choice 1'
expect_text out '1. Bo'

expect_exit 1 "$PROGRAM" vendors stalls competing
expect_text err "vendors:1: there's no column"

expect_exit 2 "$PROGRAM" stalls vendors missing
expect_text err 'no such file or folder'

expect_exit 0 "$PROGRAM" --help
expect_text out usage

if [ -w /dev/full ]; then
  expect_exit 3 sh -c '"$PROGRAM" stalls vendors competing > /dev/full'
fi
