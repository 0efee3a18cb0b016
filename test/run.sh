#!/bin/sh
# Tests the output and exit codes of the built program, $PROGRAM. It runs in an empty folder.
set -eu

# Runs a command, saves what it prints in the files out and err, and checks its exit code.
expect_exit() {
  expected_code=$1
  shift
  code=0
  "$@" > out 2> err || code=$?
  if [ "$code" != "$expected_code" ]; then
    echo "$*: expected exit code $expected_code, but got $code: $(cat err)"
    exit 1
  fi
}

expect_text() {
  grep -qF -- "$2" "$1" || { echo "expected '$2' in $1, but got: $(cat "$1")"; exit 1; }
}

printf 'plant,parent1,parent2\nCy,Ada,Bo\n' > pedigrees.csv
printf 'sample,m1,m2\nAda,AA,CC\nBo,TT,GG\nCy,TA,CG\n' > markers.csv
expect_exit 0 "$PROGRAM" pedigrees.csv markers.csv --min-markers 2
expect_text out 'Cy     Ada x Bo      2         0  consistent'

# A report that's lost mustn't pass for one with no conflicts.
if [ -w /dev/full ]; then
  expect_exit 3 sh -c '"$PROGRAM" pedigrees.csv markers.csv > /dev/full'
  expect_text err 'the report is incomplete'
fi

expect_exit 2 "$PROGRAM" pedigrees.csv missing
expect_text err 'no such file or folder'

expect_exit 0 "$PROGRAM" --help
expect_text out usage
