#!/bin/sh
# Tests the output and exit codes of the built program, $PROGRAM. It runs in an empty folder.
set -eu

# Runs a command, saves what it prints in the files out and err, and checks its exit code.
expect_exit() {
  expected_code=$1
  shift
  code=0
  "$@" > out 2> err || code=$?
  if [ "$code" != "$expected_code" ]; then
    echo "$*: expected exit code $expected_code, but got $code: $(cat err)"
    exit 1
  fi
}

expect_text() {
  grep -qF -- "$2" "$1" || { echo "expected '$2' in $1, but got: $(cat "$1")"; exit 1; }
}

example=$(dirname "$0")/../example
reconcile() { "$PROGRAM" "$example/codebook.csv" "$example/first.csv" "$example/second.csv" "$@"; }

expect_exit 1 reconcile --out round1
expect_text round1/forms.csv 'B2,1043,open,Awasi,rain,5,1,4,2,#refused'

# README.md's example, from the first list to the finished data.
expect_exit 0 reconcile --out settled --rulings "$example/rulings.csv"
test ! -s err
expect_text settled/forms.csv 'B2,1041,complete,Ahero,well,15,1,2,3,4'
expect_text settled/household.csv '1043,Baraka,M,0,1,2'

# Supervisors keep their rulings, so a code has to mean the same line in every version.
printf 'check,ruling\nk95a2c6c115dc05df,51\n' > rulings.csv
expect_exit 1 reconcile --out round2 --rulings rulings.csv
expect_text round2/forms.csv 'B2,1041,open,Ahero,well,51,#unsettled'

expect_exit 1 reconcile --out round3 --validate
expect_text out 'Answers against the codebook    1'
expect_text round3/checklist.txt "age is 520, which the codebook doesn't allow."
printf 'check,ruling\nk0866161a53735a58,52\n' > faults.csv
expect_exit 1 reconcile --out round4 --rulings faults.csv --validate
expect_text out 'Answers against the codebook    0'
expect_text round4/household.csv '2001,Akinyi,F,52,0,'

expect_exit 1 reconcile --out round5 --refused-as -99
expect_text round5/forms.csv 'B2,1043,open,Awasi,rain,5,1,4,2,-99'
expect_exit 2 reconcile --out round6 --refused-as 5
expect_text err 'in form 1043, minutes is 5'
expect_exit 2 reconcile --out round6 --refused-as "$(printf 'refus\351')"
expect_text err '--refused-as'
test ! -e round6

expect_exit 2 reconcile --out round1
expect_text err 'already exists'

expect_exit 0 "$PROGRAM" --help
expect_text out usage
