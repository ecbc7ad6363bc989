#!/bin/sh
# Tests the output and exit codes of the built program, $PROGRAM. It runs in an empty folder.
set -eu

# Runs a command, saves what it prints in the files out and err, and checks its exit code.
expect_exit() {
  expected_code=$1
  shift
  code=0
  "$@" > out 2> err || code=$?
  if [ "$code" != "$expected_code" ]; then
    echo "$*: expected exit code $expected_code, but got $code: $(cat err)"
    exit 1
  fi
}

expect_text() {
  grep -qF -- "$2" "$1" || { echo "expected '$2' in $1, but got: $(cat "$1")"; exit 1; }
}

expect_exit 0 "$PROGRAM" --burst 2.2-2.3 --fault '5 silent from 5 until 8' --fault '4 accuses 1'
expect_text out 'node 5 removed'
expect_text out 'node 5 readmitted'
expect_text out 'Every round was within the fault limit.'

expect_exit 1 "$PROGRAM" --nodes 4 --fault '4 silent to 2,3' --fault '3 silent to 1'
expect_text out 'first differed in round 1.'

expect_exit 2 "$PROGRAM" --fault '9 silent'
expect_text err 'no node 9'

# A long run, and a wide one.
expect_exit 0 "$PROGRAM" --rounds 100000 --remove-at 2 \
  --fault '2 silent every 10' --fault '2 silent from 2 every 10'
[ "$(grep -c 'node 2 readmitted' out)" = 10000 ]
expect_exit 0 "$PROGRAM" --nodes 200 --rounds 3 --fault '200 silent'
expect_text out 'node 200 removed'

# A round of a thousand nodes takes about as long as a quiet one, whichever fault fills its reports.
started=$(date +%s)
expect_exit 0 timeout 60 "$PROGRAM" --nodes 1000 --rounds 1
time_limit=$((8 * ($(date +%s) - started + 1)))
expect_exit 0 timeout "$time_limit" "$PROGRAM" --nodes 1000 --rounds 1 --burst 1.1-1.1000
[ "$(grep -o '1 x' out | wc -l)" -eq 1000 ]

# Runs that round with a symptom in each of the first so many nodes.
run_wide_round() {
  count=$1 symptom=$2
  set --
  for node in $(seq "$count"); do set -- "$@" --fault "$node $symptom"; done
  expect_exit 0 timeout "$time_limit" "$PROGRAM" --nodes 1000 --rounds 1 "$@"
}

run_wide_round 600 silent
[ "$(grep -o '1 x' out | wc -l)" -eq 600 ]
run_wide_round 240 "accuses $(seq -s , 1000)"
[ "$(grep -o '1 x' out | wc -l)" -eq 0 ]

expect_exit 0 "$PROGRAM" --help
expect_text out usage
