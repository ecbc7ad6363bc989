#!/bin/sh
# Times the built program, $PROGRAM, on long runs with many short bursts and faults.
set -eu

# Prints the milliseconds of processor time that a run takes, which other scripts disturb less than
# they do the clock.
time_of() {
  ("$PROGRAM" "$@" > out || [ $? = 1 ]; times > spent)
  awk -F '[ms ]' 'NR == 2 { printf "%d", 1000 * (60 * ($1 + $4) + $2 + $5) }' spent
}

# Runs with the options in a file, one to a line, after any others. It has to take about $baseline,
# but the same run can take twice as long on a busy machine.
expect_quick() {
  file=$1
  shift
  spent=$(IFS='
'; time_of "$@" $(cat "$file"))
  if [ "$spent" -gt $((3 * baseline + 200)) ]; then
    echo "$* with $file took $spent ms, against $baseline ms without"
    exit 1
  fi
}

baseline=$(time_of --rounds 1000000)

seq -f '--burst=%.0f.2' 1 20 1000000 > glitches
expect_quick glitches --rounds 1000000
[ "$(grep -c 'node 2 cleared' out)" = 50000 ]

seq 1 100 1000000 | sed 's/.*/--fault=2 silent from & until &/' > silences
expect_quick silences --rounds 1000000
[ "$(grep -c 'node 2 cleared' out)" = 10000 ]
