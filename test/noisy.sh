#!/bin/sh
# Times the built program, $PROGRAM, on long runs with many short bursts and faults.
set -eu

# Prints the milliseconds of processor time that a run takes, which other scripts disturb less than
# they do the clock.
time_of() {
  ("$PROGRAM" "$@" > out || [ $? = 1 ]; times > spent)
  awk -F '[ms ]' 'NR == 2 { printf "%d", 1000 * (60 * ($1 + $4) + $2 + $5) }' spent
}

# Runs with the options in a file, one to a line, after any others. It has to take about $baseline,
# but the same run can take twice as long on a busy machine.
expect_quick() {
  file=$1
  shift
  spent=$(IFS='
'; time_of "$@" $(cat "$file"))
  if [ "$spent" -gt $((3 * baseline + 200)) ]; then
    echo "$* with $file took $spent ms, against $baseline ms without"
    exit 1
  fi
}

baseline=$(time_of --rounds 1000000)

seq -f '--burst=%.0f.2' 1 20 1000000 > glitches
expect_quick glitches --rounds 1000000
[ "$(grep -c 'node 2 cleared' out)" = 50000 ]

seq 1 100 1000000 | sed 's/.*/--fault=2 silent from & until &/' > silences
expect_quick silences --rounds 1000000
[ "$(grep -c 'node 2 cleared' out)" = 10000 ]

# Ten thousand bursts or faults that strike in a round or two, in no order. Some begin after the run.
draw() {
  awk -v kind="$1" 'function up_to(n) { return 1 + int(rand() * n) }
    BEGIN {
      srand(1)
      for (i = 0; i < 10000; i++) {
        first = up_to(330000)
        fault = "--fault=" up_to(5) (rand() < 0.5 ? " silent" : " accuses " up_to(5))
        fault = fault (rand() < 0.2 ? " to " up_to(5) : "") " from " first
        if (kind == "slots") print "--burst=" first "." up_to(10) "-" first + 1 "." up_to(10)
        if (kind == "rounds") print "--burst=" first "-" first + up_to(2) - 1
        if (kind == "short") print fault " until " first + up_to(2) - 1
        if (kind == "rare") print fault " every 300000" (i % 2 ? "" : " until 999999")
      }
    }' > "$1"
}

# Whatever their kind, and whatever lasts the whole run beside them, they add little to it.
kinds='slots rounds short rare'
for kind in $kinds; do draw "$kind"; done
for lasting in '--nodes=5' '--burst=1-300000' '--fault=3 silent'; do
  baseline=$(time_of --rounds 300000 "$lasting")
  for kind in $kinds; do expect_quick "$kind" --rounds 300000 "$lasting"; done
done
