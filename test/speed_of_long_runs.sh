#!/bin/sh
# Thousands of short bursts and faults add little to the time of a long run.
set -eu
. "$(dirname "$0")/helpers.sh"
max_slowdown=3  # The same run can take twice as long on a busy machine.

set_baseline 0 --rounds 1000000

seq -f '--burst=%.0f.2' 1 20 1000000 > glitches
expect_quick glitches 0 --rounds 1000000
expect_count out 'node 2 cleared' 50000

seq 1 100 1000000 | sed 's/.*/--fault=2 silent from & until &/' > silences
expect_quick silences 0 --rounds 1000000
expect_count out 'node 2 cleared' 10000

# Ten thousand bursts or faults that strike in a round or two, in no order. Some begin after the run.
draw() {
  awk -v kind="$1" 'function up_to(n) { return 1 + int(rand() * n) }
    BEGIN {
      srand(1)
      for (i = 0; i < 10000; i++) {
        first = up_to(330000)
        fault = "--fault=" up_to(5) (rand() < 0.5 ? " silent" : " accuses " up_to(5))
        fault = fault (rand() < 0.2 ? " to " up_to(5) : "") " from " first
        if (kind == "slots") print "--burst=" first "." up_to(10) "-" first + 1 "." up_to(10)
        if (kind == "rounds") print "--burst=" first "-" first + up_to(2) - 1
        if (kind == "short") print fault " until " first + up_to(2) - 1
        if (kind == "rare") print fault " every 300000" (i % 2 ? "" : " until 999999")
      }
    }' > "$1"
}

# Whatever their kind, and whatever lasts the whole run beside them, they add little to it. The
# drawn faults may split the scores, which exits with 1.
kinds='slots rounds short rare'
for kind in $kinds; do draw "$kind"; done
for lasting in '--nodes=5' '--burst=1-300000' '--fault=3 silent'; do
  set_baseline 0 --rounds 300000 "$lasting"
  for kind in $kinds; do expect_quick "$kind" '[01]' --rounds 300000 "$lasting"; done
done
