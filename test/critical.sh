#!/bin/sh
# Runs the built program, $PROGRAM, with --critical, on the most nodes.
set -eu

expect_text() {
  grep -qF -- "$1" out || { echo "expected '$1', but got: $(tail -n 5 out)"; exit 1; }
}

# A thousand nodes get two points each. The even ones are critical, and half of those have to stay.
"$PROGRAM" --nodes 1000 --rounds 2 --critical "$(seq -s , 2 2 1000)" --keep 750 \
  --burst 1.1-1.1000 --burst 2.1-2.1000 > out
expect_text 'node 498 held; node 500 held; node 502 removed; node 504 removed'
expect_text 'Fewest members: 750, first in round 2.'
[ "$(grep -c '^Node .*[02468]: ' out)" = 500 ]
[ "$(grep -c '^Node ' out)" = 500 ]
