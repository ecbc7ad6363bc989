#!/bin/sh
# Runs the built program, $PROGRAM, with --keep: a long run, and the widest.
set -eu

expect_text() {
  grep -qF -- "$1" out || { echo "expected '$1', but got: $(tail -n 5 out)"; exit 1; }
}

# A dead node is held throughout, and its penalty fits its column.
"$PROGRAM" --rounds 100000 --keep 5 --fault '2 silent' > out
expect_text '100000  0           100000 x    0'
expect_text 'Node 2: rounds out 0, rounds held 99998.'

# A thousand nodes are due at once, and half of them go.
"$PROGRAM" --nodes 1000 --rounds 2 --remove-at 2 --keep 500 \
  --burst 1.1-1.1000 --burst 2.1-2.1000 > out
expect_text 'node 500 held; node 501 removed'
expect_text 'Fewest members: 500, first in round 2.'
