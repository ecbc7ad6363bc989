#!/bin/sh
# Tests what the built program prints for long runs, and for wide ones.
set -eu
. "$(dirname "$0")/helpers.sh"

# A node is removed and readmitted in every ten rounds.
expect_exit 0 --rounds 100000 --remove-at 2 \
  --fault '2 silent every 10' --fault '2 silent from 2 every 10'
expect_count out 'node 2 readmitted' 10000

# A dead node is held throughout, and its penalty fits its column.
expect_exit 0 --rounds 100000 --keep 5 --fault '2 silent'
expect_text out '100000  0           100000 x    0'
expect_text out 'Node 2: rounds out 0, rounds held 99998.'

expect_exit 0 --nodes 200 --rounds 3 --fault '200 silent'
expect_text out 'node 200 removed'

# A thousand nodes are due at once, and half of them go.
expect_exit 0 --nodes 1000 --rounds 2 --remove-at 2 --keep 500 \
  --burst 1.1-1.1000 --burst 2.1-2.1000
expect_text out 'node 500 held; node 501 removed'
expect_text out 'Fewest members: 500, first in round 2.'

# A thousand nodes get two points each. The even ones are critical, and half of those have to stay.
expect_exit 0 --nodes 1000 --rounds 2 --critical "$(seq -s , 2 2 1000)" --keep 750 \
  --burst 1.1-1.1000 --burst 2.1-2.1000
expect_text out 'node 498 held; node 500 held; node 502 removed; node 504 removed'
expect_text out 'Fewest members: 750, first in round 2.'
expect_count out '^Node .*[02468]: ' 500
expect_count out '^Node ' 500
