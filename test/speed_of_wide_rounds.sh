#!/bin/sh
# A round of a thousand nodes isn't many times slower than a quiet one, whatever fills its reports.
set -eu
. "$(dirname "$0")/helpers.sh"
max_slowdown=8

set_baseline 0 --nodes 1000 --rounds 1
[ "$baseline" -le 60000 ] || fail "a quiet round took $baseline ms"

echo '--burst=1.1-1.1000' > lost_heartbeats
expect_quick lost_heartbeats 0 --nodes 1000 --rounds 1
expect_count out '1 x' 1000

seq -f '--fault=%.0f silent' 600 > silences
expect_quick silences 0 --nodes 1000 --rounds 1
expect_count out '1 x' 600

seq 240 | sed "s/.*/--fault=& accuses $(seq -s , 1000)/" > accusations
expect_quick accusations 0 --nodes 1000 --rounds 1
expect_count out '1 x' 0
