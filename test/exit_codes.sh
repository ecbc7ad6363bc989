#!/bin/sh
# Tests each exit code of the built program, with what it prints.
set -eu
. "$(dirname "$0")/helpers.sh"

expect_exit 0 --burst 2.2-2.3 --fault '5 silent from 5 until 8' --fault '4 accuses 1'
expect_text out 'node 5 removed'
expect_text out 'node 5 readmitted'
expect_text out 'Every round was within the fault limit.'

expect_exit 0 --help
expect_text out usage

expect_exit 1 --nodes 4 --fault '4 silent to 2,3' --fault '3 silent to 1'
expect_text out 'first differed in round 1.'

expect_exit 2 --fault '9 silent'
expect_text err 'no node 9'
