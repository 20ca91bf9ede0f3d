#!/bin/sh
# Tests the output and exit codes of the built program.
set -eu
. "$(dirname "$0")/helpers.sh"
time_limit=10

printf '0 begin a b\n9 sleep a\n' > log
check 'a calm log' 0 log
expect_text out '2 events'

check 'a missing log' 2 missing
expect_text err 'no such file or folder'

check 'the help' 0 --help
expect_text out usage
