#!/bin/sh
# Real files, pipes and disks.
. "$(dirname "$0")/helpers.sh"

check 1 - < "$project/examples/landscape.txt"
diff "$project/examples/landscape.report" out
check 2 missing.txt

# A report that can't be written isn't taken for a verdict.
if [ -w /dev/full ]; then
  printf 'example 1: x\n0,0 1,0\n' > passing.txt
  check 0 passing.txt
  check 3 passing.txt /dev/full
fi
