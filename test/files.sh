#!/bin/sh
# Real files, pipes and disks.
. "$(dirname "$0")/helpers.sh"

# README.md begins with this puzzle and its report, just as they are.
as_one_line() { tr '\n' '|' < "$1"; }
check 0 "$project/examples/water.txt"
for shown in "$project/examples/water.txt" out; do
  sed 's/^./    &/' "$shown" > indented
  as_one_line "$project/README.md" | grep -qF -- "$(as_one_line indented)" || fail "README.md lacks $shown"
done

check 1 - < "$project/examples/landscape.txt"
diff "$project/examples/landscape.report" out
check 2 missing.txt

# A report that can't be written isn't taken for a verdict.
if [ -w /dev/full ]; then
  printf 'example 1: x\n0,0 1,0\n' > passing.txt
  check 0 passing.txt
  check 3 passing.txt /dev/full
fi
