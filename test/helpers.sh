# What the scripts in this folder share. Each runs the built program, $PROGRAM, in an empty folder.
set -e
project=$(dirname "$0")/..

# The seconds that one run may take, or 0 for no limit.
time_limit=0

fail() { echo "$*"; exit 1; }

# Checks the puzzle $1 and sets $code. The report goes to the file $2, which is normally out.
run() {
  code=0
  timeout "$time_limit" "$PROGRAM" "$1" > "${2:-out}" || code=$?
}

# Passes the other arguments to run, and expects the exit code $1.
check() {
  run "$2" "$3"
  [ "$code" = "$1" ] || fail "$2: expected exit code $1, but got $code"
}

expect_line() {
  grep -qxF -- "$1" out || fail "expected '$1', but got: $(cat out)"
}

count_lines() { grep -cF -- "$1" out || true; }

# Expects $1 lines of the report to have the text $2.
expect_count() {
  [ "$(count_lines "$2")" = "$1" ] || fail "expected '$2' $1 times, but got: $(cat out)"
}
