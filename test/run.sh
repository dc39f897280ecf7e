#!/bin/sh
# Tests the output and exit codes of the built program, $PROGRAM. It runs in an empty folder.
set -eu

# Runs a command, saves what it prints in the files out and err, and checks its exit code.
expect_exit() {
  expected_code=$1
  shift
  code=0
  "$@" > out 2> err || code=$?
  if [ "$code" != "$expected_code" ]; then
    echo "$*: expected exit code $expected_code, but got $code: $(cat err)"
    exit 1
  fi
}

expect_text() {
  grep -qF -- "$2" "$1" || { echo "expected '$2' in $1, but got: $(cat "$1")"; exit 1; }
}

cat > crew.json <<'END'
{
  "agreement": {"leave_per_day_aboard": 1, "longest_stay": 15},
  "from": "2027-01-01", "through": "2027-01-16",
  "posts": [{
    "name": "Cook",
    "rotation": {"first_boards": "2027-01-01", "first_days": 14, "second_days": 14},
    "first": {"name": "Ana", "stays": [{"boarded": "2027-01-01", "landed": "2027-01-16"}]},
    "second": {"name": "Bruno", "stays": [{"boarded": "2027-01-16"}]}
  }]
}
END

expect_exit 0 "$PROGRAM" calendar crew.json
expect_text out '2027-01-15  2027-01-15  held aboard'

echo '{' | expect_exit 1 "$PROGRAM" calendar -

expect_exit 2 "$PROGRAM" calendar missing
expect_text err 'no such file or folder'

expect_exit 3 sh -c '"$0" owed crew.json >&-' "$PROGRAM"
expect_text err 'the output is incomplete'

expect_exit 0 "$PROGRAM" --help
expect_text out usage
