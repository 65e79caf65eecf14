#!/bin/sh
# Tests the output and exit codes of the built program, $PROGRAM. It runs in an empty folder.
set -eu

examples=$(dirname "$0")/../examples

# Runs the program, with its errors in the file err, and checks its exit code.
expect_exit() {
  expected_code=$1
  shift
  code=0
  "$PROGRAM" "$@" 2> err || code=$?
  if [ "$code" != "$expected_code" ]; then
    echo "$*: expected exit code $expected_code, but got $code: $(cat err)" >&2
    exit 1
  fi
}

expect_exit 0 "$examples/company.json" "$examples/licenses.json" --at 2026-03-05T09:00:00Z > out
diff "$examples/licenses.txt" out
sed -n '/^```text$/,/^```$/p' "$examples/../README.md" | grep -v '^```' | diff - out

expect_exit 0 "$examples/company.json" "$examples/shipping.json" --at 2026-03-02T18:00:00Z > out
diff "$examples/shipping.txt" out

# The machine's own zone makes no difference to a calendar.
for zone in UTC Pacific/Auckland; do
  export TZ=$zone
  expect_exit 0 "$examples/offices.json" "$examples/friday.json" --at 2026-03-07T12:00:00Z > out
  diff "$examples/friday.txt" out
done

expect_exit 2 "$examples/company.json" missing
grep -q 'no such file or folder' err

if [ -w /dev/full ]; then
  expect_exit 3 "$examples/company.json" "$examples/licenses.json" > /dev/full
fi
