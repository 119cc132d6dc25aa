#!/bin/sh
# Runs the built program, $PROGRAM, on the demos that README.md shows.
set -eu
demo=$(cd "$(dirname "$0")/../demo" && pwd)
scratch=$(mktemp -d)
trap 'rm -rf "$scratch"' EXIT
cd "$scratch"

"$PROGRAM" "$demo/policy.json" "$demo/history.jsonl" --at 2027-01-04T11:35:00Z > out
diff "$demo/report.txt" out

"$PROGRAM" "$demo/working_hours.json" "$demo/weekend.jsonl" --at 2027-01-11T09:10:00-05:00 > out
diff "$demo/weekend.txt" out

code=0
"$PROGRAM" "$demo/policy.json" missing 2> err || code=$?
test "$code" = 2
grep -q 'no such file or folder' err

# A report that can't be written mustn't pass for a whole one.
if [ -c /dev/full ]; then
  code=0
  "$PROGRAM" "$demo/policy.json" "$demo/history.jsonl" --at 2027-01-04T11:35:00Z \
    > /dev/full 2> err || code=$?
  test "$code" = 3
  grep -q 'the output is incomplete' err
fi
