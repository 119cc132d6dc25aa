#!/bin/sh
# Replays 100,000 tickets that are merged in one long chain, with replies to the chain's first
# ticket, which is the slowest kind of history that we know of.
set -eu
demo=$(cd "$(dirname "$0")/../demo" && pwd)
scratch=$(mktemp -d)
trap 'rm -rf "$scratch"' EXIT
cd "$scratch"

awk 'function event(at, ticket, rest) {
  printf "{\"at\":\"2027-01-04T%s:00Z\",\"ticket\":\"T-%d\",\"event\":%s}\n", at, ticket, rest
}
BEGIN {
  for (i = 1; i <= 100000; i++) {
    event("09:00", i, "\"open\",\"priority\":\"urgent\",\"team\":\"support\"")
    if (i > 1) event("09:10", i - 1, "\"merge\",\"into\":\"T-" i "\"")
    event("09:40", 1, "\"reply\",\"from\":\"agent\"")
  }
}' > history

"$PROGRAM" "$demo/policy.json" history --at 2027-01-04T10:00:00Z > out
test "$(head -n 1 out)" = 'As of 2027-01-04T10:00:00Z: 100,000 tickets, 1 broken promise'
grep -q '^support  1000050  *1$' out

"$PROGRAM" "$demo/policy.json" history --at 2027-01-04T10:00:00Z --json > out
grep -qF '{"team":"support","charged_minutes":1000050,"broken_promises":1}' out

# In working hours, 100,000 tickets stay open for 20 years, with replies in 2032 and 2037.
awk 'BEGIN {
  for (i = 1; i <= 100000; i++) {
    start = "{\"ticket\":\"T-" i "\",\"at\":"
    print start "\"2027-01-04T14:00:00Z\",\"event\":\"open\",\"priority\":\"normal\",\"team\":\"support\"}"
    print start "\"2032-01-05T14:00:00Z\",\"event\":\"reply\",\"from\":\"agent\"}"
    print start "\"2037-01-05T14:00:00Z\",\"event\":\"reply\",\"from\":\"agent\"}"
  }
}' > history

# That's 1,044 weeks of 2,340 minutes, less a holiday of 480.
"$PROGRAM" "$demo/working_hours.json" history --at 2047-01-07T14:00:00Z > out
grep -q "^support  $((100000 * (1044 * 2340 - 480)))  *400000$" out

# 100,000 tickets are each extended five times, to the longest target that working hours allow.
awk 'BEGIN {
  for (i = 1; i <= 100000; i++) {
    start = "{\"ticket\":\"T-" i "\",\"at\":\"2027-01-04T14:00:00Z\",\"event\":"
    print start "\"open\",\"priority\":\"normal\",\"team\":\"support\"}"
    for (turn = 1; turn <= 5; turn++) print start "\"extend\",\"minutes\":" (243069 + turn) "}"
  }
}' > history

"$PROGRAM" "$demo/working_hours.json" history --at 2027-01-04T15:00:00Z > out
test "$(grep -c '^  - fix: 60m of 1216800m in working hours, running$' out)" = 100000

# 100,000 duplicates are closed as they're merged into one ticket, with each resolve written first.
awk 'BEGIN {
  for (i = 0; i <= 100000; i++) {
    start = "{\"ticket\":\"T-" i "\",\"at\":\"2027-01-04T09:00:00Z\",\"event\":"
    print start "\"open\",\"priority\":\"urgent\",\"team\":\"support\"}"
    if (i > 0) print start "\"resolve\"}\n" start "\"merge\",\"into\":\"T-0\"}"
  }
}' > history

"$PROGRAM" "$demo/policy.json" history --at 2027-01-04T10:00:00Z > out
test "$(grep -c '(urgent): merged into T-0$' out)" = 100000

# One ticket is extended 300,000 times at one moment, and then the first of those is repeated.
awk 'BEGIN {
  start = "{\"ticket\":\"A\",\"at\":\"2027-01-04T09:00:00Z\",\"event\":"
  print start "\"open\",\"priority\":\"urgent\",\"team\":\"support\"}"
  print start "\"resolve\"}"
  for (i = 0; i <= 300000; i++) print start "\"extend\",\"minutes\":" (i % 300000 + 1) "}"
}' > history

code=0
"$PROGRAM" "$demo/policy.json" history --at 2027-01-04T10:00:00Z > out 2> err || code=$?
test "$code" = 1
grep -q '^escalate: history line 300003: .* is a repeat ' err
