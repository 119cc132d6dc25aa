#!/bin/sh
# Uses the library as a caller does, from a project of their own.
set -eu
top=$(cd "$(dirname "$0")/.." && pwd)
scratch=$(mktemp -d)
trap 'rm -rf "$scratch"' EXIT

stet new "$scratch/caller" tool empty > /dev/null
cd "$scratch/caller"
stet add "$top" desk/escalation

# README.md's example works as it's printed.
sed -n '/^```stet$/,/^```$/{/^```/!p;}' "$top/README.md" > src/example.stet
cp "$top/demo/policy.json" "$top/demo/history.jsonl" src
cat > src/example.tests <<'END'
import time

const policy_json: Str = embed "policy.json"
const history_lines: Str = embed "history.jsonl"

test "T-1 is overdue once its update is" {
  due = time.parse("2027-01-04T11:45:00Z") else panic("not a time")
  expect overdue_tickets(policy_json, history_lines, due).is_empty()
  expect overdue_tickets(policy_json, history_lines, due + 1m) == ["T-1"]
}
END
stet test src/example.stet
