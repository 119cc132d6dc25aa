#!/bin/sh
# Uses the library as a caller does, from a project of their own.
set -eu
top=$(cd "$(dirname "$0")/.." && pwd)
scratch=$(mktemp -d)
trap 'rm -rf "$scratch"' EXIT

stet new "$scratch/caller" tool empty > /dev/null
cd "$scratch/caller"
stet add "$top" desk/escalation

# README.md's example works as it's printed.
sed -n '/^```stet$/,/^```$/{/^```/!p;}' "$top/README.md" > src/example.stet
cp "$top/demo/policy.json" "$top/demo/history.jsonl" "$top/demo/weekend.jsonl" src
cat > src/example.tests <<'END'
import format
import time

const policy_json: Str = embed "policy.json"
const history_lines: Str = embed "history.jsonl"
const weekend_lines: Str = embed "weekend.jsonl"

test "T-1 is overdue once its update is" {
  due = time.parse("2027-01-04T11:45:00Z") else panic("not a time")
  expect overdue_tickets(policy_json, history_lines, due).is_empty()
  expect overdue_tickets(policy_json, history_lines, due + 1m) == ["T-1"]
}

test "a caller can give the desk hours, and read what they did" {
  week = escalation.Week { mon: ["09:00-17:00"], fri: ["09:00-17:00"] }
  var policy = escalation.parse_policy(policy_json)
  policy.hours = escalation.Calendar.new(escalation.Hours { time_zone: "America/New_York", week })
  policy.priorities["normal"].working_hours = true
  now = time.parse("2027-01-11T14:10:00Z") else panic("not a time")
  desk = escalation.replay(policy, escalation.parse_history(weekend_lines).events, now)
  ticket = escalation.report(desk, now).tickets[0]
  expect ticket.out_of_hours == 3840 and ticket.promises.all(promise => promise.working_hours)
  expect desk.policy == policy
}

test "a caller can extend a fix on a live desk" {
  now = time.parse("2027-01-04T11:35:00Z") else panic("not a time")
  events = escalation.parse_history(history_lines).events
  var desk = escalation.replay(escalation.parse_policy(policy_json), events, now)
  action = escalation.Action.extend(escalation.Extension { minutes: 120 })
  desk.apply(escalation.Event { at: now, ticket: "T-1", action: format.Flat(action) })
  expect escalation.report(desk, now).tickets[0].promises.last()?.target == 360
}

test "a caller can catch a report that's too early" {
  now = time.parse("2027-01-04T11:35:00Z") else panic("not a time")
  events = escalation.parse_history(history_lines).events
  desk = escalation.replay(escalation.parse_policy(policy_json), events, now)
  var message = ""
  _ = escalation.report(desk, now - 1h) catch e { message = e.message() }
  expect message.contains("2027-01-04T11:20:00Z")
}
END
stet test src/example.stet

# A caller can do all that the command does, since its source works unchanged but for the import.
sed 's|^import escalation|import desk/escalation|' "$top/src/escalate/main.stet" > src/main.stet
stet needs src/main.stet --fix > /dev/null
stet run src/main.stet -- src/policy.json src/history.jsonl --at 2027-01-04T11:35:00Z > report
diff "$top/demo/report.txt" report
