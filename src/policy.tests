const sample = `
  {
    "priorities": {"high": {"first_reply_minutes": 30, "update_minutes": 60, "fix_minutes": 240}},
    "ladder": [75, 100],
    "teams": {"support": {"owner": "Sam", "escalates_to": ["Lee", "Max"]}}
  }
  `

// Says why the sample is refused once a part of it has been replaced.
fn refusal(part_of_sample: Str, replacement: Str) -> Text {
  _ = parse(sample.replace(part_of_sample, replacement)) catch e { return "{e}" }
  "accepted"
}

test "a policy is read" {
  policy = parse(sample)
  expect policy.priorities["high"].update_minutes == 60
  expect policy.ladder == [75, 100]
  expect policy.teams["support"] == Team { owner: "Sam", escalates_to: ["Lee", "Max"] }
}

test "a desk needn't have a ladder" {
  expect parse(`{"priorities": {}, "teams": {"support": {"owner": "Sam"}}}`).ladder.is_empty()
}

test "a mistake in a policy is refused, with where it is" {
  expect refusal("30", "0") == `"priorities.*.first_reply_minutes, line 2": must be 1 to 2147483647`
  expect refusal("[75, 100]", "[75, 75]") == `"ladder": must rise`
  expect refusal(`"Lee", `, "")
    == "each team's escalates_to must name one person for each rung of the ladder"
  expect refusal("Sam", "") == `"teams.*.owner, line 4": can't be empty`
  expect refusal("ladder", "ladders") == "line 3: ladders isn't allowed here. Did you mean ladder?"
}

const with_hours: Str = embed "../demo/working_hours.json"

// Says why the demo's policy with hours is refused once a part of it has been replaced.
fn hours_refusal(part_of_demo: Str, replacement: Str) -> Text {
  expect with_hours.contains(part_of_demo)
  _ = parse(with_hours.replace(part_of_demo, replacement)) catch e { return "{e}" }
  "accepted"
}

fn friday_refusal(spans: Str) -> Text { hours_refusal(`"09:00-12:00", "13:00-17:00"`, spans) }

test "a priority counts working hours only if it says so" {
  priorities = parse(with_hours).priorities
  expect priorities["normal"].working_hours and not priorities["urgent"].working_hours
}

test "an unknown zone, an unknown day and an impossible date are refused" {
  expect hours_refusal("America/New_York", each("Mars/Olympus", "", "EST5", "../UTC"))
    == `"hours.time_zone": must be a known IANA time zone`
  expect hours_refusal(`"mon"`, `"monday"`)
    == `"hours.week": line 16: the name at column 7 isn't allowed here. Did you mean mon?`
  expect hours_refusal("2027-01-18", "2027-02-30")
    == `"hours.holidays[0]": must be a date, such as 2026-01-02`
}

test "a malformed span is refused" {
  span = each(
    "",
    "09:00",
    "9:00-17:00",
    "09:00-24:01",
    "09:60-17:00",
    "09:00:00-17:00:00",
    "09:00 - 17:00",
    "09:00-12:00-17:00",
    "+9:00-17:00",
  )
  expect friday_refusal(`"` + span + `"`)
    == `"hours.week.fri[0]": must be two times of day, as in 09:00-17:00`
}

test "an empty or backward span is refused" {
  expect friday_refusal(each(`"17:00-09:00"`, `"09:00-09:00"`, `"24:00-24:00"`, `"22:00-00:00"`))
    == `"hours.week.fri[0]": must end after it starts`
}

test "spans may touch, but not overlap or be out of order" {
  expect friday_refusal(`"00:00-12:00", "12:00-24:00"`) == "accepted"
  expect friday_refusal(each(`"09:00-13:00", "12:00-17:00"`, `"13:00-17:00", "09:00-12:00"`))
    == `"hours.week.fri": must have its spans in order, with no overlap`
}

test "a day may have no working minute, but a week may not" {
  expect hours_refusal(`["09:00-12:00", "13:00-17:00"]`, "[]") == "accepted"
  week = each("\{}", `{"mon": []}`)
  expect refusal(`"ladder"`, `"hours": {"time_zone": "UTC", "week": ` + week + `}, "ladder"`)
    == `"hours.week": must have a working minute`
}

test "a working-hours target may be 520 working weeks, and no more" {
  target = each("120", "480", "1440")
  expect hours_refusal(target, "1216800") == "accepted"
  expect hours_refusal(target, "1216801")
    == "a working-hours target can't be above 520 times the week's working minutes"
  expect hours_refusal("240", "2147483647") == "accepted"
}

test "a working-hours priority needs the desk's hours" {
  expect refusal("240", `240, "working_hours": true`)
    == "a priority with working_hours needs the desk's hours"
  expect refusal("240", `240, "working_hours": false`) == "accepted"
}
