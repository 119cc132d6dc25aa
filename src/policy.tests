const sample = `
  {
    "priorities": {"high": {"first_reply_minutes": 30, "update_minutes": 60, "fix_minutes": 240}},
    "ladder": [75, 100],
    "teams": {"support": {"owner": "Sam", "escalates_to": ["Lee", "Max"]}}
  }
  `

// Says why the sample is refused once a part of it has been replaced.
fn refusal(part_of_sample: Str, replacement: Str) -> Text {
  _ = parse(sample.replace(part_of_sample, replacement)) catch e { return "{e}" }
  "accepted"
}

test "a policy is read" {
  policy = parse(sample)
  expect policy.priorities["high"].update_minutes == 60
  expect policy.ladder == [75, 100]
  expect policy.teams["support"] == Team { owner: "Sam", escalates_to: ["Lee", "Max"] }
}

test "a desk needn't have a ladder" {
  expect parse(`{"priorities": {}, "teams": {"support": {"owner": "Sam"}}}`).ladder.is_empty()
}

test "a mistake in a policy is refused, with where it is" {
  expect refusal("30", "0") == `"priorities.*.first_reply_minutes, line 2": must be 1 to 2147483647`
  expect refusal("[75, 100]", "[75, 75]") == `"ladder": must rise`
  expect refusal(`"Lee", `, "")
    == "each team's escalates_to must name one person for each rung of the ladder"
  expect refusal("Sam", "") == `"teams.*.owner, line 4": can't be empty`
  expect refusal("ladder", "ladders") == "line 3: ladders isn't allowed here. Did you mean ladder?"
}
