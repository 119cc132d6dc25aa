// These tests run the real main on a simulated machine.
import json
import server/scenarios { CommandResult, run_command, start_command, write_file }

const demo_policy: [u8] = embed "../../demo/policy.json"
const demo_history: [u8] = embed "../../demo/history.jsonl"
const hours_policy: Str = embed "../../demo/working_hours.json"

fn with_tool(scene: fn()) {
  scenarios.run(main, autostart: false, () => {
    write_file("policy", demo_policy)
    write_file("history", demo_history)
    scene()
  })
}

// Writes a line of a history. `members` are the event and its own fields, as JSON.
fn line(at: Str, ticket: Str, members: Str) -> Text {
  "\{\"at\":\"{at}\",\"ticket\":\"{ticket}\",{members}}\n"
}

const urgent_opening = `"event":"open","priority":"urgent","team":"support"`
const extension_by_60 = `"event":"extend","minutes":60`

fn failure(exit_code: u8, message: Str) -> CommandResult {
  CommandResult { exit_code, stderr: "escalate: {message}\n" }
}

// The output.

test "--json prints one line of JSON" with scenarios {
  with_tool(() => {
    output = run_command("policy history --json --at 2027-01-04T11:35:00Z").stdout
    expect output.lines().size == 1
    expect json.parse(output).at("tickets").item(0).at("responsible").text() == "Kim"
  })
}

test "an empty history has a report with no tickets, and every team" with scenarios {
  command = "policy - --at 2027-01-04T10:00:00Z"
  expected = """
    As of 2027-01-04T10:00:00Z: 0 tickets, 0 broken promises

    Team     Minutes  Broken promises
    support        0                0
    billing        0                0

    """
  with_tool(() => {
    expect run_command(command, input: "") == CommandResult { exit_code: 0, stdout: expected }
    expect run_command("{command} --json", input: "").stdout.contains(`"tickets":[],`)
  })
}

test "a reader that goes away ends the tool with 141" with scenarios {
  with_tool(() => {
    process = start_command("policy history")
    process.close_output()
    expect process.wait_for_exit(1m) == 141
  })
}

// The report's time.

test "--at leaves out the events after it, and says so" with scenarios {
  with_tool(() => {
    early = run_command("policy history --at 2027-01-04T09:30:00Z")
    expect early.stdout.starts_with("As of 2027-01-04T09:30:00Z: 1 ticket, 0 broken promises\n")
    expect early.stderr == "escalate: left out 6 events after the report's time\n"
    late = run_command("policy history --at 2027-01-04T12:35:00+01:00")
    expect late.stdout.starts_with("As of 2027-01-04T11:35:00Z: 2 tickets, 1 broken promise\n")
    expect late.stderr == ""
  })
}

test "an event at the report's very time isn't said to be left out" with scenarios {
  with_tool(() => {
    exact = run_command("policy history --at 2027-01-04T11:20:00Z")
    expect exact.stdout.contains("T-2 (normal): merged into T-1\n") and exact.stderr == ""
  })
}

test "a line after the report's time has to be well formed, but its team isn't checked"
    with scenarios {
  opening = line("2027-01-04T09:00:00Z", "A", urgent_opening)
  to_legal = opening + line("2027-01-04T09:30:00Z", "A", `"event":"transfer","team":"legal"`)
  to_nobody = opening + line("2027-01-04T09:30:00Z", "A", `"event":"transfer"`)
  with_tool(() => {
    early = run_command("policy - --at 2027-01-04T09:20:00Z", input: to_legal)
    expect early.exit_code == 0 and early.stdout.contains("A (urgent): running, with support\n")
    expect early.stderr == "escalate: left out 1 event after the report's time\n"
    expect run_command("policy - --at 2027-01-04T09:30:00Z", input: to_legal)
      == failure(1, "history line 2: the policy has no team legal")
    expect run_command("policy - --at 2027-01-04T09:20:00Z", input: to_nobody)
      == failure(1, "history line 2: team: is needed")
  })
}

test "without --at, the clocks run until now" with scenarios {
  with_tool(() => {
    input = line(time.format(Clock.now() - 10m), "A", urgent_opening)
    expect run_command("policy -", input: input).stdout.contains(", in 20m\n")
  })
}

// The first and last years.

test "a time before the year 1 is refused, in a history or in --at" with scenarios {
  early = each(
    "0000-01-01T00:10:00+05:00",
    "0001-01-01T00:00:00+05:00",
    "0000-12-31T23:59:00Z",
    "0000-12-31T23:59:59.999999Z",
    "-000001-12-31T19:10:00Z",
  )
  limit = "can't be before 0001-01-01T00:00:00Z"
  with_tool(() => {
    expect run_command(
      "policy - --at 2027-01-04T10:00:00Z",
      input: line(early, "A", urgent_opening),
    ) == failure(1, "history line 1: at: {limit}")
    expect run_command("policy history --at={early}") == failure(2, "--at: {limit} (see --help)")
  })
}

test "the year 1 is reported on from its first moment" with scenarios {
  first = each("0001-01-01T00:00:00Z", "0000-12-31T19:00:00-05:00")
  with_tool(() => {
    for at in [first, "0001-01-01T00:10:00Z"] {
      output = run_command("policy - --at {at}", input: line(first, "A", urgent_opening)).stdout
      expect output.contains("Next deadline: first reply by 0001-01-01T00:30:00Z, in ")
    }
  })
}

test "a deadline may be after the year 9999, but --at may not" with scenarios {
  with_tool(() => {
    last = run_command(
      "policy - --at 9999-12-31T23:59:59.999999Z",
      input: line("9999-12-31T23:50:00Z", "A", urgent_opening),
    )
    expect last.stdout.contains("Next deadline: first reply by 10000-01-01T00:20:00Z, in 21m\n")
    expect run_command("policy history --at 9999-12-31T23:00:00-01:00").exit_code == 2
  })
}

// Mistaken and damaged input.

test "each mistake gets a message and an exit code, and no report" with scenarios {
  with_tool(() => {
    opening = line("1970-01-01T00:00:00Z", "A", urgent_opening)
    expect run_command("policy -", input: "{opening}\n{opening}")
      == failure(1, "history line 3: ticket A was already opened")
    expect run_command("policy -", input: "{opening}\{")
      == failure(1, "history line 2: must be JSON, but ends too soon")
    write_file("empty", "\{}")
    expect run_command("empty history") == failure(1, `policy: "priorities": is needed`)
    expect run_command("policy x") == failure(2, `"x": no such file or folder`)
    expect run_command("policy history --at noon").exit_code == 2
  })
}

test "a mistake in the hours is a mistake in the policy" with scenarios {
  (before_hours, _) = hours_policy.cut_text(",\n  \"hours\"")
  (before_week, _) = hours_policy.cut_text(`"week"`)
  mistaken = each(
    hours_policy.replace("America/New_York", "Mars/Olympus"),
    hours_policy.replace(`"mon"`, `"monday"`),
    hours_policy.replace("2027-01-18", "2027-02-30"),
    hours_policy.replace("09:00-17:00", "17:00-09:00"),
    hours_policy.replace("09:00-17:00", "09:00-09:00"),
    hours_policy.replace(`"09:00-17:00"`, `"09:00-13:00", "12:00-17:00"`),
    before_week + `"week": {}}}`,
    hours_policy.replace("1440", "1216801"),
    before_hours + "}",
  )
  with_tool(() => {
    write_file("mistaken", mistaken)
    refused = run_command("mistaken history")
    expect refused.exit_code == 1 and refused.stdout == ""
    expect refused.stderr.starts_with("escalate: policy: ") and not refused.stderr.contains("JSON")
  })
}

test "damaged input is reported on or refused, and never panics" (
  is_policy: Bool,
  position: u16,
  new_byte: u8?,
) {
  var input = if is_policy { copy demo_policy } else { copy demo_history }
  index = Int(position) % input.size
  if new_byte is some(byte) { input[index] = byte } else { input.truncate(index) }
  policy_json = if is_policy { input[..] } else { demo_policy }
  history_lines = if is_policy { demo_history } else { input[..] }
  report = build_report(policy_json, history_lines, Moment.from_ms(time.max_millis)) catch e {
    expect e is :invalid_input(_)
    return
  }

  expect escalation.render_text(report).starts_with("As of 9999-12-31T23:59:00Z")
}

test "a damaged policy with hours is reported on or refused, and never panics" (
  position: u16,
  new_byte: u8,
) {
  var input = copy hours_policy.bytes
  input[Int(position) % input.size] = new_byte
  report = build_report(input, demo_history, Moment.from_ms(time.max_millis)) catch e {
    expect e is :invalid_input(_)
    return
  }

  expect escalation.render_text(report).starts_with("As of 9999-12-31T18:59:00-05:00")
}

// Merges.

test "closing a merged duplicate leaves the report as it was, and reopening it is refused"
    with scenarios {
  merged_at = "2027-01-04T09:10:00Z"
  merged = line("2027-01-04T09:00:00Z", "A", `"event":"open","priority":"normal","team":"support"`)
    + line("2027-01-04T09:05:00Z", "B", `"event":"open","priority":"urgent","team":"billing"`)
    + line(merged_at, "B", `"event":"merge","into":"A"`)
  command = "policy - --at 2027-01-04T09:20:00Z"
  with_tool(() => {
    closed = run_command(command, input: merged + line(merged_at, "B", `"event":"resolve"`))
    expect closed == run_command(command, input: merged) and closed.exit_code == 0
    expect closed.stdout.contains("A (normal): running, with support\n")
    expect closed.stdout.contains("Next deadline: first reply by 2027-01-04T09:35:00Z, in 15m\n")
    expect closed.stdout.contains("B (urgent): merged into A\n")
    closed_first = line("2027-01-04T10:10:00+01:00", "B", `"event":"resolve"`)
    expect run_command(command, input: closed_first + merged) == closed
    expect run_command(command, input: merged + line(merged_at, "B", `"event":"reopen"`))
      == failure(1, "history line 4: {escalation.Refusal.already_merged("B", "A").message()}")
  })
}

// Extensions.

test "a bad or overlong extension is refused with its line's number, and no report" with scenarios {
  opening = line("2027-01-04T09:00:00Z", "A", urgent_opening)
  command = "policy - --at 2027-01-04T09:20:00Z"
  (members, reason) = each(
    (`"event":"extend","minutes":0`, "minutes: must be 1 to 2147483647"),
    (`"event":"extend","minutes":-5`, "minutes: must be 1 to 2147483647"),
    (`"event":"extend","minutes":1.5`, "minutes: must be a whole number"),
    (`"event":"extend"`, "minutes: is needed"),
    (
      `"event":"extend","minutes":2147483408`,
      "ticket A can't be extended that far, since its fix's target can't be above 2147483647 minutes",
    ),
  )
  with_tool(() => {
    refused = line("2027-01-04T09:10:00Z", "A", members)
    expect run_command(command, input: opening + refused) == failure(1, "history line 2: {reason}")
    accepted = line("2027-01-04T09:10:00Z", "A", `"event":"extend","minutes":2147483407`)
    longest = run_command(command, input: opening + accepted)
    expect longest.exit_code == 0
      and longest.stdout.contains("- fix: 20m of 2147483647m, running\n")
  })
}

test "an extension of a broken fix changes nothing, but can still be too long" with scenarios {
  opening = line("2027-01-04T09:00:00Z", "A", urgent_opening)
  too_long = line("2027-01-04T13:30:00Z", "A", `"event":"extend","minutes":2147483408`)
  longest = line("2027-01-04T13:30:00Z", "A", `"event":"extend","minutes":2147483407`)
  command = "policy - --at 2027-01-04T14:00:00Z"
  reason = escalation.Refusal.extended_too_far("A", 2_147_483_647).message()
  with_tool(() => {
    expect run_command(command, input: opening + too_long) == failure(1, "history line 2: {reason}")
    accepted = run_command(command, input: opening + longest)
    expect accepted.exit_code == 0
    expect accepted.stdout.contains(
      "! fix: 300m of 240m, running; BROKEN at 2027-01-04T13:00:00Z with support\n"
    )
  })
}

test "a repeated extension is refused, and one with another time or length adds up" with scenarios {
  extended = line("2027-01-04T09:00:00Z", "A", urgent_opening)
    + line("2027-01-04T09:10:00Z", "A", extension_by_60)
    + line("2027-01-04T09:10:00Z", "A", `"event":"reply","from":"agent"`)
  command = "policy - --at 2027-01-04T10:00:00Z"
  with_tool(() => {
    repeat = line(each("2027-01-04T09:10:00Z", "2027-01-04T10:10:00+01:00"), "A", extension_by_60)
    refused = run_command(command, input: extended + repeat)
    expect refused.exit_code == 1 and refused.stdout == ""
    expect refused.stderr.starts_with("escalate: history line 4: ")
      and refused.stderr.contains("repeat")
    later = line("2027-01-04T09:10:01Z", "A", extension_by_60)
    expect run_command(command, input: extended + later).stdout.contains("- fix: 60m of 360m,")
    shorter = line("2027-01-04T09:10:00Z", "A", `"event":"extend","minutes":30`)
    expect run_command(command, input: extended + shorter).stdout.contains("- fix: 60m of 330m,")
  })
}

test "an extension is a repeat in the same microsecond, and not in the next" with scenarios {
  extended = line("2027-01-04T09:00:00Z", "A", urgent_opening)
    + line("2027-01-04T09:10:00Z", "A", extension_by_60)
  same = line("2027-01-04T09:10:00.0000009Z", "A", extension_by_60)
  next = line("2027-01-04T09:10:00.000001Z", "A", extension_by_60)
  command = "policy - --at 2027-01-04T09:20:00Z"
  reason = escalation.Refusal.repeated_extension("A", none).message()
  with_tool(() => {
    expect run_command(command, input: extended + same) == failure(1, "history line 3: {reason}")
    expect run_command(command, input: extended + next).stdout
      .contains("- fix: 20m of 360m, running\n")
  })
}
