import time
import tzdata
import ./minutes

fn line(members: Str) -> Text {
  `{"at":"2027-01-04T09:00:00Z","ticket":"T-1",` + members + "}"
}

// Says why an event with these members is refused, as the second line of a history.
fn refusal(members: Str) -> Text {
  _ = parse("\n" + line(members)) catch e { return "{e.number}: {e.reason}" }
  "accepted"
}

test "events keep their line numbers, whatever the line endings" {
  history = parse(line(`"event":"pause"`) + "\r\n\r\n" + line(`"event":"merge","into":"T-2"`))
  expect history.events.map(event => event.action.value) == [:pause, :merge(Merge { into: "T-2" })]
  expect history.line_numbers == [1, 3]
}

expect parse(concat([byte_order_mark, "\r\n"])).events.is_empty()

test "a reply has to say plainly who it's from" {
  expect refusal(`"event":"reply"`) == "2: from: is needed"
  expect refusal(`"event":"reply","from":"bot"`) == "2: from: must be agent, customer or automation"
  expect refusal(`"event":"reply","from":"agent","automatic":true`)
    == "2: automatic: the name at column 76 isn't allowed here"
}

test "an extension has to give a whole number of minutes, from 1 to 2,147,483,647" {
  expect refusal(`"event":"extend","minutes":` + each("1", "2147483647")) == "accepted"
  expect refusal(`"event":"extend"`) == "2: minutes: is needed"
  expect refusal(`"event":"extend","minutes":` + each("0", "-5", "2147483648"))
    == "2: minutes: must be 1 to 2147483647"
  expect refusal(`"event":"extend","minutes":1.5`) == "2: minutes: must be a whole number"
}

test "a time without an offset is refused" {
  expect parse(line(`"event":"pause"`).replace("Z", "")) fails BadLine { number: 1, .. }
}

test "a time before the year 1 is refused in the same words, however its field is spelled" {
  early = line(`"event":"pause"`).replace("2027", each("0000", "-000001"))
  expect parse(early.replace(`"at"`, each(`"at"`, `"\u0061t"`))) fails BadLine {
    number: 1,
    reason: "at: can't be before 0001-01-01T00:00:00Z",
  }
}

test "any action reads back as it was written" (action: Action) {
  event = Event { at: Moment.epoch(), ticket: "T-1", action: format.Flat(action) }
  expect parse(json.encode(event)).events == [event]
}

type NearHours = Int where -10_000 <= it <= 10_000

test "a time is read just if it's from the year 1 on, and is then printed in a year that exists" (
  anywhere: Moment,
  near: NearHours,
) {
  year_one = time.parse("0001-01-01T00:00:00Z") else panic("not a time")
  at = each(anywhere, year_one + 1h * near, year_one + 1us * near)
  history = parse(json.encode(Event {
    at,
    ticket: "T-1",
    action: format.Flat(Action.pause),
  })) catch _ {
    expect at < year_one
    return
  }

  expect at >= year_one
  minute = minutes.containing(history.events[0].at)
  furthest_behind = tzdata.load("Asia/Manila") else panic("not a zone")  // Until 1844.
  expect not minutes.timestamp(minute).starts_with("-")
  expect not minutes.local_timestamp(minute, furthest_behind).starts_with("-")
}
