// The events of a desk's tickets, and how they're written: one JSON object on each line.
import format
import json { Json }
import ./policy { Name, Target }
import ./tickets { Author }

pub data Event { at: Moment, ticket: Name, action: format.Flat<Action> }

pub type Action =
  | open(Opening)
  | reply(Reply)
  | transfer(Transfer)
  | assign(Assignment)
  | merge(Merge)
  | extend(Extension)
  | pause
  | resume
  | resolve
  | reopen

pub data Opening { priority: Name, team: Name }
pub data Reply { from: Author }  // This has no default, so nothing passes for an agent by omission.
pub data Transfer { team: Name }
pub data Assignment { person: Name }
pub data Merge { into: Name }
pub data Extension { minutes: Target }

pub Event is Json
pub Action is Json { tag = :member("event") }

pub data History { events: List<Event>, line_numbers: List<Int> }
  where events.size == line_numbers.size

pub data BadLine { number: Int, reason: Text }

const byte_order_mark: [u8; 3] = [0xEF, 0xBB, 0xBF]

pub const earliest_time = Moment.from_seconds(-62_135_596_800)

// A time that a user may write. An earlier one could be printed in a year before 0, which RFC 3339
// doesn't have.
pub type InputTime = Moment where it >= earliest_time, "can't be before 0001-01-01T00:00:00Z"

// Reads a history, skipping its blank lines.
pub fn parse(source: [u8]) -> History {
  // No time is before the year 1, so none is before the year 0 in any zone that it's printed in.
  claim if succeeds {
    every event in result.events { event.at.micros() >= -62_135_596_800_000_000 }
  }

  var events = List<Event>(), line_numbers = List<Int>(), number = 0
  for line in (source.strip_prefix(byte_order_mark) else source).split('\n') {
    number += 1
    if line.trim().is_empty() { continue }

    // Unknown fields are refused, or a reply marked `"automatic": true` could count as an answer.
    event = json.decode_strict<Event>(line) catch e { fail BadLine { number, reason: describe(e) } }
    if InputTime.of(event.at) is none {
      fail BadLine { number, reason: "at: {too_early_reason()}" }
    }

    events.push(event)
    line_numbers.push(number)
  }

  History { events, line_numbers }
}

// Returns InputTime's message. Only a reader can give that, so this has one read too early a time.
// An Event doesn't hold an InputTime itself, since a caller may build any time.
fn too_early_reason() -> Text {
  _ = json.decode<InputTime>(json.encode(earliest_time - 1s)) catch e { return describe(e) }
  panic("a time before the earliest is refused")
}

// The JSON reader is given one line at a time, so its own line number would mislead.
fn describe(error: json.Error) -> Text {
  reason = "{error.reason}"
  field = if error.path.is_empty() { "" } else { "{error.path}: " }
  "{field}{reason.trim_prefix("line 1: ")}"
}
