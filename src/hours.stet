// When the desk is open, as its lead writes it in the policy.
import json { Json }
import time
import tzdata
import ./minutes { minutes_per_day }

pub type ZoneName = Text where tzdata.load(it) is not none, "must be a known IANA time zone"

// The minutes of a day from `start` up to `end`, which isn't included.
data Span { start: Int, end: Int }

// Reads a span such as 09:00-17:00. It may still be empty or backward.
fn read_span(text: Str) -> Span? {
  (start, end) = text.cut('-')
  Span { start: try read_time(start), end: try read_time(try end) }
}

fn read_time(text: Str) -> Int? {
  if text == "24:00" { return minutes_per_day }
  if text.size != "HH:MM".size { return none }
  of_day = try time.TimeOfDay.parse(text)
  of_day.hour * 60 + of_day.minute
}

fn is_forward(text: Str) -> Bool { read_span(text) is some(span) and span.start < span.end }

fn follows(first: Str, second: Str) -> Bool {
  read_span(first) is some(a) and read_span(second) is some(b) and a.end <= b.start
}

pub type SpanText = Text
  where read_span(it) is not none, "must be two times of day, as in 09:00-17:00",
    is_forward(it), "must end after it starts"

pub type Day = List<SpanText>
  where every i in 1..it.size { follows(it[i - 1], it[i]) },
    "must have its spans in order, with no overlap"

// A day that's left out is closed.
pub data Week {
  mon: Day = [],
  tue: Day = [],
  wed: Day = [],
  thu: Day = [],
  fri: Day = [],
  sat: Day = [],
  sun: Day = [],
}
  where mon.size + tue.size + wed.size + thu.size + fri.size + sat.size + sun.size > 0,
    "must have a working minute"

// Lists the working minutes in order, counting from the start of Monday.
pub fn Week.working_minutes(self) -> List<Int> {
  var working = List<Int>()
  for index, day in [@mon, @tue, @wed, @thu, @fri, @sat, @sun] {
    for text in day {
      span = read_span(text) else panic("a day's spans are well formed")
      for minute in span.start..span.end { working.push(index * minutes_per_day + minute) }
    }
  }

  working
}

pub data Hours { time_zone: ZoneName, week: Week, holidays: List<time.Date> = [] }

pub Hours is Json
