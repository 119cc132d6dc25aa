// Time in whole minutes, which is the unit of every clock and every charge.
import time
import zone { Zone }

// Minutes since the start of 1970, in UTC. The range holds any Moment, with any target added to it.
pub type Minute = Int where -(1 << 40) <= it <= 1 << 40

pub const minutes_per_day = 24 * 60
const days_per_400_years = 146_097

// Returns the minute that a moment falls in. Rounding the moments, and not the spans between them,
// is what lets the spans add up exactly.
pub fn containing(moment: Moment) -> Minute {
  claim result * 60_000_000 <= moment.micros() < (result + 1) * 60_000_000

  moment.micros().floor_div(60_000_000)
}

// The last minute of the year 9999, after which a zone's changes aren't listed.
const last_listed = time.max_millis / 60_000

// Returns how many minutes a zone's clocks are ahead of UTC at the start of a minute. Some old
// offsets have seconds, and rounding those down gives the minute that the clocks showed.
pub fn offset_at(local: Zone, minute: Minute) -> Int {
  local.offset_at(Moment.from_seconds(min(minute, last_listed) * 60)).seconds.floor_div(60)
}

// Returns the first minute after `minute` that may start with another offset.
pub fn next_change(local: Zone, minute: Minute) -> Minute? {
  (try local.next_change(Moment.from_seconds(minute * 60))).micros().ceil_div(60_000_000)
}

// Formats a minute as RFC 3339 does, such as 2027-01-04T09:30:00Z.
pub fn timestamp(minute: Minute) -> Text { "{date_and_time(minute)}:00Z" }

// Formats a moment without rounding it, such as 2027-01-04T09:30:07.25Z.
pub fn exact_timestamp(moment: Moment) -> Text {
  micros = moment.micros().floor_mod(60_000_000)
  fraction = ".{(micros % 1_000_000).zero_pad(6)}"
  seconds = "{(micros / 1_000_000).zero_pad(2)}{fraction.trim_chars("0").trim_suffix(".")}"
  "{date_and_time(containing(moment))}:{seconds}Z"
}

// Formats a minute in a zone, such as 2027-01-11T09:10:00-05:00.
pub fn local_timestamp(minute: Minute, local: Zone) -> Text {
  offset = offset_at(local, minute)
  sign = if offset < 0 { "-" } else { "+" }
  ahead = offset.abs()
  "{date_and_time(minute + offset)}:00{sign}{(ahead / 60).zero_pad(2)}:{(ahead % 60).zero_pad(2)}"
}

// Formats a minute up to its seconds, such as 2027-01-04T09:30.
fn date_and_time(minute: Minute) -> Text {
  // A deadline can fall after the year 9999, where time.Date ends. The calendar repeats every 400
  // years, so the date is looked up in the cycle that starts in 1970.
  day = minute.floor_div(minutes_per_day)
  date = time.Date.from_day_number(day.floor_mod(days_per_400_years))
  year = date.year + 400 * day.floor_div(days_per_400_years)
  of_day = minute.floor_mod(minutes_per_day)
  calendar = "{year.zero_pad(4)}-{date.month.zero_pad(2)}-{date.day.zero_pad(2)}"
  "{calendar}T{(of_day / 60).zero_pad(2)}:{(of_day % 60).zero_pad(2)}"
}
