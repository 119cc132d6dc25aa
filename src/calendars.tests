// Checks calendars one minute at a time. A minute is a working one if the local clock then shows a
// time in one of that weekday's spans, on a date that isn't a holiday.
import time
import zone { Zone }
import ./hours { Day, Week }
import ./samples { minute_at }

fn is_working(written: Hours, local: Zone, minute: Minute) -> Bool {
  wall = local.to_local(Moment.from_seconds(minute * 60))
  week = written.week
  days = [week.mon, week.tue, week.wed, week.thu, week.fri, week.sat, week.sun]
  shown = "{wall.time.hour.zero_pad(2)}:{wall.time.minute.zero_pad(2)}"
  not written.holidays.has(wall.date)
    and days[wall.date.weekday() - 1].any(span => span[..5] <= shown[..] < span[6..])
}

// Each is a day on which a zone did something awkward.
table Scene     | time_zone: Str        | date: Str {
  no_changes    | "UTC"                 | "1970-01-01"
  skips_an_hour | "America/New_York"    | "2027-03-14"
  repeats_one   | "America/New_York"    | "2027-11-07"
  far_ahead     | "America/New_York"    | "9999-11-07"
  half_an_hour  | "Australia/Lord_Howe" | "2027-04-04"
  no_midnight   | "America/Havana"      | "2027-03-14"
  back_to_eve   | "America/St_Johns"    | "2010-11-07"
  skips_a_day   | "Pacific/Apia"        | "2011-12-30"
  repeats_a_day | "America/Sitka"       | "1867-10-19"
  has_seconds   | "Africa/Monrovia"     | "1972-01-07"
}

type Shift = closed | all_day | office | small_hours | around_midnight

fn spans_of(shift: Shift) -> Day {
  match shift {
    :closed => []
    :all_day => ["00:00-12:00", "12:00-24:00"]
    :office => ["09:00-12:00", "13:00-17:00"]
    :small_hours => ["00:30-01:45", "02:15-03:00"]
    :around_midnight => ["00:00-00:01", "23:30-24:00"]
  }
}

type Nearby = Int where -2 <= it <= 2

// Wednesday has a span of its own, so that the week is never empty.
fn hours_of(scene: Scene, shifts: [Shift; 6], days_off: [Nearby]) -> Hours {
  date = time.Date.parse(scene.date) else panic("not a date")
  Hours {
    time_zone: scene.time_zone,
    week: Week {
      mon: spans_of(shifts[0]),
      tue: spans_of(shifts[1]),
      wed: ["10:00-10:01"],
      thu: spans_of(shifts[2]),
      fri: spans_of(shifts[3]),
      sat: spans_of(shifts[4]),
      sun: spans_of(shifts[5]),
    },
    holidays: days_off.filter_map(days => date.plus_days(days)),
  }
}

fn check_minutes(written: Hours, from: Minute, to: Minute) {
  calendar: Calendar? = Calendar.new(written)
  local = tzdata.load(written.time_zone) else panic("not a zone")
  var worked = 0
  for minute in from..to {
    expect count_minutes(calendar, true, from, minute) == worked
    if is_working(written, local, minute) {
      expect find_beyond(calendar, true, from, worked) == minute
      expect find_beyond(calendar, true, minute + 1, -1) == minute
      worked += 1
    }
  }
}

test "working minutes follow the local clock, the week and the holidays" (
  scene: Scene,
  shifts: [Shift; 6],
  days_off: List<Nearby>,
) {
  set_time_limit(120s)
  midnight = minute_at("{scene.date}T00:00:00Z")
  written = hours_of(scene, shifts, days_off.first_items(3))
  check_minutes(written, midnight - 2 * minutes_per_day, midnight + 3 * minutes_per_day)
}

test "a holiday is a local date, whatever the clocks do on it" {
  scene = each(Scene.all)
  midnight = minute_at("{scene.date}T00:00:00Z")
  written = hours_of(scene, [:all_day; 6], [each(-1, 0, 1)])
  check_minutes(written, midnight - 2 * minutes_per_day, midnight + 3 * minutes_per_day)
}

test "the count stays exact over years" {
  written = hours_of(:repeats_one, [:small_hours; 6], [0, 2])
  check_minutes(written, minute_at("2026-01-01T00:00:00Z"), minute_at("2029-01-01T00:00:00Z"))
}

test "the first and the last date can be holidays" {
  holidays = ["9999-12-31", "0000-01-01"].filter_map(date => time.Date.parse(date))
  written = Hours { ..hours_of(:no_changes, [:all_day; 6], []), holidays }
  calendar: Calendar? = Calendar.new(written)
  start = minute_at(each("0000-01-01T00:00:00Z", "9999-12-31T00:00:00Z"))
  expect find_beyond(calendar, true, start, 0) == start + minutes_per_day
}

test "other clocks count every minute" {
  calendar: Calendar? = Calendar.new(hours_of(:no_changes, [:closed; 6], [0]))
  expect count_minutes(calendar, false, -5, 95) == 100
  expect find_beyond(calendar, false, -5, 100) == 95
}

test "every zone has a calendar" {
  set_time_limit(120s)
  start = minute_at("2027-01-15T00:00:00Z")
  for time_zone in tzdata.names() {
    written = Hours { ..hours_of(:repeats_one, [:all_day; 6], [0]), time_zone }
    check_minutes(written, start, start + 60)
  }
}
