import tzdata
import ./samples { minute_at }

expect timestamp(minute_at("2027-01-04T10:30:59+01:00")) == "2027-01-04T09:30:00Z"
expect minute_at("1969-12-31T23:59:59Z") == -1
expect timestamp(minute_at("9999-12-31T23:59:00Z") + 1) == "10000-01-01T00:00:00Z"

test "a timestamp reads back as the same minute" (day: time.DayNumber, of_day: u16) {
  minute = day * minutes_per_day + Int(of_day) % minutes_per_day
  expect minute_at(timestamp(minute)) == minute
}

test "an exact timestamp keeps the seconds and their fraction, in any year" {
  last_minute = Moment.from_seconds(minute_at("9999-12-31T23:59:00Z") * 60)
  expect exact_timestamp(last_minute + 50s) == "9999-12-31T23:59:50Z"
  expect exact_timestamp(last_minute + 67_050ms) == "10000-01-01T00:00:07.05Z"
  expect exact_timestamp(Moment.epoch() - 1us) == "1969-12-31T23:59:59.999999Z"
}

fn shown_in(name: Str, text: Str) -> Text {
  local_timestamp(minute_at(text), tzdata.load(name) else panic("not a zone"))
}

test "a local timestamp has the offset that its zone had then" {
  expect shown_in("America/New_York", "2027-11-07T05:59:00Z") == "2027-11-07T01:59:00-04:00"
  expect shown_in("America/New_York", "2027-11-07T06:00:00Z") == "2027-11-07T01:00:00-05:00"
  expect shown_in("America/St_Johns", "2027-01-01T00:00:00Z") == "2026-12-31T20:30:00-03:30"
  expect shown_in("Asia/Kathmandu", "2027-01-01T00:00:00Z") == "2027-01-01T05:45:00+05:45"
  expect shown_in("Europe/London", "2027-01-01T00:00:00Z") == "2027-01-01T00:00:00+00:00"
  expect shown_in("Africa/Monrovia", "1970-01-01T12:00:00Z") == "1970-01-01T11:15:00-00:45"
  expect shown_in("Asia/Tokyo", "9999-12-31T23:59:00Z") == "10000-01-01T08:59:00+09:00"
}
