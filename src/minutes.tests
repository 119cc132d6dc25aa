fn minute_of(text: Str) -> Minute { containing(time.parse(text) else panic("not a time")) }

expect timestamp(minute_of("2027-01-04T10:30:59+01:00")) == "2027-01-04T09:30:00Z"
expect minute_of("1969-12-31T23:59:59Z") == -1
expect timestamp(minute_of("9999-12-31T23:59:00Z") + 1) == "10000-01-01T00:00:00Z"

test "a timestamp reads back as the same minute" (day: time.DayNumber, of_day: u16) {
  minute = day * minutes_per_day + Int(of_day) % minutes_per_day
  expect minute_of(timestamp(minute)) == minute
}
