// Counts the minutes in which the desk is open, and finds when a number of them will have gone by.
// Either takes a binary search, however long the time is.
part proofs/calendars

import tzdata
import ./hours { Hours }
import ./minutes { Minute, minutes_per_day }
import ./rotas { Rota }

// A stretch of time in which the local clock doesn't change, and no holiday starts or ends.
data Stretch {
  start: Minute,
  shift: Int,  // Turns a Minute into a time on the rota.
  is_holiday: Bool,
  worked: Int,  // The working minutes before its start, since the first stretch's.
}

pub type Calendar {
  pub readonly hours: Hours,
  rota: Rota,
  stretches: List<Stretch>,  // The first reaches back forever, and the last goes on forever.
}
  where not stretches.is_empty(),
    not stretches[0].is_holiday and not stretches[stretches.size - 1].is_holiday
  claim adds_up(@stretches, @rota)

pub Calendar is Equal

pub Calendar is StandIn {
  fn stand_in(self) -> Hours { @hours }
  fn from_stand_in(take written: Hours) -> Calendar? { Calendar.new(written) }
}

// 1970 began on a Thursday.
const since_monday = 3 * minutes_per_day

// This is before the year 0, and so before any holiday or change of the clocks.
const first_minute = -2000 * 366 * minutes_per_day

pub fn Calendar.new(take hours: Hours) -> Calendar {
  local = tzdata.load(hours.time_zone) else panic("a ZoneName is known")
  rota = Rota.new(hours.week.working_minutes())
  holidays = hours.holidays.map(date => Int(date.day_number())).sorted()
  var stretches = List<Stretch>(), start: Minute = first_minute

  // Each stretch lasts until the clocks change, or a holiday starts or ends.
  loop {
    offset = minutes.offset_at(local, start)
    today = (start + offset).floor_div(minutes_per_day)
    next_holiday = holidays.get(holidays.partition_point(day => day < today))
    is_holiday = next_holiday == today
    add_stretch(edit stretches, rota, start, offset + since_monday, is_holiday)

    next_day = if is_holiday { today + 1 } else { next_holiday }
    midnight = next_day.map(day => day * minutes_per_day - offset)
    start = earliest(midnight, minutes.next_change(local, start)) else break
  }

  Calendar { hours, rota, stretches }
}

// Returns how many working minutes a week has, apart from holidays and changes of the clocks.
pub fn Calendar.minutes_per_week(self) -> Int { @rota.working_minutes_per_week() }

fn earliest(a: Int?, b: Int?) -> Int? { min(a else return b, b else return a) }

fn add_stretch(
  edit stretches: List<Stretch>,
  rota: Rota,
  start: Minute,
  shift: Int,
  is_holiday: Bool,
) {
  require if stretches.last() is some(last) { last.start < start }
  proved require adds_up(stretches, rota)

  claim adds_up(stretches, rota)

  worked = stretches.last()?.count_before(rota, start) else 0
  proof if stretches.last() is some(last) { stretch_never_falls(last, rota, last.start, start) }
  stretches.push(Stretch { start, shift, is_holiday, worked })
}

// Says whether a clock counts a minute. A desk that gives no hours never closes.
pub spec fn counts(calendar: Calendar?, working_hours: Bool, minute: Int) -> Bool {
  if working_hours and calendar is some(it) { it.is_open(minute) } else { true }
}

spec fn Calendar.is_open(self, minute: Int) -> Bool {
  stretch = @stretches[index_at(@stretches, minute)]
  not stretch.is_holiday and @rota.works(minute + stretch.shift)
}

// Returns how many of the minutes from `from` up to `to` a clock counts.
pub spec fn counted(calendar: Calendar?, working_hours: Bool, from: Int, to: Int) -> Int {
  tally(calendar, working_hours, to) - tally(calendar, working_hours, from)
}

// Returns the first minute that a clock counts once it has counted `left` of them since `from`.
pub spec fn beyond(calendar: Calendar?, working_hours: Bool, from: Int, left: Int) -> Int {
  numbered(calendar, working_hours, tally(calendar, working_hours, from) + left)
}

// These two say that `counted` and `beyond` mean what their comments do.
pub proof fn counts_minute_by_minute(calendar: Calendar?, working_hours: Bool, from: Int, to: Int) {
  require from <= to
  decreases to - from

  claim counted(calendar, working_hours, from, to)
    == range_list(from, to).count(minute => counts(calendar, working_hours, minute))

  if from < to {
    counts_minute_by_minute(calendar, working_hours, from, to - 1)
    tallies_each_minute(calendar, working_hours, to - 1)
  }
}

pub proof fn is_first_beyond(calendar: Calendar?, working_hours: Bool, from: Int, left: Size) {
  spec due = beyond(calendar, working_hours, from, left)

  claim from <= due and counted(calendar, working_hours, from, due) == left
  claim counts(calendar, working_hours, due)

  numbers_each_minute(calendar, working_hours, tally(calendar, working_hours, from) + left)
}

pub fn count_minutes(calendar: Calendar?, working_hours: Bool, from: Minute, to: Minute) -> Int {
  claim result == counted(calendar, working_hours, from, to)

  if working_hours and calendar is some(it) {
    it.count_before(to) - it.count_before(from)
  } else {
    to - from
  }
}

// A negative `left` counts back, so -1 gives the last minute before `from` that the clock counts.
pub fn find_beyond(calendar: Calendar?, working_hours: Bool, from: Minute, left: Int) -> Int {
  claim result == beyond(calendar, working_hours, from, left)

  if working_hours and calendar is some(it) {
    it.find(it.count_before(from) + left)
  } else {
    from + left
  }
}

fn Calendar.count_before(self, minute: Minute) -> Int {
  claim result == @tally(minute)

  index = max(@stretches.partition_point(stretch => stretch.start <= minute) - 1, 0)
  @stretches[index].count_before(@rota, minute)
}

fn Calendar.find(self, number: Int) -> Int {
  claim result == @numbered(number)

  index = max(@stretches.partition_point(stretch => stretch.worked <= number) - 1, 0)
  stretch = @stretches[index]
  first = @rota.count_before(stretch.start + stretch.shift)
  @rota.find(first + number - stretch.worked) - stretch.shift
}

fn Stretch.count_before(self, rota: Rota, minute: Minute) -> Int {
  claim result == @tally(rota, minute)

  if @is_holiday { return @worked }
  @worked + rota.count_before(minute + @shift) - rota.count_before(@start + @shift)
}
