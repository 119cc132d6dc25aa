// Numbers the minutes that a clock counts, which is how the claims in calendars.stet are proved.
part of calendars

// Counts the minutes before `minute` that a clock counts, from some fixed one.
spec fn tally(calendar: Calendar?, working_hours: Bool, minute: Int) -> Int {
  opaque

  if working_hours and calendar is some(it) { it.tally(minute) } else { minute }
}

// Returns the counted minute whose tally is `number`.
spec fn numbered(calendar: Calendar?, working_hours: Bool, number: Int) -> Int {
  opaque

  if working_hours and calendar is some(it) { it.numbered(number) } else { number }
}

spec fn Calendar.tally(self, minute: Int) -> Int {
  opaque

  @stretches[index_at(@stretches, minute)].tally(@rota, minute)
}

spec fn Calendar.numbered(self, number: Int) -> Int {
  opaque

  stretch = @stretches[index_of(@stretches, number)]
  first = @rota.tally(stretch.start + stretch.shift)
  @rota.numbered(first + number - stretch.worked) - stretch.shift
}

spec fn Stretch.tally(self, rota: Rota, minute: Int) -> Int {
  @worked + if @is_holiday { 0 } else { rota.tally(minute + @shift) - rota.tally(@start + @shift) }
}

spec fn index_at(stretches: [Stretch], minute: Int) -> Int {
  stretches.find_last_where(stretch => stretch.start <= minute) else 0
}

spec fn index_of(stretches: [Stretch], number: Int) -> Int {
  stretches.find_last_where(stretch => stretch.worked <= number) else 0
}

// Says whether the stretches are in order, and each takes up the count where the last left it.
spec fn adds_up(stretches: [Stretch], rota: Rota) -> Bool {
  opaque

  (every i in 1..stretches.size {
    stretches[i].worked == stretches[i - 1].tally(rota, stretches[i].start)
  })
    and every j in 0..stretches.size {
      every i in 0..j {
        stretches[i].start < stretches[j].start and stretches[i].worked <= stretches[j].worked
      }
    }
}

proof fn stretch_never_falls(stretch: Stretch, rota: Rota, from: Int, to: Int) {
  claim if from <= to { stretch.tally(rota, from) <= stretch.tally(rota, to) }
}

proof fn tallies_open_minutes(calendar: Calendar, minute: Int) {
  claim calendar.tally(minute + 1)
    == calendar.tally(minute) + if calendar.is_open(minute) { 1 } else { 0 }

  index = index_at(calendar.stretches, minute)
  rotas.counts_working_minutes(calendar.rota, minute + calendar.stretches[index].shift)
}

proof fn numbers_open_minutes(calendar: Calendar, number: Int) {
  spec minute = calendar.numbered(number)

  claim calendar.tally(minute) == number and calendar.is_open(minute)

  rota = calendar.rota
  index = index_of(calendar.stretches, number)
  stretch = calendar.stretches[index]
  prove not stretch.is_holiday
  rotas.finds_working_minutes(
    rota,
    rota.tally(stretch.start + stretch.shift) + number - stretch.worked,
  )
  if index + 1 < calendar.stretches.size {
    stretch_never_falls(stretch, rota, calendar.stretches[index + 1].start, minute)
  }

  prove index_at(calendar.stretches, minute) == index
}

proof fn tallies_each_minute(calendar: Calendar?, working_hours: Bool, minute: Int) {
  claim counted(calendar, working_hours, minute, minute + 1)
    == if counts(calendar, working_hours, minute) { 1 } else { 0 }

  if calendar is some(it) { tallies_open_minutes(it, minute) }
}

proof fn numbers_each_minute(calendar: Calendar?, working_hours: Bool, number: Int) {
  spec minute = numbered(calendar, working_hours, number)

  claim tally(calendar, working_hours, minute) == number and counts(calendar, working_hours, minute)

  if calendar is some(it) { numbers_open_minutes(it, number) }
}

// The other modules' proofs need only the rest, which they get without asking.
pub proof fn counts_at_most_all(calendar: Calendar?, working_hours: Bool, from: Int, to: Int) {
  about tally(calendar, working_hours, from), tally(calendar, working_hours, to)

  decreases max(to - from, 0)

  claim if from <= to { 0 <= counted(calendar, working_hours, from, to) <= to - from }

  if from < to {
    counts_at_most_all(calendar, working_hours, from, to - 1)
    tallies_each_minute(calendar, working_hours, to - 1)
  }
}

pub proof fn numbers_undo_tallies(calendar: Calendar?, working_hours: Bool, number: Int) {
  about numbered(calendar, working_hours, number)

  claim tally(calendar, working_hours, numbered(calendar, working_hours, number)) == number

  numbers_each_minute(calendar, working_hours, number)
}

pub proof fn passes_once_counted(calendar: Calendar?, working_hours: Bool, number: Int, now: Int) {
  about numbered(calendar, working_hours, number), tally(calendar, working_hours, now)

  claim (numbered(calendar, working_hours, number) < now)
    == (number < tally(calendar, working_hours, now))

  numbers_each_minute(calendar, working_hours, number)
  tallies_each_minute(calendar, working_hours, numbered(calendar, working_hours, number))
}
