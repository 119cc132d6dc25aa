// A week's working minutes, repeated forever. Times here are minutes since the start of some
// Monday, on a clock that never changes. The working minutes are numbered from 0 at that Monday.
part proofs/rotas

import ./minutes { minutes_per_day }

const week_length = 7 * minutes_per_day

pub type Rota { working: List<Int> }
  where working.size > 0,
    every minute in working { 0 <= minute < week_length },
    every i in 1..working.size { working[i - 1] < working[i] }

pub Rota is Equal

pub fn Rota.new(take working: List<Int>) -> Rota { Rota { working } }

pub fn Rota.working_minutes_per_week(self) -> Int { @working.size }

pub spec fn Rota.works(self, minute: Int) -> Bool {
  opaque

  @working.has(minute.floor_mod(week_length))
}

// Counts the working minutes before `minute`.
pub spec fn Rota.tally(self, minute: Int) -> Int {
  opaque

  of_week = minute.floor_mod(week_length)
  minute.floor_div(week_length) * @working.size + @working.count(each => each < of_week)
}

// Returns the working minute that has `number` others before it.
pub spec fn Rota.numbered(self, number: Int) -> Int {
  opaque

  number.floor_div(@working.size) * week_length + @working[number.floor_mod(@working.size)]
}

pub fn Rota.count_before(self, minute: Int) -> Int {
  claim result == @tally(minute)

  of_week = minute.floor_mod(week_length)
  this_week = @working.partition_point(each => each < of_week)
  proof counts_up_to(@working, of_week, this_week)
  minute.floor_div(week_length) * @working.size + this_week
}

pub fn Rota.find(self, number: Int) -> Int {
  claim result == @numbered(number)

  number.floor_div(@working.size) * week_length + @working[number.floor_mod(@working.size)]
}

test "working minutes are counted and found across weeks, in both directions" {
  rota = Rota.new([0, 540, 10_079])
  expect [-1, 0, 1, 540, 541, 10_079, 10_080, 10_081].map(minute => rota.count_before(minute))
    == [-1, 0, 1, 1, 2, 2, 3, 4]
  expect [-3, -1, 0, 1, 2, 3, 7].map(number => rota.find(number))
    == [-10_080, -1, 0, 540, 10_079, 10_080, 20_700]
}
