fn half_hour_clock() -> PromiseClock { PromiseClock.new("T-1", 0, 30, false) }

test "a promise is whole at its deadline, and broken a minute later" {
  var clock = half_hour_clock()
  clock.run(0, 30, "support", none)
  expect clock.breach() is none and clock.deadline(30, none) == 30
  clock.run(30, 31, "support", none)
  expect clock.breach() == Breach { due: 30, team: "support" }
}

test "minutes that a clock doesn't run put off its deadline, unless that was missed" {
  var clock = half_hour_clock()
  clock.run(0, 10, "support", none)
  expect clock.deadline(100, none) == 120
  clock.run(100, 125, "support", none)
  expect clock.deadline(500, none) == 120 and clock.used == 35
}

test "the team that used the last minute is blamed" {
  handed_over_at = each(29, 30, 31)
  var clock = half_hour_clock()
  clock.run(0, handed_over_at, "support", none)
  clock.run(handed_over_at, 60, "billing", none)
  team = if handed_over_at == 29 { "billing" } else { "support" }
  expect clock.breach() == Breach { due: 30, team }
}

test "each rung is climbed once, at the first whole minute that reaches it" {
  ladder: List<Percent> = [75, 100, 200]
  var clock = half_hour_clock()
  clock.run(0, 22, "support", none)
  expect clock.climb(ladder, 22, none).is_empty()
  clock.run(100, 110, "support", none)
  expect clock.climb(ladder, 110, none) == [Climb { rung: 1, at: 101 }, Climb { rung: 2, at: 108 }]
  expect clock.climb(ladder, 110, none).is_empty() and clock.rung == 2
}

test "an extension in the deadline's own minute is in time, and the blame goes by the new target" {
  var clock = half_hour_clock()
  clock.run(0, 30, "support", none)
  clock.extend(1)
  expect clock.used == 30 and clock.deadline(30, none) == 31
  clock.run(30, 60, "billing", none)
  expect clock.breach() == Breach { due: 31, team: "billing" }
}

test "an extension doesn't mend or redate a broken promise" {
  var clock = half_hour_clock()
  clock.run(0, each(31, 40), "support", none)
  before = copy clock
  clock.extend(each(1, 5, 10, 1000))
  expect clock == before and clock.breach() == Breach { due: 30, team: "support" }
}

test "an extended clock keeps its rungs, and climbs the others by its new target" {
  ladder: List<Percent> = [75, 100]
  var clock = half_hour_clock()
  clock.run(0, 25, "support", none)
  expect clock.climb(ladder, 25, none) == [Climb { rung: 1, at: 23 }]
  clock.extend(70)
  expect clock.climb(ladder, 25, none).is_empty() and clock.rung == 1
  clock.run(25, 200, "support", none)
  expect clock.climb(ladder, 200, none) == [Climb { rung: 2, at: 100 }]
}
