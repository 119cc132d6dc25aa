// Accounts for each minute of a ticket's life.
import ./minutes { Minute }

pub type Ledger {
  pub readonly opened_at: Minute,
  pub readonly until: Minute,                    // Every minute before this one is accounted for.
  pub readonly charged: Map<Text, Int> = Map(),  // By team, in the order of their first charges.
  pub readonly paused: Int = 0,
  pub readonly out_of_hours: Int = 0,  // The paused minutes in which the ticket was running.
}
  claim @charged.values().sum() + @paused == @until - @opened_at
  claim 0 <= @out_of_hours <= @paused and every _, spent in @charged { spent > 0 }

pub fn Ledger.new(opened_at: Minute) -> Ledger { Ledger { opened_at, until: opened_at } }

pub fn Ledger.age(self) -> Int { @until - @opened_at }

pub spec fn Ledger.charged_to(self, team: Text) -> Int { @charged.get(team) else 0 }

// Charges a team with `spent` of the minutes from the last entry until `to`. The rest were out of
// hours.
pub fn Ledger.charge(edit self, team: Text, spent: Int, to: Minute) {
  require 0 <= spent <= to - @until

  spec rest = to - old @until - spent

  claim @until == to and @opened_at == old @opened_at
  claim @paused == old @paused + rest and @out_of_hours == old @out_of_hours + rest
  claim @charged_to(team) == (old self).charged_to(team) + spent
  claim every other: Text {
    other == team or @charged_to(other) == (old self).charged_to(other)
  }

  if spent > 0 { @charged[team] = (@charged.get(team) else 0) + spent }
  closed = to - @until - spent
  @paused += closed
  @out_of_hours += closed
  @until = to
}

// Counts the minutes from the last entry until `to` as paused.
pub fn Ledger.pause(edit self, to: Minute) {
  require to >= @until

  claim @until == to and @opened_at == old @opened_at and identical(@charged, old @charged)
  claim @out_of_hours == old @out_of_hours

  @paused += to - @until
  @until = to
}

test "a team that gets a ticket back is charged for both turns" {
  var ledger = Ledger.new(100)
  ledger.charge("support", 10, 110)
  ledger.charge("network", 0, 110)
  ledger.charge("billing", 20, 130)
  ledger.pause(175)
  ledger.charge("support", 5, 180)
  expect ledger.charged == Map.of_pairs([("support", 15), ("billing", 20)])
  expect ledger.paused == 45 and ledger.age() == 80
}

test "the minutes that a team isn't charged with are paused and out of hours" {
  var ledger = Ledger.new(100)
  ledger.charge("support", 0, 110)
  ledger.charge("billing", 5, 130)
  ledger.pause(175)
  expect ledger.charged == Map.of_pairs([("billing", 5)])
  expect ledger.paused == 70 and ledger.out_of_hours == 25 and ledger.age() == 75
}
