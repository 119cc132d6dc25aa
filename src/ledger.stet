// Accounts for each minute of a ticket's life.
import ./minutes { Minute }

pub type Ledger {
  pub readonly opened_at: Minute,
  pub readonly until: Minute,                    // Every minute before this one is accounted for.
  pub readonly charged: Map<Text, Int> = Map(),  // By team, in the order of their first charges.
  pub readonly paused: Int = 0,
}
  claim @charged.values().sum() + @paused == @until - @opened_at
  claim @paused >= 0 and every _, spent in @charged { spent > 0 }

pub fn Ledger.new(opened_at: Minute) -> Ledger { Ledger { opened_at, until: opened_at } }

pub fn Ledger.age(self) -> Int { @until - @opened_at }

pub spec fn Ledger.charged_to(self, team: Text) -> Int { @charged.get(team) else 0 }

// Charges a team with the minutes from the last entry until `to`.
pub fn Ledger.charge(edit self, team: Text, to: Minute) {
  require to >= @until

  claim @until == to and @opened_at == old @opened_at and @paused == old @paused
  claim @charged_to(team) == (old self).charged_to(team) + to - old @until
  claim every other: Text {
    other == team or @charged_to(other) == (old self).charged_to(other)
  }

  if to > @until { @charged[team] = (@charged.get(team) else 0) + (to - @until) }
  @until = to
}

// Counts the minutes from the last entry until `to` as paused.
pub fn Ledger.pause(edit self, to: Minute) {
  require to >= @until

  claim @until == to and @opened_at == old @opened_at and identical(@charged, old @charged)

  @paused += to - @until
  @until = to
}

test "a team that gets a ticket back is charged for both turns" {
  var ledger = Ledger.new(100)
  ledger.charge("support", 110)
  ledger.charge("network", 110)
  ledger.charge("billing", 130)
  ledger.pause(175)
  ledger.charge("support", 180)
  expect ledger.charged == Map.of_pairs([("support", 15), ("billing", 20)])
  expect ledger.paused == 45 and ledger.age() == 80
}
