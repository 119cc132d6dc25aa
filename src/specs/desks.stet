// The terms that claims about a desk are written in. Those that take the tickets and not the desk
// are for halfway through an event, when the desk's own claims don't hold.
part of desks

// Returns where a ticket stands at the minute `at`, if no event comes until then.
internal spec fn Desk.standing(self, id: Text, at: Int) -> Standing? {
  standing_in(@tickets, id, at, @policy.hours)
}

internal spec fn Desk.due(self, id: Text, promise: Promise, at: Int) -> Int? {
  (try @standing(id, at)).due(promise)
}

spec fn Desk.outstanding(self, id: Text, promise: Promise, at: Int) -> Int? {
  harms.outstanding(@standing(id, at), promise)
}

spec fn standing_in(by_id: Tickets, id: Text, at: Int, calendar: Calendar?) -> Standing? {
  opaque

  (try by_id.get(id)).standing(calendar).waited(at, calendar)
}

internal spec fn Desk.charged(self, id: Text, team: Text, at: Int) -> Int {
  charged_in(@tickets, id, team, at, @policy.hours)
}

spec fn charged_in(by_id: Tickets, id: Text, team: Text, at: Int, calendar: Calendar?) -> Int {
  opaque

  by_id.get(id)?.charged_by(team, at, calendar) else 0
}

spec fn same_charges(before: Tickets, after: Tickets, at: Int, calendar: Calendar?) -> Bool {
  every id: Text, team: Text {
    charged_in(after, id, team, at, calendar) == charged_in(before, id, team, at, calendar)
  }
}

internal spec fn Desk.was_answered(self, id: Text, at: Int) -> Bool {
  answered_in(@tickets, id, at)
}

spec fn answered_in(by_id: Tickets, id: Text, at: Int) -> Bool {
  opaque

  by_id.get(id) is some(ticket) and ticket.was_answered(at)
}

spec fn same_answers(before: Tickets, after: Tickets) -> Bool {
  every id: Text, at: Int { answered_in(after, id, at) == answered_in(before, id, at) }
}

// Says whether no ticket has been replayed past the minute `at`.
spec fn none_past(by_id: Tickets, at: Int) -> Bool {
  every _, ticket in by_id { ticket.now <= at }
}

// Counts how often a broken promise is on the desk's record at the minute `at`, if no event comes
// until then.
internal spec fn Desk.times_broken(self, entry: BrokenPromise, at: Int) -> Int {
  times_in(@tickets, entry, at, @policy.hours)
}

spec fn times_in(by_id: Tickets, entry: BrokenPromise, at: Int, calendar: Calendar?) -> Int {
  opaque

  by_id.values().sum(ticket => ticket.times_broken(entry, at, calendar))
}

spec fn same_record(before: Tickets, after: Tickets, at: Int, calendar: Calendar?) -> Bool {
  every entry: BrokenPromise {
    times_in(after, entry, at, calendar) == times_in(before, entry, at, calendar)
  }
}
