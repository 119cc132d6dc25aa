// The terms that the claims in reports.stet are written in.
part of reports

spec fn lists_each_once(listed: [TicketReport], desk: Desk) -> Bool {
  listed.size == desk.tickets.size
    and every id, _ in desk.tickets { listed.any(ticket => ticket.id == id) }
}

// Says whether each broken promise is listed with its time and its team, and no others are.
spec fn lists_the_record(listed: [TicketReport], desk: Desk, now: Int) -> Bool {
  every entry: BrokenPromise {
    listed.sum(ticket => times_listed(ticket.promises, entry)) == desk.times_broken(entry, now)
  }
}

// Says whether a ticket is listed where the desk's history says that it stands.
spec fn stands_by_the_rulebook(ticket: TicketReport, desk: Desk, now: Int) -> Bool {
  rulebook.standing(desk.policy, desk.history, ticket.id, now) is some(standing)
    and tells(ticket, standing)
}

// Says whether each team is charged with the minutes that the history says it held the ticket.
spec fn charges_by_the_rulebook(ticket: TicketReport, desk: Desk, now: Int) -> Bool {
  every team: Text {
    (ticket.charged.get(team) else 0)
      == rulebook.minutes_held(desk.policy, desk.history, ticket.id, team, now)
  }
}

// Says whether a ticket's age is the time from its opening until now, or until it ended.
spec fn has_its_true_age(ticket: TicketReport, desk: Desk, now: Int) -> Bool {
  harms.is_age(desk.history, ticket.id, ticket.status, ticket.age, now)
}

// Says whether an agent replied in each minute that a first reply or an update is called fulfilled.
spec fn lists_only_agents_answers(ticket: TicketReport, desk: Desk) -> Bool {
  every at: Int {
    if lists_answer(ticket.promises, at) { harms.agent_replied(desk.history, ticket.id, at) }
  }
}

// Says whether a ticket's charged and paused minutes add up to its age.
spec fn adds_up(ticket: TicketReport) -> Bool {
  ticket.charged.values().sum() + ticket.paused == ticket.age
}

// A running ticket's next deadline is its earliest, and a paused one's is its first reply, if any.
spec fn tells(ticket: TicketReport, standing: Standing) -> Bool {
  opaque

  soonest: Int? = match standing.status {
    :running => rulebook.earlier(
      standing.due(:first_reply),
      rulebook.earlier(standing.due(:update), standing.due(:fix)),
    )
    :paused => standing.due(:first_reply)
    :resolved | :merged => none
  }

  ticket.status == standing.status
    and ticket.team == standing.team
    and ticket.age == standing.age()
    and ticket.out_of_hours == standing.out_of_hours
    and match ticket.next_deadline {
      some(next) => next.due == soonest
        and next.due == standing.due(next.promise)
        and (standing.status is :running or next.promise is :first_reply)
      none => soonest is none
    }
}

spec fn times_listed(promises: [PromiseReport], entry: BrokenPromise) -> Int {
  opaque

  promises.count(listed => {
    listed.promise == entry.promise
      and listed.made_on == entry.made_on
      and listed.started_at == entry.started_at
      and listed.breach == entry.breach
  })
}

spec fn lists_answer(promises: [PromiseReport], at: Int) -> Bool {
  opaque

  promises.any(
    listed => listed.promise is not :fix and listed.state is :fulfilled(when) and when == at
  )
}

// Says whether each running promise is broken exactly when its listed deadline has passed.
spec fn breaks_when_due(promises: [PromiseReport], now: Int) -> Bool {
  opaque

  every listed in promises {
    if listed.state is :running(due) {
      listed.breach?.due == if due < now { some(due) } else { none }
    }
  }
}

// Says whether a team's totals are those of the tickets that are listed.
spec fn is_total(name: Text, team: TeamReport, tickets: [TicketReport]) -> Bool {
  team.charged == tickets.sum(ticket => ticket.charged.get(name) else 0)
    and team.broken_promises == tickets.sum(ticket => blamed_on(name, ticket.promises))
}

spec fn blamed_on(team: Text, promises: [PromiseReport]) -> Int {
  promises.count(listed => listed.breach?.team == team)
}
