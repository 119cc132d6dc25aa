// What a desk's lead wants to know, as plain data.
part proofs/reports, specs/reports

import ./calendars { Calendar }
import ./clocks { Breach, BrokenPromise, Promise, PromiseClock }
import ./desks { Desk }
import ./harms
import ./hours { ZoneName }
import ./minutes { Minute }
import ./policy { Policy }
import ./refusals { Refusal }
import ./rulebook { Standing }
import ./tickets { Escalation, Status, Ticket }

pub data Report {
  as_of: Minute,
  time_zone: ZoneName?,          // The desk's, if the policy has hours.
  tickets: List<TicketReport>,   // By next deadline. Those with none follow, in order of opening.
  teams: Map<Text, TeamReport>,  // In the policy's order.
}

pub data TeamReport { charged: Int = 0, broken_promises: Int = 0 }

pub data TicketReport {
  id: Text,
  priority: Text,
  status: Status,
  merged_into: Text?,  // A resolved ticket may have been merged away too.
  team: Text,
  responsible: Responsible?,  // Nobody is, once the ticket is resolved or merged.
  next_deadline: Deadline?,   // Of the clocks that are running. It's in the past if it was missed.
  age: Int,
  charged: Map<Text, Int>,
  paused: Int,
  out_of_hours: Int,  // The paused minutes in which it was running, but no clock counted.
  promises: List<PromiseReport>,
  escalations: List<EscalationReport>,
}

pub data Responsible { person: Text, rung: Size }
pub data Deadline { promise: Promise, due: Minute }
pub data EscalationReport { at: Minute, promise: Promise, rung: Size, person: Text }

// Where a clock stands. Whether its promise is broken is a separate matter.
pub type ClockState =
  | running(due: Minute)
  | paused
  | fulfilled(at: Minute)   // The reply or the fix came.
  | dropped(at: Minute)     // The ticket was resolved without this reply.
  | superseded(at: Minute)  // A merge brought a clock that was due sooner.

pub data PromiseReport {
  promise: Promise,
  made_on: Text,  // A merge may have carried it from another ticket.
  started_at: Minute,
  target: Int,
  used: Int,
  working_hours: Bool,  // Its target and its use are in working minutes.
  state: ClockState,
  breach: Breach?,
}

// Reports on a desk as it stands at `as_of`, if nothing has happened since its last event.
pub fn report(desk: Desk, as_of: Moment) -> Report fails Refusal {
  // It refuses just a time before the desk's last event, and gives that event's time.
  claim if desk.history.last() is some(last) and as_of < last.at {
    fails :report_too_early(latest) and latest == last.at
  } else {
    succeeds
  }

  // Otherwise it gives the report for that time's minute, so `report_at`'s claims hold of it.
  claim if succeeds {
    identical(result, report_at(desk, rulebook.minute_of(as_of)))
  }

  if desk.last_event_after(as_of) is some(latest) { fail :report_too_early(latest) }
  report_at(desk, minutes.containing(as_of))
}

// The terms of these claims are in specs/reports.stet.
fn report_at(desk: Desk, now: Minute) -> Report {
  proved require rulebook.ends_by(desk.history, now)

  claim result.as_of == now
  claim lists_each_once(result.tickets, desk)
  claim lists_the_record(result.tickets, desk, now)
  claim every ticket in result.tickets { stands_by_the_rulebook(ticket, desk, now) }
  claim every ticket in result.tickets { charges_by_the_rulebook(ticket, desk, now) }
  claim every ticket in result.tickets { adds_up(ticket) }
  claim every ticket in result.tickets { has_its_true_age(ticket, desk, now) }
  claim every ticket in result.tickets { breaks_when_due(ticket.promises, now) }
  claim every ticket in result.tickets { lists_only_agents_answers(ticket, desk) }
  claim every name, _ in desk.policy.teams { result.teams.has(name) }
  claim every name, team in result.teams { is_total(name, team, result.tickets) }

  var reports = desk.tickets.map((_, ticket) => report_ticket(ticket, desk.policy, now))
  prove lists_each_once(reports, desk), lists_the_record(reports, desk, now)
  proof reports_agree_with_history(reports, desk, now)
  teams = total_by_team(reports, desk.policy)
  reports.sort_by_int(ticket => ticket.next_deadline?.due else Int.max_value())
  Report { as_of: now, time_zone: desk.policy.hours?.hours.time_zone, tickets: reports, teams }
}

fn report_ticket(take ticket: Ticket, policy: Policy, now: Minute) -> TicketReport {
  spec was = old ticket

  claim result.id == was.id
  claim adds_up(result)
  claim breaks_when_due(result.promises, now)
  claim every team: Text {
    (result.charged.get(team) else 0) == was.charged_by(team, now, policy.hours)
  }

  claim tells(result, was.standing(policy.hours).waited(now, policy.hours))
  claim result.age == (if was.is_open() { now } else { was.ledger.until }) - was.ledger.opened_at
  claim every entry: BrokenPromise {
    times_listed(result.promises, entry) == was.times_broken(entry, now, policy.hours)
  }

  claim every at: Int {
    if lists_answer(result.promises, at) { was.was_answered(at) }
  }

  ticket.advance(now, policy.ladder, policy.hours)
  person = ticket.responsible(policy.teams[ticket.team])
  TicketReport {
    id: ticket.id,
    priority: ticket.priority,
    status: ticket.status,
    merged_into: ticket.merged_into,
    team: ticket.team,
    responsible: if ticket.is_open() { Responsible { person, rung: ticket.rung() } } else { none },
    next_deadline: next_deadline(ticket, policy.hours),
    age: ticket.ledger.age(),
    charged: ticket.ledger.charged,
    paused: ticket.ledger.paused,
    out_of_hours: ticket.ledger.out_of_hours,
    promises: report_promises(ticket, policy.hours),
    escalations: report_escalations(ticket.escalations, policy),
  }
}

fn next_deadline(ticket: Ticket, calendar: Calendar?) -> Deadline? {
  claim if result is some(next) {
    ticket.status.runs(next.promise) and ticket.due(next.promise, calendar) == next.due
  }

  claim every promise: Promise {
    if ticket.status.runs(promise) and ticket.due(promise, calendar) is some(due) {
      result is some(next) and next.due <= due
    }
  }

  deadlines = Promise.all.filter_map(promise => {
    if not ticket.status.runs(promise) { return none }
    Deadline { promise, due: try ticket.deadline(promise, calendar) }
  })

  deadlines.min_by(deadline => deadline.due)
}

// Lists the clocks that have stopped for good, and then the others.
fn report_promises(ticket: Ticket, calendar: Calendar?) -> List<PromiseReport> {
  claim every entry: BrokenPromise { times_listed(result, entry) == ticket.times_recorded(entry) }
  claim breaks_when_due(result, ticket.now)
  claim every at: Int {
    if lists_answer(result, at) { ticket.was_answered(at) }
  }

  var promises = ticket.finished.map(
    done => report_promise(done.promise, done.clock, match done.ending {
      :answered => :fulfilled(done.at)
      :superseded => :superseded(done.at)
      :resolved => resolved_state(done.promise, done.at)
    })
  )

  for promise in Promise.all {
    clock = ticket.clock(promise) else continue
    promises.push(report_promise(promise, clock, state_of(ticket, promise, clock, calendar)))
  }

  promises
}

fn state_of(
  ticket: Ticket,
  promise: Promise,
  clock: PromiseClock,
  calendar: Calendar?,
) -> ClockState {
  match ticket.status {
    :paused if not ticket.status.runs(promise) => :paused
    :running | :paused => :running(clock.deadline(ticket.now, calendar))
    :resolved => resolved_state(promise, ticket.stopped_at(clock))
    :merged => panic("a merged ticket has given up its clocks")
  }
}

fn resolved_state(promise: Promise, stopped_at: Minute) -> ClockState {
  if promise is :fix { :fulfilled(stopped_at) } else { :dropped(stopped_at) }
}

fn report_promise(promise: Promise, clock: PromiseClock, state: ClockState) -> PromiseReport {
  PromiseReport {
    promise,
    made_on: clock.ticket,
    started_at: clock.started_at,
    target: clock.target,
    used: clock.used,
    working_hours: clock.working_hours,
    state,
    breach: clock.breach(),
  }
}

fn report_escalations(escalations: [Escalation], policy: Policy) -> List<EscalationReport> {
  in_order = escalations.sorted_by(step => (step.at, Int(step.promise)))
  in_order.map(step => EscalationReport {
    at: step.at,
    promise: step.promise,
    rung: step.rung,
    person: policy.teams[step.team].escalates_to[step.rung - 1],
  })
}

fn total_by_team(reports: [TicketReport], policy: Policy) -> Map<Text, TeamReport> {
  claim every name, _ in policy.teams { result.has(name) }
  claim every name, team in result { is_total(name, team, reports) }

  var teams = Map.of(policy.teams.keys(), team => (team, TeamReport {}))
  for index, ticket in reports {
    invariant every name, team in teams { is_total(name, team, reports[..index]) }

    add_to_totals(edit teams, ticket)
  }

  teams
}

fn add_to_totals(edit teams: Map<Text, TeamReport>, ticket: TicketReport) {
  claim every name, _ in old teams { teams.has(name) }
  claim every name, team in teams {
    (old teams).get(name) is some(was)
      and team.charged == was.charged + (ticket.charged.get(name) else 0)
      and team.broken_promises == was.broken_promises + blamed_on(name, ticket.promises)
  }

  for holder, spent in ticket.charged {
    invariant every name, team in teams {
      (old teams).get(name) is some(was)
        and team.broken_promises == was.broken_promises
        and team.charged
          == was.charged + if _rest.has(name) { 0 } else { ticket.charged.get(name) else 0 }
    }

    teams[holder].charged += spent
  }

  for index, promise in ticket.promises {
    invariant every name, team in teams {
      (old teams).get(name) is some(was)
        and team.charged == was.charged + (ticket.charged.get(name) else 0)
        and team.broken_promises == was.broken_promises + blamed_on(name, ticket.promises[..index])
    }

    if promise.breach is some(breach) { teams[breach.team].broken_promises += 1 }
  }
}
