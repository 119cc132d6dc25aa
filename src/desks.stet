// All of a desk's tickets. It checks each event, and passes it to the ticket that it's for.
part proofs/desks, specs/desks

import ./calendars { Calendar }
import ./clocks { BrokenPromise, Promise }
import ./forwards { Forwards }
import ./harms
import ./history { Event, Opening }
import ./minutes { Minute }
import ./policy { Policy, Target }
import ./refusals { Refusal }
import ./rulebook { Standing }
import ./tickets { Change, Ticket }

pub type Tickets = Map<Text, Ticket>

pub type Desk {
  pub readonly policy: Policy,
  internal readonly tickets: Tickets = Map(),  // In the order that they were opened.
  pub readonly latest: Moment? = none,         // The time of the last event.
  forwards: Forwards = Forwards.new(),
  extensions: Set<Event> = Set(),  // Those that it has accepted, so that it can tell a repeat.
  // The events that it has accepted.
  internal readonly history: ProofOnly<List<Event>> = proof_only([]),
}
  claim @latest == @history.last()?.at
  claim rulebook.makes_sense(@policy, @history)
  claim every event: Event {
    @extensions.has(event) == (event.action.value is :extend(_) and @history.has(event))
  }
  claim every id: Text { @tickets.has(id) == rulebook.is_opened(@history, id) }
  claim every id: Text { @forwards.survivor_of(id) == rulebook.survivor(@history, id) }
  claim every id: Text {
    survivor = @forwards.survivor_of(id)
    survivor == id or (@tickets.has(id) and @tickets.has(survivor))
  }
  claim every id, ticket in @tickets {
    ticket.id == id and (ticket.merged_into is none) == (@forwards.survivor_of(id) == id)
  }
  claim every _, ticket in @tickets {
    @latest is some(latest) and ticket.now <= rulebook.minute_of(latest)
  }
  // Each ticket has the status, team, age and deadlines that the history gives it.
  claim every id: Text, at: Minute {
    if rulebook.ends_by(@history, at) {
      @standing(id, at) == rulebook.standing(@policy, @history, id, at)
    }
  }
  // Each team is charged with the minutes that the history says it held each ticket.
  claim every id: Text, team: Text, at: Minute {
    if rulebook.ends_by(@history, at) {
      @charged(id, team, at) == rulebook.minutes_held(@policy, @history, id, team, at)
    }
  }
  // No extension counts twice.
  claim harms.extends_once_each(@history)
  // Only an agent's reply is on the record as an answer.
  claim every id: Text, at: Int {
    if @was_answered(id, at) { harms.agent_replied(@history, id, at) }
  }

pub fn Desk.new(take policy: Policy) -> Desk {
  claim identical(result.policy, old policy) and result.history.size == 0

  Desk { policy }
}

// Replays one event. Events have to come in the order that they happened.
pub fn Desk.apply(edit self, event: Event) fails Refusal {
  spec before = old self
  spec minute = rulebook.minute_of(event.at)

  // It accepts every event that makes sense, and no other.
  claim succeeds == rulebook.allows(@policy, old @history, event)
  claim @history == if succeeds { old @history + [event] } else { old @history }
  claim identical(@policy, old @policy)

  // A caller can skip an event that's refused, and carry on.
  claim if fails { identical(@tickets, old @tickets) and @latest == old @latest }

  // Closing a merged duplicate changes no ticket.
  claim if harms.closes_duplicate(before.history, event) { identical(@tickets, old @tickets) }

  // An automatic reply leaves every ticket where it stood, and a transfer moves no deadline.
  claim if succeeds and event.action.value is :reply(reply) and reply.from is :automation {
    every id: Text { @standing(id, minute) == before.standing(id, minute) }
  }

  claim if succeeds and event.action.value is :transfer(_) {
    every id: Text, promise: Promise {
      @due(id, promise, minute) == before.due(id, promise, minute)
    }
  }

  // A merge leaves its survivor with the earlier outstanding deadline of each promise, whichever
  // way it goes.
  claim if succeeds and event.action.value is :merge(merge) {
    into = rulebook.survivor(before.history, merge.into)
    every promise: Promise {
      ours = before.outstanding(into, promise, minute)
      @outstanding(into, promise, minute)
        == rulebook.earlier(ours, before.outstanding(event.ticket, promise, minute))
    }
  }

  // Nothing but a reopening brings back a resolved ticket's deadline.
  claim if succeeds {
    every id: Text, promise: Promise {
      if @outstanding(id, promise, minute) is some(due) and not harms.may_start(event, promise) {
        before.outstanding(id, promise, minute) == due
          or before.outstanding(event.ticket, promise, minute) == due
          or (harms.extends(event, id, promise)
            and before.outstanding(id, promise, minute) is not none)
      }
    }
  }

  // No event loses, repeats, changes or invents a broken promise.
  claim if succeeds {
    every entry: BrokenPromise {
      @times_broken(entry, minute) == before.times_broken(entry, minute)
    }
  }

  // A repeat is called one whatever else is wrong, or its sender might give it a new time.
  @check_not_repeated(event)
  @check_in_order(event)
  id = event.ticket
  now = minutes.containing(event.at)
  match event.action.value {
    :open(opening) => open_ticket(edit @tickets, @policy, id, opening, now)
    // People go on writing to a merged ticket.
    :reply(reply) =>
      change_ticket(edit @tickets, @policy, @forwards.follow(id), :reply(reply.from), now)
    :transfer(transfer) => {
      check_team(@policy, transfer.team)
      change_ticket(edit @tickets, @policy, id, :transfer(transfer.team), now)
    }
    :assign(assignment) =>
      change_ticket(edit @tickets, @policy, id, :assign(assignment.person), now)
    :merge(merge) => {
      into = @forwards.follow(merge.into)
      merge_tickets(edit @tickets, @policy, id, into, now)
      @forwards.add(id, into)
    }
    :extend(extension) => {
      check_extension(@tickets, @policy, id, extension.minutes)
      change_ticket(edit @tickets, @policy, id, :extend(extension.minutes), now)
      @extensions.add(event)
    }
    :pause => change_ticket(edit @tickets, @policy, id, :pause, now)
    :resume => change_ticket(edit @tickets, @policy, id, :resume, now)
    // A help desk that closes a merged duplicate doesn't mean to resolve the survivor.
    :resolve if @tickets.get(id)?.merged_into is not none => {}
    :resolve => change_ticket(edit @tickets, @policy, id, :resolve, now)
    :reopen => change_ticket(edit @tickets, @policy, id, :reopen, now)
  }

  prove now == minute and none_past(@tickets, now)
  prove rulebook.allows(@policy, @history, event)
  prove every other: Text {
    was = before.standing(other, now)
    standing_in(@tickets, other, now, @policy.hours)
      == rulebook.after_event(@policy, @history, event, other, was, before.standing(id, now))
  } by {
    // Each kind of event has its own rule.
    cases event.action.value
  }

  proof agrees_after(before, event, @tickets)
  proof charges_agree_after(before, event, @tickets)
  proof answers_agree_after(before, event, @tickets)
  @latest = event.at
  @history = proof_only(@history + [event])
}

// Returns the time of the desk's last event, if that's after `moment`.
internal fn Desk.last_event_after(self, moment: Moment) -> Moment? {
  if @latest is some(latest) and moment < latest { latest } else { none }
}

fn Desk.check_in_order(self, event: Event) fails Refusal {
  if @last_event_after(event.at) is some(latest) { fail :out_of_order(latest) }
}

fn Desk.check_not_repeated(self, event: Event) fails Refusal {
  if event.action.value is :extend(_) and @extensions.has(event) {
    fail :repeated_extension(event.ticket, @last_event_after(event.at))
  }
}

// These take the tickets and not the desk, whose claims don't hold halfway through an event.
fn open_ticket(edit by_id: Tickets, policy: Policy, id: Text, opening: Opening, now: Minute)
    fails Refusal {
  claim if succeeds {
    policy.priorities.get(opening.priority) is some(targets)
      and standing_in(by_id, id, now, policy.hours)
        == rulebook.opened(targets, opening.team, now, policy.hours)
  }

  claim every other: Text {
    other == id
      or standing_in(by_id, other, now, policy.hours)
        == standing_in(old by_id, other, now, policy.hours)
  }

  claim if succeeds {
    same_record(old by_id, by_id, now, policy.hours)
      and same_charges(old by_id, by_id, now, policy.hours)
  }

  claim same_answers(old by_id, by_id)

  if by_id.has(id) { fail :opened_twice(id) }
  targets = policy.priorities.get(opening.priority) else fail :unknown_priority(opening.priority)
  check_team(policy, opening.team)
  by_id[id] = Ticket.new(id, opening.priority, targets, opening.team, now)
}

fn change_ticket(edit by_id: Tickets, policy: Policy, id: Text, change: Change, now: Minute)
    fails Refusal {
  claim if succeeds {
    every other: Text {
      was = standing_in(old by_id, other, now, policy.hours)
      standing_in(by_id, other, now, policy.hours)
        == if other == id { was?.changed(change, policy.hours) } else { was }
    }
  }

  claim if succeeds {
    same_record(old by_id, by_id, now, policy.hours)
      and same_charges(old by_id, by_id, now, policy.hours)
  }

  claim every other: Text, at: Int {
    if answered_in(by_id, other, at) and not answered_in(old by_id, other, at) {
      change is :reply(:agent) and other == id and at == now
    }
  }

  check_unmerged(by_id, id)
  edit ticket = by_id[id]
  ticket.advance(now, policy.ladder, policy.hours)
  ticket.apply(change)
  proof tickets.stands_at_its_minute(ticket, policy.hours)
}

fn merge_tickets(edit by_id: Tickets, policy: Policy, id: Text, into: Text, now: Minute)
    fails Refusal {
  claim if succeeds {
    standing_in(old by_id, into, now, policy.hours) is some(ours)
      and standing_in(old by_id, id, now, policy.hours) is some(theirs)
      and standing_in(by_id, into, now, policy.hours) == ours.absorbed(theirs)
      and standing_in(by_id, id, now, policy.hours) == theirs.merged_away()
  }

  claim every other: Text {
    other == id
      or other == into
      or standing_in(by_id, other, now, policy.hours)
        == standing_in(old by_id, other, now, policy.hours)
  }

  claim if succeeds {
    same_record(old by_id, by_id, now, policy.hours)
      and same_charges(old by_id, by_id, now, policy.hours)
  }

  claim same_answers(old by_id, by_id)

  check_unmerged(by_id, id)
  check_unmerged(by_id, into)
  if id == into { fail :merged_with_itself(id) }
  by_id.edit_two(into, id, (survivor, duplicate) => {
    survivor.advance(now, policy.ladder, policy.hours)
    duplicate.advance(now, policy.ladder, policy.hours)
    survivor.absorb(edit duplicate, policy.hours)
    proof tickets.stands_at_its_minute(survivor, policy.hours)
    proof tickets.stands_at_its_minute(duplicate, policy.hours)
  })

  prove every entry: BrokenPromise {
    times_in(by_id, entry, now, policy.hours) == times_in(old by_id, entry, now, policy.hours)
  } by {
    two_keep_their_sum(old by_id, by_id, into, id, entry, now, policy.hours)
  }
}

fn check_team(policy: Policy, team: Text) fails Refusal {
  if not policy.teams.has(team) { fail :unknown_team(team) }
}

// A ticket that isn't open has no target to extend, so no extension is too long for it.
fn check_extension(by_id: Tickets, policy: Policy, id: Text, extra: Target) fails Refusal {
  claim every at: Int {
    succeeds == rulebook.has_room(policy, standing_in(by_id, id, at, policy.hours), extra)
  }

  if by_id.get(id) is some(ticket) and ticket.is_open() and ticket.clock(:fix) is some(fix) {
    longest = policy.longest_target(fix.working_hours)
    if fix.target + extra > longest { fail :extended_too_far(id, longest) }
  }
}

fn check_unmerged(by_id: Tickets, id: Text) fails Refusal {
  ticket = by_id.get(id) else fail :not_opened(id)
  if ticket.merged_into is some(into) { fail :already_merged(id, into) }
}
