// What a history means, in the words of SPEC.md and NOTES.md. None of this is built: the desk is
// proved to agree with it. So it shares only data types with the code, and has to stay that way.
// What it takes from calendars.stet is that module's spec, which isn't built either.
//
// A history here is the list of events that a desk has accepted, oldest first.
import ./calendars { Calendar, beyond, counted }
import ./clocks { Promise }
import ./history { Action, Event }
import ./policy { Policy, Targets }
import ./tickets { Change, Status }

// When an outstanding promise is due if its ticket runs from now on, the minutes that it allows in
// all, and which minutes it counts.
pub spec data Owed { due: Int, target: Int, working_hours: Bool }

spec fn owed(minutes: Int, working_hours: Bool, now: Int, calendar: Calendar?) -> Owed {
  Owed { due: beyond(calendar, working_hours, now, minutes), target: minutes, working_hours }
}

// Where a ticket stands at the minute `now`.
pub spec data Standing {
  now: Int,
  status: Status,
  team: Text,
  opened_at: Int,
  aged_until: Int,  // This is `now`, or the minute at which it was resolved or merged.
  out_of_hours: Int,
  update_target: Int,
  updates_in_working_hours: Bool,
  first_reply: Owed?,
  update: Owed?,
  fix: Owed?,
}

pub spec fn Standing.due(self, promise: Promise) -> Int? {
  match promise {
    :first_reply => @first_reply?.due
    :update => @update?.due
    :fix => @fix?.due
  }
}

pub spec fn Standing.age(self) -> Int { @aged_until - @opened_at }

pub spec fn opened(targets: Targets, team: Text, now: Int, calendar: Calendar?) -> Standing {
  Standing {
    now,
    status: :running,
    team,
    opened_at: now,
    aged_until: now,
    out_of_hours: 0,
    update_target: targets.update_minutes,
    updates_in_working_hours: targets.working_hours,
    first_reply: owed(targets.first_reply_minutes, targets.working_hours, now, calendar),
    update: none,
    fix: owed(targets.fix_minutes, targets.working_hours, now, calendar),
  }
}

// Counts the minutes until `to` in which the ticket runs, and that one of its promises counts.
pub spec fn Standing.charges(self, to: Int, calendar: Calendar?) -> Int {
  never_rests = @first_reply?.working_hours == false
    or @update?.working_hours == false
    or @fix?.working_hours == false
  if @status is :running { counted(calendar, not never_rests, @now, to) } else { 0 }
}

// A pause doesn't hold the first reply.
pub spec fn Standing.waited(self, to: Int, calendar: Calendar?) -> Standing {
  opaque

  Standing {
    ..self,
    now: to,
    aged_until: if @status is :running | :paused { to } else { @aged_until },
    out_of_hours: @out_of_hours
      + if @status is :running { to - @now - @charges(to, calendar) } else { 0 },
    first_reply: if @status is :paused {
      @first_reply
    } else {
      @put_off(@first_reply, to, calendar)
    },
    update: @put_off(@update, to, calendar),
    fix: @put_off(@fix, to, calendar),
  }
}

pub proof fn waits_add_up(start: Standing, first: Int, second: Int, calendar: Calendar?) {
  about start.waited(first, calendar).waited(second, calendar)

  claim if start.now <= first <= second {
    start.waited(first, calendar).waited(second, calendar) == start.waited(second, calendar)
  }
}

// A deadline only moves while its ticket isn't running, and not once it has been missed. The
// promise keeps the minutes that it had left.
spec fn Standing.put_off(self, promise: Owed?, to: Int, calendar: Calendar?) -> Owed? {
  was = try promise
  if @status is :running or was.due < @now { return was }
  left = counted(calendar, was.working_hours, @now, was.due)
  Owed { ..was, due: beyond(calendar, was.working_hours, to, left) }
}

pub spec fn Standing.changed(self, change: Change, calendar: Calendar?) -> Standing {
  opaque

  match change {
    :reply(:agent) => Standing {
      ..self,
      first_reply: none,
      update: owed(@update_target, @updates_in_working_hours, @now, calendar),
    }
    :reply(:automation) | :assign(_) => self
    :transfer(team) => Standing { ..self, team }
    :extend(extra) => Standing { ..self, fix: @extended_fix(extra, calendar) }
    :pause => if @status is :running { Standing { ..self, status: :paused } } else { self }
    :resume | :reply(:customer) => if @status is :paused {
      Standing { ..self, status: :running }
    } else {
      self
    }
    :resolve => if @status is :running | :paused {
      Standing { ..self, status: :resolved }
    } else {
      self
    }
    :reopen => if @status is :resolved {
      Standing { ..self, status: :running, aged_until: @now }
    } else {
      self
    }
  }
}

// An extension doesn't move a resolved ticket's deadline, or one that has been missed.
spec fn Standing.extended_fix(self, extra: Int, calendar: Calendar?) -> Owed? {
  was = try @fix
  if @status is :resolved | :merged or was.due < @now { return was }
  Owed {
    ..was,
    due: beyond(calendar, was.working_hours, was.due, extra),
    target: was.target + extra,
  }
}

// Returns the survivor of a merge. A resolved ticket has no outstanding deadlines, on either side.
pub spec fn Standing.absorbed(self, other: Standing) -> Standing {
  opaque

  if other.status is :resolved | :merged { return self }
  is_open = @status is :running | :paused
  Standing {
    ..self,
    status: if @status is :running or other.status is :running { :running } else { :paused },
    aged_until: @now,
    update_target: min(@update_target, other.update_target),
    updates_in_working_hours: (@updates_in_working_hours or other.update_target < @update_target)
      and (other.updates_in_working_hours or @update_target < other.update_target),
    first_reply: if is_open {
      due_first(@first_reply, other.first_reply)
    } else {
      other.first_reply
    },
    update: if is_open { due_first(@update, other.update) } else { other.update },
    fix: if is_open { due_first(@fix, other.fix) } else { other.fix },
  }
}

// Returns the ticket that a merge ends.
pub spec fn Standing.merged_away(self) -> Standing {
  opaque

  if @status is :resolved | :merged { return self }
  Standing { ..self, status: :merged, first_reply: none, update: none, fix: none }
}

// The survivor keeps its own promise in a tie.
pub spec fn due_first(ours: Owed?, theirs: Owed?) -> Owed? {
  if ours?.due == earlier(ours?.due, theirs?.due) { ours } else { theirs }
}

pub spec fn earlier(a: Int?, b: Int?) -> Int? {
  if a is some(x) and b is some(y) { some(min(x, y)) } else if a is none { b } else { a }
}

pub spec fn is_opened(history: [Event], id: Text) -> Bool {
  history.any(event => event.ticket == id and event.action.value is :open(_))
}

// Returns the ticket that `id` has ended up in, which is itself if it was never merged.
pub spec fn survivor(history: [Event], id: Text) -> Text {
  last = history.last() else return id
  before = history[..history.size - 1]
  if last.action.value is :merge(merge) and survivor(before, id) == last.ticket {
    survivor(before, merge.into)
  } else {
    survivor(before, id)
  }
}

// Says whether an event may come next.
pub spec fn allows(policy: Policy, history: [Event], event: Event) -> Bool {
  if history.last() is some(last) and event.at < last.at { return false }
  id = event.ticket
  is_live = is_opened(history, id) and survivor(history, id) == id
  match event.action.value {
    :open(opening) => {
      not is_opened(history, id)
        and policy.priorities.has(opening.priority)
        and policy.teams.has(opening.team)
    }
    :reply(_) | :resolve => is_opened(history, id)
    :transfer(transfer) => is_live and policy.teams.has(transfer.team)
    :merge(merge) =>
      is_live and is_opened(history, merge.into) and survivor(history, merge.into) != id
    :extend(extension) => is_live
      and not history.has(event)
      and has_room(policy, standing(policy, history, id, minute_of(event.at)), extension.minutes)
    :assign(_) | :pause | :resume | :reopen => is_live
  }
}

// Says whether an open ticket's fix, with `extra` more minutes, has a target that a policy may
// give.
pub spec fn has_room(policy: Policy, ticket: Standing?, extra: Int) -> Bool {
  opaque

  it = ticket else return true
  fix = it.fix else return true
  if it.status is :resolved | :merged { return true }
  fix.target + extra
    <= if fix.working_hours and policy.hours is some(calendar) {
      520 * calendar.minutes_per_week()
    } else {
      2_147_483_647
    }
}

// Says whether each event of a history may follow those before it.
pub spec fn makes_sense(policy: Policy, history: [Event]) -> Bool {
  last = history.last() else return true
  before = history[..history.size - 1]
  makes_sense(policy, before) and allows(policy, before, last)
}

// Says whether the event at position `a` of a file is replayed before the one at `b`.
pub spec fn goes_before(events: [Event], a: Int, b: Int) -> Bool {
  first = events.get(a) else return false
  second = events.get(b) else return false
  if first.at != second.at { return first.at < second.at }
  if turn(events, first) == turn(events, second) { return a < b }
  turn(events, first) < turn(events, second)
}

// At one moment openings go first, and the `resolve` of a ticket that's merged away then goes last.
pub spec fn turn(events: [Event], event: Event) -> Int {
  match event.action.value {
    :open(_) => 0
    :resolve if merges_at(events, event.ticket, event.at) => 2
    else => 1
  }
}

pub spec fn merges_at(events: [Event], id: Text, at: Moment) -> Bool {
  events.any(event => event.action.value is :merge(_) and event.ticket == id and event.at == at)
}

pub spec fn minute_of(moment: Moment) -> Int { moment.micros().floor_div(60_000_000) }

// Says whether a history has nothing later than the minute `at`.
pub spec fn ends_by(history: [Event], at: Int) -> Bool {
  if history.last() is some(last) { minute_of(last.at) <= at } else { true }
}

// Returns where a ticket stands at a minute after a history, or none if it was never opened.
pub spec fn standing(policy: Policy, history: [Event], id: Text, at: Int) -> Standing? {
  claim if result is some(ticket) { ticket.now == at }

  last = try history.last()
  before = history[..history.size - 1]
  now = minute_of(last.at)
  was = standing(policy, before, id, now)
  named = standing(policy, before, last.ticket, now)
  (try after_event(policy, before, last, id, was, named)).waited(at, policy.hours)
}

// Counts the minutes until `at` in which a ticket was running, a promise of its counted, and a team
// held it.
pub spec fn minutes_held(policy: Policy, history: [Event], id: Text, team: Text, at: Int) -> Int {
  last = history.last() else return 0
  now = minute_of(last.at)
  minutes_held(policy, history[..history.size - 1], id, team, now)
    + charged_to(team, standing(policy, history, id, now), at, policy.hours)
}

spec fn charged_to(team: Text, ticket: Standing?, to: Int, calendar: Calendar?) -> Int {
  if ticket is some(it) and it.team == team { it.charges(to, calendar) } else { 0 }
}

// Returns what an event does to the ticket `id`, given where that and the ticket which the event
// names stood just before it.
pub spec fn after_event(
  policy: Policy,
  history: [Event],
  event: Event,
  id: Text,
  was: Standing?,
  named: Standing?,
) -> Standing? {
  is_addressed = id == addressee(history, event)
  match event.action.value {
    :open(opening) if is_addressed => opened(
      try policy.priorities.get(opening.priority),
      opening.team,
      minute_of(event.at),
      policy.hours,
    )
    :merge(_) if is_addressed => (try was).merged_away()
    :merge(merge) if id == survivor(history, merge.into) => (try was).absorbed(try named)
    :resolve if survivor(history, event.ticket) != event.ticket => was
    else => if is_addressed and change_of(event.action.value) is some(change) {
      (try was).changed(change, policy.hours)
    } else {
      was
    }
  }
}

// Returns the ticket that an event is for. Only a reply follows a ticket through its merges.
pub spec fn addressee(history: [Event], event: Event) -> Text {
  if event.action.value is :reply(_) { survivor(history, event.ticket) } else { event.ticket }
}

spec fn change_of(action: Action) -> Change? {
  match action {
    :open(_) | :merge(_) => none
    :reply(reply) => :reply(reply.from)
    :transfer(transfer) => :transfer(transfer.team)
    :assign(assignment) => :assign(assignment.person)
    :extend(extension) => :extend(extension.minutes)
    :pause => :pause
    :resume => :resume
    :resolve => :resolve
    :reopen => :reopen
  }
}
