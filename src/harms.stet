// What must never happen, whatever the history. A mistake in the rulebook would be in the desk too,
// so these are worded from the events alone, and the rulebook is proved to keep them.
import ./calendars { beyond }
import ./clocks { Promise }
import ./history { Event }
import ./policy { Policy }
import ./rulebook {
  Standing, ends_by, is_opened, makes_sense, minute_of, minutes_held, standing, survivor,
}
import ./tickets { Status }

// Returns a history with its automatic replies and its transfers struck out.
pub spec fn without_idle_events(history: [Event]) -> [Event] {
  history.filter(event => not is_idle(event))
}

spec fn is_idle(event: Event) -> Bool {
  match event.action.value {
    :reply(reply) => reply.from is :automation
    :transfer(_) => true
    else => false
  }
}

// Returns all that's known of a ticket but who holds it.
pub spec fn timing(ticket: Standing?) -> Standing? { Standing { ..try ticket, team: "" } }

// No number of automatic replies or transfers changes a deadline, a status or an age.
pub proof fn idle_events_buy_nothing(policy: Policy, history: [Event], id: Text, at: Int) {
  require makes_sense(policy, history) and ends_by(history, at)

  claim timing(standing(policy, history, id, at))
    == timing(standing(policy, without_idle_events(history), id, at))

  if history.last() is some(last) {
    before = history[..history.size - 1]
    now = minute_of(last.at)
    if is_idle(last) {
      prove without_idle_events(history) == without_idle_events(before)
      idle_events_buy_nothing(policy, before, id, at)
      waits_later(policy, before, id, now, at)
    } else {
      prove without_idle_events(history) == without_idle_events(before) + [last]
      idle_events_buy_nothing(policy, before, id, now)
      idle_events_buy_nothing(policy, before, last.ticket, now)
      same_survivor_without_idle_events(before, last.ticket)
      if last.action.value is :merge(merge) {
        same_survivor_without_idle_events(before, merge.into)
      }
    }
  }
}

proof fn same_survivor_without_idle_events(history: [Event], id: Text) {
  claim survivor(without_idle_events(history), id) == survivor(history, id)

  if history.last() is some(last) {
    before = history[..history.size - 1]
    same_survivor_without_idle_events(before, id)
    if last.action.value is :merge(merge) { same_survivor_without_idle_events(before, merge.into) }
  }
}

proof fn waits_later(policy: Policy, history: [Event], id: Text, from: Int, to: Int) {
  require ends_by(history, from) and from <= to

  claim standing(policy, history, id, from)?.waited(to, policy.hours)
    == standing(policy, history, id, to)
}

// Returns a history with its extensions struck out.
pub spec fn without_extensions(history: [Event]) -> [Event] {
  history.filter(event => event.action.value is not :extend(_))
}

// Returns all that's known of a ticket but its fix and its minutes out of hours. Those depend on
// which fix a merge kept, since two fixes may count in different ways.
pub spec fn besides_fix(ticket: Standing?) -> Standing? {
  Standing { ..try ticket, fix: none, out_of_hours: 0 }
}

// No number of extensions puts off a first reply or an update, or changes a status or an age.
pub proof fn extensions_buy_only_fixes(policy: Policy, history: [Event], id: Text, at: Int) {
  require makes_sense(policy, history) and ends_by(history, at)

  claim besides_fix(standing(policy, history, id, at))
    == besides_fix(standing(policy, without_extensions(history), id, at))

  if history.last() is some(last) {
    before = history[..history.size - 1]
    now = minute_of(last.at)
    if last.action.value is :extend(_) {
      prove without_extensions(history) == without_extensions(before)
      extensions_buy_only_fixes(policy, before, id, at)
      waits_later(policy, before, id, now, at)
    } else {
      prove without_extensions(history) == without_extensions(before) + [last]
      extensions_buy_only_fixes(policy, before, id, now)
      extensions_buy_only_fixes(policy, before, last.ticket, now)
      same_survivor_without_extensions(before, last.ticket)
      if last.action.value is :merge(merge) { same_survivor_without_extensions(before, merge.into) }
    }
  }
}

proof fn same_survivor_without_extensions(history: [Event], id: Text) {
  claim survivor(without_extensions(history), id) == survivor(history, id)

  if history.last() is some(last) {
    before = history[..history.size - 1]
    same_survivor_without_extensions(before, id)
    if last.action.value is :merge(merge) { same_survivor_without_extensions(before, merge.into) }
  }
}

// An extension changes no team's minutes, when it comes or while nothing else happens.
pub proof fn extending_charges_nobody(
  policy: Policy,
  history: [Event],
  event: Event,
  id: Text,
  team: Text,
  at: Int,
) {
  require event.action.value is :extend(_)
  require ends_by(history, minute_of(event.at)) and minute_of(event.at) <= at

  claim minutes_held(policy, history + [event], id, team, at)
    == minutes_held(policy, history, id, team, at)

  waits_later(policy, history, id, minute_of(event.at), at)
}

// Says whether no extension is in a history twice.
pub spec fn extends_once_each(history: [Event]) -> Bool {
  opaque

  every later, event in history {
    if event.action.value is :extend(_) { not history[..later].has(event) }
  }
}

// Says whether an event extends this promise of the ticket `id`.
pub spec fn extends(event: Event, id: Text, promise: Promise) -> Bool {
  event.action.value is :extend(_) and event.ticket == id and promise is :fix
}

// Returns a ticket's outstanding deadline for a promise. A resolved or merged ticket has none.
pub spec fn outstanding(ticket: Standing?, promise: Promise) -> Int? {
  if ticket is some(it) and it.status is :running | :paused { it.due(promise) } else { none }
}

// Says whether an event may give a promise a deadline that wasn't outstanding just before it.
pub spec fn may_start(event: Event, promise: Promise) -> Bool {
  match event.action.value {
    :open(_) | :reopen => true
    :reply(reply) => reply.from is :agent and promise is :update
    else => false
  }
}

// Says whether an event resolves a ticket that `history` has merged away.
pub spec fn closes_duplicate(history: [Event], event: Event) -> Bool {
  event.action.value is :resolve and survivor(history, event.ticket) != event.ticket
}

// Says whether an event resolves a ticket at the very time that one of `events` merges it away.
pub spec fn closes_as_it_merges(events: [Event], event: Event) -> Bool {
  event.action.value is :resolve and any merger in events {
    merger.action.value is :merge(_) and merger.ticket == event.ticket and merger.at == event.at
  }
}

// Once a ticket has been merged away, no ticket ends up in it, not even itself.
pub proof fn stays_merged(policy: Policy, history: [Event], merger: Event, id: Text) {
  require makes_sense(policy, history) and history.has(merger) and merger.action.value is :merge(_)

  claim survivor(history, id) != merger.ticket

  if history.last() is some(last) {
    before = history[..history.size - 1]
    if before.has(merger) {
      stays_merged(policy, before, merger, id)
      if last.action.value is :merge(merge) { stays_merged(policy, before, merger, merge.into) }
    }
  }
}

// Says whether an agent replied in the minute `at`, to a ticket or one that it's been merged with.
pub spec fn agent_replied(history: [Event], id: Text, at: Int) -> Bool {
  opaque

  any event in history {
    event.action.value is :reply(reply)
      and reply.from is :agent
      and minute_of(event.at) == at
      and survivor(history, event.ticket) == survivor(history, id)
  }
}

// Says whether a ticket's age is the time from its `open` event until `at`, or, if it has ended,
// until an event that resolved or merged it.
pub spec fn is_age(history: [Event], id: Text, status: Status, age: Int, at: Int) -> Bool {
  every event in history {
    if event.ticket == id and event.action.value is :open(_) {
      is_end(history, id, status, minute_of(event.at) + age, at)
    }
  }
}

spec fn is_end(history: [Event], id: Text, status: Status, end: Int, at: Int) -> Bool {
  match status {
    :running | :paused => end == at
    :resolved => any event in history {
      event.ticket == id and minute_of(event.at) == end and event.action.value is :resolve
    }
    :merged => any event in history {
      event.ticket == id and minute_of(event.at) == end and event.action.value is :merge(_)
    }
  }
}

pub proof fn ages_by_its_events(policy: Policy, history: [Event], id: Text, at: Int) {
  require makes_sense(policy, history)

  claim if standing(policy, history, id, at) is some(ticket) {
    is_age(history, id, ticket.status, ticket.age(), at)
  }

  starts_when_opened(policy, history, id, at)
}

proof fn starts_when_opened(policy: Policy, history: [Event], id: Text, at: Int) {
  require makes_sense(policy, history)

  claim if standing(policy, history, id, at) is some(ticket) {
    every event in history {
      if event.ticket == id and event.action.value is :open(_) {
        ticket.opened_at == minute_of(event.at)
      }
    }
  }

  if history.last() is some(last) {
    starts_when_opened(policy, history[..history.size - 1], id, minute_of(last.at))
  }
}

// Returns the deadline that an event promises, if it opens a ticket.
spec fn promised(policy: Policy, event: Event, promise: Promise) -> Int? {
  :open(opening) = event.action.value else return none
  targets = try policy.priorities.get(opening.priority)
  target = match promise {
    :first_reply => targets.first_reply_minutes
    :update => return none
    :fix => targets.fix_minutes
  }

  beyond(policy.hours, targets.working_hours, minute_of(event.at), target)
}

// Says whether the event that follows `before` may put off or end a promise made at an opening.
spec fn excuses(before: [Event], event: Event, promise: Promise) -> Bool {
  match event.action.value {
    :pause => promise is not :first_reply
    :extend(_) => promise is :fix
    :resolve => not closes_duplicate(before, event)
    :reply(reply) => reply.from is :agent and promise is not :fix
    else => false
  }
}

// Says whether `heir`, which an opened ticket has ended up in, is running toward what that was
// promised, or an earlier deadline. Only an event on a ticket that has ended up there excuses it.
pub spec fn is_upheld(
  policy: Policy,
  history: [Event],
  opening: Event,
  promise: Promise,
  heir: Standing?,
) -> Bool {
  limit = promised(policy, opening, promise) else return true
  into = survivor(history, opening.ticket)
  (any index, event in history {
    excuses(history[..index], event, promise) and survivor(history, event.ticket) == into
  })
    or (heir is some(it)
      and (it.status is :running or (it.status is :paused and promise is :first_reply))
      and it.due(promise) is some(due)
      and due <= limit)
}

// Without an excuse, no chain of merges loses or puts off what a customer was promised. A pause is
// no excuse for a first reply.
pub proof fn merges_buy_nothing(
  policy: Policy,
  history: [Event],
  opening: Event,
  promise: Promise,
  at: Int,
) {
  require makes_sense(policy, history) and history.has(opening)

  spec heir = standing(policy, history, survivor(history, opening.ticket), at)

  claim is_upheld(policy, history, opening, promise, heir)

  if history.last() is some(last) {
    before = history[..history.size - 1]
    now = minute_of(last.at)
    if last.action.value is :merge(merge) {
      only_merges_move(policy, before, merge.into)
      stands_once_opened(policy, before, survivor(before, merge.into), now)
    }

    if before.has(opening) { merges_buy_nothing(policy, before, opening, promise, now) }
  }
}

proof fn only_merges_move(policy: Policy, history: [Event], id: Text) {
  require makes_sense(policy, history)

  claim survivor(history, id) == id
    or (is_opened(history, id) and is_opened(history, survivor(history, id)))

  if history.last() is some(last) {
    before = history[..history.size - 1]
    only_merges_move(policy, before, id)
    if last.action.value is :merge(merge) { only_merges_move(policy, before, merge.into) }
  }
}

proof fn stands_once_opened(policy: Policy, history: [Event], id: Text, at: Int) {
  require makes_sense(policy, history)

  claim (standing(policy, history, id, at) is not none) == is_opened(history, id)

  if history.last() is some(last) {
    before = history[..history.size - 1]
    stands_once_opened(policy, before, id, minute_of(last.at))
    stands_once_opened(policy, before, last.ticket, minute_of(last.at))
  }
}
