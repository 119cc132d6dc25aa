// Puts a whole history in order, and passes it to a new desk.
part proofs/replays

import ./clocks { Promise }
import ./desks { Desk }
import ./harms
import ./history { Event }
import ./policy { Policy }
import ./refusals { Refusal }
import ./rulebook

// `index` is the event's position in the list that was given.
pub data RefusedEvent { index: Size, refusal: Refusal }

// Replays the events that happened up to and including `until`, in order of time. Those at the same
// moment keep their order, except that openings go first, and a `resolve` goes last if its ticket
// is merged away at that moment.
pub fn replay(take policy: Policy, events: [Event], until: Moment) -> Desk fails RefusedEvent {
  spec positions = replay_order(events, until)
  spec in_order = positions.map(index => events[index])
  spec at = rulebook.minute_of(until)

  claim if succeeds {
    result.history == in_order and identical(result.policy, old policy)
  }

  // A `resolve` at the very time of its ticket's merge only closes the duplicate, wherever it's
  // written. `Desk.apply` claims that this changes no ticket.
  claim if succeeds {
    every done, event in in_order {
      if harms.closes_as_it_merges(events, event) {
        harms.closes_duplicate(in_order[..done], event)
      }
    }
  }

  // Each deadline is where it would be if there had been no automatic replies and no transfers.
  claim if succeeds {
    every id: Text {
      harms.timing(result.standing(id, at)) == harms.timing(
        rulebook.standing(result.policy, harms.without_idle_events(in_order), id, at)
      )
    }
  }

  // Each status, team, age, first reply and update is as it would be with no extensions.
  claim if succeeds {
    every id: Text {
      harms.besides_fix(result.standing(id, at)) == harms.besides_fix(
        rulebook.standing(result.policy, harms.without_extensions(in_order), id, at)
      )
    }
  }

  // Unless something excuses it, what each opening promised is still due, and no later.
  claim if succeeds {
    every opening in in_order {
      heir = result.standing(rulebook.survivor(in_order, opening.ticket), at)
      every promise: Promise {
        harms.is_upheld(result.policy, in_order, opening, promise, heir)
      }
    }
  }

  // It refuses only an event that can't follow those before it.
  claim if fails refused {
    any done in 0..positions.size {
      positions[done] == refused.index
        and not rulebook.allows(old policy, in_order[..done], in_order[done])
    }
  }

  order = replay_order(events, until)
  var desk = Desk.new(policy)
  for done, index in order {
    invariant desk.history == in_order[..done] and identical(desk.policy, old policy)

    desk.apply(events[index]) catch refusal { fail RefusedEvent { index, refusal } }
  }

  proof closings_follow_merges(desk.policy, events, positions, until)
  prove rulebook.ends_by(desk.history, at)
  prove every id: Text {
    harms.timing(desk.standing(id, at)) == harms.timing(
      rulebook.standing(desk.policy, harms.without_idle_events(desk.history), id, at)
    )
  } by {
    harms.idle_events_buy_nothing(desk.policy, desk.history, id, at)
  }

  prove every id: Text {
    harms.besides_fix(desk.standing(id, at)) == harms.besides_fix(
      rulebook.standing(desk.policy, harms.without_extensions(desk.history), id, at)
    )
  } by {
    harms.extensions_buy_only_fixes(desk.policy, desk.history, id, at)
  }

  prove every opening in in_order {
    every promise: Promise {
      heir = desk.standing(rulebook.survivor(in_order, opening.ticket), at)
      harms.is_upheld(desk.policy, in_order, opening, promise, heir)
    }
  } by {
    harms.merges_buy_nothing(desk.policy, in_order, opening, promise, at)
  }

  desk
}

// Returns the positions of the events to replay, in the order that they happened.
fn replay_order(events: [Event], until: Moment) -> List<Int> {
  claim every index in result { 0 <= index < events.size and events[index].at <= until }
  claim every index, event in events {
    if event.at <= until { result.has(index) }
  }

  claim every later in 0..result.size {
    every earlier in 0..later { rulebook.goes_before(events, result[earlier], result[later]) }
  }

  turns = turns_in_ties(events)
  var order = List.filled_by(events.size, index => index)
  order.retain(index => events[index].at <= until)
  order.sort_by(index => (events[index].at, Int(turns[index])))
  order
}

// Events at the same moment are replayed in this order. A help desk may write that it closed a
// duplicate before it writes the merge, and that mustn't pass for a fix.
type Turn = opening | as_written | closing_a_duplicate

// Returns each event's turn among those at its moment.
fn turns_in_ties(events: [Event]) -> List<Turn> {
  claim result.size == events.size
  claim every index, event in events { Int(result[index]) == rulebook.turn(events, event) }

  var mergers = Set<(Text, Moment)>()
  for done, event in events {
    invariant every id: Text, at: Moment {
      mergers.has((id, at)) == rulebook.merges_at(events[..done], id, at)
    }

    if event.action.value is :merge(_) { mergers.add((event.ticket, event.at)) }
  }

  events.map(event => match event.action.value {
    :open(_) => :opening
    :resolve if mergers.has((event.ticket, event.at)) => :closing_a_duplicate
    else => :as_written
  })
}
