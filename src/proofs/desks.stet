// Lemmas that the claims in desks.stet are proved with.
part of desks

// Tickets that agree with the rulebook at an event's minute go on agreeing afterward.
proof fn agrees_after(desk: Desk, event: Event, by_id: Tickets) {
  spec now = rulebook.minute_of(event.at)

  require rulebook.ends_by(desk.history, now) and none_past(by_id, now)
  require every id: Text {
    named = desk.standing(event.ticket, now)
    standing_in(by_id, id, now, desk.policy.hours)
      == rulebook.after_event(desk.policy, desk.history, event, id, desk.standing(id, now), named)
  }

  claim every id: Text, at: Minute {
    if now <= at {
      standing_in(by_id, id, at, desk.policy.hours)
        == rulebook.standing(desk.policy, desk.history + [event], id, at)
    }
  }
}

// So do their charges, if the event itself changed none.
proof fn charges_agree_after(desk: Desk, event: Event, by_id: Tickets) {
  spec now = rulebook.minute_of(event.at)
  spec events = desk.history + [event]

  require rulebook.ends_by(desk.history, now)
    and same_charges(desk.tickets, by_id, now, desk.policy.hours)
  require every id: Text {
    standing_in(by_id, id, now, desk.policy.hours)
      == rulebook.standing(desk.policy, events, id, now)
  }

  claim every id: Text, team: Text, at: Minute {
    charged_in(by_id, id, team, at, desk.policy.hours)
      == rulebook.minutes_held(desk.policy, events, id, team, at)
  }
}

// Each answer has its agent's reply, if the only new one is the event's own.
proof fn answers_agree_after(desk: Desk, event: Event, by_id: Tickets) {
  require every id: Text, at: Int {
    if answered_in(by_id, id, at) and not desk.was_answered(id, at) {
      event.action.value is :reply(reply)
        and reply.from is :agent
        and rulebook.minute_of(event.at) == at
        and rulebook.survivor(desk.history, event.ticket) == rulebook.survivor(desk.history, id)
    }
  }

  claim every id: Text, at: Int {
    if answered_in(by_id, id, at) { harms.agent_replied(desk.history + [event], id, at) }
  }
}

// If only two tickets change, and their counts add up as before, so do the desk's.
proof fn two_keep_their_sum(
  before: Tickets,
  after: Tickets,
  a: Text,
  b: Text,
  entry: BrokenPromise,
  at: Int,
  calendar: Calendar?,
) {
  require a != b and before.has(a) and before.has(b) and after.has(a) and after.has(b)
  require identical(
    after.entry_list(),
    map_with_entry(map_with_entry(before.entry_list(), a, after[a]), b, after[b]),
  )
  require after[a].times_broken(entry, at, calendar) + after[b].times_broken(entry, at, calendar)
    == before[a].times_broken(entry, at, calendar) + before[b].times_broken(entry, at, calendar)

  claim times_in(after, entry, at, calendar) == times_in(before, entry, at, calendar)
}

// In the rulebook's order, a `resolve` at the time of its ticket's merge comes after that merge.
proof fn closings_follow_merges(policy: Policy, events: [Event], positions: [Int], until: Moment) {
  require every index in positions { 0 <= index < events.size and events[index].at <= until }

  spec in_order = positions.map(index => events[index])

  require every index, event in events {
    if event.at <= until { positions.has(index) }
  }

  require every later in 0..positions.size {
    every earlier in 0..later {
      rulebook.goes_before(events, positions[earlier], positions[later])
    }
  }

  require rulebook.makes_sense(policy, in_order)

  claim every done, event in in_order {
    if harms.closes_as_it_merges(events, event) { harms.closes_duplicate(in_order[..done], event) }
  }

  prove every done, event in in_order {
    every index, merger in events {
      if event.action.value is :resolve
          and merger.action.value is :merge(_)
          and merger.ticket == event.ticket
          and merger.at == event.at {
        harms.closes_duplicate(in_order[..done], event)
      }
    }
  } by {
    // The merge is replayed too, and its turn is earlier, so it's among the events that are done.
    prove positions.has(index)
    starts_sensibly(policy, in_order, done)
    harms.stays_merged(policy, in_order[..done], merger, event.ticket)
  }
}

// If a history makes sense, so does each start of it.
proof fn starts_sensibly(policy: Policy, history: [Event], size: Int) {
  require rulebook.makes_sense(policy, history) and 0 <= size <= history.size

  claim rulebook.makes_sense(policy, history[..size])

  if size < history.size { starts_sensibly(policy, history[..history.size - 1], size) }
}
