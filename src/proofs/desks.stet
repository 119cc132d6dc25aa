// A law of the time between events, and the lemmas that the claims in desks.stet are proved with.
part of desks

// The time between events changes nothing on the record, except to add what falls due in it.
pub proof fn waiting_keeps_the_record(desk: Desk, entry: BrokenPromise, from: Minute, to: Minute) {
  require rulebook.ends_by(desk.history, from) and from <= to

  claim from <= entry.breach.due < to
    or desk.times_broken(entry, to) == desk.times_broken(entry, from)
}

// Tickets that agree with the rulebook at an event's minute go on agreeing afterward.
proof fn agrees_after(desk: Desk, event: Event, by_id: Tickets) {
  spec now = rulebook.minute_of(event.at)

  require rulebook.ends_by(desk.history, now) and none_past(by_id, now)
  require every id: Text {
    named = desk.standing(event.ticket, now)
    standing_in(by_id, id, now, desk.policy.hours)
      == rulebook.after_event(desk.policy, desk.history, event, id, desk.standing(id, now), named)
  }

  claim every id: Text, at: Minute {
    if now <= at {
      standing_in(by_id, id, at, desk.policy.hours)
        == rulebook.standing(desk.policy, desk.history + [event], id, at)
    }
  }
}

// So do their charges, if the event itself changed none.
proof fn charges_agree_after(desk: Desk, event: Event, by_id: Tickets) {
  spec now = rulebook.minute_of(event.at)
  spec events = desk.history + [event]

  require rulebook.ends_by(desk.history, now)
    and same_charges(desk.tickets, by_id, now, desk.policy.hours)
  require every id: Text {
    standing_in(by_id, id, now, desk.policy.hours)
      == rulebook.standing(desk.policy, events, id, now)
  }

  claim every id: Text, team: Text, at: Minute {
    charged_in(by_id, id, team, at, desk.policy.hours)
      == rulebook.minutes_held(desk.policy, events, id, team, at)
  }
}

// Each answer has its agent's reply, if the only new one is the event's own.
proof fn answers_agree_after(desk: Desk, event: Event, by_id: Tickets) {
  require every id: Text, at: Int {
    if answered_in(by_id, id, at) and not desk.was_answered(id, at) {
      event.action.value is :reply(reply)
        and reply.from is :agent
        and rulebook.minute_of(event.at) == at
        and rulebook.survivor(desk.history, event.ticket) == rulebook.survivor(desk.history, id)
    }
  }

  claim every id: Text, at: Int {
    if answered_in(by_id, id, at) { harms.agent_replied(desk.history + [event], id, at) }
  }
}

// If only two tickets change, and their counts add up as before, so do the desk's.
proof fn two_keep_their_sum(
  before: Tickets,
  after: Tickets,
  a: Text,
  b: Text,
  entry: BrokenPromise,
  at: Int,
  calendar: Calendar?,
) {
  require a != b and before.has(a) and before.has(b) and after.has(a) and after.has(b)
  require identical(
    after.entry_list(),
    map_with_entry(map_with_entry(before.entry_list(), a, after[a]), b, after[b]),
  )
  require after[a].times_broken(entry, at, calendar) + after[b].times_broken(entry, at, calendar)
    == before[a].times_broken(entry, at, calendar) + before[b].times_broken(entry, at, calendar)

  claim times_in(after, entry, at, calendar) == times_in(before, entry, at, calendar)
}
