// What must never happen, whatever the history. A mistake in the rulebook would be in the desk too,
// so these are worded from the events alone, and the rulebook is proved to keep them.
import ./history { Event }
import ./policy { Policy }
import ./rulebook { Standing, ends_by, is_opened, makes_sense, minute_of, standing, survivor }

// Returns a history with its automatic replies and its transfers struck out.
pub spec fn struck_out(history: [Event]) -> [Event] { history.filter(event => not is_idle(event)) }

spec fn is_idle(event: Event) -> Bool {
  match event.action.value {
    :reply(reply) => reply.from is :automation
    :transfer(_) => true
    else => false
  }
}

// Returns all that's known of a ticket but who holds it.
pub spec fn timing(ticket: Standing?) -> Standing? { Standing { ..try ticket, team: "" } }

// No number of automatic replies or transfers changes a deadline, a status or an age.
pub proof fn idle_events_buy_nothing(policy: Policy, history: [Event], id: Text, at: Int) {
  require makes_sense(policy, history) and ends_by(history, at)

  claim timing(standing(policy, history, id, at))
    == timing(standing(policy, struck_out(history), id, at))

  if history.last() is some(last) {
    before = history[..history.size - 1]
    now = minute_of(last.at)
    if is_idle(last) {
      prove struck_out(history) == struck_out(before)
      idle_events_buy_nothing(policy, before, id, at)
      waits_later(policy, before, id, now, at)
    } else {
      prove struck_out(history) == struck_out(before) + [last]
      idle_events_buy_nothing(policy, before, id, now)
      idle_events_buy_nothing(policy, before, last.ticket, now)
      same_survivor(before, last.ticket)
      if last.action.value is :merge(merge) { same_survivor(before, merge.into) }
    }
  }
}

proof fn same_survivor(history: [Event], id: Text) {
  claim survivor(struck_out(history), id) == survivor(history, id)

  if history.last() is some(last) {
    before = history[..history.size - 1]
    prove struck_out(history)
      == if is_idle(last) { struck_out(before) } else { struck_out(before) + [last] }
    same_survivor(before, id)
    if last.action.value is :merge(merge) { same_survivor(before, merge.into) }
  }
}

proof fn waits_later(policy: Policy, history: [Event], id: Text, from: Int, to: Int) {
  require ends_by(history, from) and from <= to

  claim standing(policy, history, id, from)?.waited(to) == standing(policy, history, id, to)
}
