// What a history means, in the words of SPEC.md and NOTES.md. None of this is built: the desk is
// proved to agree with it. So it shares only data types with the code, and has to stay that way.
//
// A history here is the list of events that a desk has accepted, oldest first.
import ./history { Event }
import ./policy { Policy }

pub spec fn is_opened(history: [Event], id: Text) -> Bool {
  history.any(event => event.ticket == id and event.action.value is :open(_))
}

// Returns the ticket that `id` has ended up in, which is itself if it was never merged.
pub spec fn survivor(history: [Event], id: Text) -> Text {
  last = history.last() else return id
  before = history[..history.size - 1]
  if last.action.value is :merge(merge) and survivor(before, id) == last.ticket {
    survivor(before, merge.into)
  } else {
    survivor(before, id)
  }
}

// Says whether an event may come next.
pub spec fn allows(policy: Policy, history: [Event], event: Event) -> Bool {
  if history.last() is some(last) and event.at < last.at { return false }
  id = event.ticket
  is_live = is_opened(history, id) and survivor(history, id) == id
  match event.action.value {
    :open(opening) => {
      not is_opened(history, id)
        and policy.priorities.has(opening.priority)
        and policy.teams.has(opening.team)
    }
    :reply(_) => is_opened(history, id)
    :transfer(transfer) => is_live and policy.teams.has(transfer.team)
    :merge(merge) =>
      is_live and is_opened(history, merge.into) and survivor(history, merge.into) != id
    :assign(_) | :pause | :resume | :resolve | :reopen => is_live
  }
}
