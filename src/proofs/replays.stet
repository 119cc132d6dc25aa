// Lemmas that the claims in replays.stet are proved with.
part of replays

// In the rulebook's order, a `resolve` at the time of its ticket's merge comes after that merge.
proof fn closings_follow_merges(policy: Policy, events: [Event], positions: [Int], until: Moment) {
  require every index in positions { 0 <= index < events.size and events[index].at <= until }

  spec in_order = positions.map(index => events[index])

  require every index, event in events {
    if event.at <= until { positions.has(index) }
  }

  require every later in 0..positions.size {
    every earlier in 0..later {
      rulebook.goes_before(events, positions[earlier], positions[later])
    }
  }

  require rulebook.makes_sense(policy, in_order)

  claim every done, event in in_order {
    if harms.closes_as_it_merges(events, event) { harms.closes_duplicate(in_order[..done], event) }
  }

  prove every done, event in in_order {
    every index, merger in events {
      if event.action.value is :resolve
          and merger.action.value is :merge(_)
          and merger.ticket == event.ticket
          and merger.at == event.at {
        harms.closes_duplicate(in_order[..done], event)
      }
    }
  } by {
    // The merge is replayed too, and its turn is earlier, so it's among the events that are done.
    prove positions.has(index)
    starts_sensibly(policy, in_order, done)
    harms.stays_merged(policy, in_order[..done], merger, event.ticket)
  }
}

// If a history makes sense, so does each start of it.
proof fn starts_sensibly(policy: Policy, history: [Event], size: Int) {
  require rulebook.makes_sense(policy, history) and 0 <= size <= history.size

  claim rulebook.makes_sense(policy, history[..size])

  if size < history.size { starts_sensibly(policy, history[..history.size - 1], size) }
}
