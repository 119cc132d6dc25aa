// Leads from each merged ticket to the one that survives it.

data Merger { ticket: Text, into: Text }

pub type Forwards {
  // A step toward each merged ticket's survivor, which may skip some of the merges on the way.
  steps: Map<Text, Text> = Map(),
  mergers: ProofOnly<List<Merger>> = proof_only([]),
}
  claim every id: Text { @steps.has(id) == (@survivor_of(id) != id) }
  claim every id, next in @steps { @survivor_of(next) == @survivor_of(id) }

// A ticket that was never merged is its own survivor.
pub spec fn Forwards.survivor_of(self, id: Text) -> Text { after(@mergers, id) }

spec fn after(mergers: [Merger], id: Text) -> Text {
  last = mergers.last() else return id
  before = after(mergers[..mergers.size - 1], id)
  if before == last.ticket { last.into } else { before }
}

pub fn Forwards.new() -> Forwards {
  claim every id: Text { result.survivor_of(id) == id }

  Forwards {}
}

pub fn Forwards.add(edit self, ticket: Text, into: Text) {
  proved require ticket != into and @survivor_of(ticket) == ticket and @survivor_of(into) == into

  claim every id: Text {
    before = (old self).survivor_of(id)
    @survivor_of(id) == if before == ticket { into } else { before }
  }

  @steps[ticket] = into
  @mergers = proof_only(@mergers + [Merger { ticket, into }])
}

// Follows a ticket through its merges. It halves the path as it goes, so that a long chain of
// merges isn't walked again for each reply.
pub fn Forwards.follow(edit self, id: Text) -> Text {
  claim result == @survivor_of(id) and @survivor_of(result) == result
  claim every other: Text { @survivor_of(other) == (old self).survivor_of(other) }

  var current = id
  loop {
    invariant identical(@mergers, old @mergers) and @survivor_of(current) == @survivor_of(id)
    invariant every other: Text { @steps.has(other) == (@survivor_of(other) != other) }
    invariant every other, next in @steps { @survivor_of(next) == @survivor_of(other) }

    next = copy (@steps.get(current) else return current)
    beyond = copy (@steps.get(next) else return next)
    @steps[current] = beyond
    current = beyond
  }
}
