import ./clocks { Breach }

const high = Targets { first_reply_minutes: 30, update_minutes: 60, fix_minutes: 240 }

fn opened() -> Ticket { Ticket.new("T-1", "high", high, "support", 0) }

fn Ticket.at(edit self, minute: Minute, change: Change) {
  @advance(minute)
  @apply(change)
}

fn Ticket.deadlines(self) -> List<Int?> { Promise.all.map(promise => @deadline(promise)) }

test "an agent's reply stops the first-reply clock, and each one restarts the update clock" {
  var ticket = opened()
  expect ticket.deadlines() == [30, none, 240]
  ticket.at(20, :reply(:agent))
  expect ticket.deadlines() == [none, 80, 240]
  ticket.at(85, :reply(:agent))
  expect ticket.deadlines() == [none, 145, 240]
  expect ticket.finished.map(done => (done.promise, done.at, done.clock.breach()))
    == [(:first_reply, 20, none), (:update, 85, Breach { due: 80, team: "support" })]
}

test "nobody else's reply is an answer" {
  author = each(Author.automation, Author.customer)
  var ticket = opened()
  ticket.at(1, :reply(author))
  expect ticket.deadlines() == [30, none, 240]
  ticket.at(20, :reply(:agent))
  ticket.at(70, :reply(author))
  expect ticket.deadlines() == [none, 80, 240]
}

test "a transfer keeps the deadlines, and starts charging the new team" {
  var ticket = opened()
  ticket.at(25, :transfer("billing"))
  ticket.advance(40)
  expect ticket.deadlines() == [30, none, 240]
  expect ticket.clock(:first_reply)?.breach() == Breach { due: 30, team: "billing" }
  expect ticket.ledger.charged == Map.of_pairs([("support", 25), ("billing", 15)])
}

test "an assignment lasts until the ticket goes to another team" {
  var ticket = opened()
  ticket.at(1, :assign("Ann"))
  ticket.at(2, :transfer("support"))
  expect ticket.assignee == "Ann"
  ticket.at(3, :transfer("billing"))
  expect ticket.assignee is none
}
