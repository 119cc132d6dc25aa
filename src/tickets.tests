import ./clocks { Breach }

const high = Targets { first_reply_minutes: 30, update_minutes: 60, fix_minutes: 240 }
const ladder: List<Percent> = [75, 100]

fn opened() -> Ticket { Ticket.new("T-1", "high", high, "support", 0) }

fn Ticket.at(edit self, minute: Minute, change: Change) {
  @advance(minute, ladder, none)
  @apply(change)
}

fn Ticket.deadlines(self) -> List<Int?> { Promise.all.map(promise => @deadline(promise, none)) }

test "an agent's reply stops the first-reply clock, and each one restarts the update clock" {
  var ticket = opened()
  expect ticket.deadlines() == [30, none, 240]
  ticket.at(20, :reply(:agent))
  expect ticket.deadlines() == [none, 80, 240]
  ticket.at(85, :reply(:agent))
  expect ticket.deadlines() == [none, 145, 240]
  expect ticket.finished.map(done => (done.promise, done.at, done.clock.breach()))
    == [(:first_reply, 20, none), (:update, 85, Breach { due: 80, team: "support" })]
}

test "nobody else's reply is an answer" {
  author = each(Author.automation, Author.customer)
  var ticket = opened()
  ticket.at(1, :reply(author))
  expect ticket.deadlines() == [30, none, 240]
  ticket.at(20, :reply(:agent))
  ticket.at(70, :reply(author))
  expect ticket.deadlines() == [none, 80, 240]
}

test "a transfer keeps the deadlines, and starts charging the new team" {
  var ticket = opened()
  ticket.at(25, :transfer("billing"))
  ticket.advance(40, ladder, none)
  expect ticket.deadlines() == [30, none, 240]
  expect ticket.clock(:first_reply)?.breach() == Breach { due: 30, team: "billing" }
  expect ticket.ledger.charged == Map.of_pairs([("support", 25), ("billing", 15)])
}

test "an assignment lasts until the ticket goes to another team" {
  var ticket = opened()
  ticket.at(1, :assign("Ann"))
  ticket.at(2, :transfer("support"))
  expect ticket.assignee == "Ann"
  ticket.at(3, :transfer("billing"))
  expect ticket.assignee is none
}

test "a pause puts off the fix but not the first reply, and is charged to no team" {
  var ticket = opened()
  ticket.at(10, :pause)
  ticket.at(20, :reply(:automation))
  ticket.at(110, each(Change.resume, Change.reply(:customer)))
  ticket.advance(115, ladder, none)
  expect ticket.deadlines() == [30, none, 340]
  expect ticket.ledger.charged["support"] == 15 and ticket.ledger.paused == 100
}

test "a pause puts off an update" {
  var ticket = opened()
  ticket.at(5, :reply(:agent))
  ticket.at(10, :pause)
  ticket.at(110, :resume)
  expect ticket.deadlines() == [none, 165, 340]
}

test "a resolved ticket stops aging, and only a reopening revives it" {
  var ticket = opened()
  ticket.at(10, :resolve)
  ticket.at(20, each(Change.pause, Change.resume, Change.reply(:customer), Change.resolve))
  ticket.advance(1000, ladder, none)
  expect ticket.status == :resolved and ticket.ledger.age() == 10
}

test "a reopened ticket goes on with the time that it had left" {
  var ticket = opened()
  ticket.at(10, :reply(:agent))
  ticket.at(50, :resolve)
  ticket.at(1050, :reopen)
  expect ticket.deadlines() == [none, 1070, 1240]
  expect ticket.ledger.age() == 1050 and ticket.ledger.paused == 1000
}

test "resolving a ticket doesn't excuse its first reply" {
  var ticket = opened()
  ticket.at(10, :resolve)
  ticket.at(20, :reopen)
  expect ticket.deadline(:first_reply, none) == 40
}

test "extensions add up, on a running or paused ticket, and put off only the fix" {
  var ticket = opened()
  ticket.at(5, :extend(100))
  expect ticket.deadlines() == [30, none, 340]
  ticket.at(10, :reply(:agent))
  ticket.at(10, :pause)
  ticket.at(10, :extend(20))
  expect ticket.deadlines() == [none, 70, 360] and ticket.status == :paused
}

test "an extension leaves a resolved ticket as it was" {
  var ticket = opened()
  ticket.at(10, :resolve)
  before = copy ticket
  ticket.apply(:extend(100))
  expect ticket == before
}

const support = Team { owner: "Sam", escalates_to: ["Lee", "Max"] }

test "responsibility goes up the ladder, and comes back with a reply" {
  var ticket = opened()
  expect ticket.responsible(support) == "Sam"
  ticket.at(22, :assign("Ann"))
  expect ticket.responsible(support) == "Ann"
  ticket.advance(23, ladder, none)
  expect ticket.responsible(support) == "Lee"
  ticket.advance(30, ladder, none)
  expect ticket.responsible(support) == "Max"
  ticket.at(31, :reply(:agent))
  expect ticket.responsible(support) == "Ann"
}

test "a transferred ticket stays on its rung" {
  var ticket = opened()
  ticket.at(25, :transfer("billing"))
  expect ticket.rung() == 1
  ticket.advance(35, ladder, none)
  expect ticket.escalations == [
    Escalation { at: 23, promise: :first_reply, rung: 1, team: "support" },
    Escalation { at: 30, promise: :first_reply, rung: 2, team: "billing" },
  ]
}

const low = Targets { first_reply_minutes: 120, update_minutes: 200, fix_minutes: 300 }

// Returns a low-priority ticket that was opened 100 minutes before `opened`'s.
fn older() -> Ticket { Ticket.new("T-0", "low", low, "billing", -100) }

fn Ticket.merge_at(edit self, minute: Minute, edit other: Ticket) {
  @advance(minute, ladder, none)
  other.advance(minute, ladder, none)
  @absorb(edit other, none)
}

test "a merge keeps the earlier deadlines and the more frequent updates, in either direction" {
  var survivor = opened(), duplicate = older()
  if each(false, true) { swap(edit survivor, edit duplicate) }
  survivor.merge_at(5, edit duplicate)
  expect survivor.deadlines() == [20, none, 200]
  expect duplicate.deadlines() == [none, none, none] and duplicate.status == :merged
  survivor.at(10, :reply(:agent))
  expect survivor.deadlines() == [none, 70, 200]
}

test "an unanswered customer is still owed a first reply after a merge" {
  var survivor = older(), duplicate = opened()
  survivor.at(-50, :reply(:agent))
  survivor.merge_at(5, edit duplicate)
  expect survivor.deadlines() == [30, 150, 200]
}

test "a paused or resolved ticket runs again when a running one is merged into it" {
  var survivor = older(), duplicate = opened()
  (change, first_reply) = each((Change.pause, 20), (Change.resolve, 30))
  survivor.at(-90, change)
  survivor.merge_at(5, edit duplicate)
  expect survivor.status == :running and survivor.deadlines() == [first_reply, none, 240]
  expect survivor.ledger.paused == 95
}

test "a resolved survivor gives up its deadlines and its rung, but not its update interval" {
  var survivor = Ticket.new("T-0", "high", high, "support", -100)
  var duplicate = Ticket.new("T-1", "low", low, "billing", 0)
  survivor.at(-50, :resolve)
  survivor.merge_at(5, edit duplicate)
  expect survivor.deadlines() == [120, none, 300] and survivor.rung() == 0
  survivor.at(10, :reply(:agent))
  survivor.at(10, :resolve)
  survivor.at(20, :reopen)
  expect survivor.deadlines() == [none, 80, 310]
}

test "a resolved ticket brings nothing to a merge" {
  var survivor = opened(), duplicate = older()
  duplicate.at(0, :resolve)
  survivor.merge_at(5, edit duplicate)
  expect survivor.deadlines() == [30, none, 240] and duplicate.merged_into == "T-1"
}

test "two broken promises both outlast a merge, each with its own team" {
  var survivor = opened(), duplicate = older()
  survivor.merge_at(50, edit duplicate)
  expect survivor.clock(:first_reply)?.breach() == Breach { due: 20, team: "billing" }
  expect survivor.finished[0].clock.breach() == Breach { due: 30, team: "support" }
}

test "a merge keeps the higher rung, even if its clock is due later" {
  var survivor = Ticket.new("T-2", "high", Targets { ..high, first_reply_minutes: 10 }, "a", 0)
  var duplicate = older()
  survivor.merge_at(0, edit duplicate)
  expect survivor.deadline(:first_reply, none) == 10 and survivor.rung() == 1
}
