import ./history { Event }
import ./samples { event, merge, moment, open, reply, sample_report, transfer }

test "the blame stays with the team that ran out of time, and responsibility moves on" {
  events = [event(0, "A", open("high", "support")), event(40, "A", transfer("billing"))]
  found = sample_report(50, events)
  ticket = found.tickets[0]
  expect ticket.next_deadline == Deadline { promise: :first_reply, due: 30 }
  expect ticket.responsible == Responsible { person: "Max", rung: 2 }
  expect ticket.escalations.map(step => (step.at, step.person)) == [(23, "Lee"), (30, "Max")]
  expect found.teams["support"] == TeamReport { charged: 40, broken_promises: 1 }
  expect found.teams["billing"] == TeamReport { charged: 10, broken_promises: 0 }
}

test "an automatic reply and a resolution don't add up to a first reply" {
  events = [
    event(0, "A", open("high", "support")),
    event(1, "A", reply(:automation)),
    event(9, "A", :resolve),
  ]
  ticket = sample_report(500, events).tickets[0]
  expect ticket.promises.map(promise => promise.state) == [:dropped(9), :fulfilled(9)]
  expect ticket.responsible is none and ticket.next_deadline is none and ticket.age == 9
}

test "the most pressing ticket comes first" {
  events = [
    event(0, "paused", open("high", "support")),
    event(0, "unanswered", open("high", "support")),
    event(0, "merged", open("low", "support")),
    event(0, "low", open("low", "support")),
    event(1, "high", open("high", "support")),
    event(2, "paused", reply(:agent)),
    event(2, "paused", :pause),
    event(2, "unanswered", :pause),
    event(2, "merged", merge("low")),
  ]
  expect sample_report(5, events).tickets.map(ticket => ticket.id)
    == ["unanswered", "high", "low", "paused", "merged"]
}

test "seconds never add up to a stray minute" {
  events = [
    Event { ..event(0, "A", open("high", "support")), at: moment(0) + 50s },
    Event { ..event(0, "A", transfer("billing")), at: moment(1) + 10s },
    Event { ..event(0, "A", :pause), at: moment(2) + 59s },
  ]
  ticket = sample_report(3, events).tickets[0]
  expect ticket.age == 3 and ticket.charged.values() == [1, 1] and ticket.paused == 1
}
