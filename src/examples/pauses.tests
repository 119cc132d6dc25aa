// Worked examples of pauses.
import ../history { Event }
import ../reports { Deadline, Responsible }
import ../samples { event, merge, open, reply, ticket_in, transfer }
import ../text_report
import ./demo { demo_report, jan_4 }

// A ticket gets an automatic reply, and is paused.
fn brushed_off() -> List<Event> {
  [
    event(jan_4("09:00"), "A", open("urgent", "support")),
    event(jan_4("09:01"), "A", reply(:automation)),
    event(jan_4("09:01"), "A", :pause),
  ]
}

test "a paused ticket's first reply escalates, and is broken with the team that holds it" {
  found =
    demo_report(jan_4("10:00"), brushed_off() + [event(jan_4("09:25"), "A", transfer("billing"))])
  expect text_report.render(found) == """
    As of 2027-01-04T10:00:00Z: 1 ticket, 1 broken promise

    A (urgent): paused, with billing
      Next deadline: first reply by 2027-01-04T09:30:00Z, overdue
      Responsible: Max (rung 2)
      Age: 60m = support 1m + paused 59m
      ! first reply: 60m of 30m, running; BROKEN at 2027-01-04T09:30:00Z with billing
      - fix: 1m of 240m, paused
      Escalated to Lee at 2027-01-04T09:23:00Z, for the first reply
      Escalated to Max at 2027-01-04T09:30:00Z, for the first reply

    Team     Minutes  Broken promises
    support        1                0
    billing        0                1

    """
}

test "a paused ticket that's been answered has no next deadline" {
  found = demo_report(jan_4("10:00"), brushed_off() + [event(jan_4("09:30"), "A", reply(:agent))])
  ticket = ticket_in(found, "A")
  expect ticket.status == :paused and ticket.next_deadline is none
  expect ticket.responsible == Responsible { person: "Sam", rung: 0 }
  expect ticket.promises.map(it => (it.promise, it.used, it.target, it.state, it.breach)) == [
    (:first_reply, 30, 30, :fulfilled(jan_4("09:30")), none),
    (:update, 0, 60, :paused, none),
    (:fix, 1, 240, :paused, none),
  ]
}

test "resolving a paused ticket stops its first-reply clock" {
  closing = [event(jan_4("09:10"), "A", :resolve), event(jan_4("09:55"), "A", :reopen)]
  ticket = ticket_in(demo_report(jan_4("10:00"), brushed_off() + closing), "A")
  expect ticket.promises.map(it => (it.promise, it.used, it.state))
    == [(:first_reply, 15, :running(jan_4("10:15"))), (:fix, 6, :running(jan_4("13:54")))]
  expect ticket.age == 60 and ticket.paused == 54
  expect ticket.charged == Map.of_pairs([("support", 6)])
}

test "a paused ticket's next deadline is its first reply, even if a merge brought an overdue fix" {
  events = [
    event(jan_4("04:00"), "B", open("urgent", "billing")),
    event(jan_4("04:10"), "B", reply(:agent)),
    event(jan_4("08:30"), "B", :pause),
    event(jan_4("09:05"), "B", merge("A")),
  ]
  ticket = ticket_in(demo_report(jan_4("09:10"), brushed_off() + events), "A")
  expect ticket.status == :paused
  expect ticket.next_deadline == Deadline { promise: :first_reply, due: jan_4("09:30") }
}
