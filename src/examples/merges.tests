// Worked examples of merges. Those with a `resolve` at the same time are in tied_lines.tests.
import ../clocks { Breach }
import ../history { Event }
import ../reports { Deadline, Responsible }
import ../samples { event, merge, open, reply, ticket_in }
import ../text_report
import ./demo { demo_report, duplicate_pair, feb_4, jan_4 }

test "a survivor keeps its own clock in a tie, and takes the higher rung with no escalation" {
  events = [
    event(jan_4("09:00"), "A", open("normal", "support")),
    event(jan_4("10:30"), "B", open("urgent", "billing")),
    event(jan_4("10:35"), "A", merge("B")),
  ]
  found = demo_report(jan_4("10:40"), events)
  output = text_report.render(found)
  (survivor, duplicate) = output.cut_text("A (normal): merged into B\n")
  expect survivor.contains("- first reply: 10m of 30m, running\n")
  expect survivor.contains("Responsible: Kim (rung 1)\n") and not survivor.contains("Escalated to")
  expect duplicate is some(lines)
    and lines.contains("- first reply: 95m of 120m, superseded in a merge\n")
    and lines.contains("Escalated to Lee at 2027-01-04T10:30:00Z, for the first reply\n")
}

// A customer comes back about a problem that was resolved, late, a month ago.
fn comeback() -> List<Event> {
  [
    event(jan_4("09:00"), "A", open("urgent", "support")),
    event(jan_4("09:10"), "A", reply(:agent)),
    event(jan_4("14:00"), "A", :resolve),
    event(feb_4("09:00"), "B", open("urgent", "billing")),
    event(feb_4("09:05"), "B", merge("A")),
  ]
}

test "a ticket that's merged into a resolved one isn't overdue since last month" {
  found = demo_report(feb_4("09:10"), comeback())
  expect text_report.render(found) == """
    As of 2027-02-04T09:10:00Z: 2 tickets, 2 broken promises

    A (urgent): running, with support
      Next deadline: first reply by 2027-02-04T09:30:00Z, in 20m
      Responsible: Sam
      Age: 44650m = support 305m + paused 44345m
      - first reply: 10m of 30m, fulfilled
      ! update: 290m of 60m, dropped on resolving; BROKEN at 2027-01-04T10:10:00Z with support
      ! fix: 300m of 240m, fulfilled; BROKEN at 2027-01-04T13:00:00Z with support
      - first reply from B: 10m of 30m, running
      - fix from B: 10m of 240m, running
      Escalated to Lee at 2027-01-04T09:55:00Z, for the update
      Escalated to Max at 2027-01-04T10:10:00Z, for the update
      Escalated to Lee at 2027-01-04T12:00:00Z, for the fix
      Escalated to Max at 2027-01-04T13:00:00Z, for the fix

    B (urgent): merged into A
      Age: 5m = billing 5m + paused 0m

    Team     Minutes  Broken promises
    support      305                2
    billing        5                0

    """
  expect ticket_in(found, "A").promises.map(listed => listed.state) == [
    :fulfilled(jan_4("09:10")),
    :dropped(jan_4("14:00")),
    :fulfilled(jan_4("14:00")),
    :running(feb_4("09:30")),
    :running(feb_4("13:00")),
  ]
}

test "the promises that a merge brings to a resolved ticket can be broken" {
  found = demo_report(feb_4("13:30"), comeback() + [event(feb_4("09:20"), "B", reply(:agent))])
  promises = ticket_in(found, "A").promises
  expect promises[3..].map(it => (it.promise, it.made_on, it.used, it.state, it.breach)) == [
    (:first_reply, "B", 20, :fulfilled(feb_4("09:20")), none),
    (:update, "A", 250, :running(feb_4("10:20")), Breach { due: feb_4("10:20"), team: "support" }),
    (:fix, "B", 270, :running(feb_4("13:00")), Breach { due: feb_4("13:00"), team: "support" }),
  ]
  expect found.teams["support"].broken_promises == 4 and found.teams["billing"].broken_promises == 0
}

// A paused ticket is merged into one that was resolved unanswered.
fn paused_comeback() -> List<Event> {
  [
    event(jan_4("09:00"), "A", open("urgent", "support")),
    event(jan_4("09:20"), "A", :resolve),
    event(jan_4("10:00"), "B", open("normal", "billing")),
    event(jan_4("10:02"), "B", reply(:agent)),
    event(jan_4("10:03"), "B", :pause),
    event(jan_4("10:05"), "B", merge("A")),
  ]
}

test "a resolved ticket takes the status and the clocks of a paused one" {
  ticket = ticket_in(demo_report(jan_4("10:10"), paused_comeback()), "A")
  expect ticket.status == :paused and ticket.next_deadline is none
  expect ticket.promises.map(it => (it.promise, it.made_on, it.used, it.target, it.state)) == [
    (:first_reply, "A", 20, 30, :dropped(jan_4("09:20"))),
    (:fix, "A", 20, 240, :fulfilled(jan_4("09:20"))),
    (:update, "B", 1, 480, :paused),
    (:fix, "B", 3, 1440, :paused),
  ]
  expect ticket.age == 70 and ticket.paused == 50
  expect ticket.charged == Map.of_pairs([("support", 20)])
}

test "a reopened ticket's old clocks count in a later merge" {
  found = demo_report(jan_4("10:10"), paused_comeback() + [event(jan_4("10:04"), "A", :reopen)])
  ticket = ticket_in(found, "A")
  expect ticket.status == :running
  expect ticket.next_deadline == Deadline { promise: :first_reply, due: jan_4("10:14") }
  expect ticket.responsible == Responsible { person: "Lee", rung: 1 }
  expect ticket.escalations.map(step => (step.at, step.person)) == [(jan_4("10:07"), "Lee")]
  expect ticket.promises.last() is some(fix)
    and (fix.promise, fix.made_on, fix.state) == (:fix, "A", :running(jan_4("13:44")))
  expect ticket_in(found, "B").promises.last() is some(lost)
    and (lost.promise, lost.state) == (:fix, :superseded(jan_4("10:05")))
}

test "a resolved ticket that's merged away brings no update interval" {
  events = duplicate_pair() + [
    event(jan_4("09:06"), "B", :resolve),
    event(jan_4("09:10"), "B", merge("A")),
    event(jan_4("09:20"), "A", reply(:agent)),
  ]
  expect ticket_in(demo_report(jan_4("09:30"), events), "A").next_deadline
    == Deadline { promise: :update, due: jan_4("09:20") + 480 }
}
