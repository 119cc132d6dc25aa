// Worked examples of events at the same time, such as a duplicate that's closed as it's merged.
import ../clocks { Breach }
import ../history { Event }
import ../replays
import ../reports { Deadline }
import ../samples { event, merge, moment, open, reply, ticket_in }
import ../text_report
import ./demo { demo_policy, demo_report, duplicate_pair, jan_4, urgent_a_opens }

test "a duplicate that's closed as it's merged keeps its promises, whichever is written first" {
  closing = event(jan_4("09:10"), "B", :resolve)
  merger = event(jan_4("09:10"), "B", merge("A"))
  found = demo_report(jan_4("14:00"), duplicate_pair() + each([closing, merger], [merger, closing]))
  output = text_report.render(found)
  expect output.contains("""
      ! first reply from B: 295m of 30m, running; BROKEN at 2027-01-04T09:35:00Z with support
      ! fix from B: 295m of 240m, running; BROKEN at 2027-01-04T13:05:00Z with support
    """)
  expect output.contains("B (urgent): merged into A\n  Age: 5m = support 5m + paused 0m\n\n")
  expect found.teams["support"] == reports.TeamReport { charged: 305, broken_promises: 2 }
}

test "a resolution that's any earlier than the merge is a real one" {
  closing = event(jan_4("09:10"), "B", :resolve)
  merger = Event { ..event(0, "B", merge("A")), at: closing.at + each(1us, 1s) }
  found = demo_report(jan_4("14:00"), duplicate_pair() + [closing, merger])
  expect text_report.render(found).contains("B (urgent): resolved, then merged into A\n")
  expect ticket_in(found, "B").promises.last() is some(fix)
    and (fix.used, fix.target, fix.state) == (5, 240, :fulfilled(jan_4("09:10")))
  expect ticket_in(found, "A").promises[0].breach == Breach { due: jan_4("11:00"), team: "support" }
  expect found.teams["support"].broken_promises == 1
}

test "a paused duplicate that's closed as it's merged brings its paused clocks" {
  events = duplicate_pair() + [
    event(jan_4("09:06"), "A", reply(:agent)),
    event(jan_4("09:06"), "B", reply(:agent)),
    event(jan_4("09:08"), "A", :pause),
    event(jan_4("09:08"), "B", :pause),
    event(jan_4("09:10"), "B", :resolve),
    event(jan_4("09:10"), "B", merge("A")),
  ]
  ticket = ticket_in(demo_report(jan_4("10:00"), events), "A")
  expect ticket.status == :paused and ticket.next_deadline is none
  expect ticket.promises.last_items(2)
      .map(it => (it.promise, it.made_on, it.used, it.target, it.state))
    == [(:update, "B", 2, 60, :paused), (:fix, "B", 3, 240, :paused)]
  expect ticket.age == 60 and ticket.paused == 52
  expect ticket.charged == Map.of_pairs([("support", 8)])
}

test "a survivor's resolution at the time of a merge is replayed as written" {
  events = [
    urgent_a_opens(),
    event(jan_4("09:05"), "B", open("normal", "support")),
    event(jan_4("09:10"), "A", :resolve),
    event(jan_4("09:10"), "B", merge("A")),
  ]
  ticket = ticket_in(demo_report(jan_4("09:30"), events), "A")
  expect ticket.status == :running
  expect ticket.next_deadline == Deadline { promise: :first_reply, due: jan_4("11:05") }
  expect ticket.promises.map(it => (it.promise, it.made_on, it.used, it.target, it.state)) == [
    (:first_reply, "A", 10, 30, :dropped(jan_4("09:10"))),
    (:fix, "A", 10, 240, :fulfilled(jan_4("09:10"))),
    (:first_reply, "B", 25, 120, :running(jan_4("11:05"))),
    (:fix, "B", 25, 1440, :running(jan_4("09:05") + 1440)),
  ]
}

test "a live desk takes a duplicate's resolution as it's passed" {
  var desk = replays.replay(demo_policy(), duplicate_pair(), moment(jan_4("09:05")))
  desk.apply(event(jan_4("09:10"), "B", :resolve))
  desk.apply(event(jan_4("09:10"), "B", merge("A")))
  expect ticket_in(reports.report(desk, moment(jan_4("14:00"))), "B").status == :resolved
}

test "a pause and a resumption at the same time are replayed as written" {
  events: List<Event> = [
    urgent_a_opens(),
    event(jan_4("09:10"), "A", reply(:agent)),
    event(jan_4("09:20"), "A", :pause),
    event(jan_4("09:20"), "A", :resume),
  ]
  oldest_first = ticket_in(demo_report(jan_4("14:00"), events), "A")
  expect oldest_first.status == :running
  expect oldest_first.promises.map(it => it.breach?.due) == [none, jan_4("10:10"), jan_4("13:00")]
  newest_first = ticket_in(demo_report(jan_4("14:00"), events.reversed()), "A")
  expect newest_first.status == :paused and newest_first.promises.all(it => it.breach is none)
  expect newest_first.age == 300 and newest_first.paused == 280
  expect newest_first.charged == Map.of_pairs([("support", 20)])
}
