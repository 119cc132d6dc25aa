// Worked examples of a desk that's passed its events one at a time.
import ../desks
import ../history { Event }
import ../replays
import ../reports
import ../samples { event, extend, minute_at, moment, open, reply }
import ./demo { demo_policy, jan_4, urgent_a_opens }

fn live_desk(events: [Event]) -> desks.Desk {
  var desk = desks.Desk.new(demo_policy())
  for next in events { desk.apply(next) }
  desk
}

// An automatic reply has a mistyped year.
fn mistyped() -> List<Event> {
  [
    urgent_a_opens(),
    event(minute_at("2072-01-04T09:01:00Z"), "A", reply(:automation)),
    event(jan_4("09:10"), "B", open("urgent", "support")),
  ]
}

test "after a mistyped date, a live desk refuses an earlier event, and gives that date" {
  var desk = live_desk(mistyped()[..2]), message = ""
  desk.apply(mistyped()[2]) catch e { message = e.message() }
  expect message.contains("2072-01-04T09:01:00Z")
}

test "after a mistyped date, a live desk refuses an earlier report, and gives that date" {
  desk = live_desk(mistyped()[..2])
  var message = ""
  _ = reports.report(desk, moment(jan_4("09:20"))) catch e { message = e.message() }
  expect message.contains("2072-01-04T09:01:00Z")
  expect reports.report(desk, mistyped()[1].at).tickets.map(ticket => ticket.id) == ["A"]
}

test "a replay leaves a mistyped date out, and gives a desk that can go on" {
  var desk = replays.replay(demo_policy(), mistyped(), moment(jan_4("09:20")))
  expect reports.report(desk, moment(jan_4("09:20"))).tickets.map(ticket => ticket.id) == ["A", "B"]
  desk.apply(event(jan_4("09:30"), "B", reply(:agent)))
}

test "a live desk refuses a repeated extension, but not another ticket's like it" {
  extension = event(jan_4("09:10"), "A", extend(60))
  opens_b = event(jan_4("09:00"), "B", open("urgent", "support"))
  var desk =
    live_desk([urgent_a_opens(), opens_b, extension, event(jan_4("09:10"), "A", reply(:agent))])
  expect desk.apply(extension) fails :repeated_extension("A", none)
  desk.apply(Event { ..extension, ticket: "B" })
  found = reports.report(desk, moment(jan_4("10:00")))
  expect found.tickets.map(ticket => ticket.promises.last()?.target) == [300, 300]
}
