// Worked examples of resolving a ticket.
import json
import ../json_report
import ../samples { event, reply }
import ../text_report
import ./demo { demo_report, jan_4, urgent_a_opens }

test "an agent's reply to a resolved ticket keeps its first reply, and doesn't make it run" {
  events = [
    urgent_a_opens(),
    event(jan_4("09:10"), "A", :resolve),
    event(jan_4("09:40"), "A", reply(:agent)),
  ]
  found = demo_report(jan_4("10:00"), events)
  expect text_report.render(found).starts_with("""
    As of 2027-01-04T10:00:00Z: 1 ticket, 0 broken promises

    A (urgent): resolved, with support
      Age: 10m = support 10m + paused 0m
      - first reply: 10m of 30m, fulfilled
      - update: 0m of 60m, dropped on resolving
      - fix: 10m of 240m, fulfilled

    """)
  listed = json.parse(json_report.render(found))
  for index, clock in ["09:40", "09:40", "09:10"] {
    expect listed.at("tickets").item(0).at("promises").item(index).at("stopped_at").text()
      == "2027-01-04T{clock}:00Z"
  }
}
