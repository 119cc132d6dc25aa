// Worked examples of extensions.
import ../history { Event }
import ../json_report
import ../replays
import ../reports { Responsible }
import ../samples { event, extend, merge, open, reply, ticket_in, transfer }
import ../text_report
import ./demo { demo_report, jan_4, urgent_a_opens }

test "an extension puts off the fix, but not the update" {
  events = [
    urgent_a_opens(),
    event(jan_4("09:10"), "A", reply(:agent)),
    event(jan_4("09:40"), "A", extend(120)),
  ]
  found = demo_report(jan_4("10:00"), events)
  expect text_report.render(found).contains("""
      Next deadline: update by 2027-01-04T10:10:00Z, in 10m
      Responsible: Lee (rung 1)
      Age: 60m = support 60m + paused 0m
      - first reply: 10m of 30m, fulfilled
      - update: 50m of 60m, running
      - fix: 60m of 360m, running
    """)
  expect json_report.render(found).contains(
    `"target_minutes":360,"used_minutes":60,"working_hours":false,"state":"running",`
      + `"due":"2027-01-04T15:00:00Z"`
  )
}

// An agent replies every 40 minutes, from 09:20 to 14:00.
fn well_attended() -> List<Event> {
  [urgent_a_opens()]
    + List.filled_by(8, turn => event(jan_4("09:20") + 40 * turn, "A", reply(:agent)))
}

test "extensions add up, and a rung that was reached isn't escalated again" {
  events = well_attended() + [
    event(jan_4("12:10"), "A", extend(60)),
    event(jan_4("12:20"), "A", extend(60)),
    event(jan_4("14:30"), "A", :resolve),
  ]
  expect ticket_in(demo_report(jan_4("12:30"), events), "A").responsible
    == Responsible { person: "Lee", rung: 1 }
  ticket = ticket_in(demo_report(jan_4("15:30"), events), "A")
  expect ticket.promises.last() is some(fix)
    and (fix.used, fix.target, fix.state) == (330, 360, :fulfilled(jan_4("14:30")))
  expect ticket.promises.all(it => it.breach is none)
  expect ticket.escalations.map(step => (step.at, step.person, step.promise))
    == [(jan_4("12:00"), "Lee", :fix)]
}

test "an extended fix escalates and is broken by its new target" {
  events = well_attended()
    + [event(jan_4("10:10"), "A", extend(60)), event(jan_4("13:30"), "A", transfer("billing"))]
  output = text_report.render(demo_report(jan_4("14:01"), events))
  expect output.contains("""
      ! fix: 301m of 300m, running; BROKEN at 2027-01-04T14:00:00Z with billing
      Escalated to Lee at 2027-01-04T12:45:00Z, for the fix
      Escalated to Max at 2027-01-04T14:00:00Z, for the fix
    """)
  expect output.contains("Age: 301m = support 270m + billing 31m + paused 0m\n")
}

test "an extension counts on a paused ticket, but not on a resolved one" {
  events = [
    urgent_a_opens(),
    event(jan_4("09:10"), "A", reply(:agent)),
    event(jan_4("09:20"), "A", :pause),
    event(jan_4("09:30"), "A", extend(60)),
    event(jan_4("10:00"), "A", :resume),
    event(jan_4("10:10"), "A", :resolve),
    event(jan_4("10:20"), "A", extend(each(500, 2_147_483_647))),
    event(jan_4("10:30"), "A", :reopen),
  ]
  ticket = ticket_in(demo_report(jan_4("10:40"), events), "A")
  expect ticket.promises[1..].map(it => (it.promise, it.used, it.target, it.state))
    == [(:update, 30, 60, :running(jan_4("11:10"))), (:fix, 40, 300, :running(jan_4("15:00")))]
  expect ticket.age == 100 and ticket.paused == 60
  expect ticket.charged == Map.of_pairs([("support", 40)])
}

test "a merge compares the extended deadline, and the fix that it brings can be extended" {
  merged = [
    urgent_a_opens(),
    event(jan_4("09:05"), "A", extend(120)),
    event(jan_4("09:10"), "B", open("urgent", "support")),
    event(jan_4("09:15"), "B", merge("A")),
  ]
  found = demo_report(jan_4("09:25"), merged + [event(jan_4("09:20"), "A", extend(30))])
  expect text_report.render(found).contains("""
      - fix: 15m of 360m, superseded in a merge
      - first reply: 25m of 30m, running
      - fix from B: 15m of 270m, running
    """)
  expect ticket_in(found, "A").promises.last()?.state == :running(jan_4("13:40"))
  expect demo_report(
    jan_4("09:25"),
    merged + [event(jan_4("09:20"), "B", extend(30))],
  ) fails replays.RefusedEvent { index: 4, refusal: :already_merged("B", "A") }
}

test "an extension in the fix's last minute saves it, and one a minute later changes nothing" {
  in_time = demo_report(jan_4("14:00"), well_attended() + [event(jan_4("13:00"), "A", extend(120))])
  expect ticket_in(in_time, "A").promises.last() is some(fix)
    and (fix.target, fix.state, fix.breach) == (360, :running(jan_4("15:00")), none)
  expect ticket_in(in_time, "A").responsible == Responsible { person: "Max", rung: 2 }
  too_late =
    demo_report(jan_4("14:00"), well_attended() + [event(jan_4("13:01"), "A", extend(120))])
  expect too_late == demo_report(jan_4("14:00"), well_attended())
  expect too_late.teams["support"].broken_promises == 1
}
