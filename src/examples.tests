// The desk lead's worked examples, which all use the demo's policy.
import ./clocks { Breach }
import ./desks
import ./history { Event }
import ./json_report
import ./minutes { Minute }
import ./policy
import ./reports { Deadline, Report, Responsible }
import ./samples {
  event, extend, merge, minute_at, moment, open, reply, report_under, ticket_in, transfer,
}
import ./text_report

const demo_policy: [u8] = embed "../demo/policy.json"

// These take a time of day on 4 January and 4 February 2027, in UTC.
fn jan_4(clock: Str) -> Minute { minute_at("2027-01-04T{clock}:00Z") }
fn feb_4(clock: Str) -> Minute { minute_at("2027-02-04T{clock}:00Z") }

fn demo_report(minute: Minute, events: [Event]) -> Report {
  report_under(policy.parse(demo_policy), minute, events)
}

// A customer comes back about a problem that was resolved, late, a month ago.
fn comeback() -> List<Event> {
  [
    event(jan_4("09:00"), "A", open("urgent", "support")),
    event(jan_4("09:10"), "A", reply(:agent)),
    event(jan_4("14:00"), "A", :resolve),
    event(feb_4("09:00"), "B", open("urgent", "billing")),
    event(feb_4("09:05"), "B", merge("A")),
  ]
}

test "a ticket that's merged into a resolved one isn't overdue since last month" {
  found = demo_report(feb_4("09:10"), comeback())
  expect text_report.render(found) == """
    As of 2027-02-04T09:10:00Z: 2 tickets, 2 broken promises

    A (urgent): running, with support
      Next deadline: first reply by 2027-02-04T09:30:00Z, in 20m
      Responsible: Sam
      Age: 44650m = support 305m + paused 44345m
      - first reply: 10m of 30m, fulfilled
      ! update: 290m of 60m, dropped on resolving; BROKEN at 2027-01-04T10:10:00Z with support
      ! fix: 300m of 240m, fulfilled; BROKEN at 2027-01-04T13:00:00Z with support
      - first reply from B: 10m of 30m, running
      - fix from B: 10m of 240m, running
      Escalated to Lee at 2027-01-04T09:55:00Z, for the update
      Escalated to Max at 2027-01-04T10:10:00Z, for the update
      Escalated to Lee at 2027-01-04T12:00:00Z, for the fix
      Escalated to Max at 2027-01-04T13:00:00Z, for the fix

    B (urgent): merged into A
      Age: 5m = billing 5m + paused 0m

    Team     Minutes  Broken promises
    support      305                2
    billing        5                0

    """
  expect ticket_in(found, "A").promises.map(listed => listed.state) == [
    :fulfilled(jan_4("09:10")),
    :dropped(jan_4("14:00")),
    :fulfilled(jan_4("14:00")),
    :running(feb_4("09:30")),
    :running(feb_4("13:00")),
  ]
}

test "the promises that a merge brings to a resolved ticket can be broken" {
  found = demo_report(feb_4("13:30"), comeback() + [event(feb_4("09:20"), "B", reply(:agent))])
  promises = ticket_in(found, "A").promises
  expect promises[3..].map(it => (it.promise, it.made_on, it.used, it.state, it.breach)) == [
    (:first_reply, "B", 20, :fulfilled(feb_4("09:20")), none),
    (:update, "A", 250, :running(feb_4("10:20")), Breach { due: feb_4("10:20"), team: "support" }),
    (:fix, "B", 270, :running(feb_4("13:00")), Breach { due: feb_4("13:00"), team: "support" }),
  ]
  expect found.teams["support"].broken_promises == 4 and found.teams["billing"].broken_promises == 0
}

// A paused ticket is merged into one that was resolved unanswered.
fn paused_comeback() -> List<Event> {
  [
    event(jan_4("09:00"), "A", open("urgent", "support")),
    event(jan_4("09:20"), "A", :resolve),
    event(jan_4("10:00"), "B", open("normal", "billing")),
    event(jan_4("10:02"), "B", reply(:agent)),
    event(jan_4("10:03"), "B", :pause),
    event(jan_4("10:05"), "B", merge("A")),
  ]
}

test "a resolved ticket takes the status and the clocks of a paused one" {
  ticket = ticket_in(demo_report(jan_4("10:10"), paused_comeback()), "A")
  expect ticket.status == :paused and ticket.next_deadline is none
  expect ticket.promises.map(it => (it.promise, it.made_on, it.used, it.target, it.state)) == [
    (:first_reply, "A", 20, 30, :dropped(jan_4("09:20"))),
    (:fix, "A", 20, 240, :fulfilled(jan_4("09:20"))),
    (:update, "B", 1, 480, :paused),
    (:fix, "B", 3, 1440, :paused),
  ]
  expect ticket.age == 70 and ticket.paused == 50
  expect ticket.charged == Map.of_pairs([("support", 20)])
}

test "a reopened ticket's old clocks count in a later merge" {
  found = demo_report(jan_4("10:10"), paused_comeback() + [event(jan_4("10:04"), "A", :reopen)])
  ticket = ticket_in(found, "A")
  expect ticket.status == :running
  expect ticket.next_deadline == Deadline { promise: :first_reply, due: jan_4("10:14") }
  expect ticket.responsible == Responsible { person: "Lee", rung: 1 }
  expect ticket.escalations.map(step => (step.at, step.person)) == [(jan_4("10:07"), "Lee")]
  expect ticket.promises.last() is some(fix)
    and (fix.promise, fix.made_on, fix.state) == (:fix, "A", :running(jan_4("13:44")))
  expect ticket_in(found, "B").promises.last() is some(lost)
    and (lost.promise, lost.state) == (:fix, :superseded(jan_4("10:05")))
}

// A ticket gets an automatic reply, and is paused.
fn brushed_off() -> List<Event> {
  [
    event(jan_4("09:00"), "A", open("urgent", "support")),
    event(jan_4("09:01"), "A", reply(:automation)),
    event(jan_4("09:01"), "A", :pause),
  ]
}

test "a paused ticket's first reply escalates, and is broken with the team that holds it" {
  found =
    demo_report(jan_4("10:00"), brushed_off() + [event(jan_4("09:25"), "A", transfer("billing"))])
  expect text_report.render(found) == """
    As of 2027-01-04T10:00:00Z: 1 ticket, 1 broken promise

    A (urgent): paused, with billing
      Next deadline: first reply by 2027-01-04T09:30:00Z, overdue
      Responsible: Max (rung 2)
      Age: 60m = support 1m + paused 59m
      ! first reply: 60m of 30m, running; BROKEN at 2027-01-04T09:30:00Z with billing
      - fix: 1m of 240m, paused
      Escalated to Lee at 2027-01-04T09:23:00Z, for the first reply
      Escalated to Max at 2027-01-04T09:30:00Z, for the first reply

    Team     Minutes  Broken promises
    support        1                0
    billing        0                1

    """
}

test "a paused ticket that's been answered has no next deadline" {
  found = demo_report(jan_4("10:00"), brushed_off() + [event(jan_4("09:30"), "A", reply(:agent))])
  ticket = ticket_in(found, "A")
  expect ticket.status == :paused and ticket.next_deadline is none
  expect ticket.responsible == Responsible { person: "Sam", rung: 0 }
  expect ticket.promises.map(it => (it.promise, it.used, it.target, it.state, it.breach)) == [
    (:first_reply, 30, 30, :fulfilled(jan_4("09:30")), none),
    (:update, 0, 60, :paused, none),
    (:fix, 1, 240, :paused, none),
  ]
}

test "resolving a paused ticket stops its first-reply clock" {
  closing = [event(jan_4("09:10"), "A", :resolve), event(jan_4("09:55"), "A", :reopen)]
  ticket = ticket_in(demo_report(jan_4("10:00"), brushed_off() + closing), "A")
  expect ticket.promises.map(it => (it.promise, it.used, it.state))
    == [(:first_reply, 15, :running(jan_4("10:15"))), (:fix, 6, :running(jan_4("13:54")))]
  expect ticket.age == 60 and ticket.paused == 54
  expect ticket.charged == Map.of_pairs([("support", 6)])
}

test "a paused ticket's next deadline is its first reply, even if a merge brought an overdue fix" {
  events = [
    event(jan_4("04:00"), "B", open("urgent", "billing")),
    event(jan_4("04:10"), "B", reply(:agent)),
    event(jan_4("08:30"), "B", :pause),
    event(jan_4("09:05"), "B", merge("A")),
  ]
  ticket = ticket_in(demo_report(jan_4("09:10"), brushed_off() + events), "A")
  expect ticket.status == :paused
  expect ticket.next_deadline == Deadline { promise: :first_reply, due: jan_4("09:30") }
}

fn urgent_a_opens() -> Event { event(jan_4("09:00"), "A", open("urgent", "support")) }

test "an extension puts off the fix, but not the update" {
  events = [
    urgent_a_opens(),
    event(jan_4("09:10"), "A", reply(:agent)),
    event(jan_4("09:40"), "A", extend(120)),
  ]
  found = demo_report(jan_4("10:00"), events)
  expect text_report.render(found).contains("""
      Next deadline: update by 2027-01-04T10:10:00Z, in 10m
      Responsible: Lee (rung 1)
      Age: 60m = support 60m + paused 0m
      - first reply: 10m of 30m, fulfilled
      - update: 50m of 60m, running
      - fix: 60m of 360m, running
    """)
  expect json_report.render(found).contains(
    `"target_minutes":360,"used_minutes":60,"working_hours":false,"state":"running",`
      + `"due":"2027-01-04T15:00:00Z"`
  )
}

// An agent replies every 40 minutes, from 09:20 to 14:00.
fn well_attended() -> List<Event> {
  [urgent_a_opens()]
    + List.filled_by(8, turn => event(jan_4("09:20") + 40 * turn, "A", reply(:agent)))
}

test "extensions add up, and a rung that was reached isn't escalated again" {
  events = well_attended() + [
    event(jan_4("12:10"), "A", extend(60)),
    event(jan_4("12:20"), "A", extend(60)),
    event(jan_4("14:30"), "A", :resolve),
  ]
  expect ticket_in(demo_report(jan_4("12:30"), events), "A").responsible
    == Responsible { person: "Lee", rung: 1 }
  ticket = ticket_in(demo_report(jan_4("15:30"), events), "A")
  expect ticket.promises.last() is some(fix)
    and (fix.used, fix.target, fix.state) == (330, 360, :fulfilled(jan_4("14:30")))
  expect ticket.promises.all(it => it.breach is none)
  expect ticket.escalations.map(step => (step.at, step.person, step.promise))
    == [(jan_4("12:00"), "Lee", :fix)]
}

test "an extended fix escalates and is broken by its new target" {
  events = well_attended()
    + [event(jan_4("10:10"), "A", extend(60)), event(jan_4("13:30"), "A", transfer("billing"))]
  output = text_report.render(demo_report(jan_4("14:01"), events))
  expect output.contains("""
      ! fix: 301m of 300m, running; BROKEN at 2027-01-04T14:00:00Z with billing
      Escalated to Lee at 2027-01-04T12:45:00Z, for the fix
      Escalated to Max at 2027-01-04T14:00:00Z, for the fix
    """)
  expect output.contains("Age: 301m = support 270m + billing 31m + paused 0m\n")
}

test "an extension counts on a paused ticket, but not on a resolved one" {
  events = [
    urgent_a_opens(),
    event(jan_4("09:10"), "A", reply(:agent)),
    event(jan_4("09:20"), "A", :pause),
    event(jan_4("09:30"), "A", extend(60)),
    event(jan_4("10:00"), "A", :resume),
    event(jan_4("10:10"), "A", :resolve),
    event(jan_4("10:20"), "A", extend(each(500, 2_147_483_647))),
    event(jan_4("10:30"), "A", :reopen),
  ]
  ticket = ticket_in(demo_report(jan_4("10:40"), events), "A")
  expect ticket.promises[1..].map(it => (it.promise, it.used, it.target, it.state))
    == [(:update, 30, 60, :running(jan_4("11:10"))), (:fix, 40, 300, :running(jan_4("15:00")))]
  expect ticket.age == 100 and ticket.paused == 60
  expect ticket.charged == Map.of_pairs([("support", 40)])
}

test "a merge compares the extended deadline, and the fix that it brings can be extended" {
  merged = [
    urgent_a_opens(),
    event(jan_4("09:05"), "A", extend(120)),
    event(jan_4("09:10"), "B", open("urgent", "support")),
    event(jan_4("09:15"), "B", merge("A")),
  ]
  found = demo_report(jan_4("09:25"), merged + [event(jan_4("09:20"), "A", extend(30))])
  expect text_report.render(found).contains("""
      - fix: 15m of 360m, superseded in a merge
      - first reply: 25m of 30m, running
      - fix from B: 15m of 270m, running
    """)
  expect ticket_in(found, "A").promises.last()?.state == :running(jan_4("13:40"))
  expect demo_report(
    jan_4("09:25"),
    merged + [event(jan_4("09:20"), "B", extend(30))],
  ) fails desks.RefusedEvent { index: 4, refusal: :already_merged("B", "A") }
}

test "an extension in the fix's last minute saves it, and one a minute later changes nothing" {
  in_time = demo_report(jan_4("14:00"), well_attended() + [event(jan_4("13:00"), "A", extend(120))])
  expect ticket_in(in_time, "A").promises.last() is some(fix)
    and (fix.target, fix.state, fix.breach) == (360, :running(jan_4("15:00")), none)
  expect ticket_in(in_time, "A").responsible == Responsible { person: "Max", rung: 2 }
  too_late =
    demo_report(jan_4("14:00"), well_attended() + [event(jan_4("13:01"), "A", extend(120))])
  expect too_late == demo_report(jan_4("14:00"), well_attended())
  expect too_late.teams["support"].broken_promises == 1
}

// An urgent ticket duplicates a normal one.
fn duplicate_pair() -> List<Event> {
  [
    event(jan_4("09:00"), "A", open("normal", "support")),
    event(jan_4("09:05"), "B", open("urgent", "support")),
  ]
}

test "a duplicate that's closed as it's merged keeps its promises, whichever is written first" {
  closing = event(jan_4("09:10"), "B", :resolve)
  merger = event(jan_4("09:10"), "B", merge("A"))
  found = demo_report(jan_4("14:00"), duplicate_pair() + each([closing, merger], [merger, closing]))
  output = text_report.render(found)
  expect output.contains("""
      ! first reply from B: 295m of 30m, running; BROKEN at 2027-01-04T09:35:00Z with support
      ! fix from B: 295m of 240m, running; BROKEN at 2027-01-04T13:05:00Z with support
    """)
  expect output.contains("B (urgent): merged into A\n  Age: 5m = support 5m + paused 0m\n\n")
  expect found.teams["support"] == reports.TeamReport { charged: 305, broken_promises: 2 }
}

test "a resolution that's any earlier than the merge is a real one" {
  closing = event(jan_4("09:10"), "B", :resolve)
  merger = Event { ..event(0, "B", merge("A")), at: closing.at + each(1us, 1s) }
  found = demo_report(jan_4("14:00"), duplicate_pair() + [closing, merger])
  expect text_report.render(found).contains("B (urgent): resolved, then merged into A\n")
  expect ticket_in(found, "B").promises.last() is some(fix)
    and (fix.used, fix.target, fix.state) == (5, 240, :fulfilled(jan_4("09:10")))
  expect ticket_in(found, "A").promises[0].breach == Breach { due: jan_4("11:00"), team: "support" }
  expect found.teams["support"].broken_promises == 1
}

test "a paused duplicate that's closed as it's merged brings its paused clocks" {
  events = duplicate_pair() + [
    event(jan_4("09:06"), "A", reply(:agent)),
    event(jan_4("09:06"), "B", reply(:agent)),
    event(jan_4("09:08"), "A", :pause),
    event(jan_4("09:08"), "B", :pause),
    event(jan_4("09:10"), "B", :resolve),
    event(jan_4("09:10"), "B", merge("A")),
  ]
  ticket = ticket_in(demo_report(jan_4("10:00"), events), "A")
  expect ticket.status == :paused and ticket.next_deadline is none
  expect ticket.promises.last_items(2)
      .map(it => (it.promise, it.made_on, it.used, it.target, it.state))
    == [(:update, "B", 2, 60, :paused), (:fix, "B", 3, 240, :paused)]
  expect ticket.age == 60 and ticket.paused == 52
  expect ticket.charged == Map.of_pairs([("support", 8)])
}

test "a survivor's resolution at the time of a merge is replayed as written" {
  events = [
    urgent_a_opens(),
    event(jan_4("09:05"), "B", open("normal", "support")),
    event(jan_4("09:10"), "A", :resolve),
    event(jan_4("09:10"), "B", merge("A")),
  ]
  ticket = ticket_in(demo_report(jan_4("09:30"), events), "A")
  expect ticket.status == :running
  expect ticket.next_deadline == Deadline { promise: :first_reply, due: jan_4("11:05") }
  expect ticket.promises.map(it => (it.promise, it.made_on, it.used, it.target, it.state)) == [
    (:first_reply, "A", 10, 30, :dropped(jan_4("09:10"))),
    (:fix, "A", 10, 240, :fulfilled(jan_4("09:10"))),
    (:first_reply, "B", 25, 120, :running(jan_4("11:05"))),
    (:fix, "B", 25, 1440, :running(jan_4("09:05") + 1440)),
  ]
}

test "a live desk takes a duplicate's resolution as it's passed" {
  var desk = desks.replay(policy.parse(demo_policy), duplicate_pair(), moment(jan_4("09:05")))
  desk.apply(event(jan_4("09:10"), "B", :resolve))
  desk.apply(event(jan_4("09:10"), "B", merge("A")))
  expect ticket_in(reports.report(desk, moment(jan_4("14:00"))), "B").status == :resolved
}

// An automatic reply has a mistyped year.
fn mistyped() -> List<Event> {
  [
    urgent_a_opens(),
    event(minute_at("2072-01-04T09:01:00Z"), "A", reply(:automation)),
    event(jan_4("09:10"), "B", open("urgent", "support")),
  ]
}

fn live_desk(events: [Event]) -> desks.Desk {
  var desk = desks.Desk.new(policy.parse(demo_policy))
  for next in events { desk.apply(next) }
  desk
}

test "after a mistyped date, a live desk refuses an earlier event, and gives that date" {
  var desk = live_desk(mistyped()[..2]), message = ""
  desk.apply(mistyped()[2]) catch e { message = e.message() }
  expect message.contains("2072-01-04T09:01:00Z")
}

test "after a mistyped date, a live desk refuses an earlier report, and gives that date" {
  desk = live_desk(mistyped()[..2])
  var message = ""
  _ = reports.report(desk, moment(jan_4("09:20"))) catch e { message = e.message() }
  expect message.contains("2072-01-04T09:01:00Z")
  expect reports.report(desk, mistyped()[1].at).tickets.map(ticket => ticket.id) == ["A"]
}

test "a replay leaves a mistyped date out, and gives a desk that can go on" {
  var desk = desks.replay(policy.parse(demo_policy), mistyped(), moment(jan_4("09:20")))
  expect reports.report(desk, moment(jan_4("09:20"))).tickets.map(ticket => ticket.id) == ["A", "B"]
  desk.apply(event(jan_4("09:30"), "B", reply(:agent)))
}

test "a live desk refuses a repeated extension, but not another ticket's like it" {
  extension = event(jan_4("09:10"), "A", extend(60))
  opens_b = event(jan_4("09:00"), "B", open("urgent", "support"))
  var desk =
    live_desk([urgent_a_opens(), opens_b, extension, event(jan_4("09:10"), "A", reply(:agent))])
  expect desk.apply(extension) fails :repeated_extension("A", none)
  desk.apply(Event { ..extension, ticket: "B" })
  found = reports.report(desk, moment(jan_4("10:00")))
  expect found.tickets.map(ticket => ticket.promises.last()?.target) == [300, 300]
}

test "a pause and a resumption at the same time are replayed as written" {
  events: List<Event> = [
    urgent_a_opens(),
    event(jan_4("09:10"), "A", reply(:agent)),
    event(jan_4("09:20"), "A", :pause),
    event(jan_4("09:20"), "A", :resume),
  ]
  oldest_first = ticket_in(demo_report(jan_4("14:00"), events), "A")
  expect oldest_first.status == :running
  expect oldest_first.promises.map(it => it.breach?.due) == [none, jan_4("10:10"), jan_4("13:00")]
  newest_first = ticket_in(demo_report(jan_4("14:00"), events.reversed()), "A")
  expect newest_first.status == :paused and newest_first.promises.all(it => it.breach is none)
  expect newest_first.age == 300 and newest_first.paused == 280
  expect newest_first.charged == Map.of_pairs([("support", 20)])
}

test "a resolved ticket that's merged away brings no update interval" {
  events = duplicate_pair() + [
    event(jan_4("09:06"), "B", :resolve),
    event(jan_4("09:10"), "B", merge("A")),
    event(jan_4("09:20"), "A", reply(:agent)),
  ]
  expect ticket_in(demo_report(jan_4("09:30"), events), "A").next_deadline
    == Deadline { promise: :update, due: jan_4("09:20") + 480 }
}
