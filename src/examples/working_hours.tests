// The desk lead's worked examples of working hours, in New York in 2027.
import ../calendars { Calendar }
import ../clocks { Breach }
import ../history { Event }
import ../hours { Hours, Week }
import ../json_report
import ../minutes { Minute }
import ../policy { Policy }
import ../replays
import ../reports { Report }
import ../samples {
  event, extend, merge, minute_at, open, reply, report_under, ticket_in, transfer,
}
import ../text_report
import ./demo { demo_policy, jan_4, urgent_a_opens }

const hours_policy: Str = embed "../../demo/working_hours.json"

// Takes a day of January, and a time of day in New York.
fn local(day: Int, clock: Str) -> Minute { minute_at("2027-01-{day.zero_pad(2)}T{clock}:00-05:00") }

const friday = 8
const saturday = 9
const monday = 11
const tuesday = 12

fn hours_report(minute: Minute, events: [Event]) -> Report {
  report_under(policy.parse(hours_policy), minute, events)
}

fn normal_a_opens(minute: Minute) -> Event { event(minute, "A", open("normal", "support")) }

test "a weekend breaks no promise" {
  events = [
    normal_a_opens(local(friday, "16:55")),
    event(local(monday, "09:05"), "A", reply(:agent)),
  ]
  found = hours_report(local(monday, "09:10"), events)
  expect text_report.render(found) == """
    As of 2027-01-11T09:10:00-05:00: 1 ticket, 0 broken promises

    A (normal): running, with support
      Next deadline: update by 2027-01-12T09:05:00-05:00, in 1435m
      Responsible: Sam
      Age: 3855m = support 15m + paused 3840m (3840m out of hours)
      - first reply: 10m of 120m in working hours, fulfilled
      - update: 5m of 480m in working hours, running
      - fix: 15m of 1440m in working hours, running

    Team     Minutes  Broken promises
    support       15                0
    billing        0                0

    """
  expect ticket_in(found, "A").promises[2].state == :running(local(13, "16:55"))
  output = json_report.render(found)
  expect output.contains(`"as_of":"2027-01-11T14:10:00Z"`)
  expect output.contains(`"next_deadline":"2027-01-12T14:05:00Z"`)
  expect output.contains(`"out_of_hours_minutes":3840`)
  expect output.count(`"working_hours":true`) == 3
}

test "a ticket that's opened before a holiday waits for the next opening" {
  ticket = ticket_in(hours_report(local(19, "09:30"), [normal_a_opens(local(16, "10:00"))]), "A")
  expect ticket.promises.map(it => it.state)
    == [:running(local(19, "11:00")), :running(local(22, "09:00"))]
  expect (ticket.age, ticket.paused, ticket.out_of_hours) == (4290, 4260, 4260)
  expect ticket.charged == Map.of_pairs([("support", 30)])
}

test "hours that no priority counts only set the text's time zone" {
  calendar =
    Calendar.new(Hours { time_zone: "America/New_York", week: Week { mon: ["09:00-17:00"] } })
  rules = Policy { ..demo_policy(), hours: calendar }
  output = text_report.render(report_under(rules, jan_4("09:10"), [urgent_a_opens()]))
  expect output.contains("Next deadline: first reply by 2027-01-04T04:30:00-05:00, in 20m\n")
  expect output.contains("Age: 10m = support 10m + paused 0m\n")
  expect not output.contains("in working hours")
}

fn used_up_at_closing() -> List<Event> {
  [normal_a_opens(local(friday, "15:00")), event(local(friday, "18:00"), "A", transfer("billing"))]
}

test "a target that's used up at closing is due at the next opening" {
  as_of = each(local(saturday, "12:00"), local(monday, "09:00"))
  ticket = ticket_in(hours_report(as_of, used_up_at_closing()), "A")
  first = ticket.promises[0]
  expect (first.used, first.state, first.breach) == (120, :running(local(monday, "09:00")), none)
  expect ticket.escalations.map(step => (step.at, step.person))
    == [(local(friday, "16:30"), "Lee"), (local(friday, "17:00"), "Max")]
  expect ticket.status == :running and ticket.responsible?.person == "Max"
  expect ticket.charged == Map.of_pairs([("support", 120)])
}

test "a reply in the opening's own minute is on time" {
  events = used_up_at_closing() + [event(local(monday, "09:00"), "A", reply(:agent))]
  expect ticket_in(hours_report(local(monday, "10:00"), events), "A").promises[0].breach is none
}

test "the team that had the last working minute is blamed" {
  output = text_report.render(hours_report(local(monday, "09:01"), used_up_at_closing()))
  expect output.contains("""
      Next deadline: first reply by 2027-01-11T09:00:00-05:00, overdue
      Responsible: Max (rung 2)
      Age: 3961m = support 120m + billing 1m + paused 3840m (3840m out of hours)
      ! first reply: 121m of 120m in working hours, running; BROKEN at 2027-01-11T09:00:00-05:00 with support
      - fix: 121m of 1440m in working hours, running
      Escalated to Lee at 2027-01-08T16:30:00-05:00, for the first reply
      Escalated to Max at 2027-01-08T17:00:00-05:00, for the first reply
    """)
}

test "minutes spent paused or resolved aren't out of hours" {
  events = [
    normal_a_opens(local(friday, "11:30")),
    event(local(friday, "11:45"), "A", :pause),
    event(local(saturday, "10:00"), "A", reply(:agent)),
    event(local(saturday, "11:00"), "A", reply(:customer)),
    event(local(monday, "10:00"), "A", :resolve),
    event(local(monday, "20:00"), "A", :reopen),
  ]
  ticket = ticket_in(hours_report(local(tuesday, "10:00"), events), "A")
  expect ticket.promises.map(it => (it.used, it.state, it.breach)) == [
    (
      270,
      :fulfilled(local(saturday, "10:00")),
      Breach { due: local(friday, "14:30"), team: "support" },
    ),
    (120, :running(local(tuesday, "16:00")), none),
    (135, :running(local(14, "15:45")), none),
  ]
  expect (ticket.age, ticket.paused, ticket.out_of_hours) == (5670, 5535, 3540)
  expect ticket.charged == Map.of_pairs([("support", 135)])
}

test "a merge keeps the clock that's due first, not the one with fewer minutes left" {
  events = [
    normal_a_opens(local(friday, "15:10")),
    event(local(friday, "18:00"), "B", open("urgent", "billing")),
    event(local(friday, "18:10"), "B", merge("A")),
    event(local(friday, "18:20"), "A", reply(:agent)),
  ]
  ticket = ticket_in(hours_report(local(friday, "20:00"), events), "A")
  expect ticket.promises.map(it => (it.made_on, it.used, it.target, it.working_hours, it.state))
    == [
      ("A", 110, 120, true, :superseded(local(friday, "18:10"))),
      ("A", 110, 1440, true, :superseded(local(friday, "18:10"))),
      ("B", 20, 30, false, :fulfilled(local(friday, "18:20"))),
      ("A", 100, 60, false, :running(local(friday, "19:20"))),
      ("B", 120, 240, false, :running(local(friday, "22:00"))),
    ]
  expect ticket.promises.filter_map(it => it.breach)
    == [Breach { due: local(friday, "19:20"), team: "support" }]
  expect (ticket.age, ticket.paused, ticket.out_of_hours) == (290, 70, 70)
  expect ticket.charged == Map.of_pairs([("support", 220)])
}

test "a clock that a merge carries counts as it did before" {
  events = [
    normal_a_opens(local(friday, "14:50")),
    event(local(friday, "16:30"), "B", open("urgent", "billing")),
    event(local(friday, "16:35"), "A", merge("B")),
  ]
  found = hours_report(local(friday, "18:00"), events)
  expect text_report.render(found).contains("""
      Age: 90m = billing 90m + paused 0m
      - first reply: 5m of 30m, superseded in a merge
      ! first reply from A: 130m of 120m in working hours, running; BROKEN at 2027-01-08T16:50:00-05:00 with billing
      - fix: 90m of 240m, running
    """)
  expect ticket_in(found, "B").promises.last()?.state == :running(local(friday, "20:30"))
}

test "a survivor takes the update interval with fewer minutes, and round the clock in a tie" {
  (urgent_minutes, target, working_hours) =
    each((479, 479, false), (480, 480, false), (481, 480, true))
  (from, into) = each(("A", "B"), ("B", "A"))
  rules = policy.parse(hours_policy.replace(": 60,", ": {urgent_minutes},"))
  now = local(friday, "18:00")
  events = [
    normal_a_opens(now),
    event(now, "B", open("urgent", "billing")),
    event(now, from, merge(into)),
    event(now, into, reply(:agent)),
  ]
  promises = ticket_in(report_under(rules, now, events), into).promises
  expect promises.filter(it => it.promise is :update).map(it => (it.target, it.working_hours))
    == [(target, working_hours)]
}

test "a deadline after daylight saving starts is in the new local time" {
  events = [normal_a_opens(minute_at("2027-03-12T16:00:00-05:00"))]
  output = text_report.render(hours_report(minute_at("2027-03-14T12:00:00-04:00"), events))
  expect output.contains("Next deadline: first reply by 2027-03-15T10:00:00-04:00, in 1320m\n")
  expect output.contains("Age: 2580m = support 60m + paused 2520m (2520m out of hours)\n")
}

test "a skipped hour doesn't count, and a repeated one counts twice" {
  (before_week, _) = hours_policy.cut_text(`"week"`)
  rules = policy.parse(before_week + `"week": {"sun": ["01:00-03:00"]}}}`)
  spring = [normal_a_opens(minute_at("2027-03-14T00:00:00-05:00"))]
  skipped = ticket_in(report_under(rules, minute_at("2027-03-14T12:00:00-04:00"), spring), "A")
  expect skipped.promises[0].used == 60
  autumn = [normal_a_opens(minute_at("2027-11-07T00:00:00-04:00"))]
  repeated = ticket_in(report_under(rules, minute_at("2027-11-07T12:00:00-05:00"), autumn), "A")
  expect repeated.promises[0].used == 180
  expect repeated.promises[0].breach?.due == minute_at("2027-11-07T02:00:00-05:00")
}

test "the longest target is due in ten years, and a day later for the holiday" {
  rules = policy.parse(hours_policy.replace("1440", "1216800"))
  found = report_under(rules, local(monday, "09:00"), [normal_a_opens(local(monday, "09:00"))])
  expect ticket_in(found, "A").promises[1].state == :running(minute_at("2036-12-30T09:00:00-05:00"))
}

fn extended_on_saturday(extra: policy.Target) -> List<Event> {
  [normal_a_opens(local(friday, "16:55")), event(local(saturday, "10:00"), "A", extend(extra))]
}

test "an extension gives a working-hours fix working minutes" {
  found = hours_report(local(monday, "09:10"), extended_on_saturday(480))
  expect text_report.render(found).contains("- fix: 15m of 1920m in working hours, running\n")
  expect ticket_in(found, "A").promises.map(it => it.state)
    == [:running(local(monday, "10:55")), :running(local(14, "16:55"))]
}

test "a working-hours fix may be extended to 520 working weeks, and no more" {
  now = local(monday, "09:10")
  expect ticket_in(hours_report(now, extended_on_saturday(1_215_360)), "A").promises[1].target
    == 1_216_800
  expect hours_report(now, extended_on_saturday(1_215_361)) fails replays.RefusedEvent {
    index: 1,
    refusal: :extended_too_far("A", 1_216_800),
  }
}

test "an extension's limit goes by how the fix counts, and not by the ticket's priority" {
  now = local(friday, "16:55")
  both: List<Event> = [normal_a_opens(now), event(now, "B", open("urgent", "billing"))]
  urgent_fix = both + [event(now, "B", merge("A")), event(now, "A", extend(2_000_000))]
  expect ticket_in(hours_report(now, urgent_fix), "A").promises.last()?.target == 2_000_240
  working_fix = both + [
    event(now, "B", extend(10_000)),
    event(now, "A", merge("B")),
    event(now, "B", extend(2_000_000)),
  ]
  expect hours_report(now, working_fix) fails replays.RefusedEvent {
    index: 4,
    refusal: :extended_too_far("B", 1_216_800),
  }
}

test "a fix that's used up at closing can be extended until the next opening" {
  as_of = each(local(13, "17:00"), local(14, "09:00"))
  events = [
    normal_a_opens(local(monday, "09:00")),
    event(as_of, "A", transfer("billing")),
    event(as_of, "A", extend(30)),
  ]
  expect ticket_in(hours_report(local(14, "10:00"), events), "A").promises[1].breach
    == Breach { due: local(14, "09:30"), team: "billing" }
}

test "an extension charges nobody, but the fix that a later merge keeps may count other minutes" {
  both: List<Event> = [
    normal_a_opens(local(friday, "14:00")),
    event(local(friday, "16:00"), "B", open("urgent", "billing")),
  ]
  extension = event(local(friday, "16:05"), "B", extend(10_000))
  merger = event(local(friday, "16:10"), "A", merge("B"))
  billed = [both, both + [extension], both + [merger], both + [extension, merger]].map(
    events => hours_report(local(friday, "18:00"), events).teams["billing"].charged
  )
  expect billed == [120, 120, 120, 60]
}
