import ./history { Event }
import ./samples { event, merge, open, reply, sample_report, transfer }

fn render_at(minute: Minute, events: [Event]) -> Text { render(sample_report(minute, events)) }

test "a report shows a broken promise that a merge carried" {
  events = [
    event(0, "A", open("high", "support")),
    event(5, "B", open("low", "support")),
    event(10, "A", merge("B")),
    event(25, "B", transfer("billing")),
    event(40, "B", reply(:agent)),
  ]
  expect render_at(50, events) == """
    As of 1970-01-01T00:50:00Z: 2 tickets, 1 broken promise

    B (low): running, with billing
      Next deadline: update by 1970-01-01T01:40:00Z, in 50m
      Responsible: Bea
      Age: 45m = support 20m + billing 25m + paused 0m
      - first reply: 5m of 120m, superseded in a merge
      - fix: 5m of 300m, superseded in a merge
      ! first reply from A: 40m of 30m, fulfilled; BROKEN at 1970-01-01T00:30:00Z with billing
      - update: 10m of 60m, running
      - fix from A: 50m of 240m, running
      Escalated to Lee at 1970-01-01T00:23:00Z, for the first reply
      Escalated to Max at 1970-01-01T00:30:00Z, for the first reply

    A (high): merged into B
      Age: 10m = support 10m + paused 0m

    Team     Minutes  Broken promises
    support       30                0
    billing       25                1

    """
}

test "a report shows what a pause and a resolution do to each promise" {
  events = [
    event(0, "A", open("high", "support")),
    event(0, "B", open("low", "billing")),
    event(10, "A", :resolve),
    event(15, "B", :pause),
    event(20, "A", merge("B")),
  ]
  expect render_at(50, events) == """
    As of 1970-01-01T00:50:00Z: 2 tickets, 0 broken promises

    B (low): paused, with billing
      Next deadline: first reply by 1970-01-01T02:00:00Z, in 70m
      Responsible: Bea
      Age: 50m = billing 15m + paused 35m
      - first reply: 50m of 120m, running
      - fix: 15m of 300m, paused

    A (high): resolved, then merged into B
      Age: 10m = support 10m + paused 0m
      - first reply: 10m of 30m, dropped on resolving
      - fix: 10m of 240m, fulfilled

    Team     Minutes  Broken promises
    support       10                0
    billing       15                0

    """
}

test "a deadline is overdue only once it has passed" {
  events = [event(0, "A", open("high", "support"))]
  expect render_at(30, events).contains("first reply by 1970-01-01T00:30:00Z, in 0m\n")
  expect render_at(31, events).contains("first reply by 1970-01-01T00:30:00Z, overdue\n")
}

test "a ticket's name can't start a line of its own" {
  expect not render_at(1, [event(0, "A\nB", open("high", "support"))]).contains("\nB")
}
