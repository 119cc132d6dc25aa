// Writes a report for people to read.
import printf
import tzdata
import unicode
import zone { Zone }
import ./minutes { Minute }
import ./reports { ClockState, Deadline, PromiseReport, Report, TicketReport }

pub fn render(report: Report) -> Text {
  local = report.time_zone.map(name => tzdata.load(name) else panic("a ZoneName is known"))
  tickets = report.tickets.size.with_noun("ticket", "tickets")
  broken = report.teams.values().sum(team => team.broken_promises)
  promises = broken.with_noun("broken promise", "broken promises")
  var out = "As of {timestamp(report.as_of, local)}: {tickets}, {promises}\n"
  for ticket in report.tickets {
    out.add("\n")

    // Names come from outside, and mustn't be able to forge a line or drive the terminal.
    for line in ticket_lines(ticket, report.as_of, local) {
      out.add("{printf.replace_control_chars(line)}\n")
    }
  }

  var rows: List<List<Text>> = [["Team", "Minutes", "Broken promises"]]
  for name, team in report.teams {
    rows.push([name, "{team.charged}", "{team.broken_promises}"])
  }

  out.add("\n{unicode.format_table(rows, [:left, :right, :right])}")
  out
}

fn timestamp(minute: Minute, local: Zone?) -> Text {
  minutes.local_timestamp(minute, local else return minutes.timestamp(minute))
}

fn ticket_lines(ticket: TicketReport, now: Minute, local: Zone?) -> List<Text> {
  var lines: List<Text> = ["{ticket.id} ({ticket.priority}): {standing(ticket)}"]
  if ticket.next_deadline is some(next) {
    lines.push("  Next deadline: {deadline(next, now, local)}")
  }

  if ticket.responsible is some(responsible) {
    rung = if responsible.rung > 0 { " (rung {responsible.rung})" } else { "" }
    lines.push("  Responsible: {responsible.person}{rung}")
  }

  var shares = ticket.charged.map((team, spent) => "{team} {spent}m")
  closed = if ticket.out_of_hours > 0 { " ({ticket.out_of_hours}m out of hours)" } else { "" }
  shares.push("paused {ticket.paused}m{closed}")
  lines.push("  Age: {ticket.age}m = {shares.join(" + ")}")

  for promise in ticket.promises { lines.push("  {promise_line(promise, ticket.id, local)}") }
  for step in ticket.escalations {
    when = timestamp(step.at, local)
    lines.push("  Escalated to {step.person} at {when}, for the {step.promise.title}")
  }

  lines
}

fn standing(ticket: TicketReport) -> Text {
  into = ticket.merged_into else return "{ticket.status.name}, with {ticket.team}"
  if ticket.status is :resolved {
    "resolved, then merged into {into}"
  } else {
    "merged into {into}"
  }
}

fn deadline(next: Deadline, now: Minute, local: Zone?) -> Text {
  distance = if next.due < now { "overdue" } else { "in {next.due - now}m" }
  "{next.promise.title} by {timestamp(next.due, local)}, {distance}"
}

fn promise_line(promise: PromiseReport, ticket: Str, local: Zone?) -> Text {
  origin = if promise.made_on == ticket { "" } else { " from {promise.made_on}" }
  counting = if promise.working_hours { " in working hours" } else { "" }
  usage = "{promise.used}m of {promise.target}m{counting}"
  line = "{promise.promise.title}{origin}: {usage}, {describe(promise.state)}"
  breach = promise.breach else return "- {line}"
  "! {line}; BROKEN at {timestamp(breach.due, local)} with {breach.team}"
}

fn describe(state: ClockState) -> Text {
  match state {
    :running(_) => "running"
    :paused => "paused"
    :fulfilled(_) => "fulfilled"
    :dropped(_) => "dropped on resolving"
    :superseded(_) => "superseded in a merge"
  }
}
