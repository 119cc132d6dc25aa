// Writes a report for programs to read. Every field is always there, and null if it doesn't apply.
import json
import ./minutes { Minute, timestamp }
import ./reports { EscalationReport, PromiseReport, Report, TicketReport }

pub fn render(report: Report) -> Text {
  teams = report.teams.map((name, team) => {
    json.object()
      .text("team", name)
      .int("charged_minutes", team.charged)
      .int("broken_promises", team.broken_promises)
      .finish()
  })

  json.object()
    .text("as_of", timestamp(report.as_of))
    .raw_list("tickets", report.tickets.map(ticket_json))
    .raw_list("teams", teams)
    .finish()
}

fn ticket_json(ticket: TicketReport) -> Text {
  json.object()
    .text("id", ticket.id)
    .text("priority", ticket.priority)
    .text("status", ticket.status.name)
    .opt_text("merged_into", ticket.merged_into)
    .text("team", ticket.team)
    .opt_text("responsible", ticket.responsible?.person)
    .int("rung", ticket.responsible?.rung)
    .opt_text("next_deadline", optional_time(ticket.next_deadline?.due))
    .opt_text("next_promise", ticket.next_deadline.map(next => copy next.promise.name))
    .int("age_minutes", ticket.age)
    .put("charged_minutes", ticket.charged)
    .int("paused_minutes", ticket.paused)
    .int("out_of_hours_minutes", ticket.out_of_hours)
    .raw_list("promises", ticket.promises.map(promise_json))
    .raw_list("escalations", ticket.escalations.map(escalation_json))
    .finish()
}

fn promise_json(promise: PromiseReport) -> Text {
  (state, due, stopped_at): (Str, Minute?, Minute?) = match promise.state {
    :running(due_at) => ("running", due_at, none)
    :paused => ("paused", none, none)
    :fulfilled(at) => ("fulfilled", none, at)
    :dropped(at) => ("dropped", none, at)
    :superseded(at) => ("superseded", none, at)
  }

  json.object()
    .text("promise", promise.promise.name)
    .text("made_on", promise.made_on)
    .text("started_at", timestamp(promise.started_at))
    .int("target_minutes", promise.target)
    .int("used_minutes", promise.used)
    .bool("working_hours", promise.working_hours)
    .text("state", state)
    .opt_text("due", optional_time(due))
    .opt_text("stopped_at", optional_time(stopped_at))
    .opt_text("broken_at", optional_time(promise.breach?.due))
    .opt_text("broken_with", promise.breach?.team)
    .finish()
}

fn escalation_json(step: EscalationReport) -> Text {
  json.object()
    .text("at", timestamp(step.at))
    .text("promise", step.promise.name)
    .int("rung", step.rung)
    .text("person", step.person)
    .finish()
}

fn optional_time(minute: Minute?) -> Text? { timestamp(try minute) }
