// Replays a help desk's history into a clock for each promise, and reports on its deadlines,
// escalations and broken promises. This is all that callers can use. The modules in src/ describe
// each type, and have the claims.
pub module

import json
import ./src/calendars
import ./src/clocks
import ./src/desks
import ./src/history
import ./src/hours
import ./src/json_report
import ./src/minutes
import ./src/policy
import ./src/refusals
import ./src/replays
import ./src/reports
import ./src/text_report
import ./src/tickets

// What the desk promises.
pub type Policy = policy.Policy
pub type Targets = policy.Targets
pub type Target = policy.Target
pub type Ladder = policy.Ladder
pub type Percent = policy.Percent
pub type Team = policy.Team
pub type Name = policy.Name

// When the desk is open. A policy holds its hours as `Calendar.new(hours)`.
pub type Calendar = calendars.Calendar
pub type Hours = hours.Hours
pub type ZoneName = hours.ZoneName
pub type Week = hours.Week
pub type Day = hours.Day
pub type SpanText = hours.SpanText

// Reads a policy from JSON.
pub fn parse_policy(source: [u8]) -> Policy fails json.Error { policy.parse(source) }

// What happened to its tickets.
pub type History = history.History
pub type BadLine = history.BadLine
pub type Event = history.Event
pub type Action = history.Action
pub type Opening = history.Opening
pub type Reply = history.Reply
pub type Author = tickets.Author
pub type Transfer = history.Transfer
pub type Assignment = history.Assignment
pub type Merge = history.Merge
pub type Extension = history.Extension

// The start of the year 1, in UTC.
pub const earliest_time: Moment = history.earliest_time

// A time from `earliest_time` on. A field of this type refuses an earlier one as a history does.
pub type InputTime = history.InputTime

// Reads a history that has one JSON event on each line. A time before `earliest_time` is refused.
pub fn parse_history(source: [u8]) -> History fails BadLine { history.parse(source) }

// The tickets as those events leave them.
pub type Desk = desks.Desk
pub type Refusal = refusals.Refusal
pub type RefusedEvent = replays.RefusedEvent

// Replays the events that happened up to and including `until`, in order of time. Those at the same
// moment keep their order, except that openings go first, and a `resolve` goes last if its ticket
// is merged away at that moment. So reverse a list that's newest first.
pub fn replay(take rules: Policy, events: [Event], until: Moment) -> Desk fails RefusedEvent {
  replays.replay(rules, events, until)
}

// What the desk's lead wants to know.
pub type Report = reports.Report
pub type TeamReport = reports.TeamReport
pub type TicketReport = reports.TicketReport
pub type Status = tickets.Status
pub type Responsible = reports.Responsible
pub type Deadline = reports.Deadline
pub type PromiseReport = reports.PromiseReport
pub type Promise = clocks.Promise
pub type ClockState = reports.ClockState
pub type Breach = clocks.Breach
pub type EscalationReport = reports.EscalationReport
pub type Minute = minutes.Minute

// Reports on a desk as it stands at `as_of`. A time before its last event is refused.
pub fn report(desk: Desk, as_of: Moment) -> Report fails Refusal { reports.report(desk, as_of) }

pub fn render_text(findings: Report) -> Text { text_report.render(findings) }
pub fn render_json(findings: Report) -> Text { json_report.render(findings) }

// Formats one of a report's times as RFC 3339 does.
pub fn timestamp(minute: Minute) -> Text { minutes.timestamp(minute) }
