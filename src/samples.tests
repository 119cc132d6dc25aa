// A small policy, and short ways to write times and events and to report on them, for the tests of
// several modules.
import format
import time
import ./history { Action, Event, Extension, Merge, Opening, Reply, Transfer }
import ./minutes { Minute }
import ./policy { Policy, Target, Targets, Team }
import ./replays
import ./reports { Report, TicketReport }
import ./tickets { Author }

pub fn sample_policy() -> Policy {
  Policy {
    priorities: Map.of_pairs([
      ("high", Targets { first_reply_minutes: 30, update_minutes: 60, fix_minutes: 240 }),
      ("low", Targets { first_reply_minutes: 120, update_minutes: 200, fix_minutes: 300 }),
    ]),
    ladder: [75, 100],
    teams: Map.of_pairs([
      ("support", Team { owner: "Sam", escalates_to: ["Lee", "Max"] }),
      ("billing", Team { owner: "Bea", escalates_to: ["Kim", "Max"] }),
    ]),
  }
}

pub fn minute_at(stamp: Str) -> Minute {
  minutes.containing(time.parse(stamp) else panic("not a time"))
}

pub fn moment(minute: Int) -> Moment { Moment.from_seconds(minute * 60) }

pub fn event(minute: Int, ticket: Str, action: Action) -> Event {
  Event { at: moment(minute), ticket, action: format.Flat(action) }
}

pub fn open(priority: Str, team: Str) -> Action { :open(Opening { priority, team }) }
pub fn reply(from: Author) -> Action { :reply(Reply { from }) }
pub fn transfer(team: Str) -> Action { :transfer(Transfer { team }) }
pub fn merge(into: Str) -> Action { :merge(Merge { into }) }
pub fn extend(minutes: Target) -> Action { :extend(Extension { minutes }) }

// Replays the events until a minute, and reports as of then.
pub fn report_under(rules: Policy, minute: Minute, events: [Event]) -> Report {
  reports.report(replays.replay(rules, events, moment(minute)), moment(minute))
}

pub fn sample_report(minute: Minute, events: [Event]) -> Report {
  report_under(sample_policy(), minute, events)
}

pub fn ticket_in(report: Report, id: Str) -> TicketReport {
  report.tickets.first_where(ticket => ticket.id == id) else panic("no such ticket")
}
