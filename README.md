# Support ticket escalation

A Stet library, with a small command, that replays a help desk's history into a clock for each promise: a first reply, regular updates and a fix. It shows each ticket's next deadline, who is responsible, the time spent with each team, and which promises were broken on whose watch.

## Running it
Build it with `stet build`, and then:

    tmp/main demo/policy.json demo/history.jsonl --at 2027-01-04T11:35:00Z

```text
As of 2027-01-04T11:35:00Z: 2 tickets, 1 broken promise

T-1 (urgent): running, with billing
  Next deadline: update by 2027-01-04T11:45:00Z, in 10m
  Responsible: Kim (rung 1)
  Age: 155m = support 40m + billing 55m + paused 60m
  ! first reply: 45m of 30m, fulfilled; BROKEN at 2027-01-04T09:30:00Z with support
  - first reply from T-2: 25m of 120m, running
  - update: 50m of 60m, running
  - fix: 95m of 240m, running
  Escalated to Lee at 2027-01-04T09:23:00Z, for the first reply
  Escalated to Max at 2027-01-04T09:30:00Z, for the first reply
  Escalated to Kim at 2027-01-04T11:30:00Z, for the update

T-2 (normal): merged into T-1
  Age: 10m = support 10m + paused 0m
  - fix: 10m of 1440m, superseded in a merge

Team     Minutes  Broken promises
support       50                1
billing       55                0
```
Without `--at`, the report is as of now. `--json` prints it as JSON, and `-` reads the history from standard input. The exit code is 0 after a report, even one with broken promises, 1 for a mistake in the policy or the history, 2 for a wrong option or an unreadable file, and 3 if output was lost.

## The policy
See [demo/policy.json](demo/policy.json).
- `priorities` gives each priority's three targets, in minutes.
- `ladder` lists the rungs, as rising percentages of a target. With `[75, 100]`, a clock escalates when three quarters of its time is used, and again at its deadline. A rung may be above 100.
- `teams` gives each team's `owner`, and in `escalates_to` one person for each rung.

The responsible person is the holding team's person for the highest rung that an outstanding clock has reached. Below the first rung it's the assignee, or else the team's owner.

## The history
See [demo/history.jsonl](demo/history.jsonl). Each line is an object with `at` (an RFC 3339 time), `ticket` and `event`. Lines may be in any order.

| `event` | Other fields | What it does |
|-|-|-|
| `open` | `priority`, `team` | Starts the first-reply and fix clocks. |
| `reply` | `from`: `agent`, `customer` or `automation` | An agent's stops the first-reply and update clocks, and starts a new update clock. A customer's ends a pause. An automatic one does nothing. |
| `transfer` | `team` | Hands the ticket over, with its clocks as they are. |
| `assign` | `person` | Names an assignee, until the ticket goes to another team. |
| `pause`, `resume` | | Pauses all the clocks, as when waiting on the customer, and lets them go on. |
| `resolve`, `reopen` | | Stops all the clocks, and lets them go on from where they stood. |
| `merge` | `into` | Ends this ticket. For each promise, `into` keeps the clock that's due first. |

[NOTES.md](NOTES.md) has the finer rules.

## The library
The modules in src/ do no input or output, apart from main.stet.
```stet
import ./desks
import ./history
import ./policy
import ./reports

pub fn overdue_tickets(policy_json: Str, history_lines: Str, now: Moment) -> List<Text> {
  desk = desks.replay(policy.parse(policy_json), history.parse(history_lines).events, now)
  report = reports.report(desk, now)
  overdue = report.tickets.filter(t => t.next_deadline is some(next) and next.due < report.as_of)
  overdue.map(ticket => ticket.id)
}
```
To follow a live desk, make one with `Desk.new(policy)` and pass each event to its `apply`, in order of time. A report's times are minutes since 1970, which `minutes.timestamp` formats.

## What's proved, and what's tested
Proved, for each step that a ticket can take:
- An automatic reply changes nothing. An agent's reply leaves no first reply owed, and the next update a full interval away.
- A transfer, pause, resolution or reopening leaves every clock as it was. As time passes, a running ticket's deadlines don't move, and any other ticket's clocks don't run.
- Merging an open ticket into another keeps the earlier deadline of each promise and the higher rung, and the survivor runs if either ticket did.
- A clock is in breach exactly when it has used more than its target. No step lowers the number of clocks in breach, and a merge doesn't raise it.
- Running minutes are charged to the team that holds the ticket, and to no other.

Also proved: in every report, each ticket's charged and paused minutes add up to its age, and an event that's refused changes no ticket.

The rest is only tested, mostly by comparing whole reports with a slow model on generated histories. That includes passing each event to the right ticket, which events pause and resume one, the times of escalations, the responsible person, and the report's lists of promises, blame and team totals. Reading and ordering the history and printing the report are tested by examples. Overflow and indexes that aren't proved safe are checked at run time.

The whole history is held in memory. A million events on 100,000 tickets took about 2 seconds and 500 MB.
