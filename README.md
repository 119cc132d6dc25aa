# Support ticket escalation

A help desk promises its customers a first reply, regular updates and a fix, within times that depend on a ticket's priority. This program tells the desk's lead how those promises stand. It replays the desk's history, and shows each ticket's next deadline, who is responsible, the time spent with each team, and which promises were broken on whose watch. It's a Stet library, with a small command.

## Running it
The command takes a *policy*, which says what the desk promises, and a *history*, which says what happened to its tickets. This builds it, and runs it on a demo:

    stet build src/escalate/main.stet -o tmp/escalate
    tmp/escalate demo/policy.json demo/history.jsonl --at 2027-01-04T11:35:00Z

```text
As of 2027-01-04T11:35:00Z: 2 tickets, 1 broken promise

T-1 (urgent): running, with billing
  Next deadline: update by 2027-01-04T11:45:00Z, in 10m
  Responsible: Kim (rung 1)
  Age: 155m = support 40m + billing 55m + paused 60m
  ! first reply: 45m of 30m, fulfilled; BROKEN at 2027-01-04T09:30:00Z with support
  - first reply from T-2: 25m of 120m, running
  - update: 50m of 60m, running
  - fix: 95m of 240m, running
  Escalated to Lee at 2027-01-04T09:23:00Z, for the first reply
  Escalated to Max at 2027-01-04T09:30:00Z, for the first reply
  Escalated to Kim at 2027-01-04T11:30:00Z, for the update

T-2 (normal): merged into T-1
  Age: 10m = support 10m + paused 0m
  - fix: 10m of 1440m, superseded in a merge

Team     Minutes  Broken promises
support       50                1
billing       55                0
```
Each promise has a *clock*, which counts the minutes that it has used toward its target. A line that starts with `!` is a broken promise. Updates are owed only after the first reply.

A clock is *outstanding* while the desk still owes that reply or fix, even if the ticket is paused or the deadline has passed. It stops being outstanding when the reply or the fix comes, or when a merge keeps another clock in its place. A merged ticket has no outstanding clocks, and nor does a resolved one until it's reopened.

Without `--at`, the report is as of now. `--json` prints it as JSON, and `-` in place of the history's file reads it from standard input. The exit code is 0 after a report, even one with broken promises. It's 1 for a mistake in the policy or the history, 2 for a wrong option or an unreadable file, and 3 if output was lost.

## The policy
This is [demo/policy.json](demo/policy.json):
```json
{
  "priorities": {
    "urgent": {"first_reply_minutes": 30, "update_minutes": 60, "fix_minutes": 240},
    "normal": {"first_reply_minutes": 120, "update_minutes": 480, "fix_minutes": 1440}
  },
  "ladder": [75, 100],
  "teams": {
    "support": {"owner": "Sam", "escalates_to": ["Lee", "Max"]},
    "billing": {"owner": "Bea", "escalates_to": ["Kim", "Max"]}
  }
}
```
- `priorities` gives each priority's three targets, in minutes. Its clocks run round the clock, unless it counts [working hours](#working-hours).
- `ladder` lists the rungs of escalation, as rising percentages of a target. With `[75, 100]`, a clock escalates when three quarters of its time is used, and again at its deadline. A rung may be above 100.
- `teams` gives each team's `owner`, and in `escalates_to` one person for each rung.

The responsible person is the holding team's person for the highest rung that an outstanding clock has reached. Below the first rung it's the assignee, or else the team's owner.

## The history
Each line is a JSON object with `at` (an RFC 3339 time), `ticket` and `event`. [demo/history.jsonl](demo/history.jsonl) begins like this:
```json
{"at": "2027-01-04T09:00:00Z", "ticket": "T-1", "event": "open", "priority": "urgent", "team": "support"}
{"at": "2027-01-04T09:01:00Z", "ticket": "T-1", "event": "reply", "from": "automation"}
{"at": "2027-01-04T09:40:00Z", "ticket": "T-1", "event": "transfer", "team": "billing"}
```

| `event` | Other fields | What it does |
|-|-|-|
| `open` | `priority`, `team` | Starts the first-reply and fix clocks. The ticket keeps this priority for good. |
| `reply` | `from`: `agent`, `customer` or `automation` | An agent's stops the first-reply and update clocks, and starts a new update clock. A customer's ends a pause. An automatic one does nothing. |
| `transfer` | `team` | Hands the ticket over, with its clocks as they are. |
| `assign` | `person` | Names an assignee, until the ticket goes to another team. |
| `extend` | `minutes` | Adds to the fix's target, when a customer agrees to wait longer. |
| `pause`, `resume` | | Pauses the update and fix clocks, as when waiting on the customer, and lets them go on. The first-reply clock runs through a pause. |
| `resolve`, `reopen` | | Stops all the clocks, and lets them go on from where they stood. |
| `merge` | `into` | Ends this ticket, which is the duplicate. For each promise, the survivor `into` keeps the outstanding clock that's due first. |

### The order of the lines
Lines are replayed in order of time. Those with the same time are replayed as written, except that openings go first, and that a duplicate's `resolve` waits for its `merge`. So reverse a newest-first export first, as `tac` does. Otherwise a `pause` and then a `resume` at the same time would be swapped, and leave the ticket paused.

### Closing a duplicate
A `resolve` on a ticket that was merged away is accepted, and changes nothing. In a replay, the same goes for one with exactly the same time as the ticket's own `merge`, wherever it's written. Any earlier `resolve` is a real one, even by a second.

### Extensions
An extension is a whole number of the minutes that the fix counts, so a working-hours fix gains working minutes. It counts on a running or paused ticket. On a resolved ticket, or once the fix is broken, it's accepted and changes nothing, so the report keeps the old target, deadline and blame.

Extensions that differ in time or minutes add up. One with the same ticket, exact time and minutes as one that was already accepted is refused as a repeat, whatever the ticket's status.

[NOTES.md](NOTES.md) has the finer rules.

## Working hours
A priority with `"working_hours": true` counts only the minutes in which the desk is open. The policy gives those, as [demo/working_hours.json](demo/working_hours.json) does:
```json
"hours": {
  "time_zone": "America/New_York",
  "week": {"mon": ["09:00-17:00"], "fri": ["09:00-12:00", "13:00-17:00"]},
  "holidays": ["2027-01-18"]
}
```
- `time_zone` is an IANA name. The zones' rules are built into the program, so build it again with a newer Stet when yours changes its rules.
- `week` has the days `mon` to `sun`, and one that's left out is closed. A span includes its start but not its end, which may be `24:00`. A day's spans are in order, and may touch but not overlap.
- `holidays` are local dates, and are optional.

Spans follow the local clock, so an hour that daylight saving repeats counts twice, and one that it skips doesn't count. The week needs a working minute, and a working-hours target can be at most 520 times the week's working minutes.

Here a ticket is opened on Friday at 16:55, and answered on Monday at 09:05:

    tmp/escalate demo/working_hours.json demo/weekend.jsonl --at 2027-01-11T09:10:00-05:00

```text
As of 2027-01-11T09:10:00-05:00: 1 ticket, 0 broken promises

A (normal): running, with support
  Next deadline: update by 2027-01-12T09:05:00-05:00, in 1435m
  Responsible: Sam
  Age: 3855m = support 15m + paused 3840m (3840m out of hours)
  - first reply: 10m of 120m in working hours, fulfilled
  - update: 5m of 480m in working hours, running
  - fix: 15m of 1440m in working hours, running

Team     Minutes  Broken promises
support       15                0
billing        0                0
```
A running ticket's minute that none of its clocks counts is paused, and out of hours. With `hours`, the text gives times in the desk's zone. JSON stays in UTC, and has each ticket's `out_of_hours_minutes` and each promise's `working_hours`.

## Limits
- A time before `0001-01-01T00:00:00Z` is refused, with exit code 1 in a history's line and 2 in `--at`.
- `--at` can't be after the year 9999 in UTC. A deadline can, and is then printed with its five-digit year, as in `10000-01-01T00:20:00Z`, which isn't RFC 3339.
- An extension is refused if the fix's target would go above 2,147,483,647 minutes, or in working hours above 520 times the week's working minutes.
- The whole history is held in memory. A million events on 100,000 tickets took about 2 seconds and 500 MB. Working hours add up to a quarter to the time, even when tickets stay open for years.

## The library
Add this folder to your own project with `stet add DIR desk/escalation`. [escalation.stet](escalation.stet) lists all that you can then use. It does no input or output, so it needs no grants.
```stet
import desk/escalation

pub fn overdue_tickets(policy_json: Str, history_lines: Str, now: Moment) -> List<Text> {
  policy = escalation.parse_policy(policy_json)
  desk = escalation.replay(policy, escalation.parse_history(history_lines).events, now)
  report = escalation.report(desk, now)
  overdue = report.tickets.filter(t => t.next_deadline is some(next) and next.due < report.as_of)
  overdue.map(ticket => ticket.id)
}
```
A report's times are minutes since 1970, which `escalation.timestamp` formats in UTC. Its tickets have `out_of_hours`, and their promises `working_hours`.

To follow a live desk, make one with `escalation.Desk.new(policy)` and pass each event to its `apply`, in order of time. It takes events as they're passed, so pass it a duplicate's `merge` before the `resolve` that closes it. For a time before the desk's last event, `apply` and `report` fail with a `Refusal` that you can catch, and leave the desk as it was. Its `message()` gives the time of that last event.

The desk can't know today's date, so it accepts an event that's mistakenly dated 2072, and then refuses everything earlier. To recover, `replay` all the events until the present, including those that it refused as out of order. That leaves the 2072 event out, and gives a new desk that reports and takes further events. Correct that event's date first if it should count, or if others depend on it, as they do on an opening.

## What's proved, and what's tested
This is how far each of [SPEC.md](SPEC.md)'s promises is proved.

| The promise | How far it's proved |
|-|-|
| An automatic reply never satisfies a response promise. | This is proved for every history. |
| Merging tickets keeps the earliest outstanding deadline. | This is proved for every history. |
| Transferring a ticket never resets a clock. | It's proved for every history that a transfer moves no deadline, and for each single transfer that it leaves the clocks as they were. |
| Minutes charged to teams plus minutes paused equal the ticket's age. | This is proved for every history. |
| The report gives the next deadline, and the time spent with each team. | Both are proved for every history. |
| It shows which promises are broken, and which team held the ticket as time ran out. | It's proved for every history that none is lost, repeated or changed. When a clock breaks and who is blamed is proved for each single step. |
| Tickets climb the ladder, and the report names the responsible person. | This is only tested. |

The proofs are about a replay, a live desk and a report's data. The library's `replay` and `report` just call the proved functions, in [src/replays.stet](src/replays.stet) and [src/reports.stet](src/reports.stet). Reading the files, printing the report and working out when the desk is open are only tested, apart from the limit of the year 1. The rest of this section gives the details.

### Proved for every policy and history
The program is proved to agree with [a rulebook](src/rulebook.stet), which says what a history means apart from the code. In case the rulebook is wrong too, [a list of harms](src/harms.stet) says what must never happen, from the events alone. Neither is built into the program, and both take the open minutes from the policy's calendar as given.

**Replaying.** A replay applies each event up to its time once, in [the order given above](#the-order-of-the-lines). An event is refused exactly when it names an unknown ticket, team or priority, opens a ticket twice, merges one into itself, isn't allowed on a merged ticket, extends a fix beyond the limit, repeats an accepted extension, or reaches a live desk out of order. A refused event changes no ticket. Reading a history never gives an event before the year 1.

**The report.** It lists each ticket once, with the status, team, age, next deadline, minutes by team and minutes out of hours that the rulebook gives it. That includes following replies through merges, and what pauses, resolutions, reopenings and extensions do to a deadline. A ticket's age runs from its opening until the report's time, or until the event that resolved or merged it, and its charged and paused minutes add up to that. Each team's totals are those of the tickets listed. A report is refused exactly when its time is before the desk's last event, and the refusal holds that event's time. Asking for one never changes the desk.

**Broken promises.** No event loses, repeats or invents a broken promise, or changes its time or its team. The time between events only adds those that fall due in it, and a report lists just the ones on that record. A promise that's listed as running is broken exactly when its listed deadline has passed, and at that deadline.

**Replies and transfers.** A report never calls a first reply or an update fulfilled unless an agent replied in that minute, to that ticket or one that it's been merged with. Striking every automatic reply and transfer from a history would change no deadline, status or age.

**Merges.** The survivor has the earlier outstanding deadline of each promise, whichever way the merge goes and however each is counted. No event but a reopening brings back a resolved ticket's deadline. However often a ticket is merged, its fix is still due no later than was promised at its opening, unless one of the merged tickets was paused, resolved or extended. So is its first reply, unless one of them was resolved or had an agent's reply. Closing a merged duplicate doesn't count as resolving it: that's accepted, and changes no ticket. In a replay, a `resolve` at the very time of its ticket's merge always counts as closing it, wherever it's written.

**Extensions.** A desk never accepts two with the same ticket, time and minutes. Striking every extension from a history would change no status, age, or deadline of a first reply or an update. An extension by itself changes no team's minutes. But it can make a later merge keep a fix that counts another way, and that can change them.

### Proved for each single step
These hold whenever a clock runs or a ticket changes, but no proof compares them with the whole history.
- A promise is broken exactly when its clock has used more than its target. The blame goes to the team that held the ticket in the last minute that counted toward the target, and never moves once the promise is broken.
- A running working-hours clock uses exactly the minutes in which the calendar is open, and its deadline is the first of those beyond its target.
- A transfer, pause, resolution or reopening resets no clock.
- An extension adds its minutes to the fix's target, and keeps the clock's used minutes, its way of counting and its rungs. It changes nothing if the fix is broken or the ticket is resolved.
- Merging two open tickets keeps the higher rung. Apart from that, each clock that goes on is one of the two tickets' own, unchanged. A resolved survivor goes on with exactly the open ticket's status, clocks and rungs.

### Only tested
**The rest of a report** is compared with a slow model that ticks one minute at a time, on generated policies and histories, with and without working hours. That checks when a ticket escalates, its listed rung and who is responsible. It checks the order of the tickets, each one's priority and what it was merged into. It also checks that every unbroken promise is listed, and each promise's target, deadline, used minutes, way of counting and state. So a ticket's next deadline is proved, but the target and deadline that are listed for an extended fix are only tested.

**Which minutes the desk is open,** given the zone, the week and the holidays, is compared minute by minute with the local time. That's done around changes of the clocks in several zones.

**Input and output** are tested mostly by examples. That covers reading the two files, the reason given for refusing an event, the wording of any refusal, the command, printing a report, and using the library from another project.

**No call is proved to return.** The proofs are about the calls that do, and overflow and indexes that aren't proved safe are checked at run time. So it's tested, at times drawn from the whole range, that asking for a report too early never crashes the caller.

To check all of this, run `stet prove --thorough`, and then `stet test --thorough --scripts`.
