# Notes

## Rules that must always hold
1. An automatic reply never counts as an answer. Only an agent's reply keeps a promise of a first reply or an update.
2. Merging tickets keeps the earliest outstanding deadline of each promise, however each is counted, and never brings back a resolved ticket's deadline, whichever way the merge goes.
3. Transferring, pausing, resolving or reopening a ticket never resets a clock, and no transfer moves a deadline.
4. Minutes charged to teams plus minutes paused equal the ticket's age exactly, in real minutes.
5. A promise is broken only when its clock runs past its target, and the blame goes to the team that held the ticket in the last minute that counted toward the target, paused or not. So a transfer exactly at the deadline doesn't pass the blame on.
6. A broken promise stays on the record, once, whatever happens to the ticket afterward.
7. No pause puts off a first reply.
8. Closing a merged duplicate changes nothing. In a replay, that goes for a `resolve` at the very time of its merge too, whichever is written first.
9. A working-hours promise never uses a minute in which the desk is closed.
10. A running promise is broken exactly when its reported deadline has passed.
11. An extension never puts off a first reply or an update.
12. An extension changes no status and no age, and by itself no team's minutes.
13. Asking for a report too early never crashes the caller, or changes the desk.
14. No extension counts twice.

## Other rules
These are the ones that neither SPEC.md nor README.md gives.

### Times
- Every time is rounded down to its minute, so a reply or an extension in the deadline's own minute is in time.
- Ties and repeats go by exact times, and times in the same microsecond are the same time.
- A report is too early if it's at all before the desk's last accepted event, even in the same minute.
- The limit of the year 1 goes by UTC, so a time near it may be written or shown in the year 0 in another zone. It isn't applied to a time that a library's caller builds.

### Reading the policy and the history
- Targets, extensions and rungs are whole numbers from 1 to 2,147,483,647.
- One bad line, unknown field, or unknown ticket, team or priority refuses the whole history. Names are matched exactly.
- Events after the report's time are left out, and the command says how many on standard error. Their lines have to be well formed, but their tickets, teams, priorities and extended targets aren't checked, and nor are repeats.

### Deadlines and the ladder
- A missed deadline stays a running ticket's next deadline until the reply or the fix comes, and a pause doesn't move it.
- A paused ticket that's owed a first reply has that as its next deadline, even if its fix was due sooner. Any other ticket that isn't running has no next deadline.
- The report lists tickets by next deadline, and then the rest in order of opening.
- A rung is reached at the first whole minute that meets its percentage. So a rung at 100 is reached even by a promise that's kept in its last minute.

### Replies, pauses, resolutions and reopenings
- An agent's reply keeps a reply promise even while the ticket is paused or resolved, and doesn't make it run. A customer's reply doesn't reopen a ticket.
- A pause's minutes are charged to no team. The first-reply clock that runs through it is listed as running, climbs the ladder and can be broken.
- Resolving a ticket fulfills the fix, but not a reply that was owed. That one is reported as dropped, is broken only if it was already late, and is owed again after a reopening.
- A ticket's age runs from its opening until it's resolved or merged, or else until the report's time. If a reopening or a merge brings a resolved ticket back, the time that it lay resolved counts as paused.
- A pause, resumption, resolution or reopening that doesn't apply, such as pausing a resolved ticket, changes nothing.

### Merges
- The survivor keeps its team, assignee and priority, and runs if either ticket did. The merged ticket keeps its own minutes.
- A merge compares deadlines as real times, and the survivor keeps its own clock in a tie. A paused update or fix is due when it would be if it went on at that minute, and a reopened ticket's clocks count like any others.
- The clock that goes on keeps its way of counting. The one that's superseded stops there, and counts as broken only if it was already late.
- The survivor takes an open duplicate's update interval, with its way of counting, if that has fewer minutes. With equal minutes, round the clock wins.
- If both tickets are open, the survivor takes the higher rung, with no "Escalated to" entry for one that it inherits. Only the clock that's due first goes on climbing, so a merge may delay a rung that hasn't been reached.
- A resolved ticket that's merged away brings no clocks and no update interval.
- When a running or paused ticket is merged into a resolved one, the resolved one's own promises end for good, and stay listed as they were while it lay resolved. It keeps its past escalations, and goes on with just the other's status, clocks and rungs.
- A reply to a merged ticket, or a merge into it, goes to its survivor. Any other event on it is refused, apart from closing it (rule 8).

### Extensions
- An extension goes to the ticket's fix even if a merge brought that from another ticket. The clock keeps its used minutes and its way of counting, and the blame goes by the new target.
- An extended fix keeps the rungs that it has reached, and isn't escalated to them again. The others are percentages of the new target.
- A merge compares an extended fix by its new deadline, and the extension stays with that clock. So an extension may decide which fix a later merge keeps, and so which minutes are out of hours and which are charged to a team.
- The limit on an extension goes by how the fix counts, and applies even if the fix is broken. On a resolved ticket, no extension is too long.
- An extension that was accepted and changed nothing can't be repeated either, but one that was refused can be passed again. A repeat is refused as one whatever else is wrong with it. If it's out of order too, the message says both.

### Working hours
- A working-hours clock climbs the ladder by working minutes too. It counts no others as a first reply during a pause, or after a reopening.
- A working-hours deadline is the first working minute beyond the target, so a target that's used up at closing is due at the next opening. A rung that's reached in the day's last minute is dated at closing.
- Events out of hours take effect at once. Closing time changes no status, deadline or responsible person.
- A running ticket's minute is charged to its team if any outstanding clock counts it, even a broken one. Minutes spent paused or resolved are never out of hours.
- A day with an empty list of spans is closed. Holidays may be in any order, and may repeat.
- A policy's `hours` are checked, and set the text's time zone, even if no priority uses them.
- With `hours`, the text always gives an offset, so UTC is `+00:00`. An old offset with seconds is rounded down to its minute. After the year 9999, a zone keeps its last offset.
