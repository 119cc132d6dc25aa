# Notes

## Open questions
None.

## Rules that must always hold
1. An automatic reply never counts as an answer. Only an agent's reply keeps a promise of a first reply or an update.
2. Merging tickets keeps the earliest outstanding deadline of each promise, however each is counted, and never brings back a resolved ticket's deadline, whichever way the merge goes.
3. Transferring, pausing, resolving or reopening a ticket never resets a clock, and no transfer moves a deadline.
4. Minutes charged to teams plus minutes paused equal the ticket's age exactly, in real minutes.
5. A promise is broken only when its clock runs past its target, and the blame goes to the team that held the ticket in the last minute that counted toward the target, paused or not.
6. A broken promise stays on the record, once, whatever happens to the ticket afterward.
7. No pause puts off a first reply.
8. Closing a merged duplicate changes nothing. In a replay, that goes for a `resolve` at the very time of its merge too, whichever is written first.
9. A working-hours promise never uses a minute in which the desk is closed.
10. A running promise is broken exactly when its reported deadline has passed.
11. An extension never puts off a first reply or an update.
12. An extension changes no status and no age, and by itself no team's minutes.
13. Asking for a report too early never crashes the caller, or changes the desk.
14. No extension counts twice.

## Other rules
- A ticket's priority doesn't change, and nor does a clock's way of counting, even in a merge.
- A working-hours clock counts only working minutes, toward its target and the ladder. That goes for a first reply during a pause too, and for a clock that goes on after a reopening.
- A working-hours deadline is the first working minute beyond the target, so a target that's used up at closing is due at the next opening. A rung that's reached in the day's last minute is dated at closing.
- Events out of hours take effect at once. Closing time changes no status, deadline or responsible person.
- A running ticket's minute is charged to its team if one of its outstanding clocks counts it, even a broken one. Otherwise it's paused and out of hours. Minutes spent paused or resolved are never out of hours.
- A day with an empty list of spans is closed. Holidays may be in any order, and may repeat. A policy's `hours` are checked, and set the text's time zone, even if no priority uses them.
- With `hours`, the text always gives an offset, so UTC is `+00:00`. An old offset with seconds is rounded down to its minute. After the year 9999, a zone keeps its last offset.
- Every time is rounded down to its minute. A reply in the deadline's own minute is on time.
- If a ticket is transferred exactly at its deadline, the blame stays with the team that used the last minute.
- A rung is reached at the first whole minute that meets its percentage. So a rung at 100 is reached even by a promise that's kept in its last minute.
- A missed deadline stays a running ticket's next deadline until the reply or the fix comes, and a pause doesn't move it.
- A pause holds the update and fix clocks, and its minutes are charged to no team. The first-reply clock runs on, so it's listed as running, climbs the ladder and can be broken.
- A paused ticket that's owed a first reply has that as its next deadline, even if its fix was due sooner. Any other ticket that isn't running has no next deadline.
- Updates are owed only after the first reply. An agent's reply keeps a reply promise even while the ticket is paused or resolved, and doesn't make it run.
- Resolving a ticket fulfills the fix, but not a reply that was owed. That one is reported as dropped, is broken only if it was already late, and is owed again after a reopening.
- A reopened ticket gets no fresh clocks. They go on with the time that they had left, and count in any later merge. The time that it lay resolved counts as paused.
- A customer's reply doesn't reopen a ticket.
- An extension adds to the target of a running or paused ticket's fix, wherever that came from, unless it's already broken. The clock keeps its used minutes and its way of counting. One in the deadline's own minute is in time, and the blame then goes by the new target.
- Extending a broken fix is accepted, and changes nothing. The report keeps the old target, deadline and blame.
- An extended fix keeps the rungs that it has reached, and isn't escalated to them again. The others are percentages of the new target.
- On a running or paused ticket, an extension is refused if it and the fix's target add up to more than the policy could give a clock that counts that way, even if the fix is broken. On a resolved ticket, none is too long.
- An extension that was accepted and changed nothing can't be repeated either, but one that was refused can be passed again. A repeat is refused as one whatever else is wrong with it. If it's out of order too, the message says both.
- A pause, resumption, resolution or reopening that doesn't apply, such as pausing a resolved ticket, changes nothing.
- A ticket's age runs from its opening until it's resolved or merged, or else until the report's time. A merged ticket keeps its own minutes.
- In a merge, the survivor keeps its team, assignee and priority, but takes an open duplicate's update interval if that has fewer minutes, and its way of counting. With equal minutes, round the clock wins. If both tickets are open, it takes the higher rung, and keeps its own clock in a tie.
- A merge compares deadlines as real times. A paused update or fix is due when it would be if it went on at that minute.
- A merge compares an extended fix by its new deadline, and the extension stays with that clock. So an extension may decide which fix a later merge keeps, and so which minutes are out of hours and which are charged to a team.
- A merge may delay a rung that hasn't been reached, since only the clock that's due first goes on climbing. An inherited rung gets no "Escalated to" entry.
- The clock that a merge supersedes stops there. It counts as broken only if it was already late.
- After a merge the survivor runs if either ticket did. A resolved ticket that's merged away brings no clocks and no update interval.
- When a running or paused ticket is merged into a resolved one, the resolved one's own promises end for good, and stay listed as they were while it lay resolved. It goes on with just the other's status, clocks and rungs. It keeps its past escalations, and the time that it lay resolved counts as paused.
- A reply to a merged ticket, or a merge into it, goes to its survivor. A `resolve` on it is accepted and changes nothing. Any other event on it is refused.
- A report is too early if it's at all before the desk's last accepted event, even in the same minute.
- The limit of the year 1 goes by UTC, so a time near it may be written or shown in the year 0 in another zone. It's on a history's lines and `--at`, and not on a time that a library's caller builds.
- Times in the same microsecond are the same time.
- Events after the report's time are left out, and the command says how many on standard error. Their lines have to be well formed, but their tickets, teams, priorities and extended targets aren't checked, and nor are repeats.
- One bad line, unknown field, or unknown ticket, team or priority refuses the whole history. Names are matched exactly.
- Targets, extensions and rungs are whole numbers from 1 to 2,147,483,647.
- The report lists tickets by next deadline, and then the rest in order of opening.
