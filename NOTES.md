# Notes

## Open questions
None.

## Rules that must always hold
1. An automatic reply never counts as an answer. Only an agent's reply keeps a promise of a first reply or an update.
2. Merging tickets keeps the earliest outstanding deadline of each promise, and never brings back a resolved ticket's deadline, whichever way the merge goes.
3. Transferring, pausing, resolving or reopening a ticket never resets a clock.
4. Minutes charged to teams plus minutes paused equal the ticket's age exactly.
5. A promise is broken only when its clock runs past its target, and the blame goes to the team that held the ticket in the target's last minute, paused or not.
6. A broken promise stays on the record, once, whatever happens to the ticket afterward.
7. No pause puts off a first reply.
8. Closing a merged duplicate changes nothing.

## Other rules
- Clocks run day and night, and a ticket's priority doesn't change.
- Every time is rounded down to its minute. A reply in the deadline's own minute is on time.
- If a ticket is transferred exactly at its deadline, the blame stays with the team that used the last minute.
- A rung is reached at the first whole minute that meets its percentage. So a rung at 100 is reached even by a promise that's kept in its last minute.
- A missed deadline stays a running ticket's next deadline until the reply or the fix comes, and a pause doesn't move it.
- A pause holds the update and fix clocks, and its minutes are charged to no team. The first-reply clock runs on, so it's listed as running, climbs the ladder and can be broken.
- A paused ticket that's owed a first reply has that as its next deadline, even if its fix was due sooner. Any other ticket that isn't running has no next deadline.
- Updates are owed only after the first reply. An agent's reply keeps a reply promise even while the ticket is paused or resolved, and doesn't make it run.
- Resolving a ticket fulfills the fix, but not a reply that was owed. That one is reported as dropped, is broken only if it was already late, and is owed again after a reopening.
- A reopened ticket gets no fresh clocks. They go on with the time that they had left, and count in any later merge. The time that it lay resolved counts as paused.
- A customer's reply doesn't reopen a ticket.
- A pause, resumption, resolution or reopening that doesn't apply, such as pausing a resolved ticket, changes nothing.
- A ticket's age runs from its opening until it's resolved or merged, or else until the report's time. A merged ticket keeps its own minutes.
- In a merge, the survivor keeps its team, assignee and priority, but takes the shorter update interval. If both tickets are open, it takes the higher rung, and keeps its own clock in a tie.
- In a merge, a paused update or fix is due when it would be if it went on at that minute.
- A merge may delay a rung that hasn't been reached, since only the clock that's due first goes on climbing. An inherited rung gets no "Escalated to" entry.
- The clock that a merge supersedes stops there. It counts as broken only if it was already late.
- After a merge the survivor runs if either ticket did. Merging a resolved ticket brings no clocks.
- When a running or paused ticket is merged into a resolved one, the resolved one's own promises end for good, and stay listed as they were while it lay resolved. It goes on with just the other's status, clocks and rungs. It keeps its past escalations, and the time that it lay resolved counts as paused.
- A reply to a merged ticket, or a merge into it, goes to its survivor. A `resolve` on it is accepted and changes nothing. Any other event on it is refused.
- Events in the same microsecond are replayed in the order written, except that openings go first.
- Events after the report's time are left out, and the command says how many on standard error. Their lines have to be well formed, but their tickets, teams and priorities aren't checked.
- One bad line, unknown field, or unknown ticket, team or priority refuses the whole history. Names are matched exactly.
- Targets and rungs are whole numbers from 1 to 2,147,483,647.
- The report lists tickets by next deadline, and then the rest in order of opening.
