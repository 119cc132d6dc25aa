# Notes

## Open questions
SPEC.md is a brief. These are the choices that its owner is most likely to want otherwise.

- **Should closing a merged ticket refuse the whole history?** It does, so there's no report for a help desk that logs a `resolve` on each duplicate after its merge. The alternative is to ignore that event.
- **Does a reply after the resolution keep a promise?** It does. A ticket that's resolved unanswered after 10 minutes, and answered a month later, shows a first reply fulfilled in 10 minutes. The alternative is to leave that promise dropped.
- **May a merge delay an escalation?** It may, since only the clock that's due first goes on climbing, even if the other was nearer a rung. And a rung that's inherited makes the survivor's person responsible with no "Escalated to" entry. The alternative is to keep the earlier time of each rung, and list each handover.
- **Are there business hours?** None are mentioned, so clocks run day and night unless the ticket is paused.
- **May a ticket be paused before anyone has answered it?** It may, and the first-reply clock pauses with the others.
- **Does a reopened ticket get fresh clocks?** No. They go on with the time that they had left, so closing and reopening buys nothing. The time that it lay resolved counts as paused.
- **What is a paused ticket's deadline in a merge?** The one that it would have if it went on at that minute. So a merge can bring a deadline forward, but never puts one off.
- **Can a ticket's priority change?** The spec lists no such event, so there is none.

## Rules that must always hold
1. An automatic reply never counts as an answer. Only an agent's reply keeps a promise of a first reply or an update.
2. Merging tickets keeps the earliest outstanding deadline of each promise, and never brings back a resolved ticket's deadline, whichever way the merge goes.
3. Transferring, pausing, resolving or reopening a ticket never resets a clock.
4. Minutes charged to teams plus minutes paused equal the ticket's age exactly.
5. A promise is broken only when its clock runs past its target, and the blame goes to the team that held the ticket as the time ran out.
6. A broken promise stays on the record, once, whatever happens to the ticket afterward.

## Other rules
- Every time is rounded down to its minute. A reply in the deadline's own minute is on time.
- If a ticket is transferred exactly at its deadline, the blame stays with the team that used the last minute.
- A rung is reached at the first whole minute that meets its percentage. So a rung at 100 is reached even by a promise that's kept in its last minute.
- A missed deadline stays the next deadline until the reply or the fix comes, and a pause doesn't move it. A ticket that isn't running has no next deadline.
- Updates are owed only after the first reply. An agent's reply counts even while the ticket is paused or resolved, and doesn't make it run.
- Resolving a ticket fulfills the fix, but not a reply that was owed. That one is reported as dropped, is broken only if it was already late, and is owed again after a reopening.
- A customer's reply doesn't reopen a ticket.
- A pause, resumption, resolution or reopening that doesn't apply, such as pausing a resolved ticket, changes nothing.
- A ticket's age runs from its opening until it's resolved or merged, or else until the report's time. A merged ticket keeps its own minutes.
- In a merge, the survivor keeps its team, assignee and priority, but takes the shorter update interval and the higher rung. It keeps its own clock in a tie.
- The clock that a merge supersedes stops there. It counts as broken only if it was already late.
- After a merge the survivor runs if either ticket did. Merging a resolved ticket brings no clocks.
- When a running or paused ticket is merged into a resolved one, that one's own promises end for good, and stay listed as they were while it lay resolved. It goes on with just the other's status, clocks and rungs. It keeps its past escalations, and the time that it lay resolved counts as paused.
- A reply to a merged ticket, or a merge into it, goes to its survivor. Any other event on it is refused.
- Events in the same microsecond are replayed in the order written, except that openings go first.
- Events after the report's time are left out, and the command says how many on standard error. Their lines have to be well formed, but their tickets, teams and priorities aren't checked.
- One bad line, unknown field, or unknown ticket, team or priority refuses the whole history. Names are matched exactly.
- Targets and rungs are whole numbers from 1 to 2,147,483,647.
- The report lists tickets by next deadline, and then the rest in order of opening.
