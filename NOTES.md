# Notes

## Open questions
SPEC.md is a brief. These are the choices that its owner is most likely to want otherwise.

- **Are there business hours?** None are mentioned, so clocks run day and night unless the ticket is paused.
- **May a ticket be paused before anyone has answered it?** It may, and the first-reply clock pauses with the others.
- **Does a reopened ticket get fresh clocks?** No. They go on with the time that they had left, so closing and reopening buys nothing. The time that it lay resolved counts as paused.
- **What is a paused or resolved ticket's deadline in a merge?** The one that it would have if it went on at that minute. So a merge can bring a deadline forward, but never puts one off.
- **Can a ticket's priority change?** The spec lists no such event, so there is none.

## Rules that must always hold
1. An automatic reply never counts as an answer. Only an agent's reply keeps a promise of a first reply or an update.
2. Merging tickets keeps the earliest outstanding deadline of each promise.
3. Transferring, pausing, resolving or reopening a ticket never resets a clock.
4. Minutes charged to teams plus minutes paused equal the ticket's age exactly.
5. A promise is broken only when its clock runs past its target, and the blame goes to the team that held the ticket as the time ran out.
6. A broken promise stays on the record, once, whatever happens to the ticket afterward.
