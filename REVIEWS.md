# Reviews

## 7 January 2027, at 6c42938
**No bug found.**

### Tried
- About 20,000 shuffled histories with every kind of event, against a minute-by-minute model that was written for this review. They crossed changes of the clocks in 13 zones, with holidays, mixed ways of counting and many ties. Each ticket's JSON matched, except in six runs for Havana in March 2027. There the model's zone rules (2025b) are older than the program's (2026f), and give another offset for that winter. Every zone's offset matched on four dates in 2024 and 2025.
- About 100 odd inputs: repeated and unknown fields, odd numbers, times, spans and zones, the limit on an extension, the years 1 and 9999, control characters in names, other encodings, a history that's cut short or given twice, a full disk, and the report piped back in.
- A million events on one ticket, 200,000 merges into one, 200,000 tickets with tied deadlines, 100,000 teams, and 2.9 million holidays. Each took under 3 seconds.
- The library from another project. A live desk, with refusals and reports between its events, matched a replay.

### For the owner to decide
Each of these follows NOTES.md, but could hurt a user. Each gives no warning, except the last. Unless said otherwise, the policy is demo/policy.json, times are UTC on 4 January 2027, and A opens at 09:00 as urgent.

1. **An extension on a broken fix is ignored.** A is extended by 120 at 13:01, and resolved at 14:00. The report has `fix: 300m of 240m, fulfilled; BROKEN`, and no trace of the extension. A minute sooner, it's `300m of 360m` and kept. The ticket has any running or paused fix judged by its new target. The same happens to a five-minute-old ticket, once a merge has brought it a broken fix. This is NOTES.md's first open question.
2. **A ticket that's resolved unanswered breaks no promise, and a much later reply is shown as on time.** A gets an automatic reply at 09:01, is resolved at 09:02, and gets its first agent's reply on 30 January. The report has `first reply: 2m of 30m, fulfilled`, and 0 broken promises. A customer's reply doesn't reopen it, so no clock runs while they wait.
3. **One customer's extension puts off another's fix.** B opens at 09:10 as urgent, and is merged into A at 09:15. A is extended by 6000 at 09:20. As of 20:00 no fix is broken or escalated, though B's was promised for 13:10. The ticket asks for this, but nothing records that B's customer agreed.
4. **An extension can change a team's minutes through a later merge.** Under demo/working_hours.json, N opens as normal on 6 January at 15:00. U opens as urgent on Friday 8 January at 21:00, and is merged into N at 21:20. As of Monday at 14:00, support has 5,180 minutes. If U was extended by 6000 at 21:10, it has 1,340. The ticket says that an extension changes no team's minutes. This is NOTES.md's second open question.
5. **A merge can cancel an urgent ticket's weekend updates.** Take demo/working_hours.json, with normal's `update_minutes` at 45. An urgent and a normal ticket open on Friday 8 January at 21:30. The normal one is merged into the urgent one at 21:35, and an agent replies at 21:40. On Monday at 14:00 the update is at `20m of 45m in working hours`, and unbroken, where urgent promises one every hour. The demo's own intervals don't do this.
6. **A merge can delay an escalation.** If A is normal, its fix goes to Lee on 5 January at 03:00. If an urgent ticket opens at 02:50 and is merged into A at 02:55, that's at 05:50.
7. **Pausing an overdue ticket takes it off the overdue list.** A is answered at 09:10, and paused at 14:00 with its update and fix both missed. Both are listed as broken, but A has no next deadline. So it's listed after every ticket that has one, and README.md's `overdue_tickets` leaves it out.
8. **A repeated `extend` line counts twice.** Two identical lines of 60 give a target of 360, so an export that repeats a line grants time that nobody agreed to.
9. **One event on a merged duplicate can refuse the whole history.** If B is resolved, merged into A and then reopened, or its `merge` line is repeated, there's no report for any ticket. The message does name the line.

## 7 January 2027, a second look, at c909e3c
**No bug found.**

### Tried
- Working minutes and missed deadlines in 598 zones, around each change of the clocks from 1970 to 2045, and near 2100, 2400 and 9998. That's about 37,000 tickets, with spans near midnight and holidays on or beside the change. 580 zones matched a model. In the other 18, the program's zone rules (2026f) and the model's (2025b) list different changes. That settles Havana, above: in 2026f its clocks don't go back in November 2026.
- Files reached through links, named pipes and `/dev/stdin`, a name that isn't UTF-8, input that stalls for 35 seconds, closed input and output, and Windows line ends.
- Fields that belong to another kind of event, escaped field names, nulls, deep nesting, other spellings of a time, misspellings inside `hours`, and quotes and line separators in names.
- Five million events, newest first, which took 18 seconds and 5 GB as JSON. A ladder of 100,000 rungs, 100,000 priorities, 10,080 spans in a week, a balanced tree of merges, and a ticket that 200,000 merges bring back each took under 3 seconds.
- The library from another project: a million calls on a live desk, 400,000 of them refused, in under a second; a policy and events written as JSON and read back; and times 18,000 years either side of now.

### For the owner to decide
These are new, and use the same defaults as the list above. Only the first gives any warning.

10. **One mistyped date stops a live desk.** In the library, `apply` accepts an automatic reply to A that's dated 2072. It then refuses a ticket that opens at 09:10 as out of order, and `report` for 09:20 panics. Only a new desk recovers. README.md says that the report's time is checked at run time, and `replay` would just leave the event out.
11. **Closing a duplicate just before its merge loses its promises.** A is normal. B opens at 09:05 as urgent, and has a `resolve` and then a `merge` into A, both at 09:10. As of 14:00, B's fix is `5m of 240m, fulfilled`, and neither of its promises is broken, though nobody has answered or fixed anything. With those two lines swapped, both are broken.
12. **An export that's newest first can leave a ticket paused for good.** A is answered at 09:10, and is paused and then resumed, both stamped 09:20:00. With the lines reversed, it's still paused at 14:00, with no deadline and nothing broken. README.md's section on the history says that lines may be in any order, but ties are replayed as written. Likewise, an `assign` that's written before a `transfer` at the same time is lost.
13. **A reply to a closed duplicate answers another customer.** B opens at 09:05, is resolved at 09:06, and is merged into A at 09:10. An agent writes to B at 09:11, perhaps only to say that it's a duplicate. A's own first reply is then `11m of 30m, fulfilled`.
14. **A resolved duplicate's shorter update interval is ignored.** A is normal. B opens at 09:00 as urgent, is resolved at 09:05, and is merged into A at 09:10. After an agent's reply at 09:20, the update's target is 480 minutes. If A is merged into B instead, it's 60. That looks deliberate, but NOTES.md says that a survivor takes the shorter interval, and of a resolved ticket only that it brings no clocks.
15. **A fix that's extended in its deadline's minute is never escalated again.** A is answered at 09:10, and extended by 120 at 13:00, just as its fix goes to Max. The fix breaks at 15:00, with no escalation for the new deadline. The ticket asks for this.
