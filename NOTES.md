# Notes

## Rules that must always hold
1. A step is marked reversible exactly when I can always get back from it: whatever part of it was done, every rollback action has what it needs, and every protected fact ends as it started. So there are no false alarms either. That holds even after a check that can't succeed.
2. A runbook never passes if it can strand me before it has warned me.
3. The state that is printed for a failure leaves out nothing that could happen to the customer.
4. When a rollback depends on something that is gone, I'm told which action needs it and which line removed it. A check that only confirms what was certain, or that can't succeed, never changes which line is blamed for a value. Beyond a certain dead end, only `--step` tells me, for the rollback that it walks through.
5. Nothing that I wrote is silently skipped. A line that the checker doesn't understand is refused, and so is a clause in a step's or a rollback action's title.
6. A runbook never passes if an action needs or checks something below its own change to it.
7. If I keep to a printed time, and nothing takes longer than written, the window doesn't close on me:
   - If I begin a step by its time and never pause, then where it says "to roll back", I can restore service however the step ends. After an announcement, I can finish if nothing fails.
   - If I call the work off by its time, without beginning that step, service is restored by the close.
8. Time never holds me back needlessly. No printed time is earlier than README.md's rules for the window require, and a runbook with no window is never judged by time, nor does its report speak of time.
9. `--short` hides nothing. Each "as in step N" leads me to exactly one earlier explanation in the same report, which has my real state and the line to blame. No verdict, time, summary or exit code changes.

## Other rules that a user would notice

### The review
- An announcement covers its own step and every later one, even if the way back returns for a while. On a step that is reversible it's pointed out, but isn't an error.
- If the way back is lost, regained and lost again, each loss is marked as a point of no return.
- A step's own need that is in doubt fails the runbook even after an announcement, as a check that can't succeed does. The later steps are still reviewed, as if that step had gone ahead.
- On the way forward, a need says nothing new about a fact. Only `sets`, and a check that can succeed, make an uncertain fact known. A check is only given as a value's origin if it did that.
- If an action sets one fact several times, the last value stands, and a failed step may stop at any of them.

### The report
- The rollback after a step succeeds is only printed if it doesn't restore service.
- With `--step`, the summary and the exit code are still those of the whole runbook.
- After a `STUCK` line, `--step` carries on from the runs that got stuck there. Each action's `sets` are made, and its needs say nothing new about any fact. The walk doesn't suppose that the missing thing was fetched, so each later need for it is listed as "ALSO UNMET" too, after any "Never reached." From there on, no known facts or running totals are printed.
- With `--short`, a dead end refers to the first place where it was printed in full with every line that's now to blame, and every value that the customer may now be left with. That place may list more of either, or in another order. If no one place has them all, it's printed in full again.
- Times taken are always printed in minutes. The time needed may be 0, or more than a day, though no window is.

### Reading a runbook
- Names and values are read as a person sees them. In an equation, any kind of space parts words, invisible characters are dropped, and an accent means the same however it's encoded. Letters of different alphabets still differ, even if they look alike.
- Indentation, keywords and the words of a `window` or a `takes` line only take plain spaces and tabs, and numbers only the digits 0 to 9. `takes 05 min` is fine, but `takes 5min`, `takes +5 min` and `window 1:00 to 2:00` are mistakes.
- Anywhere in a title, a clause is `needs`, `sets`, `checks` or `leaves`, in lower case and with no letter or digit just before it, then spacing, any one word, and `=`, with or without spacing before it. Odd spaces and invisible characters count as they do in an equation. Before the keyword, a letter or a decimal digit of any alphabet counts as one. Anything else, such as `_`, `-` or an accent that Unicode can't join to its letter, doesn't, so that title is refused.
- These are mistakes too: a runbook with no steps, a fact that isn't declared, a second check of one fact in a step, a comment at the end of an equation, and any control character or direction mark other than a tab or a line ending.
- Reading stops at the first mistake, which is the one on the earliest line. A `window` that comes after a step doesn't count, so a `takes` above it is the first mistake. A missing `takes` comes after every other, even that no fact is protected.
- Of a line's mistakes, one in its own equation is reported first, then that it's below a `sets` of its fact, and then that it's a second check. If it repeats values, as a person sees them, the first to be repeated is named.
