# Notes

## Open question
- Should anything list the later unmet needs of a rollback that backs out of a step? The ticket adds "ALSO UNMET" to `--step`, which only walks through a failure, and an atomic step that fails doesn't run its own undo. So if the last step is atomic and its undo lacks two things, only the first is ever named. For now that stays, since the ticket changes nothing else.

## Rules that must always hold
1. If a step is marked reversible, I can get back from it: whatever part of it was done, every rollback action has what it needs, and every protected fact ends as it started. That holds even after a check that can't succeed.
2. If I can always get back from a step, it is marked reversible. There are no false alarms, even after a check that can't succeed.
3. A runbook never passes if it can strand me before it has warned me.
4. The state that is printed for a failure leaves out nothing that could happen to the customer.
5. When a rollback depends on something that is gone, I'm told which action needs it and which line removed it, however often it was confirmed since. Beyond a certain dead end, only `--step` tells me, for the rollback that it walks through.
6. Confirming something that was already certain never changes which line is blamed.
7. A line that the checker doesn't understand is refused, and never skipped.
8. A clause that I wrote in a title is refused, and never silently ignored. There, "takes" is only wording, and not a clause.
9. A check that can't succeed is never blamed for a value: I'm told which line really gave it.
10. If I begin a step by its printed time, never pause, and nothing takes longer than written, the window doesn't close on me. Where it says "to roll back", I can restore service however the step ends. After an announcement, I can finish if nothing fails.
11. No printed time is earlier than README.md's rules for the window require.
12. A runbook with no window is never judged by time, and its report says nothing of time.
13. Each "as in step N" leads me to exactly one earlier explanation in the same report, which has my real state and the line to blame.
14. `--short` never changes a verdict, a time, the summary or the exit code.
15. A runbook never passes if an action needs or checks something below its own change to it.
16. If I call the work off by the printed time, without beginning that step, and nothing takes longer than written, service is restored by the close.

## Other rules that a user would notice
- A failed atomic step has made none of its changes. It's still only reversible if it can also be backed out after it has succeeded.
- The customer's state is the protected facts.
- An announcement covers its own step and every later one, even if the way back returns for a while.
- A step's own need that is in doubt, or a check that can't succeed, fails the runbook even after an announcement. The later steps are still reviewed, as if that step had gone ahead.
- A need says nothing new about a fact on the way forward. Only `sets`, and a check that can succeed, make an uncertain fact known.
- A check is given as a value's origin only if it settles an uncertain fact. Otherwise each value keeps its origin wherever one is printed: a step's change, the start, or an earlier check.
- If an action sets one fact several times, the last value stands, and a failed step may stop at any of them.
- A step can check each fact only once.
- A `needs` or `checks` line below a `sets` of its fact is refused for that, even if it's also a second check of the fact. A mistake in its own equation is reported first.
- Facts that aren't protected needn't be restored.
- An announcement on a step that is reversible is pointed out, but isn't an error.
- If the way back is lost, regained and lost again, each loss is marked as a point of no return.
- The rollback after a step succeeds is only printed if it doesn't restore service.
- With `--step`, the summary and the exit code are still those of the whole runbook.
- After a `STUCK` line, `--step` doesn't suppose that the missing thing was fetched, so each later need for it is listed as "ALSO UNMET" too. From there on, no known facts or running totals are printed.
- Names and values are read as a person sees them. In an equation, any kind of space parts words, invisible characters are dropped, and an accent means the same however it's encoded. Letters of different alphabets still differ, even if they look alike. Indentation and keywords only take plain spaces and tabs.
- Before a clause's keyword in a title, a letter or a decimal digit of any alphabet counts as one. Anything else, such as `_`, `-` or an accent that Unicode can't join to its letter, doesn't, so that title is refused.
- In an equation, a `#` that touches a word is part of that word.
- A `fact`, `needs` or `leaves` line that gives one value twice, as a person sees it, is refused, and the first value to be repeated is named. The same value on two lines is fine.
- Each dead end that's printed in full lists every protected fact.
- With `--short`, a dead end refers to the first place where it was printed in full with every line that's now to blame, and every value that the customer may now be left with. That place may list more of either, or in another order. If no one place has them all, it's printed in full again.
- The words of a `window` or a `takes` line are parted by plain spaces and tabs, and its numbers have only the digits 0 to 9. `takes 05 min` is fine, but `takes 5min`, `takes +5 min` and `window 1:00 to 2:00` are mistakes.
- A `window` that comes after a step doesn't count, so a `takes` above it is the first mistake.
- Times taken are always printed in minutes. The time needed may be 0, or more than a day, though no window is.
- Reading stops at the first mistake, which is the one on the earliest line. A missing `takes` comes after every other, even that no fact is protected. A runbook with no steps, a fact that isn't declared, a comment at the end of an equation, and any control character or direction mark other than a tab or a line ending are all mistakes.
