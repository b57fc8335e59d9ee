# Notes

## Open questions about the spec
- **Has an atomic step that failed made none of its changes, or perhaps all of them?** Here it has made none. But a step is only reversible if it can also be backed out after it has succeeded, so the verdict covers both.
- **Can a rollback action fail too?** Here it succeeds whenever its needs are met. The spec only speaks of steps that fail.
- **What is "the customer's state"?** Here it is the protected facts.
- **How far does an announcement reach?** Here it covers its own step and every later one, even if the way back returns for a while.

## Rules that must always hold
1. If a step is marked reversible, I can get back from it: whatever part of it was done, every rollback action has what it needs, and every protected fact ends as it started.
2. If I can always get back from a step, it is marked reversible. There are no false alarms.
3. A runbook never passes if it can strand me before it has warned me.
4. The state that is printed for a failure leaves out nothing that could happen to the customer.
5. When a rollback depends on something that is gone, I'm told which action needs it and which line removed it.
6. A line that the checker doesn't understand is refused, and never skipped.
