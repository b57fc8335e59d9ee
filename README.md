# runbook

Checks that a maintenance runbook has a way back. It considers failure at every step, follows the written rollback, and prints the state in which the customer would be left. Each step is either shown to be reversible, or marked as being at or past a point of no return. A runbook fails if that point isn't announced. Given a maintenance window, it also says by when each step has to begin.

    stet release -o out/runbook                     # builds it
    out/runbook examples/database.runbook           # passes
    out/runbook examples/router.runbook             # has an unannounced point of no return
    out/runbook examples/router.runbook --step 2    # walks through one failure's rollback
    out/runbook examples/router.runbook --short     # doesn't repeat a dead end's explanation
    out/runbook examples/window.runbook             # fits the work into a window

It exits with 0 if the runbook passes, 1 if it fails, and 2 if it couldn't be read or the report couldn't be written. For standard input, name the file `-`.

## An example

    protect internet = up
    fact old_image = present

    step Take the router out of service
      sets internet = down
      undo Boot the old image
        needs old_image = present
        sets internet = up

    step Free up flash space
      sets old_image = deleted

The second step deletes what the first one's undo needs, so the report includes:

    Step 2: Free up flash space (line 10)
      UNANNOUNCED POINT OF NO RETURN
      If it fails: internet = down
        The rollback may get stuck at "Boot the old image".
          Line 7 needs old_image = present, but it may be deleted (set by step 2, line 11).
          The customer is left with: internet = down
        Otherwise it restores: internet = up

To mend it, give step 2 an undo that puts the image back, or add the line `point of no return` to it.

## A shorter report

A dead end is a rollback action's `needs` line at which a rollback gets stuck, or may. With `--short`, before or after the file, it's printed in full the first time. When it comes up again, its three lines become one, which names the `needs` line, its fact, and the rollback to look under:

    The rollback gets stuck at "Boot" (line 9 needs config), as in step 2 if it fails.
    The rollback gets stuck at "Boot" (line 7 needs image), as in step 3 if it is backed out.

It's printed in full again if looking back would miss something: another line to blame, or another value that the customer may be left with. In examples/router.runbook, step 3 comes to the same dead end as step 2, but may leave the firmware corrupt, so it says so.

Two `needs` lines are two dead ends, whatever their actions are called. The rest of the report and the exit code are the same. With `--step`, `--short` changes nothing.

## The language

A line belongs to the one that it's indented under. A line that begins with `#` is a comment. Names and values are single words of your choice, and case matters. A line can't give the same value twice.

| At the top, before the steps | Meaning |
|-|-|
| `runbook TITLE` | An optional title. |
| `window HH:MM to HH:MM` | An optional maintenance window, given once. The times are from 00:00 to 23:59, and must differ. An earlier second time means the next day. |
| `protect NAME = VALUE` | A fact that the customer depends on, and its starting value. A rollback has to bring it back. There must be at least one. |
| `fact NAME = VALUE or VALUE …` | Any other fact. With several values, it starts uncertain. |

| Under `step TITLE` | Meaning |
|-|-|
| `needs NAME = VALUE or VALUE …` | The fact must be certain to have one of these values as the step begins. |
| `sets NAME = VALUE` | A change. If the step fails, any part of its changes may have been made. |
| `atomic` | If the step fails, none of its changes have been made. |
| `leaves NAME = VALUE or VALUE …` | What a failure may leave behind, even if the step is atomic. |
| `checks NAME = VALUE` | The step only succeeds if the fact has this value as it begins, so later steps can rely on it. |
| `takes N min` | The longest that this takes, even when it fails: a whole number from 0 to 1440. With a window, every step and rollback action has exactly one. Without a window, none may. |
| `undo TITLE` | A rollback action, with its own `needs`, `sets` and `takes` under it. There may be several, which run as written. |
| `on failure TITLE` | The same, but it only runs if this step fails. |
| `point of no return` | Announces that from this step on, there may be no way back. |

**Titles.** A title is the whole rest of its line, and a clause belongs on a line of its own. So the title of a `step`, an `undo` or an `on failure` is refused if it has a clause anywhere in it, as in `undo needs image = present`. Here a clause is `needs`, `sets`, `checks` or `leaves`, in lower case and with no letter or digit just before it, then spacing, then any one word, and then `=`, with or without spacing before it. Odd spaces and invisible characters count as they do in an equation. Other wording in a title is never checked: `undo Boot if the image is present` needs nothing, `step Sets image = deleted` sets nothing, and `undo Boot, which takes 5 min` gives no time. A `runbook` title may say anything.

**The order of lines.** Needs and checks are judged as their step or rollback action begins, and a technician works from the top. So a `needs` or `checks` line is refused if it's anywhere below a `sets` of the same fact, whatever the values, when both are directly under the same step or the same rollback action. Move it above the `sets`, or into a later step or action. `leaves` doesn't count.

**The rollback.** When a step fails, the technician runs its `on failure` actions, then its `undo` actions unless it's atomic, and then each earlier step's `undo` actions, latest step first. They're stuck at the first need that isn't met.

**After a dead end.** The report itself stops at a rollback's first certain dead end, though more may be missing beyond it. With `--step`, every need after the `STUCK` line is judged too. The walk carries on from the runs that got stuck there, as if each action went ahead: its `sets` are made, and its needs say nothing new about any fact. Each later need that is or may be unmet gets a line under its action, after any "Never reached.":

    ALSO UNMET: Line 18 needs config = saved, but it may be erased (set by step 4, line 28).

`--step` only walks through the rollback after a failure, and not the one for backing out.

**A check that can't succeed** is reported as an unmet need, and fails the runbook. It says nothing new about its fact, which keeps the values and origins that it had. The step is still reviewed as if it had gone ahead: its `sets` are made, and its other checks count as usual.

**Reversible.** A step is reversible if every rollback action's needs are met and every protected fact returns to its starting value, both after any failure of the step, and if the work is called off just after it succeeds.

**Passing.** A runbook passes if every step's needs are certain to be met, every check can succeed, every step is reversible until a point of no return is announced, and no step is late.

## The maintenance window

    window 23:00 to 01:00
    protect primary = old_server

    step Move to the new server
      takes 40 min
      sets primary = new_server
      undo Move back
        takes 50 min
        sets primary = old_server

The report says by when to begin each step:

    Step 1: Move to the new server (line 4)
      Reversible
      Begin by 23:30 (40 min for the step, 50 min to roll back)
      If it fails: primary = old_server or new_server (uncertain)
        The rollback restores: primary = old_server

    If every step succeeds: primary = new_server
    Time needed: 90 min of 120. Start by 23:30.

**A step's latest time** is the window's close, less the step's own time and what it keeps in hand for after it ends. If that's before the window opens, the report says "No time to begin".

- A reversible step that comes before any announcement keeps time **to roll back**. That's the longer of its two rollbacks: after it fails, or when it succeeds and is backed out.
- Every other step, including the announcing one, keeps time **to go on**. That's the next step's own time plus what the next step keeps, or 0 for the last step.

So a step's latest time can be later than the next one's: there's still time to do it and roll back, but not to go on. To get all of the work done, go by "Start by".

**Calling it off.** Where a step keeps time to go on, and the step just before it keeps time to roll back, the report also says how long the technician can wait and still back out without beginning it. In examples/window.runbook, that's step 3:

    Begin by 00:50 (10 min for the step, 0 min to go on)
    Or call it off by 00:05 (55 min to roll back)

The minutes are those of all earlier steps' `undo` actions, and the time is the close less those. If that's before the window opens, the report says "No time to call it off". This changes no other time, verdict or exit code.

**A late step.** Suppose that step 1 begins as the window opens, and each step takes its full time, with no pauses. A step that would then begin after its latest time is marked "OUT OF TIME", and fails the runbook, even after an announcement. Time never changes a step's verdict.

**The time needed** is the shortest window in which no step is late. "Start by" is the close less that time, and is left out if the work doesn't fit.

**With `--step`,** the time needed isn't printed. Each rollback action that the technician may get through ends with a running total, such as "Done 29 min after the failure."

## Limits

The checker only knows what the runbook says, and assumes that nothing else changes a fact meanwhile.

- A runbook needs no last line. One that was cut short is checked as far as it goes, and can pass.
- Only the way back is judged, whatever state success leaves. A runbook can pass though it ends with service down, so read its "If every step succeeds" line.
- A rollback action succeeds if its needs are met. Its own failure is never considered.
- Clock changes are ignored. On a night when the clocks go forward, the window may be shorter than the checker thinks.
- No time is kept for a rollback after an announcement. If the announcing step or a later one fails, its rollback may run past the window, even if the step is marked reversible.

## What's proved, and what's tested

The proofs cover any runbook, of any size, within the limits above. They're about the checker's findings, called the review. Turning those into text and an exit code is only tested, and so is the walk through a rollback that `--step` prints.

These are proved of the way back:

- A step gets the verdict "reversible" exactly when it is, and a runbook passes exactly when it should, as those words are defined above (src/review.stet, against src/meaning.stet).
- A step is named as a point of no return exactly when it isn't reversible, though the work could still be called off as it began. So the first step that isn't reversible is always named. It's called announced exactly when it or an earlier step has the announcement (src/review.stet, src/promise.stet).
- A runbook only fails if some step is an unannounced point of no return, is late, or has an unmet need or a check that can't succeed (src/promise.stet).
- Nobody is stranded without a warning. Take a reversible step, or any step before the first announcement in a runbook that passes. Whatever the uncertain facts really were, and whatever part of the step was done, the rollback runs to its end and restores every protected fact (src/promise.stet). This assumes that the technician never goes on past a failed check, except one that's reported as unable to succeed.
- A check never gives a fact a value that it couldn't have had. Even after one that can't succeed, the verdicts go by the values that the facts can really have (src/state.stet, src/promise.stet).
- No state is left out. However a step fails, each protected fact's real value is among those listed as the rollback begins, and again where it gets stuck or ends. The same goes for backing out after a step, and for the end of the runbook (src/review.stet, against src/runs.stet).
- If a rollback can get stuck, the review has that action and its need. The line that gave the fact its value is among those blamed, and the same goes for a protected fact that isn't restored (src/review.stet). If a check settled an uncertain starting value, that check counts as the line. No other check does, so the line that removed something is blamed whatever was checked since (src/state.stet, src/promise.stet).

These are proved of the window (src/review.stet and src/punctual.stet, against src/meaning.stet):

- Each step's latest time, what it keeps time for, how late it is, the time needed and the time to start by are exactly what the rules above give, on either side of midnight.
- Suppose that a step is begun by its time, nobody pauses, and nothing takes longer than written. Where it says "to roll back", the step is reversible, and either rollback is over by the close. Where it says "to go on", the next step can begin by its own time, but **a rollback may run past the close**. From an announcement on, the rest of the work is over by the close if nothing fails.
- The time to call the work off is given just where the rules say, and is the last that leaves enough for every earlier undo. If the work is called off by then, without beginning that step, and nothing takes longer than written, the rollback is over by the close. The step before is reversible, so that rollback restores service.
- No step's time is too early. If it's begun any later and everything takes its full time, it runs out of the time that it keeps, whether to roll back or to go on.

These are proved of `--short` (src/dead_ends.stet):

- A dead end is shortened exactly when an earlier explanation of it has every line that's now to blame, and every value that the customer may now be left with. It's given the step and the rollback that were recorded with the first such explanation.
- So that explanation includes the customer's real state, and the line that's really to blame. It may also list values and lines that no longer apply. That a reference's words lead to it, and to no other, is only tested.

Three things are proved of reading the file:

- No line is skipped. If a file is accepted, each line that isn't blank or a comment is somewhere in the runbook that's reviewed (src/parse.stet, against src/parse/accounted.stet). That the line is read rightly and put under the right step is only tested. For `atomic` and `point of no return`, the proof only shows that some step has that mark.
- If a runbook with a window is accepted, every step and rollback action has a time (src/parse.stet).
- If a runbook is accepted, no step or rollback action in it needs or checks a fact below its own `sets` of that fact (src/parse.stet). That any other order is accepted, and which lines the refusal names, is only tested (src/order.tests).

The rest is only tested, mostly on random runbooks of up to eight facts and six steps, with their lines in any order and layout that's allowed (src/drafts.tests):

- That a good runbook is accepted, and each line reaches the step or action that it's under, with the meaning that its author gave it, whatever odd spaces or invisible characters its equation has. That a line with a wrong word, equation, place, indentation or character, or a repeated value, is refused, and that the earliest such line is named.
- That a missing `takes` is reported at the first title without one, and that a `takes` with no window is refused.
- That a title is refused exactly when it has a clause, however that's typed (src/titles.tests).
- That the review lists nothing that can't happen, says "is" or "may be" rightly, and blames the right lines for a step's own unmet need. These are compared with a model that acts out every run of over two thousand runbooks. On the same runbooks, leaving out the checks that only confirm a certain value changes nothing in the report or in `--step`. Leaving out those that can't succeed only takes their unmet needs out of the review, so they're never blamed for a value.
- The text. Every word of the report, with and without `--short`, and of `--step`, with its running totals, and the exit codes 0 and 1, are compared with what the model's runs call for. The messages for mistakes and the exit code 2 have examples.
- That "ALSO UNMET" lists just the dead ends that a technician would go on to meet, if they got past each in turn (src/walkthrough.tests).
- That each reference of `--short` fits exactly one explanation that's printed earlier, which has every line to blame and every value for the customer, and that the rest of the report and the exit code don't change.
- That the checker ends and doesn't crash, which the proofs take for granted.

## Time and memory

With a few protected facts, the checker's time grows with the square of the number of steps, and 2,000 take a second or two. It needs more if every undo may get stuck:

- The report has to fit in memory. For 2,000 such steps it's 750 MB, and takes about ten seconds and 3 GB. `--short` can take two or three times as long.
- If every step also leaves the customer in a new combination of the same few values, the time for `--short` grows with the cube: 500 such steps take about ten seconds.
- If every step also has a protected fact of its own, time and memory grow with the cube: 400 such steps take 5 GB or more, even with `--short` or `--step`.
