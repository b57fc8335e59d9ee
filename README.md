# runbook

A runbook is a written procedure for maintenance work, such as upgrading a router at night. It usually says how to undo each step, but nobody finds out whether that works until something goes wrong, when its author is asleep.

This program checks the way back beforehand. It supposes that each step fails in turn, follows the written rollback, and tells you what state the customer would be left in. If there is a step that the technician can't get back from, and the runbook doesn't warn them, the runbook fails the check. If you give a maintenance window, the program also says by when each step has to begin.

## Checking a runbook

Write down the facts that matter, and say what each step changes and how it's undone. This is examples/flash.runbook. The customer depends on `internet`, so that fact is protected, which means that a rollback has to bring it back.

    protect internet = up
    fact old_image = present

    step Take the router out of service
      sets internet = down
      undo Boot the old image
        needs old_image = present
        sets internet = up

    step Free up flash space
      sets old_image = deleted

Build the program, and give it the file:

    stet release -o out/runbook
    out/runbook examples/flash.runbook

It prints this report:

    Step 1: Take the router out of service (line 4)
      Reversible
      If it fails: internet = up or down (uncertain)
        The rollback restores: internet = up

    Step 2: Free up flash space (line 10)
      UNANNOUNCED POINT OF NO RETURN
      If it fails: internet = down
        The rollback may get stuck at "Boot the old image".
          Line 7 needs old_image = present, but it may be deleted (set by step 2, line 11).
          The customer is left with: internet = down
        Otherwise it restores: internet = up
      If it succeeds and is backed out: internet = down
        The rollback gets stuck at "Boot the old image".
          Line 7 needs old_image = present, but it is deleted (set by step 2, line 11).
          The customer is left with: internet = down

    If every step succeeds: internet = down

    FAILED. Reversible steps: 1 of 2.
      Step 2 (line 10) is an unannounced point of no return.

The first step is safe. But the second deletes the image that the first one's undo needs, so a technician who has to roll back from there may be stuck with the internet down. To mend the runbook, give step 2 an undo that puts the image back, or warn the technician by adding the line `point of no return` under that step.

The program exits with 0 if the runbook passes, 1 if it fails, and 2 if the runbook couldn't be read or the report couldn't be written. There are three longer runbooks in examples/: database.runbook passes, router.runbook has an unannounced point of no return, and window.runbook fits its work into a window.

## The language

A line belongs to the one that it's indented under, and a line that begins with `#` is a comment. Names and values are single words of your choice, such as `up` or `build#12`, and case matters. A line can't give the same value twice.

| At the top, before the steps | Meaning |
|-|-|
| `runbook TITLE` | An optional title. |
| `window HH:MM to HH:MM` | An optional maintenance window, given once. The times are from 00:00 to 23:59, and must differ. An earlier second time means the next day. |
| `protect NAME = VALUE` | A fact that the customer depends on, and its starting value. A rollback has to bring it back. There must be at least one. |
| `fact NAME = VALUE or VALUE …` | Any other fact, which needn't be restored. With several values, it starts uncertain. |

| Under `step TITLE` | Meaning |
|-|-|
| `needs NAME = VALUE or VALUE …` | The fact must be certain to have one of these values as the step begins. |
| `sets NAME = VALUE` | A change. If the step fails, any part of its changes may have been made. |
| `atomic` | If the step fails, none of its changes have been made. |
| `leaves NAME = VALUE or VALUE …` | What a failure may leave behind, even if the step is atomic. |
| `checks NAME = VALUE` | The step only succeeds if the fact has this value as it begins, so later steps can rely on it. |
| `takes N min` | The longest that this takes, even when it fails: a whole number from 0 to 1440. With a window, every step and rollback action has exactly one. Without a window, none may. |
| `undo TITLE` | A rollback action, with its own `needs`, `sets` and `takes` under it. There may be several, which run as written. |
| `on failure TITLE` | The same, but it only runs if this step fails. |
| `point of no return` | Announces that from this step on, there may be no way back. |

Write an action's needs and checks before its changes, since they're judged as it begins. Within one step or one rollback action, a `needs` or `checks` line is refused if it's anywhere below a `sets` of the same fact. It may be below a `leaves`.

A title is the whole rest of its line, and is only wording: `undo Boot, which takes 5 min` gives no time. A clause belongs on a line of its own, so the title of a step or a rollback action is refused if it has one, as `undo needs image = present` does. A `runbook` title may say anything.

### How a runbook is judged

When a step fails, the technician runs its `on failure` actions, then its `undo` actions unless it's atomic, and then each earlier step's `undo` actions, latest step first. They're stuck at the first need that isn't met. A `needs` line at which that happens, or may, is called a dead end. The report gives the customer's state there and where the rollback ends, by listing every protected fact.

A step is **reversible** if every rollback action's needs are met and every protected fact returns to its starting value. That has to hold both after any failure of the step, and if the step succeeds and is then backed out, even if it's atomic.

A runbook **passes** if every step's needs are certain to be met, every check can succeed, every step is reversible until a point of no return is announced, and no step is late.

A check that can't succeed is reported as an unmet need, and its fact stays as it was. The rest of its step is still reviewed as if it had gone ahead.

### The maintenance window

Add a `window` line, and say how long each action takes:

    window 23:00 to 01:00
    protect primary = old_server

    step Move to the new server
      takes 40 min
      sets primary = new_server
      undo Move back
        takes 50 min
        sets primary = old_server

The report then has these two lines, the first under the step and the second near the end:

    Begin by 23:30 (40 min for the step, 50 min to roll back)
    Time needed: 90 min of 120. Start by 23:30.

A step has to begin by the window's close, less its own time and the time that it keeps in hand for afterwards. If that's before the window opens, the report says "No time to begin".

- A reversible step that comes before any announcement keeps time **to roll back**. That's the longer of its two rollbacks: after it fails, or when it succeeds and is backed out.
- Every other step, including the announcing one, keeps time **to go on**. That's the next step's own time plus what the next step keeps, or 0 for the last step.

So a step's time can be later than the next one's, when there's still time to do it and roll back, but not to go on. To get all of the work done, go by "Start by".

Where a step keeps time to go on, and the one just before it keeps time to roll back, the report also says how long the technician can wait and still back out without beginning it, as in "Or call it off by 00:05 (55 min to roll back)". That's the close, less the time of all earlier steps' `undo` actions. If it's before the window opens, the report says "No time to call it off", which changes no verdict or exit code.

A step is late if it would begin after its time, supposing that the work starts as the window opens and each step takes its full time, with no pauses. It's marked "OUT OF TIME", and fails the runbook even after an announcement, though its verdict stays the same. The time needed is the shortest window in which no step is late. "Start by" is the close less that time, and is left out if the work doesn't fit.

## Options

To read the runbook from standard input, name the file `-`. An option can go before or after the file.

### `--step N` walks through one failure

    out/runbook examples/router.runbook --step 2

This shows each action of the rollback after step N fails, with what is known after it, and then that step's part of the report and the summary. With a window, each action that the technician may get through has a running total, such as "Done 29 min after the failure.", and the time needed is left out.

The report stops at a rollback's first certain dead end, but this walk carries on as if each action went ahead. Each later need that is or may be unmet gets a line under its action:

    ALSO UNMET: Line 18 needs config = saved, but it may be erased (set by step 4, line 28).

### `--short` doesn't repeat an explanation

    out/runbook examples/router.runbook --short

A dead end is printed in full the first time. When the same `needs` line comes up again, its three lines become one, which says where to look:

    The rollback gets stuck at "Boot the old image" (line 12 needs old_image), as in step 3 if it fails.

It's printed in full again if looking back would miss another line to blame, or another value that the customer may be left with. The rest of the report and the exit code are the same. With `--step`, `--short` changes nothing.

## Limits

The checker only knows what the runbook says, and assumes that nothing else changes a fact meanwhile. So a bad runbook can still pass:

- A runbook needs no last line. One that was cut short is checked as far as it goes.
- Only the way back is judged. A runbook can pass though it ends with service down, so read its "If every step succeeds" line.
- A rollback action succeeds if its needs are met. Its own failure is never considered.
- A title that's nearly a clause, such as `undo needs: image = present` or `step Sets image = deleted`, is only a title, and so is never checked.
- Clock changes are ignored. On a night when the clocks go forward, the window may be shorter than the checker thinks.
- No time is kept for a rollback after an announcement. If the announcing step or a later one fails, its rollback may run past the window, even if the step is marked reversible.

The output leaves some things out:

- Something that's deleted twice is blamed on the later deletion alone.
- When a step is backed out, nothing names the needs beyond its first certain dead end, since `--step` only walks through a failure.
- The place that `--short` refers to may list values that can no longer occur, or only some of the values that a blamed line gives.
- A file that isn't UTF-8 is refused with no line number.

With a few protected facts, the checker's time grows with the square of the number of steps, and 2,000 take a second or two. Some runbooks need more:

- Long lists of values on thousands of `needs` lines are slow. With 100 values on each of 2,000, it takes over half a minute.
- The report has to fit in memory. For 2,000 steps whose undos may all get stuck, it's 750 MB, and takes about ten seconds and 3 GB. `--short` can take two or three times as long.
- If each of those steps also leaves the customer in a new combination of the same few values, the time for `--short` grows with the cube: 500 take about ten seconds.
- If each also has a protected fact of its own, time and memory grow with the cube: 400 take 5 GB or more, even with `--short` or `--step`.

## What's proved, and what's only tested

The proofs cover any runbook, of any size, within the limits above. They're about what the checker finds. Turning its findings into text and an exit code is only tested, and so is the walk that `--step` prints.

These are proved of the way back (src/review.stet, src/state.stet and src/promise.stet):

- A step is found reversible exactly when it is, and a runbook passes exactly when it should, as those words are defined above. One that fails always has a step at fault.
- A step is named as a point of no return exactly when it isn't reversible, though the work could still be called off as it began. It's called announced exactly when it or an earlier step has the announcement.
- Nobody is stranded without a warning. Take a reversible step, or any step before the first announcement in a runbook that passes. Whatever the uncertain facts really were, and whatever part of the step was done, the rollback runs to its end and restores every protected fact. This assumes that the technician never goes on past a failed check, except one that's reported as unable to succeed.
- No state is left out. Each protected fact's real value is among those listed as a rollback begins, where it gets stuck or ends, and at the end of the runbook.
- Wherever a rollback can get stuck, that action and its need are found. The line that gave the fact its value is among those blamed, and the same goes for a protected fact that isn't restored.
- A check never gives a fact a value that it couldn't have had. It only takes the blame for a value if it settled an uncertain start, so the line that removed something is blamed whatever was checked since.

These are proved of the window (src/punctual.stet):

- Each step's time to begin, what it keeps time for, how late it is, the time to call the work off, the time needed and the time to start by are exactly what the rules above give, on either side of midnight. If a step is begun any later and everything takes its full time, it runs out of the time that it keeps.
- Suppose that a step is begun by its time, nobody pauses, and nothing takes longer than written. Where it says "to roll back", the step is reversible, and either rollback is over by the close. Where it says "to go on", the next step can begin by its own time, but **a rollback may run past the close**. From an announcement on, the rest of the work is over by the close if nothing fails.
- If the work is called off by its time, and nothing takes longer than written, service is restored by the close.

This is proved of `--short` (src/dead_ends.stet):

- A dead end is matched with an earlier explanation exactly when one has every line that's now to blame, and every value that the customer may now be left with. So that explanation includes the customer's real state, and the line that's really to blame. That the printed reference leads to it, and to no other, is only tested.

These are proved of any file that's accepted (src/parse.stet):

- No line is skipped: each one that isn't blank or a comment is somewhere in the runbook that's checked. For `atomic` and `point of no return`, the proof only shows that some step has that mark.
- If there is a window, every step and rollback action has a time.
- No step or rollback action needs or checks a fact below its own `sets` of that fact.

The rest is only tested. There are worked cases for each topic in src/cases, but most tests use random runbooks of up to eight facts and six steps, in any order and layout that's allowed. They check:

- That a good runbook is accepted, and each line is read rightly and put under the right step, whatever odd spaces or invisible characters it has in an equation.
- That a mistake is refused at the right line. That covers a wrong word, equation, place, indentation or character, a repeated value, a missing or stray `takes`, lines in the wrong order, and a clause in a title.
- That the checker lists nothing that can't happen, says "is" or "may be" rightly, and blames the right lines for a step's own unmet need. This is compared with a model that acts out every run of over two thousand runbooks.
- That every word of the report, of `--short` and of `--step`, and the exit codes 0 and 1, are what the model calls for. The messages for mistakes and the exit code 2 have examples.
- That "ALSO UNMET" lists just the dead ends that a technician would go on to meet, if they got past each in turn.
- That the checker ends and doesn't crash, which the proofs take for granted.
