# Reviews

## 2027-01-07: an independent review

Tried on the built program: the edges of each rule, odd characters and line endings, text that looks like the language, a runbook given twice or cut short at every byte, the report piped back in, links and pipes, a closed or full output, 4,000 damaged copies of the examples, and long runbooks of five shapes. The tests also ran for three minutes on new inputs. Nothing crashed, and no runbook passed that the definitions in README.md would fail.

### Bugs, both since fixed

1. **A character that can't be seen causes a false alarm.** End the `needs` line here with a no-break space (U+00A0), as text pasted from a wiki often does.

       protect service = up
       fact image = present
       step Stop
         sets service = down
         undo Boot
           needs image = present
           sets service = up

   It should pass, since there's always a way back (rule 2 in NOTES.md), or else be refused (rule 7). The program reported an unannounced point of no return: "Line 6 needs image = present , but it is present". A zero-width space, a soft hyphen, or an `é` that's encoded in two ways does the same. And with no-break spaces around its `or`, `fact backup = good or corrupt` was one value, which `--step` called known.

2. **A long runbook takes minutes if its undos are in doubt.** Declare `fact portN = old` and `fact cableN = good or worn` for each N, and give step N an undo that `needs cableN = good`. README.md says that the time grows with the square of the number of steps, and that 2,000 take a second or two. It grew with the cube: 500 steps took 5 s, 1,000 took 43 s, and 2,000 were stopped after more than 7 minutes of work, even with `--step 1`.

### For the owner to decide

All eight have since been decided: 1, 5 and 7 were changed, and the rest stay as they are. README.md and NOTES.md have today's rules.

Each of these was tried, and could be what you want. The likeliest to hurt someone come first.

1. **A clause on the same line as `undo` or `on failure` is taken as its title.** With `undo needs image = present`, the need is never checked. With `on failure leaves firmware = corrupt`, nothing is left. Either runbook can pass though it strands the technician. The alternative is to refuse a title that reads as a clause about a declared fact.
2. **A runbook that's cut short can pass.** The first 15 lines of examples/router.runbook do, and only "1 of 1" shows that steps are missing. The alternative is a required last line, such as `end`.
3. **A runbook passes even if its success leaves service down.** Those 15 lines end with "If every step succeeds: internet = down". The alternative is a line that says how a protected fact has to end.
4. **A rollback action is never considered to fail.** An undo that reflashes a router counts as certain once its needs are met. The alternative is to allow `leaves` under an undo.
5. **After a check that can't succeed, the report describes what can't happen.** Check `image = present` once it's deleted, and a later step whose undo needs the image is marked "Reversible". Check for a value that a protected fact doesn't have, and that step is called a point of no return, though it changes nothing. The runbook does fail, and names the check. The alternative is to give no verdicts from that step on.
6. **A `#` that touches a word is part of it.** `sets service = up#restored` and `sets image = #todo` are read as values, though NOTES.md calls a comment there a mistake. The alternative is to refuse `#` in an equation, and with it values such as `build#12`.
7. **A value can be repeated on one line.** `leaves a = y or y` is accepted, and its line is blamed twice. If the second `y` was a slip for another value, that failure goes unchecked. The alternative is to refuse it.
8. **A report can be too big to hold.** Every place where a rollback may get stuck lists every protected fact. With 200 steps, each with its own protected fact and its own doubtful undo, that's 126 MB of text and 1 GB of memory, and doubling the steps multiplies both by eight. The alternative is to list only the facts that differ from the start.

## 2027-01-07: a second review, after the window and `--short`

Tried on the built program: 6,000 random runbooks against a new model that acts out every run. It agreed on each verdict, state, blamed line, time, reference, running total and exit code. Also tried: times at their limits and around midnight, odd characters and line endings, titles and comments that look like clauses, repeated and wrong options, links, pipes, a full output, the report piped back in, 5,000 damaged or cut copies of the examples, and long runbooks of seven shapes.

### Bugs

None found.

### For the owner to decide

Number 1 has since been changed, and a repeat with something new to say stays in full.

Each of these was tried, and could be what you want. The likeliest to hurt someone come first.

1. **"As in step N" can lead the reader to the wrong state.** Run this with `--short`:

       protect service = up
       protect data = intact
       fact image = present
       step Stop
         sets service = down
         undo Boot
           needs image = present
           sets service = up
       step Delete the image
         point of no return
         sets image = deleted
       step Reformat
         atomic
         sets data = erased
         leaves service = degraded
       step Install
         atomic
         sets service = up

   If step 4 fails, the rollback gets stuck "as in step 3". Step 3 has that dead end in full twice. The first leaves the customer with `data = intact`, and the second, which is the one meant, with `data = erased`. The reader has to work out which from step 4's "If it fails" line. README.md admits this. In the random runbooks, 502 of 13,956 references meant the second of two. The alternative is to say which rollback is meant, or to print such a dead end in full.
2. **A title that's nearly a clause passes unchecked.** Let a later step delete the image. With `undo needs: image = present`, `undo needs old image = present` or `undo needs image != deleted`, the runbook passes with every step reversible. On lines of their own, those needs would be refused. This follows your definition of a clause. The alternative is to refuse a title that has one of the keywords anywhere before an `=`.
3. **A reference can make a certain loss look uncertain.** In examples/router.runbook with `--short`, step 4's failure certainly leaves `firmware = v2`. It refers to step 3, which says "v1 or v2 or corrupt (uncertain)". NOTES.md allows this. The alternative is to refer back only when the lines are the same, which shortens less. It bears on the open question in NOTES.md: that report already has its one dead end in full three times, where the ticket asks for once.
4. **`--short` and `--step` don't save a runbook whose full report is too big.** For each N up to 400, declare `protect portN = old` and `fact cableN = good or worn`. Let step N change its port, with an undo that `needs cableN = good` and puts it back. The full report is 1 GB, which you accepted after the first review. But `--step 1` prints just 70 KB and still takes 5 GB of memory, as does `--short`. Doubling the steps from 200 multiplied that by eight. README.md gave no such limit. The alternative is to require that a small report needs little memory.

These limits were tried again, and could still hurt. You've already accepted them, and README.md gives them.

- In examples/window.runbook, step 3 says "Begin by 00:50". If it then fails at 01:00, its rollback ends 55 minutes after the window closes. Without its last line, the step is even marked reversible.
- A step of 170 minutes passes in `window 00:30 to 03:30`, which has only 120 on a night when the clocks go forward.
- The first 15 lines of examples/router.runbook pass, though they're cut short and end with `internet = down`.

## 2027-01-07: a third review, where the second didn't look

Tried on the release build:

- The owner's 28 cases, and hand-written runbooks with an author's ordinary slips.
- 2,000 random runbooks of 10 to 60 steps, each changed in ways whose effect is known: facts reordered, undos split in two, later steps dropped, and the window moved, cut to the time needed, or to a minute less. `--step` and the `stet build` program agreed with each full report.
- Every character that Unicode 14 assigns beyond ASCII, before a keyword in a title, and both encodings of each one that can be decomposed. Also a byte order mark, UTF-16 and Latin-1.
- Odd file names, a file replaced while in use, slow and non-blocking pipes, a terminal that hangs up, signals, and a limit on the output file's size.
- Wide runbooks: 50,000 facts in one step, long lists of values, a title of 8 MB, and a report of 4.4 GB, which came out at its full length.

### Bugs

None found.

### For the owner to decide

Numbers 1, 2 and 3 have since been changed, and so has 5 for `--step`.

Each of these was tried, and could be what you want. The likeliest to hurt someone come first. Numbers 2 to 6 each start from this runbook, which passes:

    protect service = up
    fact image = present
    fact config = saved
    step Stop
      sets service = down
      undo Boot
        needs image = present
        needs config = saved
        sets service = up

1. **The last time to call the work off isn't printed before a point of no return.** In examples/window.runbook, step 2 is done by 23:45, and step 3 says "Begin by 00:50". A technician who waits until 00:50 for a go-ahead, and then calls it off, restores service at 01:45, though they never began the announced step. They had to decide by 00:05. Rule 10 assumes no pauses, but README.md also says "The report says when to call the work off". The alternative is to print that time too.
2. **The order of an action's lines is ignored without warning.** Put `sets image = deleted` directly under `undo Boot`. Read from the top, the undo deletes the image and then needs it, but the runbook passes. Likewise, a step with `sets backup = empty` and then `checks backup = good` passes if the backup was good before. README.md says that a step's needs and checks are judged as it begins, and doesn't spell that out for a rollback action. The alternative is to refuse a `needs` or `checks` below a `sets` of the same fact in one action.
3. **"As in step N" doesn't say which need is meant.** Declare `image = present or missing` and `config = saved or lost`, and add a step that `checks image = present`. With `--short`, backing out of it says `may get stuck at "Boot", as in step 1`. Step 1 has two dead ends at "Boot". The first is about the image, which has just been verified, and the one meant is about the config. Unlike the second review's case, the customer's state doesn't tell them apart. This is the ticket's wording. The alternative is to add the `needs` line's number.
4. **A reference can hide a value that's to blame.** Declare `image = present or old or missing`, and give step 1 an `on failure Read the log` that `needs image = present or old`. After a failure, "Boot" is explained with "it may be old". Backing out, the full report says that it may be old or missing, but `--short` says "as in step 1". NOTES.md allows this, since one line gives both values. The alternative is to print it in full for a new value too.
5. **One certain dead end hides every later one.** Add an announced step that `sets image = deleted`, and then a step that `sets config = erased`. The runbook passes, and neither the report nor `--step 3` says that "Boot" needs the config. A technician who fetches the image again is still stuck. README.md stops a rollback at its first unmet need, though rule 5 reads as if each is told. The alternative is to list the later needs that are gone too.
6. **Something that's deleted twice is blamed on the second deletion alone.** Before "Stop", add two steps that each have `sets image = deleted`. The report blames step 2, and never step 1, which removed the image. Take step 2 out, and the runbook still fails. Rule 5 asks for the line that removed it, but both lines do have to be mended. The alternative is to name both.
7. **A file that isn't UTF-8 is refused with no line.** One Latin-1 `é` in a comment gives just "it isn't UTF-8 text", even if line 1 has another mistake. The alternative is to name the line, as for a control character.
8. **Long lists of values are slower than README.md suggests.** Let each of 2,000 undos need any of one fact's values. With 2 values that takes half a second, with 20 it takes 2 s, and with 100 it takes 37 s, though no rollback gets stuck. A person is unlikely to write that. The alternative is to give it as a limit.
