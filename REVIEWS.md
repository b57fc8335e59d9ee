# Reviews

## 2027-01-07: an independent review

Tried on the built program: the edges of each rule, odd characters and line endings, text that looks like the language, a runbook given twice or cut short at every byte, the report piped back in, links and pipes, a closed or full output, 4,000 damaged copies of the examples, and long runbooks of five shapes. The tests also ran for three minutes on new inputs. Nothing crashed, and no runbook passed that the definitions in README.md would fail.

### Bugs, both since fixed

1. **A character that can't be seen causes a false alarm.** End the `needs` line here with a no-break space (U+00A0), as text pasted from a wiki often does.

       protect service = up
       fact image = present
       step Stop
         sets service = down
         undo Boot
           needs image = present
           sets service = up

   It should pass, since there's always a way back (rule 2 in NOTES.md), or else be refused (rule 7). The program reported an unannounced point of no return: "Line 6 needs image = present , but it is present". A zero-width space, a soft hyphen, or an `é` that's encoded in two ways does the same. And with no-break spaces around its `or`, `fact backup = good or corrupt` was one value, which `--step` called known.

2. **A long runbook takes minutes if its undos are in doubt.** Declare `fact portN = old` and `fact cableN = good or worn` for each N, and give step N an undo that `needs cableN = good`. README.md says that the time grows with the square of the number of steps, and that 2,000 take a second or two. It grew with the cube: 500 steps took 5 s, 1,000 took 43 s, and 2,000 were stopped after more than 7 minutes of work, even with `--step 1`.

### For the owner to decide

All eight have since been decided: 1, 5 and 7 were changed, and the rest stay as they are. README.md and NOTES.md have today's rules.

Each of these was tried, and could be what you want. The likeliest to hurt someone come first.

1. **A clause on the same line as `undo` or `on failure` is taken as its title.** With `undo needs image = present`, the need is never checked. With `on failure leaves firmware = corrupt`, nothing is left. Either runbook can pass though it strands the technician. The alternative is to refuse a title that reads as a clause about a declared fact.
2. **A runbook that's cut short can pass.** The first 15 lines of examples/router.runbook do, and only "1 of 1" shows that steps are missing. The alternative is a required last line, such as `end`.
3. **A runbook passes even if its success leaves service down.** Those 15 lines end with "If every step succeeds: internet = down". The alternative is a line that says how a protected fact has to end.
4. **A rollback action is never considered to fail.** An undo that reflashes a router counts as certain once its needs are met. The alternative is to allow `leaves` under an undo.
5. **After a check that can't succeed, the report describes what can't happen.** Check `image = present` once it's deleted, and a later step whose undo needs the image is marked "Reversible". Check for a value that a protected fact doesn't have, and that step is called a point of no return, though it changes nothing. The runbook does fail, and names the check. The alternative is to give no verdicts from that step on.
6. **A `#` that touches a word is part of it.** `sets service = up#restored` and `sets image = #todo` are read as values, though NOTES.md calls a comment there a mistake. The alternative is to refuse `#` in an equation, and with it values such as `build#12`.
7. **A value can be repeated on one line.** `leaves a = y or y` is accepted, and its line is blamed twice. If the second `y` was a slip for another value, that failure goes unchecked. The alternative is to refuse it.
8. **A report can be too big to hold.** Every place where a rollback may get stuck lists every protected fact. With 200 steps, each with its own protected fact and its own doubtful undo, that's 126 MB of text and 1 GB of memory, and doubling the steps multiplies both by eight. The alternative is to list only the facts that differ from the start.
