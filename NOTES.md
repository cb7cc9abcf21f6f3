# Notes

## Rules that must always hold
1. Two actions never control the same mechanism in one tick.
2. An interrupted action runs its stop step exactly once, before its replacement starts.
3. A sequence that's marked to remember its place resumes there.
4. Every other sequence rechecks its earlier conditions on every tick.
5. A lower priority never keeps a mechanism from a higher one, beyond the tick of its stop step. An
   action that's called for, and shares no mechanism with one that's called for on an earlier line,
   is never interrupted, and waits only for a stop step.
6. No action starts or stops without the chart saying why.
7. A mistake in a routine or its readings is reported with its line, and nothing is rehearsed.
8. A remembering sequence that resumes doesn't do a finished step again, or a finished branch of the
   parallel that it was on.
9. A signal depends only on the readings so far, never on what the tree did. A recorded switch with
   the same values would start and stop every action on the same ticks.
10. A signal changes exactly when its rule says, and never without the chart saying why.
11. A sensor is zeroed exactly when an action that lists it starts, and never without the chart
    saying so.
12. While a parallel stays ended, a branch that it cut short never succeeds, fails or loses its
    place.
13. As a remembering sequence is left, its place never moves past a step that would have failed.
14. No two branches or actions share a name in the chart.

## Other rules
These are the rules that neither SPEC.md nor README.md gives.

### Actions
- An action's endings are checked at the start of a tick, so one that `takes 2` runs on two ticks
  and is done on the third, when its stop step runs. If several hold at once, `fail if` wins, then
  `until`, then `takes`, then `timeout`.
- An action whose `until` or `fail if` already holds ends without starting. Only an action that has
  started has a stop step. So a choice that lasts only for the tick of another's stop step is called
  off, and it takes a `sequence remember` to react to a reading that lasts one tick.
- Ticks spent waiting don't count toward `takes` or `timeout`, and an interrupted action counts from
  0 when it starts again. If a parallel branch took its mechanism, only that action starts over, and
  not the sequence that it's in.
- An action that's outranked for one mechanism holds none, so a lower one may use the others. One
  that waits only for a stop step does interrupt a lower one, each time, even if it never starts.

### Remembering sequences
- An action that ends on the tick that the tree leaves it is done or failed, and not interrupted. If
  it's done, a branch above it is *finished* if it then has no later line to do or check, and would
  have succeeded had that tick reached it. Otherwise the branch is *partway*. Each branch is judged
  by itself, so a fallback may be finished while the sequence inside it is partway.
- A remembering sequence that's left while it's running, or cut short by a parallel, keeps its place
  and its finished work through any number of interruptions, and into the next round of a `repeat`.
  - If its step is finished, it resumes at the next. After its last step, it succeeds when it's next
    reached, without doing anything, unless that also finished a step of a remembering sequence
    around it. It's then forgotten as that one moves on.
  - If its step is a parallel of either kind, it keeps each branch that has succeeded. So does a
    running parallel that's directly a branch of that one, at any depth, even if one of its actions
    fails on that tick. On resuming, a kept branch's conditions are rechecked, and its actions keep
    their results, which get no line in the chart and aren't named in a reason.
  - The rest of the step starts over: an interrupted action, a branch that failed, and a plain
    sequence or fallback that was partway, with any parallel inside it. A remembering sequence in
    there that was under way resumes by these same rules.
  - Kept work is forgotten once the sequence is past that step, or has ended and forgets its place.
    The next round of a `repeat` then does it afresh.
- A remembering sequence that has ended forgets its place once it's left, cut short or started over.
  Until then, one that succeeded stays done. One that failed rechecks the step that failed, and its
  earlier steps that have no actions, but doesn't repeat its earlier actions. If one of those
  earlier steps fails, even for one tick, it goes back there, and does all the later steps again.

### Parallels
- A parallel rechecks the conditions in the branches that have ended. When it ends, a branch that
  was about to start is cut short too, and starts nothing, but one that ends on that tick isn't.
- A parallel may stay ended as kept work. While it stays ended, an ended branch that would run again
  is cut short from then on, so a remembering sequence there that had failed starts over next time.
  On the very tick that nothing keeps the parallel ended, it reaches all its branches again.

### Signals and zeros
- Before the first tick, a signal has counted nothing. With no `off` line, one that `starts on`
  stays on while its `on` condition is true, even before that line's count is complete.
- An action that's waiting, or that was interrupted and hasn't started again, isn't running. So its
  own `until` and `fail if` read its `zero` sensors as 0, even where that ends it without starting.
  On the tick of its stop step, they read what the tree does.
- A sensor has one zero, which the whole routine shares. So an action that zeroes it also moves it
  for another that's running. If several zero it on one tick, each gets its line in the chart.
- A reading has about 15 significant digits, so a larger one's difference from its zero isn't exact
  to six places. A difference that's just halfway between two millionths may be rounded either way.

### The chart
- The same action on two `do` lines counts as two actions. Actions or labels with the same name are
  shown with their lines, as in `go@12`.
- If an action ends without starting, and starts or is chosen on the very next tick, its reason ends
  with the `until` or `fail if` that had ended it, with the values that it reads now. That holds
  even if the earlier tick had no line for it.
- Signals' lines come before the actions', in the order of declaration. `starts on` gets no line,
  but a change on the first tick does. A count is worded as in `for 1,500 ticks in a row`.
- The tick column is as wide as the readings' last tick, or its title if that's wider.
- When the readings run out, the actions that are running are listed, and aren't stopped.

### The two files
- Names are ASCII letters, digits and `_`, and may be used above their declarations. A sensor, a
  switch or a signal can't be named `tick`, `and`, `or` or `not`. If two of those share a name, the
  later is a mistake, but one may share its name with an action or a mechanism.
- A signal that depends on itself is a mistake at the `signal` line of the first declared that does.
  One that only uses such a signal isn't blamed.
- `for` can only end a signal's `on` or `off` line. After any other condition, or inside
  parentheses, it's a mistake that says to use a `signal`.
- Lines and conditions may nest 500 levels deep, so that the stack can't overflow.
- A switch's reading is true, false, 1 or 0, in any case. A tick is a whole number from 0 up. Every
  sensor needs a reading in the first row.
- `tick` and each sensor have just one column, but ignored columns may share a name. A row needs a
  cell for every column, and a quoted cell may span lines. A row with only commas and spaces is
  skipped, above the header or below it, but still counts toward a mistake's line number.
- Both files have to be UTF-8, even in comments and ignored columns, with lines that end in LF or
  CR LF. A line that isn't UTF-8 is a mistake, and so is a lone CR between two lines.
- Only the first mistake that's found is reported, which may not be the earliest in the file. In an
  action, a repeated line is found before a mistake within an earlier one, but in a signal it isn't.
