# Notes

## Rules that must always hold
1. Two actions never control the same mechanism in one tick.
2. An interrupted action runs its stop step exactly once, before its replacement starts.
3. A sequence that's marked to remember its place resumes there.
4. Every other sequence rechecks its earlier conditions on every tick.
5. A lower priority never keeps a mechanism from a higher one, beyond the tick of its stop step. An
   action that's called for, and shares no mechanism with one that's called for on an earlier line,
   is never interrupted, and waits only for a stop step.
6. No action starts or stops without the chart saying why.
7. A mistake in a routine or its readings is reported with its line, and nothing is rehearsed.
8. A remembering sequence that resumes doesn't do a finished step again, or a finished branch of the
   parallel that it was on.
9. A signal depends only on the readings so far, never on what the tree did. A recorded switch with
   the same values would start and stop every action on the same ticks.
10. A signal changes exactly when its rule says, and never without the chart saying why.
11. A sensor is zeroed exactly when an action that lists it starts, and never without the chart
    saying so.
12. While a parallel stays ended, a branch that it cut short never succeeds, fails or loses its
    place.
13. As a remembering sequence is left, its place never moves past a step that would have failed.
14. No two branches or actions share a name in the chart.

## Other rules
- A stop step counts as controlling its mechanisms. So a replacement that needs one of them starts
  one tick after the stop step, and one that needs others starts in the same tick, after it.
- An action that ends by itself runs its stop step too, so that no motor is left running.
- Parallel branches may need the same mechanism. The branch that's written first gets it.
- A plain sequence that rechecks its earlier conditions doesn't repeat its earlier actions.
- A remembering sequence keeps its place until it succeeds or fails itself. So one that a parallel
  cuts short, as a time limit does, resumes with its finished work, even in the next round of a
  `repeat`.
- An action's endings are checked at the start of a tick. So one that `takes 2` runs on two ticks,
  and is done on the third, when its stop step runs.
- If several endings hold at once, `fail if` wins, then `until`, then `takes`, then `timeout`.
- An action whose `until` or `fail if` already holds ends without starting, and has no stop step.
  Nor has one that was only waiting.
- If an action ends without starting, and starts or is chosen on the very next tick, its reason ends
  with the `until` or `fail if` that had ended it, with the values that it reads now. That holds
  even if the earlier tick had no line for it.
- Ticks spent waiting don't count toward `takes` or `timeout`. An interrupted action counts from 0
  when it starts again.
- If a parallel branch takes an action's mechanism, only that action starts over. The sequence that
  it's in is still running, and doesn't repeat its earlier actions.
- An action that's outranked for one mechanism holds none, so a lower one may use the others. One
  that waits only for a stop step does interrupt a lower one, each time, even if it never starts.
- A choice that lasts only for the tick of another's stop step is called off, and never starts. To
  react to a reading that lasts one tick, use `sequence remember`.
- An action that ends on the tick that the tree leaves it is done or failed, and not interrupted. If
  it's done, a branch above it is finished too if it then has no later line to do or check, and
  would have succeeded had that tick reached it. Otherwise the branch was partway. Each branch is
  judged by itself, so a fallback may be finished while the sequence inside it is partway. If a
  whole step of a remembering sequence is finished, the sequence resumes at the next step.
- If the tree leaves a remembering sequence at a parallel of either kind, each branch that has
  succeeded is kept, as if the tree had never left it: on resuming, its conditions are rechecked and
  its actions keep their results. The same goes for a running parallel that's directly a branch of
  that one, at any depth, even if one of its actions fails on the tick of the interruption.
- The rest of the step starts over: an interrupted action, a branch that failed, and a plain
  sequence or fallback that was partway, with any parallel inside it. A remembering sequence in
  there that was under way resumes, by these same rules.
- Kept work outlasts any number of interruptions. It's forgotten once the sequence is past that
  step, or has ended and is left or started over. So the next round of a `repeat` does it afresh.
- A kept result adds no line to the chart, and isn't named in a reason, since it isn't new.
- A remembering sequence that succeeded stays done for as long as each tick reaches it. One that
  failed rechecks the step that failed, and its earlier steps that have no actions. While those
  earlier steps succeed, it doesn't do its earlier actions again. Either forgets its place once it's
  left or started over.
- If one of those earlier steps fails, even for one tick, the failed sequence goes back to it. It
  then does all the steps after it again, including actions that it had finished.
- A remembering sequence whose last step finishes just as it's left hasn't succeeded yet. It
  succeeds when it's next reached, without doing anything, even in the next round of a `repeat`. But
  if that also finished a step of a remembering sequence around it, it's forgotten as that one moves
  on.
- A parallel rechecks the conditions in its finished branches. When it ends, it cuts short the
  branches that are still running or were about to start, and those start nothing on that tick. A
  branch that ends on the same tick isn't cut short.
- While a parallel of either kind stays ended, even as kept work, it reaches only the branches that
  had ended. If those no longer end it, or it starts over, it reaches all of them on that tick.
- An ended branch that would run again, while its parallel stays ended, is cut short from then on.
  That leaves it, so a remembering sequence there that had already failed starts over next time.
- The same action on two `do` lines counts as two actions. Actions or labels with the same name are
  shown with their lines, as in `go@12`.
- A mechanism that nothing controls on a tick gets no command, shown as `-`.
- The chart's tick column is as wide as the readings' last tick, or its title if that's wider.
- When the readings run out, the actions that are running are listed, and aren't stopped.
- A plain `sequence` whose label is just `remember`, or begins with `remember:`, is a mistake, and
  so is a plain `parallel` with `any`. So is any label that ends in `@` and one or more digits.
  Other labels are allowed, such as `any order`, `any : both` or `go@home`.
- Names are ASCII letters, digits and `_`, and may be used above their declarations. A sensor can't
  be named `tick`, `and`, `or` or `not`.
- A signal's name follows a sensor's rules. One that it shares with a sensor, a switch or another
  signal is a mistake at the later declaration. It may share one with an action or a mechanism.
- A signal reads the recording, even after a `zero`, and its line in the chart shows the recorded
  values. So after `zero encoder`, a signal with `on encoder >= 100` may be on while
  `if encoder >= 100` is false.
- Before the first tick, a signal has counted nothing. `starts on` isn't a change, so it gets no
  line in the chart, but a change on the first tick does.
- With no `off` line, a signal that `starts on` stays on for as long as its `on` condition is true,
  even before that line's count is complete.
- Signals' lines come before the actions', in the order of declaration, even where one uses a later
  one. A count is worded as an action's is, as in `for 1,500 ticks in a row`.
- A signal that depends on itself is a mistake at the `signal` line of the first declared that does.
  One that only uses such a signal isn't blamed.
- `for` can only end a signal's `on` or `off` line. After any other condition, or inside
  parentheses, it's a mistake that says to use a `signal`. A sensor may still be named `for`.
- An action that's waiting, or that was interrupted and hasn't started again, isn't running. So its
  own `until` and `fail if` read its `zero` sensors as 0, even where that ends it without starting.
  On the tick of its stop step, they read what the tree does.
- A sensor has one zero, which the whole routine shares. So an action that zeroes it also moves it
  for another that's running. If several zero it on one tick, each gets its line in the chart.
- A reading has about 15 significant digits, so a larger one's difference from its zero isn't exact
  to six places. A difference that's just halfway between two millionths may be rounded either way.
- A switch's reading is true, false, 1 or 0, in any case. A tick is a whole number from 0 up. Every
  sensor needs a reading in the first row.
- `tick` and each sensor have just one column, but ignored columns may share a name. A row needs a
  cell for every column. One with only commas and spaces is skipped, above the header or below it,
  but still counts toward a mistake's line number.
- A quoted cell may span lines, as in any CSV file. Those lines are its text, and not rows.
- Lines and conditions may nest 500 levels deep, so that the stack can't overflow.
- Both files have to be UTF-8, even in comments and ignored columns. A line that isn't is a mistake.
- Lines end with LF or CR LF. A lone CR between two lines is a mistake in either file.
- Only the first mistake that's found is reported.
