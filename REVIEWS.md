# Reviews

## 2027-01-07, at 7fc46aa
One bug, and four questions for the owner. All were seen on the built program.

### Bug: a branch that a parallel has cut short can still end, so a shot is fired twice
```
mechanism drive, gun
switch bumper
action shoot
  needs gun
  run gun = 1
  takes 1
action leave
  needs drive
  run drive = 1
  takes 4
  fail if bumper
action timer
  takes 3
action rest
  takes 3
tree
  repeat
    sequence
      parallel any
        do timer
        sequence remember: score
          do shoot
          do leave
      do rest
```
```
tick,bumper
1,0
5,1
6,0
9,
```
`shoot` is done at tick 2. At tick 4 the timer ends the parallel and interrupts `leave`. The bumper
is pressed at tick 5, while only `rest` is running.

**The right answer:** nothing happens at tick 5, and at tick 8 `score` resumes at `leave`. NOTES.md
says that a remembering sequence that a time limit cuts short "resumes with its finished work, even
in the next round of a `repeat`", and rules 3 and 8 say so too. It can't have failed by itself,
since it had been interrupted, and the parallel had ended. The program does resume at `leave` if the
bumper isn't pressed, or if the outer sequence is a `sequence remember`.

**What it did:** `score` lost its place, and the gun fired again. These are the lines that matter:
```
   4    * leave is interrupted: timer is done, so parallel@19 succeeds
   5    * leave fails without starting: `bumper` is true
   8    * shoot starts: repeat@17 starts over
```
`--timeline` marks `score` as not reached at tick 4, and then as failed from tick 5 to 7.

The same thing shows with no remembering sequence:
- Take a `sequence` of `parallel any` (`do timer`, `do search`) and then `do park`. The timer
  `takes 2`, `search` runs `until seen`, and `seen` is first true at tick 5. The chart interrupts
  `search` at tick 3, and at tick 5 says "search is done without starting". It should say nothing
  more of a search that has timed out.
- Take a `fallback` of `parallel` (`if safe`, `do go`) and then `do retreat`, where `go` has
  `fail if stalled`. `safe` is false from tick 2 to 5, and `stalled` is true only at tick 4, during
  the retreat. `go` "fails without starting" at tick 4, and doesn't come back at tick 6, as it does
  without the stall. The rules are less clear here, since this parallel may yet run again.

### For the owner to decide
1. **Should a signal follow a zero?** This is the open question in NOTES.md. The ticket says that
   "conditions anywhere in the routine" do. Give `signal far` the line `on encoder >= 100`, and
   `leg` the lines `zero encoder` and `until far`. With a recording that begins at 5230, both legs
   of a sequence are "done without starting" at tick 1, and the routine succeeds without driving.
   That's the trouble that `zero` was added to end. Nothing warns that a signal uses a sensor that
   an action zeroes.
2. **Should a remembering sequence that finishes just as it's left count as done the next time?**
   README.md names this case as only tested. Under `repeat`, take a `sequence` of `if button`,
   `sequence remember` (`do shoot`, which `takes 2`) and `do reload`. Press the button at ticks 1
   and 6. If it's let go at tick 2 or 4, the second press shoots. If it's let go at tick 3, as the
   shot is done, the second press reloads without shooting. NOTES.md can be read either way: the
   sequence "resumes at the next step", but one that has succeeded "forgets its place once it's
   left".
3. **Should one action's `zero` move the goal of another that's running?** NOTES.md says that it
   does. With `leg` running `until encoder >= 100`, a parallel branch zeroed the encoder at 80, and
   `leg` drove on to 200. The chart has the zero's line, but doesn't tie it to `leg`.
4. **Should a quoted cell be allowed to span rows of readings?** Under the header `tick,e,note`,
   type the rows `1,1,"` and `2,9,` and `3,1,"` and `4,1,`, with each `"` meant as a ditto mark.
   That's valid CSV, in which ticks 2 and 3 are part of one note. So the reading of 9 is lost with
   no warning, and `until e > 5` never ends. A spreadsheet wouldn't save a ditto mark that way.

### What else was tried, with nothing found
- 100,000 random routines of 60 ticks, with zeros, signals and compound conditions together. A
  separate checker, in exact decimals, went over each signal's change, each zero, each value in a
  reason and each running action's ending. There was no panic, no blank reason and no mechanism
  that two running actions shared. It didn't check which branch the tree chose.
- Zeros from 0.000001 to 1e308, a difference just below 0, and each mistake in a `zero` line.
- Byte-order marks, CR LF, lone CRs, UTF-16, stray quotes, `nan`, a row cut short, two recordings
  joined, and the largest tick. Keywords as names, mixed tabs and spaces, and deep parentheses.
- Files given through a link, a pipe or in the wrong order, and a folder in place of one.
- 300 actions and 30 signals against 180,000 rows of 30 sensors: about 2 s in each of the 3 views.

## 2027-01-07, at 3cf992a
A second review of the same code, which looked where the one above didn't. It found one small bug,
and has four more questions for the owner. All were seen on the built program. The bug above is
still open, and is the one that matters.

### Small bug: an empty row above the header gets the readings refused
A sheet whose first row is left empty is saved like this:
```
,
tick,angle
1,90
```
**The right answer:** it's rehearsed. NOTES.md says that a row "with only commas and spaces is
skipped". The same row is skipped below the header, and so is a wholly empty line above it.

**What it did:** it exited with 1, and said of line 1 that "the header has no column named `tick`".
A first line of just a space does the same. No wrong chart is printed.

### For the owner to decide
1. **Should a step count as finished if its guard turns false on the tick that it's left?**
   README.md names telling that a step has finished as only tested. Here `aim` `takes 2`:
   ```
   fallback
     sequence
       if bumper
       do pause
     sequence remember: score
       sequence
         if clear
         do aim
       do shoot
   ```
   `clear` turns false for good at tick 3, just as `aim` is done. With no bump, the routine fails
   there, and nothing is shot. If `bumper` is true at tick 3 too, the chart says at tick 4 that
   "score resumes at step 2", and the gun fires. One collision could well change both readings.
   NOTES.md passes a branch that has "nothing more to do or check", and doesn't say whether the
   recheck of an earlier `if` counts.
2. **Should a remembering sequence that has failed shoot again when an earlier reading flickers?**
   README.md names this as only tested too. Take a `fallback` of `sequence remember` (`if near`,
   `do shoot`, `if clear`, `do leave`) and then `do idle`. The shot is done at tick 2, and `clear`
   is false until tick 8. If `near` stays true, there's one shot, and `leave` starts at tick 8. If
   `near` is false at tick 4 alone, `shoot` starts again at tick 5. If it's false from tick 4 on,
   `leave` never starts. A test asks for the second try, so it's deliberate. But NOTES.md says that
   the sequence "doesn't do its earlier actions again", and only then that it "goes back".
3. **Should an action that never gets to start keep interrupting a lower one?** Take a `parallel` of
   three branches: a `repeat` of `nudge` (needs drive, `takes 3`), `climb` (needs drive and arm),
   and `lift` (needs arm, `takes 4`). On each stop step of `nudge`, the chart says "lift is
   interrupted: climb has priority for arm", and on the next tick `nudge` has the drive again. In
   1,000 ticks, `lift` was interrupted 250 times and never finished, and `climb` never started.
   Without `climb`, `lift` is done at tick 5. NOTES.md says that an action that's outranked for one
   mechanism "holds none, so a lower one may use the others".
4. **Should a start's reason name the reading that let it start?** README.md says that giving all
   the causes is tested only on examples. Take a `repeat` of `do hold`, with `until angle >= 80`.
   The angle is 90 from tick 1, and sags to 70 at tick 50. The only line at tick 50 is "hold starts:
   repeat@8 starts over", which was as true on each of the 48 ticks before. Nothing mentions the
   angle. An action whose `fail if` stops being true starts in the same way.

### What else was tried, with nothing more found
- 30,000 random trees of up to 49 ticks, with a separate checker:
  - Each parallel's and each `repeat`'s mark in the timeline fits the marks of its branches.
  - `--changes` is the full chart without just the unchanged ticks, and readings with gaps and empty
    cells give the same chart as full ones.
  - In the half with no remembering sequence, putting lines under branches of one line changes no
    command and no event.
  - If an action is chosen or left on a tick when none ends and no `repeat` is said to start over,
    some line names the switch that changed. That failed just once, where the branch that gave way
    was a `repeat` with no action running. The reasons that it gave were true, as in question 4.
- Line numbers after notes of several lines, inch marks, and odd ways to write a number or a tick.
- No-break spaces as indentation, wide characters and `#` in labels, and labels that come close to
  `remember`. `sequence: Remember` is rehearsed as a plain sequence, as NOTES.md allows.
- A full disk, a closed output, and the chart piped back in as readings.
- examples/score.tree against 1,000,000 rows (about 2 s), and against three gaps of 1,000,000
  ticks (about 5 s), in each of the 3 views.
