# Notes

## Open questions about the spec
- **Does a stop step count as controlling a mechanism?** Taken as yes, which keeps both of the
  spec's rules to the letter. So a replacement that needs the same mechanism starts one tick after
  the stop step, and one that needs other mechanisms starts in the same tick, after it.
- **Does a remembered place outlast an interruption?** Taken as yes. The sequence keeps its place
  until it succeeds or fails itself.
- **Does a plain sequence repeat its earlier actions when it rechecks?** Taken as no, since the spec
  names only conditions.
- **Does an action that ends by itself run its stop step?** Taken as yes, so that no motor is left
  running.
- **What if parallel branches need the same mechanism?** Taken as a matter of priority, and not as
  a mistake in the routine: the branch that's written first gets it.

## Rules that must always hold
1. Two actions never control the same mechanism in one tick.
2. An interrupted action runs its stop step exactly once, before its replacement starts.
3. A sequence that's marked to remember its place resumes there.
4. Every other sequence rechecks its earlier conditions on every tick.
5. A lower priority never keeps a mechanism from a higher one, beyond the tick of its stop step.
6. No action starts or stops without the chart saying why.
7. A mistake in a routine or its readings is reported with its line, and nothing is rehearsed.
