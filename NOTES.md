# Notes

## Open questions
None.

## Rules that must always hold
A test whose waits were cut short by a deadline or a cancel doesn't count as deterministic.

1. If I'm told that the search is complete, every combination of faults that my deterministic test
   can reach within the limit has run, including faults in recovery code and at each visit to a
   mark.
2. No combination runs twice, and no run gets more faults than I allowed.
3. The search never goes over my budget, and says that it's incomplete exactly when something was
   left untried.
4. A rerun that strays from its recorded path is reported as nondeterminism, and never as a verdict.
   A deterministic test is never accused.
5. If I only lend by `lend()`, no mark that my test visits on either side goes unexplored in
   silence: it's on the run's path, or the run panics. The exception is taking back a loan that
   belongs to another run, which is a swap between runs, and isn't caught.
6. `explore` reports every failing run. Its printed report has one line for its counts and exactly
   one for each failure, whatever the verdicts are.
7. `gather` counts every failing run in exactly one finding, which has its symptom, whose causes
   appear in order among its own, and whose example has no more faults. No other run is counted.
8. No finding's causes appear in order among those of another with the same symptom.
9. Each failure, and each finding's example, has a schedule that replays it, even after being saved
   as text. An example replays with its finding's symptom.
10. A printed schedule reads back as itself, and text that has lost its end is refused, and never
    read as another schedule. Any text means the same whichever of the ignored characters surround
    it.
11. The steps that a report shows are the first steps of that run, in order, and the line only
    finishes with `end` if none was left out.

## Other rules
### Searching
- A run that fails is still explored further, so one bug may be reported by many schedules.
- A budget of 0 runs nothing, and is incomplete. One that's just enough leaves the search complete.
- A run that has strayed is left to finish, and gets a fault only where both the position and the
  name match its schedule.
- `Nondeterminism.position` counts from 0, and its message counts steps from 1.
- `operation_of` is only asked about the faults of failing runs.
- `take_back` panics unless it's called on a stand-in, with the Faults that's lent out. So it does
  for a second return, or a fake that has lent the Faults on or never had it. If both sides are
  disabled, it does nothing.

### A schedule's text
- Characters outside printable ASCII, and those of the format or of string literals, are written as
  `%XX`. So is the first letter of a step that would begin with `end` or `any`.
- A first step with no fault is written `%empty` if its mark is empty, and a space that begins its
  mark is written `%20`. `%empty` is refused anywhere else.
- Text is refused if a mark has an unescaped `!`, `>` or character below the space. Any other
  character may be typed as it is.

### Printed reports
- A finding takes exactly two lines. In the first, a character below the space is written `%XX`, in
  the symptom or a cause, and all others as they are, even `%`.
- Counts of runs, failures and findings have no commas, as in "11481 runs". The number of faults
  that an incomplete search names does, as in "1,000 faults".
