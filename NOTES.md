# Notes

## Open questions
None.

## Rules that must always hold
1. If I'm told that the search is complete, every combination of faults that my test can reach
   within the limit has run, including faults in recovery code and at each visit to a mark.
2. No combination runs twice.
3. No run gets more faults than I allowed.
4. `explore` reports every failing run, and `gather` each finding's example, with a schedule that
   replays it, even after being saved as text. Text that has lost its end is refused, and never read
   as another schedule.
5. A rerun that strays from its recorded path is reported as nondeterminism, and never as a verdict.
   A deterministic test is never accused.
6. The search never goes over my budget, and says that it's incomplete exactly when something was
   left untried.
7. If I only lend by `lend()`, no mark that my test visits on either side goes unexplored in
   silence: it's on the run's path, or the run panics. The exception is taking back a loan that
   belongs to another run, which is a swap between runs, and isn't caught.
8. A schedule's text means the same whichever of the ignored characters surround it, so a printed
   one reads back as itself. It's still refused if it has lost its end.
9. `gather` counts every failing run in exactly one finding, which has its symptom and whose causes
   appear in order among its own. No other run is counted.
10. No finding's causes appear in order among those of another with the same symptom.
11. Each finding's example replays with that symptom, and no run in the finding has fewer faults.
12. The steps that a report shows are the first steps of that run, in order, and the line only
    finishes with `end` if none was left out.
13. `explore`'s report has one line for its counts and exactly one for each failure, whatever the
    verdicts are.

## Other rules
- A replay checks its whole path, unless `through_last_fault` relaxes it.
- Nondeterminism ends the search at once, with no report.
- A search doesn't notice a deadline or a cancel, since the package asks for no access. So rules 1
  and 5 take a test whose waits were cut short for a nondeterministic one.
- No combination is rerun to check it.
- There's no default budget.
- Among combinations with as many faults, the one whose faults come earliest runs first.
- A run that fails is still explored further, so one bug may be reported by many schedules.
- A budget of 0 runs nothing, and is incomplete. One that's just enough leaves the search complete.
- A run that has strayed is left to finish, and gets a fault only where both the position and the
  name match its schedule.
- `take_back` panics unless it's called on a stand-in, with the Faults that's lent out. So it does
  for a second return, or a fake that has lent the Faults on or never had it. If both sides are
  disabled, it does nothing. It can't tell another run's loan from its own, and accepts it.
- A schedule's text finishes with `end`, or with `any` if any path may follow. Text with neither is
  refused. Characters outside printable ASCII, and those of the format or of string literals, are
  written as `%XX`. So is the first letter of a step that would begin with `end` or `any`.
- A first step with no fault is written `%empty` if its mark is empty, and a space that begins its
  mark is written `%20`. `%empty` is refused anywhere else.
- Text is refused if a mark has an unescaped `!`, `>` or character below the space. Any other
  character may be typed as it is.
- A mark that's visited on a stand-in isn't logged, so an optimized build's panic doesn't name it.
- `Nondeterminism.position` counts from 0, and its message counts steps from 1.
- `gather` makes the same runs as `explore`, in the same order.
- A run that fits several findings joins the oldest.
- The budget of findings stops the search right after the run that starts the last one allowed, so
  the counts leave out later runs that would have joined.
- `operation_of` is only asked about the faults of failing runs.
- A printed finding takes exactly two lines. In the first, a character below the space is written
  `%XX`, in the symptom or a cause, and all others as they are, even `%`. The second is the
  example's schedule alone.
- Both printed reports show a schedule's first 12 steps, or all up to its last fault if that comes
  later. The line finishes with `any` if that leaves a step out, and otherwise with `end`. A
  schedule is whole everywhere else.
- Both reports write their counts of runs, failures and findings without commas, as in "11481 runs".
