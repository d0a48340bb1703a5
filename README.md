# fault_explorer
Finds out whether code survives things going wrong. You mark the operations that can fail, and hand
over a deterministic test. The explorer reruns it once for every combination of faults that it can
reach, up to your limit, including faults in code that only runs during recovery.

Add it to a program with `stet add PATH/TO/THIS/FOLDER local/fault_explorer`.

```stet
import local/fault_explorer { Faults, Schedule, explore, replay }

type Outcome = booked | declined | refunded | money_lost

fn book(edit faults: Faults) -> Outcome {
  if faults.should_fail("charge") { return :declined }
  if not faults.should_fail("ticket") { return :booked }
  if faults.should_fail("refund") { :money_lost } else { :refunded }
}

fn main() -> u8 {
  report = explore(2, book, outcome => outcome == :money_lost, max_runs: 10_000, max_failures: 10)
  Console.print("{report}")

  schedule = Schedule.parse("charge > !ticket > !refund > end") else panic("not a schedule")
  Console.print("replayed: {replay(schedule, book)}")
  if report.passed() { 0 } else { 1 }
}
```
```text
4 runs, 1 failed, complete
  money_lost: charge > !ticket > !refund > end
replayed: money_lost
```
demo/main.stet is a longer example, with a retry, a budget and a fix.

| Call | What it does |
|-|-|
| `faults.should_fail(mark)` | Marks an operation, and says whether it has to fail this time. Each visit counts separately. |
| `explore(max_faults, test, is_failure)` | Runs the search, fewest faults first. `max_runs` and `max_failures` are optional budgets. |
| `report.passed()` | True only if the search was complete and found no failure. |
| `report.failures` | Each failing run's `verdict` and `schedule`, simplest first. |
| `report.coverage` | `:complete`, or `:incomplete(n)` if a budget left something untried. Every combination of fewer than `n` faults has then run. |
| `replay(schedule, test)` | Runs the test once under a schedule, and returns its verdict. |
| `"{schedule}"`, `Schedule.parse(text)` | Write a schedule as one line, and read it back. `!` marks a fault. |
| `schedule.through_last_fault()` | The same faults, with any path allowed after the last. Use it to try a fix. |
| `faults.schedule()` | The schedule of the run in progress. A panic or a hang ends the whole search, so log this at the top of a test to learn which run did it. |
| `Faults.disabled()` | Never fails and records nothing, for running marked code in production. |

## Writing a test
- **Build fresh state inside the test,** and catch your own failures there to make them a verdict.
- **Nondeterminism.** `explore` and `replay` fail with `Nondeterminism` when a rerun visits other
  marks than were recorded. It names the step, and what was expected and found there. Only names are
  compared, so put what matters in them, as in `"write block {n}"`. No combination runs twice, so a
  difference goes unseen if it's in a verdict alone, or past the steps that a later run repeats.
- **A fake can hold the Faults,** as in tests/carrying.tests. A test that doesn't put it back panics.
- **Cost.** With n operations and a limit of k, there are about n^k / k! runs. The explorer adds
  some 15 ns to each visit, and keeps about 24 bytes for each run. Each failure keeps its whole
  path, at about 70 bytes a step, so set `max_failures` on a large search.

## What's proved
These are proved of `explore`, for a stand-in test that may visit any marks and return any Int
(proved.stet). They're about the paths that its Faults recorded, in a search that returns a report.
- If it says that it's complete, every combination within the limit that a deterministic test can
  reach has run. If it says `:incomplete(n)`, so has every one of fewer than n faults.
- No combination runs twice, none has more faults than the limit, and those with fewer come first.
- It never goes over a budget, and is only incomplete if one was used up.

Of a single run, it's proved that an operation fails exactly when the schedule says so, and that the
path is refused as nondeterminism exactly when it strays from the schedule.

## What's only tested
These are tested on examples, and the first three also against brute force on generated tests.
- Every failing run is reported with its own verdict, and its schedule replays it.
- A deterministic test is never accused of nondeterminism.
- An incomplete search really did leave a combination of n faults untried.
- Schedules read back from their text, and reports and errors say the right thing.
