# fault_explorer
Finds out whether code survives things going wrong. You mark the operations that can fail, and hand
over a deterministic test. The explorer reruns it once for every combination of faults that it can
reach, up to your limit, including faults in code that only runs during recovery.

Add it to a program with `stet add PATH/TO/THIS/FOLDER local/fault_explorer`.

```stet
import local/fault_explorer { Faults, Schedule, explore, replay }

type Outcome = booked | declined | refunded | money_lost

fn book(edit faults: Faults) -> Outcome {
  if faults.should_fail("charge") { return :declined }
  if not faults.should_fail("ticket") { return :booked }
  if faults.should_fail("refund") { :money_lost } else { :refunded }
}

fn search() -> Bool {
  report = explore(2, book, outcome => outcome == :money_lost, max_runs: 10_000, max_failures: 10)
  Console.print("{report}")

  schedule = Schedule.parse("charge > !ticket > !refund > end") else panic("not a schedule")
  Console.print("replayed: {replay(schedule, book)}")
  report.passed()
}

fn main() -> u8 {
  has_passed = search() catch problem {
    Console.print("{problem}")
    return 1
  }

  if has_passed { 0 } else { 1 }
}
```
```text
4 runs, 1 failed, complete
  money_lost: charge > !ticket > !refund > end
replayed: money_lost
```
A search or a replay fails with `Nondeterminism` if the test strays. The programs here catch that,
print it and exit with 1. If it left `main` it would be logged, and a log cuts text at 1,000 bytes,
so a long schedule would lose its end and couldn't be replayed.

demo/main.stet is a longer example, with a retry, a budget and a fix.

| Call | What it does |
|-|-|
| `faults.should_fail(mark)` | Marks an operation, and says whether it has to fail this time. Each visit counts separately. |
| `explore(max_faults, test, is_failure)` | Runs the search, fewest faults first. `max_runs` and `max_failures` are optional budgets. |
| `report.passed()` | True only if the search was complete and found no failure. |
| `report.failures` | Each failing run's `verdict` and `schedule`, simplest first. |
| `"{report}"` | One line for the counts, and exactly one for each failure. There, a verdict's characters below the space are written `%XX`, such as `%0A` for a line feed, and all others as they are. |
| `report.coverage` | `:complete`, or `:incomplete(n)` if a budget left something untried. Every combination of fewer than `n` faults has then run. |
| `gather(max_faults, test, symptom_of)` | The same search, which tells each trouble once. See the next section. |
| `replay(schedule, test)` | Runs the test once under a schedule, and returns its verdict. |
| `"{schedule}"`, `Schedule.parse(text)` | Write a schedule as one line, and read it back. `!` marks a fault. Spaces, tabs, line breaks, form feeds, no-break spaces (U+00A0) and byte order marks (U+FEFF) are ignored before and after the line, in any mix. |
| `schedule.through_last_fault()` | The same faults, with any path allowed after the last. Use it to try a fix. |
| `faults.schedule()` | The schedule of the run in progress. A panic or a hang ends the whole search, so print this at the top of a test to learn which run did it. |
| `faults.lend()`, `faults.take_back(edit lent)` | Hand the Faults to a fake, and get it back. |
| `Faults.disabled()` | Never fails and records nothing, for running marked code in production. |

## Gathering failures into findings
`explore` keeps every failing run. Use it when you expect none or a few, or want each one's verdict
and schedule. `gather` makes the same runs in the same order, but only keeps one example of each
trouble. Use it when one bug fails many runs, and would bury the next.

```stet
import local/fault_explorer { Faults, gather }

type Damage = intact | lost_write | phantom

fn put_twice(edit faults: Faults) -> Damage {
  var damage = Damage.intact
  for key in 1..=2 {
    if faults.should_fail("append {key}") {
      if faults.should_fail("truncate {key}") { damage = :phantom }
    } else if faults.should_fail("sync {key}") and not faults.should_fail("sync {key}") {
      if damage == :intact { damage = :lost_write }
    }
  }

  damage
}

fn search() -> Bool {
  summary = gather(
    3,
    put_twice,
    damage => if damage == :intact { none } else { damage.name },
    operation_of: mark => mark.cut(' ').0,
    max_runs: 1_000_000,
    max_findings: 10,
  )

  Console.print("{summary}")
  summary.passed()
}

fn main() -> u8 {
  has_passed = search() catch problem {
    Console.print("{problem}")
    return 1
  }

  if has_passed { 0 } else { 1 }
}
```
```text
21 runs, 13 failed, 2 findings, complete
  lost_write: 7 runs, after !sync
    append 1 > !sync 1 > sync 1 > append 2 > sync 2 > end
  phantom: 6 runs, after !append, !truncate
    !append 1 > !truncate 1 > append 2 > sync 2 > end
```
Each finding's second line is its example's schedule, shortened if it's long, and you can paste all
of that line into a replay.

A run's *causes* are the operations of its faults, in order, with repeats. A failing run joins the
oldest finding that has its *symptom*, and whose causes all appear among the run's in the same
order, not necessarily side by side. If none fits, it starts a new one, and is its *example*.

| Name | What it is |
|-|-|
| `symptom_of` | Returns a verdict's symptom, or `none` if the run was fine. An empty text is a symptom too. |
| `operation_of` | Optional. Turns a mark's name into its operation, which is otherwise the whole name. Schedules and the check for nondeterminism still use whole names. |
| `max_runs`, `max_findings` | Optional budgets. The search stops right after the run that starts the last finding allowed. |
| `summary.findings` | Each finding's `symptom`, `causes`, count of `runs` and `example`, oldest first. The example has a `verdict` and a `schedule`, and is among the runs counted. |
| `summary.runs`, `summary.failed_runs()` | How many runs were made, and how many of them failed. |
| `summary.passed()`, `summary.coverage` | As for `explore`'s report. |

**A finding isn't always one bug.** A second bug with the same symptom, whose causes include the
first's, stays hidden until the first is fixed. So search again after each fix. One bug can also
make many findings, if its symptom or its operations have a number in them.

A run that joins a finding isn't kept. With 50 puts, such a store makes 171,701 runs and fails
148,325 of them, in about the time and the 4.5 MB that it takes when nothing fails.

Many findings can share a symptom at little cost, whichever causes they have in common. A search of
536,155 runs with 16,264 such findings takes about a second, as it does with a symptom for each. A
run only takes long to place if it nearly fits thousands of findings, and there's no one cause that
they share and it lacks.

## Long schedules
Both printed reports show only the first 12 steps of a longer schedule, and finish it with `any` in
place of `end`.
```text
14 runs, 1 failed, complete
  torn: w1 > !w2 > w3 > w4 > w5 > w6 > w7 > w8 > w9 > w10 > w11 > w12 > any
```
After an `any`, a replay doesn't check the path, and nothing fails. So **a report never leaves out a
fault.** If one comes after step 12, the line goes on through the last of them, and still replays
its run. If that's the run's last step, the line is whole, and finishes with `end`.

To get a whole schedule, print it by itself, as in `"{report.failures[0].schedule}"` or
`"{summary.findings[0].example.schedule}"`. The one in a message about nondeterminism is whole too,
if you print the message and don't let it be logged.

## Writing a test
- **Build fresh state inside the test,** and catch your own failures there to make them a verdict.
- **Nondeterminism.** `explore`, `gather` and `replay` fail with `Nondeterminism` when a rerun
  visits other marks than were recorded. It names the step, and what was expected and found there.
  Only names are compared, so put what matters in them, as in `"write block {n}"`. No combination
  runs twice, so a difference goes unseen if it's in a verdict alone, or past the steps that a later
  run repeats.
- **Marks on a `Faults.disabled()` inside a test are never tried,** and the search can still pass.
- **Print schedules, and don't log them.** A log cuts text at 1,000 bytes, and what's left can't be
  replayed. Use `Console.print`, and then `Stdout.flush()` if the run may hang.
- **Copy a schedule without its verdict.** A `money_lost: ` in front can't be told from part of the
  first mark, so the replay reports nondeterminism at step 1. If that step is a fault, the text is
  refused.
- **Copy a schedule once, and with no other invisible characters.** One that isn't ignored, such as
  a zero-width space, is read as part of a mark. So is a no-break space or a byte order mark that's
  inside the line, or escaped. A line that's pasted twice may be read as one longer schedule, with a
  mark like `endcharge`. Unless the text is refused, the replay then reports nondeterminism, and
  its message shows the odd mark.
- **Cost.** With n operations and a limit of k, there are about n^k / k! runs. The explorer adds
  some 15 ns to each visit.
- **Set both budgets on a large search.** The explorer keeps about 24 bytes for each combination
  that it has found, even if it never runs it, and only `max_runs` bounds those. With 10,000
  operations and a limit of 2, that's 1.2 GB before the first run with two faults. Each failure
  keeps its whole path, at about 70 bytes a step, and `max_failures` bounds those. So does each
  finding's example, and `max_findings` bounds those.

## Setting a deadline
**Once a deadline or a cancel has cut a search or a replay short, neither its answer nor its report
of nondeterminism can be trusted.** Your test's waits then end early, so it takes other paths, and
the explorer has no access that would tell it why. A broken test may give "0 failed, complete", and
a deterministic one may be blamed.

So set a deadline with `tasks.within`, and only believe a result that's `:whole`. Catch
`Nondeterminism` *inside* the deadline, since a failure passes through `within` with no word of
whether it was cut short. The same goes for `gather` and `replay`.

```stet
import tasks
import local/fault_explorer { Faults, explore }

type Outcome = saved | gave_up | lost

fn save(edit faults: Faults) -> Outcome {
  if not faults.should_fail("write") { return :saved }
  if tasks.sleep(200ms) is not :woke { return :gave_up }
  if faults.should_fail("retry") { :lost } else { :saved }
}

data Answer { text: Text, has_passed: Bool }

fn search() -> Answer {
  report = explore(2, save, outcome => outcome == :lost) catch problem {
    return Answer { text: "{problem}", has_passed: false }
  }

  Answer { text: "{report}", has_passed: report.passed() }
}

fn main() -> u8 {
  :whole(answer) = tasks.within(10s, () => search()) else {
    Console.print("the search was cut short")
    return 1
  }

  Console.print(answer.text)
  if answer.has_passed { 0 } else { 1 }
}
```
```text
3 runs, 1 failed, complete
  lost: !write > !retry > end
```
With `50ms` or `300ms` in place of `10s`, it prints "the search was cut short", and doesn't pass.
`within` also notices a cancel or a caller's deadline, so use it with `forever` if you only have
those. Don't use `tasks.limit_waits`, which doesn't say that it cut anything short.

A deadline only ends waits, and doesn't stop the runs. To bound those, set `max_runs`.

## Lending the Faults to a fake
```stet
type FakeDrive { faults: Faults }

fn FakeDrive.write(edit self) -> Bool { not @faults.should_fail("write") }

fn save(edit faults: Faults) -> Bool {
  var drive = FakeDrive { faults: faults.lend() }
  is_written = drive.write()
  faults.take_back(edit drive.faults)
  is_written and not faults.should_fail("commit")
}
```
The fake's marks are on the run's one path, and it may lend the Faults on. `lend` leaves the test a
stand-in, and `take_back` leaves the fake one. A stand-in has the run's `schedule()`, but it panics
if you visit a mark on it, lend it, or end the test with it in place of your Faults. The panic names
the mark under `stet test` and `stet run`. An optimized build hides a panic's values, and only gives
the call stack.

**Only take back your own run's loan.** Taking back one that belongs to another run, such as a
replay inside your test, is a swap between runs. It isn't caught, and a broken test may then pass.

Lending a `Faults.disabled()` leaves both sides disabled, so none of this panics in production.
tests/lending.tests has a fake that provides a port.

## What's proved
`explore`, `gather` and `replay` are proved for two models of your test, in proved.stet. One stands
for any deterministic test, and the other for a test that may do something else on every run.

**For any deterministic test,** whose marks and verdict depend only on the steps that it has taken:
- A search never accuses it of nondeterminism.
- A complete search has run every combination that the test can reach within the limit.
- If a search has `passed()`, none of those combinations makes the test fail.
- Each failure's schedule replays it, with the same verdict.
- Each finding's example replays with the same verdict, and has the finding's symptom and causes.
- After a complete `gather`, each of those combinations that fails has a finding with its symptom,
  whose causes appear in order among its own.
- A schedule that's shortened for a report still replays its run, with the same path and verdict.

**For any test, even one that changes between runs,** in a search that returns a report:
- No combination runs twice, and none has more faults than the limit. Those with fewer come first,
  and among those with as many, the one whose faults come earliest.
- `explore`'s failures are just the runs that `is_failure` picked, in order, each with its own
  verdict and its whole path.
- It never goes over a budget, and is only incomplete if one was used up.
- If it says `:incomplete(n)`, n is within the limit, and a combination of n faults really was left
  untried. If the test is deterministic, every one of fewer has run.

**Of findings,** for any test:
- Each failing run is counted once, in the oldest finding that fits it, and no other run is counted.
- No finding's causes appear in order among those of another with the same symptom.
- Each finding's example is its first run, and none of its runs has fewer faults. Findings are
  listed in the order of their examples.
- No run follows the one that starts the last finding allowed.

**Of nondeterminism:**
- A run is refused exactly when it strays from its schedule, and then its verdict is never judged or
  returned. In a search, that schedule stops at the run's last fault, so later steps aren't checked.
- An operation fails exactly when the schedule says so.
- A search only reports nondeterminism if its last run and an earlier one took the same steps, and
  then went different ways.
- The position, the expected mark and the found mark are those of the first difference, in a search
  or a replay.
- Even a search that ends in nondeterminism or a panic never starts a run past `max_runs`, or with a
  schedule of more faults than the limit.

**Of lending:** in any order of `lend`, `take_back` and marks, among any number of one run's fakes,
every mark that any side visits is on the run's path, or the run panics. None of those calls
disables a Faults, or enables a disabled one.

**Of schedules:**
- Each reads back from its text, and the text is refused if any of its end is missing. Both hold
  whichever of the ignored characters come before and after it.
- `through_last_fault` keeps just the steps up to the last fault.
- A schedule that's shortened for a report has just its run's first 12 steps, or all up to its last
  fault if that comes later. It finishes with `end` exactly if no step was left out.

## Where the proofs stop
- The model tests return an Int, and only use their Faults to call `should_fail`. Other types of
  verdict, and a whole search of a test that lends its Faults, are only tested.
- That the explorer goes by the answers of your `is_failure`, `symptom_of` and `operation_of` is only
  proved for a deterministic test, and if those always give the same answer for the same argument.
- The proofs are about calls that end. That a search finishes, and that the explorer doesn't panic,
  is only tested.
- Nothing proves that your test is deterministic. That's checked at run time, and only as far as
  "Writing a test" says. That it didn't leave a disabled Faults in place of its own is checked at
  run time too. A test that swaps its Faults with another run's isn't caught, even if it does so by
  `take_back`.

## What's only tested
- Reports and errors print the right thing, including each shortened schedule, and just one line for
  each of `explore`'s failures.
- `summary.failed_runs()` adds up the findings' counts.
- `Schedule.parse` refuses text that a log has shortened, that has a broken escape, or whose marks
  hold an unescaped `!`, `>` or line break.
- `gather` makes exactly the runs that `explore` does. Each is proved to keep the rules of order
  above, but no proof compares the two.
- Text that was typed by hand means the same whichever of the ignored characters surround it.
- `faults.schedule()` replays the run in progress, and `Faults.disabled()` never fails.
- The programs above run as shown, and print a message about nondeterminism whole. The one with a
  deadline never passes a search that was cut short.
- Each misuse of a loan panics with its own message, and a proper loan or a disabled one doesn't.

Both searches are also compared with slow models on generated tests, including ones that change
between runs, and test/large.stet runs large ones. test/speed.stet checks that findings with one
symptom take at most five times as long as with one each. The other times and sizes above were
measured by hand.
