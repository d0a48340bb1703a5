# fault_explorer
This package finds out whether your code survives things going wrong. You mark the operations that
can fail, such as a write or a payment, and hand over a test. The explorer reruns that test once for
every combination of failed operations that it can reach, up to a limit that you choose. That
includes the operations in code that only runs during recovery.

Add it to a program with `stet add PATH/TO/THIS/FOLDER local/fault_explorer`.

## Running a search
This program searches a booking for a way to lose the customer's money, and then replays the one
that it finds.

```stet
import local/fault_explorer { Faults, Schedule, explore, replay }

type Outcome = booked | declined | refunded | money_lost

fn book(edit faults: Faults) -> Outcome {
  if faults.should_fail("charge") { return :declined }
  if not faults.should_fail("ticket") { return :booked }
  if faults.should_fail("refund") { :money_lost } else { :refunded }
}

fn search() -> Bool {
  report = explore(2, book, outcome => outcome == :money_lost, max_runs: 10_000, max_failures: 10)
  Console.print("{report}")

  schedule = Schedule.parse("charge > !ticket > !refund > end") else panic("not a schedule")
  Console.print("replayed: {replay(schedule, book)}")
  report.passed()
}

fn main() -> u8 {
  has_passed = search() catch problem {
    Console.print("{problem}")
    return 1
  }

  if has_passed { 0 } else { 1 }
}
```
```text
4 runs, 1 failed, complete
  money_lost: charge > !ticket > !refund > end
replayed: money_lost
```

- A **mark** is a named place where an operation can fail. `faults.should_fail("charge")` visits
  one, and says whether the operation has to fail this time. If it does, that's a **fault**. Each
  visit counts separately, even with the same name.
- The **test** is `book`. It takes a `Faults`, and returns a **verdict** of any type that you like.
  It has to finish, and to be deterministic, which means that it does the same whenever it gets the
  same faults. So build fresh state inside it, and catch your own failures there to make them a
  verdict.
- `explore` runs the search, starting with the fewest faults. Its first argument is the **limit**,
  which is the most faults that one run may get. Its third says which verdicts are **failures**.
- `max_runs` and `max_failures` are **budgets**, which stop the search early. Both are optional, and
  have no default. If one leaves something untried, the report says "incomplete".
- `report.passed()` is true only if the search was complete and found no failure.
- A **schedule** is the path that a run took, with a **step** for each visit to a mark, and a `!` on
  each fault. The report prints one after each failure's verdict. `Schedule.parse` reads it back,
  and `replay` runs the test once more with just those faults.

If a rerun strays from the path that was recorded, the search or the replay fails with
`Nondeterminism`, and gives no report or verdict. The message names the step, and the marks that
were expected and found there. Catch it and print it, as `main` does above. A failure that leaves
`main` is logged, and a log cuts long text short.

demo/main.stet is a longer example, with a retry, a budget and a fix.

## How a broken test can pass
A search only tries the operations that you've marked, with as many faults as you've allowed. Within
that, it can still pass a broken test in these four ways.

1. **The test isn't deterministic, in a way that goes unseen.** Only the names of marks are
   compared, so put what matters in them, as in `"write block {n}"`. No combination runs twice, so a
   difference goes unseen if it's in a verdict alone, or past the steps that a later run repeats.
   State that leaks from one run to the next can do this.
2. **A mark is visited on a `Faults.disabled()`.** That one is for production, so its marks are
   never tried, even inside a test.
3. **A deadline or a cancel cuts the search short.** Your test's waits then end early, so it takes
   other paths, and the explorer has no access that would tell it why. Neither the answer of that
   search or replay nor its report of nondeterminism can be trusted. A broken test may give
   "0 failed, complete", and a deterministic one may be blamed.
   [Setting a deadline](#setting-a-deadline) shows the safe way.
4. **The test swaps its Faults with another run's,** such as that of a replay inside it. This isn't
   caught, even if it's done by `take_back`, so only take back your own run's loan.

## What you can rely on
For a deterministic test, it's proved that a complete search has run every combination within the
limit exactly once, that a search only passes if none of them fails, and that each failure's
schedule replays it. Such a test is never accused of nondeterminism, and no search goes over a
budget.

It's only tested that a search finishes without a panic of its own, and that reports print the right
thing. The proofs are for a test whose verdict is an Int and that doesn't lend its Faults, so whole
searches of other tests are only tested too. Nothing proves that your own test is deterministic.
[What's proved](#whats-proved) and the two sections after it have the full lists.

## Gathering failures into findings
`explore` keeps every failing run. Use it when you expect none or a few, or want each one's verdict
and schedule. `gather` makes the same runs in the same order, but only keeps one example of each
trouble. Use it when one bug fails many runs, and would bury the next.

```stet
import local/fault_explorer { Faults, gather }

type Damage = intact | lost_write | phantom

fn put_twice(edit faults: Faults) -> Damage {
  var damage = Damage.intact
  for key in 1..=2 {
    if faults.should_fail("append {key}") {
      if faults.should_fail("truncate {key}") { damage = :phantom }
    } else if faults.should_fail("sync {key}") and not faults.should_fail("sync {key}") {
      if damage == :intact { damage = :lost_write }
    }
  }

  damage
}

fn search() -> Bool {
  summary = gather(
    3,
    put_twice,
    damage => if damage == :intact { none } else { damage.name },
    operation_of: mark => mark.cut(' ').0,
    max_runs: 1_000_000,
    max_findings: 10,
  )

  Console.print("{summary}")
  summary.passed()
}

fn main() -> u8 {
  has_passed = search() catch problem {
    Console.print("{problem}")
    return 1
  }

  if has_passed { 0 } else { 1 }
}
```
```text
21 runs, 13 failed, 2 findings, complete
  lost_write: 7 runs, after !sync
    append 1 > !sync 1 > sync 1 > append 2 > sync 2 > end
  phantom: 6 runs, after !append, !truncate
    !append 1 > !truncate 1 > append 2 > sync 2 > end
```

- The third argument returns a verdict's **symptom**, or `none` if the run was fine. An empty text
  is a symptom too.
- A run's **causes** are the operations of its faults, in order, with repeats. A mark's operation is
  its whole name, unless you pass `operation_of`, which here drops the key. Schedules and the check
  for nondeterminism still use whole names.
- A failing run joins the oldest **finding** that has its symptom, and whose causes all appear among
  the run's in the same order, not necessarily side by side. If none fits, the run starts a new
  finding, and is its **example**.
- Each finding's second line is its example's schedule, and you can paste all of that line into a
  replay.
- `max_runs` and `max_findings` are optional budgets. The search stops right after the run that
  starts the last finding allowed, so the counts leave out later runs that would have joined one.

**A finding isn't always one bug.** A second bug with the same symptom, whose causes include the
first's, stays hidden until the first is fixed. So search again after each fix. One bug can also
make many findings, if its symptom or its operations have a number in them.

## Lending the Faults to a fake
If your marks are in a fake, lend it the Faults, and take that back before the test ends.

```stet
type FakeDrive { faults: Faults }

fn FakeDrive.write(edit self) -> Bool { not @faults.should_fail("write") }

fn save(edit faults: Faults) -> Bool {
  var drive = FakeDrive { faults: faults.lend() }
  is_written = drive.write()
  faults.take_back(edit drive.faults)
  is_written and not faults.should_fail("commit")
}
```

The fake's marks are on the run's one path, and it may lend the Faults on. `lend` leaves the test a
stand-in, and `take_back` leaves the fake one. A stand-in has the run's `schedule()`, but it panics
if you visit a mark on it, lend it, or end the test with it in place of your Faults. The panic names
the mark under `stet test` and `stet run`. An optimized build hides a panic's values, and only gives
the call stack.

Lending a `Faults.disabled()` leaves both sides disabled, so none of this panics in production.
tests/lending.tests has a fake that provides a port.

## Setting a deadline
A search that was cut short can't be trusted, so set a deadline with `tasks.within`, and only
believe a result that's `:whole`. Catch `Nondeterminism` *inside* the deadline, since a failure
passes through `within` with no word of whether it was cut short. The same goes for `gather` and
`replay`.

```stet
import tasks
import local/fault_explorer { Faults, explore }

type Outcome = saved | gave_up | lost

fn save(edit faults: Faults) -> Outcome {
  if not faults.should_fail("write") { return :saved }
  if tasks.sleep(200ms) is not :woke { return :gave_up }
  if faults.should_fail("retry") { :lost } else { :saved }
}

data Answer { text: Text, has_passed: Bool }

fn search() -> Answer {
  report = explore(2, save, outcome => outcome == :lost) catch problem {
    return Answer { text: "{problem}", has_passed: false }
  }

  Answer { text: "{report}", has_passed: report.passed() }
}

fn main() -> u8 {
  :whole(answer) = tasks.within(10s, () => search()) else {
    Console.print("the search was cut short")
    return 1
  }

  Console.print(answer.text)
  if answer.has_passed { 0 } else { 1 }
}
```
```text
3 runs, 1 failed, complete
  lost: !write > !retry > end
```

With `50ms` or `300ms` in place of `10s`, it prints "the search was cut short", and doesn't pass.
`within` also notices a cancel or a caller's deadline, so use it with `forever` if you only have
those. Don't use `tasks.limit_waits`, which doesn't say that it cut anything short.

A deadline only ends waits, and doesn't stop the runs. To bound those, set `max_runs`.

## The interface
| Name | What it does |
|-|-|
| `faults.should_fail(mark)` | Marks an operation, and says whether it has to fail this time. |
| `faults.lend()`, `faults.take_back(edit lent)` | Hand the Faults to a fake, and get it back. |
| `faults.schedule()` | Returns the schedule of the run in progress. A panic or a hang ends the whole search, so print this at the top of a test to learn which run did it. |
| `Faults.disabled()` | Returns a Faults that never fails and records nothing, for running marked code in production. |
| `explore(max_faults, test, is_failure)` | Runs the search, and returns a report. It may also take `max_runs` and `max_failures`. |
| `report.failures` | Lists each failing run's `verdict` and `schedule`, simplest first. |
| `gather(max_faults, test, symptom_of)` | Runs the same search, and returns a summary. It may also take `operation_of`, `max_runs` and `max_findings`. |
| `summary.findings` | Lists each finding's `symptom`, `causes`, count of `runs` and `example`, oldest first. The example has a `verdict` and a `schedule`, and is among the runs counted. |
| `report.runs`, `summary.runs`, `summary.failed_runs()` | Say how many runs were made, and how many of them failed. |
| `report.passed()`, `summary.passed()` | Say whether the search was complete and found no failure. |
| `report.coverage`, `summary.coverage` | Are `:complete`, or `:incomplete(n)` if a budget left something untried. Every combination of fewer than `n` faults has then run. |
| `replay(schedule, test)` | Runs the test once under a schedule, and returns its verdict. |
| `"{schedule}"`, `Schedule.parse(text)` | Write a schedule as one line, and read it back. |
| `schedule.through_last_fault()` | Returns the same faults, with any path allowed after the last. Use it to try a fix. |

## Fine print
### `end` and `any`
A schedule's line finishes with `end` or `any`, and text with neither is refused. With `end`, it's a
whole run, and a replay checks all of the path. With `any`, a replay only checks the steps that are
written. The run may then go on to any marks, and none of them fails.

### What a report prints
`explore`'s report has one line for the counts, and exactly one for each failure. There, a verdict's
characters below the space are written `%XX`, such as `%0A` for a line feed, and all others as they
are.

Both reports show only the first 12 steps of a longer schedule, and finish it with `any`. This is
the report for 13 writes, of which the second tears a page if it fails.
```text
14 runs, 1 failed, complete
  torn: w1 > !w2 > w3 > w4 > w5 > w6 > w7 > w8 > w9 > w10 > w11 > w12 > any
```
A report never leaves out a fault. If one comes after step 12, the line goes on through the last of
them, and still replays its run. If that's the run's last step, the line is whole, and finishes with
`end`.

To get a whole schedule, print it by itself, as in `"{report.failures[0].schedule}"` or
`"{summary.findings[0].example.schedule}"`. The one in a message about nondeterminism is whole too,
if you print the message and don't let it be logged.

### Copying a schedule
- **Print schedules, and don't log them.** A log cuts text at 1,000 bytes, and what's left can't be
  replayed. Use `Console.print`, and then `Stdout.flush()` if the run may hang.
- **Some characters are ignored before and after the line,** in any mix. They are spaces, tabs, line
  breaks, form feeds, no-break spaces (U+00A0) and byte order marks (U+FEFF).
- **Copy a schedule without its verdict.** A `money_lost: ` in front can't be told from part of the
  first mark, so the replay reports nondeterminism at step 1. If that step is a fault, the text is
  refused.
- **Copy a schedule once, and with no other invisible characters.** One that isn't ignored, such as
  a zero-width space, is read as part of a mark. So is a no-break space or a byte order mark that's
  inside the line, or escaped. A line that's pasted twice may be read as one longer schedule, with a
  mark like `endcharge`. Unless the text is refused, the replay then reports nondeterminism, and
  its message shows the odd mark.

### Time and memory
With n operations and a limit of k, there are about n^k / k! runs. The explorer adds some 15 ns to
each visit.

**Set both budgets on a large search.** The explorer keeps about 24 bytes for each combination that
it has found, even if it never runs it, and only `max_runs` bounds those. With 10,000 operations and
a limit of 2, that's 1.2 GB before the first run with two faults. Each failure keeps its whole path,
at about 70 bytes a step, and `max_failures` bounds those. So does each finding's example, and
`max_findings` bounds those.

A run that joins a finding isn't kept. So with a few findings, `gather` takes about the time and the
memory that it does when nothing fails, however many runs join them.

Many findings can share a symptom at little cost, whichever causes they have in common. The search
of four disks in test/speed.stet makes 536,155 runs and 16,264 such findings in about a second, as
it does with a symptom for each. A run only takes long to place if it nearly fits thousands of
findings, and there's no one cause that they share and it lacks.

## What's proved
`explore`, `gather` and `replay` are proved for two models of your test, which are ports in
proved.stet. `SteadyTest` stands for any deterministic test, and `AnyTest` for a test that may do
something else on every run.

**For any deterministic test,** whose marks and verdict depend only on the steps that it has taken:
- A search never accuses it of nondeterminism.
- A complete search has run every combination that the test can reach within the limit.
- If a search has `passed()`, none of those combinations makes the test fail.
- If a search says `:incomplete(n)`, and the test always finishes, then it really has a whole path
  with n faults that didn't run.
- Each failure's schedule replays it, with the same verdict.
- Each finding's example replays with the same verdict, and has the finding's symptom and causes.
- After a complete `gather`, each of those combinations that fails has a finding with its symptom,
  whose causes appear in order among its own.
- A schedule that's shortened for a report still replays its run, with the same path and verdict.

**For any test, even one that changes between runs,** in a search that returns a report:
- No combination runs twice, and none has more faults than the limit. Those with fewer come first,
  and among those with as many, the one whose faults come earliest.
- `explore`'s failures are just the runs that `is_failure` picked, in order, each with its own
  verdict and its whole path.
- It never goes over a budget, and is only incomplete if one was used up.
- If it says `:incomplete(n)`, n is within the limit, and a combination of n faults really was left
  untried. If the test is deterministic, every one of fewer has run.

**Of findings,** for any test:
- Each failing run is counted once, in the oldest finding that fits it, and no other run is counted.
- No finding's causes appear in order among those of another with the same symptom.
- Each finding's example is its first run, and none of its runs has fewer faults. Findings are
  listed in the order of their examples.
- No run follows the one that starts the last finding allowed.

**Of nondeterminism:**
- A run is refused exactly when it strays from its schedule, and then its verdict is never judged or
  returned. In a search, that schedule stops at the run's last fault, so later steps aren't checked.
- An operation fails exactly when the schedule says so.
- A search only reports nondeterminism if its last run and an earlier one took the same steps, and
  then went different ways.
- The position, the expected mark and the found mark are those of the first difference, in a search
  or a replay.
- Even a search that ends in nondeterminism or a panic never starts a run past `max_runs`, or with a
  schedule of more faults than the limit.

**Of lending:** in any order of `lend`, `take_back` and marks, among any number of one run's fakes,
every mark that any side visits is on the run's path, or the run panics. None of those calls
disables a Faults, or enables a disabled one.

**Of schedules:**
- Each reads back from its text, and the text is refused if any of its end is missing. Both hold
  whichever of the ignored characters come before and after it.
- `through_last_fault` keeps just the steps up to the last fault.
- A schedule that's shortened for a report has just its run's first 12 steps, or all up to its last
  fault if that comes later. It finishes with `end` exactly if no step was left out.

## Where the proofs stop
- The model tests return an Int, and only use their Faults to call `should_fail`. Other types of
  verdict, and a whole search of a test that lends its Faults, are only tested.
- That the explorer goes by the answers of your `is_failure`, `symptom_of` and `operation_of` is
  only proved for a deterministic test, and if those always give the same answer for the same
  argument.
- The proofs are about calls that end. That a search finishes, and that the explorer doesn't panic,
  is only tested.
- Nothing proves that your test is deterministic, or that it ends with its own Faults. Its path is
  checked at run time, and so is that it didn't leave a disabled Faults in place of its own.
  [How a broken test can pass](#how-a-broken-test-can-pass) says what those checks miss.

## What's only tested
- Reports and errors print the right thing, including each shortened schedule, and just one line for
  each of `explore`'s failures.
- `summary.failed_runs()` adds up the findings' counts.
- `Schedule.parse` refuses text that a log has shortened, that has a broken escape, or whose marks
  hold an unescaped `!`, `>` or line break.
- `gather` makes exactly the runs that `explore` does. Each is proved to keep the rules of order
  above, but no proof compares the two.
- Text that was typed by hand means the same whichever of the ignored characters surround it.
- `faults.schedule()` replays the run in progress, and `Faults.disabled()` never fails.
- The programs above run as shown, and print a message about nondeterminism whole. The one with a
  deadline never passes a search that was cut short.
- Each misuse of a loan panics with its own message, and a proper loan or a disabled one doesn't.

Both searches are also compared with slow models on generated tests, including ones that change
between runs, and test/large.stet runs large ones. test/speed.stet checks that findings with one
symptom take at most five times as long as with one each. The other times and sizes above were
measured by hand.
