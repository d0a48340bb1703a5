# Reviews

## 2027-01-06, of 9403bd6
One bug, of speed. I saw no wrong answer outside the gaps that README.md and NOTES.md name.

### What I tried
All of it ran in a separate program that added the package with `stet add`.
- 1,500 generated tests against a brute-force model in Python, with limits of 0 to 3, both budgets,
  loans that are lent on, and marks such as "", "end", "p > q" and "x\ny". All 40,428 lines of both
  reports matched. Each of `explore`'s failures replayed from its printed line, its whole text and
  `through_last_fault`.
- README.md's two programs, one search inside another, a limit and budgets of 2^56, a retry loop of
  1,199 faults, and a path of 2,000,000 steps that was printed and read back.
- Schedule text that was doubled, quoted, badly escaped or had lost its start.
- The time of `gather` against `explore`, changing one thing at a time.

### Bug: `gather` takes minutes when many findings begin with the same fault
A store only writes its blocks to a replica if it can't open the primary, and loses data if two of
those writes fail. The marks are numbered, as README.md advises, and there's no `operation_of` or
budget.

```stet
fn mirror(edit faults: Faults, marks: [Text]) -> Bool {
  if not faults.should_fail("open primary") { return false }
  var failed = 0
  for mark in marks {
    if faults.should_fail(mark) { failed += 1 }
  }
  failed >= 2
}

marks = List.filled_by(500, at => "write block {at}")
summary = gather(3, (edit faults) => mirror(edit faults, marks), lost => if lost { "lost" } else { none })
```

**Right:** 125,252 runs and 124,750 findings, in a few seconds. The same test without its first
line, at a limit of 2, has as many findings and takes 3 s. Marks that are only reached in recovery
are what SPEC.md is about, and README.md expects numbered operations to make many findings.

**Seen:** the right counts, after 171 s, in an optimized build. Twice the findings take about four
times as long.

| Blocks | Findings | `gather` | `gather`, without "open primary" | `explore`, with nothing failing |
|-|-|-|-|-|
| 200 | 19,900 | 3.8 s | 0.2 s | 0.1 s |
| 300 | 44,850 | 21 s | 0.8 s | 0.4 s |
| 500 | 124,750 | 171 s | 3.2 s | 1.5 s |

With an `operation_of` that drops the numbers, 500 blocks make one finding in 1.8 s.

### Known gaps that could hurt a user, for the owner to decide
The first three pass a broken test. Earlier tickets accepted each of them.
- **State that leaks between runs.** A test marks "open", and in every run but the first goes on to
  "migrate", which loses data if it fails. A limit of 1 gives "2 runs, 0 failed, complete".
- **A mark on `Faults.disabled()`.** A test that loses data if "commit" fails, but marks it on a
  disabled Faults, gives "1 run, 0 failed, complete".
- **A swap with another run's Faults.** So does that test with its own Faults, if it then swaps it
  with that of a replay inside it.
- **A late fault still prints a long line,** which is the open question in NOTES.md. With 100 writes
  and then a "commit" that loses data, the finding's second line has 817 characters. That's the
  length that the last ticket complained of, but a line cut at 12 steps would replay a passing run.
- **Badly copied text can blame a deterministic test.** README.md names a verdict in front. The same
  happens with a byte order mark, an indent of no-break spaces, or a line that's pasted twice:
  "charge > ticket > endcharge > ticket > end" gives "nondeterminism at step 3: expected the mark
  'endcharge'". The message does show the odd mark.
- **Many findings take much memory.** Both searches of 500 blocks with 124,750 findings took 2.9 GB.
  README.md says to set `max_findings`.

## 2027-01-06, a second review, of fd5e27c
No new bug, but the slow `gather` above is still there, and a second kind of test meets it. I saw no
wrong answer outside the gaps that README.md and NOTES.md name.

### What I tried
All of it ran in a separate program that added the package with `stet add`.
- Verdicts that are optional, unique, a caught failure's text, or a record with a Map and a NaN.
- Three tasks that sleep and share one fake with the lent Faults, and a fake that outlives its runs.
- The store with 50 puts inside a user's `stet test`, and that user's `stet release` and
  `stet prove deps`. All three passed.
- Hand-typed schedules with empty marks, doubled spaces, CR LF, "+", "%c3%a9" and "%FF".
- README.md's costs. 10,000 operations with a limit of 2 took 1.2 GB, or at most 13 MB with
  `max_runs`. A visit took some 25 ns, test included. A report of 28 MB was made in 0.3 s.
- High limits with few names, recovery marks whose names depend on the faults, and a deadline.

### The same bug: `gather` also takes minutes with four names and no numbers
A test writes six stripes to four disks, and loses data once seven writes have failed. No mark is
numbered, and no one fault begins every finding, so check a cure against this input too.

```stet
const disks: List<Text> = ["north", "south", "east", "west"]

fn stripe(edit faults: Faults) -> List<Text> {
  var failed = List<Text>()
  for _ in 0..6 {
    for disk in disks {
      if faults.should_fail(disk) { failed.push(disk) }
    }
  }

  failed
}

summary = gather(7, stripe, failed => if failed.size == 7 { "lost" } else { none })
```

**Right:** "536155 runs, 346104 failed, 16264 findings, complete", in seconds. With the symptom
`"lost {failed}"`, the same runs make as many findings in 1.4 s.

**Seen:** that line, after 164 s, in an optimized build. With `max_findings: 10`, it stops in 0.3 s.

| Limit, and faults that lose data | Findings | `"lost"` | `"lost {failed}"` |
|-|-|-|-|
| 5 | 1,024 | 0.7 s | 0.1 s |
| 6 | 4,096 | 11 s | 0.5 s |
| 7 | 16,264 | 164 s | 1.4 s |

### Gaps that could hurt a user, for the owner to decide
The first two pass a broken test.
- **A deadline around a search can turn a failure into a pass.** If "write" fails, a test sleeps for
  200 ms, and then loses data if "retry" fails. It gives up cleanly if the sleep is cut short. A
  limit of 2 gives "3 runs, 1 failed, complete". Inside `tasks.within(50ms, …)`, it gives "2 runs,
  0 failed, complete". The deadline makes the test nondeterministic after its last fault, where a
  search doesn't check. But there's no budget of time, so a user may well set one this way, and
  README.md doesn't warn of it.
- **`take_back` accepts another run's Faults.** A test lends its Faults, and marks "commit" on the
  loan, losing data if that fails. A replay inside it lends too, and each takes back the other's
  loan. A limit of 1 gives "1 run, 0 failed, complete". It's far-fetched, and is the swap that
  README.md says isn't caught. But it needs only `lend` and `take_back`, and NOTES.md makes no
  exception for it, in rule 7 or in the rule on `take_back`.
- **A verdict with line breaks spills over `explore`'s report.** "rows differ\n  want: 1\n  got: 2\n"
  prints as four lines, of which three are indented like failures, and the last is
  ": open > !write > end". `gather` escapes the same text. No rule covers this for `explore`.
- **README.md's programs lose the end of a long message about nondeterminism.** They let it leave
  `main`, which logs it. If a test strays after 100 marks like "write block 7", the step and both
  marks are shown, but the schedule stops at "write block 52 > writ...". README.md says that a log
  cuts text, but also that this schedule is whole, and doesn't say to catch the failure and print it.
