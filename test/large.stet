// Runs searches that are too large for a test: wide, deep, long, and cut short by a budget.
import fault_explorer { Faults, Schedule, explore, gather, replay }

data WrongAnswer { search: Text }

fn count_faults(edit faults: Faults, writes: Size) -> Int {
  var count = 0
  for _ in 0..writes {
    if faults.should_fail("write") { count += 1 }
  }

  count
}

fn failed_writes(edit faults: Faults, writes: Size) -> List<Int> {
  var failed = List<Int>()
  for write in 0..writes {
    if faults.should_fail("write") { failed.push(write) }
  }

  failed
}

fn put_many(edit faults: Faults, puts: Size) -> Text? {
  var has_phantom = false, has_lost = false
  for _ in 0..puts {
    if faults.should_fail("append") {
      if faults.should_fail("truncate") { has_phantom = true }
    } else if faults.should_fail("sync") and not faults.should_fail("sync") {
      has_lost = true
    }
  }

  if has_phantom { "phantom" } else if has_lost { "lost_write" } else { none }
}

const store_report = """
  171701 runs, 148325 failed, 2 findings, complete
    lost_write: 143375 runs, after !sync
      append > !sync > sync > append > sync > append > sync > append > sync > append > sync > append > any
    phantom: 4950 runs, after !append, !truncate
      !append > !truncate > append > sync > append > sync > append > sync > append > sync > append > sync > any
  """

fn check(search: Str, is_right: Bool) {
  if not is_right { fail WrongAnswer { search } }
}

fn main() {
  wide = explore(2, (edit faults) => count_faults(edit faults, 300), count => count > 2)
  check("wide", wide.passed() and wide.runs == 1 + 300 + 300 * 299 / 2)

  // A run fails here unless it has more faults than the one before, or as many that come later.
  var previous: List<Int>? = none
  ordered = explore(
    3,
    (edit faults) => failed_writes(edit faults, 60),
    failed => {
      is_in_order = if previous is some(before) {
        (before.size, before) < (failed.size, failed)
      } else {
        true
      }

      previous = failed
      not is_in_order
    },
  )

  check("ordered", ordered.passed() and ordered.runs == 1 + 60 + 60 * 59 / 2 + 60 * 59 * 58 / 6)

  deep = explore(18, (edit faults) => count_faults(edit faults, 18), count => count == 18)
  check("deep", deep.coverage == :complete and deep.runs == 1 << 18 and deep.failures.size == 1)

  long =
    explore(3, (edit faults) => count_faults(edit faults, 200_000), count => count > 0, max_runs: 5)

  check("long", long.coverage == :incomplete(1) and long.runs == 5 and long.failures.size == 4)

  saved = Schedule.parse("{long.failures[3].schedule}") else fail WrongAnswer { search: "saved" }
  check("replayed", replay(saved, (edit faults) => count_faults(edit faults, 200_000)) == 1)
  check("long's report", "{long}".lines()[1] == "  1: !{"write > ".repeat(12)}any")

  store =
    gather(3, (edit faults) => put_many(edit faults, 50), symptom => symptom, max_findings: 10)
  check("store", "{store}" == store_report)
  check("store's counts", store.findings.map(finding => finding.runs) == [143375, 4950])

  examples = store.findings.map(finding => finding.example.schedule)
  check("store's examples", examples.map(schedule => schedule.steps.size) == [101, 100])
  for schedule in examples {
    text = "{schedule}"
    check("whole example", text.ends_with(" > end") and Schedule.parse(text) == schedule)
  }

  // Each run has a symptom of its own.
  many = gather(3, (edit faults) => failed_writes(edit faults, 50), failed => "lost {failed}")
  check("many findings", many.runs == 20876 and many.findings.size == many.runs)
}
