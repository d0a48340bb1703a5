// Which runs explore makes, and what it returns. report.tests has what it prints.
import fault_explorer { Faults, Nondeterminism, Report, Schedule, explore, replay }
import ./booking { Outcome, book }
import ./helpers { fault, pass, retry_until_it_works, visit }

// Returns the combinations in the order that they ran, with an x for each fault.
fn combinations(max_faults: Size, test: fn(edit Faults) -> List<Bool>) -> List<Text> {
  var tried = List<Text>()
  report = explore(
    max_faults,
    (edit faults) => {
      tried.push(test(edit faults).map(is_fault => if is_fault { "x" } else { "-" }).join(""))
      true
    },
    is_ok => not is_ok,
  )

  expect report.runs == tried.size and report.failures.is_empty()
  tried
}

fn write_three_times(edit faults: Faults) -> List<Bool> {
  visit(edit faults, ["write", "write", "write"])
}

test "repeated visits to a mark count separately, and the fewest faults come first" {
  expect combinations(2, write_three_times) == ["---", "x--", "-x-", "--x", "xx-", "x-x", "-xx"]
}

test "a limit of 0 runs the test once, with no faults" {
  expect combinations(0, write_three_times) == ["---"]
}

test "a limit that no run can reach tries everything" {
  expect combinations(1 << 56, write_three_times).size == 8
}

test "a test with no marks runs once" {
  expect combinations(3, (edit faults) => visit(edit faults, [])) == [""]
}

test "the limit ends a retry loop that has no limit of its own" {
  expect combinations(3, retry_until_it_works) == ["-", "x-", "xx-", "xxx-"]
}

test "a mark that only recovery reaches is failed too" {
  expect explore(1, book, outcome => outcome == :money_lost).failures.is_empty()

  report = explore(2, book, outcome => outcome == :money_lost)
  expect report.runs == 4 and report.failures.size == 1

  failure = report.failures[0]
  expect failure.verdict == :money_lost
  expect failure.schedule == Schedule { steps: [pass("charge"), fault("ticket"), fault("refund")] }
  expect replay(failure.schedule, book) == :money_lost
}

test "a run that fails is still explored further" {
  report = explore(2, book, _ => true)
  expect report.failures.map(run => run.verdict) == [:booked, :declined, :refunded, :money_lost]
}

fn search_booking(edit faults: Faults) -> Int {
  max_faults = if faults.should_fail("outer") { 2 } else { 1 }
  report = explore(max_faults, book, outcome => outcome == :money_lost) catch _ {
    panic("the booking is deterministic")
  }

  report.failures.size
}

test "a test may run a search of its own" {
  expect "{explore(1, search_booking, failures => failures != 0)}"
    == "2 runs, 1 failed, complete\n  1: !outer > end"
}

test "a mark that changes between runs is nondeterminism" {
  var runs = 0
  expect explore(
    1,
    (edit faults) => {
      runs += 1
      visit(edit faults, ["open", if runs == 1 { "read" } else { "write" }, "close"])
    },
    _ => false,
  ) fails Nondeterminism {
    schedule: Schedule { steps: [pass("open"), fault("read")], is_open: true },
    position: 1,
    expected: "read",
    found: "write",
  }

  expect runs == 3
}

test "a mark that disappears between runs is nondeterminism" {
  var is_cached = false
  expect explore(
    1,
    (edit faults) => {
      if not is_cached { is_cached = not faults.should_fail("fetch") }
      is_cached
    },
    _ => false,
  ) fails Nondeterminism { position: 0, expected: some("fetch"), found: none, .. }
}

test "a budget that stops the search leaves it incomplete, and not passed" {
  report = explore(2, write_three_times, _ => false, max_runs: 6)
  expect report.runs == 6 and report.coverage == :incomplete(2) and not report.passed()
}

test "a budget that's just enough leaves it complete" {
  report = explore(2, write_three_times, _ => false, max_runs: 7)
  expect report.runs == 7 and report.coverage == :complete and report.passed()
}

test "a budget of nothing runs nothing" {
  nothing = Report<Outcome> { runs: 0, failures: [], coverage: :incomplete(0) }
  expect explore(2, book, _ => true, max_runs: 0) == nothing
  expect explore(2, book, _ => true, max_failures: 0) == nothing
}

test "a search can stop at its first failure" {
  report = explore(2, book, outcome => outcome != :booked, max_failures: 1)
  expect report.failures.map(run => run.verdict) == [:declined]
  expect report.runs == 2 and report.coverage == :incomplete(1)
}

test "a complete search that found a failure hasn't passed" {
  report = explore(2, book, outcome => outcome == :money_lost, max_failures: 1)
  expect report.coverage == :complete and not report.passed()
}
