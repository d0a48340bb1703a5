// This file is only here for its proofs. A function that takes a test is proved for the tests that
// the package gives it, so this gives it one that may do anything.
import ./fault_explorer { Faults, Nondeterminism, Report, Schedule, explore, replay }

// Nothing is assumed about these answers, not even that they're the same from one run to the next.
pub port AnyTest {
  next_mark(previous_failed: Bool) -> Text?
  verdict() -> Int
  is_failure(verdict: Int) -> Bool
}

fn any_test(edit faults: Faults) -> Int {
  var is_fault = false
  while AnyTest.next_mark(is_fault) is some(mark) { is_fault = faults.should_fail(mark) }
  AnyTest.verdict()
}

pub fn replay_any_test(schedule: Schedule) -> Int { replay(schedule, any_test) }

pub fn explore_any_test(max_faults: Size, max_runs: Size?, max_failures: Size?) -> Report<Int> {
  explore(max_faults, any_test, verdict => AnyTest.is_failure(verdict), max_runs, max_failures)
}
