// Reruns a deterministic test with its marked operations failing, including those that are only
// reached during recovery.

pub module

import ./faults as runner
import ./schedule as schedules
import ./search { Search }

pub type Faults = runner.Faults
pub type Step = schedules.Step
pub type Schedule = schedules.Schedule
pub type Nondeterminism = schedules.Nondeterminism
pub type Run<Verdict: Owned> = runner.Run<Verdict>

// The failures are in the order that they ran, so the first has the fewest faults.
pub data Report<Verdict: Owned> { runs: Size, failures: List<Run<Verdict>> }

// Runs the test once for each combination of at most max_faults faults that it can reach, starting
// with those that have the fewest. The test has to be deterministic, and has to finish.
pub fn explore<Verdict: Owned>(
  max_faults: Size,
  test: fn(edit Faults) -> Verdict,
  is_failure: fn(Verdict) -> Bool,
) -> Report<Verdict> fails Nondeterminism {
  var search = Search.new(max_faults), failures = List<Run<Verdict>>()
  while not search.is_complete() {
    run = runner.run(search.next_plan(), test)
    search.record(run.schedule.steps)
    if is_failure(run.verdict) { failures.push(run) }
  }

  Report { runs: search.runs, failures }
}

// Runs the test once with the schedule's faults, and returns its verdict.
pub fn replay<Verdict: Owned>(schedule: Schedule, test: fn(edit Faults) -> Verdict) -> Verdict
    fails Nondeterminism {
  runner.run(schedule, test).verdict
}
