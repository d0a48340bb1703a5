// Reruns a deterministic test with its marked operations failing, including those that are only
// reached during recovery.

pub module

import ./faults as runner
import ./schedule as schedules

pub type Faults = runner.Faults
pub type Step = schedules.Step
pub type Schedule = schedules.Schedule
pub type Nondeterminism = schedules.Nondeterminism

// Runs the test once with the schedule's faults, and returns its verdict.
pub fn replay<Verdict: Owned>(schedule: Schedule, test: fn(edit Faults) -> Verdict) -> Verdict
    fails Nondeterminism {
  runner.run(schedule, test).verdict
}
