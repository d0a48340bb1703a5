// The value that a test carries along, and one run of a test under a schedule.
import ./schedule { Nondeterminism, Schedule, Step }

// It's unique because the marks that were visited through a copy would never be explored.
pub unique type Faults { plan: Frozen<Schedule>, path: List<Step> = [] }

// Marks an operation that can fail, and says whether it has to fail this time. Each call counts
// separately, even with the same name.
pub fn Faults.should_fail(edit self, mark: Str) -> Bool {
  // The names are compared so that a run that has strayed doesn't fail some other operation.
  is_fault = @plan.steps.get(@path.size) is some(step) and step.is_fault and step.mark == mark
  @path.push(Step { mark, is_fault })
  is_fault
}

// A run's verdict, and the closed schedule that replays it.
pub data Run<Verdict: Owned> { verdict: Verdict, schedule: Schedule }

// Runs the test once. A run that strays is left to finish, and then its verdict is dropped.
pub fn run<Verdict: Owned>(
  take schedule: Schedule,
  test: fn(edit Faults) -> Verdict,
) -> Run<Verdict> fails Nondeterminism {
  plan = Frozen.of(schedule)
  var faults = Faults { plan }
  verdict = test(edit faults)
  plan.verify(faults.path)
  Run { verdict, schedule: Schedule { steps: take faults.path } }
}
