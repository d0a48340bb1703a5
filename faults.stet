// The value that a test carries along, and one run of a test under a schedule.
import ./schedule { Nondeterminism, Schedule, Step }

// A run has one Faults that records. Lending it leaves a stand-in, which refuses marks.
type Role = recording | stand_in | disabled

// It's unique because the marks that were visited through a copy would never be explored.
pub unique type Faults { plan: Frozen<Schedule>, path: List<Step> = [], role: Role = :recording }
  claim @plan.answered(@path)
  // A disabled Faults ignores marks, so a run's must never turn into one. Nor may the one that's in
  // production ever start to fail or panic.
  claim every method { @is_disabled() == (old self).is_disabled() }

// For running marked code outside a test. It never fails, and records nothing.
pub fn Faults.disabled() -> Faults {
  Faults { plan: Frozen.of(Schedule { steps: [], is_open: true }), role: :disabled }
}

// The schedule that this run is following. A test that may panic or hang can print it first, since
// such a run never reaches the report. A log would cut a long one short.
pub fn Faults.schedule(self) -> Schedule { @plan }

// What other modules' claims may read of a Faults.
internal spec fn Faults.path_so_far(self) -> [Step] { @path }
internal spec fn Faults.is_recording(self) -> Bool { @role is :recording }
internal spec fn Faults.is_disabled(self) -> Bool { @role is :disabled }
internal spec fn Faults.is_fresh(self) -> Bool { @is_recording() and @path.is_empty() }

// Marks an operation that can fail, and says whether it has to fail this time. Each call counts
// separately, even with the same name.
pub fn Faults.should_fail(edit self, mark: Str) -> Bool {
  spec at = old @path.size

  // An operation fails exactly when the schedule says so, and the record has the answer it got.
  claim result == (@is_recording() and @plan.steps.get(at) == Step { mark, is_fault: true })
  claim @path
    == if @is_recording() { old @path + [Step { mark, is_fault: result }] } else { old @path }
  claim @plan == old @plan and @role == old @role

  // A mark is never ignored, unless the Faults is disabled.
  claim @is_recording() or @is_disabled()

  match @role {
    :recording => {}
    :stand_in => panic("the mark '{mark}' was visited on a stand-in, whose Faults is lent out")
    :disabled => return false
  }

  // The names are compared so that a run that has strayed doesn't fail some other operation.
  is_fault = @plan.steps.get(@path.size) is some(step) and step.is_fault and step.mark == mark
  @path.push(Step { mark, is_fault })
  is_fault
}

// Returns the Faults for a fake to hold, and leaves a stand-in until take_back. A mark on the
// stand-in panics, and so does lending it. Lending a disabled Faults leaves both sides disabled.
pub fn Faults.lend(edit self) -> Faults {
  claim result.is_disabled() == @is_disabled()

  match @role {
    :recording => replace(edit self, Faults { plan: @plan, role: :stand_in })
    :stand_in => panic("a stand-in can't be lent, since its Faults is already lent out")
    :disabled => Faults.disabled()
  }
}

// Takes the Faults back from the fake that holds it, and leaves that fake the stand-in. The loan
// has to be this run's, since another run's can't be told from it.
pub fn Faults.take_back(edit self, edit lent: Faults) {
  claim lent.is_disabled() == (old lent).is_disabled()

  match (@role, lent.role) {
    (:stand_in, :recording) => swap(edit self, edit lent)
    (:disabled, :disabled) => {}
    else => panic("only a stand-in can take a Faults back, and only from whoever holds it now")
  }
}

// A run's verdict, and the closed schedule that replays it.
pub data Run<Verdict: Owned> { verdict: Verdict, schedule: Schedule }

// Runs the test once. A run that strays is left to finish, and then its verdict is dropped.
pub fn run<Verdict: Owned>(
  take schedule: Schedule,
  test: fn(edit Faults) -> Verdict,
) -> Run<Verdict> fails Nondeterminism {
  claim if succeeds {
    (old schedule).allows(result.schedule.steps) and not result.schedule.is_open
  }

  claim if succeeds { came_from_test(result) }
  claim call_test.calls.size == 1 and Faults.finish.calls.size == 1
  claim every Faults.finish returned path {
    (fails == not (old schedule).allows(path))
      and (if succeeds { result.schedule.steps == path })
      and if fails problem {
        problem.schedule == old schedule and problem.tells_apart((old schedule).steps, path)
      }
  }

  plan = Frozen.of(schedule)
  var faults = Faults { plan }
  verdict = call_test(edit faults, test)
  path = faults.finish()
  plan.verify(path)
  Run { verdict, schedule: Schedule { steps: path } }
}

// Claims can't name the calls of a parameter, so the test is only ever called through this.
internal fn call_test<Verdict: Owned>(
  edit faults: Faults,
  test: fn(edit Faults) -> Verdict,
) -> Verdict {
  test(edit faults)
}

// Whether a call of the test took this path, and returned this verdict.
pub spec fn test_returned<Verdict: Owned>(path: [Step], verdict: Verdict) -> Bool {
  any call_test<Verdict>(faults, _) returned given {
    faults.path == path and identical(given, verdict)
  }
}

pub spec fn came_from_test<Verdict: Owned>(run: Run<Verdict>) -> Bool {
  test_returned(run.schedule.steps, run.verdict) and not run.schedule.is_open
}

// Returns the path of a run that has ended.
internal fn Faults.finish(take self) -> List<Step> {
  claim result == old @path and (old self).is_recording()

  // Otherwise the run would seem to have no marks, and the search would pass without trying any.
  match @role {
    :recording => take @path
    :stand_in => panic("the test ended while its Faults was lent out, and didn't take it back")
    :disabled => panic("the test moved its Faults away, and didn't put it back")
  }
}
