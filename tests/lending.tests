// While a fake holds the Faults, no mark on either side may be lost.
import fault_explorer { Faults, Nondeterminism, Schedule, explore, replay }
import runtime
import sim
import tasks

type Drive { faults: Faults }
type Outcome = saved | refused | lost

// Returns the message of the call's panic, or "" if it returned.
fn panic_of(call: concurrent fn() -> Bool fails Nondeterminism) -> Text {
  sim.allow_panics(1)
  _ = tasks.isolated(() => call()) catch tasks.StopReport { .. } {
    return runtime.last_stop()?.message else panic("the call was stopped")
  }

  ""
}

fn commit(edit faults: Faults) -> Outcome {
  if faults.should_fail("commit") { :lost } else { :saved }
}

fn commit_while_lent(edit faults: Faults) -> Outcome {
  var drive = Drive { faults: faults.lend() }
  outcome: Outcome = if drive.faults.should_fail("write") { :refused } else { commit(edit faults) }
  faults.take_back(edit drive.faults)
  outcome
}

test "a mark that the test visits while its faults are lent out panics in the first run" {
  expect panic_of(() => {
    explore(1, commit_while_lent, outcome => outcome == :lost, max_runs: 1).passed()
  }).contains("lent out")
}

test "a mark that the test visits while its faults are lent out panics in a replay" {
  schedule = try Schedule.parse("write > any")
  expect panic_of(() => replay(schedule, commit_while_lent) == :saved).contains("lent out")
}
