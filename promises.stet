// What the claims of `explore`, `gather` and `replay` say about the calls that they made. Like
// rules.stet, whose terms it uses, this is only for claims.
import ./faults as runner { Run }
import ./rules
import ./schedule { Schedule, Step }
import ./search { Coverage }
import ./trouble { Trouble }
import ./verdicts

// The path that each run's Faults recorded, in order.
internal spec fn paths_taken() -> [List<Step>] {
  runner.Faults.finish.calls.map(call => call.result else [])
}

// Whether `explore` judged each run to have failed, in order.
internal spec fn judgments() -> [Bool] { verdicts.judge.calls.map(call => call.result else false) }

// What `gather` found wrong with each run, in order.
internal spec fn diagnoses() -> [Trouble?] {
  verdicts.diagnose.calls.map(call => call.result else none)
}

// What either search promises if it returns, having reported these runs and this coverage.
internal spec fn searched_by_the_rules(
  runs: Size,
  coverage: Coverage,
  max_faults: Size,
  max_runs: Size?,
) -> Bool {
  made_just(runs)
    and (if max_runs is some(most) { runs <= most })
    and rules.stays_within(paths_taken(), max_faults)
    and is_in_order(paths_taken())
    and has_coverage(paths_taken(), coverage, max_faults)
}

// The test was called this many times, and none of those runs strayed.
spec fn made_just(runs: Size) -> Bool {
  runs == paths_taken().size
    and runs == runner.run.calls.size
    and runs == runner.call_test.calls.size
    and runner.run never failed
}

spec fn is_in_order(ran: [List<Step>]) -> Bool {
  rules.has_no_repeats(ran)
    and rules.has_fewest_faults_first(ran)
    and rules.has_earliest_faults_first(ran)
}

spec fn has_coverage(ran: [List<Step>], coverage: Coverage, max_faults: Size) -> Bool {
  match coverage {
    :complete => rules.covers(ran, max_faults)
    :incomplete(faults) =>
      rules.covers(ran, faults - 1) and faults <= max_faults and rules.leaves_untried(ran, faults)
  }
}

// Whether the limits allow another run, with this plan. It's claimed before each run, so it also
// holds in a search that ends in nondeterminism, a panic or a hang.
internal spec fn may_start(plan: Schedule, max_faults: Size, max_runs: Size?) -> Bool {
  rules.faults_in(plan.steps) <= max_faults
    and if max_runs is some(most) { runner.run.calls.size < most }
}

// Whether this is the latest run, with its own verdict and path, and the only one whose verdict
// hasn't been looked at. No run has strayed.
internal spec fn awaits_judgment<Verdict: Owned>(run: Run<Verdict>, judged: Int) -> Bool {
  judged + 1 == paths_taken().size
    and paths_taken().last() == run.schedule.steps
    and runner.came_from_test(run)
    and runner.run never failed
}
