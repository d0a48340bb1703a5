// Reruns a deterministic test with its marked operations failing, including those that are only
// reached during recovery.

pub module

import ./faults as runner
import ./finding_rules
import ./findings as gathering { Findings, Trouble }
import ./reports
import ./rules
import ./schedule as schedules
import ./search as searching { Search, keeps_the_rules, next_plan_is_untried, straying_is_shown }

pub type Faults = runner.Faults
pub type Step = schedules.Step
pub type Schedule = schedules.Schedule
pub type Nondeterminism = schedules.Nondeterminism
pub type Run<Verdict: Owned> = runner.Run<Verdict>
pub type Finding<Verdict: Owned> = gathering.Finding<Verdict>
pub type Coverage = searching.Coverage
pub type Report<Verdict: Owned> = reports.Report<Verdict>
pub type Summary<Verdict: Owned> = reports.Summary<Verdict>

// Runs the test once for each combination of at most max_faults faults that it can reach, starting
// with those that have the fewest. The test has to be deterministic, and has to finish.
//
// The search stops early once it has made max_runs runs, or found max_failures failures.
pub fn explore<Verdict: Owned>(
  max_faults: Size,
  test: fn(edit Faults) -> Verdict,
  is_failure: fn(Verdict) -> Bool,
  max_runs: Size? = none,
  max_failures: Size? = none,
) -> Report<Verdict> fails Nondeterminism {
  claim if succeeds {
    result.runs == paths_taken().size
      and result.runs == runner.run.calls.size
      and result.runs == runner.call_test.calls.size
  }

  claim if succeeds and max_runs is some(most) { result.runs <= most }
  claim if succeeds and max_failures is some(most) { result.failures.size <= most }
  claim if succeeds {
    rules.has_no_repeats(paths_taken())
      and rules.stays_within(paths_taken(), max_faults)
      and rules.has_fewest_faults_first(paths_taken())
      and rules.has_earliest_faults_first(paths_taken())
  }

  claim if succeeds {
    match result.coverage {
      :complete => rules.covers(paths_taken(), max_faults)
      :incomplete(faults) => rules.covers(paths_taken(), faults - 1)
        and faults <= max_faults
        and rules.leaves_untried(paths_taken(), faults)
        and (result.runs == max_runs or result.failures.size == max_failures)
    }
  }

  // The limits also hold in a search that ends in nondeterminism, a panic or a hang.
  claim before runner.run(plan, _) {
    rules.faults_in(plan.steps) <= max_faults
      and if max_runs is some(most) { runner.run.calls.size < most }
  }

  // A run that strays ends the search, and its verdict is never judged.
  claim if succeeds { runner.run never failed }
  claim before judge<Verdict>(_, _) { runner.run never failed }

  // Nondeterminism is only reported if the last run really did part ways with an earlier one.
  claim if fails problem { rules.is_shown_by(problem, paths_taken()) }

  // Each run is judged once, by its own verdict. The failures are just those that were judged to
  // fail, in order, each with its own verdict and path.
  claim before judge<Verdict>(run, _) {
    judgments().size + 1 == paths_taken().size
      and paths_taken().last() == run.schedule.steps
      and runner.came_from_test(run)
  }

  claim if succeeds {
    judgments().size == result.runs
      and result.failures.map(run => run.schedule.steps) == rules.chosen(paths_taken(), judgments())
      and every run in result.failures { runner.came_from_test(run) }
  }

  var search = Search.new(max_faults, max_runs), failures = List<Run<Verdict>>()
  while search.can_run() and failures.size != max_failures {
    invariant search.paths == paths_taken()
    invariant judgments().size == search.runs
    invariant failures.map(run => run.schedule.steps) == rules.chosen(search.paths, judgments())
    invariant every run in failures { runner.came_from_test(run) }

    proof next_plan_is_untried(search)
    proof straying_is_shown(search)
    run = runner.run(search.next_plan(), test)
    search.record(run.schedule.steps)
    if judge(run, is_failure) { failures.push(run) }
  }

  proof keeps_the_rules(search)
  proof if not search.is_complete() { next_plan_is_untried(search) }
  Report { runs: search.runs, failures, coverage: search.coverage() }
}

// Claims can't name the calls of a parameter, so is_failure is only ever called through this.
fn judge<Verdict: Owned>(run: Run<Verdict>, is_failure: fn(Verdict) -> Bool) -> Bool {
  is_failure(run.verdict)
}

// Whether each run was judged to have failed, in order.
internal spec fn judgments() -> [Bool] { judge.calls.map(call => call.result else false) }

// The path that each run's Faults recorded, in order.
internal spec fn paths_taken() -> [List<Step>] {
  runner.Faults.finish.calls.map(call => call.result else [])
}

// Makes the same runs as `explore`, but tells each trouble once. A run has failed if its verdict
// has a symptom, and its causes are the operations of its faults, in order. It joins the oldest
// finding that has its symptom, and whose causes appear in order among its own, or else starts a
// new one.
//
// The search stops early once it has made max_runs runs, or started max_findings findings.
pub fn gather<Verdict: Owned>(
  max_faults: Size,
  test: fn(edit Faults) -> Verdict,
  symptom_of: fn(Verdict) -> Text?,
  operation_of: fn(Str) -> Text = whole_name,
  max_runs: Size? = none,
  max_findings: Size? = none,
) -> Summary<Verdict> fails Nondeterminism {
  // It searches by the same rules as explore.
  claim if succeeds {
    result.runs == paths_taken().size
      and result.runs == runner.run.calls.size
      and result.runs == runner.call_test.calls.size
  }

  claim if succeeds and max_runs is some(most) { result.runs <= most }
  claim if succeeds and max_findings is some(most) { result.findings.size <= most }
  claim if succeeds {
    rules.has_no_repeats(paths_taken())
      and rules.stays_within(paths_taken(), max_faults)
      and rules.has_fewest_faults_first(paths_taken())
      and rules.has_earliest_faults_first(paths_taken())
  }

  claim if succeeds {
    match result.coverage {
      :complete => rules.covers(paths_taken(), max_faults)
      :incomplete(faults) => rules.covers(paths_taken(), faults - 1)
        and faults <= max_faults
        and rules.leaves_untried(paths_taken(), faults)
        and (result.runs == max_runs or result.findings.size == max_findings)
    }
  }

  claim before runner.run(plan, _) {
    rules.faults_in(plan.steps) <= max_faults
      and if max_runs is some(most) { runner.run.calls.size < most }
  }

  claim if succeeds { runner.run never failed }
  claim before diagnose<Verdict>(_, _, _) { runner.run never failed }
  claim if fails problem { rules.is_shown_by(problem, paths_taken()) }

  // Each run is diagnosed once, by its own verdict and path.
  claim before diagnose<Verdict>(run, _, _) {
    diagnoses().size + 1 == paths_taken().size
      and paths_taken().last() == run.schedule.steps
      and runner.came_from_test(run)
  }

  claim if succeeds {
    finding_rules.have_a_cause_for_each_fault(diagnoses(), paths_taken())
      and finding_rules.count_each_failure_once(result.findings, diagnoses())
      and finding_rules.begin_with_examples(result.findings, diagnoses(), paths_taken())
      and every finding in result.findings { runner.came_from_test(finding.example) }
  }

  claim if succeeds {
    finding_rules.tell_nothing_twice(result.findings)
      and finding_rules.have_simplest_examples(result.findings, diagnoses(), paths_taken())
  }

  // No run follows the one that starts the last finding allowed.
  claim if succeeds and result.findings.size == max_findings {
    paths_taken().last() == result.findings.last()?.example.schedule.steps
  }

  var search = Search.new(max_faults, max_runs), findings = Findings<Verdict>.new()
  while search.can_run() and findings.list.size != max_findings {
    invariant search.paths == paths_taken() and findings.paths == search.paths
    invariant findings.troubles == diagnoses()
    invariant finding_rules.have_a_cause_for_each_fault(findings.troubles, findings.paths)
    invariant every finding in findings.list { runner.came_from_test(finding.example) }
    invariant if max_findings is some(most) { findings.list.size <= most }
    invariant if findings.list.size == max_findings {
      search.paths.last() == findings.list.last()?.example.schedule.steps
    }

    proof next_plan_is_untried(search)
    proof straying_is_shown(search)
    run = runner.run(search.next_plan(), test)
    search.record(run.schedule.steps)
    findings.record(diagnose(run, symptom_of, operation_of), run)
  }

  proof keeps_the_rules(search)
  proof if not search.is_complete() { next_plan_is_untried(search) }
  proof finding_rules.simplest_come_first(findings.list, findings.troubles, findings.paths)
  Summary { runs: search.runs, findings: findings.into_list(), coverage: search.coverage() }
}

// The operation of a mark, unless `gather` is given another way to tell.
pub fn whole_name(mark: Str) -> Text { mark }

// Returns none if the run was fine. As with judge, the claims name this in place of its closures.
fn diagnose<Verdict: Owned>(
  run: Run<Verdict>,
  symptom_of: fn(Verdict) -> Text?,
  operation_of: fn(Str) -> Text,
) -> Trouble? {
  symptom = try symptom_of(run.verdict)
  causes = run.schedule.steps.filter(step => step.is_fault).map(step => operation_of(step.mark))
  Trouble { symptom, causes }
}

// What went wrong in each run, in order.
internal spec fn diagnoses() -> [Trouble?] { diagnose.calls.map(call => call.result else none) }

// Runs the test once with the schedule's faults, and returns its verdict.
pub fn replay<Verdict: Owned>(schedule: Schedule, test: fn(edit Faults) -> Verdict) -> Verdict
    fails Nondeterminism {
  claim paths_taken().size == 1
  claim fails == not schedule.allows(paths_taken()[0])
  claim if fails problem {
    problem.schedule == schedule and problem.tells_apart(schedule.steps, paths_taken()[0])
  }

  claim runner.call_test.calls.size == 1
  claim if succeeds { runner.test_returned(paths_taken()[0], result) }

  runner.run(schedule, test).verdict
}
