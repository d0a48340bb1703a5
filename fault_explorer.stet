// Reruns a deterministic test with its marked operations failing, including those that are only
// reached during recovery. This is the package's whole interface: its types, two searches, and
// `replay`.

pub module

import ./faults as runner
import ./finding_rules
import ./findings { Findings }
import ./promises {
  awaits_judgment, diagnoses, judgments, may_start, paths_taken, searched_by_the_rules,
}
import ./reports
import ./rules
import ./schedule as schedules
import ./search as searching { Search, keeps_the_rules, next_plan_is_untried, straying_is_shown }
import ./trouble
import ./verdicts { diagnose, judge }

// What a test carries along, to ask at each mark whether the operation has to fail.
pub type Faults = runner.Faults

// The marks that a run visits and which of them fail, and the failure of a rerun that strays.
pub type Step = schedules.Step
pub type Schedule = schedules.Schedule
pub type Nondeterminism = schedules.Nondeterminism

// `explore` returns a Report of its failing Runs, and `gather` a Summary of its Findings. Each has
// a Coverage, which says whether the search was complete.
pub type Report<Verdict: Owned> = reports.Report<Verdict>
pub type Run<Verdict: Owned> = runner.Run<Verdict>
pub type Summary<Verdict: Owned> = reports.Summary<Verdict>
pub type Finding<Verdict: Owned> = trouble.Finding<Verdict>
pub type Coverage = searching.Coverage

// Runs the test once for each combination of at most max_faults faults that it can reach, starting
// with those that have the fewest. The test has to be deterministic, and has to finish.
//
// The search stops early once it has made max_runs runs, or found max_failures failures.
pub fn explore<Verdict: Owned>(
  max_faults: Size,
  test: fn(edit Faults) -> Verdict,
  is_failure: fn(Verdict) -> Bool,
  max_runs: Size? = none,
  max_failures: Size? = none,
) -> Report<Verdict> fails Nondeterminism {
  claim if succeeds {
    searched_by_the_rules(result.runs, result.coverage, max_faults, max_runs)
  }

  claim before runner.run(plan, _) { may_start(plan, max_faults, max_runs) }

  // Nondeterminism is only reported if the last run really did part ways with an earlier one.
  claim if fails problem { rules.is_shown_by(problem, paths_taken()) }

  // It keeps to the budget of failures too, and only a budget leaves it incomplete.
  claim if succeeds and max_failures is some(most) { result.failures.size <= most }
  claim if succeeds and result.coverage is not :complete {
    result.runs == max_runs or result.failures.size == max_failures
  }

  // Each run is judged once, by its own verdict. The failures are just those that were judged to
  // fail, in order, each with its own verdict and path.
  claim before judge<Verdict>(run, _) { awaits_judgment(run, judgments().size) }
  claim if succeeds {
    judgments().size == result.runs
      and result.failures.map(run => run.schedule.steps) == rules.chosen(paths_taken(), judgments())
      and every run in result.failures { runner.came_from_test(run) }
  }

  var search = Search.new(max_faults, max_runs), failures = List<Run<Verdict>>()
  while search.can_run() and failures.size != max_failures {
    invariant search.paths == paths_taken()
    invariant judgments().size == search.runs
    invariant failures.map(run => run.schedule.steps) == rules.chosen(search.paths, judgments())
    invariant every run in failures { runner.came_from_test(run) }

    proof next_plan_is_untried(search)
    proof straying_is_shown(search)
    run = runner.run(search.next_plan(), test)
    search.record(run.schedule.steps)
    if judge(run, is_failure) { failures.push(run) }
  }

  proof keeps_the_rules(search)
  proof if not search.is_complete() { next_plan_is_untried(search) }
  Report { runs: search.runs, failures, coverage: search.coverage() }
}

// Makes the same runs as `explore`, but tells each trouble once. A run has failed if its verdict
// has a symptom, and its causes are the operations of its faults, in order. It joins the oldest
// finding that has its symptom, and whose causes appear in order among its own, or else starts a
// new one.
//
// The search stops early once it has made max_runs runs, or started max_findings findings.
pub fn gather<Verdict: Owned>(
  max_faults: Size,
  test: fn(edit Faults) -> Verdict,
  symptom_of: fn(Verdict) -> Text?,
  operation_of: fn(Str) -> Text = whole_name,
  max_runs: Size? = none,
  max_findings: Size? = none,
) -> Summary<Verdict> fails Nondeterminism {
  claim if succeeds {
    searched_by_the_rules(result.runs, result.coverage, max_faults, max_runs)
  }

  claim before runner.run(plan, _) { may_start(plan, max_faults, max_runs) }
  claim if fails problem { rules.is_shown_by(problem, paths_taken()) }

  // It keeps to the budget of findings too, and only a budget leaves it incomplete.
  claim if succeeds and max_findings is some(most) { result.findings.size <= most }
  claim if succeeds and result.coverage is not :complete {
    result.runs == max_runs or result.findings.size == max_findings
  }

  // Each run is diagnosed once, by its own verdict and path, and counted by that diagnosis.
  claim before diagnose<Verdict>(run, _, _) { awaits_judgment(run, diagnoses().size) }
  claim if succeeds {
    finding_rules.have_a_cause_for_each_fault(diagnoses(), paths_taken())
      and finding_rules.count_each_failure_once(result.findings, diagnoses())
      and finding_rules.begin_with_examples(result.findings, diagnoses(), paths_taken())
      and every finding in result.findings { runner.came_from_test(finding.example) }
  }

  claim if succeeds {
    finding_rules.tell_nothing_twice(result.findings)
      and finding_rules.have_simplest_examples(result.findings, diagnoses(), paths_taken())
  }

  // No run follows the one that starts the last finding allowed.
  claim if succeeds and result.findings.size == max_findings {
    paths_taken().last() == result.findings.last()?.example.schedule.steps
  }

  var search = Search.new(max_faults, max_runs), findings = Findings<Verdict>.new()
  while search.can_run() and findings.list.size != max_findings {
    invariant search.paths == paths_taken() and findings.paths == search.paths
    invariant findings.troubles == diagnoses()
    invariant finding_rules.have_a_cause_for_each_fault(findings.troubles, findings.paths)
    invariant every finding in findings.list { runner.came_from_test(finding.example) }
    invariant if max_findings is some(most) { findings.list.size <= most }
    invariant if findings.list.size == max_findings {
      search.paths.last() == findings.list.last()?.example.schedule.steps
    }

    proof next_plan_is_untried(search)
    proof straying_is_shown(search)
    run = runner.run(search.next_plan(), test)
    search.record(run.schedule.steps)
    findings.record(diagnose(run, symptom_of, operation_of), run)
  }

  proof keeps_the_rules(search)
  proof if not search.is_complete() { next_plan_is_untried(search) }
  proof finding_rules.simplest_come_first(findings.list, findings.troubles, findings.paths)
  Summary { runs: search.runs, findings: findings.into_list(), coverage: search.coverage() }
}

// The operation of a mark, unless `gather` is given another way to tell.
pub fn whole_name(mark: Str) -> Text { mark }

// Runs the test once with the schedule's faults, and returns its verdict.
pub fn replay<Verdict: Owned>(schedule: Schedule, test: fn(edit Faults) -> Verdict) -> Verdict
    fails Nondeterminism {
  claim paths_taken().size == 1
  claim fails == not schedule.allows(paths_taken()[0])
  claim if fails problem {
    problem.schedule == schedule and problem.tells_apart(schedule.steps, paths_taken()[0])
  }

  claim runner.call_test.calls.size == 1
  claim if succeeds { runner.test_returned(paths_taken()[0], result) }

  runner.run(schedule, test).verdict
}
