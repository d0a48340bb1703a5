// Applies the claims of `explore`, `gather`, `replay` and `shortened` to the paths of a
// deterministic test.
part of proved

// The prover carries a function's claims around the loop of a search that it calls, which it
// wouldn't do for a step. So each search is called through a function that claims the facts needed.
fn carry_through_explore(max_faults: Size, max_runs: Size?, max_failures: Size?) -> Report<Int> {
  claim every path in paths_taken() { is_reachable(path) }
  claim every run, is_failed in judgments() {
    run < paths_taken().size and is_failed == ends_badly(paths_taken()[run])
  }

  explore(
    max_faults,
    steady_test,
    verdict => SteadyTest.is_failure(verdict),
    max_runs,
    max_failures,
  )
}

fn carry_through_gather(max_faults: Size, max_runs: Size?, max_findings: Size?) -> Summary<Int> {
  claim every path in paths_taken() { is_reachable(path) }
  claim every run, trouble in diagnoses() {
    run < paths_taken().size and match trouble {
      some(failure) => symptom_of(paths_taken()[run]) == failure.symptom
      none => symptom_of(paths_taken()[run]) is none
    }
  }

  claim every run, trouble in diagnoses() {
    run < paths_taken().size
      and if trouble is some(failure) { are_causes_of(failure.causes, paths_taken()[run]) }
  }

  claim if succeeds {
    every finding in result.findings {
      replays_as(finding.example.schedule, finding.example.verdict)
    }
  }

  gather(
    max_faults,
    steady_test,
    verdict => SteadyTest.symptom(verdict),
    mark => SteadyTest.operation(mark),
    max_runs,
    max_findings,
  )
}

// The prover follows the causes through diagnose one at a time, but not as a whole list.
spec fn are_causes_of(causes: [Text], path: [Step]) -> Bool {
  claim result == (causes == causes_of(path))

  failed = path.filter(step => step.is_fault)
  causes.size == failed.size
    and every at in 0..failed.size { causes[at] == SteadyTest.operation(failed[at].mark) }
}

proof fn shows_no_problem(ran: [List<Step>], problem: Nondeterminism) {
  require every path in ran { is_reachable(path) }
  claim not rules.is_shown_by(problem, ran)
}

proof fn covers_reachable_paths(ran: [List<Step>], max_faults: Int) {
  require rules.covers(ran, max_faults), every path in ran { is_reachable(path) }
  claim every path: List<Step> {
    if is_reachable(path) and faults_in(path) <= max_faults { ran.has(path) }
  }

  claim if every path in ran { not ends_badly(path) } {
    every path: List<Step> {
      if is_reachable(path) and faults_in(path) <= max_faults { not ends_badly(path) }
    }
  }
}

// The untried path follows a run to the step that never failed, fails there, and goes on to its
// end.
proof fn finds_untried_path(ran: [List<Step>], faults: Int) {
  require rules.leaves_untried(ran, faults), every path in ran { is_reachable(path) }
  claim if finishes_after(faults) { has_untried_path(ran, faults) }

  if ran.is_empty() {
    // If nothing ran, it's the path with no faults.
    leads_to_untried_path(ran, [])
  } else {
    prove every run in 0..ran.size {
      every at in 0..ran[run].size {
        if faults_in(ran[run][..at]) + 1 == faults and rules.never_failed_at(ran, ran[run], at) {
          if finishes_after(faults) { has_untried_path(ran, faults) }
        }
      }
    } by {
      leads_to_untried_path(
        ran,
        ran[run][..at] + [Step { mark: ran[run][at].mark, is_fault: true }],
      )
    }
  }
}

proof fn leads_to_untried_path(ran: [List<Step>], start: List<Step>) {
  require can_begin(start), every path in ran { not start.is_prefix_of(path) }
  claim if finishes_after(faults_in(start)) { has_untried_path(ran, faults_in(start)) }
}

// No other proof uses this. It shows that `finishes_after` asks nothing more of a test whose paths
// have some greatest length.
pub proof fn bounded_test_finishes(longest: Size, start: List<Step>) {
  require can_begin(start), longest < 1 << 48
  require every path: List<Step> {
    if can_begin(path) { path.size <= longest }
  }

  claim can_finish(start)
  decreases longest - start.size

  if SteadyTest.next_mark(start) is some(mark) {
    bounded_test_finishes(longest, start + [Step { mark }])
  }
}

proof fn chooses_bad_paths(ran: [List<Step>], flags: [Bool]) {
  require flags.size == ran.size, every run, flag in flags { flag == ends_badly(ran[run]) }
  claim rules.chosen(ran, flags) == ran.filter(path => ends_badly(path))
  claim if rules.chosen(ran, flags).is_empty() {
    every path in ran { not ends_badly(path) }
  }

  if ran.size > 0 {
    chooses_bad_paths(ran[..ran.size - 1], flags[..ran.size - 1])
  }
}

// A schedule settles every fault, and the test then settles every mark.
proof fn allowed_paths_agree(schedule: Schedule, a: [Step], b: [Step], at: Int) {
  require is_reachable(a), is_reachable(b), schedule.allows(a), schedule.allows(b)
  require 0 <= at <= min(a.size, b.size), a[..at] == b[..at]
  claim a == b
  decreases a.size - at

  if at < min(a.size, b.size) {
    allowed_paths_agree(schedule, a, b, at + 1)
  } else {
    // One path has ended, so the test has no next mark for the other.
    prove SteadyTest.next_mark(a[..at]) is none
    prove if at < a.size { SteadyTest.next_mark(a[..at]) == a[at].mark }
    prove if at < b.size { SteadyTest.next_mark(b[..at]) == b[at].mark }
  }
}
