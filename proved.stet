// This file is only here for its proofs. A function that takes a test is proved for the tests that
// the package gives it, so this gives it one that may do anything, and one that's deterministic.
import ./fault_explorer {
  Faults, Nondeterminism, Report, Schedule, Step, Summary, explore, gather, replay,
}
import ./finding_rules { appear_in_order }
import ./promises { diagnoses, judgments, paths_taken }
import ./rules { faults_in }
import ./shortening { shortened }
import ./trouble { Finding, Trouble }

part proofs/steady

// Nothing is assumed about these answers, not even that they're the same from one run to the next.
pub port AnyTest {
  next_mark(previous_failed: Bool) -> Text?
  verdict() -> Int
  is_failure(verdict: Int) -> Bool
  symptom(verdict: Int) -> Text?
  operation(mark: Str) -> Text
}

fn any_test(edit faults: Faults) -> Int {
  var is_fault = false
  while AnyTest.next_mark(is_fault) is some(mark) { is_fault = faults.should_fail(mark) }
  AnyTest.verdict()
}

pub fn replay_any_test(schedule: Schedule) -> Int { replay(schedule, any_test) }

pub fn explore_any_test(max_faults: Size, max_runs: Size?, max_failures: Size?) -> Report<Int> {
  explore(max_faults, any_test, verdict => AnyTest.is_failure(verdict), max_runs, max_failures)
}

pub fn gather_any_test(max_faults: Size, max_runs: Size?, max_findings: Size?) -> Summary<Int> {
  gather(
    max_faults,
    any_test,
    verdict => AnyTest.symptom(verdict),
    mark => AnyTest.operation(mark),
    max_runs,
    max_findings,
  )
}

// Any deterministic test: all that it does depends only on the steps that it has taken.
pub port SteadyTest {
  next_mark(path: [Step]) pure -> Text?
  verdict(path: [Step]) pure -> Int
  is_failure(verdict: Int) pure -> Bool
  symptom(verdict: Int) pure -> Text?
  operation(mark: Str) pure -> Text
}

fn steady_test(edit faults: Faults) -> Int {
  claim if (old faults).is_fresh() {
    is_reachable(faults.path_so_far()) and result == SteadyTest.verdict(faults.path_so_far())
  }

  var path = List<Step>()
  while SteadyTest.next_mark(path) is some(mark) {
    // The test has kept to its own marks, and its Faults has recorded the same steps.
    invariant can_begin(path)
    invariant if (old faults).is_fresh() { faults.path_so_far() == path and faults.is_recording() }

    path.push(Step { mark, is_fault: faults.should_fail(mark) })
  }

  SteadyTest.verdict(path)
}

spec fn can_begin(path: [Step]) -> Bool {
  every at, step in path { SteadyTest.next_mark(path[..at]) == step.mark }
}

// Whether the test takes this whole path, if it's given these faults.
spec fn is_reachable(path: [Step]) -> Bool {
  can_begin(path) and SteadyTest.next_mark(path) is none
}

spec fn ends_badly(path: [Step]) -> Bool { SteadyTest.is_failure(SteadyTest.verdict(path)) }

// Whether the test comes to an end from wherever this many faults can take it, if no more follow.
spec fn finishes_after(faults: Int) -> Bool {
  every start: List<Step> {
    if can_begin(start) and faults_in(start) == faults { can_finish(start) }
  }
}

spec fn can_finish(start: [Step]) -> Bool {
  any path: List<Step> {
    is_reachable(path) and start.is_prefix_of(path) and faults_in(path) == faults_in(start)
  }
}

// Whether the test has a whole path with this many faults, which none of the runs took.
spec fn has_untried_path(ran: [List<Step>], faults: Int) -> Bool {
  any path: List<Step> {
    is_reachable(path) and faults_in(path) == faults and not ran.has(path)
  }
}

pub fn explore_steady_test(max_faults: Size, max_runs: Size?, max_failures: Size?) -> Report<Int> {
  // It's never accused of nondeterminism.
  claim succeeds

  // Only its own paths run, and a complete search has run all of those within the limit.
  claim every path in paths_taken() { is_reachable(path) }
  claim if succeeds and result.coverage is :complete {
    every path: List<Step> {
      if is_reachable(path) and faults_in(path) <= max_faults { paths_taken().has(path) }
    }
  }

  // If a search says that it left a combination untried, the test really has that combination.
  claim if succeeds and result.coverage is :incomplete(faults) and finishes_after(faults) {
    has_untried_path(paths_taken(), faults)
  }

  // Just the runs that end badly are reported, each with a schedule that replays its verdict.
  claim if succeeds {
    result.failures.map(run => run.schedule.steps) == paths_taken().filter(path => ends_badly(path))
  }

  claim if succeeds {
    every run in result.failures { replays_as(run.schedule, run.verdict) }
  }

  // The worst that could happen is a pass for code that some faults within the limit would break.
  claim if succeeds and result.passed() {
    every path: List<Step> {
      if is_reachable(path) and faults_in(path) <= max_faults { not ends_badly(path) }
    }
  }

  report = carry_through_explore(max_faults, max_runs, max_failures) catch problem {
    proof shows_no_problem(paths_taken(), problem)
    fail problem
  }

  proof chooses_bad_paths(paths_taken(), judgments())
  proof if report.coverage is :complete { covers_reachable_paths(paths_taken(), max_faults) }
  proof if report.coverage is :incomplete(faults) { finds_untried_path(paths_taken(), faults) }
  report
}

// Whether the test has this trouble at the end of the path, or none.
spec fn ends_with(path: [Step], trouble: Trouble?) -> Bool {
  symptom_of(path) == trouble?.symptom
    and if trouble is some(failure) { failure.causes == causes_of(path) }
}

spec fn symptom_of(path: [Step]) -> Text? { SteadyTest.symptom(SteadyTest.verdict(path)) }

spec fn causes_of(path: [Step]) -> [Text] {
  path.filter(step => step.is_fault).map(step => SteadyTest.operation(step.mark))
}

// Whether the path has no symptom, or a finding has that symptom and some of its causes, in order.
spec fn is_told_by(path: [Step], findings: [Finding<Int>]) -> Bool {
  symptom = symptom_of(path) else return true
  any finding in findings {
    finding.symptom == symptom and appear_in_order(finding.causes, causes_of(path))
  }
}

pub fn gather_steady_test(max_faults: Size, max_runs: Size?, max_findings: Size?) -> Summary<Int> {
  claim succeeds

  // The troubles that gather's own claims count are really those of its runs.
  claim every path in paths_taken() { is_reachable(path) }
  claim every run, trouble in diagnoses() {
    run < paths_taken().size and ends_with(paths_taken()[run], trouble)
  }

  claim if succeeds {
    every finding in result.findings {
      replays_as(finding.example.schedule, finding.example.verdict)
        and SteadyTest.symptom(finding.example.verdict) == finding.symptom
        and finding.causes == causes_of(finding.example.schedule.steps)
    }
  }

  claim if succeeds and result.coverage is :incomplete(faults) and finishes_after(faults) {
    has_untried_path(paths_taken(), faults)
  }

  // The worst that could happen is a symptom that a complete search doesn't mention, or a pass for
  // code that some faults within the limit would break.
  claim if succeeds and result.coverage is :complete {
    every path: List<Step> {
      if is_reachable(path) and faults_in(path) <= max_faults {
        paths_taken().has(path) and is_told_by(path, result.findings)
      }
    }
  }

  claim if succeeds and result.passed() {
    every path: List<Step> {
      if is_reachable(path) and faults_in(path) <= max_faults { symptom_of(path) is none }
    }
  }

  summary = carry_through_gather(max_faults, max_runs, max_findings)
  proof if summary.coverage is :complete { covers_reachable_paths(paths_taken(), max_faults) }
  proof if summary.coverage is :incomplete(faults) { finds_untried_path(paths_taken(), faults) }
  summary
}

pub fn replay_steady_test(schedule: Schedule) -> Int {
  // A whole run's schedule replays exactly when the test has that path, and gives its verdict.
  claim if not schedule.is_open { succeeds == is_reachable(schedule.steps) }
  claim if succeeds and not schedule.is_open { replays_as(schedule, result) }

  replay(schedule, steady_test)
}

pub fn replay_shortened(schedule: Schedule) -> Int {
  // The worst that shortening could do is give a line that replays some other run, or that accuses
  // the test.
  claim if is_reachable(schedule.steps) {
    succeeds and paths_taken() == [schedule.steps] and result == SteadyTest.verdict(schedule.steps)
  }

  shown = shortened(schedule)
  verdict = replay(shown, steady_test)
  proof if is_reachable(schedule.steps) {
    allowed_paths_agree(shown, schedule.steps, paths_taken()[0], 0)
  }

  verdict
}

spec fn replays_as(schedule: Schedule, verdict: Int) -> Bool {
  not schedule.is_open
    and is_reachable(schedule.steps)
    and verdict == SteadyTest.verdict(schedule.steps)
}

// What a test and its fakes can do with their Faults. The test is side 0, and each loan adds a
// side.
pub type Move = mark(Size, Text) | lend(Size) | take_back(Size, Size)

// Makes the moves, and returns every mark that any side visited, with the answer that it got.
pub fn lend_in_any_way(edit faults: Faults, moves: [Move]) -> List<Step> {
  // Unless a move panics, or the run will as it ends, no mark is missing from the run's path.
  claim if (old faults).is_fresh() and faults.is_recording() { faults.path_so_far() == result }

  var sides: List<Faults> = [replace(edit faults, Faults.disabled())], visited = List<Step>()
  for move in moves {
    invariant if (old faults).is_fresh() { have_one_path(sides, visited) }

    match move {
      :mark(side, mark) if side < sides.size =>
        visited.push(Step { mark, is_fault: sides[side].should_fail(mark) })
      :lend(side) if side < sides.size => {
        lent = sides[side].lend()
        sides.push(lent)
      }
      :take_back(side, other) if max(side, other) < sides.size and side != other =>
        sides.edit_two(side, other, (edit own, edit lent) => own.take_back(edit lent))
      else => {}
    }
  }

  swap(edit faults, edit sides[0])
  visited
}

// No side would ignore a mark, at most one records, and that one has the whole path.
spec fn have_one_path(sides: [Faults], path: [Step]) -> Bool {
  every at in 0..sides.size {
    not sides[at].is_disabled()
      and if sides[at].is_recording() {
        sides[at].path_so_far() == path
          and every other in 0..sides.size { other == at or not sides[other].is_recording() }
      }
  }
}

// A failure that's saved as text is read back as the same schedule.
pub fn reads_back(schedule: Schedule) -> Bool {
  claim result

  Schedule.parse("{schedule}") == schedule
}
