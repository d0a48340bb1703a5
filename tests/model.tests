// Compares the explorer with brute force, on generated tests that branch, loop and recover.
import fault_explorer { Faults, Nondeterminism, Step, explore, replay }

const max_steps = 7

pub type Mark = read | write | sync
pub type Target = Int where 0 <= it <= 5
pub type Limit = Int where 0 <= it <= max_steps + 1

// A program is a flowchart. It ends at a node that doesn't exist, or after max_steps.
pub data Node { mark: Mark, on_pass: Target, on_fault: Target }
pub data Program { nodes: [Node; 5] }

pub fn Program.walk(self, should_fail: fn(Str) -> Bool) -> List<Step> {
  var path = List<Step>(), at = 0
  while path.size < max_steps and @nodes.get(at) is some(node) {
    is_fault = should_fail(node.mark.name)
    path.push(Step { mark: node.mark.name, is_fault })
    at = if is_fault { node.on_fault } else { node.on_pass }
  }

  path
}

pub fn Program.run(self, edit faults: Faults) -> List<Step> {
  @walk(mark => faults.should_fail(mark))
}

// The model: give the program every possible string of answers, and keep the different paths.
fn Program.reachable(self, max_faults: Int) -> Set<List<Step>> {
  var paths = Set<List<Step>>()
  for bits in 0..1 << max_steps {
    var answers = bits
    path = @walk(_ => {
      is_fault = answers % 2 == 1
      answers /= 2
      is_fault
    })

    if fault_count(path) <= max_faults { paths.add(path) }
  }

  paths
}

// The fewest faults come first, and then the earliest.
pub fn Program.in_order(self, max_faults: Int) -> List<List<Step>> {
  @reachable(max_faults).keys().sorted_by(path => (fault_count(path), fault_positions(path)))
}

fn fault_positions(path: [Step]) -> List<Int> {
  var positions = List<Int>()
  for at, step in path {
    if step.is_fault { positions.push(at) }
  }

  positions
}

pub fn fault_count(path: [Step]) -> Int { path.count(step => step.is_fault) }
fn ends_badly(path: [Step]) -> Bool { path.last() is some(step) and step.mark != "sync" }

test "every reachable combination runs exactly once, in order" (
  program: Program,
  max_faults: Limit,
) {
  var ran = List<List<Step>>()
  report = explore(
    max_faults,
    (edit faults) => {
      path = program.run(edit faults)
      ran.push(path)
      path
    },
    path => ends_badly(path),
  )

  reachable = program.reachable(max_faults)
  expect Set.of(ran) == reachable
  expect ran.size == reachable.size and report.runs == reachable.size
  expect report.coverage == :complete
  expect ran.map(path => fault_count(path)).is_sorted()
  expect ran == program.in_order(max_faults)
  expect report.failures.map(run => run.verdict) == ran.filter(path => ends_badly(path))
}

test "a budget only cuts the search short, and says how far it got" (
  program: Program,
  max_faults: Limit,
  max_runs: u8?,
  max_failures: u8?,
) {
  var ran = List<List<Step>>()
  report = explore(
    max_faults,
    (edit faults) => {
      path = program.run(edit faults)
      ran.push(path)
      path
    },
    path => ends_badly(path),
    max_runs.map(n => Int(n)),
    max_failures.map(n => Int(n)),
  )

  reachable = program.reachable(max_faults)
  expect report.runs == ran.size and Set.of(ran).size == ran.size
  expect reachable.has_all(Set.of(ran))
  expect ran == program.in_order(max_faults).first_items(ran.size)
  expect report.failures.map(run => run.verdict) == ran.filter(path => ends_badly(path))
  if max_runs is some(n) { expect ran.size <= n }
  if max_failures is some(n) { expect report.failures.size <= n }

  untried = reachable.difference(Set.of(ran))
  if untried.map(path => fault_count(path)).min() is some(fewest) {
    expect report.coverage == :incomplete(fewest)
    expect (max_runs is some(n) and ran.size == n)
      or (max_failures is some(n) and report.failures.size == n)
  } else {
    expect report.coverage == :complete
  }
}

test "every failure's schedule replays it" (program: Program, max_faults: Limit) {
  report = explore(max_faults, (edit faults) => program.run(edit faults), _ => true)
  for run in report.failures {
    expect run.schedule.steps == run.verdict and not run.schedule.is_open
    expect replay(run.schedule, (edit faults) => program.run(edit faults)) == run.verdict
  }
}

test "a changed program replays a schedule only if it has that path" (
  recorded: Program,
  at: Target,
  replacement: Node,
) {
  var changed = recorded
  if at < changed.nodes.size { changed.nodes[at] = replacement }
  reachable = changed.reachable(2)
  for run in explore(2, (edit faults) => recorded.run(edit faults), _ => true).failures {
    if reachable.has(run.verdict) {
      expect replay(run.schedule, (edit faults) => changed.run(edit faults)) == run.verdict
    } else {
      expect replay(run.schedule, (edit faults) => changed.run(edit faults)) fails Nondeterminism {
        ..,
      }
    }
  }
}
