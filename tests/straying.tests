// Generated tests that change between the runs of one search, or before a replay.
import fault_explorer { Faults, Nondeterminism, Schedule, Step, explore, gather, replay }
import ./helpers { fault }
import ./model { Limit, Node, Program, fault_count }

type RunNumber = Int where 0 <= it <= 12
type NodeNumber = Int where 0 <= it <= 4

// A change replaces a node for one run, or from that run on.
data Change { run: RunNumber, is_lasting: Bool, at: NodeNumber, node: Node }
data Unsteady { first: Program, changes: [Change; 3] }

fn Unsteady.in_run(self, run: Int) -> Program {
  var program = @first
  for change in @changes {
    if run == change.run or (change.is_lasting and run > change.run) {
      program.nodes[change.at] = change.node
    }
  }

  program
}

// The model of one run: the path that a program takes under a schedule, and where that strays.
fn Program.follow(self, schedule: Schedule) -> (List<Step>, Nondeterminism?) {
  var at = 0
  path = @walk(mark => {
    at += 1
    schedule.steps.get(at - 1) == fault(mark)
  })

  for position in 0..schedule.steps.size + if schedule.is_open { 0 } else { 1 } {
    expected = schedule.steps.get(position)?.mark
    found = path.get(position)?.mark
    if expected != found {
      return (path, Nondeterminism { schedule, position, expected, found })
    }
  }

  (path, none)
}

// The model of a search, which queues whole plans. It returns each run's path, up to and including
// the first that strays.
fn Unsteady.search(self, max_faults: Int) -> (List<List<Step>>, Nondeterminism?) {
  var plans: List<List<Step>> = [[]], paths = List<List<Step>>()
  while paths.size < plans.size {
    plan = Schedule { steps: plans[paths.size], is_open: true }
    (path, problem) = @in_run(paths.size).follow(plan)
    paths.push(path)
    if problem is not none { return (paths, problem) }
    if fault_count(path) < max_faults {
      for at in plan.steps.size..path.size { plans.push(path[..at] + [fault(path[at].mark)]) }
    }
  }

  (paths, none)
}

test "a search stops at the first run that strays, and says where" (
  unsteady: Unsteady,
  max_faults: Limit,
) {
  var ran = List<List<Step>>(), judged = List<List<Step>>(), reported: Nondeterminism? = none
  _ = explore(
    max_faults,
    (edit faults) => {
      path = unsteady.in_run(ran.size).run(edit faults)
      ran.push(path)
      path
    },
    path => {
      judged.push(copy path)
      false
    },
  ) catch problem {
    reported = problem
  }

  (paths, expected) = unsteady.search(max_faults)
  expect ran == paths and reported == expected
  expect ran.all(path => fault_count(path) <= max_faults)

  if reported is some(problem) {
    // The verdict of the run that strayed is never judged.
    expect judged == ran[..ran.size - 1]

    // Whatever the model says, two runs really did go different ways after the same steps.
    last = ran[ran.size - 1]
    expect problem.found == last.get(problem.position)?.mark and problem.found != problem.expected
    expect judged.any(earlier => {
      earlier.first_items(problem.position) == last[..problem.position]
        and earlier.get(problem.position)?.mark == problem.expected
    })
  } else {
    expect judged == ran
  }
}

test "gather stops at the same run, whatever the operations" (
  unsteady: Unsteady,
  max_faults: Limit,
) {
  var ran = List<List<Step>>(), judged = 0, reported: Nondeterminism? = none
  _ = gather(
    max_faults,
    (edit faults) => ran.push(unsteady.in_run(ran.size).run(edit faults)),
    _ => {
      judged += 1
      "bad"
    },
    operation_of: _ => "same",
  ) catch problem {
    reported = problem
  }

  expect (ran, reported) == unsteady.search(max_faults)
  expect judged == if reported is none { ran.size } else { ran.size - 1 }
}

test "a replay of a changed program says where it strayed" (unsteady: Unsteady, run: RunNumber) {
  changed = unsteady.in_run(run)
  report = explore(2, (edit faults) => unsteady.first.run(edit faults), _ => true)
  for failure in report.failures {
    for schedule in [failure.schedule, failure.schedule.through_last_fault()] {
      (path, expected) = changed.follow(schedule)
      var reported: Nondeterminism? = none
      verdict = replay(schedule, (edit faults) => changed.run(edit faults)) catch problem {
        reported = problem
        path
      }

      expect verdict == path and reported == expected
    }
  }
}
