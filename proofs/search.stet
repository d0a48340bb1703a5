// What a Search's fields mean, in terms of the paths that its runs took.
part of search

// The number of steps in a run's plan, which ends with its last fault.
spec fn plan_size(forks: [Fork], run: Int) -> Int {
  if 0 < run <= forks.size { forks[run - 1].position + 1 } else { 0 }
}

// The next run's plan: its parent's path up to the fork, and a fault there.
pub spec fn Search.planned_steps(self) -> [Step] {
  fork = @forks.get(@runs - 1) else return []
  path = @paths.get(fork.parent) else return []
  step = path.get(fork.position) else return []
  path[..fork.position] + [Step { mark: step.mark, is_fault: true }]
}

pub spec fn Search.expects(self, path: [Step]) -> Bool {
  plan = @planned_steps()
  path.size >= plan.size
    and (every at in 0..plan.size { path[at] == plan[at] })
    and (every at in plan.size..path.size { not path[at].is_fault })
}

// Whether the steps are those of the fork's parent up to the fork, and give this answer there.
spec fn leads_to(steps: [Step], fork: Fork, paths: [List<Step>], is_fault: Bool) -> Bool {
  fork.parent < paths.size
    and fork.position < steps.size
    and fork.position < paths[fork.parent].size
    and (every at in 0..fork.position { steps[at] == paths[fork.parent][at] })
    and steps[fork.position].mark == paths[fork.parent][fork.position].mark
    and steps[fork.position].is_fault == is_fault
}

// Forks are sorted by parent and then by position, and a parent's have no gaps.
spec fn forks_are_in_order(forks: [Fork]) -> Bool {
  (every at in 0..forks.size {
    forks[at].parent <= at
      and forks[at].position >= plan_size(forks, forks[at].parent)
      and forks[at].position
        == if at > 0 and forks[at - 1].parent == forks[at].parent {
          forks[at - 1].position + 1
        } else {
          plan_size(forks, forks[at].parent)
        }
  })
    and every later in 0..forks.size {
      every at in 0..later {
        forks[at].parent < forks[later].parent
          or (forks[at].parent == forks[later].parent
            and forks[at].position < forks[later].position)
      }
    }
}

spec fn forks_are_on_paths(forks: [Fork], paths: [List<Step>], max_faults: Int) -> Bool {
  every fork in forks {
    fork.parent < paths.size
      and fork.position < paths[fork.parent].size
      and paths[fork.parent].count(step => step.is_fault) < max_faults
  }
}

spec fn forks_are_named(forks: [Fork], paths: [List<Step>], names: [Text]) -> Bool {
  every fork in forks {
    fork.parent < paths.size
      and fork.position < paths[fork.parent].size
      and fork.mark < names.size
      and names[fork.mark] == paths[fork.parent][fork.position].mark
  }
}

// Each run followed its parent to its fork, and had its last fault there.
spec fn paths_follow_forks(forks: [Fork], paths: [List<Step>]) -> Bool {
  (every run in 0..paths.size {
    every at in plan_size(forks, run)..paths[run].size { not paths[run][at].is_fault }
  })
    and every run in 1..paths.size {
      run <= forks.size and leads_to(paths[run], forks[run - 1], paths, true)
    }
}

// The number of runs that had all of their forks queued before the budget filled the queue.
spec fn fully_forked(forks: [Fork], runs: Int, max_runs: Size?) -> Int {
  if forks.size != max_runs {
    runs
  } else if forks.is_empty() {
    0
  } else {
    forks[forks.size - 1].parent
  }
}

// A run that had room for another fault has a fork at every step after its plan.
spec fn has_every_fork(forks: [Fork], paths: [List<Step>], max_faults: Int, run: Int) -> Bool {
  0 <= run < paths.size
    and if paths[run].count(step => step.is_fault) < max_faults {
      every position in plan_size(forks, run)..paths[run].size { has_fork(forks, run, position) }
    } else {
      true
    }
}

spec fn has_fork(forks: [Fork], parent: Int, position: Int) -> Bool {
  any fork in forks { fork.parent == parent and fork.position == position }
}

proof fn keeps_every_fork(
  before: [Fork],
  after: [Fork],
  paths: [List<Step>],
  path: [Step],
  max_faults: Int,
  run: Int,
) {
  require before.is_prefix_of(after), run <= before.size
  require has_every_fork(before, paths, max_faults, run)
  claim has_every_fork(after, paths + [path], max_faults, run)
}
