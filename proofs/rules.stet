// Shows that any Search keeps the rules.
part of search

// Every combination with at most this many faults has run.
pub spec fn Search.covered_faults(self) -> Int {
  if @is_complete() { @max_faults } else { faults_in(@planned_steps()) - 1 }
}

pub proof fn keeps_the_rules(search: Search) {
  claim rules.stays_within(search.paths, search.max_faults)
  claim rules.has_fewest_faults_first(search.paths)
  claim rules.has_earliest_faults_first(search.paths)
  claim rules.has_no_repeats(search.paths)
  claim covers(search.paths, search.covered_faults())

  prove every run in 0..search.runs { faults_in(search.paths[run]) <= search.max_faults } by {
    adds_one_fault(search, run)
  }

  prove every later in 0..search.runs {
    every earlier in 0..later {
      faults_in(search.paths[earlier]) <= faults_in(search.paths[later])
    }
  } by {
    // Each run has one fault more than its parent, and parents are in order too.
    faults_only_grow(search, earlier, later)
  }

  prove every later in 0..search.runs {
    every earlier in 0..later {
      if faults_in(search.paths[earlier]) == faults_in(search.paths[later]) {
        rules.fails_sooner(search.paths[earlier], search.paths[later])
      }
    }
  } by {
    ties_fail_sooner(search, earlier, later)
  }

  prove every later in 0..search.runs {
    every earlier in 0..later {
      not has_same_faults(search.paths[earlier], search.paths[later])
    }
  } by {
    runs_differ(search, earlier, later)
  }

  prove every path: List<Step> {
    if faults_in(path) <= search.covered_faults() and could_reach(search.paths, path) {
      search.paths.has(path)
    }
  } by {
    follows_any_path(search, path, path.size)
    prove every run in 0..search.runs {
      if is_following(search, run, path, path.size) { search.paths[run] == path }
    }
  }
}

// A path that has no faults from some step on has them all before it.
proof fn faults_end_by(path: [Step], end: Int) {
  require 0 <= end <= path.size, every at in end..path.size { not path[at].is_fault }
  claim faults_in(path) == faults_in(path[..end])
}

proof fn adds_one_fault(search: Search, run: Int) {
  require 0 <= run < search.runs
  claim faults_in(search.paths[run])
    == if run == 0 { 0 } else { faults_in(search.paths[search.forks[run - 1].parent]) + 1 }

  faults_end_by(search.paths[run], plan_size(search.forks, run))
  if run > 0 {
    fork = search.forks[run - 1]
    faults_end_by(search.paths[fork.parent], fork.position)
    prove search.paths[run][..fork.position] == search.paths[fork.parent][..fork.position]
  }
}

proof fn faults_only_grow(search: Search, earlier: Int, later: Int) {
  require 0 <= earlier <= later < search.runs
  claim faults_in(search.paths[earlier]) <= faults_in(search.paths[later])
  decreases later

  adds_one_fault(search, earlier)
  if 0 < earlier < later {
    faults_only_grow(search, search.forks[earlier - 1].parent, search.forks[later - 1].parent)
  }
}

// Siblings first differ at the elder's fork, and other runs where their parents do.
spec fn parting_step(forks: [Fork], earlier: Int, later: Int) -> Int {
  decreases max(later, 0)

  first = forks.get(earlier - 1) else return 0
  second = forks.get(later - 1) else return 0
  if first.parent == second.parent or second.parent >= later { return first.position }
  parting_step(forks, first.parent, second.parent)
}

proof fn ties_fail_sooner(search: Search, earlier: Int, later: Int) {
  spec at = parting_step(search.forks, earlier, later)

  require 0 <= earlier < later < search.runs
  require faults_in(search.paths[earlier]) == faults_in(search.paths[later])

  claim rules.fails_first_at(search.paths[earlier], search.paths[later], at)
  claim at < plan_size(search.forks, later)

  decreases later

  adds_one_fault(search, earlier)
  adds_one_fault(search, later)
  first = search.forks[earlier - 1]
  second = search.forks[later - 1]
  if first.parent != second.parent { ties_fail_sooner(search, first.parent, second.parent) }
}

// Two runs with the same faults would have the same last fault, and parents with the same faults.
proof fn runs_differ(search: Search, earlier: Int, later: Int) {
  require 0 <= earlier < later < search.runs
  claim not has_same_faults(search.paths[earlier], search.paths[later])
  decreases later

  second = search.forks[later - 1]
  if earlier > 0 {
    first = search.forks[earlier - 1]
    if first.position == second.position { runs_differ(search, first.parent, second.parent) }
  }
}

// Whether a run took the first steps of a path, and had no faults after them.
spec fn is_following(search: Search, run: Int, path: [Step], steps: Int) -> Bool {
  0 <= run < search.runs
    and plan_size(search.forks, run) <= steps
    and 0 <= steps <= min(path.size, search.paths[run].size)
    and search.paths[run][..steps] == path[..steps]
}

// Run 0 follows any path up to its first fault, where a fork takes over, and so on to the end.
proof fn follows_any_path(search: Search, path: [Step], steps: Int) {
  require faults_in(path) <= search.covered_faults(), could_reach(search.paths, path)
  require 0 <= steps <= path.size
  claim any run in 0..search.runs { is_following(search, run, path, steps) }
  decreases steps

  if steps > 0 {
    follows_any_path(search, path, steps - 1)
    prove every run in 0..search.runs {
      if is_following(search, run, path, steps - 1) {
        any next in 0..search.runs { is_following(search, next, path, steps) }
      }
    } by {
      follows_one_more_step(search, run, path, steps - 1)
    }
  }
}

proof fn follows_one_more_step(search: Search, run: Int, path: [Step], at: Int) {
  require faults_in(path) <= search.covered_faults(), could_reach(search.paths, path)
  require is_following(search, run, path, at), at < path.size
  claim any next in 0..search.runs { is_following(search, next, path, at + 1) }

  ran = search.paths[run]
  prove could_be_one_test(ran, path)
  prove at < ran.size and ran[at].mark == path[at].mark and not ran[at].is_fault
  if path[at].is_fault {
    faults_end_by(ran, at)
    prove faults_in(path[..at]) < faults_in(path)
    forks_have_run(search, run)
    prove has_fork(search.forks, run, at)
    prove every index, fork in search.forks {
      if fork.parent == run and fork.position == at {
        is_following(search, index + 1, path, at + 1)
      }
    }
  } else {
    prove is_following(search, run, path, at + 1)
  }
}

proof fn forks_have_run(search: Search, run: Int) {
  require 0 <= run < search.runs, faults_in(search.paths[run]) < search.covered_faults()
  claim faults_in(search.paths[run]) < search.max_faults
  claim has_every_fork(search.forks, search.paths, search.max_faults, run)
  claim every index, fork in search.forks {
    if fork.parent == run { index + 1 < search.runs }
  }

  if not search.is_complete() {
    next = search.forks[search.runs - 1]
    faults_end_by(search.paths[next.parent], next.position)
    if next.parent <= run { faults_only_grow(search, next.parent, run) }
  }
}

pub proof fn next_plan_is_untried(search: Search) {
  require not search.is_complete()
  claim faults_in(search.planned_steps()) <= search.max_faults
  claim rules.leaves_untried(search.paths, faults_in(search.planned_steps()))

  if search.runs > 0 {
    next = search.forks[search.runs - 1]
    parent = search.paths[next.parent]
    prove every run in 0..search.runs {
      not (fails_at(search.paths[run], next.position)
        and search.paths[run][..next.position] == parent[..next.position])
    } by {
      has_not_taken_next_fork(search, run)
    }
  }
}

// A run that strays from its plan parts ways with the parent that the plan came from.
pub proof fn straying_is_shown(search: Search) {
  require not search.is_complete()
  claim every problem: Nondeterminism, path: List<Step> {
    if problem.tells_apart(search.planned_steps(), path)
        and problem.position < search.planned_steps().size {
      rules.is_shown_by(problem, search.paths + [path])
    }
  }
}

// A run that took the next fork's fault would be that fork, or else have a parent that took it.
proof fn has_not_taken_next_fork(search: Search, run: Int) {
  spec next = search.forks[search.runs - 1]

  require not search.is_complete(), 0 <= run < search.runs

  claim not (fails_at(search.paths[run], next.position)
    and search.paths[run][..next.position] == search.paths[next.parent][..next.position])

  decreases run

  if run > 0 {
    fork = search.forks[run - 1]
    has_not_taken_next_fork(search, fork.parent)
    if fork.position == next.position { runs_differ(search, fork.parent, next.parent) }
  }
}
