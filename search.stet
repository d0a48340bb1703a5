// Decides which combination of faults to try next.
//
// Runs are numbered from 0, which has no faults. Every other run is a fork of an earlier one: it
// follows that parent up to some step after the parent's last fault, and fails there. A combination
// has only one possible parent, itself without its last fault, so none can be found twice. Forks
// run in the order that they were found, which puts those with the fewest faults first.
import ./names { Names }
import ./rules { could_be_one_test, could_reach, covers, fails_at, faults_in, has_same_faults }
import ./schedule { Nondeterminism, Schedule, Step }

part proofs/search, proofs/rules

// An incomplete search holds the number of faults in the simplest combination that it left untried.
// Every combination with fewer has run.
pub type Coverage = complete | incomplete(Size)

// The position is the step that fails, and the mark is an index into the search's names.
type Fork { parent: Size, position: Size, mark: Size }

// Run n is forks[n - 1]. The forks of one parent are adjacent and in the order of its steps, so
// they also serve as the record of its path, and no path has to be kept.
pub type Search {
  pub readonly max_faults: Size,
  pub readonly max_runs: Size?,
  forks: List<Fork> = [],
  names: Names = Names.new(),  // A search has far more forks than names.
  pub readonly runs: Size = 0,
  pub readonly paths: ProofOnly<List<List<Step>>> = proof_only([]),  // What each run did.
}
  claim @paths.size == @runs and @runs <= @forks.size + 1
  claim if @max_runs is some(most) { @runs <= most and @forks.size <= most }
  claim forks_are_in_order(@forks)
  claim forks_are_on_paths(@forks, @paths, @max_faults)
  claim forks_are_named(@forks, @paths, @names.texts)
  claim paths_follow_forks(@forks, @paths)
  claim every run in 0..fully_forked(@forks, @runs, @max_runs) {
    has_every_fork(@forks, @paths, @max_faults, run)
  }

pub fn Search.new(max_faults: Size, max_runs: Size?) -> Search { Search { max_faults, max_runs } }

pub fn Search.is_complete(self) -> Bool { @runs > @forks.size }

pub fn Search.can_run(self) -> Bool { not @is_complete() and @runs != @max_runs }

pub fn Search.coverage(self) -> Coverage {
  if @is_complete() { :complete } else { :incomplete(@next_plan().fault_count()) }
}

// Returns the next run's steps, up to its last fault.
pub fn Search.next_plan(self) -> Schedule {
  require not @is_complete()
  claim result.is_open and result.steps == @planned_steps()

  spec plan = @planned_steps()
  var steps = List<Step>(), run = @runs, is_fault = true
  while run > 0 {
    invariant 0 <= run <= @forks.size and plan.size == plan_size(@forks, run) + steps.size
    invariant every at, step in steps { step == plan[plan.size - 1 - at] }
    invariant if run > 0 { leads_to(plan, @forks[run - 1], @paths, is_fault) }
    decreases run

    fork = @forks[run - 1]
    steps.push(Step { mark: @names.texts[fork.mark], is_fault })

    // The step before this one is an elder sibling's, which passed, or else the parent's fault.
    is_fault = run == 1 or @forks[run - 2].parent != fork.parent
    run = if is_fault { fork.parent } else { run - 1 }
  }

  steps.reverse()
  Schedule { steps, is_open: true }
}

// Takes the path of a run that followed next_plan, and queues its forks.
pub fn Search.record(edit self, path: [Step]) {
  require @can_run()
  proved require @expects(path)
  claim @paths == old @paths + [path] and @runs == old @runs + 1
  claim @max_faults == old @max_faults and @max_runs == old @max_runs

  if path.count(step => step.is_fault) < @max_faults {
    planned = if @runs == 0 { 0 } else { @forks[@runs - 1].position + 1 }
    for position in planned..path.size {
      invariant @forks.size == old @forks.size + position - planned
      invariant if @max_runs is some(most) { @forks.size <= most }
      invariant every at in 0..old @forks.size { @forks[at] == (old @forks)[at] }
      invariant (old @names.texts).is_prefix_of(@names.texts)
      invariant every at in old @forks.size..@forks.size {
        @forks[at].parent == @runs
          and @forks[at].position == planned + at - old @forks.size
          and @names.texts.get(@forks[at].mark) == path[@forks[at].position].mark
      }

      // This queues one run more than the budget allows, which keeps the search incomplete. The
      // rest would only fill memory.
      if @forks.size == @max_runs { break }
      @forks.push(Fork { parent: @runs, position, mark: @names.index_of(path[position].mark) })
    }
  }

  @runs += 1
  @paths = proof_only(@paths + [path])

  // The earlier runs keep their forks, and this one has all of its own.
  prove every fork in old @forks { has_fork(@forks, fork.parent, fork.position) }
  prove if @forks.size != @max_runs and path.count(step => step.is_fault) < @max_faults {
    every position in plan_size(@forks, @runs - 1)..path.size {
      @forks[old @forks.size + position - plan_size(@forks, @runs - 1)].position == position
        and has_fork(@forks, @runs - 1, position)
    }
  }

  prove every run in 0..fully_forked(old @forks, old @runs, @max_runs) {
    has_every_fork(@forks, @paths, @max_faults, run)
  } by {
    keeps_every_fork(old @forks, @forks, old @paths, path, @max_faults, run)
  }
}
