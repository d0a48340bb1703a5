// Decides which combination of faults to try next.
//
// Runs are numbered from 0, which has no faults. Every other run is a fork of an earlier one: it
// follows that parent up to some step after the parent's last fault, and fails there. A combination
// has only one possible parent, itself without its last fault, so none can be found twice. Forks
// run in the order that they were found, which puts those with the fewest faults first.
import ./schedule { Schedule, Step }

// The position is the step that fails, and the mark is an index into the search's names.
type Fork { parent: Size, position: Size, mark: Size }

// Run n is forks[n - 1]. The forks of one parent are adjacent and in the order of its steps, so
// they also serve as the record of its path, and no path has to be kept.
pub type Search {
  max_faults: Size,
  max_runs: Size?,
  forks: List<Fork> = [],
  names: Names = Names {},
  pub readonly runs: Size = 0,
}

pub fn Search.new(max_faults: Size, max_runs: Size?) -> Search { Search { max_faults, max_runs } }

pub fn Search.is_complete(self) -> Bool { @runs > @forks.size }

pub fn Search.can_run(self) -> Bool { not @is_complete() and @runs != @max_runs }

// Returns the next run's steps, up to its last fault.
pub fn Search.next_plan(self) -> Schedule {
  require not @is_complete()

  var steps = List<Step>(), run = @runs, is_fault = true
  while run > 0 {
    fork = @forks[run - 1]
    steps.push(Step { mark: @names.texts[fork.mark], is_fault })

    // The step before this one is an elder sibling's, which passed, or else the parent's fault.
    is_fault = run == 1 or @forks[run - 2].parent != fork.parent
    run = if is_fault { fork.parent } else { run - 1 }
  }

  steps.reverse()
  Schedule { steps, is_open: true }
}

// Takes the path of a run that followed next_plan, and queues its forks.
pub fn Search.record(edit self, path: [Step]) {
  require @can_run()

  if path.count(step => step.is_fault) < @max_faults {
    planned = if @runs == 0 { 0 } else { @forks[@runs - 1].position + 1 }
    for position in planned..path.size {
      // This queues one run more than the budget allows, which keeps the search incomplete. The
      // rest would only fill memory.
      if @forks.size == @max_runs { break }
      @forks.push(Fork { parent: @runs, position, mark: @names.index_of(path[position].mark) })
    }
  }

  @runs += 1
}

// Keeps each mark's name once, since a search has far more forks than names.
type Names { texts: List<Text> = [], indexes: Map<Text, Size> = Map() }

fn Names.index_of(edit self, name: Str) -> Size {
  if @indexes.get(name) is some(index) { return index }
  index = @texts.size
  @texts.push(name)
  @indexes[name] = index
  index
}
