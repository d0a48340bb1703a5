// What a search promises about the paths that its runs took. These definitions are only for claims,
// and know nothing of how the search works.
import ./schedule { Nondeterminism, Step }

pub spec fn faults_in(path: [Step]) -> Int { path.count(step => step.is_fault) }

pub spec fn stays_within(ran: [List<Step>], max_faults: Int) -> Bool {
  every path in ran { faults_in(path) <= max_faults }
}

pub spec fn has_fewest_faults_first(ran: [List<Step>]) -> Bool {
  every later in 0..ran.size {
    every earlier in 0..later { faults_in(ran[earlier]) <= faults_in(ran[later]) }
  }
}

// Of two runs with as many faults, the earlier has a fault at the first step where their faults
// differ.
pub spec fn has_earliest_faults_first(ran: [List<Step>]) -> Bool {
  every later in 0..ran.size {
    every earlier in 0..later {
      if faults_in(ran[earlier]) == faults_in(ran[later]) { fails_sooner(ran[earlier], ran[later]) }
    }
  }
}

pub spec fn fails_sooner(a: [Step], b: [Step]) -> Bool {
  any at in 0..a.size { fails_first_at(a, b, at) }
}

pub spec fn fails_first_at(a: [Step], b: [Step], at: Int) -> Bool {
  fails_at(a, at)
    and not fails_at(b, at)
    and every earlier in 0..at { fails_at(a, earlier) == fails_at(b, earlier) }
}

// No two runs failed the same steps.
pub spec fn has_no_repeats(ran: [List<Step>]) -> Bool {
  every later in 0..ran.size {
    every earlier in 0..later { not has_same_faults(ran[earlier], ran[later]) }
  }
}

pub spec fn has_same_faults(a: [Step], b: [Step]) -> Bool {
  every at in 0..max(a.size, b.size) { fails_at(a, at) == fails_at(b, at) }
}

pub spec fn fails_at(path: [Step], at: Int) -> Bool { 0 <= at < path.size and path[at].is_fault }

// Every path with at most this many faults has run, if the test could take it.
pub spec fn covers(ran: [List<Step>], max_faults: Int) -> Bool {
  every path: List<Step> {
    if faults_in(path) <= max_faults and could_reach(ran, path) { ran.has(path) }
  }
}

// A combination with this many faults was within reach, and didn't run.
pub spec fn leaves_untried(ran: [List<Step>], faults: Int) -> Bool {
  if ran.is_empty() { return faults == 0 }
  any run in 0..ran.size {
    any at in 0..ran[run].size {
      faults_in(ran[run][..at]) + 1 == faults and never_failed_at(ran, ran[run], at)
    }
  }
}

// No run took this path's steps up to the position, and then had a fault.
pub spec fn never_failed_at(ran: [List<Step>], path: [Step], at: Int) -> Bool {
  every other in ran {
    not (fails_at(other, at) and at <= path.size and other[..at] == path[..at])
  }
}

// Nothing that ran rules this path out. That's so for every path of a deterministic test.
pub spec fn could_reach(ran: [List<Step>], path: [Step]) -> Bool {
  every other in ran { could_be_one_test(other, path) }
}

// After the same marks and answers, a deterministic test goes on to the same mark, or ends.
pub spec fn could_be_one_test(a: [Step], b: [Step]) -> Bool {
  every at in 0..=min(a.size, b.size) {
    if a[..at] == b[..at] {
      (at < a.size) == (at < b.size) and (at == a.size or a[at].mark == b[at].mark)
    }
  }
}

// The paths whose flag is true, in order.
pub spec fn chosen(ran: [List<Step>], flags: [Bool]) -> [List<Step>] {
  path = ran.last() else return []
  is_chosen = flags.last() else return []
  chosen(ran[..ran.size - 1], flags[..flags.size - 1]) + if is_chosen { [path] } else { [] }
}

// The last run and an earlier one took the same steps, and then differed as the problem says.
pub spec fn is_shown_by(problem: Nondeterminism, ran: [List<Step>]) -> Bool {
  any earlier in 0..ran.size - 1 { problem.tells_apart(ran[earlier], ran[ran.size - 1]) }
}
