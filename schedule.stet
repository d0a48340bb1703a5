// A run's path through a test's marks, and the rule for when a rerun has strayed from it. How it's
// written and read as text is in schedule_text.stet.

part schedule_text, text_rules, proofs/text

// One visit to a mark, and whether the operation was made to fail.
pub data Step { mark: Text, is_fault: Bool = false }

// The steps that a run has to take. A closed schedule is a whole run. After the steps of an open
// one, the run may go on to any marks, and none of them fails.
pub data Schedule { steps: List<Step>, is_open: Bool = false }

pub fn Schedule.fault_count(self) -> Size { @steps.count(step => step.is_fault) }

// For trying a fix: the same faults, after which the mended code may recover in its own way.
pub fn Schedule.through_last_fault(self) -> Schedule {
  claim result.is_open and result.steps.is_prefix_of(@steps)
  claim every at in result.steps.size..@steps.size { not @steps[at].is_fault }
  claim if result.steps.last() is some(step) { step.is_fault }

  Schedule { steps: copy @steps[..@size_through_last_fault()], is_open: true }
}

internal fn Schedule.size_through_last_fault(self) -> Size {
  if @steps.find_last_where(step => step.is_fault) is some(last) { last + 1 } else { 0 }
}

// A rerun didn't follow its schedule. The position is the index of the first step that differs.
pub data Nondeterminism {
  schedule: Schedule,
  position: Size,
  expected: Text?,  // The mark that was recorded there, or none if the recorded run had ended.
  found: Text?,     // The mark that the rerun visited, or none if it had ended.
}

Nondeterminism is Shown {
  fn text(self) -> Text {
    "nondeterminism at step {@position + 1}: expected {describe(@expected)}, "
      + "but found {describe(@found)}, while following {@schedule}"
  }
}

fn describe(mark: Text?) -> Text {
  if mark is some(name) { "the mark '{escape(name)}'" } else { "the end of the run" }
}

// Whether a run that took these steps followed the schedule.
pub spec fn Schedule.allows(self, path: [Step]) -> Bool {
  (if @is_open { path.size >= @steps.size } else { path.size == @steps.size })
    and (every at in 0..@steps.size { path[at] == @steps[at] })
    and (every at in @steps.size..path.size { not path[at].is_fault })
}

// Whether each step failed exactly when the schedule has a fault of that name at that position.
pub spec fn Schedule.answered(self, path: [Step]) -> Bool {
  every at, step in path {
    step.is_fault == (@steps.get(at) == Step { mark: step.mark, is_fault: true })
  }
}

// Whether the two paths are the same up to the position, and then go on as this says they did.
pub spec fn Nondeterminism.tells_apart(self, recorded: [Step], rerun: [Step]) -> Bool {
  @position <= min(recorded.size, rerun.size)
    and (every at in 0..@position { recorded[at] == rerun[at] })
    and @expected == recorded.get(@position)?.mark
    and @found == rerun.get(@position)?.mark
    and @expected != @found
}

internal fn Schedule.verify(self, path: [Step]) fails Nondeterminism {
  claim fails == not @allows(path)
  claim if fails problem and @answered(path) {
    problem.schedule == self
      and problem.tells_apart(@steps, path)
      and (problem.position < @steps.size or not @is_open)
  }

  position = @first_difference(path) else return
  fail Nondeterminism {
    schedule: self,
    position,
    expected: @steps.get(position)?.mark,
    found: path.get(position)?.mark,
  }
}

fn Schedule.first_difference(self, path: [Step]) -> Size? {
  for position, step in path {
    is_allowed = if position < @steps.size {
      step == @steps[position]
    } else {
      @is_open and not step.is_fault
    }

    if not is_allowed { return position }
  }

  if path.size < @steps.size { path.size } else { none }
}
