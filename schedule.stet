// A run's path through a test's marks, and the rule for when a rerun has strayed from it.

// One visit to a mark, and whether the operation was made to fail.
pub data Step { mark: Text, is_fault: Bool = false }

// The steps that a run has to take. A closed schedule is a whole run. After the steps of an open
// one, the run may go on to any marks, and none of them fails.
pub data Schedule { steps: List<Step>, is_open: Bool = false }

pub fn Schedule.fault_count(self) -> Size { @steps.count(step => step.is_fault) }

// A rerun didn't follow its schedule. The position is the index of the first step that differs.
pub data Nondeterminism {
  schedule: Schedule,
  position: Size,
  expected: Text?,  // The mark that was recorded there, or none if the recorded run had ended.
  found: Text?,     // The mark that the rerun visited, or none if it had ended.
}

// Fails unless a run that took these steps followed the schedule.
internal fn Schedule.verify(self, path: [Step]) fails Nondeterminism {
  position = @first_difference(path) else return
  fail Nondeterminism {
    schedule: self,
    position,
    expected: @steps.get(position)?.mark,
    found: path.get(position)?.mark,
  }
}

fn Schedule.first_difference(self, path: [Step]) -> Size? {
  for position, step in path {
    is_allowed = if position < @steps.size {
      step == @steps[position]
    } else {
      @is_open and not step.is_fault
    }

    if not is_allowed { return position }
  }

  if path.size < @steps.size { path.size } else { none }
}
