// How much of a long schedule a printed report shows.
import ./schedule { Schedule }

const steps_shown = 12

// It never leaves out a fault, however late, since nothing fails after an open schedule's steps,
// and a replay would silently make another run.
internal fn shortened(schedule: Schedule) -> Schedule {
  claim result.steps.is_prefix_of(schedule.steps)
  claim result.is_open == (schedule.is_open or result.steps.size < schedule.steps.size)
  claim result.allows(schedule.steps)

  // These have README.md's 12 in place of steps_shown, so that a slip in the constant can't change
  // the claims along with the code.
  claim result.steps.size >= min(12, schedule.steps.size)
  claim if result.steps.size > 12 { result.steps[result.steps.size - 1].is_fault }

  size = max(steps_shown, schedule.size_through_last_fault())
  if size >= schedule.steps.size { return schedule }
  Schedule { steps: copy schedule.steps[..size], is_open: true }
}
