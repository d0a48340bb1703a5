// Asks the user's functions what a run's verdict means. Claims can't name the calls of a parameter,
// so they name these instead, and nothing else may call those functions.
import ./faults { Run }
import ./trouble { Trouble }

internal fn judge<Verdict: Owned>(run: Run<Verdict>, is_failure: fn(Verdict) -> Bool) -> Bool {
  is_failure(run.verdict)
}

// Returns none if the run was fine.
internal fn diagnose<Verdict: Owned>(
  run: Run<Verdict>,
  symptom_of: fn(Verdict) -> Text?,
  operation_of: fn(Str) -> Text,
) -> Trouble? {
  symptom = try symptom_of(run.verdict)
  causes = run.schedule.steps.filter(step => step.is_fault).map(step => operation_of(step.mark))
  Trouble { symptom, causes }
}
