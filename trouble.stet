// What went wrong in a run, and the finding that tells of it.
import ./faults { Run }

// The causes are the operations of the run's faults, in order, with repeats.
pub data Trouble { symptom: Text, causes: List<Text> }

// The symptom and the causes are the example's, which is the first of the runs that are counted.
pub data Finding<Verdict: Owned> {
  symptom: Text,
  causes: List<Text>,
  runs: Size,
  example: Run<Verdict>,
}
