// Gathers failing runs into findings, and keeps only the first run of each.
import ./faults { Run }

// What went wrong in a run. The causes are the operations of its faults, in order, with repeats.
pub data Trouble { symptom: Text, causes: List<Text> }

// The symptom and the causes are the example's, which is the first of the runs that are counted.
pub data Finding<Verdict: Owned> {
  symptom: Text,
  causes: List<Text>,
  runs: Size,
  example: Run<Verdict>,
}

// The list has the oldest finding first. The index has their positions by symptom and first cause,
// since names or symptoms with numbers in them make too many findings to try them all on each run.
pub type Findings<Verdict: Owned> {
  pub readonly list: List<Finding<Verdict>> = [],
  index: Map<(Text, Text?), List<Size>> = Map(),
}

pub fn Findings.new() -> Findings<Verdict> { Findings {} }

pub fn Findings.into_list(take self) -> List<Finding<Verdict>> { take @list }

// Counts a failing run in the oldest finding that fits it, or else makes it a new one's example.
pub fn Findings.add(edit self, trouble: Trouble, take run: Run<Verdict>) {
  if @oldest_fit(trouble) is some(oldest) {
    @list[oldest].runs += 1
  } else {
    @index.get_or_insert((trouble.symptom, trouble.causes.first()), []).push(@list.size)
    @list.push(Finding { symptom: trouble.symptom, causes: trouble.causes, runs: 1, example: run })
  }
}

fn Findings.oldest_fit(self, trouble: Trouble) -> Size? {
  // A finding that fits begins with one of the run's causes, or has none.
  var first_causes = Set<Text?>.of([none])
  for cause in trouble.causes { first_causes.add(cause) }

  var fitting = List<Size>()
  for first_cause in first_causes {
    positions = @index.get((trouble.symptom, first_cause)) else continue
    fitting.append(positions.filter(at => @list[at].fits(trouble)))
  }

  fitting.min()
}

fn Finding.fits(self, trouble: Trouble) -> Bool {
  if @symptom != trouble.symptom { return false }
  var matched = 0
  for cause in trouble.causes {
    if @causes.get(matched) == cause { matched += 1 }
  }

  matched == @causes.size
}
