// Gathers failing runs into findings, and keeps only the first run of each.
import ./faults { Run }
import ./finding_rules { appear_in_order, fits, home_of, keeps_homes }
import ./schedule { Step }

// What went wrong in a run. The causes are the operations of its faults, in order, with repeats.
pub data Trouble { symptom: Text, causes: List<Text> }

// The symptom and the causes are the example's, which is the first of the runs that are counted.
pub data Finding<Verdict: Owned> {
  symptom: Text,
  causes: List<Text>,
  runs: Size,
  example: Run<Verdict>,
}

// The list has the oldest finding first. The index has their positions by symptom and first cause,
// since names or symptoms with numbers in them make too many findings to try them all on each run.
pub type Findings<Verdict: Owned> {
  pub readonly list: List<Finding<Verdict>> = [],
  index: Map<(Text, Text?), List<Size>> = Map(),

  // What each run did, and what went wrong in it.
  pub readonly paths: ProofOnly<List<List<Step>>> = proof_only([]),
  pub readonly troubles: ProofOnly<List<Trouble?>> = proof_only([]),
}
  claim @paths.size == @troubles.size
  claim finding_rules.count_each_failure_once(@list, @troubles)
  claim finding_rules.begin_with_examples(@list, @troubles, @paths)
  claim every at, finding in @list {
    @index.get((finding.symptom, finding.causes.first())) is some(positions) and positions.has(at)
  }

pub fn Findings.new() -> Findings<Verdict> { Findings {} }

pub fn Findings.into_list(take self) -> List<Finding<Verdict>> { take @list }

// Counts a failing run in the oldest finding that fits it, or else makes it a new one's example.
pub fn Findings.record(edit self, diagnosis: Trouble?, take run: Run<Verdict>) {
  claim @paths == old @paths + [(old run).schedule.steps]
    and @troubles == old @troubles + [diagnosis]
  claim old @list.size <= @list.size <= old @list.size + 1
  claim every at in 0..@list.size {
    identical(
      @list[at].example,
      if at < old @list.size { (old @list)[at].example } else { old run },
    )
  }

  spec path = run.schedule.steps
  if diagnosis is some(trouble) {
    if @oldest_fit(trouble) is some(oldest) {
      @list[oldest].runs += 1
    } else {
      @index.get_or_insert((trouble.symptom, trouble.causes.first()), []).push(@list.size)
      @list.push(Finding {
        symptom: trouble.symptom,
        causes: trouble.causes,
        runs: 1,
        example: run,
      })
    }
  }

  proof keeps_homes(old @list, @list, @troubles, diagnosis)
  @paths = proof_only(@paths + [path])
  @troubles = proof_only(@troubles + [diagnosis])
}

fn Findings.oldest_fit(self, trouble: Trouble) -> Size? {
  claim result == home_of(@list, trouble)

  // A finding that fits begins with one of the run's causes, or has none.
  var first_causes = Set<Text?>.of([none])
  for cause in trouble.causes { first_causes.add(cause) }
  prove first_causes.has(none) and every cause in trouble.causes { first_causes.has(some(cause)) }
  prove every finding in @list {
    if fits(finding, trouble) and finding.causes.size > 0 { trouble.causes.has(finding.causes[0]) }
  }

  var fitting = List<Size>()
  for first_cause in first_causes {
    invariant every at in fitting { at < @list.size and fits(@list[at], trouble) }
    invariant every at, finding in @list {
      if fits(finding, trouble) { fitting.has(at) or _rest.has(finding.causes.first()) }
    }

    positions = @index.get((trouble.symptom, first_cause)) else continue
    fitting.append(positions.filter(at => @list[at].fits(trouble)))
  }

  fitting.min()
}

fn Finding.fits(self, trouble: Trouble) -> Bool {
  claim result == fits(self, trouble)

  if @symptom != trouble.symptom { return false }
  var matched = 0
  for at, cause in trouble.causes {
    invariant 0 <= matched <= @causes.size
    invariant every size in 0..=@causes.size {
      appear_in_order(@causes[..size], trouble.causes[..at]) == (size <= matched)
    }

    if @causes.get(matched) == cause { matched += 1 }
  }

  matched == @causes.size
}
