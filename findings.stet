// Gathers failing runs into findings, and keeps only the first run of each.
import ./faults { Run }
import ./finding_index { FindingIndex }
import ./finding_rules { keeps_homes, trouble_of }
import ./schedule { Step }
import ./trouble { Finding, Trouble }

// The list has the oldest finding first.
pub type Findings<Verdict: Owned> {
  pub readonly list: List<Finding<Verdict>> = [],
  index: FindingIndex = FindingIndex.new(),

  // What each run did, and what went wrong in it.
  pub readonly paths: ProofOnly<List<List<Step>>> = proof_only([]),
  pub readonly troubles: ProofOnly<List<Trouble?>> = proof_only([]),
}
  claim @paths.size == @troubles.size
  claim finding_rules.count_each_failure_once(@list, @troubles)
  claim finding_rules.begin_with_examples(@list, @troubles, @paths)
  claim @index.troubles == @list.map(finding => trouble_of(finding))

pub fn Findings.new() -> Findings<Verdict> { Findings {} }

pub fn Findings.into_list(take self) -> List<Finding<Verdict>> { take @list }

// Counts a failing run in the oldest finding that fits it, or else makes it a new one's example.
pub fn Findings.record(edit self, diagnosis: Trouble?, take run: Run<Verdict>) {
  claim @paths == old @paths + [(old run).schedule.steps]
    and @troubles == old @troubles + [diagnosis]
  claim old @list.size <= @list.size <= old @list.size + 1
  claim every at in 0..@list.size {
    identical(
      @list[at].example,
      if at < old @list.size { (old @list)[at].example } else { old run },
    )
  }

  spec path = run.schedule.steps
  if diagnosis is some(trouble) {
    if @index.oldest_fit(trouble) is some(oldest) {
      @list[oldest].runs += 1
    } else {
      @index.add(trouble)
      @list.push(Finding {
        symptom: trouble.symptom,
        causes: trouble.causes,
        runs: 1,
        example: run,
      })
    }
  }

  proof keeps_homes(old @list, @list, @troubles, diagnosis)
  @paths = proof_only(@paths + [path])
  @troubles = proof_only(@troubles + [diagnosis])
}
