// Shows that runs stay in their findings as more are added, and what follows from the search's
// order.
part of finding_rules

// A later finding is never the oldest that fits a run which already has one.
pub proof fn keeps_homes<Verdict: Owned>(
  before: [Finding<Verdict>],
  after: [Finding<Verdict>],
  troubles: [Trouble?],
  trouble: Trouble?,
) {
  require count_each_failure_once(before, troubles), before.size <= after.size
  require every at in 0..before.size { trouble_of(after[at]) == trouble_of(before[at]) }
  claim homes_of(after, troubles + [trouble])
    == homes_of(before, troubles) + [home_of(after, trouble)]

  prove every run in 0..troubles.size {
    home_of(after, troubles[run]) == home_of(before, troubles[run])
  }
}

// An older finding would have taken a later one's example. And a later one has at least as many
// causes, so it could only fit an older one that has the very same.
pub proof fn simplest_come_first<Verdict: Owned>(
  findings: [Finding<Verdict>],
  troubles: [Trouble?],
  ran: [List<Step>],
) {
  require begin_with_examples(findings, troubles, ran)
  require have_a_cause_for_each_fault(troubles, ran), rules.has_fewest_faults_first(ran)
  claim tell_nothing_twice(findings)
  claim have_simplest_examples(findings, troubles, ran)
}
