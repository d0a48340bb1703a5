// What `gather` promises about its findings. These definitions are only for claims, and know
// nothing of how a finding is looked up. A search's troubles have one item for each run, which is
// none if that run was fine.
import ./rules { faults_in }
import ./schedule { Step }
import ./trouble { Finding, Trouble }

part proofs/findings

// Whether leaving out some of the many gives the few.
pub spec fn appear_in_order<Cause: Exact + Equal>(few: [Cause], many: [Cause]) -> Bool {
  claim if result { few.size < many.size or few == many }
  claim if result {
    every cause in few { many.has(cause) }
  }

  claim if few == many { result }

  wanted = few.last() else return true
  last = many.last() else return false
  appear_in_order(few, many[..many.size - 1])
    or (wanted == last and appear_in_order(few[..few.size - 1], many[..many.size - 1]))
}

// Whether a run with this trouble may join a finding that began with the older one.
pub spec fn fits(older: Trouble, trouble: Trouble) -> Bool {
  older.symptom == trouble.symptom and appear_in_order(older.causes, trouble.causes)
}

pub spec fn trouble_of<Verdict: Owned>(finding: Finding<Verdict>) -> Trouble {
  Trouble { symptom: finding.symptom, causes: finding.causes }
}

// The position of the finding that a run belongs in, which is the oldest that fits.
pub spec fn home_of<Verdict: Owned>(findings: [Finding<Verdict>], trouble: Trouble?) -> Int? {
  failure = try trouble
  findings.find_where(finding => fits(trouble_of(finding), failure))
}

pub spec fn homes_of<Verdict: Owned>(findings: [Finding<Verdict>], troubles: [Trouble?]) -> [Int?] {
  troubles.map(trouble => home_of(findings, trouble))
}

// Just the failing runs belong in a finding, and each finding counts just those that belong in it.
pub spec fn count_each_failure_once<Verdict: Owned>(
  findings: [Finding<Verdict>],
  troubles: [Trouble?],
) -> Bool {
  homes = homes_of(findings, troubles)
  (every run in 0..troubles.size { (homes[run] is none) == (troubles[run] is none) })
    and (every at in 0..findings.size { findings[at].runs == homes.count_of(some(at)) })
    and findings.sum(finding => finding.runs) == troubles.count(trouble => trouble is not none)
}

// Each finding has the path, symptom and causes of its first run, and they're in the order of
// those.
pub spec fn begin_with_examples<Verdict: Owned>(
  findings: [Finding<Verdict>],
  troubles: [Trouble?],
  ran: [List<Step>],
) -> Bool {
  homes = homes_of(findings, troubles)
  every at in 0..findings.size {
    homes.find(some(at)) is some(first)
      and first < ran.size
      and ran[first] == findings[at].example.schedule.steps
      and troubles[first] == trouble_of(findings[at])
      and every run in 0..first { (homes[run] else -1) < at }
  }
}

// No finding's causes appear in order among those of another with the same symptom.
pub spec fn tell_nothing_twice<Verdict: Owned>(findings: [Finding<Verdict>]) -> Bool {
  every at in 0..findings.size {
    every other in 0..findings.size {
      other == at or not fits(trouble_of(findings[other]), trouble_of(findings[at]))
    }
  }
}

// No run has fewer faults than the example of the finding that it belongs in.
pub spec fn have_simplest_examples<Verdict: Owned>(
  findings: [Finding<Verdict>],
  troubles: [Trouble?],
  ran: [List<Step>],
) -> Bool {
  every run in 0..min(ran.size, troubles.size) {
    if home_of(findings, troubles[run]) is some(at) {
      faults_in(findings[at].example.schedule.steps) <= faults_in(ran[run])
    }
  }
}

pub spec fn have_a_cause_for_each_fault(troubles: [Trouble?], ran: [List<Step>]) -> Bool {
  troubles.size == ran.size and every run in 0..ran.size {
    if troubles[run] is some(trouble) { trouble.causes.size == faults_in(ran[run]) }
  }
}
