// Looks up the oldest finding that fits a run. It gives the trees a number for each operation,
// which is much quicker to compare than its name.
import ./cause_trees { CauseTrees }
import ./findings { Trouble }
import ./names { Names }

pub type FindingIndex { trees: CauseTrees = CauseTrees.new(), operations: Names = Names.new() }

pub fn FindingIndex.new() -> FindingIndex { FindingIndex {} }

// Adds the next finding, which has to differ from all the others.
pub fn FindingIndex.add(edit self, trouble: Trouble) {
  causes = trouble.causes.map(cause => @operations.index_of(cause))
  @trees.add(trouble.symptom, causes)
}

pub fn FindingIndex.oldest_fit(self, trouble: Trouble) -> Size? {
  // An operation that no finding has can't be part of a match, so it needs no number.
  @trees.oldest_fit(trouble.symptom, trouble.causes.filter_map(cause => @operations.find(cause)))
}
