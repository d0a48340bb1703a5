// Looks up the oldest finding that fits a run. It gives the trees a number for each operation,
// which is much quicker to compare than its name.
import ./cause_trees { CauseTrees }
import ./finding_rules { appear_in_order, fits }
import ./names { Names }
import ./trouble { Trouble }

part proofs/numbering

pub type FindingIndex {
  trees: CauseTrees = CauseTrees.new(),
  operations: Names = Names.new(),
  pub readonly troubles: ProofOnly<List<Trouble>> = proof_only([]),  // Those of the findings.
}
  claim @troubles.size == @trees.count()
  claim every at, trouble in @troubles {
    @trees.symptom(at) == trouble.symptom
      and stand_for(@trees.causes(at), trouble.causes, @operations)
  }

pub fn FindingIndex.new() -> FindingIndex { FindingIndex {} }

// Adds the next finding, which has to differ from all the others.
pub fn FindingIndex.add(edit self, trouble: Trouble) {
  claim @troubles == old @troubles + [trouble]

  @trees.add(trouble.symptom, numbers_for(trouble.causes, edit @operations))
  @troubles = proof_only(@troubles + [trouble])
}

fn numbers_for(causes: [Text], edit operations: Names) -> List<Size> {
  claim stand_for(result, causes, operations)
    and (old operations).texts.is_prefix_of(operations.texts)

  var numbers = List<Size>()
  for cause in causes { numbers.push(operations.index_of(cause)) }

  numbers
}

// Returns the position of the finding that a run with this trouble should join, if there is one.
pub fn FindingIndex.oldest_fit(self, trouble: Trouble) -> Size? {
  claim result == @troubles.find_where(older => fits(older, trouble))

  // An operation that no finding has can't be part of a match, so it needs no number.
  numbers = trouble.causes.filter_map(cause => @operations.find(cause))
  prove every at, older in @troubles {
    appear_in_order(@trees.causes(at), numbers) == appear_in_order(older.causes, trouble.causes)
  } by {
    numbers_match_like_names(@trees.causes(at), older.causes, trouble.causes, @operations)
  }

  @trees.look_up(trouble.symptom, numbers)
}
