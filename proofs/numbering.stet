// Shows that causes match by their numbers just when they would by their names.
part of finding_index

spec fn stand_for(numbers: [Size], causes: [Text], operations: Names) -> Bool {
  numbers.size == causes.size
    and every at in 0..causes.size { operations.texts.get(numbers[at]) == causes[at] }
}

spec fn known_numbers(causes: [Text], operations: Names) -> [Size] {
  causes.filter_map(cause => operations.find(cause))
}

proof fn numbers_match_like_names(numbers: [Size], few: [Text], many: [Text], operations: Names) {
  require stand_for(numbers, few, operations)
  claim appear_in_order(numbers, known_numbers(many, operations)) == appear_in_order(few, many)
  decreases many.size

  if few.size > 0 and many.size > 0 {
    rest = many[..many.size - 1]
    numbers_match_like_names(numbers, few, rest, operations)
    numbers_match_like_names(numbers[..few.size - 1], few[..few.size - 1], rest, operations)
  }
}
