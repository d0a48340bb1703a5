import fault_explorer { Faults, Step }

pub fn pass(mark: Str) -> Step { Step { mark } }
pub fn fault(mark: Str) -> Step { Step { mark, is_fault: true } }

// Visits the marks in order, whatever fails, and returns the answers.
pub fn visit(edit faults: Faults, marks: [Text]) -> List<Bool> {
  marks.map(mark => faults.should_fail(mark))
}

pub fn visit_abc(edit faults: Faults) -> List<Bool> { visit(edit faults, ["a", "b", "c"]) }

pub fn retry_until_it_works(edit faults: Faults) -> List<Bool> {
  var answers = List<Bool>()
  while faults.should_fail("send") { answers.push(true) }
  answers + [false]
}

pub fn bad_if(is_bad: Bool) -> Text? {
  if is_bad { "bad" } else { none }
}
