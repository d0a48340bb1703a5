// Builds the path that a search left untried.
part of rules

proof fn is_untried_path(test: Behavior, ran: [List<Step>], path: AnyPath) {
  require can_take(test, path.steps), not ran.has(path.steps)
  claim has_untried_path(test, ran, faults_in(path.steps))
}

spec fn without_faults(test: Behavior) -> [Step] {
  claim can_take(test, result) and faults_in(result) == 0

  :visit(mark, on_pass, _) = test else return []
  [Step { mark }] + without_faults(on_pass)
}

// The path that follows this one up to the position, and has its last fault there.
spec fn with_last_fault(test: Behavior, path: [Step], at: Int) -> [Step] {
  require can_take(test, path), 0 <= at < path.size
  claim can_take(test, result) and fails_at(result, at) and result[..at] == path[..at]
  claim faults_in(result) == faults_in(path[..at]) + 1

  :visit(mark, on_pass, on_fault) = test else return []
  if at == 0 {
    return [Step { mark, is_fault: true }] + without_faults(on_fault)
  }

  [path[0]] + with_last_fault(if path[0].is_fault { on_fault } else { on_pass }, path[1..], at - 1)
}
