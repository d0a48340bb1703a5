// How failing runs are gathered into findings.
import fault_explorer { Faults, Nondeterminism, Summary, gather, replay }
import ./helpers { bad_if, visit, visit_abc }
import ./store { Damage, put_twice, symptom_of }

// Each finding's symptom, causes and count of runs.
fn outline<Verdict: Owned>(summary: Summary<Verdict>) -> List<(Text, List<Text>, Int)> {
  summary.findings.map(finding => (finding.symptom, finding.causes, Int(finding.runs)))
}

fn examples<Verdict: Owned>(summary: Summary<Verdict>) -> List<Text> {
  summary.findings.map(finding => "{finding.example.schedule}")
}

test "each of the store's bugs is one finding, whose example replays" {
  summary = gather(3, put_twice, symptom_of)
  expect summary.runs == 21 and summary.failed_runs() == 13
  expect summary.coverage == :complete and not summary.passed()
  expect outline(summary) == [("lost_write", ["sync"], 7), ("phantom", ["append", "truncate"], 6)]
  expect summary.findings.map(finding => finding.example.verdict)
    == [Damage { lost_writes: 1 }, Damage { phantoms: 1 }]

  for finding in summary.findings {
    expect replay(finding.example.schedule, put_twice) == finding.example.verdict
  }
}

test "a run that fits two findings joins the older" {
  summary = gather(3, put_twice, damage => bad_if(symptom_of(damage) is not none))
  expect outline(summary) == [("bad", ["sync"], 9), ("bad", ["append", "truncate"], 4)]
  expect examples(summary) == examples(gather(3, put_twice, symptom_of))
}

test "the order of causes matters, and so do their repeats" {
  summary = gather(
    3,
    (edit faults) => visit(edit faults, ["a", "b", "a"]),
    failed => bad_if(failed.count(is_fault => is_fault) >= 2),
  )

  expect summary.runs == 8 and summary.coverage == :complete
  expect outline(summary)
    == [("bad", ["a", "b"], 2), ("bad", ["a", "a"], 1), ("bad", ["b", "a"], 1)]
}

test "a finding's causes needn't be side by side in a run" {
  summary = gather(3, visit_abc, failed => bad_if(failed[0] and failed[2]))
  expect summary.runs == 8 and outline(summary) == [("bad", ["a", "c"], 2)]
  expect examples(summary) == ["!a > b > !c > end"]
}

test "a run with another symptom starts its own finding" {
  summary = gather(3, visit_abc, failed => {
    if failed.has(false) { bad_if(failed[0] and failed[2]) } else { "worse" }
  })

  expect outline(summary) == [("bad", ["a", "c"], 1), ("worse", ["a", "b", "c"], 1)]
}

test "a complete search has passed if no run had a symptom, even an empty one" {
  expect gather(3, visit_abc, _ => none).passed()
  expect not gather(3, visit_abc, _ => "").passed()
}

test "the budget of findings stops right after the run that starts the last" {
  summary = gather(3, put_twice, symptom_of, max_findings: 2)
  expect summary.runs == 6 and summary.findings.map(finding => finding.runs) == [2, 1]
  expect summary.coverage == :incomplete(2) and not summary.passed()
}

test "a budget of findings that the last run uses up leaves the search complete" {
  summary = gather(3, visit_abc, failed => bad_if(not failed.has(false)), max_findings: 1)
  expect summary.runs == 8 and summary.failed_runs() == 1 and summary.coverage == :complete
}

test "a search that a budget stops before it finds anything hasn't passed" {
  nothing = Summary<Damage> { runs: 0, findings: [], coverage: :incomplete(0) }
  expect gather(3, put_twice, symptom_of, max_findings: 0) == nothing
  expect gather(3, put_twice, symptom_of, max_runs: 0) == nothing
  expect not nothing.passed()

  summary = gather(3, put_twice, symptom_of, max_runs: 2)
  expect summary == Summary<Damage> { runs: 2, findings: [], coverage: :incomplete(1) }
  expect not summary.passed()
}

fn write_blocks(edit faults: Faults, first: Int = 1) -> Text? {
  if visit(edit faults, ["write {first}", "write 2", "write 3"]).has(true) { "torn" } else { none }
}

test "marks with one operation are one cause, and schedules keep their whole names" {
  expect outline(gather(2, write_blocks, symptom => symptom))
    == [("torn", ["write 1"], 3), ("torn", ["write 2"], 2), ("torn", ["write 3"], 1)]

  summary = gather(2, write_blocks, symptom => symptom, operation_of: mark => mark.cut(' ').0)
  expect summary.runs == 7 and outline(summary) == [("torn", ["write"], 6)]
  expect examples(summary) == ["!write 1 > write 2 > write 3 > end"]
}

test "operation_of is only asked about the faults of failing runs, in order" {
  var asked = List<Text>()
  summary = gather(3, visit_abc, failed => bad_if(failed[0] and failed[2]), operation_of: mark => {
    asked.push(mark)
    mark
  })

  expect summary.runs == 8 and summary.failed_runs() == 2
  expect asked == ["a", "c", "a", "b", "c"]
}

test "a mark that changes is nondeterminism, even if its operation doesn't" {
  var runs = 0
  expect gather(
    2,
    (edit faults) => {
      runs += 1
      write_blocks(edit faults, if runs == 2 { 9 } else { 1 })
    },
    symptom => symptom,
    operation_of: _ => "write",
  ) fails Nondeterminism { position: 0, expected: some("write 1"), found: some("write 9"), .. }

  expect runs == 2
}
