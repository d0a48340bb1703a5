// What gather's summary prints.
import fault_explorer { Faults, Schedule, gather, replay }
import ./helpers { bad_if, retry_until_it_works, visit, visit_abc }
import ./store { put_many, put_twice, store_report, symptom_of }

test "each finding takes two lines, and its second can be pasted into a replay" {
  printed = "{gather(3, put_twice, symptom_of)}"
  expect printed == store_report

  lines = printed.lines()
  expect symptom_of(replay(try Schedule.parse(lines[2]), put_twice)) == "lost_write"
  expect symptom_of(replay(try Schedule.parse(lines[4]), put_twice)) == "phantom"
}

test "large counts have no commas" {
  printed = "{gather(3, (edit faults) => put_many(edit faults, 20), symptom_of, max_findings: 10)}"
  lines = printed.lines()
  expect lines.size == 5 and lines[0] == "11481 runs, 9730 failed, 2 findings, complete"
  expect lines[1] == "  lost_write: 8950 runs, after !sync"
  expect lines[3] == "  phantom: 780 runs, after !append, !truncate"
}

test "the number of faults that were left untried keeps its comma" {
  expect "{gather(2000, retry_until_it_works, _ => none, max_runs: 1000)}"
    == "1000 runs, 0 failed, 0 findings, incomplete: some combinations of 1,000 faults weren't tried"
}

test "an incomplete search says what it left untried" {
  expect "{gather(3, put_twice, symptom_of, max_findings: 2)}".lines()[0]
    == "6 runs, 3 failed, 2 findings, incomplete: some combinations of 2 faults weren't tried"
  expect "{gather(3, put_twice, symptom_of, max_findings: 0)}"
    == "0 runs, 0 failed, 0 findings, incomplete: some combinations of 0 faults weren't tried"
  expect "{gather(3, put_twice, symptom_of, max_runs: 2)}"
    == "2 runs, 0 failed, 0 findings, incomplete: some combinations of 1 fault weren't tried"
}

test "causes are listed in order, with repeats" {
  summary = gather(
    3,
    (edit faults) => visit(edit faults, ["a", "b", "a"]),
    failed => bad_if(failed.count(is_fault => is_fault) >= 2),
  )

  expect "{summary}" == """
    8 runs, 4 failed, 3 findings, complete
      bad: 2 runs, after !a, !b
        !a > !b > a > end
      bad: 1 run, after !a, !a
        !a > b > !a > end
      bad: 1 run, after !b, !a
        a > !b > !a > end
    """
}

test "only one of something is singular" {
  expect "{gather(3, visit_abc, failed => bad_if(failed[0] and failed[2]))}".lines()[0]
    == "8 runs, 2 failed, 1 finding, complete"
  expect "{gather(3, visit_abc, failed => bad_if(not failed.has(false)), max_findings: 1)}".lines()[0]
    == "8 runs, 1 failed, 1 finding, complete"
  expect "{gather(3, visit_abc, _ => none)}" == "8 runs, 0 failed, 0 findings, complete"
  expect "{gather(0, visit_abc, _ => none)}" == "1 run, 0 failed, 0 findings, complete"
}

test "the first line has operations, and the second has whole names" {
  summary = gather(
    2,
    (edit faults) => visit(edit faults, ["write 1", "write 2", "write 3"]),
    failed => if failed.has(true) { "torn" } else { none },
    operation_of: _ => "write",
  )

  expect "{summary}" == """
    7 runs, 6 failed, 1 finding, complete
      torn: 6 runs, after !write
        !write 1 > write 2 > write 3 > end
    """
}

fn visit_a(edit faults: Faults) -> Bool { faults.should_fail("a") }

test "a finding with no causes says so, whatever its symptom" {
  expect "{gather(3, visit_a, _ => "x\ny")}"
    == "2 runs, 2 failed, 1 finding, complete\n  x%0Ay: 2 runs, with no faults\n    a > end"
  expect "{gather(3, visit_a, _ => "")}".lines()[1] == "  : 2 runs, with no faults"
}

test "only characters below the space are escaped in the first line" {
  odd = "\u{0}\t\r\u{1f} %0A!>\"\u{7f}é✓"
  summary =
    gather(1, visit_a, is_fault => if is_fault { odd } else { none }, operation_of: _ => odd)
  written = "%00%09%0D%1F %0A!>\"\u{7f}é✓"
  expect "{summary}".lines()[1] == "  {written}: 1 run, after !{written}"
}

test "any symptom and mark take two lines, and the second replays" (symptom: Text, mark: Text) {
  summary = gather(
    1,
    (edit faults) => faults.should_fail(mark),
    is_fault => if is_fault { symptom } else { none },
  )

  printed = "{summary}"
  expect printed.bytes.count(c => c < ' ') == 2
  expect replay(try Schedule.parse(printed.lines()[2]), (edit faults) => faults.should_fail(mark))
}
