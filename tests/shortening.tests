// How much of a schedule the printed reports show. test/large.stet has the store with 50 puts.
import fault_explorer { Faults, Nondeterminism, Schedule, explore, gather, replay }
import ./helpers { bad_if, visit }
import ./store { put_many, symptom_of }

test "a schedule of 13 steps is cut, and one of 12 is whole" {
  summary = gather(3, (edit faults) => put_many(edit faults, 6), symptom_of)
  expect "{summary}" == """
    365 runs, 287 failed, 2 findings, complete
      lost_write: 221 runs, after !sync
        append > !sync > sync > append > sync > append > sync > append > sync > append > sync > append > any
      phantom: 66 runs, after !append, !truncate
        !append > !truncate > append > sync > append > sync > append > sync > append > sync > append > sync > end
    """

  expect "{summary.findings[0].example.schedule}"
    == "append > !sync > sync > {"append > sync > ".repeat(5)}end"
}

type Page = intact | torn

fn write_page(edit faults: Faults, last_mark: Text) -> Page {
  marks = List.filled_by(12, at => "w{at + 1}") + [last_mark]
  if visit(edit faults, marks)[1] { :torn } else { :intact }
}

test "explore's report is cut too, but not a failure's own schedule, or nondeterminism's" {
  report = explore(1, (edit faults) => write_page(edit faults, "w13"), page => page == :torn)
  first_steps = "w1 > !w2 > w3 > w4 > w5 > w6 > w7 > w8 > w9 > w10 > w11 > w12"
  expect "{report}" == "14 runs, 1 failed, complete\n  torn: {first_steps} > any"

  schedule = report.failures[0].schedule
  expect "{schedule}" == "{first_steps} > w13 > end"

  problem = Nondeterminism { schedule, position: 12, expected: "w13", found: "x" }
  expect replay(schedule, (edit faults) => write_page(edit faults, "x")) fails problem
  expect "{problem}"
    == "nondeterminism at step 13: expected the mark 'w13', but found the mark 'x', "
      + "while following {first_steps} > w13 > end"
}

test "a line that's cut is escaped like a whole one" {
  marks: List<Text> = ["", "end"] + List.filled(28, "poll")
  summary = gather(0, (edit faults) => visit(edit faults, marks), _ => "stuck")
  expect "{summary}".lines()[2] == "    %empty > %65nd > {"poll > ".repeat(10)}any"
}

test "a long name is never cut" {
  name = "n".repeat(2000)
  report = explore(1, (edit faults) => faults.should_fail(name), is_fault => is_fault)
  expect "{report}".lines()[1] == "  true: !{name} > end"

  summary = gather(1, (edit faults) => faults.should_fail(name), bad_if)
  expect "{summary}".lines()[2] == "    !{name} > end"
}

fn write_15_times(edit faults: Faults) -> List<Bool> { visit(edit faults, List.filled(15, "w")) }

test "a line goes on through a fault that comes after step 12, so that it still replays" {
  (step, ending) = each((12, "any"), (13, "any"), (14, "any"), (15, "end"))
  line = "!w > {"w > ".repeat(step - 2)}!w > {ending}"

  report = explore(2, write_15_times, failed => failed[0] and failed[step - 1])
  verdict = report.failures[0].verdict
  expect "{report}".lines()[1] == "  {verdict}: {line}"

  summary = gather(2, write_15_times, failed => bad_if(failed[0] and failed[step - 1]))
  expect "{summary}".lines()[2] == "    {line}"
  expect replay(try Schedule.parse(line), write_15_times) == verdict
}

test "each line has its run's first steps, only ends if it has them all, and replays the run" {
  puts = each(0..=9)
  report = explore(3, (edit faults) => put_many(edit faults, puts), _ => true)
  lines = "{report}".lines()
  expect lines.size == report.runs + 1
  for at, run in report.failures {
    shown = try Schedule.parse(try lines[at + 1].strip_prefix("  {run.verdict}: "))
    size = shown.steps.size
    expect shown.steps == run.schedule.steps[..size]
    expect shown.is_open == (size < run.schedule.steps.size)
    if size < 12 { expect not shown.is_open }
    if size > 12 { expect shown.steps[size - 1].is_fault }
    expect replay(shown, (edit faults) => put_many(edit faults, puts)) == run.verdict
  }
}
