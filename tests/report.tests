// What explore's report prints.
import fault_explorer { Faults, explore }
import ./booking { book }
import ./helpers { retry_until_it_works }
import ./store { put_many }

test "the count of runs has no commas, and only one run is singular" {
  expect "{explore(3, (edit faults) => put_many(edit faults, 20), _ => false)}"
    == "11481 runs, 0 failed, complete"
  expect "{explore(0, book, _ => false)}" == "1 run, 0 failed, complete"
}

test "the number of faults that were left untried keeps its comma" {
  expect "{explore(2000, retry_until_it_works, _ => false, max_runs: 1000)}"
    == "1000 runs, 0 failed, incomplete: some combinations of 1,000 faults weren't tried"
}

test "a verdict that's empty still has its line" {
  report = explore(
    1,
    (edit faults) => if faults.should_fail("a") { "" } else { "fine" },
    verdict => verdict.is_empty(),
  )

  expect "{report}" == "2 runs, 1 failed, complete\n  : !a > end"
}

fn compare_rows(edit faults: Faults, difference: Str) -> Text {
  if not faults.should_fail("open") and faults.should_fail("write") { difference } else { "same" }
}

test "a verdict's line breaks are escaped in the report, and nowhere else" {
  (difference, written) = each(
    ("rows differ\n  want: 1\n  got: 2\n", "rows differ%0A  want: 1%0A  got: 2%0A"),
    ("100% café", "100% café"),
  )

  report =
    explore(1, (edit faults) => compare_rows(edit faults, difference), verdict => verdict != "same")
  expect "{report}" == "3 runs, 1 failed, complete\n  {written}: open > !write > end"
  expect report.failures[0].verdict == difference
}

type Control = u8 where it < 32

test "each failure takes one line, whatever its verdict and marks" (
  parts: List<(Text, Control, Text)>,
) {
  texts = parts.map(((before, control, after)) => "{before}{Char(control)}{after}")
  report = explore(
    1,
    (edit faults) => texts.filter(mark => faults.should_fail(mark)).join(""),
    verdict => not verdict.is_empty(),
  )

  printed = "{report}"
  lines = printed.lines()
  expect lines.size == 1 + texts.size and printed.bytes.count(c => c < ' ') == texts.size
  expect report.failures.map(run => run.verdict) == texts
  for at, text in texts {
    var written = copy text
    for code in 0..32 {
      written = written.replace("{Char(u8(code))}", "%{code.hex(2).upper_ascii()}")
    }

    expect lines[at + 1].starts_with("  {written}: ")
  }
}
