// What each search returns, and how that's printed.
import ./faults { Run }
import ./search { Coverage }
import ./shortening { shortened }
import ./trouble { Finding }

// What `explore` found. The failures are in the order that they ran, so the first has the fewest
// faults.
pub data Report<Verdict: Owned> { runs: Size, failures: List<Run<Verdict>>, coverage: Coverage }

// A search that a budget cut short hasn't passed, even if it found nothing.
pub fn Report.passed(self) -> Bool {
  claim result == (@coverage == :complete and @failures.size == 0)

  @coverage is :complete and @failures.is_empty()
}

pub Report<Verdict: Owned + Shown> is Shown {
  fn text(self) -> Text {
    var text = line_of_counts(@runs, @failures.size, none, @coverage)
    for run in @failures {
      verdict = on_one_line("{run.verdict}")
      text.add("\n  {verdict}: {shortened(run.schedule)}")
    }

    text
  }
}

// What `gather` found. The findings are listed oldest first.
pub data Summary<Verdict: Owned> {
  runs: Size,
  findings: List<Finding<Verdict>>,
  coverage: Coverage,
}

pub fn Summary.failed_runs(self) -> Int { @findings.sum(finding => finding.runs) }

// A search that a budget cut short hasn't passed, even if it found nothing.
pub fn Summary.passed(self) -> Bool {
  claim result == (@coverage == :complete and @findings.size == 0)

  @coverage is :complete and @findings.is_empty()
}

pub Summary<Verdict: Owned> is Shown {
  fn text(self) -> Text {
    var text = line_of_counts(@runs, @failed_runs(), @findings.size, @coverage)
    for finding in @findings {
      causes = if finding.causes.is_empty() {
        "with no faults"
      } else {
        "after !" + finding.causes.join(", !")
      }

      heading = "{finding.symptom}: {without_commas(finding.runs, "run")}, {causes}"
      text.add("\n  {on_one_line(heading)}\n    {shortened(finding.example.schedule)}")
    }

    text
  }
}

// The first line of either report. Its counts have no commas, as in "11481 runs", but the number of
// faults that were left untried keeps them, as in "1,000 faults".
fn line_of_counts(runs: Size, failed: Int, findings: Size?, coverage: Coverage) -> Text {
  var line = "{without_commas(runs, "run")}, {failed} failed, "
  if findings is some(count) { line.add("{without_commas(count, "finding")}, ") }
  line + match coverage {
    :complete => "complete"
    :incomplete(faults) =>
      "incomplete: some combinations of {faults.with_noun("fault", "faults")} weren't tried"
  }
}

// A count and its noun. std's with_noun would put commas in the number.
fn without_commas(count: Size, noun: Str) -> Text {
  if count == 1 { "1 {noun}" } else { "{count} {noun}s" }
}

// percent_encode alone would also escape every character outside ASCII.
fn on_one_line(text: Str) -> Text {
  var line = ""
  for c in text.chars {
    if c < ' ' { line.add("{c}".percent_encode()) } else { line.push_char(c) }
  }

  line
}
