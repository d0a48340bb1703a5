// Compares gather with a slow model, on generated tests with generated symptoms and operations.
import fault_explorer { Finding, Run, Schedule, Step, Summary, gather, replay }
import random
import ./model { Limit, Program, fault_count }

type Word = red | green
type Budget = Int where 0 <= it <= 40
type Weight = Int where 0 <= it <= 6

// A path's faults add up to one of the symptoms, so more faults can cure a run or make it worse.
data Diagnosis { weights: [Weight; 7], symptoms: [Word?; 7], are_reads_writes: Bool }

fn Diagnosis.symptom(self, path: [Step]) -> Text? {
  var total = 0
  for at, step in path {
    if step.is_fault { total += @weights[at] }
  }

  (try @symptoms[total % 7]).name
}

fn Diagnosis.operation(self, mark: Str) -> Text {
  if @are_reads_writes and mark == "read" { "write" } else { mark }
}

fn Diagnosis.causes(self, path: [Step]) -> List<Text> {
  path.filter(step => step.is_fault).map(step => @operation(step.mark))
}

// Tries every way of leaving causes out.
fn appear_in_order(few: [Text], many: [Text]) -> Bool {
  if few.size >= many.size { return few == many }
  appear_in_order(few, many[1..])
    or (few.first() == many[0] and appear_in_order(few[1..], many[1..]))
}

// The model: go through the paths in order, and stop before one that a budget doesn't allow.
fn Diagnosis.summarize(
  self,
  paths: [List<Step>],
  max_runs: Size?,
  max_findings: Size?,
) -> Summary<List<Step>> {
  var findings = List<Finding<List<Step>>>()
  for runs, path in paths {
    if runs == max_runs or findings.size == max_findings {
      return Summary { runs, findings, coverage: :incomplete(fault_count(path)) }
    }

    symptom = @symptom(path) else continue
    causes = @causes(path)
    oldest = findings.find_where(finding => {
      finding.symptom == symptom and appear_in_order(finding.causes, causes)
    })

    if oldest is some(at) {
      findings[at].runs += 1
    } else {
      example = Run<List<Step>> { verdict: path, schedule: Schedule { steps: path } }
      findings.push(Finding { symptom, causes, runs: 1, example })
    }
  }

  Summary { runs: paths.size, findings, coverage: :complete }
}

test "gather makes the model's runs, and has its findings" (
  program: Program,
  diagnosis: Diagnosis,
  max_faults: Limit,
  run_budget: Budget?,
  finding_budget: Budget?,
) {
  paths = program.in_order(max_faults)
  for (max_runs, max_findings) in [(none, none), (run_budget, finding_budget)] {
    var ran = List<List<Step>>()
    summary = gather(
      max_faults,
      (edit faults) => {
        path = program.run(edit faults)
        ran.push(path)
        path
      },
      path => diagnosis.symptom(path),
      mark => diagnosis.operation(mark),
      max_runs,
      max_findings,
    )

    expect summary == diagnosis.summarize(paths, max_runs, max_findings)
    expect ran == paths[..summary.runs]
  }
}

test "no failing run is left out, no trouble is told twice, and each example replays" (
  program: Program,
  diagnosis: Diagnosis,
  max_faults: Limit,
) {
  summary = gather(
    max_faults,
    (edit faults) => program.run(edit faults),
    path => diagnosis.symptom(path),
    mark => diagnosis.operation(mark),
  )

  failed = program.in_order(max_faults).filter(path => diagnosis.symptom(path) is not none)
  expect summary.failed_runs() == failed.size and summary.passed() == failed.is_empty()
  for path in failed {
    expect summary.findings.any(finding => {
      finding.symptom == diagnosis.symptom(path)
        and appear_in_order(finding.causes, diagnosis.causes(path))
        and finding.example.schedule.fault_count() <= fault_count(path)
    })
  }

  for finding in summary.findings {
    path = replay(finding.example.schedule, (edit faults) => program.run(edit faults))
    expect diagnosis.symptom(path) == finding.symptom
    expect summary.findings.count(other => {
      other.symptom == finding.symptom and appear_in_order(other.causes, finding.causes)
    }) == 1
  }
}

// The programs above make only a few findings. Here the runs fail at random, so dozens of findings
// of several sizes have one symptom, and many runs fit more than one.
test "each run joins the oldest of many findings that fit it" (seed: u32) {
  var rng = random.new(seed)
  names = [2, 4, 1000][rng.below(3)]
  marks = List.filled_by(11, _ => "write {rng.below(names)}")
  fewest = 1 + rng.below(3)
  rarity = 1 + rng.below(8)

  var model = List<(List<Text>, Int)>()
  summary = gather(
    4,
    (edit faults) => marks.filter(mark => faults.should_fail(mark)),
    causes => {
      if causes.size < fewest or rng.below(rarity) > 0 { return none }
      if model.find_where(finding => appear_in_order(finding.0, causes)) is some(oldest) {
        model[oldest].1 += 1
      } else {
        model.push((causes, 1))
      }

      "lost"
    },
  )

  expect summary.findings.map(finding => (finding.causes, Int(finding.runs))) == model
}
