// Times `gather` where many findings have one symptom. Each search is held against a quick twin
// with as many runs, so that the machine's speed doesn't matter.
import fault_explorer { Faults, gather }
import random

fn numbered(name: Str, count: Size) -> List<Text> { List.filled_by(count, at => "{name} {at}") }

const disks: List<Text> = ["north", "south", "east", "west"]
const stripes = List.filled_by(24, at => disks[at % 4])
const blocks = numbered("write block", 300)
const tries = numbered("try", 1000)
const commits = numbered("commit", 10)

fn failed_among(edit faults: Faults, marks: [Text]) -> List<Text> {
  marks.filter(mark => faults.should_fail(mark))
}

fn first_to_pass(edit faults: Faults, marks: [Text]) -> Int? {
  marks.find_where(mark => not faults.should_fail(mark))
}

// A verdict has what tells the run's loss from others, or none if nothing was lost.
type Loss = List<Text>

fn lost_after(count: Size, failed: [Text]) -> Loss? {
  if failed.size >= count { copy failed[..count] } else { none }
}

// A test that loses data if all of its opens fail, then enough of its writes, and then all of its
// commits. So its findings can have their first causes in common, or their last, or a few names
// throughout. The spare faults make runs that join a finding with fewer causes than they have.
data Shape { opens: Size, writes: Size, names: Size, enough: Size, spare: Size, commits: Size }

// Takes enough writes for a search of a few million steps.
fn Shape.draw(edit rng: random.Rng) -> Shape {
  var shape = Shape {
    opens: [0, 1, 10, 200][rng.below(4)],
    writes: 10,
    names: [4, 8, 10_000][rng.below(3)],
    enough: 2 + rng.below(6),
    spare: rng.below(3),
    commits: [0, 1, 10][rng.below(3)],
  }

  while shape.rough_steps() < 2_000_000 { shape.writes += 1 }
  shape
}

fn Shape.rough_steps(self) -> Int {
  var combinations = 1
  for chosen in 0..@enough + @spare {
    combinations = combinations * (@writes - chosen) / (chosen + 1)
  }

  combinations * (@commits + 1) * (@opens + @writes + @commits)
}

fn Shape.run(self, edit faults: Faults) -> Loss? {
  if first_to_pass(edit faults, tries[..@opens]) is not none { return none }
  var failed = List<Text>()
  for at in 0..@writes {
    mark = blocks[at % @names]
    if failed.size < @enough + @spare and faults.should_fail(mark) { failed.push(mark) }
  }

  loss = try lost_after(@enough, failed)
  if first_to_pass(edit faults, commits[..@commits]) is none { loss } else { none }
}

// The tests are cases and not closures, since gather is proved anew for each closure that it's
// given.
type Test =
  | drawn(Shape)
  | four_disks
  | replica
  | replica_without_primary
  | retries
  | finding_after_each_retry
  | nearly_all_fail
  | fits_thousands
  | lacks_last_cause
  | lacks_middle_cause

fn Test.run(self, edit faults: Faults) -> Loss? {
  match self {
    :drawn(shape) => shape.run(edit faults)
    :four_disks => lost_after(7, failed_among(edit faults, stripes))
    :replica => {
      if not faults.should_fail("open primary") { return none }
      lost_after(2, failed_among(edit faults, blocks))
    }
    :replica_without_primary => lost_after(2, failed_among(edit faults, blocks))
    :retries => {
      failed = first_to_pass(edit faults, tries) else tries.size
      if failed >= 500 { ["{failed}"] } else { none }
    }
    :finding_after_each_retry => {
      passed = try first_to_pass(edit faults, tries)
      lost_after(1, failed_among(edit faults, ["confirm {passed}"]))
    }
    :nearly_all_fail => {
      var passed = List<Text>()
      for mark in blocks[..150] {
        if not faults.should_fail(mark) { passed.push(mark) }
        if passed.size > 2 { return none }
      }

      passed
    }
    :fits_thousands => lost_after(8, failed_among(edit faults, blocks[..16]))
    :lacks_last_cause => {
      failed = failed_among(edit faults, blocks[..16])
      if failed.size == 8 and faults.should_fail("commit") {
        failed
      } else {
        lost_after(11, failed)
      }
    }
    :lacks_middle_cause => {
      failed = failed_among(edit faults, blocks[..18])
      is_torn = failed.size == 5 and faults.should_fail("commit") and faults.should_fail(failed[0])
      if is_torn { failed } else { lost_after(9, failed) }
    }
  }
}

data WrongAnswer { test: Test }
data TooSlow { test: Test, took: Duration, twin_took: Duration }

// One search to time. Every loss has the symptom "lost", unless the trial tells them apart.
data Trial { test: Test, max_faults: Size, report_begins: Text = "", tells_apart: Bool = false }

fn Trial.time(self) -> Duration {
  start = Clock.monotonic()
  summary = gather(
    @max_faults,
    (edit faults) => @test.run(edit faults),
    verdict => verdict.map(loss => if @tells_apart { "lost {loss}" } else { "lost" }),
  )

  took = Clock.monotonic() - start
  if summary.passed() or not "{summary}".starts_with(@report_begins) {
    fail WrongAnswer { test: @test }
  }

  took
}

fn Trial.twin(self, report_begins: Str = "") -> Trial {
  Trial { ..self, report_begins, tells_apart: true }
}

// Other scripts run beside this one and can slow either side, so a trial gets three tries.
fn race(trial: Trial, twin: Trial) {
  for attempt in 1..=3 {
    twin_took = twin.time()
    took = trial.time()
    Console.print("{trial.test}: {took}, and {twin_took} for its twin")
    if took <= twin_took * 5 { return }
    if attempt == 3 { fail TooSlow { test: trial.test, took, twin_took } }
  }
}

fn race_own_twin(test: Test, max_faults: Size) {
  trial = Trial { test, max_faults }
  race(trial, trial.twin())
}

const disks_report = """
  536155 runs, 346104 failed, 16264 findings, complete
    lost: 330 runs, after !north, !south, !east, !west, !north, !south, !east
      !north > !south > !east > !west > !north > !south > !east > west > north > south > east > west > any
  """

const replica_report = """
  45152 runs, 44850 failed, 44850 findings, complete
    lost: 1 run, after !open primary, !write block 0, !write block 1
  """

fn main() {
  striped = Trial { test: :four_disks, max_faults: 7, report_begins: disks_report }
  race(striped, striped.twin(disks_report.lines()[0]))

  race(
    Trial { test: :replica, max_faults: 3, report_begins: replica_report },
    Trial {
      test: :replica_without_primary,
      max_faults: 2,
      report_begins: "45151 runs, 44850 failed, 44850 findings, complete",
    },
  )

  retried = Trial {
    test: :retries,
    max_faults: 1000,
    report_begins: "1001 runs, 501 failed, 1 finding, complete",
  }

  race(retried, retried.twin("1001 runs, 501 failed, 501 findings, complete"))

  var rng = random.new(1)
  for _ in 0..24 {
    shape = Shape.draw(edit rng)
    race_own_twin(:drawn(shape), shape.opens + shape.enough + shape.spare + shape.commits)
  }

  // These are too lopsided to be drawn.
  race_own_twin(:finding_after_each_retry, 1001)
  race_own_twin(:nearly_all_fail, 150)
  race_own_twin(:fits_thousands, 16)
  race_own_twin(:lacks_last_cause, 17)
  race_own_twin(:lacks_middle_cause, 18)
}
