// Times `gather` where many findings have one symptom. Each search is held against a quick twin
// with as many runs, so that the machine's speed doesn't matter.
import fault_explorer { Faults, Summary, gather }
import random

data WrongAnswer { search: Text }
data TooSlow { search: Text, took: Duration, twin_took: Duration }

fn time_of<E>(work: fn() fails E) -> Duration fails E {
  start = Clock.monotonic()
  work()
  Clock.monotonic() - start
}

// Other scripts run beside this one and can slow either side, so a search gets three tries.
fn race<E>(name: Str, search: fn() fails E, twin: fn() fails E) fails E | TooSlow {
  for attempt in 1..=3 {
    twin_took = time_of(twin)
    took = time_of(search)
    Console.print("{name}: {took}, and {twin_took} for its twin")
    if took <= twin_took * 5 { return }
    if attempt == 3 { fail TooSlow { search: name, took, twin_took } }
  }
}

fn check(summary: Summary<List<Text>>, beginning: Str) {
  if not "{summary}".starts_with(beginning) { fail WrongAnswer { search: beginning } }
}

fn failed_among(edit faults: Faults, marks: [Text]) -> List<Text> {
  var failed = List<Text>()
  for mark in marks {
    if faults.should_fail(mark) { failed.push(mark) }
  }

  failed
}

// Stops at the first mark that passes.
fn retry(edit faults: Faults, marks: [Text]) -> List<Text> {
  copy marks[..marks.find_where(mark => not faults.should_fail(mark)) else marks.size]
}

fn lost_after(count: Size, failed: [Text]) -> Text? {
  if failed.size >= count { "lost" } else { none }
}

const disks_report = """
  536155 runs, 346104 failed, 16264 findings, complete
    lost: 330 runs, after !north, !south, !east, !west, !north, !south, !east
      !north > !south > !east > !west > !north > !south > !east > west > north > south > east > west > any
  """

fn race_disks() {
  disks: List<Text> = ["north", "south", "east", "west"]
  marks = List.filled_by(24, at => disks[at % 4])
  race(
    "four disks",
    () => check(
      gather(7, (edit faults) => failed_among(edit faults, marks), failed => lost_after(7, failed)),
      disks_report,
    ),
    () => check(
      gather(
        7,
        (edit faults) => failed_among(edit faults, marks),
        failed => "{try lost_after(7, failed)} {failed}",
      ),
      disks_report.lines()[0],
    ),
  )
}

const replica_report = """
  45152 runs, 44850 failed, 44850 findings, complete
    lost: 1 run, after !open primary, !write block 0, !write block 1
  """

fn mirror(edit faults: Faults, marks: [Text]) -> List<Text> {
  if faults.should_fail("open primary") { failed_among(edit faults, marks) } else { [] }
}

fn race_replica() {
  marks = numbered("write block", 300)
  race(
    "a replica",
    () => check(
      gather(3, (edit faults) => mirror(edit faults, marks), failed => lost_after(2, failed)),
      replica_report,
    ),
    () => check(
      gather(2, (edit faults) => failed_among(edit faults, marks), failed => lost_after(2, failed)),
      "45151 runs, 44850 failed, 44850 findings, complete",
    ),
  )
}

fn race_retries() {
  marks = numbered("try", 1000)
  race(
    "a thousand retries",
    () => check(
      gather(1000, (edit faults) => retry(edit faults, marks), failed => lost_after(500, failed)),
      "1001 runs, 501 failed, 1 finding, complete",
    ),
    () => check(
      gather(
        1000,
        (edit faults) => retry(edit faults, marks),
        failed => "{try lost_after(500, failed)} {failed.size}",
      ),
      "1001 runs, 501 failed, 501 findings, complete",
    ),
  )
}

// The test returns what it lost, if anything. The search calls every loss "lost", and its twin
// tells them apart.
fn race_losses(name: Str, max_faults: Size, test: readonly fn(edit Faults) -> Text?) {
  race(
    name,
    () => { _ = gather(max_faults, test, loss => loss.map(_ => "lost")) },
    () => { _ = gather(max_faults, test, loss => loss) },
  )
}

fn numbered(name: Str, count: Size) -> List<Text> { List.filled_by(count, at => "{name} {at}") }

// A test that loses data if all of its opens fail, then enough of its writes, and then all of its
// commits. So its findings can have their first causes in common, or their last, or a few names
// throughout. The spare faults make runs that join a finding with fewer causes than they have.
data Shape { opens: Size, writes: Size, names: Size, enough: Size, spare: Size, commits: Size }

// Takes enough writes for a search of a few million steps.
fn Shape.draw(edit rng: random.Rng) -> Shape {
  var shape = Shape {
    opens: [0, 1, 10, 200][rng.below(4)],
    writes: 10,
    names: [4, 8, 10_000][rng.below(3)],
    enough: 2 + rng.below(6),
    spare: rng.below(3),
    commits: [0, 1, 10][rng.below(3)],
  }

  while shape.rough_steps() < 2_000_000 { shape.writes += 1 }
  shape
}

fn Shape.rough_steps(self) -> Int {
  var combinations = 1
  for chosen in 0..@enough + @spare {
    combinations = combinations * (@writes - chosen) / (chosen + 1)
  }

  combinations * (@commits + 1) * (@opens + @writes + @commits)
}

fn race_shape(shape: Shape) {
  opens = numbered("open", shape.opens)
  writes = List.filled_by(shape.writes, at => "write {at % shape.names}")
  commits = numbered("commit", shape.commits)
  most = shape.enough + shape.spare
  race_losses("{shape}", opens.size + most + commits.size, (edit faults) => {
    if not opens.all(mark => faults.should_fail(mark)) { return none }
    var failed = List<Text>()
    for mark in writes {
      if failed.size < most and faults.should_fail(mark) { failed.push(mark) }
    }

    if failed.size < shape.enough { return none }
    if commits.all(mark => faults.should_fail(mark)) { "{failed[..shape.enough]}" } else { none }
  })
}

// These are too lopsided to be drawn.
fn race_extremes() {
  tries = numbered("try", 1000)
  race_losses("a finding after each of many retries", 1001, (edit faults) => {
    passed = try tries.find_where(mark => not faults.should_fail(mark))
    if faults.should_fail("confirm {passed}") { "{passed}" } else { none }
  })

  race_losses("nearly every mark fails", 150, (edit faults) => {
    var passed = List<Int>()
    for at, mark in tries[..150] {
      if not faults.should_fail(mark) { passed.push(at) }
      if passed.size > 2 { return none }
    }

    "{passed}"
  })

  race_losses("a run fits thousands of findings", 16, (edit faults) => {
    failed = failed_among(edit faults, tries[..16])
    if failed.size >= 8 { "{failed[..8]}" } else { none }
  })

  race_losses("a run has all but the last cause of thousands", 17, (edit faults) => {
    failed = failed_among(edit faults, tries[..16])
    if failed.size == 8 and faults.should_fail("commit") { return "{failed}" }
    if failed.size >= 11 { "{failed[..11]}" } else { none }
  })

  race_losses("a run lacks the cause in the middle of thousands", 18, (edit faults) => {
    failed = failed_among(edit faults, tries[..18])
    if failed.size == 5 and faults.should_fail("commit") and faults.should_fail(failed[0]) {
      return "{failed}"
    }

    if failed.size >= 9 { "{failed[..9]}" } else { none }
  })
}

fn main() {
  var rng = random.new(1)
  for _ in 0..24 { race_shape(Shape.draw(edit rng)) }
  race_extremes()
  race_retries()
  race_replica()
  race_disks()
}
