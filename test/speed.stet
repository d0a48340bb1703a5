// Times `gather` where many findings have one symptom. Each search is held against a quick twin
// with as many runs, so that the machine's speed doesn't matter.
import fault_explorer { Faults, Summary, gather }

data WrongAnswer { search: Text }
data TooSlow { search: Text, took: Duration, twin_took: Duration }

fn time_of<E>(work: fn() fails E) -> Duration fails E {
  start = Clock.monotonic()
  work()
  Clock.monotonic() - start
}

// Other scripts run beside this one and can slow either side, so a search gets three tries.
fn race<E>(name: Str, search: fn() fails E, twin: fn() fails E) fails E | TooSlow {
  for attempt in 1..=3 {
    twin_took = time_of(twin)
    took = time_of(search)
    Console.print("{name}: {took}, and {twin_took} for its twin")
    if took <= twin_took * 5 { return }
    if attempt == 3 { fail TooSlow { search: name, took, twin_took } }
  }
}

fn check(summary: Summary<List<Text>>, beginning: Str) {
  if not "{summary}".starts_with(beginning) { fail WrongAnswer { search: beginning } }
}

fn failed_among(edit faults: Faults, marks: [Text]) -> List<Text> {
  var failed = List<Text>()
  for mark in marks {
    if faults.should_fail(mark) { failed.push(mark) }
  }

  failed
}

// Stops at the first mark that passes.
fn retry(edit faults: Faults, marks: [Text]) -> List<Text> {
  copy marks[..marks.find_where(mark => not faults.should_fail(mark)) else marks.size]
}

fn lost_after(count: Size, failed: [Text]) -> Text? {
  if failed.size >= count { "lost" } else { none }
}

const disks_report = """
  536155 runs, 346104 failed, 16264 findings, complete
    lost: 330 runs, after !north, !south, !east, !west, !north, !south, !east
      !north > !south > !east > !west > !north > !south > !east > west > north > south > east > west > any
  """

fn race_disks() {
  disks: List<Text> = ["north", "south", "east", "west"]
  marks = List.filled_by(24, at => disks[at % 4])
  race(
    "four disks",
    () => check(
      gather(7, (edit faults) => failed_among(edit faults, marks), failed => lost_after(7, failed)),
      disks_report,
    ),
    () => check(
      gather(
        7,
        (edit faults) => failed_among(edit faults, marks),
        failed => "{try lost_after(7, failed)} {failed}",
      ),
      disks_report.lines()[0],
    ),
  )
}

const replica_report = """
  45152 runs, 44850 failed, 44850 findings, complete
    lost: 1 run, after !open primary, !write block 0, !write block 1
  """

fn mirror(edit faults: Faults, marks: [Text]) -> List<Text> {
  if faults.should_fail("open primary") { failed_among(edit faults, marks) } else { [] }
}

fn race_replica() {
  marks = List.filled_by(300, at => "write block {at}")
  race(
    "a replica",
    () => check(
      gather(3, (edit faults) => mirror(edit faults, marks), failed => lost_after(2, failed)),
      replica_report,
    ),
    () => check(
      gather(2, (edit faults) => failed_among(edit faults, marks), failed => lost_after(2, failed)),
      "45151 runs, 44850 failed, 44850 findings, complete",
    ),
  )
}

fn race_retries() {
  marks = List.filled_by(1000, at => "try {at}")
  race(
    "a thousand retries",
    () => check(
      gather(1000, (edit faults) => retry(edit faults, marks), failed => lost_after(500, failed)),
      "1001 runs, 501 failed, 1 finding, complete",
    ),
    () => check(
      gather(
        1000,
        (edit faults) => retry(edit faults, marks),
        failed => "{try lost_after(500, failed)} {failed.size}",
      ),
      "1001 runs, 501 failed, 501 findings, complete",
    ),
  )
}

fn main() {
  race_retries()
  race_replica()
  race_disks()
}
