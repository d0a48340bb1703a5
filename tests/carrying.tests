// The ways in which a test can get its Faults to the code that has the marks.
import fault_explorer { Faults, Schedule, explore, replay }
import sim
import tasks

// Code that's behind a port needs no marks of its own, since its fake can hold them.
port Drive {
  write(block: Int) -> written | failed
}

type FlakyDrive { faults: Faults, blocks: List<Int> = [] }

FlakyDrive is Drive {
  fn write(edit self, block: Int) -> Drive.write {
    if @faults.should_fail("write {block}") { return :failed }
    @blocks.push(block)
    :written
  }
}

fn save_with_one_retry() {
  for block in [1, 2] {
    if Drive.write(block) is :failed { _ = Drive.write(block) }
  }
}

fn saved_blocks(edit faults: Faults) -> List<Int> {
  var drive = FlakyDrive { faults: faults.lend() }
  with Drive = edit drive { save_with_one_retry() }
  faults.take_back(edit drive.faults)
  drive.blocks
}

test "a fake can hold the faults, and give them back" {
  report = explore(2, saved_blocks, blocks => blocks != [1, 2])
  expect report.runs == 6
  expect report.failures.map(run => "{run.schedule}")
    == ["!write 1 > !write 1 > write 2 > end", "write 1 > !write 2 > !write 2 > end"]
}

test "the schedule that a run logs as it starts replays that run" {
  var logged = List<Schedule>()
  report = explore(
    2,
    (edit faults) => {
      logged.push(faults.schedule())
      saved_blocks(edit faults)
    },
    _ => true,
  )

  expect logged.map(schedule => replay(schedule, saved_blocks))
    == report.failures.map(run => run.verdict)
}

fn forget_to_give_back(edit faults: Faults) -> List<Int> {
  var drive = FlakyDrive { faults: replace(edit faults, Faults.disabled()) }
  with Drive = edit drive { save_with_one_retry() }
  drive.blocks
}

test "a test that doesn't give its faults back panics, and can't pass" {
  sim.allow_panics(1)
  expect tasks.isolated(
    () => explore(1, forget_to_give_back, _ => false).passed()
  ) fails tasks.StopReport { .. }
}
