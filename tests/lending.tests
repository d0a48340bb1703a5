// While a fake holds the Faults, no mark on either side may be lost.
import fault_explorer { Faults, Nondeterminism, Schedule, Step, explore, gather, replay }
import runtime
import sim
import tasks
import ./helpers { visit }
import ./store { Damage, put_twice, store_report, symptom_of }

type Drive { faults: Faults }
type Outcome = saved | refused | lost

// Returns the message of the call's panic, or "" if it returned.
fn panic_of(call: concurrent fn() -> Bool fails Nondeterminism) -> Text {
  sim.allow_panics(1)
  _ = tasks.isolated(() => call()) catch tasks.StopReport { .. } {
    return runtime.last_stop()?.message else panic("the call was stopped")
  }

  ""
}

fn commit(edit faults: Faults) -> Outcome {
  if faults.should_fail("commit") { :lost } else { :saved }
}

fn commit_while_lent(edit faults: Faults) -> Outcome {
  var drive = Drive { faults: faults.lend() }
  outcome: Outcome = if drive.faults.should_fail("write") { :refused } else { commit(edit faults) }
  faults.take_back(edit drive.faults)
  outcome
}

test "a mark that the test visits while its faults are lent out panics in the first run" {
  expect panic_of(() => {
    explore(1, commit_while_lent, outcome => outcome == :lost, max_runs: 1).passed()
  }).contains("lent out")
}

test "a mark that the test visits while its faults are lent out panics in a replay" {
  schedule = try Schedule.parse("write > any")
  expect panic_of(() => replay(schedule, commit_while_lent) == :saved).contains("lent out")
}

fn Drive.write(edit self) -> Bool { @faults.should_fail("write") }

fn Drive.write_through_inner(edit self) -> Bool {
  var inner = Drive { faults: @faults.lend() }
  is_refused = inner.write()
  @faults.take_back(edit inner.faults)
  is_refused
}

fn save(edit faults: Faults, is_nested: Bool) -> Outcome {
  var drive = Drive { faults: faults.lend() }
  is_refused = if is_nested { drive.write_through_inner() } else { drive.write() }
  faults.take_back(edit drive.faults)
  if is_refused { :refused } else { commit(edit faults) }
}

test "marks on both sides of a loan share one path, even if the fake lends it on" {
  is_nested = each(false, true)
  report = explore(1, (edit faults) => save(edit faults, is_nested), outcome => outcome == :lost)
  expect "{report}" == "3 runs, 1 failed, complete\n  lost: write > !commit > end"

  schedule = try Schedule.parse("write > !commit > end")
  expect replay(schedule, (edit faults) => save(edit faults, is_nested)) == :lost
}

// Code that's behind a port needs no marks of its own, since its fake can hold them.
port Volume {
  write(block: Int) -> written | failed
}

type FlakyVolume { faults: Faults, blocks: List<Int> = [] }

FlakyVolume is Volume {
  fn write(edit self, block: Int) -> Volume.write {
    if @faults.should_fail("write {block}") { return :failed }
    @blocks.push(block)
    :written
  }
}

fn save_with_one_retry() {
  for block in [1, 2] {
    if Volume.write(block) is :failed { _ = Volume.write(block) }
  }
}

fn saved_blocks(edit faults: Faults) -> List<Int> {
  var volume = FlakyVolume { faults: faults.lend() }
  with Volume = edit volume { save_with_one_retry() }
  faults.take_back(edit volume.faults)
  volume.blocks
}

test "a fake can hold the faults, and give them back" {
  report = explore(2, saved_blocks, blocks => blocks != [1, 2])
  expect report.runs == 6
  expect report.failures.map(run => "{run.schedule}")
    == ["!write 1 > !write 1 > write 2 > end", "write 1 > !write 2 > !write 2 > end"]
}

fn put_through_fake(edit faults: Faults) -> Damage {
  var fake = Drive { faults: faults.lend() }
  damage = put_twice(edit fake.faults)
  faults.take_back(edit fake.faults)
  damage
}

test "gather's summary is the same if a fake holds the faults" {
  expect "{gather(3, put_through_fake, symptom_of)}" == store_report
}

test "the schedule that a run has as it starts replays that run" {
  var at_start = List<Schedule>()
  report = explore(
    2,
    (edit faults) => {
      at_start.push(faults.schedule())
      saved_blocks(edit faults)
    },
    _ => true,
  )

  expect at_start.map(schedule => replay(schedule, saved_blocks))
    == report.failures.map(run => run.verdict)
}

test "a stand-in has the schedule of the run in progress" {
  var in_test = List<Text>(), in_drive = List<Text>()
  _ = explore(
    1,
    (edit faults) => {
      var drive = Drive { faults: faults.lend() }
      in_test.push("{faults.schedule()}")
      is_refused = drive.write()
      faults.take_back(edit drive.faults)
      in_drive.push("{drive.faults.schedule()}")
      is_refused or commit(edit faults) == :lost
    },
    _ => false,
  )

  expect in_test == ["any", "!write > any", "write > !commit > any"] and in_drive == in_test
}

table Misuse      | message: Str {
  never_take_back | "the test ended while its Faults was lent out, and didn't take it back"
  lend_twice      | "a stand-in can't be lent, since its Faults is already lent out"
  mark_late       | "the mark '\{mark}' was visited on a stand-in, whose Faults is lent out"
  take_back_twice | "only a stand-in can take a Faults back, and only from whoever holds it now"
  ask_wrong_fake  | "only a stand-in can take a Faults back, and only from whoever holds it now"
}

fn Misuse.run(self, edit faults: Faults) -> Outcome {
  var drive = Drive { faults: faults.lend() }, other = Drive { faults: Faults.disabled() }
  match self {
    :never_take_back => return :saved
    :lend_twice => other.faults = faults.lend()
    :mark_late => {
      faults.take_back(edit drive.faults)
      return if drive.faults.should_fail("late") { :lost } else { :saved }
    }
    :take_back_twice => faults.take_back(edit drive.faults)
    :ask_wrong_fake => faults.take_back(edit other.faults)
  }

  faults.take_back(edit drive.faults)
  :saved
}

test "each misuse of a loan panics in a search, and says what went wrong" {
  misuse = each(Misuse.all)
  expect panic_of(() => explore(1, (edit faults) => misuse.run(edit faults), _ => false).passed())
    == misuse.message
}

fn forget_to_give_back(edit faults: Faults) -> List<Int> {
  var volume = FlakyVolume { faults: replace(edit faults, Faults.disabled()) }
  with Volume = edit volume { save_with_one_retry() }
  volume.blocks
}

test "a test that doesn't give its faults back panics, and can't pass" {
  sim.allow_panics(1)
  expect tasks.isolated(
    () => explore(1, forget_to_give_back, _ => false).passed()
  ) fails tasks.StopReport { .. }
}

test "with disabled faults, none of that code panics or fails" {
  var faults = Faults.disabled()
  expect commit_while_lent(edit faults) == :saved
  for misuse in Misuse.all { expect misuse.run(edit faults) == :saved }
}

test "the schedule of disabled faults allows any path, and so does that of their loan" {
  var faults = Faults.disabled()
  expect not faults.should_fail("write")
  lent = faults.lend()
  expect "{faults.schedule()}" == "any" and "{lent.schedule()}" == "any"
}

// Whoever holds the Faults makes each move.
type Move = mark | lend_on | give_back_to(u8)
type Moves = List<Move> where it.size <= 12

// The Faults of some fakes that have passed it around, and the answers that their marks got.
type Fakes { sides: List<Faults>, holder: Size = 0, answers: List<Bool> = [] }

fn pass_around(edit faults: Faults, moves: [Move]) -> Fakes {
  var fakes = Fakes { sides: [faults.lend()] }
  for move in moves {
    match move {
      :mark => fakes.answers.push(fakes.sides[fakes.holder].should_fail("write"))
      :lend_on => {
        lent = fakes.sides[fakes.holder].lend()
        fakes.holder = fakes.sides.size
        fakes.sides.push(lent)
      }
      :give_back_to(choice) => {
        side = choice % fakes.sides.size
        if side == fakes.holder { continue }
        fakes.sides.edit_two(side, fakes.holder, (edit own, edit lent) => own.take_back(edit lent))
        fakes.holder = side
      }
    }
  }

  fakes
}

test "however the faults are passed around, the report is the same as with no fake" (moves: Moves) {
  report = explore(
    2,
    (edit faults) => {
      var fakes = pass_around(edit faults, moves)
      faults.take_back(edit fakes.sides[fakes.holder])
      fakes.answers
    },
    _ => true,
  )

  marks = List<Text>.filled(moves.count(move => move is :mark), "write")
  expect report == explore(2, (edit faults) => visit(edit faults, marks), _ => true)
}

fn path_with_stray_mark(moves: [Move], choice: u8) -> List<Step> {
  report = explore(
    0,
    (edit faults) => {
      var fakes = pass_around(edit faults, moves)
      side = choice % fakes.sides.size
      is_fault = fakes.sides[side].should_fail("stray")
      faults.take_back(edit fakes.sides[fakes.holder])
      is_fault
    },
    _ => true,
  )

  report.failures[0].schedule.steps
}

test "however the faults are passed around, a mark on any side is on the path or panics" (
  moves: Moves,
  choice: u8,
) {
  sim.allow_panics(1)
  path = tasks.isolated(() => path_with_stray_mark(moves, choice)) catch tasks.StopReport { .. } {
    expect runtime.last_stop() is some(stop) and stop.message.contains("lent out")
    return
  }

  expect path.last()?.mark == "stray"
}
