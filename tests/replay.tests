import fault_explorer { Nondeterminism, Schedule, replay }
import ./helpers { fault, pass, visit }

fn second_write_fails() -> Schedule {
  Schedule { steps: [pass("write"), fault("write"), pass("undo")] }
}

test "a replay fails just the visit that its schedule names" {
  answers = replay(second_write_fails(), (edit faults) => {
    visit(edit faults, ["write", "write", "undo"])
  })

  expect answers == [false, true, false]
}

test "a replay that meets another mark has strayed, and that mark doesn't fail" {
  var answers = List<Bool>()
  expect replay(second_write_fails(), (edit faults) => {
    answers = visit(edit faults, ["write", "sync", "undo"])
    0
  }) fails Nondeterminism { position: 1, expected: some("write"), found: some("sync"), .. }

  expect answers == [false, false, false]
}

test "a replay that ends early has strayed, even after its last fault" {
  expect replay(second_write_fails(), (edit faults) => visit(edit faults, [
    "write", "write",
  ])) fails Nondeterminism { position: 2, expected: some("undo"), found: none, .. }
}

test "only an open schedule lets a replay go on past its end" {
  marks: List<Text> = ["write", "write", "undo", "sync"]
  expect replay(
    second_write_fails(),
    (edit faults) => visit(edit faults, marks),
  ) fails Nondeterminism { position: 3, expected: none, found: some("sync"), .. }

  open = Schedule { ..second_write_fails(), is_open: true }
  expect replay(open, (edit faults) => visit(edit faults, marks)) == [false, true, false, false]
}

test "a fix can be tried on a failure's faults, though it recovers differently" {
  schedule = second_write_fails().through_last_fault()
  expect schedule == Schedule { steps: [pass("write"), fault("write")], is_open: true }
  expect replay(schedule, (edit faults) => visit(edit faults, ["write", "write", "write"]))
    == [false, true, false]

  faultless = Schedule { steps: [pass("write")] }
  expect faultless.through_last_fault() == Schedule { steps: [], is_open: true }
}
