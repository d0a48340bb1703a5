// Replaying one schedule, and what a run that strays from it is told.
import fault_explorer { Nondeterminism, Schedule, replay }
import ./booking { book }
import ./helpers { fault, pass, visit }

fn second_write_fails() -> Schedule {
  Schedule { steps: [pass("write"), fault("write"), pass("undo")] }
}

test "a replay fails just the visit that its schedule names" {
  answers = replay(second_write_fails(), (edit faults) => {
    visit(edit faults, ["write", "write", "undo"])
  })

  expect answers == [false, true, false]
}

test "a replay that meets another mark has strayed, and that mark doesn't fail" {
  var answers = List<Bool>()
  expect replay(second_write_fails(), (edit faults) => {
    answers = visit(edit faults, ["write", "sync", "undo"])
    0
  }) fails Nondeterminism { position: 1, expected: some("write"), found: some("sync"), .. }

  expect answers == [false, false, false]
}

test "a replay that ends early has strayed, even after its last fault" {
  expect replay(second_write_fails(), (edit faults) => visit(edit faults, [
    "write", "write",
  ])) fails Nondeterminism { position: 2, expected: some("undo"), found: none, .. }
}

test "only an open schedule lets a replay go on past its end" {
  marks: List<Text> = ["write", "write", "undo", "sync"]
  expect replay(
    second_write_fails(),
    (edit faults) => visit(edit faults, marks),
  ) fails Nondeterminism { position: 3, expected: none, found: some("sync"), .. }

  open = Schedule { ..second_write_fails(), is_open: true }
  expect replay(open, (edit faults) => visit(edit faults, marks)) == [false, true, false, false]
}

test "a line that finishes with end is a whole run, and one with any lets the run go on" {
  expect replay(try Schedule.parse("any"), book) == :booked

  var message = ""
  _ = replay(try Schedule.parse("charge > end"), book) catch problem { message = "{problem}" }
  expect message
    == "nondeterminism at step 2: expected the end of the run, "
      + "but found the mark 'ticket', while following charge > end"
}

test "a fix can be tried on a failure's faults, though it recovers differently" {
  schedule = second_write_fails().through_last_fault()
  expect schedule == Schedule { steps: [pass("write"), fault("write")], is_open: true }
  expect replay(schedule, (edit faults) => visit(edit faults, ["write", "write", "write"]))
    == [false, true, false]

  faultless = Schedule { steps: [pass("write")] }
  expect faultless.through_last_fault() == Schedule { steps: [], is_open: true }
}

test "nondeterminism says where the run strayed" {
  schedule = Schedule { steps: [pass("open"), fault("read")], is_open: true }
  problem = Nondeterminism { schedule, position: 1, expected: "read", found: none }
  expect "{problem}"
    == "nondeterminism at step 2: expected the mark 'read', "
      + "but found the end of the run, while following open > !read > any"
}
