import system { FakeLog, FakeStdout }

test "the demo finds the lost refund, and passes once it's fixed" {
  var stdout = FakeStdout.new()
  code = with Console = edit stdout, Log = FakeLog.new() { main() }
  expect code == 0
  expect stdout.out.utf8_lossy() == """
    First version: 8 runs, 2 failed, complete
      money_lost: hold seat > charge > !issue ticket > !refund > end
      money_lost: hold seat > !charge > charge > !issue ticket > !refund > end
    Replay of the simplest failure: money_lost
    With a budget: 5 runs, 0 failed, incomplete: some combinations of 2 faults weren't tried
    Fixed version: 8 runs, 0 failed, complete

    """
}
