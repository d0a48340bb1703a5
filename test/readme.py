#!/usr/bin/env python3
"""Runs README.md's programs as they're shown, and then with the troubles that a user may meet."""
import pathlib
import re
import subprocess
import tempfile

readme = pathlib.Path("README.md").read_text(encoding="utf-8")

# Each program, and the output that's shown after it.
examples = re.findall(r"```stet\n([^`]*fn main[^`]*)```\n```text\n([^`]*)```", readme)
assert len(examples) == readme.count("fn main"), "a program isn't followed by its output"


def stet(command, source, tests=None):
    """Returns the exit status and the standard output. Any errors go to our own."""
    pathlib.Path("tmp").mkdir(exist_ok=True)
    with tempfile.TemporaryDirectory(dir="tmp", prefix="readme_") as folder:
        path = pathlib.Path(folder, "example.stet")
        path.write_text(source.replace("local/fault_explorer", "fault_explorer"), encoding="utf-8")
        if tests:
            path.with_suffix(".tests").write_text(tests, encoding="utf-8")
        ended = subprocess.run(["stet", command, path], stdout=subprocess.PIPE, text=True)
    return ended.returncode, ended.stdout


def expect(actual, wanted):
    assert actual == wanted, f"wanted {wanted!r}, but got {actual!r}"


# Each of them finds a failure.
for program, output in examples:
    expect(stet("run", program), (1, output))

with_deadline = [example for example in examples if "within(10s" in example[0]]
assert with_deadline, "README.md doesn't show how to set a deadline"
[(timed_program, timed_output)] = with_deadline
expect(timed_output.splitlines()[0], "3 runs, 1 failed, complete")

# The search itself passes under the first, and reports nondeterminism under the second.
for deadline in ["50ms", "300ms"]:
    hurried = timed_program.replace("within(10s", f"within({deadline}")
    expect(stet("run", hurried), (1, "the search was cut short\n"))

# Time is simulated in a test, so this can interrupt the program at every moment of its 400 ms.
interruptions = """
import system { FakeStdout }

test "a search that's interrupted at any moment says so" {
  ms = each(0..=420)
  is_canceled = each(false, true)
  var stdout = FakeStdout.new()
  status = with Console = edit stdout {
    if is_canceled {
      tasks.cancel_when(() => example(), () => { _ = tasks.sleep(Duration.from_ms(ms)) })
    } else {
      tasks.limit_waits(Duration.from_ms(ms), () => example())
    }
  }

  is_cut = stdout.out.utf8_lossy().trim() == "the search was cut short"
  is_whole = stdout.out.starts_with("3 runs, 1 failed, complete")
  expect status == 1
  expect (is_cut and ms <= 400) or (is_whole and ms >= 400)
}
"""
status, output = stet("test", timed_program.replace("fn main", "fn example"), interruptions)
assert status == 0, output

# This test strays after more steps than a log would keep. Its verdict is never a failure.
straying_test = """
fn stray(edit faults: Faults, edit runs: Int) -> VERDICT {
  for block in 0..100 { _ = faults.should_fail("write block {block}") }
  _ = faults.should_fail(if runs == 0 { "commit" } else { "abort" })
  runs += 1
  VERDICT.all[0]
}
"""
whole_message = (
    "nondeterminism at step 101: expected the mark 'commit', but found the mark 'abort', "
    + "while following "
    + "".join(f"write block {block} > " for block in range(100))
    + "!commit > any\n"
)
for program, _ in examples:
    name, verdict = re.search(r"fn (\w+)\(edit faults: Faults\) -> (\w+)", program).groups()
    changed, count = re.subn(
        rf"(\w+ = (?:explore|gather)\(\s*)\d+(,\s+){name},",
        r"var runs = 0\n  \g<1>1\2(edit faults) => stray(edit faults, edit runs),",
        program,
    )
    expect(count, 1)
    expect(stet("run", changed + straying_test.replace("VERDICT", verdict)), (1, whole_message))

# A failure that leaves main is logged, and so cut. This only compiles if none can, from any call.
strict_main = """
fn without_failing(program: fn() -> u8) -> u8 { program() }

fn main() -> u8 { without_failing(() => example()) }
"""
demo = pathlib.Path("demo/main.stet").read_text(encoding="utf-8")
for program in [program for program, _ in examples] + [demo]:
    status, output = stet("check", program.replace("fn main", "fn example") + strict_main)
    assert status == 0, output
