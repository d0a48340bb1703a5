#!/usr/bin/env python3
"""Runs README.md's programs as they're shown, and then with the troubles that a user may meet."""
import pathlib
import re
import subprocess
import tempfile


def main():
    examples = read_examples()
    programs = [program for program, _ in examples]
    demo = pathlib.Path("demo/main.stet").read_text(encoding="utf-8")

    check_output_is_as_shown(examples)
    timed_program = program_with_deadline(examples)
    check_short_deadlines_never_pass(timed_program)
    check_every_interruption_is_told(timed_program)
    check_nondeterminism_is_printed_whole(programs)
    check_no_failure_leaves_main(programs + [demo])


def read_examples():
    """Returns each of README.md's programs, with the output that's shown after it."""
    readme = pathlib.Path("README.md").read_text(encoding="utf-8")
    examples = re.findall(r"```stet\n([^`]*fn main[^`]*)```\n```text\n([^`]*)```", readme)
    assert len(examples) == readme.count("fn main"), "a program isn't followed by its output"
    return examples


def program_with_deadline(examples):
    with_deadline = [example for example in examples if "within(10s" in example[0]]
    assert with_deadline, "README.md doesn't show how to set a deadline"
    [(program, output)] = with_deadline
    expect(output.splitlines()[0], "3 runs, 1 failed, complete")
    return program


def stet(command, source, tests=None):
    """Returns the exit status and the standard output. Any errors go to our own."""
    pathlib.Path("tmp").mkdir(exist_ok=True)
    with tempfile.TemporaryDirectory(dir="tmp", prefix="readme_") as folder:
        path = pathlib.Path(folder, "example.stet")
        path.write_text(source.replace("local/fault_explorer", "fault_explorer"), encoding="utf-8")
        if tests:
            path.with_suffix(".tests").write_text(tests, encoding="utf-8")
        ended = subprocess.run(["stet", command, path], stdout=subprocess.PIPE, text=True)
    return ended.returncode, ended.stdout


def expect(actual, wanted):
    assert actual == wanted, f"wanted {wanted!r}, but got {actual!r}"


def check_output_is_as_shown(examples):
    """Each program finds a failure, so it exits with 1."""
    for program, output in examples:
        expect(stet("run", program), (1, output))


def check_short_deadlines_never_pass(program):
    """The search itself passes under the first, and reports nondeterminism under the second."""
    for deadline in ["50ms", "300ms"]:
        hurried = program.replace("within(10s", f"within({deadline}")
        expect(stet("run", hurried), (1, "the search was cut short\n"))


INTERRUPTING_TEST = """
import system { FakeStdout }

test "a search that's interrupted at any moment says so" {
  ms = each(0..=420)
  is_canceled = each(false, true)
  var stdout = FakeStdout.new()
  status = with Console = edit stdout {
    if is_canceled {
      tasks.cancel_when(() => example(), () => { _ = tasks.sleep(Duration.from_ms(ms)) })
    } else {
      tasks.limit_waits(Duration.from_ms(ms), () => example())
    }
  }

  is_cut = stdout.out.utf8_lossy().trim() == "the search was cut short"
  is_whole = stdout.out.starts_with("3 runs, 1 failed, complete")
  expect status == 1
  expect (is_cut and ms <= 400) or (is_whole and ms >= 400)
}
"""


def check_every_interruption_is_told(program):
    """Time is simulated in a test, so it can interrupt the program at each of its 400 ms."""
    status, output = stet("test", program.replace("fn main", "fn example"), INTERRUPTING_TEST)
    assert status == 0, output


# This test strays after more steps than a log would keep. Its verdict is never a failure.
STRAYING_TEST = """
fn stray(edit faults: Faults, edit runs: Int) -> VERDICT {
  for block in 0..100 { _ = faults.should_fail("write block {block}") }
  _ = faults.should_fail(if runs == 0 { "commit" } else { "abort" })
  runs += 1
  VERDICT.all[0]
}
"""


def check_nondeterminism_is_printed_whole(programs):
    whole_message = (
        "nondeterminism at step 101: expected the mark 'commit', but found the mark 'abort', "
        + "while following "
        + "".join(f"write block {block} > " for block in range(100))
        + "!commit > any\n"
    )
    for program in programs:
        name, verdict = re.search(r"fn (\w+)\(edit faults: Faults\) -> (\w+)", program).groups()
        changed, count = re.subn(
            rf"(\w+ = (?:explore|gather)\(\s*)\d+(,\s+){name},",
            r"var runs = 0\n  \g<1>1\2(edit faults) => stray(edit faults, edit runs),",
            program,
        )
        expect(count, 1)
        expect(stet("run", changed + STRAYING_TEST.replace("VERDICT", verdict)), (1, whole_message))


STRICT_MAIN = """
fn without_failing(program: fn() -> u8) -> u8 { program() }

fn main() -> u8 { without_failing(() => example()) }
"""


def check_no_failure_leaves_main(programs):
    """One that did would be logged, and so cut. STRICT_MAIN only compiles if none can."""
    for program in programs:
        status, output = stet("check", program.replace("fn main", "fn example") + STRICT_MAIN)
        assert status == 0, output


main()
