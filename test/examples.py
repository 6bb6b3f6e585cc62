#!/usr/bin/env python3
# People copy README.md's first program and the demo. This gives a copy of each a slow save in place
# of its print, cancels it during the take, and checks that nothing is lost.

import os
import re
import subprocess
import sys
import tempfile

PRINT = re.compile(r'Console\.print\("[^"]*retired \{gone\.node\}"\)')

TESTS = """
import system { FakeLog, FakeStdout }

test "every take is saved after a cancel" {
  var stdout = FakeStdout.new()
  _ = with Console = edit stdout, Log = FakeLog.new() { tasks.limit_waits(%s, () => main()) }
  expect stdout.out.utf8_lossy().count("saved a take") == %d
}
"""

SLOW_SAVE = """
fn slow_save(_node: rewire.Node) {
  if tasks.sleep(1h) is :woke { Console.print("saved a take") }
}
"""


def saves_every_take(source, cancel_after, takes):
    source, prints = PRINT.subn("slow_save(gone.node)", source)
    assert prints == 1, "the example's cleanup function wasn't found"

    os.makedirs("tmp", exist_ok=True)
    with tempfile.TemporaryDirectory(dir="tmp", prefix="example_") as folder:
        with open(f"{folder}/main.stet", "w") as program:
            program.write(source + SLOW_SAVE)
        with open(f"{folder}/main.tests", "w") as tests:
            tests.write(TESTS % (cancel_after, takes))
        return subprocess.run(["stet", "test", f"{folder}/main.tests"]).returncode == 0


def main():
    with open("README.md") as readme, open("demo/main.stet") as demo:
        first_program = re.search(r"```stet\n(.*?)```", readme.read(), re.S)[1]
        results = [
            saves_every_take(first_program.replace("studio/rewire", "rewire"), "50ms", takes=1),
            saves_every_take(demo.read(), "1250ms", takes=3),
        ]

    return 0 if all(results) else 1


sys.exit(main())
