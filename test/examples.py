#!/usr/bin/env python3
# People copy README.md's first program and the demo. This checks that the first prints what README.md
# shows. It also gives a copy of each a slow save, cancels it during the take, and checks that nothing
# is lost.

import json
import os
import re
import subprocess
import sys
import tempfile

OUTPUT_TEST = """
import system { FakeDisk, FakeLog, FakeStdout }

with Fs, Disk, FileInfo, FileControl = FakeDisk.new()

test "it prints what's shown, and saves the whole take" {
  var stdout = FakeStdout.new()
  code = with Console = edit stdout, Log = FakeLog.new() { main() }
  expect code == 0 and stdout.out.utf8_lossy() == %s

  saved = io.read("take.raw")
  expect saved.size == 4 * 48_000 and saved.le32(0) == 500 and saved.le32(saved.size - 4) == 1333
}
"""

CANCEL_TEST = """
import system { FakeLog, FakeStdout }

test "every take is saved after a cancel" {
  var stdout = FakeStdout.new()
  _ = with Console = edit stdout, Log = FakeLog.new() { tasks.limit_waits(%s, () => main()) }
  expect stdout.out.utf8_lossy().count("saved a take") == %d
}
"""

SLOW_SAVE = """
fn slow_save() {
  if tasks.sleep(1h) is :woke { Console.print("saved a take") }
}
"""

def passes(source, tests):
    os.makedirs("tmp", exist_ok=True)
    with tempfile.TemporaryDirectory(dir="tmp", prefix="example_") as folder:
        for name, text in [("main.stet", source), ("main.tests", tests)]:
            with open(f"{folder}/{name}", "w") as file:
                file.write(text)
        return subprocess.run(["stet", "test", f"{folder}/main.tests"]).returncode == 0

def saves_every_take(source, save, cancel_after, takes):
    source, saves = re.subn(save, "slow_save()", source)
    assert saves == 1, "the example's save wasn't found"
    return passes(source + SLOW_SAVE, CANCEL_TEST % (cancel_after, takes))

def main():
    with open("README.md") as readme, open("demo/main.stet") as demo:
        program, output = re.search(r"```stet\n(.*?)```.*?```text\n(.*?)```", readme.read(), re.S).groups()
        program = program.replace("studio/rewire", "rewire")
        results = [
            passes(program, OUTPUT_TEST % json.dumps(output)),
            saves_every_take(program.replace("import io\n", ""), r"io\.save\(.*", "50ms", takes=1),
            saves_every_take(demo.read(), r'Console\.print\("cleanup: [^"]*"\)', "1250ms", takes=3),
        ]

    return 0 if all(results) else 1

sys.exit(main())
