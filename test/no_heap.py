#!/usr/bin/env python3
# Counts what the audio threads ask of the heap, on real threads under callgrind. This covers what
# the compiler's check can't see into: the lock, the polling, the sleeps and the wakes.

import collections
import glob
import os
import re
import shutil
import subprocess
import sys
import tempfile

# These are the runtime's ways in to the heap, for the program's values and for its own.
PROGRAM_HEAP = re.compile(r"rt\.caller_of_here_.*(allocate|free|reserve|append|grow|resize|room)")
RUNTIME_HEAP = re.compile(r"rt\.caller_of_duty_own_")

# The runtime makes its tables of waits when a thread first needs them, and each may double a few
# times. The session has 30 switches or more, so a call for each switch or block is far over this.
MOST_GROWTH = 8

PORT = "enter_Studio__Studio."


def audio_threads(program, *arguments):
    """For each audio thread, how often each chain of calls was made while it was in the engine."""
    with tempfile.TemporaryDirectory() as folder:
        # A thread's counts are written out, and begin again, as it enters the engine and leaves it.
        marks = [f"--dump-before={PORT}{name}*" for name in ["start", "stop", "join", "leave"]]
        subprocess.run(
            ["valgrind", "-q", "--tool=callgrind", "--fair-sched=yes", "--separate-threads=yes",
             "--separate-callers=12", "--compress-strings=no", *marks,
             f"--callgrind-out-file={folder}/counts", program, *arguments],
            check=True, timeout=300, stdout=subprocess.DEVNULL,
        )
        dumps = [read_counts(path) for path in glob.glob(f"{folder}/counts*")]

    return [counts for counts in dumps if calls_of(counts, PORT + "take_turn")]


def read_counts(path):
    counts = collections.Counter()
    with open(path) as lines:
        for line in lines:
            if line.startswith("cfn="):
                chain = tuple(re.sub(r"#\w+", "", line[4:].strip()).split("'"))
            elif line.startswith("calls="):
                counts[chain] += int(line[6:].split()[0])

    return +counts


def calls_of(counts, name):
    return sum(count for chain, count in counts.items() if chain[0] == name)


def heap_use(counts):
    """The calls that an audio thread shouldn't make. Housekeeping is let off (see README.md)."""
    found, growth = collections.Counter(), collections.Counter()
    for chain, count in counts.items():
        if PROGRAM_HEAP.match(chain[0]):
            found[chain[:3]] += count
        elif RUNTIME_HEAP.match(chain[0]) and "rt.do_chores" not in chain:
            growth[chain[:3]] += count

    found.update({chain: count for chain, count in growth.items() if count > MOST_GROWTH})
    return [f"{count} calls of {' from '.join(chain)}" for chain, count in found.items()]


def problems_in(program):
    threads = audio_threads(program)
    if len(threads) != 3:
        yield f"{len(threads)} audio threads were found, and not 3"

    for counts in threads:
        yield from heap_use(counts)

    for name in ["rt.entry_tasks_wait", "rt.tasks_wake", PORT + "begin_block"]:
        if not any(calls_of(counts, name) for counts in threads):
            yield f"no audio thread called {name}, so that wasn't counted"

    # These go by the runtime's own names, and would find nothing if those changed.
    if not any(RUNTIME_HEAP.match(chain[0]) for counts in threads for chain in counts):
        yield "the runtime's own use of the heap wasn't seen"

    careless = str([heap_use(counts) for counts in audio_threads(program, "careless")])
    if "allocate" not in careless or "free" not in careless:
        yield "a careless audio thread wasn't caught"


def main():
    if not shutil.which("valgrind"):
        with open(os.environ["SKIP_FILE"], "w") as reason:
            reason.write("it needs valgrind")
        return 0

    with tempfile.TemporaryDirectory() as folder:
        program = f"{folder}/heap"
        subprocess.run(["stet", "build", "bench/heap.stet", "-o", program], check=True)
        problems = list(problems_in(program))

    for problem in problems:
        print(problem, file=sys.stderr)

    return 1 if problems else 0


sys.exit(main())
