#!/usr/bin/env python3
# Starts busy loops part way through a run, and checks that the report still comes on time, and that
# the loops lose little. All of it is kept to one processor, to leave the others to the scripts that
# run beside this one.
import contextlib
import os
import signal
import subprocess
import time
from pathlib import Path

from helpers.common import PROGRAM, busy_loops, expect_saved_report

for user in range(30_000):
    for folder in "ab":
        os.makedirs(f"homes/{user}/{folder}")
        Path(f"homes/{user}/{folder}/file").write_text("x")

# Settling this one takes many short rounds, so that choosing the descents outweighs the reading.
for folder in range(450):
    os.makedirs(f"homes/big/{folder % 2}/{folder}")
    Path(f"homes/big/{folder % 2}/{folder}/file").write_text("x" * (1 + folder % 5))

os.sched_setaffinity(0, [max(os.sched_getaffinity(0))])


def processor_time(run):
    fields = Path(f"/proc/{run.pid}/stat").read_text().split()
    return (int(fields[13]) + int(fields[14])) / os.sysconf("SC_CLK_TCK")


def start(options):
    with open("printed", "w") as printed:
        return subprocess.Popen([PROGRAM, "-q", "--seed", "1", *options.split(), "homes"], stdout=printed)


@contextlib.contextmanager
def part_way(options, share):
    """Yields a run that has done about this share of its work."""
    usage = os.wait4(start(options).pid, 0)[2]
    run = start(options)
    try:
        while run.poll() is None and processor_time(run) < share * (usage.ru_utime + usage.ru_stime):
            time.sleep(0.01)
        yield run
    finally:
        run.kill()
        run.wait()


for options in ["-w 0 -d 8 -n 30000", "--settle-branches"]:
    with part_way(f"{options} --save r.txt", 0.5) as run, busy_loops(2):
        time.sleep(1)
        run.terminate()
        expect_saved_report("Interrupted", time.monotonic() + 2)
        assert run.wait(10) == -signal.SIGTERM

for options, share in [("-w 0", 0), ("-w 0 -d 8 -n 30000", 0.6), ("--settle-branches -w 5", 0.75)]:
    with part_way(options, share) as run, busy_loops(1):
        before = processor_time(run)
        time.sleep(6)
        taken = processor_time(run) - before
        assert taken <= 0.05 * 6, f"{options} took {taken:.2f} s of 6 from a busy loop"
