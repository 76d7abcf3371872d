#!/usr/bin/env python3
# Checks on big trees that the report comes on time beside busy loops, and that the loops lose little.
# It takes about five minutes on an idle machine, and 8 GiB of disk.
# Set PROGRAM to the built program: slow/busy_machine.py [FOLDER_FOR_TREES]
import os
import signal
import time

from big_trees import start, survey, trees
from helpers.common import busy_loops, expect_saved_report

CORES = len(os.sched_getaffinity(0))


def expect_on_time(heading, deadline):
    spare = expect_saved_report(heading, deadline)
    print(f"{heading}, with {spare:.1f} s to spare")
    assert spare >= 0


def answers_when_busy(options):
    part_way = min(0.4 * min(survey(options)[2] for _ in range(2)), 3)
    run = start(f"--save r.txt {options}")
    time.sleep(part_way)
    with busy_loops(2 * CORES):
        time.sleep(2)
        run.terminate()
        expect_on_time("Interrupted", time.monotonic() + 2)
        assert run.wait() == -signal.SIGTERM

    run, deadline = start(f"-t 4s --save r.txt {options}"), time.monotonic() + 6
    time.sleep(part_way)
    with busy_loops(2 * CORES):
        expect_on_time("Out of time", deadline)
        run.wait()


def leaves_the_processors():
    with busy_loops(CORES) as alone:
        time.sleep(10)
    run = start("-w 0 homes")
    with busy_loops(CORES) as beside:
        time.sleep(10)
    run.kill()
    run.wait()
    print(f"busy loops kept {sum(beside) / sum(alone):.1%}")
    assert sum(beside) >= 0.95 * sum(alone)


with trees("backup", "homes"):
    answers_when_busy("-w 0 -d 8 -n 100 backup")
    answers_when_busy("--settle-branches homes")
    leaves_the_processors()
