#!/usr/bin/env python3
# Has strace watch a run on a real disk, and checks the priority that each call is made at.
import os
import re
import subprocess
from pathlib import Path

from helpers.common import PROGRAM, STRACE, make_backup_tree, skip_without_strace

skip_without_strace()

top = os.path.abspath("backup")
make_backup_tree(top, 20_000)


def survey(tracing, options, cores):
    """Returns the standard error of a run, which has to exit with 0."""
    command = [*STRACE, *tracing.split(), PROGRAM, *options.split(), top]
    run = subprocess.run(command, env={**os.environ, "STET_CORES": str(cores)}, capture_output=True, text=True)
    assert run.returncode == 0, run
    return run.stderr


def reads_at_low_priority(cores):
    survey("-o calls -y -e trace=setpriority,getdents64,newfstatat", "-w 0 --save r.txt", cores)
    lowered, readers = set(), set()
    for line in Path("calls").read_text().splitlines():
        thread, call = line.split(maxsplit=1)
        if call.startswith("setpriority(PRIO_PROCESS, 0, 19"):
            lowered.add(thread)
        # A call with no name is about the open folder itself.
        elif re.match(rf'\w+\(\d+<{re.escape(top)}[/>]', call) and '>, "",' not in call:
            assert thread in lowered, line
            readers.add(thread)

    assert readers


def says_once_that_it_kept_its_priority(cores):
    errors = survey("-e trace=setpriority -e inject=setpriority:error=EPERM", "-q", cores)
    assert errors.count("treesize: couldn't lower its priority") == 1, errors


for cores in 1, 4:
    reads_at_low_priority(cores)
    says_once_that_it_kept_its_priority(cores)
