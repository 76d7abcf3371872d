#!/usr/bin/env python3
# Checks that a standard error which isn't being read holds up nothing, and loses no gap.
import fcntl
import os
import shlex
import signal
import subprocess
import sys
import time
from pathlib import Path

from helpers.common import LIMITED, PROGRAM, make_deep_tree, skip_unless

os.mkdir("den")
for index in range(2000):
    os.mkdir(f"den/locked{index}", 0)
GAPS = sorted(f"treesize: den/locked{index}: can't be read (access is denied)" for index in range(2000))

skip_unless(f"{shlex.join(LIMITED)} sh -c '! ls den/locked0'", "folders can't be denied to this user here")


class Run:
    """Its standard error is a small pipe. Its standard output is a file, unless it shares the pipe."""

    def __init__(self, options, is_full=False, is_shared=False):
        Path("r.txt").write_text("old")
        self.pipe, writing_end = os.pipe()
        fcntl.fcntl(writing_end, fcntl.F_SETPIPE_SZ, 4096)
        if is_full:
            os.write(writing_end, b"\n" * fcntl.fcntl(writing_end, fcntl.F_GETPIPE_SZ))

        self.taken, self.is_shared = b"", is_shared
        command = [*LIMITED, PROGRAM, "--save", "r.txt", *options.split()]
        with open("printed", "w") as printed:
            self.process = subprocess.Popen(command, stdout=writing_end if is_shared else printed, stderr=writing_end)
        os.close(writing_end)

    def wait_until(self, test, seconds):
        deadline = time.monotonic() + seconds
        while not test():
            if time.monotonic() > deadline:
                self.process.kill()
                sys.exit(f"{self.process.args}: the report didn't come within {seconds} s")
            time.sleep(0.02)

    def report(self, heading, seconds):
        """Waits for the report to be saved, and to be printed if that has a file of its own."""
        saved = Path("r.txt").read_text
        self.wait_until(lambda: saved() != "old" and (self.is_shared or saved() == Path("printed").read_text()), seconds)
        assert saved().startswith(heading), saved()
        return saved()

    def read_slowly(self):
        """Takes a little from the pipe, and returns all that has been taken."""
        time.sleep(0.03)
        self.taken += os.read(self.pipe, 2048)
        return self.taken.decode()

    def read_to_end(self):
        with open(self.pipe) as pipe:
            return self.taken.decode() + pipe.read(), self.process.wait()


# Beside other scripts, the survey itself may take a while.
run = Run("-q den")
assert "leave out 2,000 gaps" in run.report("Done", 20)
errors, code = run.read_to_end()
assert sorted(errors.splitlines()) == GAPS and code == 1

make_deep_tree("deep", 5000)

# A running estimate is due after a second.
run = Run("-w 0 -t 1500ms deep", is_full=True)
run.report("Out of time", 3.5)
errors, code = run.read_to_end()
assert errors.strip().startswith("So far, after 1s") and code == 4

run = Run("-w 0 deep", is_full=True)
time.sleep(2.5)
run.process.terminate()
run.report("Interrupted", 2)
errors, code = run.read_to_end()
assert errors.count("So far") == 1 and code == -signal.SIGTERM

# While the gaps are being read, however slowly, the report waits for them. The save doesn't.
run = Run("-q den")
while run.read_slowly().count("\n") < 1500:
    assert Path("printed").read_text() == ""
assert run.read_to_end()[1] == 1 and run.report("Done", 0)

# On one pipe, it comes last.
run = Run("-q den", is_shared=True)
while run.read_slowly().count("\n") < 1500:
    pass
output, _ = run.read_to_end()
report = run.report("Done", 0)
assert output.endswith(report) and sorted(output.removesuffix(report).splitlines()) == GAPS

# But after a signal it goes ahead of the gaps that a slow reader has yet to take, and stays whole.
for index in range(2000, 2300):
    os.mkdir(f"den/open{index}")
run = Run("-q -w 0 -n 300 den", is_shared=True)
report = run.report("Done", 20)
run.process.terminate()
run.wait_until(lambda: report in run.read_slowly(), 2)
output, _ = run.read_to_end()
assert sorted(output.replace(report, "").splitlines()) == GAPS and not output.endswith(report)
