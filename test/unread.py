#!/usr/bin/env python3
# Checks that a standard error which isn't being read holds up nothing, and loses no gap.
import fcntl
import os
import subprocess
import sys
import time
from pathlib import Path

# Root reads anything by these two capabilities. Without them, a folder's mode binds its owner too.
LIMITED = "setpriv --inh-caps=-all --bounding-set=-dac_override,-dac_read_search".split() if os.getuid() == 0 else []

os.mkdir("den")
for index in range(2000):
    os.mkdir(f"den/locked{index}", 0)
GAPS = sorted(f"treesize: den/locked{index}: can't be read (access is denied)" for index in range(2000))

if subprocess.run(" ".join([*LIMITED, "sh -c '! ls den/locked0'"]), shell=True, capture_output=True).returncode != 0:
    Path(os.environ["SKIP_FILE"]).write_text("folders can't be denied to this user here\n")
    sys.exit()


class Run:
    """Its standard error is a small pipe, and its standard output is a file."""

    def __init__(self, options):
        Path("r.txt").write_text("old")
        self.pipe, writing_end = os.pipe()
        fcntl.fcntl(writing_end, fcntl.F_SETPIPE_SZ, 4096)
        command = [*LIMITED, os.environ["PROGRAM"], "--save", "r.txt", *options.split()]
        with open("printed", "w") as printed:
            self.process = subprocess.Popen(command, stdout=printed, stderr=writing_end)
        os.close(writing_end)

    def report(self, heading, seconds):
        """Waits for the report to be printed and saved."""
        deadline = time.monotonic() + seconds
        while not Path("printed").read_text() == Path("r.txt").read_text() != "":
            if time.monotonic() > deadline:
                self.process.kill()
                sys.exit(f"{self.process.args}: no report was printed and saved within {seconds} s")
            time.sleep(0.02)

        report = Path("r.txt").read_text()
        assert report.startswith(heading), report
        return report

    def read_to_end(self):
        with open(self.pipe) as pipe:
            return pipe.read(), self.process.wait()


# Beside other scripts, the survey itself may take a while.
run = Run("-q den")
assert "leave out 2,000 gaps" in run.report("Done", 20)
errors, code = run.read_to_end()
assert sorted(errors.splitlines()) == GAPS and code == 1
