#!/usr/bin/env python3
# Has strace hold up calls on a real disk, and checks that the estimates and the report come on time.
# It makes a small backup tree unless it's given one: test/stall.py [BACKUP_TREE]
import os
import re
import signal
import subprocess
import sys
import tempfile
import time
from concurrent.futures import ThreadPoolExecutor
from pathlib import Path

from helpers.common import PROGRAM, STRACE, make_backup_tree, skip_without_strace

LISTING, INSPECTION = "getdents64", "newfstatat"
CALLS = [LISTING, INSPECTION, "openat2", "statx", "close"]  # all that reading a folder makes
RENAMES = "/^rename"

skip_without_strace()

top = os.path.abspath(sys.argv[1] if len(sys.argv) > 1 else "backup")
if len(sys.argv) == 1:
    make_backup_tree(top, 20_000)

snapshots = f"{top}/snapshots"
leaf = next(path for path, folders, files in os.walk(snapshots) if files and not folders)


def stall(call, folder, seconds):
    return ["-P", folder, "-e", f"trace={call}", "-e", f"inject={call}:delay_enter={seconds}s:when=1"]


class Run:
    def __init__(self, delays, options, cores=4, terminate_at=None):
        command = [*STRACE, *delays, PROGRAM, *options.split(), top]
        environment = {**os.environ, "STET_CORES": str(cores)}
        tracer = subprocess.Popen(command, env=environment, text=True, stdout=subprocess.PIPE, stderr=subprocess.PIPE)
        started, self.start_time = time.monotonic(), time.time()
        if terminate_at:
            time.sleep(terminate_at)
            with open(f"/proc/{tracer.pid}/task/{tracer.pid}/children") as children:
                os.kill(int(children.read()), signal.SIGTERM)

        self.report = tracer.stdout.readline()
        self.seconds = time.monotonic() - started
        self.report += tracer.stdout.read()
        self.errors = tracer.stderr.read()
        self.code = tracer.wait()
        self.estimate_times = [int(seconds) for seconds in re.findall(r"^So far, after (\d+)s", self.errors, re.M)]

    def row(self, path):
        return next((line for line in self.report.splitlines() if line.endswith(f"  {path}")), "")

    def expect(self, holds):
        assert holds, f"after {self.seconds:.1f} s, it exited with {self.code}:\n{self.report}\n{self.errors}"


def out_of_time(delays, cores):
    run = Run(delays, "-t 1s", cores)
    run.expect(run.seconds <= 3 and run.report.startswith("Out of time"))
    run.expect(run.row(top).split()[-2] == "unsettled" and run.code == 4)


def interrupted(delays, cores):
    run = Run(delays, "-w 0", cores, terminate_at=10)
    run.expect(len(run.estimate_times) == 4)
    run.expect(all(due <= seconds < due + 2 for due, seconds in zip([1, 2, 4, 8], run.estimate_times)))
    run.expect(run.seconds <= 12 and run.report.startswith("Interrupted"))
    # Only under a tracer, the runtime can catch its own last signal, and then exits with that signal's
    # code instead. interrupt.sh checks that it otherwise ends by the signal itself.
    run.expect(run.code in (-signal.SIGTERM, 128 + signal.SIGTERM))
    run.expect(run.row(top) and "exact" not in run.row(top) + run.row(snapshots))
    run.expect("gap" not in run.report)


def waits():
    run = Run(stall(LISTING, leaf, 8), "-w 0 --plain")
    allocated = subprocess.check_output(["du", "-s", "-B1", top], text=True).split()[0]
    files = sum(len(files) for _, _, files in os.walk(top))
    run.expect(run.seconds >= 8 and run.code == 0 and "gap" not in run.report)
    run.expect(re.fullmatch(rf"{allocated} +\d+ +{files} +exact +\S+", run.row(top)))
    run.expect("Each folder is counted as it was when it was read. Anything moved" in run.report)


def saves_despite_a_hung_tree(call, cores):
    file = f"{out}/{call}-{cores}.txt"
    run = Run(stall(call, snapshots, 8), f"-t 1s --save {file}", cores)
    run.expect(run.seconds <= 3 and run.report.startswith("Out of time") and run.code == 4)
    run.expect(Path(file).read_text() == run.report and os.stat(file).st_mtime <= run.start_time + 3)


def prints_despite_a_hung_save(options, terminate_at, heading, codes):
    file = f"{out}/{heading[:3]}.txt"
    hung_save = ["-e", f"trace={RENAMES},{INSPECTION}", "-e", f"inject={RENAMES}:delay_enter=8s"]
    slow_tree = ["-e", f"inject={INSPECTION}:delay_enter=5ms"]
    run = Run(hung_save + slow_tree, f"{options} --save {file}", 1, terminate_at)
    run.expect(run.seconds <= 5 and run.report.startswith(heading) and run.code in codes)
    run.expect(Path(file).read_text() == run.report and time.time() >= run.start_time + 10)


out = tempfile.mkdtemp(dir=".")
slow_disk = ["-e", f"trace={INSPECTION}", "-e", f"inject={INSPECTION}:delay_enter=5ms"]
with ThreadPoolExecutor(48) as pool:
    checks = [pool.submit(waits), pool.submit(interrupted, slow_disk, 1)]
    checks += [
        pool.submit(prints_despite_a_hung_save, "-w 0 -t 3s", None, "Out of time", [4]),
        pool.submit(prints_despite_a_hung_save, "-w 0", 3, "Interrupted", [-signal.SIGTERM, 128 + signal.SIGTERM]),
    ]
    for cores in 1, 4:
        checks += [pool.submit(interrupted, stall(call, leaf, 15), cores) for call in (LISTING, INSPECTION)]
        for call in CALLS:
            checks.append(pool.submit(saves_despite_a_hung_tree, call, cores))
            checks.append(pool.submit(out_of_time, stall(call, snapshots, 8), cores))
            checks.append(pool.submit(interrupted, stall(call, snapshots, 15), cores))

for check in checks:
    check.result()
