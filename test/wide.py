#!/usr/bin/env python3
# Checks what's said of a wide folder on a real disk, when the time runs out as it's being listed.
import os
import re
import subprocess
import time
from pathlib import Path

from helpers.common import PROGRAM, STRACE, skip_without_strace

skip_without_strace()


def make_files(folder, count):
    os.makedirs(folder)
    for index in range(count):
        Path(f"{folder}/{index:034}").touch()


def survey(options, wrapper=[]):
    run = subprocess.run([*wrapper, PROGRAM, "-q", "--plain", *options.split()], capture_output=True, text=True)
    return run.stdout, run.returncode


for user in range(100):
    make_files(f"spool/user{user}/mail", 1)
make_files("spool/queue", 100_000)

# Each call lists about 150 names, so all of them would take 7 s.
slow_queue = ["-P", os.path.abspath("spool/queue"), "-e", "trace=getdents64", "-e", "inject=getdents64:delay_enter=10ms"]
report, code = survey("-t 5s -n 101 spool", STRACE + slow_queue)
note = re.search(r"([\d,]+) names of spool/queue\b.* the figures may leave it out", report)
assert note and 10_000 <= int(note[1].replace(",", "")) < 100_000, report
assert re.fullmatch(r"(\d+ \(\d+-\?\) +){3}unsettled +spool", report.splitlines()[2]), report
assert "gap" not in report and "too few descents" not in report and code == 4, report
rows = len(re.findall(r" spool/user\d+$", report, re.M))
assert f"No descent reached {100 - rows} top-level folders" in report, report

report, code = survey("-w 0 spool")
assert report.splitlines()[2].split()[2:] == ["100100", "exact", "spool"], report
assert "may leave" not in report and code == 0, report


def names_listed(log):
    """Counts the names that the calls in strace's log got without a long wait, less . and .."""
    return sum(int(count) for count in re.findall(r"/\* (\d+) entries \*/.* = \d+$", Path(log).read_text(), re.M)) - 2


def warning(names, folder):
    return f"The run ended after listing {names:,} names of {folder}, but not all, so the figures may leave it out."


# If that folder is the top, there's no figure at all.
os.chdir("spool")
report, code = survey("-t 3s queue", STRACE + slow_queue)
os.chdir("..")
table, reason, note, *_ = report.split("\n\n")
names = int(re.search(r"[\d,]+", note)[0].replace(",", ""))
assert [row.split() for row in table.splitlines()[2:]] == [["unknown"] * 3 + ["unsettled", "queue"]], report
assert reason == "The estimate is unsettled: a big folder was only partly listed.", report
assert note == warning(names, "queue") and 10_000 < names < 100_000 and code == 4, report

# A listing that hangs is named too, since a hung worker can't be told from a starved one.
os.mkdir("two")
os.rename("spool/queue", "two/queue")
hang = ["-o", "calls", "-P", os.path.abspath("two/queue"), "-e", "trace=getdents64", "-e", "inject=getdents64:delay_enter=8s:when=100"]
began = time.monotonic()
run = subprocess.Popen([*STRACE, *hang, PROGRAM, "-q", "-t", "3s", "two"], stdout=subprocess.PIPE, text=True)
report = run.stdout.readline()
seconds = time.monotonic() - began
report += run.stdout.read()
assert run.wait() == 4 and seconds <= 5 and "gap" not in report, (seconds, report)
assert names_listed("calls") > 10_000 and warning(names_listed("calls"), "two/queue") in report.split("\n\n"), report
