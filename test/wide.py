#!/usr/bin/env python3
# Checks what's said of a wide folder on a real disk, when the time runs out as it's being listed.
import os
import re
import subprocess
import sys
from pathlib import Path

STRACE = "strace -f -o /dev/null --seccomp-bpf".split()

if subprocess.run(" ".join(STRACE) + " -e trace=none true", shell=True, capture_output=True).returncode != 0:
    Path(os.environ["SKIP_FILE"]).write_text("strace can't be used here\n")
    sys.exit()


def make_files(folder, count):
    os.makedirs(folder)
    for index in range(count):
        Path(f"{folder}/{index:034}").touch()


def survey(options, wrapper=[]):
    run = subprocess.run([*wrapper, os.environ["PROGRAM"], "-q", "--plain", *options.split()], capture_output=True, text=True)
    return run.stdout, run.returncode


for user in range(100):
    make_files(f"spool/user{user}/mail", 1)
make_files("spool/queue", 100_000)

# Each call lists about 150 names, so all of them would take 7 s.
slow_queue = ["-P", os.path.abspath("spool/queue"), "-e", "trace=getdents64", "-e", "inject=getdents64:delay_enter=10ms"]
report, code = survey("-t 5s -n 101 spool", STRACE + slow_queue)
note = re.search(r"([\d,]+) names of spool/queue\b.* the figures may leave it out", report)
assert note and 10_000 <= int(note[1].replace(",", "")) < 100_000, report
assert re.fullmatch(r"(\d+ \(\d+-\?\) +){3}unsettled +spool", report.splitlines()[2]), report
assert "gap" not in report and "too few descents" not in report and code == 4, report
rows = len(re.findall(r" spool/user\d+$", report, re.M))
assert f"No descent reached {100 - rows} top-level folders" in report, report

report, code = survey("-w 0 spool")
assert report.splitlines()[2].split()[2:] == ["100100", "exact", "spool"], report
assert "may leave" not in report and code == 0, report
