#!/usr/bin/env python3
# Cuts runs on the backup tree short, and checks how good their figures for allocated space are. It
# takes about ten minutes, and 5 GiB of disk while it runs unless it's given the tree.
# Set PROGRAM to the built program: slow/cut_short.py [BACKUP_TREE]
import itertools
import math
import os
import re
import subprocess
import sys
import tempfile
from statistics import mean, median

FILES, RUNS = 1_000_104, 40

# The least and the most that's read, and the most that the median error and width may be.
TARGETS = [(0.35, 0.40, 0.12, 0.50), (0.65, 0.70, 0.06, 0.35)]


def cut_runs(top, within, least, most):
    """Yields the figure and the range's width of each run that ends between those shares."""
    seconds = 1.0
    for seed in itertools.count():
        options = f"-q --plain -w {within} --seed {seed} -t {round(seconds * 1000)}ms".split()
        report = subprocess.run([os.environ["PROGRAM"], *options, top], capture_output=True, text=True).stdout
        share = int(re.search(r"read ([\d,]+) file", report)[1].replace(",", "")) / FILES
        seconds *= math.sqrt((least + most) / 2 / max(share, 0.1))
        if least <= share <= most:
            figure, low, high = re.match(r"(\d+) \((\d+)-(\d+|\?)\)", report.splitlines()[2]).groups()
            yield int(figure), math.inf if high == "?" else int(high) - int(low)


def check(top):
    truth = int(subprocess.check_output(["du", "-s", "-B1", top]).split()[0])
    passes = True
    for within in 10, 0:
        error = width = math.inf
        for least, most, most_error, most_width in TARGETS:
            runs = list(itertools.islice(cut_runs(top, within, least, most), RUNS))
            most_error, most_width = min(most_error, error), min(most_width, width)
            error = median(abs(figure / truth - 1) for figure, _ in runs)
            width = median(reach / truth for _, reach in runs)
            lean = mean(figure / truth - 1 for figure, _ in runs)
            print(f"--within {within}, {least:.0%}-{most:.0%} read: error {error:.1%}, width {width:.1%}, lean {lean:+.1%}")
            passes &= error <= most_error and width <= most_width and abs(lean) <= 0.1
    return passes


with tempfile.TemporaryDirectory() as scratch:
    top = sys.argv[1] if len(sys.argv) > 1 else f"{scratch}/backup"
    if len(sys.argv) == 1:
        subprocess.run([sys.executable, f"{sys.path[0]}/backup_tree.py", top], check=True)
    sys.exit(not check(top))
