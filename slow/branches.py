#!/usr/bin/env python3
# Checks --depth and --settle-branches on the full mail and backup trees. It takes a few minutes, and
# 10 GiB of disk while it runs unless it's given the trees, which it changes and then puts back.
# Set PROGRAM to the built program: slow/branches.py [MAIL_TREE BACKUP_TREE]
import functools
import os
import re
import shutil
import subprocess
import sys
import tempfile
import time
from collections import namedtuple
from statistics import median

from mail_tree import make_mail_folder, make_mail_tree

SEEDS = range(40)

# A cell's low and high are none if it has no range.
Cell = namedtuple("Cell", "value low high")
Row = namedtuple("Row", "cells state path")


def rows_of(report):
    rows = []
    for line in report.split("\n\n")[0].splitlines()[2:]:
        *cells, state, path = re.split("  +", line)
        numbers = [re.fullmatch(r"(?:at least )?(\d+)(?: \((\d+)-(\d+|\?)\))?", cell).groups() for cell in cells]
        rows.append(Row([Cell(*(int(n) if n and n != "?" else None for n in cell)) for cell in numbers], state, path))
    return rows


def command(options, top):
    return [os.environ["PROGRAM"], "--plain", *options.split(), top]


def run(options, top):
    return subprocess.run(command(options, top), capture_output=True, text=True, check=True)


@functools.cache
def full_count(folder):
    return rows_of(run("-w 0 -n 0", folder).stdout)[0]


def check_settling(mail, options, branch_count):
    shares, ranges, held = [], 0, [0, 0, 0]
    for seed in SEEDS:
        report = run(f"--settle-branches --seed {seed} {options}", mail).stdout
        rows = rows_of(report)
        assert report.startswith("Done") and "No descent reached" not in report and len(rows) == 1 + branch_count
        files_read = int(re.search(r"read ([\d,]+) file", report)[1].replace(",", ""))
        shares.append(files_read / full_count(mail).cells[2].value)
        for row in rows:
            truth = full_count(row.path)
            if row.state != "settled":
                assert row == truth
                continue
            ranges += 1
            for at, cell in enumerate(row.cells):
                assert 0.9 * cell.value - 2 <= cell.low and cell.high <= 1.1 * cell.value + 2  # they're rounded outward
                held[at] += cell.low <= truth.cells[at].value <= cell.high
    print(f"--settle-branches {options}: {median(shares):.0%} read, and {held} of {ranges} ranges held")
    assert median(shares) < 0.5 and min(held) >= 0.95 * ranges


def check_hidden_user(mail):
    user = f"{mail}/hidden"
    for index in range(1500):
        make_mail_folder(f"{user}/all/box{index}")
    firsts = [rows_of(run(f"--settle-branches --seed {seed}", mail).stdout)[1].path for seed in SEEDS]
    shutil.rmtree(user)
    print(f"the hidden user was first in {firsts.count(user)} of {len(firsts)} runs")
    assert firsts.count(user) >= 38


def seconds(options, top):
    started = time.monotonic()
    run(options, top)
    return time.monotonic() - started


def check_depth(backup):
    ran = run("-w 0 -d 3 -n 3", backup)
    rows = rows_of(ran.stdout)
    levels = [row.path[len(backup):].count("/") for row in rows]
    assert [levels.count(level) for level in range(4)] == [1, 2, 6, 18]
    assert all(row.state == "exact" and row == full_count(row.path) for row in rows)
    assert rows_of(run("-w 0 -d 3 -n 3 --cache 1", backup).stdout) == rows
    assert set(re.findall(f"{re.escape(backup)}(.*)", ran.stderr)) <= {"", "/home", "/snapshots"}

    plain, deep = (median(seconds(f"-w 0 -d {depth}", backup) for _ in range(5)) for depth in (1, 3))
    print(f"a full count took {plain:.1f} s, and {deep:.1f} s at depth 3")
    assert deep <= 1.5 * plain


def check_lost_branch(backup):
    snapshots, moved = f"{backup}/snapshots", f"{backup}.moved"
    delay = seconds("-w 0", backup) / 6
    survey = subprocess.Popen(command("-q -d 2 -n 20 --settle-branches", backup), stdout=subprocess.PIPE, text=True)
    time.sleep(delay)
    os.rename(snapshots, moved)
    report = survey.communicate()[0]
    os.rename(moved, snapshots)
    rows = rows_of(report)[1:]
    assert survey.returncode == 1 and report.startswith("Done") and f"  {snapshots}: vanished\n" in report
    assert len(rows) == 42 and all(row.state.endswith("with gaps") == row.path.startswith(snapshots) for row in rows)


with tempfile.TemporaryDirectory() as scratch:
    mail, backup = sys.argv[1:] or (f"{scratch}/mail", f"{scratch}/backup")
    if len(sys.argv) == 1:
        make_mail_tree(mail)
        subprocess.run([sys.executable, f"{sys.path[0]}/backup_tree.py", backup], check=True)
    check_settling(mail, "", 10)
    check_settling(mail, "-d 2 -n 3", 12)
    check_hidden_user(mail)
    check_depth(backup)
    check_lost_branch(backup)
