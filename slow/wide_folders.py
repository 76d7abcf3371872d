#!/usr/bin/env python3
# Checks a huge folder whose listing is slow, and wide folders in caches that are too small for them.
# It takes about five minutes on an idle machine, and 3 GiB of disk.
# Set PROGRAM to the built program: slow/wide_folders.py [FOLDER_FOR_TREES]
import re

from big_trees import survey, trees
from helpers.common import STRACE


def names_a_huge_folder():
    slowed = " ".join(STRACE) + " -e trace=getdents64 -e inject=getdents64:delay_enter=5ms"
    report, code, _ = survey("--plain -t 3s spool", slowed)
    assert re.search(r"listing [\d,]{6,} names of spool/queue, .* may leave it out", report), report
    assert re.fullmatch(r"(\d+ \(\d+-\?\) +){3}unsettled +spool", report.splitlines()[2]), report
    assert "gap" not in report and code == 4, report

    report, code, _ = survey("--plain -w 0 spool")
    assert report.splitlines()[2].split()[2:4] == ["1520000", "exact"] and "may leave" not in report, report


def keeps_up_with_any_cache():
    survey("-w 0 wide")
    count = survey("-w 0 --cache 1 wide")[2]
    for cache in 3, 8, 16, 32, 48:
        for within in 10, 0:
            report, code, seconds = survey(f"--plain -n 20 -w {within} --cache {cache} wide")
            print(f"--cache {cache} -w {within} took {seconds / count:.2f} of the time of --cache 1")
            assert seconds <= 2 * count and code == 0
            assert within or report.splitlines()[2].split()[2:4] == ["1500000", "exact"], report

    for seed in range(10):
        report, _, _ = survey(f"--cache 16 -n 20 --seed {seed} {'-t 2s' * (seed % 2)} wide")
        forgotten = re.search(r"^(\d+) top-level folders? \w+ forgotten.*larger --cache", report, re.M)
        assert "No descent reached" not in report, report
        assert len(re.findall(r"  wide/", report)) + (int(forgotten[1]) if forgotten else 0) == 20, report

    assert re.search(r"No descent reached [\d,]+ top-level folders", survey("-t 1s -w 0 homes")[0])


with trees("spool", "wide", "homes"):
    names_a_huge_folder()
    keeps_up_with_any_cache()
