#!/usr/bin/env python3
# Tries a busy machine, a slow listing, small caches and a swapped folder on trees of about a million
# files. It takes about ten minutes on an idle machine, and 10 GiB of disk unless it's given a folder
# that has the trees. Set PROGRAM to the built program: slow/full_size.py [FOLDER]
import contextlib
import os
import re
import signal
import subprocess
import sys
import tempfile
import time
from pathlib import Path

PROGRAM, CORES = os.path.abspath(os.environ["PROGRAM"]), len(os.sched_getaffinity(0))


def make_trees():
    def fill(folder, count):
        os.makedirs(folder)
        for index in range(count):
            with open(f"{folder}/{index:034}", "w") as file:
                file.truncate(100)

    subprocess.run([sys.executable, f"{sys.path[0]}/backup_tree.py", "backup"], check=True)
    for index in range(450_000):
        fill(f"homes/user{index // 3}/{index % 3}", 1)
    for index in range(20_000):
        fill(f"spool/user{index // 20}/{index % 20}", 1)
    fill("spool/queue", 1_500_000)
    for index in range(20):
        fill(f"wide/{index}", 75_000)


def start(options, wrapper="", errors=subprocess.DEVNULL):
    with open("printed", "w") as printed:
        return subprocess.Popen([*wrapper.split(), PROGRAM, *options.split()], stdout=printed, stderr=errors)


def survey(options, wrapper=""):
    """Returns the report, the exit code and the time taken."""
    began = time.monotonic()
    code = start(options, wrapper).wait()
    return Path("printed").read_text(), code, time.monotonic() - began


@contextlib.contextmanager
def busy_loops(count):
    """Yields a list, which in the end has the processor time that each loop got."""
    loops = [subprocess.Popen(["sh", "-c", "ulimit -t 60; while :; do :; done"]) for _ in range(count)]
    times = []
    try:
        yield times
    finally:
        for loop in loops:
            loop.kill()
        times += [sum(os.wait4(loop.pid, 0)[2][:2]) for loop in loops]


def expect_saved(heading, deadline):
    while not os.path.exists("r.txt") or os.path.getsize("r.txt") != os.path.getsize("printed"):
        time.sleep(0.01)
    print(f"{heading}, with {deadline - time.monotonic():.1f} s to spare")
    assert time.monotonic() <= deadline
    assert Path("printed").read_text() == Path("r.txt").read_text() and Path("r.txt").read_text().startswith(heading)
    os.remove("r.txt")


def answers_when_busy(options):
    part_way = min(0.4 * min(survey(options)[2] for _ in range(2)), 3)
    run = start(f"--save r.txt {options}")
    time.sleep(part_way)
    with busy_loops(2 * CORES):
        time.sleep(2)
        run.terminate()
        expect_saved("Interrupted", time.monotonic() + 2)
        assert run.wait() == -signal.SIGTERM

    run, deadline = start(f"-t 4s --save r.txt {options}"), time.monotonic() + 6
    time.sleep(part_way)
    with busy_loops(2 * CORES):
        expect_saved("Out of time", deadline)
        run.wait()


def leaves_the_processors():
    with busy_loops(CORES) as alone:
        time.sleep(10)
    run = start("-w 0 homes")
    with busy_loops(CORES) as beside:
        time.sleep(10)
    run.kill()
    run.wait()
    print(f"busy loops kept {sum(beside) / sum(alone):.1%}")
    assert sum(beside) >= 0.95 * sum(alone)


def names_a_huge_folder():
    slowed = "strace -f -o /dev/null --seccomp-bpf -e trace=getdents64 -e inject=getdents64:delay_enter=5ms"
    report, code, _ = survey("--plain -t 3s spool", slowed)
    assert re.search(r"listing [\d,]{6,} names of spool/queue, .* may leave it out", report), report
    assert re.fullmatch(r"(\d+ \(\d+-\?\) +){3}unsettled +spool", report.splitlines()[2]), report
    assert "gap" not in report and code == 4, report

    report, code, _ = survey("--plain -w 0 spool")
    assert report.splitlines()[2].split()[2:4] == ["1520000", "exact"] and "may leave" not in report, report


def keeps_up_with_any_cache():
    survey("-w 0 wide")
    count = survey("-w 0 --cache 1 wide")[2]
    for cache in 3, 8, 16, 32, 48:
        for within in 10, 0:
            report, code, seconds = survey(f"--plain -n 20 -w {within} --cache {cache} wide")
            print(f"--cache {cache} -w {within} took {seconds / count:.2f} of the time of --cache 1")
            assert seconds <= 2 * count and code == 0
            assert within or report.splitlines()[2].split()[2:4] == ["1500000", "exact"], report

    for seed in range(10):
        report, _, _ = survey(f"--cache 16 -n 20 --seed {seed} {'-t 2s' * (seed % 2)} wide")
        forgotten = re.search(r"^(\d+) top-level folders? \w+ forgotten.*larger --cache", report, re.M)
        assert "No descent reached" not in report, report
        assert len(re.findall(r"  wide/", report)) + (int(forgotten[1]) if forgotten else 0) == 20, report

    assert re.search(r"No descent reached [\d,]+ top-level folders", survey("-t 1s -w 0 homes")[0])


def saves_nothing_in_the_tree():
    os.mkdir("swapped")
    modified = os.stat("homes/user1").st_mtime_ns
    run = start("-w 0 --save swapped/r.txt homes", errors=subprocess.PIPE)
    time.sleep(1)
    os.rmdir("swapped")
    os.symlink("homes/user1", "swapped")
    assert b"it's inside the tree" in run.communicate()[1] and run.returncode == 3
    assert Path("printed").read_text().startswith("Done") and os.stat("homes/user1").st_mtime_ns == modified
    os.remove("swapped")


with tempfile.TemporaryDirectory() as scratch:
    os.chdir(sys.argv[1] if len(sys.argv) > 1 else scratch)
    if len(sys.argv) == 1:
        make_trees()

    answers_when_busy("-w 0 -d 8 -n 100 backup")
    answers_when_busy("--settle-branches homes")
    leaves_the_processors()
    names_a_huge_folder()
    keeps_up_with_any_cache()
    saves_nothing_in_the_tree()
