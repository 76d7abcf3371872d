# What the Python scripts in test/ and slow/ share.
import contextlib
import os
import subprocess
import sys
import time
from pathlib import Path

HELPERS = Path(__file__).resolve().parent
PROGRAM = os.path.abspath(os.environ["PROGRAM"])
LIMITED = ["sh", f"{HELPERS}/limited.sh"]
STRACE = "strace -f -o /dev/null --seccomp-bpf".split()


def skip_unless(command, reason):
    """Skips the script if this shell command fails."""
    if subprocess.run(command, shell=True, capture_output=True).returncode != 0:
        Path(os.environ["SKIP_FILE"]).write_text(f"{reason}\n")
        sys.exit()


def skip_without_strace():
    skip_unless(" ".join(STRACE) + " -e trace=none true", "strace can't be used here")


def make_deep_tree(top, levels):
    subprocess.run([sys.executable, HELPERS / "deep_tree.py", top, str(levels)], check=True)


def make_backup_tree(top, files=1_000_000):
    subprocess.run([sys.executable, HELPERS / "../../slow/backup_tree.py", top, str(files)], check=True)


@contextlib.contextmanager
def busy_loops(count):
    """Yields a list, which in the end has the processor time that each loop got."""
    loops = [subprocess.Popen(["sh", "-c", "ulimit -t 60; while :; do :; done"]) for _ in range(count)]
    times = []
    try:
        yield times
    finally:
        for loop in loops:
            loop.kill()
        times += [sum(os.wait4(loop.pid, 0)[2][:2]) for loop in loops]


def expect_saved_report(heading, deadline):
    """Waits for the same report to be in `printed` and r.txt, which it removes. Returns the time to spare."""
    while not os.path.exists("r.txt") or os.path.getsize("r.txt") != os.path.getsize("printed"):
        assert time.monotonic() < deadline, f"no report that begins {heading} was printed and saved in time"
        time.sleep(0.01)

    spare = deadline - time.monotonic()
    report = Path("r.txt").read_text()
    assert report.startswith(heading) and report == Path("printed").read_text(), report[:1000]
    os.remove("r.txt")
    return spare
