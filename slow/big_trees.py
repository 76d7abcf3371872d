# Makes trees of about a million files for the slow scripts, and runs the program on them.
import contextlib
import os
import subprocess
import sys
import tempfile
import time
from pathlib import Path

sys.path.append(f"{sys.path[0]}/../test")
from helpers.common import PROGRAM, make_backup_tree


def fill(folder, count):
    os.makedirs(folder)
    for index in range(count):
        with open(f"{folder}/{index:034}", "w") as file:
            file.truncate(100)


def make_homes(top):
    for index in range(450_000):
        fill(f"{top}/user{index // 3}/{index % 3}", 1)


def make_spool(top):
    for index in range(20_000):
        fill(f"{top}/user{index // 20}/{index % 20}", 1)
    fill(f"{top}/queue", 1_500_000)


def make_wide(top):
    for index in range(20):
        fill(f"{top}/{index}", 75_000)


MAKERS = {"backup": make_backup_tree, "homes": make_homes, "spool": make_spool, "wide": make_wide}


@contextlib.contextmanager
def trees(*names):
    """Works in the folder that the script was given, or else in a temporary one, and makes the trees that it lacks."""
    with tempfile.TemporaryDirectory() as scratch:
        os.chdir(sys.argv[1] if len(sys.argv) > 1 else scratch)
        for name in names:
            if not os.path.exists(name):
                MAKERS[name](name)
        yield


def start(options, wrapper="", errors=subprocess.DEVNULL):
    with open("printed", "w") as printed:
        return subprocess.Popen([*wrapper.split(), PROGRAM, *options.split()], stdout=printed, stderr=errors)


def survey(options, wrapper=""):
    """Returns the report, the exit code and the time taken."""
    began = time.monotonic()
    code = start(options, wrapper).wait()
    return Path("printed").read_text(), code, time.monotonic() - began
