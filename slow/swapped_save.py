#!/usr/bin/env python3
# Checks that a full count of a big tree saves nothing in it, when FILE's folder is swapped for a link.
# It takes about a minute, and 3 GiB of disk.
# Set PROGRAM to the built program: slow/swapped_save.py [FOLDER_FOR_TREES]
import os
import subprocess
import time
from pathlib import Path

from big_trees import start, trees

with trees("homes"):
    os.mkdir("swapped")
    modified = os.stat("homes/user1").st_mtime_ns
    run = start("-w 0 --save swapped/r.txt homes", errors=subprocess.PIPE)
    time.sleep(1)
    os.rmdir("swapped")
    os.symlink("homes/user1", "swapped")
    assert b"it's inside the tree" in run.communicate()[1] and run.returncode == 3
    assert Path("printed").read_text().startswith("Done") and os.stat("homes/user1").st_mtime_ns == modified
    os.remove("swapped")
