#!/usr/bin/env python3
# Checks that the time for a full count stays in step with the size of the tree, whatever its shape
# and whatever is asked for.
import os
import resource
import subprocess
import sys

from helpers.common import PROGRAM


def seconds(*arguments):
    """Returns the time that a full count spends outside the kernel, which load hardly affects."""
    before = resource.getrusage(resource.RUSAGE_CHILDREN).ru_utime
    command = [PROGRAM, "--quiet", "--within", "0", *arguments]
    subprocess.run(command, stdout=subprocess.DEVNULL, check=True)
    return resource.getrusage(resource.RUSAGE_CHILDREN).ru_utime - before


# Each tree has this many files, and its shape says which folder each goes in.
count = 60_000
shapes = {
    "even": lambda index: "/".join(f"{index:05}"),
    "homes": lambda index: f"{index}",
    "spool": lambda index: "all",
}

for shape, folder_of in shapes.items():
    for index in range(count):
        os.makedirs(f"trees/{shape}/{folder_of(index)}", exist_ok=True)
        with open(f"trees/{shape}/{folder_of(index)}/file{index}", "w") as file:
            file.truncate(index * 7919 % count)

limit = 1 + 5 * seconds("trees/even")
is_slow = False
for top in [f"trees/{shape}" for shape in shapes] + ["trees"]:
    for options in [[], ["--branches", str(count // 2)], ["--branches", str(count)], ["--cache", "1"],
                    ["--depth", "8"], ["--depth", "3", "--branches", str(count)]]:
        taken = seconds(*options, top)
        if taken > limit:
            print(*options, top, f"took {taken:.1f} s, and the limit is {limit:.1f} s")
            is_slow = True

sys.exit(is_slow)
