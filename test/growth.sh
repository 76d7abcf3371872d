#!/bin/sh
# Checks that the time for a full count stays in step with the size of the tree.
set -eu

python3 - <<'END'
import os, resource, subprocess

def seconds(*arguments):
    """Returns the time that a full count spends outside the kernel, which load hardly affects."""
    before = resource.getrusage(resource.RUSAGE_CHILDREN).ru_utime
    command = [os.environ["PROGRAM"], "--quiet", "--within", "0", *arguments]
    subprocess.run(command, stdout=subprocess.DEVNULL, check=True)
    return resource.getrusage(resource.RUSAGE_CHILDREN).ru_utime - before

def make_file(path, size):
    with open(path, "w") as file:
        file.truncate(size)

count = 60_000
for index in range(count):
    os.makedirs(f"homes/{index}")
    make_file(f"homes/{index}/file", index * 7919 % count)

limit = 1 + 5 * seconds("homes")
taken = seconds("--branches", str(count), "homes")
assert taken <= limit, f"listing every home took {taken:.1f} s, and the limit is {limit:.1f} s"
END
