# Makes the tree that the program is timed on: python3 slow/backup_tree.py FOLDER [FILES]
#
# By default it has about a million files in 270,000 folders. Half is 200 homes of very uneven size and depth,
# and half is 20 daily snapshots of one home, each sharing 98% of its files with the day before.
# Files are given a sixteenth of their size in blocks, so that it all fits in a few GiB.
import os
import random
import sys

HOMES, SNAPSHOTS = 200, 20
FILES_IN_HALF = int(sys.argv[2]) // 2 if len(sys.argv) > 2 else 500_000
FILES_PER_FOLDER = 3.7
rng = random.Random(1)


def any_name():
    return "".join(rng.choices("abcdefghijklmnopqrstuvwxyz", k=rng.randint(3, 12)))


def plan_home(file_count):
    """Returns a home's folders and files, as paths below it."""
    folders, depths = ["."], [0]
    deepest, burrowing = rng.randint(3, 24), rng.random() * 0.6
    while len(folders) < file_count / FILES_PER_FOLDER:
        parent = len(folders) - 1 if rng.random() < burrowing else int(len(folders) * rng.random() ** 2)
        if depths[parent] < deepest:
            folders.append(f"{folders[parent]}/{any_name()}{len(folders)}")
            depths.append(depths[parent] + 1)

    weights = [rng.paretovariate(1.5) for _ in folders]
    places = rng.choices(folders, weights, k=file_count)
    return folders, [f"{place}/{any_name()}{index}.dat" for index, place in enumerate(places)]


def make_file(path):
    is_huge = rng.random() < 0.002
    size = int(min(4e6 * rng.paretovariate(1.1), 2e10) if is_huge else rng.lognormvariate(8.5, 1.6))
    file = os.open(path, os.O_WRONLY | os.O_CREAT | os.O_EXCL)
    if size > 0:
        os.posix_fallocate(file, 0, size // 16 + 1)
        os.ftruncate(file, size)
    os.close(file)


def make_home(top, plan, day_before=None):
    folders, files = plan
    for folder in folders:
        os.makedirs(os.path.normpath(f"{top}/{folder}"))
    for file in files:
        if day_before and rng.random() < 0.98:
            os.link(f"{day_before}/{file}", f"{top}/{file}")
        else:
            make_file(f"{top}/{file}")


top = sys.argv[1]
shares = [rng.lognormvariate(0, 1.6) for _ in range(HOMES)]
for index, share in enumerate(shares):
    make_home(f"{top}/home/user{index:03}", plan_home(1 + int(FILES_IN_HALF * share / sum(shares))))

plan, day_before = plan_home(FILES_IN_HALF // SNAPSHOTS), None
for day in range(SNAPSHOTS):
    snapshot = f"{top}/snapshots/day{day:02}"
    make_home(snapshot, plan, day_before)
    day_before = snapshot
