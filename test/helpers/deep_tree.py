# Makes a tree that's quick to make, but takes many seconds to count, since its paths are so long.
# Its first three levels have the names a to h: python3 deep_tree.py FOLDER LEVELS
import os
import sys

top, levels = sys.argv[1], int(sys.argv[2])
os.mkdir(top)
os.chdir(top)
for level in range(levels):
    length = 1 if level < 3 else 250
    for letter in "abcdefgh":
        os.mkdir(letter * length)
    os.chdir("a" * length)
