# Notes

## Open questions about the spec
- **How honest can a range be?** No sample can rule out one ordinary-looking folder, among many thousands, that holds most of the data. The program says so in its report, and `--within 0` counts everything.
- **What is a "branch"?** Taken as a folder directly inside the top one, ranked by allocated space.
- **Is a file with three names one file or three?** The spec shares only its size, so it's taken as three.
- **Is a top that's a symbolic link followed?** "Never follows" is taken strictly, so it's refused.

## Rules that must always hold
1. The estimate doesn't lean high or low, however lopsided the tree is, and a tree that's read to the end gets its exact count.
2. A range that's called settled holds the true figure at least 19 times in 20, and no range goes below what has already been counted.
3. While a few descents dominate the total, I'm told that it's unsettled, and the program doesn't stop by itself.
4. A folder that vanished or couldn't be read is reported, and never passes for an empty one.
5. Nothing behind a symbolic link or on another file system is counted, and nothing in my tree is changed.
6. A hard-linked file is counted once in all, however many of its names are in the tree.
7. It runs at low priority, and when I interrupt it, I get its best answer so far.
