# Reviews

## 2027-01-06, an independent review
Tried on the built program: odd names and tops, each option's edges, `nohup`, a full or closed output, few open files, a chain 4,000 deep, 100,000 branches, wide mail folders with a small cache, and a top that's renamed. Folders were moved, removed, rotated and grown during runs. A full count of the backup tree matched `du` and `find`. On `snap`, an even tree of four snapshots with 1,417,052 files in 708,625 folders, the whole tree's settled ranges held in 299 of 300 cases, and the branches' in all 1,137. Mounts couldn't be made here, so bind mounts, overlayfs and network file systems weren't tried.

### Bugs
All three have been fixed.
1. **A folder that's reported as vanished stays in a settled estimate.** Run `treesize --plain snap`, and move `snap/day0` away late in the run. The report says "The figures leave out 1 gap", so the range should hold the 1,064,951 files that were read or are left. It gave `1287672 (1244352-1347147)  settled, with gaps`, which holds neither that nor the count from before. The range missed in 9 of 12 runs, with the move made at different times.
2. **Listing many branches takes time in the square of their number.** On a top with 100,000 homes of one file each, `treesize -w 0 -n 100000` took 49 s, and `-n 10` took 0.8 s. Both read the same, so they should take about as long.
3. **Unread folders that are closed during a run stay in a settled range.** On the made-up `needle`, 10,000 of the 50,000 branches were denied after 2,500 descents. When every gap had been reported, the range began at 164,104 files, though 141,547 had been read or were left. The fix lowers the bottom of the range, and does so a little for folders that were always closed too.

### What the claims permit
Each of these slips was made in turn. Every claim was still proved, and a test failed. README.md says that they're only tested.
- A descent's finds are divided by the wrong odds. No claim is about the estimate's size, or how often a range holds.
- Dominance takes 50% in place of 5%. The claims share `Series.is_dominated` with the code.
- The report doesn't name its gaps. The claims end where a round hands them to `sample`.
- A name is inspected by following its link. No claim is about symbolic links.
- The disk gives every file one link. The claims on shares take the link count as true.

### For the owner to decide
The first three were already named in NOTES.md or README.md, which now say the rest too.
- **Rare large files are missed, with exit code 0.** With twenty 1 GiB files added to `snap`, the apparent size is 40.5 GiB. In 34 of 40 default runs it settled, and each of those missed, as in `20.4 GiB (19.5-21.6)  settled`. The other six counted everything. The report warns of this. The alternative is to make `--within 0` the default, which gives up the quick answer.
- **A run that's cut short can be low.** On the backup tree, `-w 0 -t 500ms` was 20% low on average over 40 runs. All were called unsettled. The alternative is more descents while counting, and so a slower count.
- **A folder that's moved or swapped can be counted twice, or missed.** After the four snapshots' names were rotated during a count, it gave `1418046  exact` files and exit code 0, though the tree never had that many. `du` has the same limit. The alternative is to remember each folder's inode, and report one that has changed as a gap.
- **The round in hand isn't held to "a few MiB".** On 480 mail folders of 6,000 files, `--cache 1` used 32 MB, and `--cache 64` used 90 MB. It holds all the names of each folder that the round lists. The alternative is smaller rounds on such trees.
- **A change that it doesn't run into gives a figure between the old and the new.** When the files in one snapshot grew during a run, taking the tree from 22.0 to 35.6 GB, it gave `29.4 (27.8-31.2)  settled`. The alternative is to compare early descents with late ones, which would take more descents on every tree.
- **So does a wide change that it has only begun to run into.** With 16,000 of `needle`'s 50,000 branches removed while it sampled, and 53 of them reported, it gave 168,680 files (162,461-177,836) as settled. A full count from there came to 121,623. The report does say that unread parts may have more gaps. The alternative is to scale up each vanished folder by its odds, and then a busy tree might never settle.
- **A call that hangs holds up the time limit.** With one listing stalled for 8 s, `-t 1s` answered after 8 s, with a warning from the runtime on standard error. So a dead network mount could mean no answer, though the README promised one "in any case". The alternative is to read in a second process that can be left behind.
- **Hard links that are removed during a run upset the shares.** A 1 TB file had eight names, and seven were removed in the middle of a count. It counted as 1.5 TB in one run and 0.125 TB in another, both `exact` with exit code 0. The alternative is to remember every linked file that has been read, which takes memory for each, and can't help with those that are only estimated.
- **`--check-ranges` passes a tree on which nothing settled.** With 20 runs, that happened in 2 of its 27 checks: `homes` and `deep_spine` with `--within 0`. It does print "none was settled". The alternative is more runs, which would take far longer than its three minutes.
