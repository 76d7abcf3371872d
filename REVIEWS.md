# Reviews

## 2027-01-06, an independent review
Tried on the built program: odd names and tops, each option's edges, `nohup`, a full or closed output, few open files, a chain 4,000 deep, 100,000 branches, wide mail folders with a small cache, and a top that's renamed. Folders were moved, removed, rotated and grown during runs. A full count of the backup tree matched `du` and `find`. On `snap`, an even tree of four snapshots with 1,417,052 files in 708,625 folders, the whole tree's settled ranges held in 299 of 300 cases, and the branches' in all 1,137. Mounts couldn't be made here, so bind mounts, overlayfs and network file systems weren't tried.

### Bugs
All three have been fixed.
1. **A folder that's reported as vanished stays in a settled estimate.** Run `treesize --plain snap`, and move `snap/day0` away late in the run. The report says "The figures leave out 1 gap", so the range should hold the 1,064,951 files that were read or are left. It gave `1287672 (1244352-1347147)  settled, with gaps`, which holds neither that nor the count from before. The range missed in 9 of 12 runs, with the move made at different times.
2. **Listing many branches takes time in the square of their number.** On a top with 100,000 homes of one file each, `treesize -w 0 -n 100000` took 49 s, and `-n 10` took 0.8 s. Both read the same, so they should take about as long.
3. **Unread folders that are closed during a run stay in a settled range.** On the made-up `needle`, 10,000 of the 50,000 branches were denied after 2,500 descents. When every gap had been reported, the range began at 164,104 files, though 141,547 had been read or were left. The fix lowers the bottom of the range, and does so a little for folders that were always closed too.

### What the claims permit
Each of these slips was made in turn. Every claim was still proved, and a test failed. README.md says that they're only tested.
- A descent's finds are divided by the wrong odds. No claim is about the estimate's size, or how often a range holds.
- Dominance takes 50% in place of 5%. The claims share `Series.is_dominated` with the code.
- The report doesn't name its gaps. The claims end where a round hands them to `sample`.
- A name is inspected by following its link. No claim is about symbolic links.
- The disk gives every file one link. The claims on shares take the link count as true.

### For the owner to decide
The first three were already named in NOTES.md or README.md, which now say the rest too.
- **Rare large files are missed, with exit code 0.** With twenty 1 GiB files added to `snap`, the apparent size is 40.5 GiB. In 34 of 40 default runs it settled, and each of those missed, as in `20.4 GiB (19.5-21.6)  settled`. The other six counted everything. The report warns of this. The alternative is to make `--within 0` the default, which gives up the quick answer.
- **A run that's cut short can be low.** On the backup tree, `-w 0 -t 500ms` was 20% low on average over 40 runs. All were called unsettled. The alternative is more descents while counting, and so a slower count.
- **A folder that's moved or swapped can be counted twice, or missed.** After the four snapshots' names were rotated during a count, it gave `1418046  exact` files and exit code 0, though the tree never had that many. `du` has the same limit. The alternative is to remember each folder's inode, and report one that has changed as a gap.
- **The round in hand isn't held to "a few MiB".** On 480 mail folders of 6,000 files, `--cache 1` used 32 MB, and `--cache 64` used 90 MB. It holds all the names of each folder that the round lists. The alternative is smaller rounds on such trees.
- **A change that it doesn't run into gives a figure between the old and the new.** When the files in one snapshot grew during a run, taking the tree from 22.0 to 35.6 GB, it gave `29.4 (27.8-31.2)  settled`. The alternative is to compare early descents with late ones, which would take more descents on every tree.
- **So does a wide change that it has only begun to run into.** With 16,000 of `needle`'s 50,000 branches removed while it sampled, and 53 of them reported, it gave 168,680 files (162,461-177,836) as settled. A full count from there came to 121,623. The report does say that unread parts may have more gaps. The alternative is to scale up each vanished folder by its odds, and then a busy tree might never settle.
- **A call that hangs holds up the time limit.** With one listing stalled for 8 s, `-t 1s` answered after 8 s, with a warning from the runtime on standard error. So a dead network mount could mean no answer, though the README promised one "in any case". The alternative is to read in a second process that can be left behind.
- **Hard links that are removed during a run upset the shares.** A 1 TB file had eight names, and seven were removed in the middle of a count. It counted as 1.5 TB in one run and 0.125 TB in another, both `exact` with exit code 0. The alternative is to remember every linked file that has been read, which takes memory for each, and can't help with those that are only estimated.
- **`--check-ranges` passes a tree on which nothing settled.** With 20 runs, that happened in 2 of its 27 checks: `homes` and `deep_spine` with `--within 0`. It does print "none was settled". The alternative is more runs, which would take far longer than its three minutes.

## 2027-01-07, an independent review after `--depth`, `--settle-branches` and `--save`
Tried on the built program. For `--save`: odd names, links, modes and owners, closed and full outputs, failing calls, pairs of signals, a hangup, 40 runs at once, and FILE or its folder swapped during a run. FILE was always the old report or a whole new one. For branches: depths up to 8, small caches and a million rows allowed, on seven trees of up to 1.4 million files. Every `exact` row that was compared matched a plain walk, and settled ranges held well over 95% of the time, except as below. In 249 runs with folders moved, replaced or closed on the way, nothing panicked, and each gap marked the rows above it and no unrelated one. Mounts and other users weren't tried.

### Bugs
The first has been fixed, and the owner has kept the others as limits.
1. **A standard error that isn't being read stops the time limit, and can lose the report.** `den` has 2,000 folders that can't be read, and takes under 0.1 s to survey. Run `treesize -q -t 1s --save out/r.txt den > printed`, with standard error on a pipe that nobody reads yet. Rule 7 promises a report within 2 s of the limit or of a signal, and README.md says that an unread output doesn't hold up the save. After 8 s, `printed` was empty and FILE still held "old". After a SIGTERM it ended 30 s later with no report in either, though both could have taken it. `2>&1 | { sleep 8; cat; }`, which is what a pager does, gave "Out of time after 8s". So does Ctrl-S on its terminal, with no gaps at all: with `-w 0 -t 1500ms` on the backup tree, nothing was saved until Ctrl-Q. NOTES.md names only the 30 s.
2. **A FILE that's locked by `chattr` passes the trial, and fails only after the whole survey.** As root on ext4, run `chattr +i out/r.txt`, and then `treesize --save out/r.txt backup`. The report can't be saved there, so the ticket asks for exit code 2, with no survey and no report. It surveyed the whole tree, printed the report, said "the report wasn't saved: access is denied", and exited with 3. It does the same after `chattr +a out/r.txt`, or `chattr +a out`. With the last, each such run also left two hidden `.saving~` files in `out`, though "a run that ends with a report leaves no other file behind".
3. **A signal just as the survey starts is reported as "Out of time".** Start `treesize -w 0 backup`, with no time limit, and send SIGTERM within the first 4 ms. It should end by that signal, and any report should begin "Interrupted". In 11 of 1,500 runs it printed "Out of time" and exited with 4. With `--save` it was 12 of 1,500. Later signals were always handled rightly.

### What the claims permit
These slips were made together in a copy, and every claim was still proved. README.md now names the first two as only tested, and already named the third.
- A range counts as within `--within` when it's three times as wide. The claim on `--settle-branches` shares `Estimate.is_within` with the code.
- No listed branch is ever counted as unsettled, so a run that's cut short doesn't exit with 4 for them.
- A failed save is passed back from its thread as a success.

### For the owner to decide
NOTES.md or README.md already names each of these.
- **One huge home among many small ones is missed, with exit code 0.** With 20,000 small homes and one that held three quarters of the files, 29 of 30 default runs settled, and all 29 missed on every measure. With `--settle-branches`, none of 30 missed, and it read 19% of the files in place of 4%. The alternative is to reach every top-level folder by default.
- **`--settle-branches` can exit with 0 when it hasn't done its job.** With `-n 0 -t 400ms` on 150,000 homes, it ran out of time with most of them unreached. The report says so, but a script sees success. The alternative is exit code 4.
- **A big branch can be missing from a settled list.** On the mail tree, 2 of 40 `--settle-branches` runs left one of the three biggest users out of their ten rows. The alternative is more descents for each runner-up.
- **A branch that goes late in a run can stay listed as settled.** The biggest was moved away about 70% of the way through 20 `--settle-branches` runs. Two kept its row and exited with 0. The alternative is to look at each listed folder once more before the report.
- **A hung save outlasts the time limit.** With the rename stalled for 6 s, `-t 500ms` printed on time, but ended 6 s later. So nightly runs could pile up on a dead mount. The alternative is to give up after a while, with exit code 3.
- **Another hard link to FILE keeps the old report,** with no warning, so a colleague who reads it by that name never sees a new one. The alternative is to refuse a FILE that has other names.
- **Whether FILE is inside the tree is judged only at the start.** When `out` was replaced by a link to a folder during a run, the report was saved in that folder, which could be in the tree. The alternative is to judge it again before the save, which it now does.

## 2027-01-07, a second review, of a busy machine, wide folders and deep trees
Tried on a release build, on 4 cores and a warm disk cache, looking where the last review didn't. Its three bugs weren't tried again. These all held:
- On 40 random trees on ext4 and tmpfs, with hard links inside and outside and folders of about 256 and 512 names, all 466,764 rows matched a plain walk. Half of the runs had `openat2` and `statx` refused, as on an old kernel.
- In 300 runs with a folder and a symbolic link being swapped, nothing behind the link was counted. In 40 runs with temporary folders coming and going, every range for the tree's files held.
- The mounts that were already here were named and skipped. A run took 375,000 gaps in under 3 s, and a stopped run answered once it was continued.
- `--save` kept ACLs and attributes, and under `ulimit -f` it failed as the ticket asks. FILE was refused when it was inside the tree by way of a link or `..`.
- `--check-ranges 20 --seed 777 -w 100` passed.

New mounts, network file systems and other users still weren't tried. Besides the backup tree, the bugs use these trees.

| Tree | What's in it |
|-|-|
| `homes` | 150,000 homes, each with three folders of one file |
| `spool` | 1,000 homes, each with 20 folders of one file, and one flat folder of 1,500,000 files |
| `wide` | 20 folders of 75,000 files, with names of 34 bytes |
| `mail` | 60 hard-linked snapshots of a mail folder of 300,000 files, with names of about 60 bytes |

### Bugs
The second now gets a warning in the report, as the owner asked, and the others have been fixed.
1. **When the machine gets busy, the answer is late, or is lost.** Rule 7 promises low priority and also an answer within 2 s of a signal or the time limit. Start a run, and 2 or 3 s later start some `while :; do :; done` loops from the same shell, at the usual priority. Send SIGTERM 2 s after that. The table has the time from the signal to the report. In a lost run it ended after 31 s, with nothing on standard output, though that was being read. With `--save`, FILE still held "old". The time limit is late too: with 4 loops, `-t 4s --settle-branches homes` ended after 12 s, and `-t 4s -w 0 -d 8 -n 100 backup` after 28 s. Runs that had read little, or had few branches, were on time.

   | Run | No loops | 4 loops | 8 loops |
   |-|-|-|-|
   | `-w 0 homes` | 0.02 s | 2 s | 5 s |
   | `--settle-branches homes` | 0.2 s | 7 and 11 s | 24 s |
   | `-w 0 -d 8 -n 100 backup` | 0.2 s | 16 and 17 s | lost, 3 times in 3 |

2. **A run that's cut short while it lists a wide folder leaves that folder out, and so leans low.** Run `treesize --plain -n 0 -t 300ms --seed N spool`, for N from 0 to 59. By rule 1 the figures should average 1,520,000 files wherever the run is cut short, and the owner has decided that this covers unsettled ones. They averaged 1.3% of that, and the highest was 3.4%. With `-t 600ms` they averaged 71%, and with `-t 1s`, 100%. So it lasts as long as the listing does. With each `getdents64` slowed by 5 ms, three runs with `-t 10s` each gave about 20,000 files, after at most 7 descents. No call hung, and the folder isn't a rare find, since each of those met it within 8 descents. The figure is called unsettled, but the only reason given is "too few descents".
3. **Once wide folders fill the cache, a run takes minutes where seconds would do.** `treesize --cache 128 mail` took 117 s to estimate, and had counted 0.6% of the files. That's longer than counting all 18,000,000, which took 86 s with `--cache 1`. With no options it took 59 s, and with `--cache 4096` it took 9 s. On `wide`, `--cache 16` took 25 s in place of 1 s, and 48 s in place of 2 s with `-w 0`, though `--cache 1` counts it all in 5 s. Each size that was tried from 3 to 48 took 14 s or more. NOTES.md allows a slower estimate from a full cache, but a sample shouldn't cost several full counts, and more cache shouldn't make a count ten times slower.
4. **The report says that no descent reached folders which many did.** `treesize --cache 16 --seed 1 -n 20 wide` ends with "No descent reached 14 top-level folders", and gives them no rows. strace shows that each of the 14 was opened 87 times or more. Of 2,000 descents among 20 equal folders, it should say that they were forgotten for lack of cache, or list them. As it is, a user would think that more descents are needed. With no options, `mail` says the same of 16 folders.

### For the owner to decide
- **A full count that runs out of time can exit with 0.** `-w 0 -t 3s homes` did so with a fifth of the files read, since the estimate had settled. README.md allows that, but it also advises `--within 0` against rare large files, and a script can't tell that it didn't get one. The alternative is exit code 4 whenever `--within` wasn't met.
- **A very deep tree takes time in the square of its depth.** With three small folders beside each level, 5,000 levels took 5 s, and 20,000 took 70 s, where `du` took under 1 s. The counts were right. It isn't listed as a bug, since only a runaway copy would make such a tree. The alternative is to keep a deep folder open between rounds.
- **A survey updates the access times of the folders that it reads,** as `du` does, though rule 5 says that nothing in the tree is changed. Files' times aren't touched. It could upset a job that clears out folders by when they were last used. The alternative is `O_NOATIME`, where the user is allowed it.
- **`--check-ranges` ignores `--time-limit` without a word.** With `-t 1s` it was still running after 8 s, and it takes minutes. The alternative is to refuse the pair, as with `--save`.
