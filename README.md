# treesize

Estimates the size of a huge, changing folder tree on Linux from random descents, when a full count would take too long. It gives the file count, apparent size and allocated space, with ranges, for the whole tree and its biggest branches.

    stet release -o out/treesize           # builds it
    out/treesize /usr                      # samples until the ranges are settled and within 10%
    out/treesize --time-limit 90m /usr     # the same, but answers before lunch, even if the disk hangs
    out/treesize --within 0 --plain /usr   # counts everything, and prints whole numbers
    out/treesize -d 3 -n 5 /usr            # lists the five biggest subfolders, three levels down
    out/treesize --settle-branches /home   # goes on until each listed branch is within 10% too
    out/treesize --save usr.txt /usr       # also replaces usr.txt with the final report
    out/treesize --check-ranges 20         # checks the ranges on made-up trees, in about five minutes

Running estimates go to standard error, and the report to standard output. Ctrl-C or the time limit gets the best answer so far within 2 s, even on a busy machine or if nobody reads standard error, and whatever a hung disk was holding up stays unread. It reads on every core (`STET_CORES=1` makes that one), at niceness 19. The rest of its work keeps its starting priority, but busy programs lose under 5% of their processor time. To have it use only idle disk time as well, start it under `ionice -c3`. `--help` lists the other options.

    Done after 2s and 16,644 descents, having read 971,750 files in 35,906 folders.
    ALLOCATED             APPARENT              FILES               STATE      FOLDER
    1.07 GiB (1.05-1.11)  63.6 GiB (61.6-67.0)  1.82M (1.80-1.86)   settled    backup
    567 MiB (551-594)     27.4 GiB (25.8-30.1)  435k (418-463)      unsettled  backup/projects
    373 MiB (360-393)     17.7 GiB (16.6-19.5)  284k (272-303)      settled    backup/home
    152 KiB               5.74 MiB              115                 exact      backup/etc

| State | Meaning |
|-|-|
| exact | All of it was read. |
| settled | The range is meant to hold the true figure at least 95% of the time. |
| unsettled | A few descents dominate, there have been too few, or a big folder was only partly listed. It may be far too low. |
| with gaps | Something in it vanished or couldn't be read. That's named, and the figures leave it out. |

A branch is a folder from 1 to `--depth` levels below the top, which is 1 by default and 8 at most. In the final report, each listed branch is followed by its own `--branches` biggest subfolders, and a row covers everything in its folder, listed or not. Running estimates list only level 1.

A run doesn't wait for its branches unless you pass `--settle-branches`. Then it stops only once each row has been read to its end or is settled and within `--within`, and every folder that could have been listed has been reached or reported.

With `--save FILE`, the final report goes to FILE as well as standard output, in the same bytes, whether the run is done, out of time or interrupted. FILE is replaced in one step and keeps its permissions, so even after `kill -9` it's as it was, or holds the whole new report. It has to be a regular file or a new name in a folder that exists, and to be outside the tree. That's tried before the survey, and if it can't be used, the program says why and exits with 2. It's looked at again at the end, and if it's inside the tree by then, the save fails. If one of the two outputs fails at the end, the other still gets the report. `--save` can't be used with `--check-ranges`.

It exits with 0 for a settled or exact answer, 1 if that has gaps, 2 if it couldn't start, 3 if the report was lost or wasn't saved, and 4 if the time ran out before it settled. With `--settle-branches`, that includes the listed branches. After a signal it prints the report, and then ends by that signal.

## How it works
Each descent takes random turns from the top, and divides what it finds by the odds of getting there. What has been read is cached and counted exactly, so only the rest is estimated, and a run that goes on long enough ends with a full count. The odds favor the parts that seem to have most left, and a wide folder's names are sampled in batches. src/series.stet has the statistics.

Descents are made in rounds, whose reading is shared among a thread for each core, while another adds up what they read, keeps time and prints the report (src/crew.stet). On a busy machine, that one rests between rounds (src/priority.stet). Standard error has a thread of its own (src/notices.stet). Once half of the tree seems to have been read, if counting the rest looks quicker than sampling until the ranges settle, each round also sweeps some unread parts from end to end, and its descents estimate what's left. So a small or very lopsided tree often gets an exact answer. src/goal.stet decides that. It also turns to counting when a full cache has had to forget too much of what the descents read.

A branch's estimate comes from the descents that entered it (src/branches.stet). With `--settle-branches`, once the whole tree has met its goal, descents start from the branches that still need them, and one goes into each unreached folder (src/aiming.stet). They aren't used as samples of anything outside, so they can't make the whole tree's figure lean.

## Limits
**What no range can promise:** it only allows for the kinds of thing that its descents have met several times. Large files or folders that are rarer than that can be left out of a settled figure, however many there are and whatever share they hold. On such a tree, every run that settles may miss, as on the made-up `needle` (one file holds half) and `few_giants` (about 20 hold a fifth). In trials on an even tree of 200,000 folders, ranges held with a large file in one folder in 700, and could miss with one in 2,000, even where those files were only 5% of the bytes. A branch can settle on a tenth as many descents, so it can miss commoner things. If the tree may hold a few disk images or dumps, use `--within 0`.

- **A run that's cut short while it lists a huge folder may leave that folder out,** and then leans low. That's an exception to the rule that an estimate doesn't lean (rule 1 in NOTES.md). Once 10,000 names have been listed, the report names the folder and gives their number. If that's over 5% of the files estimated for a row that contains it, the row is unsettled, and its ranges end in `?`. There's no such warning for a folder whose listing had ended, though the figures leave that out too if the run was cut short in the same round.
- **No figure is below what has been counted.** So if one rare file holds much of the tree, runs that have already counted it lean high on average: by up to a fifth on `needle`, in the last quarter of a count.
- **Each folder is counted as it was when it was read,** even in an `exact` figure. Anything moved, linked, removed or resized during the run can be missed or counted twice, and a range allows only for the changes that were reported.
- **A hard-linked file's shares go by its number of names** when each is read. If names come or go during the run, it can count for more or less than its size. Three names are three files.
- **Wide folders can take it past `--cache`,** since a round holds all the names of each folder that it lists.
- **A full cache forgets folders that descents have read.** Those have no row, so the report counts them, and suggests a larger `--cache`.
- **One huge home among many small ones can be missed, with exit code 0,** like any rare folder. `--settle-branches` reaches every top-level folder.
- **Exit code 0 doesn't mean that the run finished its job.** One that runs out of time exits with 0 if its figures had settled, even with `--within 0`, or with `--settle-branches` and folders still unreached. Its report begins "Out of time".
- **A branch that goes after it has settled can keep its row.**
- **A folder that isn't listed may be bigger than one that is,** since the list goes by estimates. That's so even with `--settle-branches`, which may have given it only one descent.
- **Listed figures that are unsettled tend to be high,** since they're picked for looking big.
- **A very long list can take it past `--cache`.** The rows to be listed are always kept, and take about 1 KB each as the report is written. With a cache that's too small to hold every folder that could be listed, `--settle-branches` may count most of the tree.
- A top that's a symbolic link is refused.
- A very deep tree takes time in the square of its depth, or more: about 5 s for 5,000 levels of short names, and 70 s for 20,000.
- A survey updates the access times of the folders that it reads, as `du` does.
- `--check-ranges` ignores `--time-limit`.
- A signal in a run's first few milliseconds can be reported as "Out of time", with exit code 4.
- The report is written at the starting priority, so enough load can still make a very long one late. One of 15 MB took about 1 s with two busy loops for each core, and 2 to 3 s with eight. The process can take a second or more to go after that.
- What standard error hasn't taken waits in memory, and the program doesn't end until it's read, or until 30 s after a signal. The report goes ahead if standard error takes nothing for a second, so under a pager that's given both outputs, it can come among the gaps.
- **`--save` refuses a FILE inside the tree,** since a survey never changes the tree. Another file system below the top is outside it. That's judged at the start and again just before the save, so only a link that's swapped in at that very moment goes unnoticed. It goes by paths and device numbers, so a bind mount of the same file system counts as inside if it's below the top, and as outside if it isn't.
- The saved report is a new file, so other hard links to the old one keep the old report. If FILE is a hard link to a file in the tree, saving over it lowers that file's link count.
- A save can still fail at the end, as when the disk has filled up, or never had room for a long report, or when `chattr` has locked FILE or its folder. Each run may then leave hidden drafts in a folder that's append-only. If FILE's disk hangs, the report is printed on time, but the program waits for the save.
- Opening the top can still hang, and so can trying FILE. After a later hang the report is on time, but the process is only gone once the kernel lets go of that call.

## Speed
slow/time.sh makes a backup tree of a million files in 270,000 folders, with homes and hard-linked snapshots, and times it. From a warm cache on 4 cores, the default survey and `--within 0` each count all of it in about 3 s and under 20 MB. One core takes 6 s, and `du` about 3 s. Most of that time is in the kernel, and in the runtime's check of each call on a file.

With `--depth 3` a full count takes about as long. On slow/mail_tree.py's 300 users, a default run reads about 12% of the files, and `--settle-branches` about 21%. slow/branches.py checks both options on those two trees.

slow/full_size.py tries a busy machine, a slow listing and small caches on trees of that size. On 20 folders of 75,000 files, no `--cache` from 3 to 48 takes much longer than a count with `--cache 1`.

slow/cut_short.py cuts runs on that tree short. These are medians for its allocated space, as shares of the true figure.

| Files read | Error | Range's width |
|-|-|-|
| 35-40% | 6% | 38% |
| 65-70% | 3% | 23% |

## What's proved
**Single decisions.** The code that feeds them and prints their answers is only tested.
- Each name of a hard-linked file counts as one file, and gets an equal share of its size and its space, to within a billionth of a byte. So those never count more than once, and count in full if all of its names are read. That needs the file's link count to be true, and to stay the same during the run.
- The bottom of a range is never below what has been counted, or above the estimate.
- Once it judges that a few descents dominate, the estimate is unsettled, and the rule for stopping never accepts an unsettled one. Making that judgment is only tested.
- With `--settle-branches`, the rule for stopping says "not yet" while a listed row is unsettled or judged wider than `--within`, or a folder that could have been listed is unreached. Judging a row's width, making the list, counting those folders and ever getting there are only tested.
- A row is `exact` only for a finished count with no gaps, and is `with gaps` whenever a gap was counted in it.
- A survey's exit code is 0 only if the whole tree is settled or exact, with no gaps. Its branches may still be unsettled. With `--settle-branches`, the code is 4 if any listed ones were found to be. Finding them is only tested.
- The check for another file system refuses anything with a different device number. Spotting a bind mount is only tested.
- A row that has been put in doubt by a partly listed folder is unsettled, and its ranges have no top. Noticing the folder, and picking the rows, are only tested.
- Each worker asks for niceness 19 before it takes a job. The thread that answers doesn't ask before the survey begins, or as it surveys and reports. What that costs other programs is only tested.
- When it answers a signal, it prints the report before it ends by that signal. That it gets to answer is only tested: a second Ctrl-C, or an output that's blocked for 30 s, ends it with no report.
- With `--save`, it tries FILE first, and opens the tree only if that trial passes. What the trial catches is only tested, and a FILE that passes can still fail at the end.
- It writes to FILE's folder, for the trial or the save, only after asking whether FILE is inside the tree and being told no. That the answer is right is only tested.
- It sends the same text to be printed and to be saved, even if one of the two fails. The text is saved whole or not at all, by Stet's own all-or-nothing save. If told that the save failed, it exits with 3, even after a signal. The save has its own thread, and passing the text there and the outcome back is only tested.
- The code that keeps time and writes the report makes no call on the tree's files. Neither it, the workers nor the saving thread writes to standard error. It waits for the thread that does before it ends. That the report is on time, and that every notice gets written, are only tested.
- `--check-ranges` calls a set of settled ranges honest just when there are some and at least 95% of them held. Several verdicts together pass just when one is honest, and each of the rest is honest or had no ranges.

**Adding up what was read.** Each round's reading is split into jobs, whose findings are then added up.
- The whole tree's count grows by exactly what the jobs counted, with nothing twice and nothing dropped. The exception is a descent that's forgotten to save memory, which adds nothing, and is never one that found a gap.
- Every gap that a job names is passed on to be reported, and the number of gaps is the number passed on.
- The whole tree is finished only when nothing is waiting to be read. In a round that reports nothing, a part stops waiting only by being counted.
- An interrupted round adds no descents to the whole tree's estimate.

These proofs stop at what a job hands in. It's only tested that a job reads each name once and notices each gap, that a folder which goes after it was listed is reported, that findings go to the right branch, and that a branch is finished only when all of it has been read. Nothing is proved about how often a range holds the true figure.

## What's checked as it runs
- The runtime lets it read only the folder that you name and the FILE of `--save`. It can change nothing but that FILE, and the hidden draft beside it.
- It stops with a panic if a part would be recorded twice, or if a place in the cache would be used again while it still has parts.

## What's only tested
- Estimates average to the true size for a given number of descents. On the made-up trees that hide nothing, they also do when a run is cut short, and the ranges narrow as it reads. An early one is often far off, and is more often too low than too high, since rare high ones make up the average.
- Settled ranges hold the true figure. `--check-ranges` surveys nine made-up trees of about 500,000 folders as usual, with `--within 0`, and by sampling alone. It scores the ranges at the end, on the way, and as if a tenth of the rounds that sweep had been cut short. Each measure has to hold 95% of the time, except for the sizes of `needle` and `few_giants`. If fewer held but that could be chance, it makes more runs before it decides. A check with no settled range says "not checked", and a tree fails if all three do. slow/ranges.sh runs it 100 times over, and the tests run smaller versions, one of which really interrupts sweeps.
- Settled rows hold their true figures at the deeper levels too, and when they're picked from many that look alike. `--check-ranges` covers only level 1, without `--settle-branches`.
- On the mail tree, `--settle-branches` leaves the whole tree's figure as it was, and makes its range no narrower. The range allows for a big user that only the extra descents met.
- Full counts, of the whole tree and of each branch at any depth, and the order of the rows, match a plain walk on generated trees. Totals match `du` and `find` on real ones. A seed gives the same report on one core as on five.
- On trees that break during a survey, each round reports all the gaps that it met, no file is counted twice, and in the end each file is counted or is in a reported gap. A gap marks just the rows that it takes something from.
- Once all the folders that went during a survey have been reported, settled ranges hold what's left. Until then, they can be too high.
- Links aren't followed, mounts aren't entered, and folders that vanish, are swapped, are denied or fail are reported. Bind mounts and failing calls are tested only on a simulated disk.
- A full count's time stays in step with the size of the tree, however many branches are listed.
- Signals, the time limit and the running estimates, even while a job hangs on a simulated machine, or strace holds up each kind of call on a real disk. They're also tried beside busy loops, and with standard error unread or read slowly.
- Each listing and inspection is at niceness 19, and a busy loop loses at most 5% of its time.
- A partly listed folder is named from 10,000 names, and unsettles just the rows that it's over 5% of.
- The numbers of unreached and forgotten folders match what a made-up tree saw being read.
- The saved file is the old report or the whole new one, through kills, power cuts and disk errors on a simulated disk, and with two runs at once. It keeps its mode, and no other file is left. A hung tree or an unread output doesn't hold up the save, and a hung save doesn't hold up the printing.
- A FILE that can't be used, or is inside the tree, is refused. One that comes to be inside isn't saved, even if the tree has been renamed. Sticky folders, mounts and a full disk are tested only on a simulated disk.
- The cache's limit, and that no size of cache makes a run read over twice as much as a plain count.
