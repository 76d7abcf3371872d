# Notes

## Open questions about the spec
There are none.

The owner has decided these, and README.md gives the limits.
- An unsettled figure may not lean low. Rule 1 stands.
- No figure goes below what has been counted, even where that lifts the average.
- A settled range may miss rare large files, and the report warns of that. The default is `--within 10`.
- The true size of a changing tree is what a full count would come to, with each folder as it was when it was read. Unreported changes, and hard links that come or go, are limits, as rules 2 and 6 word them.
- Wide folders may take it past `--cache`.
- A branch is a folder from 1 to `--depth` levels below the top. One that isn't listed may be bigger than one that is, and a listed figure that's unsettled tends to be high.
- Three names are three files. A top that's a symbolic link is refused.
- It may count parts outright, so long as rule 1 holds.
- A run with neither `--depth` nor `--settle-branches` may give a wider range than it used to, where rule 9 needs that.
- Rule 5 outranks `--save`, so a FILE inside the tree is refused, as in `treesize --save report.txt .`. One on another file system below the top isn't in the tree, and is allowed.
- The reviews' other findings stay as limits.

## Rules that must always hold
1. The estimate doesn't lean high or low, however lopsided the tree is and wherever the run is cut short, except that no figure goes below what has been counted, even where that lifts the average, and that a folder whose listing is cut short may be left out. From 10,000 listed names, the report names such a folder and gives that number, even if its listing has hung. It tends to get better the more has been read, and a tree that's read to the end gets its exact count.
2. A range that's called settled holds the true figure at least 19 times in 20, unless some of the data is in places too rare for the descents to have met several times, or the tree changes without a report, as above. No range goes below what has already been counted.
3. While a few descents dominate the total, I'm told that it's unsettled, and the program doesn't stop by itself.
4. A folder that vanished or couldn't be read is reported, never passes for an empty one, and from then on a settled range is for the tree without it.
5. Nothing behind a symbolic link or on another file system is counted, and nothing in my tree is changed.
6. Each name of a hard-linked file counts as one file, with an equal share of its size and its space. So while its number of names stays the same, those are never counted more than once, and are counted in full only if all of its names are in the tree and can be read.
7. All reading of the tree is at niceness 19, and busy programs lose at most 5% of their processor time to it. Once the top is open, a signal or the time limit gets me its best answer so far within 2 s, even if the disk hangs, the machine is busy or nobody reads standard error.
8. Once read to its end, a row has just the figures that a full count of that folder alone would give.
9. At every level, listed rows that are settled hold their true figures 19 times in 20, with rule 2's exceptions, even though they were picked for looking biggest.
10. A gap marks every listed folder that it takes something from, and no other. That includes a partly read folder inside one that vanishes.
11. With `--settle-branches`, "Done" never comes with an unsettled row. The extra reading doesn't make the whole tree's figure lean, or its range less honest, and a branch that's lost doesn't keep it waiting.
12. At any moment, even after `kill -9`, the FILE of `--save` is as it was before the run, or holds this run's whole report, in the same bytes as standard output. When one of the two fails, the other still gets the report.
13. Without `--save`, it writes no file.

## Other rules that a user would notice
- A file is anything but a folder, so symbolic links, pipes and devices count, each at its own size.
- Allocated space includes the folders' own blocks. Apparent size doesn't.
- Each folder is counted as it was when it was read, even in an `exact` figure, and every final report says so.
- If a folder vanishes after part of it was read, that part stays counted, and the rest is a gap. A file that vanishes between being listed and being inspected is a gap too.
- When a partly read folder is lost, or an unread one vanishes, a guess at what was left in it is taken off the estimate, and widens the range. If such losses pass a quarter of the range's upper half, that estimate starts again, and is unsettled until it has enough new descents. The report's number of descents still includes the old ones.
- A folder that's denied or mounted over when it's first tried may have been so all along. So nothing is taken off for it, but the bottom of the range drops by up to twice a guess at its size. If many were closed during the run, the figure itself stays too high for a while.
- A mount point is named as skipped, and isn't a gap. That includes a bind mount of a folder, and anything with a device number of its own, such as a Btrfs subvolume.
- The report names the first 10 gaps and the first 10 mount points. Standard error names them all, even with `--quiet`.
- An estimate is unsettled until it has 2,000 descents (200 for a branch). It's also unsettled if its five heaviest descents lift it by over 5%, or did so at any time in the later half of its descents.
- A range's top is `?` under 30 descents, if the count has overtaken the range, or if no descent has found any of that measure. So a tree with no allocated space at all never settles.
- A run stops once the whole tree is settled, and its three ranges have been within `--within` for the later half of the descents. It waits for the branches only with `--settle-branches`: until each listed row has been read to its end or is settled and within `--within`, and every folder that could have been listed has been reached or reported.
- If a listed branch is unsettled when a `--settle-branches` run is cut short, the report says how many are, and a run that's out of time exits with 4.
- `--settle-branches` runs as usual until the whole tree meets its rule, and only then turns to the branches, from the top down. Those descents are in the report's number, but they don't move the figures of the folders that they start inside. If they show that a branch holds much more than was seen, the top of those folders' ranges rises, and they may need more descents of their own. A branch that goes after it has settled may not be noticed.
- Where over eight settled folders could have taken each settled row's place, the bottom of its range may be lower.
- With `--settle-branches` it reaches every top-level folder even with `-n 0`. If it runs out of time with every row settled, it exits as it would without the option, even if some are too wide or some folders are unreached.
- Folders side by side go by allocated space, then by apparent size, both in whole bytes, and then by the bytes of the name. Links, mount points and folders that couldn't be read at all get no row, and nor does a folder that's mounted over when it's partly read.
- "No descent reached" counts the unreached folders directly inside the top, or inside a listed branch above the deepest level. Where a wide folder's listing doesn't say which names are folders, it leaves out those that haven't been inspected, though `--settle-branches` reaches them. A folder that a descent read, and that a full cache then forgot, is counted in another sentence, which suggests a larger `--cache`. One whose reading was interrupted or left behind counts as unreached, unless the report names it or a folder in it as partly listed.
- After 200 descents, and once they seem to have read half of the tree, it also counts parts outright if that looks quicker than settling, as it always does with `--within 0`. Descents still do about a third of the reading, except in a long, thin chain of folders, and the number in the report leaves the counting out.
- A partly listed folder that the report names isn't a gap, and isn't among those that no descent reached. If its listed names are over 5% of the files estimated for a row that contains it, that row is unsettled, and its ranges end in `?`. Each such folder is judged by itself. If it's the top, the figures are "unknown".
- An interrupted round's descents aren't used as samples, though what they read is counted.
- Each branch is estimated separately, so the branches needn't add up to the whole.
- Running estimates come after 1 s, and then at gaps that double up to a minute. They keep that schedule to within 2 s, even while a call hangs. Their figures change only between rounds, so on a slow disk they may repeat.
- `--cache` is approximate, and one folder's names are always held whole. It leaves out the round in hand, which usually takes a few MiB, but holds the names of up to a few hundred wide folders. From three quarters full, descents are mostly forgotten and each round also counts, and over the limit it only counts. It also only counts while the forgotten reading, with its listing, comes to over half of a full count plus a quarter of what has been counted. So no cache size takes over twice as long as a count with `--cache 1`. Counting may then begin before half of the tree has been read, and descents are fewer, so the estimate improves more slowly. It covers the deeper branches, but those that may be listed are always kept.
- With no signal or time limit, it waits for a call that hangs, and reads no more than the rest of that round meanwhile. After a signal or the limit, it waits only half a second more. The job that made the call is then left behind, and all of its parts stay unread: they aren't gaps, and nothing that contains them is `exact`.
- Opening the top, adding up what was read, and writing and saving the report keep the starting priority. If the adding up has to share a processor, the run rests between rounds, so that it takes about a sixtieth of the machine's time.
- A second Ctrl-C ends the program with no report, and so does an output that takes nothing for 30 s after a signal.
- `--save` tries FILE before the top is opened, by writing a hidden file beside it and removing that. It refuses a FILE that this user may not write, or whose group can't be kept. It also refuses one that's mounted by itself, or that's another user's in a sticky folder, since those can't be replaced.
- FILE is looked up by its name again at the end, and the save fails if it's no longer a regular file or a new name, or is now inside the tree, even if the top has been moved. A failed save exits with 3 even after a signal.
- The saved report is a new file, so other hard links to the old one keep the old report. Another user's file becomes this user's, unless that's root.
- Standard output and FILE don't wait for each other, but the program ends only when both are done. So if FILE's disk hangs, the report is printed on time, and the program then waits: past the time limit, or for 30 s after a signal.
- Standard error holds up neither the survey nor the save. The report comes after all that was sent there, unless it takes nothing for a second, or a signal or the time limit has come. Then the report goes ahead, so under a pager that's given both outputs, it can be among the gaps.
- What standard error hasn't taken waits in memory, outside `--cache`, and the program ends only once it's written, or 30 s after a signal. A running estimate is skipped while the last one is still waiting.
- A run that's killed as it tries or saves FILE may leave a hidden file beside it, which the next run removes.
- `--check-ranges` needs at least 20 runs, and exits with 1 if under 95% of a tree's settled ranges held, for any one measure. While that could be chance, it doubles that tree's runs, until it has made 1,000 or more. Each tree is surveyed as usual, as with `--within 0`, and by sampling alone. A check with no settled range says "not checked", which makes it exit with 1 only if all three of a tree's checks say so.
