# Notes

## Rules that must always hold
1. The estimate doesn't lean high or low, whether or not it's settled, however lopsided the tree is and wherever the run is cut short. It tends to get better the more has been read. There are two exceptions. No figure goes below what has been counted, even where that lifts the average. And a folder whose listing is cut short or hangs may be left out, though from 10,000 listed names the report names it and gives that number.
2. At every level, a range that's called settled holds the true figure at least 19 times in 20, even though its row was picked for looking biggest. The true figure is what a full count would come to, with each folder as it was when it was read. The exceptions are data in places too rare for the descents to have met several times, and changes that aren't reported. No range goes below what has been counted.
3. While a few descents dominate the total, I'm told that it's unsettled, and the program doesn't stop by itself.
4. A folder that vanished or couldn't be read is reported, never passes for an empty one, and from then on a settled range is for the tree without it. A gap marks every listed folder that it takes something from, and no other. That includes a partly read folder inside one that vanishes.
5. Nothing behind a symbolic link or on another file system is counted, and nothing in my tree is changed. That outranks `--save`, so a FILE inside the tree is refused. Without `--save`, no file is written.
6. Each name of a hard-linked file counts as one file, with an equal share of its size and its space. So while its number of names stays the same, those are never counted more than once, and are counted in full only if all of its names are in the tree and can be read.
7. All reading of the tree is at niceness 19, and busy programs lose at most 5% of their processor time to it. Once the top is open, a signal or the time limit gets me its best answer so far within 2 s, even if the disk hangs, the machine is busy or nobody reads standard error.
8. Once read to its end, the whole tree or any other row has just the figures that a full count of that folder alone would give.
9. With `--settle-branches`, "Done" never comes with an unsettled row. The extra reading doesn't make the whole tree's figure lean, or its range less honest, and a branch that's lost doesn't keep it waiting.
10. At any moment, even after `kill -9`, the FILE of `--save` is as it was before the run, or holds this run's whole report, in the same bytes as standard output. When one of the two fails, the other still gets the report.

## Other rules that a user would notice
### What's counted
- A file is anything but a folder, so symbolic links, pipes and devices count, each at its own size. Allocated space includes the folders' own blocks, and apparent size doesn't.
- If a folder vanishes after part of it was read, that part stays counted, and the rest is a gap. A file that vanishes between being listed and being inspected is a gap too.
- A mount point is named as skipped, and isn't a gap. That includes a bind mount of a folder, and anything with a device number of its own, such as a Btrfs subvolume.

### Estimates
- An estimate is unsettled until it has 2,000 descents (200 for a branch). It's also unsettled if its five heaviest descents lift it by over 5%, or did so at any time in the later half of its descents.
- A range's top is `?` under 30 descents, if the count has overtaken the range, or if no descent has found any of that measure. So a tree with no allocated space at all never settles.
- When a partly read folder is lost, or an unread one vanishes, a guess at what was left in it is taken off the estimate, and widens the range. If such losses pass a quarter of the range's upper half, that estimate starts again, and is unsettled until it has enough new descents. The report's number of descents still includes the old ones.
- A folder that's denied or mounted over when it's first tried may have been so all along. So nothing is taken off for it, but the bottom of the range drops by up to twice a guess at its size. If many were closed during the run, the figure itself stays too high for a while.
- Each branch is estimated separately, so the branches needn't add up to the whole. Where over eight settled folders could have taken each settled row's place, the bottom of its range may be lower.
- An interrupted round's descents aren't used as samples, though what they read is counted.

### How long it reads
- A run stops once the whole tree is settled, and its three ranges have been within `--within` for the later half of the descents.
- After 200 descents, and once they seem to have read half of the tree, it also counts parts outright if that looks quicker than settling, as it always does with `--within 0`. Descents still do about a third of the reading, except in a long, thin chain of folders, and the number in the report leaves the counting out.
- `--settle-branches` turns to the branches, from the top down, only once the whole tree has met its rule. It reaches every top-level folder even with `-n 0`, and a folder that's reported counts as reached. Those descents are in the report's number, but don't move the figures of the folders that they start inside. If they show that a branch holds much more than was seen, the top of those folders' ranges rises, and they may need more descents of their own. If the run is cut short, the report says how many listed branches are unsettled. Rows that are only too wide don't change the exit code.
- `--cache` is approximate. It covers the deeper branches, though those that may be listed are always kept. It leaves out the round in hand, which usually takes a few MiB, but holds the names of up to a few hundred wide folders. From three quarters full, descents are mostly forgotten and each round also counts, so the estimate improves more slowly. It only counts while it's over the limit, or while the forgotten reading comes to over half of a full count plus a quarter of what has been counted. So no cache size takes over twice as long as a count with `--cache 1`.
- With no signal or time limit, it waits for a call that hangs, and reads no more than the rest of that round meanwhile. After a signal or the limit, it waits only half a second more. All that the hung job was given then stays unread. That isn't a gap, and nothing that contains it is `exact`.
- Opening the top, adding up what was read, and writing and saving the report keep the starting priority. If the adding up has to share a processor, the run rests between rounds, so that it takes about a sixtieth of the machine's time.

### The report
- Folders side by side go by allocated space, then by apparent size, both in whole bytes, and then by the bytes of the name. Links, mount points and folders that couldn't be read at all get no row, and nor does a folder that's mounted over when it's partly read.
- The report names the first 10 gaps and the first 10 mount points, and standard error names them all, even with `--quiet`. Every final report warns that each folder is counted as it was when it was read, and one with ranges warns of rare large files.
- "No descent reached" counts the unreached folders directly inside the top, or inside a listed branch above the deepest level. That includes one whose reading was interrupted or left behind, but not one that a full cache forgot. Where a wide folder's listing doesn't say which names are folders, it leaves out those that haven't been inspected, though `--settle-branches` reaches them.
- A partly listed folder that the report names isn't a gap, and neither it nor a folder above it is called unreached. Each such folder is judged against the 5% by itself. If it's the top, the figures are "unknown".

### The outputs
- Running estimates come after 1 s, and then at gaps that double up to a minute. They keep that schedule to within 2 s, even while a call hangs, but one is skipped while the last is still waiting to be written. Their figures change only between rounds, so on a slow disk they may repeat.
- Standard error holds up neither the survey nor the save, and what waits for it is outside `--cache`. The report comes after all that was sent there, unless it takes nothing for a second, or a signal or the time limit has come.
- A second Ctrl-C ends the program with no report, and so does an output that takes nothing for 30 s after a signal.
- `--save` tries FILE by writing a hidden file beside it and removing that. It refuses a FILE that this user may not write, whose group can't be kept, that's mounted by itself, or that's another user's in a sticky folder. A run that's killed may leave the hidden file, which the next run removes.
- At the end, FILE is looked up by its name again. The save fails if it's no longer a regular file or a new name, or is now inside the tree, even if the top has been moved, and the exit code is then 3 even after a signal. Another user's FILE becomes this user's, unless that's root. Standard output and FILE don't wait for each other, but the program waits for both, past the time limit or for 30 s after a signal.
- `--check-ranges` needs at least 20 runs, and surveys each tree as usual, as with `--within 0`, and by sampling alone. It exits with 1 if under 95% of a tree's settled ranges held, for any one measure. While that could be chance, it doubles that tree's runs, until it has made 1,000 or more. A check with no settled range says "not checked", which fails only if all three of a tree's checks say so.
