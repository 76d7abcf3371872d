# treesize

treesize estimates the size of a huge, changing folder tree on Linux, for when a full count would take too long. It gives the number of files, their apparent size and the space allocated to them, with a range for each, for the whole tree and for its biggest subfolders.

It works by making descents. A *descent* starts at the top and goes into one subfolder after another, chosen at random, until it reaches the bottom. What it finds is scaled up by the odds of getting there, and many descents together give an estimate. Whatever has been read is counted exactly, so a run that goes on long enough ends with a full count.

It never follows a symbolic link or crosses into another file system. It reads at the lowest priority (niceness 19), and busy programs lose under 5% of their processor time to it.

## A first run
These Bash commands build the program, make a tree of 100,001 files that takes about 160 MiB, and measure it.

    stet release -o out/treesize
    mkdir -p tmp/demo/{mail/{1..300},home/{1..100}}/{1..100} tmp/demo/etc
    for user in tmp/demo/mail/*; do truncate -s 20K $user/{1..100}/{a,b,c}; done
    for user in tmp/demo/home/*; do truncate -s 1M $user/{1..100}/a; done
    echo hello > tmp/demo/etc/motd
    out/treesize --seed 1 tmp/demo

The report begins like this, and goes on with some notes. Your figures may differ a little, since they depend on the file system and on the order in which it lists names. The files here are sparse, so they take far less space than their apparent size.

    Done after 0s and 2,696 descents, having read 5,857 files in 3,094 folders.
    ALLOCATED             APPARENT              FILES                STATE    FOLDER
    160 MiB (155-166)     11.2 GiB (10.6-12.0)  102k (97-108)        settled  tmp/demo
    119 MiB (116-122)     1.72 GiB (1.68-1.77)  90.3k (88.3-92.6)    settled  tmp/demo/mail
    39.5 MiB (39.1-39.8)  9.76 GiB (9.68-9.85)  10.00k (9.91-10.09)  settled  tmp/demo/home
    8.00 KiB              6 B                   1                    exact    tmp/demo/etc

## Measuring your own tree
    treesize /backup                      # stops once the ranges are settled and within 10%
    treesize --time-limit 90m /backup     # the same, but answers before lunch
    treesize --within 0 --plain /backup   # counts everything, and prints whole numbers
    treesize -d 3 -n 5 /backup            # lists the five biggest subfolders, three levels down
    treesize --settle-branches /home      # goes on until each listed subfolder is within 10% too
    treesize --save backup.txt /backup    # also replaces backup.txt with the report

Running estimates go to standard error, and the report goes to standard output. Ctrl-C or the time limit gets you the best answer so far within 2 s, even if the disk hangs or the machine is busy. The program reads on every core, unless you set `STET_CORES=1`. To have it use only idle disk time, start it under `ionice -c3`. `--help` lists all the options.

With `--save FILE`, the same report also goes to FILE, even if the run is cut short. FILE is replaced in one step and keeps its permissions. It has to be outside the tree, and to be a regular file or a new name in a folder that exists. That's tried before any of the tree is read.

## Reading the report
The first line says whether the run was done, out of time or interrupted. The first row is the whole tree. The others are its biggest *branches*, which are the folders from 1 to `--depth` levels below the top. Each branch is followed by its own biggest subfolders, and its row covers everything in it. Running estimates list only the first level. Each figure has its range in brackets, and `?` means that there's no saying how high it may be.

| State | Meaning |
|-|-|
| exact | All of it was read. |
| settled | The range is meant to hold the true figure at least 95% of the time. |
| unsettled | The figure may be far too low, as when a few descents dominate it, there have been too few, or a big folder was only partly listed. |
| with gaps | Something in it vanished or couldn't be read. The report names these *gaps*, and the figures leave them out. |

A run waits only for the whole tree to settle, so branches may still be unsettled. With `--settle-branches`, it also waits until each row has been read to its end or is settled and within `--within`, and until it has reached every folder that could have been listed.

Each name of a hard-linked file counts as one file, with an equal share of the size. So names outside the tree pull the estimate down.

| Exit code | Meaning |
|-|-|
| 0 | The whole tree's figures are settled or exact. |
| 1 | They're settled or fully counted, but there are gaps. |
| 2 | The program couldn't start, and has said why. |
| 3 | The report couldn't be printed or couldn't be saved. |
| 4 | The time ran out before the figures settled. With `--settle-branches`, that includes the listed branches. |

After a signal, the program prints its report and then ends by that signal.

## Limits
### What can give a wrong figure
- **Rare large files or folders can be missed, even by a settled range with exit code 0.** A range allows only for the kinds of thing that descents have met several times, whatever share the rarer ones hold. On a tree with one huge home among many small ones, or a few disk images, every run may miss. In trials on 200,000 folders, ranges held with a large file in one folder in 700, and could miss with one in 2,000, even where those files were only 5% of the bytes. A branch settles on a tenth as many descents, so it can miss commoner things. `--settle-branches` reaches every top-level folder, but only `--within 0` rules this out.
- **Each folder is counted as it was when it was read,** even in an `exact` figure. Anything moved, linked, removed or resized during the run can be missed or counted twice, and a range allows only for the changes that were reported. A branch that goes after it has settled can keep its row. A file that gains or loses hard links can count for more or less than its size.
- **A run that's cut short while it lists a huge folder may leave that folder out.** Once 10,000 names have been listed, the report names the folder and gives their number, even if the listing has hung. If that's over 5% of the files estimated for a row that contains it, the row is unsettled and its ranges end in `?`. A folder whose listing ended just before the run was cut short can be left out with no warning.
- **An early estimate is often far off,** and is more often too low than too high.
- **No figure is below what has been counted.** So if one rare file holds much of the tree, runs that have already counted it are too high on average, by up to a fifth in trials.
- **The list of branches goes by estimates.** A folder that isn't listed may be bigger than one that is, even with `--settle-branches`. Listed figures that are unsettled tend to be high, since they're picked for looking big. Folders that a full cache has forgotten have no row, so the report counts them and suggests a larger `--cache`.

### What can mislead a script
- A run that's out of time exits with 0 if its figures had settled, even with `--within 0`, or with `--settle-branches` and folders still unreached. Its report begins "Out of time".
- A signal in a run's first few milliseconds can be reported as "Out of time", with exit code 4.

### Time and memory
- Wide folders can take the program past `--cache`, since it holds all the names of each one that it's reading. So can a very long list of rows, at about 1 KB each. If the cache can't hold every folder that could be listed, `--settle-branches` may count most of the tree.
- A very deep tree takes time in the square of its depth, or more. That's about 5 s for 5,000 levels of short names, and 70 s for 20,000.
- Enough load can make a very long report late. One of 15 MB took about 1 s with two busy loops for each core, and 2 to 3 s with eight. The process can take a second or more to go after that.
- Opening the top can hang, and so can trying FILE. After any later hang the report is on time, and leaves unread whatever was held up, but the process is gone only once the kernel lets go of that call.
- What standard error hasn't taken waits in memory, and the program doesn't end until it's read, or until 30 s after a signal. The report goes ahead if standard error takes nothing for a second, so under a pager that's given both outputs, it can come among the gaps.

### Saving the report
- Whether FILE is inside the tree is judged at the start and again just before the save, so a link that's swapped in at that very moment goes unnoticed. Another file system below the top is outside the tree. A bind mount of the same file system counts as inside if it's below the top, and as outside if it isn't.
- The saved report is a new file, so other hard links to the old one keep the old report. If one of those is in the tree, its link count goes down.
- A save can still fail at the end, as when the disk has no room for the report, or `chattr` has locked FILE or its folder. Each run may then leave hidden drafts in a folder that's append-only.
- If FILE's disk hangs, the report is printed on time, but the program waits for the save.

### Other limits
- A top that's a symbolic link is refused.
- A run updates the access times of the folders that it reads, as `du` does.
- `--check-ranges` ignores `--time-limit`, and can't be used with `--save`.

## What is proved
The compiler proves each of these rules where it's decided. The code that feeds those decisions and prints their answers is only tested, and nothing is proved about how often a range holds the true figure.

- **Hard links.** Each name counts as one file, and gets an equal share of the size and the space, to within a billionth of a byte. So a file never counts more than once, and counts in full if all of its names are read. That needs its link count to be true and to stay the same.
- **Ranges.** The bottom of a range is never below what has been counted, or above the estimate. An estimate is unsettled once a few descents are judged to dominate it, or once a partly listed folder is judged to matter to it, and in the second case its range has no top. Making those judgments is only tested.
- **Stopping.** The rule for stopping never accepts an unsettled estimate. With `--settle-branches`, it also refuses while a listed row is unsettled or judged too wide, or a folder that could have been listed is unreached. Judging the width, making the list, counting those folders and ever stopping are only tested.
- **States and exit codes.** A row is `exact` only for a finished count with no gaps, and is `with gaps` whenever a gap was counted in it. The exit code is 0 only if the whole tree is settled or exact with no gaps. With `--settle-branches`, it's 4 if any listed branch was found to be unsettled. Finding those is only tested.
- **Adding up.** The whole tree's count grows by exactly what the reading threads hand in, with nothing twice and nothing dropped. The exception is a descent that's forgotten to save memory, which is never one that found a gap. Every gap that they hand in is counted and passed on to be reported. The tree is finished only when nothing is waiting to be read, and unless something is reported, a part stops waiting only by being counted. Descents that were under way together when one was interrupted aren't used in the whole tree's estimate. It's only tested that the threads read each name once and notice each gap, and that their figures go to the right branch.
- **Other file systems.** The check refuses anything with a different device number. Spotting a bind mount is only tested.
- **Priority.** Each reading thread asks for niceness 19 before it takes any work. The thread that reports doesn't ask, either before a survey or during it.
- **Answering.** The code that keeps time and writes the report makes no call on the tree's files. It leaves standard error to a thread of its own, as the reading and saving threads do, and waits for that thread before the program ends. When it answers a signal, it prints the report before it ends by that signal. That it gets to answer, and on time, is only tested.
- **Saving.** The tree is opened only if the trial of FILE passes. FILE's folder is written to only after a check has said that FILE is outside the tree. The same text is sent to be printed and to be saved, even if one of the two fails, and it's saved only by Stet's own all-or-nothing save. If the save is reported to have failed, the exit code is 3. What the trial and the check catch, and passing the text and the outcome between threads, are only tested.
- **Checking the ranges.** `--check-ranges` calls a set of settled ranges honest just when there are some and at least 95% of them held. Several sets pass together just when one is honest, and each of the rest is honest or empty.

Two more rules are checked as the program runs. It can read only the folder that you name and FILE, and can change only FILE and a hidden draft beside it. It also stops with a panic if a part of the tree would be recorded twice, or overwritten in the cache while it's still needed.

## What is only tested
- **Settled ranges hold the true figure.** You can try that with `treesize --check-ranges 20`, which takes about five minutes. It measures nine made-up lopsided trees of about 500,000 folders in three ways each, and scores the ranges at the end, on the way and when a run is cut short. Each measure has to hold 95% of the time, except for the sizes of `needle` and `few_giants`, which hide rare large files. It covers only the first level of branches. Other tests cover deeper levels, branches that look alike, `--settle-branches`, and folders that go during a run.
- **Estimates average to the true size,** and on trees that hide nothing, they do so when a run is cut short too. The ranges narrow as more is read.
- **Full counts are right.** Every row, and their order, match a plain walk on generated trees, and totals match `du` and `find` on real ones. A seed gives the same report on one core as on five.
- **Nothing is lost without a word.** Links aren't followed, mounts aren't entered, and folders that vanish, are swapped, are denied or fail are reported. No file is counted twice as they do, and a gap marks just the rows that it takes something from. Partly listed, unreached and forgotten folders are reported as described above.
- **The report comes on time** after a signal or the time limit, even while calls on the disk hang, busy loops run or nobody reads standard error. All reading is at niceness 19, and a busy loop loses at most 5% of its time.
- **FILE is the old report or the whole new one,** through kills, power cuts, disk errors and two runs at once. One that can't be used is refused, and one that comes to be inside the tree isn't saved.
- **Time and memory stay in bounds.** A full count's time is in step with the size of the tree, the cache stays near its limit, and no size of cache makes a run read over twice as much as a plain count.

Bind mounts, failing calls, power cuts, sticky folders and a full disk are tested only on a simulated disk.

## Speed
These figures are from 4 cores and a warm disk cache. A backup tree of a million files in 270,000 folders is counted in full in about 3 s and under 20 MB, which is about as quick as `du`. It takes 6 s on one core. When a run on it is cut short at 35-40% of the files, the median error in allocated space is 6%, and at 65-70% it's 3%. On a mail tree of 300 users, a default run reads about 12% of the files, and `--settle-branches` about 21%.

## For programmers
Descents are made in *rounds*. A round's reading is split into *jobs* for the workers, while one thread, the *lead*, adds up what they found, keeps time and reports. Once counting the rest looks quicker than sampling, rounds also *sweep* unread parts from end to end. NOTES.md has the rules that a change has to keep.

| In src/ | What it does |
|-|-|
| goal, aiming, budget | These decide when to stop, how much each round does, and what the cache's limit changes about that. |
| planning, exploring, survey | These divide a round into jobs, do a job, and take in what it found. |
| series, scope, branches | These hold the statistics, for the whole tree and each branch. |
| threads, answering, crew, notices, saving | These start the threads, and are the lead, the workers, standard error and `--save`. |

`stet prove --thorough` and `stet test --thorough --scripts` make the checks above. The scripts in slow/ take minutes each, and repeat some of them on trees of full size. They also measure the figures under Speed.
