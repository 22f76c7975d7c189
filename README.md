# whodu: who is using the disk

whodu shows the volunteers who run a community server who is using its disk, and what deleting each folder would really free. That isn't obvious, because one file can have names in several people's folders. whodu counts such a file once, and says that a folder frees it only if all of its names are inside.

The disk is made up from a seed, so the program never reads or deletes a real file. It walks that disk on every core.

## Running a report
Build the program with `stet build -o whodu`. This command then reports on a disk with 200,000 names.

```
$ ./whodu --names 200000 --seed 6 --depth 1 --top 3
Walked 199,079 names in 15,046 folders.
   128.4 GiB+ used by 167,258 files, counting each once
   162.4 GiB+ apparent, counting each name
    64.4 MiB  not known to be freeable, in 224 files with a name that wasn't seen

Folders
    freeable      apparent          names  folder
   128.3 GiB+    162.4 GiB+       199,079+ /
   104.2 GiB+    111.2 GiB+       131,304+ /home/
    15.8 GiB      16.8 GiB         20,000  /site/
     7.7 GiB+     34.1 GiB+        27,775+ /backups/
   201.2 MiB     201.2 MiB         20,000  /spool/

Owners
        used        shared          files  owner
    16.3 GiB+    624.2 MiB+        18,010+ gus
    15.8 GiB+    296.9 MiB+        18,808+ web
    15.5 GiB+    348.2 MiB+        15,156+ kofi
    14.2 GiB+    418.5 MiB+        14,043+ ivo
    14.0 GiB+    190.3 MiB+        15,191+ jun
    12.8 GiB+    627.2 MiB+        16,008+ hana
     7.8 GiB+      7.2 GiB+         5,518+ backup
     6.9 GiB+    221.6 MiB+        10,819+ lena
     6.8 GiB+     45.6 MiB+         3,112+ eli
     6.3 GiB+    525.7 MiB+        11,052+ farah
     4.9 GiB+    565.9 MiB+         8,168+ dara
     4.2 GiB+    152.6 MiB+         5,007+ bo
     1.7 GiB+    152.2 MiB+         5,490+ chidi
   383.7 MiB+     52.4 MiB+           876+ ann
   201.2 MiB+          0 B+        20,000+ mail

Best places to tidy
    freeable      apparent          names  folder
     7.7 GiB+     34.1 GiB+        27,775+ /backups/
     3.6 GiB       3.6 GiB             15  /home/eli/video-2/video-1/video-4/video-6/
     3.6 GiB       3.6 GiB             11  /home/kofi/video-3/video-4/maps-2/video-3/cache-3/video-3/video-7/

Unreadable folders
  /home/farah/papers-2/mail-4/
  /home/farah/music-4/music-8/cache-1/
  /home/gus/papers-3/video-4/video-2/video-4/code-2/music-3/
  3 not listed

+ is incomplete: unreadable folders may hold more.
```

- **Freeable** is what deleting the folder would give back. A file with a name that's hidden in an unreadable folder is freeable from nowhere.
- **Apparent** counts a file once for each name that it has in the folder.
- **Used** counts each file once, for its owner. **Shared** is the part of that in files with several names.
- **The best places to tidy** are the outermost folders that free at least twice what their subfolders would one at a time. Above, no single day's backup frees much, but all of them together do.
- **`+`** marks a total that's incomplete, because a folder couldn't be read. `--as-root` reads those folders too.

With no options, the disk has 20 million names. To look at one folder, give it as FOLDER, as in `./whodu /home/ann`. The summary and the owners are then still for the whole disk. `--bytes` shows exact sizes, `--list` prints every entry of the disk, and `--help` describes all the options.

## Making a list to pass around
`--tidy` prints only the best places to tidy. Give each folder that nobody should delete its own `--keep`, and put any FOLDER first.

```
$ ./whodu --names 200000 --seed 6 --tidy --top 2 --keep /backups/day-7
Best places to tidy
    freeable      apparent          names  folder
     3.6 GiB       3.6 GiB             15  /home/eli/video-2/video-1/video-4/video-6/
     3.6 GiB       3.6 GiB             11  /home/kofi/video-3/video-4/maps-2/video-3/cache-3/video-3/video-7/

Passed over for holding a kept folder
  /backups/

Not searched: 5 unreadable folders.
```

A place is passed over if it's a kept folder, is inside one or holds one, and the next best moves up. Here, deleting `/backups/` would delete day 7 too. To look inside such a place, give it as FOLDER, or make a plan. The folders that weren't searched may hide better places.

## Planning to delete several folders
Folders that share files free more together than their rows add up to. Each `--delete` is a step of a plan. It removes the names in its folder, except those that are already gone or are inside a `--keep` folder.

```
$ ./whodu --names 200000 --seed 6 --delete /backups/day-1 --delete /backups --keep /backups/day-7
If these folders were deleted
     4.3 GiB+ freed, in 1,523 files
     3.2 GiB+ still used, by 3,642 files with a name that stays
     4.5 MiB  not known to be freed, in 88 files with a name that wasn't seen

Steps
       frees        so far          names  folder
   306.0 MiB     306.0 MiB          4,000  /backups/day-1/
     4.0 GiB+      4.3 GiB+        19,868+ /backups/

Owners
       freed        shared          files  owner
     4.3 GiB+      3.9 GiB+         1,523+ backup

Held by
       holds         alone          files  folder
     3.2 GiB+      3.2 GiB+         3,642+ /backups/day-7/
    56.6 MiB  may also be held elsewhere, in 124 files with a name that wasn't seen

Unreadable folders
  /backups/day-6/papers-2/code-4/

+ is incomplete: unreadable folders may hold more.
```

A file is freed by the step that removes its last name, and **Owners** says whose the freed files are. A file that loses one name and keeps another is still used. **Held by** shows which folders have the names that are left, and **alone** is the part with no name anywhere else.

[NOTES.md](NOTES.md) has the finer rules for reports, lists and plans.

## Exit codes and memory
The exit code is 1 if a folder is missing or behind a lock, or if the run won't fit in memory. It's 2 for a bad option, and 3 if output was lost. A closed pipe, as with `| head`, ends the program quietly with 141.

On four cores with AVX-512, a report on 400 million names takes about 0.14 s and 14 MB, and twice as long with only AVX2. A large `--depth` or `--top` takes up to about 14 bytes a name. A plan of a dozen folders takes up to about a fifth more than the report. A list takes about what the report does, but keeping one large folder can triple its memory, and keeping the best 100 places takes five times as long and ten times the memory.

A run that's refused for memory says which options to lower. A plan gets the report's advice, but `--top` doesn't lower a plan's estimate, so try a smaller `--depth` or `--names`.

## How it works
| Modules in src/ | What they do |
|-|-|
| main, arguments, memory | Read the options, choose what to print, and estimate its memory |
| tree, made_up, listing | Say what a walk may ask of a tree, make up a disk, and print its entries |
| reading, shapes, sizes, blocks, albums, snapshots | Read the made-up disk in bulk, with vectors |
| walk, tally | Deal subfolders and slices of giant folders to idle threads, and count their files |
| numbering, outline, addresses | Number the folders in the disk's order, and find their paths |
| shards, gathering, chains, runs | Bring each shared file's names together, for a survey or a plan |
| settlement, shared_file, survey | Credit each file to the lowest folder that has all of its names, and add up |
| tidying, unfolding, grafting | Choose the places to tidy |
| fates, effects, plan | Work out what a plan frees |
| report, list_report, plan_report, layout | Print a report, a list or a plan |
| rules, figures, plan_figures, promises, proofs/ | Say what the figures have to be, and prove it |

A small folder that won't be shown in detail is *folded*, which means that only its totals are stored. It's unfolded if it may hold one of the best places. The walk counts a file at once if it's unshared, or if all of its names are read together. Any other file is *sighted*: the walk records each name that it sees, and the file is counted afterwards. An album of files that were linked together is sighted as one *bundle*.

## What's proved, and what's only tested
`stet prove` checks the proofs. Each covers one stage, in runs that finish without a panic, and the later stages start from what the walk brought back. No proof runs all the way from the disk to the printed page.

### Proved
- **Walking.** Sharing out the work loses and repeats no part of a folder. Outside folded folders, each subfolder is recorded, and is called unreadable exactly when it can't be opened.
- **Reading, outside the backups.** Reading in bulk finds the same shared names as reading singly, and counts every other name as one file, with an exact sum of their sizes. A shared file has as many names as it says. It's counted at once only if they're all read together, and never twice. A sighted album has the right files, sizes and number of names.
- **Totals.** Each total is what the walk counted, plus its sighted files. Each of those counts once in all and once for its owner, and a folder frees it exactly when all of its names were seen inside. A folder is incomplete exactly when it, or one inside it, was found to be unreadable. Doing the same pieces of work in another order changes none of this.
- **Places to tidy.** They're the best by the rule above, in order, and none is inside another. Just those that overlap a kept folder are passed over. Each of them is named once, in rank order, unless it's within what's kept. "Not searched" counts just the unreadable folders that were found in FOLDER, outside what's kept.
- **Unfolding.** Unless memory is short, it goes on until none of the best places is folded, and it changes no other folder's figures or marks, and no owner's. Folding then hides no better place, on two conditions that are listed below.
- **Plans.** A name is removed by the first step that holds it, unless it's kept. A sighted file that loses a name counts once, and is freed exactly when all of its names were seen and removed. Each step and each owner frees just its share of those, and of the removed files that were counted at once. Each holder and "may also be held" count just the right files, and the holders are in order. A step is incomplete exactly when it, or an earlier one, deletes a folder that was found to be unreadable.
- **One sighted file in a plan.** Reordering the steps changes only which step frees it. Deleting one folder, with nothing kept, frees it exactly when the report says so. If no lock is deleted, it counts as it would for root, unless it's counted as having a name that wasn't seen.
- **Printing.** A figure ends in `+` exactly when it's handed over as incomplete, and tenths of a unit are rounded down.

### Checked on every run
The program panics before it prints anything unless all of these hold.
- Each piece of work is finished once, and each folder has its own number, under its parent and in the disk's order.
- Outside the backups, reading in bulk counts as many names as it was given.
- A sighted file's names agree about its owner and how many names it has, and no more than that are seen.
- An unfolded folder has the totals that it had when it was folded.
- In a plan, the names in one piece of work all go or all stay. The owners' figures rely on that.

### Only tested
- **Walking and reading.** The rest of what the walk brings back is only tested to be true of the disk. That includes all of the backups, each file's owner, each file's kind (which sets its size), sightings that aren't of albums, the count of folders inside a folded one, and that a thread reads just the files that it was given.
- **Threads.** Tests show that the pieces of work, and so the output, are the same on any number of threads. That the work is spread over the cores, and that `--threads` limits them, is only checked by hand.
- **Paths.** The proofs know folders by number. They don't cover finding the folder that you typed, passing its number between stages, or printing the right path on a row.
- **Folding.** Only tests show that it hides no lock, row, holder, or deleted or kept folder, and doesn't change which places are named as passed over. They also cover the proof's two conditions: folding changes no folder's figures, and a folded folder is ranked by all that it frees.
- **Whole plans.** Only tests show that they agree with the report and when reordered, that a figure without `+` is exact, and that a plan with no warning is what `--as-root` shows. The same goes for the "so far" column, which unreadable folders are listed, and that no holder is missing or repeated.
- **Printing and refusals.** No proof covers which figure and mark go where, the choice of unit, the rest of the text, the command line or the estimate of memory.

### Where the tests are
`stet test --scripts` runs them all, apart from slow/memory.py, which is run by hand to compare the refusals with the memory that's really taken.
- Each module's tests are beside it. They walk generated trees in shuffled orders, compare the results with plain versions, and carry out the deletions to see what's freed. Their shared helpers are in samples.tests, plain.tests and printed.tests.
- src/command/ runs the whole command on a simulated machine, with a file for each kind of output or refusal.
- test/run.sh runs the built program on real threads, on the largest disk and under memory limits. test/oracle.py works out reports, lists and plans again from a listing of a million names.
