# whodu: who is using the disk

Makes up a community server's disk, walks it on every core, and shows who is using it and what deleting each folder would really free. One file can have names in several people's folders. It counts once, and only a folder that has all of its names frees it. The program reads no real files.

    stet build -o whodu
    ./whodu                          # a disk with 20 million names
    ./whodu --depth 1 --top 3        # a shorter report, which is shown below
    ./whodu /home/ann --bytes        # one folder, with exact sizes
    ./whodu -n 50000000 --seed 7     # another disk
    ./whodu --as-root                # read the locked folders too
    ./whodu -n 300 --list            # every entry of a small disk
    ./whodu --tidy --keep /backups   # just the places to tidy, without the backups
    ./whodu --delete /home/ann --delete /home/bo   # what they'd free together
    ./whodu --help

## The report
```
Walked 18,476,651 names in 1,323,632 folders.
    11.3 TiB+ used by 15,341,681 files, counting each once
    13.9 TiB+ apparent, counting each name
    63.1 GiB  not known to be freeable, in 72,806 files with a name that wasn't seen

Folders
    freeable      apparent          names  folder
    11.2 TiB+     13.9 TiB+    18,476,651+ /
     9.4 TiB+     10.1 TiB+    12,032,197+ /home/
     1.3 TiB+      1.4 TiB+     1,662,906+ /site/
   465.5 GiB+      2.3 TiB+     2,781,548+ /backups/
    19.8 GiB      19.8 GiB      2,000,000  /spool/

Owners
        used        shared          files  owner
     1.9 TiB+     69.4 GiB+     2,175,174+ jun
     1.3 TiB+     41.2 GiB+     1,591,914+ lena
     1.3 TiB+     41.1 GiB+     1,539,490+ web
         ...

Best places to tidy
    freeable      apparent          names  folder
   465.5 GiB+      2.3 TiB+     2,781,548+ /backups/
    50.0 GiB      53.1 GiB         42,618  /home/jun/music-3/music-9/
    36.1 GiB      36.3 GiB          8,932  /home/dara/papers-6/video-6/video-4/

Unreadable folders
  /home/ivo/papers-5/papers-3/cache-5/code-3/
  /home/ivo/papers-5/papers-3/cache-5/cache-4/cache-3/cache-2/cache-3/maps-4/papers-9/
  /home/kofi/photos-2/
  2 not listed

+ is incomplete: unreadable folders may hold more.
```
- **Apparent** counts a file once for each name that it has in the folder.
- **Freeable** is what deleting the folder would give back. A file with a name that's hidden in an unreadable folder is freeable from nowhere.
- **Used** counts each file once, for its owner. **Shared** is the part of that in files with several names.
- **The best places to tidy** are the outermost folders that free at least twice what their subfolders would one at a time. Above, no single day's backup frees much, but all of them together do.
- **`+`** marks a total that's incomplete, because of a folder that couldn't be read.

With a FOLDER, the summary and the owners are still for the whole disk. `--list` prints a line for each entry, with tabs between its kind and path, and a file's identity, number of names, size and owner.

## A list to pass around
`--tidy` prints only the best places to tidy. Add a `--keep` for each folder that nobody should delete.

    ./whodu -n 200000 -s 6 --tidy --top 3 --keep /backups --keep /spool
```
Best places to tidy
    freeable      apparent          names  folder
     3.6 GiB       3.6 GiB             15  /home/eli/video-2/video-1/video-4/video-6/
     3.6 GiB       3.6 GiB             11  /home/kofi/video-3/video-4/maps-2/video-3/cache-3/video-3/video-7/
     3.1 GiB       3.1 GiB             48  /home/ivo/papers-1/video-7/video-1/video-8/
```
- **A place is passed over** if it's a kept folder, is inside one or holds one, and the next best moves up. So `--keep /backups/day-7` takes `/backups/` off the list, since deleting that would delete day 7 too. To look inside such a place, give it as FOLDER, or make a plan.
- Kept folders may repeat, nest or lie outside FOLDER. With none, the places are the report's.
- The note about `+` follows only if a listed row is marked. An empty table says "none", and `--top 0` prints nothing.

FOLDER and the other options work as in the report, except that `--depth` changes nothing. `--tidy` doesn't go with `--delete` or `--list`.

## Plans
Folders that share files free more together than their rows add up to. With `--delete`, it prints a plan in place of the report. Nothing is really deleted.

    ./whodu -n 200000 -s 6 --delete /backups/day-1 --delete /backups --keep /backups/day-7
```
If these folders were deleted
     4.3 GiB+ freed, in 1,523 files
     3.2 GiB+ still used, by 3,642 files with a name that stays
     4.5 MiB  not known to be freed, in 88 files with a name that wasn't seen

Steps
       frees        so far          names  folder
   306.0 MiB     306.0 MiB          4,000  /backups/day-1/
     4.0 GiB+      4.3 GiB+        19,868+ /backups/

Owners
       freed        shared          files  owner
     4.3 GiB+      3.9 GiB+         1,523+ backup

Held by
       holds         alone          files  folder
     3.2 GiB+      3.2 GiB+         3,642+ /backups/day-7/

Unreadable folders
  /backups/day-6/papers-2/code-4/

+ is incomplete: unreadable folders may hold more.
```
Each `--delete` is a step, in the order given. It removes the names in its folder, except those that are already gone or are inside any `--keep` folder. Both options can be repeated, and steps may nest.
- **The summary** counts each file that's seen to lose a name, once. It's *freed* if all of its names were seen and removed, *still used* if one that was seen stays, and otherwise *not known to be freed*.
- **Steps** has the bytes whose last name each step removes, their running total, and how many names it removes. Reordering the steps changes only this table.
- **Owners** has the freed files.
- **Held by** shows where the still-used files have names left. A name counts for the folder that holds it `--depth` levels below the root, or for its own if that's shallower. A file counts once in each such folder, and **alone** is the part with no name left anywhere else, seen or unseen. It lists the `--top` that hold the most, and `--top 0` leaves it out.
- **Unreadable folders** has just those that the plan deletes.
- **`+`** marks the first step that deletes an unreadable folder, and all later ones, along with the freed and still-used lines, the owners and the holders. It also marks a holder that's itself incomplete, and the still-used line if any file is not known to be freed.

`--delete` doesn't go with FOLDER or `--list`, and `--keep` needs a `--delete` or `--tidy`.

## Exit codes
It exits with 1 if a folder is missing or behind a lock, or the report, list or plan won't fit in memory, 2 for a bad option, and 3 if output was lost. A closed pipe, as with `| head`, ends it quietly with 141.

## How it works
| In src/ | What it does |
|-|-|
| tree, made_up, listing | What a walk may ask of a tree, and a disk that works out any entry from a seed |
| reading, shapes, sizes, blocks, albums, snapshots | Parts of made_up that read the same folders and files in bulk, with vectors |
| walk, tally | A thread reads up to about a million entries, and then deals its subfolders and slices of giant folders to idle threads |
| numbering, outline | Number the folders so that each is followed by all that's inside it, whatever order they were found in |
| shards, chains, runs, settlement, shared_file, survey | Gather each shared file's names in one of 128 shards, credit it to the lowest folder that has them all, and add up |
| tidying, unfolding, grafting, places, report | Choose the places to tidy, and print |
| fates, effects, plan, plan_report | Find the step that removes each folder's names, go through the shards again to see which files that frees, and print the plan |
| memory | What each job and folder is taken to need |
| rules, figures, plan_figures, promises, proofs/ | What the figures have to be, in the words that the claims use, and the lemmas |

Two things keep it small:
- **Folding.** Every folder is visited, but a small one that won't be shown in detail keeps only its totals. It's read again if it may hold one of the best places to tidy.
- **Bundles.** Files that were linked together, such as an album, go through their shard as one, and are split only where their names fall in different folders. A file whose names are all read in one visit needs no shard.

On four cores with AVX-512, the usual report on 400 million names takes about 0.14 s and 14 MB, and twice as long with only AVX2. A large `--depth` or `--top` keeps more folders, and takes up to about 14 bytes a name on a large disk. The walk and the unfolding add up what they keep, and give up before that's more than the machine has. A plan of a dozen folders takes up to about a fifth more time and memory than the usual report. A list takes about what the report does. But if thousands of the best places are kept one by one, it has to look as far down as a `--top` of thousands would.

## What's proved, and what's tested
Each stage has its own proof, and no one claim runs from the disk to the printed report. The proofs are about runs that finish without a panic.

### Proved
**The walk.** However jobs overlap, dealing out slices loses no entry and repeats none. Unless its folder is folded, each subfolder in a slice is recorded, and is flagged exactly when it can't be opened.
- *Where it stops:* it's about the walk's record of which slices it has visited. That a visit reads just that slice's files is only tested, and so is which folders may be folded. That the work is spread over the cores, and that `--threads` limits them, is only checked by hand.

**Reading the homes, the site and the spool in bulk.**
- It finds exactly the names that the plain entries link. Each other name counts as one file, with the plain size for its topic, and the wrapping sums are exact.
- A linked file has just as many names as it says.
- A file that skips the shards has all of its names in that visit, and is counted only at its lowest name, with its own size. No other code may call `Tally.add_enclosed`.
- An album that goes to a shard as a bundle is sighted with the right files, sizes and number of names.
- The end of the site only breaks up the albums that it could cut through.
- *Where it stops:* each name's topic and owner, the sightings of files that are read one at a time, the folders inside a folded one, and all reading of the backups are only tested. So is that a folded folder has no lock inside, apart from the arithmetic of the quick test for one. That no linked name is then dropped is checked by counting.

**Shared files.** Packing and sharding lose no sighting and repeat none. Then, through grouping, cutting bundles and merging credits:
- Each file that was sighted counts once in the grand total, and once for its owner.
- A folder frees it exactly when all of its names were seen inside that folder. If one wasn't seen, it's freeable from nowhere.
- *Where it stops:* this supposes that the sightings are true of some list of files, and a file in that list has one bundle. That real walks' sightings are like that is only tested.

**The survey's figures.**
- Each folder's names, apparent size and freeable size, each owner's figures and the grand total are exactly what the visits counted, plus what the shared files are due. A folded folder stands for all that are inside it.
- What a folder frees beyond its subfolders, which the places to tidy are chosen by, agrees with those figures.
- A folder is incomplete exactly when the walk flagged it, or one inside it.
- Two walks that find the same folders number them the same. If they make the same visits and sightings, in any order, they have the same totals, owners' figures and marks.
- *Where it stops:* that walks on different numbers of threads do make the same visits is only tested, by comparing their reports.

**Places to tidy.**
- They're the best in the survey by the rule above, in order, and none is inside another.
- Just those that are a kept folder, are inside one or hold one are passed over. So no folder is inside both a listed place and a kept folder.
- Putting an unfolded folder in its place keeps every other folder's figures and marks, and gives the kept folders their new numbers. Unfolding keeps the owners' figures, and unless it's refused for memory, it doesn't stop while one of the best places is folded.
- If none is, they're the places that a survey of every folder would give, even in a tie.
- *Where it stops:* the last supposes that the two surveys agree outside the folded folders, that no kept folder is folded or inside one that is, and that a folded folder is credited with all that it frees, which is no less than any folder inside it does. That's only tested. So are finding the kept folders from their paths, and passing their numbers on from one stage to the next.

**Plans.**
- A folder's names are removed by the first step that holds it, unless a kept folder holds it too.
- A sighted file is freed exactly when all of its names were seen and removed, and then for one step and for its owner. Each one that loses a name counts once, as freed, still used or not known.
- Each step's and owner's figures are what the visits counted in the folders that go, plus what the sighted files are due. Each holder has its own figures right, and they're in order.
- Reordering the steps changes nothing about a sighted file but which step frees it. One step, with nothing kept, frees it exactly when the report says that its folder does.
- A step is incomplete exactly when it, or an earlier one, deletes a folder that the survey has as unreadable.
- *Where it stops:* this supposes the same of the sightings as above. Finding the folders from their paths is only tested. So is that no folded folder hides one of them or a holder, that no holder is missing or repeated, which unreadable folders are listed, and that a figure without `+` is exact.

**Printing.** A cell ends in `+` exactly when it's given as incomplete, and tenths of a unit are rounded down. Which figure and mark go in which cell, and the rest of the text, are only tested.

### Checked on every run
If one of these fails, the program panics before it prints anything.
- Each job is finished once.
- Each folder has a number of its own, under its parent and in the disk's order.
- Outside the backups, each range of names that's read in bulk comes to just that many, including those of files that skip the shards.
- In a shard, a file's names agree about its owner and their number, and there are no more than it says.
- A folder that's unfolded has the totals that it had when it was folded.
- In a plan, the names that one job read either all go or all stay.

### Tested
- Generated trees are walked in shuffled orders, and compared with a plain version that works on paths. So are their reports, with folding, and parts of made-up disks of up to 4 billion names.
- Each of their folders is deleted, locks or not, to see that it frees what was promised.
- The command's report on a generated folder is compared with the plain version's. So are the folders, topics and locks inside a folded one.
- Lists for generated trees, with each folder kept in turn, are compared with the report's places, with and without folding. A plan that spares the kept folders has to free all that a listed place promises.
- Plans for generated trees and disks are compared with a plain version too. They're also carried out behind the locks, to see that they free what was promised, and that their unmarked lines are exact.
- Scripts in test/ run the built program on real threads. One compares reports on 50 million names from 1 to 16 threads, and the other works out every folder's and owner's figures again from a listing of a million, and compares a folded report with one that has every folder. Both check lists and plans too, and one runs each on the largest disk.
- slow/memory.py, which is run by hand, compares the refusals with the memory that 200 reports, 100 plans and 100 lists really take.
