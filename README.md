# whodu: who is using the disk

Makes up a community server's disk, walks it on every core, and shows who is using it and what deleting each folder would really free. One file can have names in several people's folders. It counts once, and only a folder that has all of its names frees it. The program reads no real files.

    stet build -o whodu
    ./whodu                          # a disk with 20 million names
    ./whodu --depth 1 --top 3        # a shorter report, which is shown below
    ./whodu /home/ann --bytes        # one folder, with exact sizes
    ./whodu -n 50000000 --seed 7     # another disk
    ./whodu --as-root                # read the locked folders too
    ./whodu -n 300 --list            # every entry of a small disk
    ./whodu --tidy --keep /backups   # just the places to tidy, without the backups
    ./whodu --delete /home/ann --delete /home/bo   # what they'd free together
    ./whodu --help

## The report
```
Walked 18,476,651 names in 1,323,632 folders.
    11.3 TiB+ used by 15,341,681 files, counting each once
    13.9 TiB+ apparent, counting each name
    63.1 GiB  not known to be freeable, in 72,806 files with a name that wasn't seen

Folders
    freeable      apparent          names  folder
    11.2 TiB+     13.9 TiB+    18,476,651+ /
     9.4 TiB+     10.1 TiB+    12,032,197+ /home/
     1.3 TiB+      1.4 TiB+     1,662,906+ /site/
   465.5 GiB+      2.3 TiB+     2,781,548+ /backups/
    19.8 GiB      19.8 GiB      2,000,000  /spool/

Owners
        used        shared          files  owner
     1.9 TiB+     69.4 GiB+     2,175,174+ jun
     1.3 TiB+     41.2 GiB+     1,591,914+ lena
     1.3 TiB+     41.1 GiB+     1,539,490+ web
         ...

Best places to tidy
    freeable      apparent          names  folder
   465.5 GiB+      2.3 TiB+     2,781,548+ /backups/
    50.0 GiB      53.1 GiB         42,618  /home/jun/music-3/music-9/
    36.1 GiB      36.3 GiB          8,932  /home/dara/papers-6/video-6/video-4/

Unreadable folders
  /home/ivo/papers-5/papers-3/cache-5/code-3/
  /home/ivo/papers-5/papers-3/cache-5/cache-4/cache-3/cache-2/cache-3/maps-4/papers-9/
  /home/kofi/photos-2/
  2 not listed

+ is incomplete: unreadable folders may hold more.
```
- **Apparent** counts a file once for each name that it has in the folder.
- **Freeable** is what deleting the folder would give back. A file with a name that's hidden in an unreadable folder is freeable from nowhere.
- **Used** counts each file once, for its owner. **Shared** is the part of that in files with several names.
- **The best places to tidy** are the outermost folders that free at least twice what their subfolders would one at a time. Above, no single day's backup frees much, but all of them together do.
- **`+`** marks a total that's incomplete, because of a folder that couldn't be read.

With a FOLDER, the summary and the owners are still for the whole disk. `--list` prints a line for each entry, with tabs between its kind and path, and a file's identity, number of names, size and owner.

## A list to pass around
`--tidy` prints only the best places to tidy. Add a `--keep` for each folder that nobody should delete.

    ./whodu -n 200000 -s 6 --tidy --top 3 --keep /backups --keep /spool
```
Best places to tidy
    freeable      apparent          names  folder
     3.6 GiB       3.6 GiB             15  /home/eli/video-2/video-1/video-4/video-6/
     3.6 GiB       3.6 GiB             11  /home/kofi/video-3/video-4/maps-2/video-3/cache-3/video-3/video-7/
     3.1 GiB       3.1 GiB             48  /home/ivo/papers-1/video-7/video-1/video-8/

Not searched: 4 unreadable folders.
```
- **A place is passed over** if it's a kept folder, is inside one or holds one, and the next best moves up. So `--keep /backups/day-7` takes `/backups/` off the list, since deleting that would delete day 7 too. Its other subfolders aren't offered in its stead.
- **Passed over for holding a kept folder** follows the table, if there are any such places, and names each one that isn't itself kept or inside a kept folder. They're in rank order, without figures, and `--top` doesn't limit them. To look inside one, give it as FOLDER, or make a plan.
- **Not searched** counts the unreadable folders that are FOLDER or inside it, apart from those that are kept or inside a kept folder. They may hide better places. It's left out if there are none.
- Kept folders may repeat, nest or lie outside FOLDER. With none, the places are the report's.
- The note about `+` comes last, and only if a listed row is marked. An empty table says "none", and `--top 0` prints nothing.

FOLDER and the other options work as in the report, except that `--depth` changes nothing, and FOLDER can't come straight after a kept path. `--keep /home/ann /home/kofi` is refused, since it looks as if it keeps both. Give each its own `--keep`, or put FOLDER first. `--tidy` doesn't go with `--delete` or `--list`.

## Plans
Folders that share files free more together than their rows add up to. With `--delete`, it prints a plan in place of the report. Nothing is really deleted.

    ./whodu -n 200000 -s 6 --delete /backups/day-1 --delete /backups --keep /backups/day-7
```
If these folders were deleted
     4.3 GiB+ freed, in 1,523 files
     3.2 GiB+ still used, by 3,642 files with a name that stays
     4.5 MiB  not known to be freed, in 88 files with a name that wasn't seen

Steps
       frees        so far          names  folder
   306.0 MiB     306.0 MiB          4,000  /backups/day-1/
     4.0 GiB+      4.3 GiB+        19,868+ /backups/

Owners
       freed        shared          files  owner
     4.3 GiB+      3.9 GiB+         1,523+ backup

Held by
       holds         alone          files  folder
     3.2 GiB+      3.2 GiB+         3,642+ /backups/day-7/
    56.6 MiB  may also be held elsewhere, in 124 files with a name that wasn't seen

Unreadable folders
  /backups/day-6/papers-2/code-4/

+ is incomplete: unreadable folders may hold more.
```
Each `--delete` is a step, in the order given. It removes the names in its folder, except those that are already gone or are inside any `--keep` folder. Both options can be repeated, and steps may nest.
- **The summary** counts each file that's seen to lose a name, once. It's *freed* if all of its names were seen and removed, *still used* if one that was seen stays, and otherwise *not known to be freed*.
- **Steps** has the bytes whose last name each step removes, their running total, and how many names it removes. Reordering the steps changes only this table.
- **Owners** has the freed files.
- **Held by** shows where the still-used files have names left. A name counts for the folder that holds it `--depth` levels below the root, or for its own if that's shallower. A file counts once in each such folder, and **alone** is the part with no name left anywhere else, seen or unseen. It lists the `--top` that hold the most, and `--top 0` leaves it out. It ends with the still-used files that *may also be held elsewhere*, if there are any. Each of those has a name that wasn't seen, and counts once. That line is never marked.
- **Unreadable folders** has just those that the plan deletes.
- **`+`** marks the first step that deletes an unreadable folder, and all later ones, along with the freed and still-used lines, the owners and the holders. It also marks a holder that's itself incomplete, and the still-used line if any file is not known to be freed. The count of holders, as in "7+ not listed", is marked if the still-used line is, or if any files may also be held elsewhere. A plan with no `+` and no such files is just what `--as-root` shows.

`--delete` doesn't go with FOLDER or `--list`, and `--keep` needs a `--delete` or `--tidy`.

## Exit codes
It exits with 1 if a folder is missing or behind a lock, or the report, list or plan won't fit in memory, 2 for a bad option, and 3 if output was lost. A closed pipe, as with `| head`, ends it quietly with 141.

## How it works
| In src/ | What it does |
|-|-|
| tree, made_up, listing | What a walk may ask of a tree, and a disk that works out any entry from a seed |
| reading, shapes, sizes, blocks, albums, snapshots | Parts of made_up that read the same folders and files in bulk, with vectors |
| walk, tally | A thread reads up to about a million entries, and then deals its subfolders and slices of giant folders to idle threads |
| numbering, outline | Number the folders so that each is followed by all that's inside it, whatever order they were found in |
| shards, chains, runs, settlement, shared_file, survey | Gather each shared file's names in one of 128 shards, credit it to the lowest folder that has them all, and add up |
| tidying, unfolding, grafting, places, report | Choose the places to tidy, and print |
| fates, effects, plan, plan_report | Find the step that removes each folder's names, go through the shards again to see which files that frees, and print the plan |
| arguments | Spot a folder that comes straight after a kept path |
| memory | What each job and folder is taken to need |
| rules, figures, plan_figures, promises, proofs/ | What the figures have to be, in the words that the claims use, and the lemmas |

Two things keep it small:
- **Folding.** Every folder is visited, but a small one that won't be shown in detail keeps only its totals. It's read again if it may hold one of the best places to tidy.
- **Bundles.** Files that were linked together, such as an album, go through their shard as one, and are split only where their names fall in different folders. A file whose names are all read in one visit needs no shard.

On four cores with AVX-512, the usual report on 400 million names takes about 0.14 s and 14 MB, and twice as long with only AVX2. A large `--depth` or `--top` keeps more folders, and takes up to about 14 bytes a name on a large disk. The walk and the unfolding add up what they keep, and give up before that's more than the machine has. A plan of a dozen folders takes up to about a fifth more time and memory than the usual report. A list takes about what the report does, but each of the best places that's kept makes it look further down, as a larger `--top` would. Keeping one large folder can take about three times the report's memory. On 400 million names, keeping the best 100 takes five times as long and ten times the memory.

## What's proved, and what's tested
Each stage has its own proof, about runs that finish without a panic. No proof runs all the way from the disk to the printed page.

The rules speak of two kinds of file. A **local** file is counted as soon as it's read, because it has one name, or all of its names are read together. Most files are local. Any other is **scattered**: the walk notes each name that it sees, and the file is counted afterwards.

Three things that many of the rules rely on are only tested:
- **That the walk's counts and notes are true of the disk.** Only the parts under "Reading the disk" are proved. The later rules start from what the walk brought back.
- **Paths.** The proofs know folders by number. They don't cover finding the folder that you typed, passing its number from stage to stage, or printing the right path on a row.
- **That folding hides nothing that's needed,** such as a lock, a row, a holder, or a folder that you delete or keep.

### Proved
**Reading the disk.**
- Sharing the work among threads loses no part of a folder and repeats none.
- Outside folded folders, each subfolder is recorded, and is called unreadable exactly when it can't be opened.
- In the homes, the site and the spool, reading names in bulk finds the same shared ones as reading them singly. Each other name counts as one file, and their sizes add up exactly.
- There, a shared file has just as many names as it says. It's only treated as local if they're all read together, and then it isn't counted twice. An album that's noted as a bundle has the right files, sizes and number of names.
- *Only tested:* all reading of the backups, that a thread reads just the files that it was given, each file's owner, each file's kind (which sets its size), the notes on files that aren't read as an album, and the count of folders inside a folded one. That the work is spread over the cores, and that `--threads` limits them, is only checked by hand.

**The report's figures.**
- Each scattered file counts once in the grand total, and once for its owner.
- A folder frees a scattered file exactly when all of its names were seen inside that folder. If one wasn't seen, no folder frees it.
- Adding up loses nothing and repeats nothing. The figures for each folder, each owner and the whole disk are what the walk counted, plus their scattered files.
- A folder is incomplete exactly when it, or one inside it, was found to be unreadable.
- Doing the same pieces of work in another order changes no total, owner's figure or mark.
- *Only tested:* that the pieces are the same on any number of threads, and so that the report is.

**Places to tidy.**
- They're the best by the rule under "The report", in order, and none is inside another.
- A place is passed over exactly when it's a kept folder, is inside one or holds one. So deleting a listed place removes nothing from a kept folder.
- The places that are named as passed over are just those that hold a kept folder and aren't within one, each once and in rank order. So any other place that keeping takes off the list is within what's kept.
- "Not searched" counts exactly the folders that were found to be unreadable, in FOLDER and outside what's kept.
- The search goes on until none of the best places is folded, unless it's refused for memory. Putting an unfolded folder back changes no other folder's figures or marks, and no owner's.
- Folding then hides no better place, even in a tie, provided that it changes no folder's figures, and that a folded folder is ranked by all that it frees, so that nothing inside it ranks higher.
- *Only tested:* those two conditions, and that folding doesn't change which places are named as passed over.

**Plans.**
- A folder's names are removed by the first step that holds it, unless a kept folder holds it too.
- A scattered file is freed exactly when all of its names were seen and removed, and then for one step and for its owner. Each one that loses a name counts once, as freed, still used or not known.
- What each step and each owner frees is the local files that go, plus the scattered files that are freed. Each holder's figures are right, and the holders are in order.
- "May also be held" counts each still-used file that has a name which wasn't seen, once. If the plan deletes no lock, a scattered file that's neither there nor "not known" counts for just the same figures as if all of its names had been seen.
- Reordering the steps changes nothing about a scattered file but which step frees it. Deleting one folder, with nothing kept, frees it exactly when the report says so.
- A step is incomplete exactly when it, or an earlier one, deletes a folder that was found to be unreadable.
- *Only tested:* that whole plans, with their local files, agree when reordered and agree with the report. So are the "so far" column, that no holder is missing or repeated, which unreadable folders are listed, that a figure without `+` is exact, and that a whole plan with no warning is what `--as-root` shows.

**Printing.**
- A figure ends in `+` exactly when it's handed over as incomplete, and tenths of a unit are rounded down.
- *Only tested:* which figure and mark go where, the choice of unit, and the rest of the text.

### Checked on every run
If one of these fails, the program panics before it prints anything.
- Each piece of work is finished once.
- Each folder has a number of its own, under its parent and in the disk's order.
- Outside the backups, reading in bulk counts just as many names as it was given.
- A scattered file's names agree about its owner and about how many names it has, and no more than that are seen.
- A folder that's unfolded has the totals that it had when it was folded.
- In a plan, the names in one piece of work either all go or all stay. The owners' figures rely on that.

### Tested
- Generated trees are walked in shuffled orders, and compared with a plain version that works on paths. So are their reports, with folding, and parts of made-up disks of up to 4 billion names.
- Each of their folders is deleted, locks or not, to see that it frees what was promised.
- The command's report on a generated folder is compared with the plain version's. So are the folders, topics and locks inside a folded one.
- Lists for generated trees, with each folder kept in turn, are compared with the report's places, with and without folding. A plan that spares the kept folders has to free all that a listed place promises, and a place that drops out has to be named or be within what's kept. With nothing kept, a list that searched everything has to be the same with the locks off.
- Plans for generated trees and disks are compared with a plain version too. They're also carried out behind the locks, to see that they free what was promised, that their unmarked lines are exact, and that one with no warning is the same with the locks off.
- FOLDER is tried at each place in generated command lines for lists. It has to be refused straight after a kept path, and mean the same everywhere else.
- Scripts in test/ run the built program on real threads. One compares reports on 50 million names from 1 to 16 threads, and the other works out every folder's and owner's figures again from a listing of a million, and compares a folded report with one that has every folder. Both check lists and plans too, and one runs each on the largest disk. That one also follows the advice that refused reports and lists get, to see that it helps.
- slow/memory.py, which is run by hand, compares the refusals with the memory that 200 reports, 100 plans and 100 lists really take.
