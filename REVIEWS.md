# Reviews

## 2027-01-08, at 4e59bfd
No wrong figure, wrong mark or panic was found.

### For the owner to decide
1. **A list costs well over the report once a few dozen of the best places are kept.** The ticket asks for about the report's time and memory, and README said that it took thousands to break that. With `-n 400000000`, the report takes 0.2 s and 13 MB. A list with a `--keep` for each row of `--tidy --top 60` takes 0.6 s and 73 MB, and for the best 100, 1 s and 141 MB. Under `STET_MEMORY=100M` both are refused, though the report runs under 32M, and the refusal suggests a smaller `--depth`, which can't help. A volunteer who keeps adding listed places to `--keep` gets there in six rounds. On the usual disk, keeping 100 takes only 0.07 s and 17 MB. README now gives the real figures.
2. **`--tidy` says "none", with no warning, for a folder that it couldn't read.** `--tidy /home/kofi/photos-2` prints "none" and exits 0, while `--as-root` finds a place of 15.8 GiB there. The ticket only wants the note when a listed row is marked, but someone who's handed this list can't tell it from a tidy folder's.
3. **Keeping one folder hides all the rest of a place that holds it** (the open question in NOTES.md). `-n 200000 -s 6 --tidy --keep /backups/day-7 --keep /home --keep /site --keep /spool` says "none". Yet the other six days would free 4.3 GiB together, more than any place outside the backups, and one folder in day 1 frees 99.5 MiB by itself.

### What was tried
- About 38,000 reports, lists and plans on 1,583 disks of up to 200,000 names, on 1 to 16 threads, each compared byte for byte with text worked out from `--list`. They had empty disks, locks, loosely spelled paths, and kept and deleted folders that repeat, nest or are unreadable.
- 40 disks of 20 million to 4 billion names, compared with a separate model that reads one name at a time: every row to depth 3, the owners, the best 200 places, and lists with up to 30 kept folders.
- 1,200 more disks of up to 400 million names, where the list had to be the report's table, at another depth and on other threads.
- Empty, huge and non-UTF-8 paths, files given as folders, paths behind locks, clashing options, the largest numbers, and a full or closed output.
- Lists with a `--top` of up to 100 million, under limits of 32 MB to 1 GB. None went over its limit. For a report, a list and a plan, the limit at which refusals start was the same on 1, 4 and 64 threads.
- On 4 billion names, a plan of 15,000 paths took 2 s, and `--tidy --top 100000` took 33 s and 5.3 GB.

All runs were on a machine with AVX-512.

## 2027-01-08, a second review, at ead0262
No bug was found. The first review's three questions are still open.

### For the owner to decide
1. **Two folders after one `--keep` give a list of places inside the second.** `-n 200000 --tidy --keep /home/ann /home/kofi` offers ten places, all in `/home/kofi/`, and exits 0. So does `--keep /home/{ann,kofi}` in bash. The second path is read as FOLDER, which the ticket allows, but nothing in the list says so. A volunteer who meant to keep both would pass around the opposite of what they wanted. A plan refuses the same slip.
2. **"Held by" can leave out a holder, with no `+` or note anywhere in the plan.** `-n 200000 -s 22 --delete /backups/day-4/papers-2` lists five days. With `--as-root` it lists six, and the missing `/backups/day-2/` comes second, with 1.9 GiB of the 2.0 GiB that's still used. So deleting all five listed holders would give back almost none of that. "Not listed" can be short too: `-n 462672 -s 1973262 -d 6 --delete /home/kofi/papers-2/cache-6` says 7, unmarked, where root finds 15. NOTES.md allows both, but the ticket for plans says that a figure without `+` is exact, and such a plan looks complete.
3. **One `--keep` can be enough for the first review's question 1.** With `-n 200000000 -s 257`, the report takes 0.09 s and 10 MB, and `--tidy --keep /home` takes 0.18 s and 29 MB. Under `STET_MEMORY=32M` the report runs and the list is refused. That was the worst of 144 disks, whose median was a quarter more memory. Keeping `/backups` and `/spool`, as in the ticket, never took a fifth more.

### What was tried
- Odd disks, picked from millions of seeds: backups that are flat folders, half of the homes' names in flat folders, and over a quarter of the disk behind locks. Sizes included powers of two, and those where the site ends beside one.
- About 9,300 plans and 4,600 reports on a FOLDER, mostly on those disks, compared byte for byte with a new model that reads one name at a time. About 450 of the plans were on a million names or more, and four were on 4 billion. They ran on 1 to 256 threads, at depths from 0 to 2^56, in both the usual build and one made with `--no-avx512`.
- 1,460 lists against that model, in the AVX2 and release builds.
- The unmarked lines of 1,460 plans, and the unmarked folder rows of 365 reports, against `--as-root`. The only figure that differed was "not listed".
- The build from before `--tidy`, on 144 disks. Reports and plans have the same text, and took the same time in all.
- The lowest memory limit that each of 70 runs accepts, on 1 to 64 threads, and the deepest reports, plans and lists under 8 GB. None went over its limit or panicked.
- A slow pipe that doesn't block, stopping and resuming, interrupts, an output file that's cut short, repeated options, and bad values of `STET_CORES` and `STET_MEMORY`.

Processors without AVX2, and those that aren't x86-64, are still untried.
