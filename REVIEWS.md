# Reviews

## 2027-01-08, at 4e59bfd
No wrong figure, wrong mark or panic was found.

### For the owner to decide
1. **A list costs well over the report once a few dozen of the best places are kept.** The ticket asks for about the report's time and memory, and README said that it took thousands to break that. With `-n 400000000`, the report takes 0.2 s and 13 MB. A list with a `--keep` for each row of `--tidy --top 60` takes 0.6 s and 73 MB, and for the best 100, 1 s and 141 MB. Under `STET_MEMORY=100M` both are refused, though the report runs under 32M, and the refusal suggests a smaller `--depth`, which can't help. A volunteer who keeps adding listed places to `--keep` gets there in six rounds. On the usual disk, keeping 100 takes only 0.07 s and 17 MB. README now gives the real figures.
2. **`--tidy` says "none", with no warning, for a folder that it couldn't read.** `--tidy /home/kofi/photos-2` prints "none" and exits 0, while `--as-root` finds a place of 15.8 GiB there. The ticket only wants the note when a listed row is marked, but someone who's handed this list can't tell it from a tidy folder's.
3. **Keeping one folder hides all the rest of a place that holds it** (the open question in NOTES.md). `-n 200000 -s 6 --tidy --keep /backups/day-7 --keep /home --keep /site --keep /spool` says "none". Yet the other six days would free 4.3 GiB together, more than any place outside the backups, and one folder in day 1 frees 99.5 MiB by itself.

### What was tried
- About 38,000 reports, lists and plans on 1,583 disks of up to 200,000 names, on 1 to 16 threads, each compared byte for byte with text worked out from `--list`. They had empty disks, locks, loosely spelled paths, and kept and deleted folders that repeat, nest or are unreadable.
- 40 disks of 20 million to 4 billion names, compared with a separate model that reads one name at a time: every row to depth 3, the owners, the best 200 places, and lists with up to 30 kept folders.
- 1,200 more disks of up to 400 million names, where the list had to be the report's table, at another depth and on other threads.
- Empty, huge and non-UTF-8 paths, files given as folders, paths behind locks, clashing options, the largest numbers, and a full or closed output.
- Lists with a `--top` of up to 100 million, under limits of 32 MB to 1 GB. None went over its limit. For a report, a list and a plan, the limit at which refusals start was the same on 1, 4 and 64 threads.
- On 4 billion names, a plan of 15,000 paths took 2 s, and `--tidy --top 100000` took 33 s and 5.3 GB.

All runs were on a machine with AVX-512.
