# Notes

## Open questions
- **Does a folder's apparent size count a file once for each name?** It does here, as a file manager would show it. `du` counts it once.
- **Who pays for a shared file?** Its owner pays for all of it, once, even if other people have names for it. It could be split among them instead.
- **What makes a place good to tidy?** Ranking by freeable size alone would list /home, a home and its largest subfolder, which are the same bytes three times. So a place is a folder that frees at least twice as much as deleting its subfolders one at a time would, and isn't inside another such folder.

## Rules that must always hold
1. Each file counts once in the grand total, and once for its owner, however many names it has.
2. A folder's freeable size has a file's bytes exactly when all of that file's names were seen inside the folder.
3. I'm never promised space that I wouldn't get. A file with a name that couldn't be seen is freeable from nowhere.
4. An unreadable folder, and every folder above it, is marked as incomplete. A figure without the mark is exact, apart from being rounded down for display.
5. The order of the walk and the number of threads never change the report.
6. No place to tidy is inside another, so deleting them all frees at least their sum.

## Other rules
- A folder takes no space of its own, and a file takes exactly its size. There are no symbolic links.
- If any folder is unreadable, every owner's figures are marked, since it could hold anybody's files.
- "Not known to be freeable" only counts files that also have a name which was seen, so it's never marked.
- An unreadable folder isn't an error, so the exit code is still 0.
- Rows that tie stay in the disk's own order, which for folders is that of `--list`.
- The folder that's being reported on is never offered as a place to tidy, and nor is one that frees nothing.
- FOLDER always starts at the root, and extra slashes are ignored. `.` and `..` have no special meaning.
- `--list` takes no FOLDER, and ignores the options that shape the report.
- `--threads` only lowers the number of threads, which is otherwise one for each core.
- A report is refused once an estimate of what it keeps is over the memory limit, which is the machine's, the container's or `STET_MEMORY`. The estimate is on the high side, doesn't depend on the threads, and ignores what other programs are using.
- `--names` is at most 4 billion, so that folders can be numbered in 32 bits. It includes the names behind locks.
