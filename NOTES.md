# Notes

## Open questions
- **Does a folder's apparent size count a file once for each name?** It does here, as a file manager would show it. `du` counts it once.
- **Who pays for a shared file?** Its owner pays for all of it, once, even if other people have names for it. It could be split among them instead.
- **What makes a place good to tidy?** Ranking by freeable size alone would list /home, a home and its largest subfolder, which are the same bytes three times. So a place is a folder that frees at least twice as much as deleting its subfolders one at a time would, and isn't inside another such folder.

## Rules that must always hold
1. Each file counts once in the grand total, and once for its owner, however many names it has.
2. A folder's freeable size has a file's bytes exactly when all of that file's names are inside the folder.
3. I'm never promised space that I wouldn't get. A file with a name that couldn't be seen is freeable from nowhere.
4. An unreadable folder, and every folder above it, is marked as incomplete. A figure without the mark is exact.
5. The order of the walk and the number of threads never change the report.
6. No place to tidy is inside another, so deleting them all frees at least their sum.
