# Notes

## Open questions
None.

## Rules that must always hold
1. Each file counts once in the grand total, and once for its owner, however many names it has.
2. A folder's freeable size has a file's bytes exactly when all of that file's names were seen inside the folder.
3. I'm never promised space that I wouldn't get. A file with a name that couldn't be seen is freeable from nowhere.
4. An unreadable folder, and every folder above it, is marked as incomplete. A figure without the mark is exact, apart from being rounded down for display.
5. The order of the walk and the number of threads never change the report.
6. No place to tidy is inside another, so deleting them all frees at least their sum.
7. A plan frees a file exactly when all of its names were seen and removed, and counts it once. Nothing with a name in a kept folder is freed.
8. Reordering a plan's steps changes only its Steps table, and threads change nothing.
9. Deleting one folder, and keeping nothing, frees just what its row in the report says.
10. In a plan too, a figure without `+` is exact. A plan with no `+` and no "may also be held" line is just what `--as-root` shows.
11. `--tidy` never offers a kept folder, one inside it, or one that holds it. So deleting what it lists removes no name from a kept folder, and frees what the rows say.
12. With nothing kept, `--tidy` lists just the places that the report does.
13. Unless `--top` is 0, a list owns up to every place passed over and every unreadable folder in FOLDER, except those within what I kept.

## Other rules
- A shared file's owner pays for all of it, even if other people have names for it.
- A folder takes no space of its own, and a file takes exactly its size. There are no symbolic links.
- If any folder is unreadable, every owner's figures are marked, since it could hold anybody's files.
- "Not known to be freeable" only counts files that also have a name which was seen, so it's never marked.
- An unreadable folder isn't an error, so the exit code is still 0.
- Rows that tie stay in the disk's own order, which for folders is that of `--list`.
- The folder that's being reported on is never offered as a place to tidy, and nor is one that frees nothing.
- FOLDER always starts at the root, for `--delete` and `--keep` too, and extra slashes are ignored. `.` and `..` have no special meaning.
- `--list` takes no FOLDER, and ignores the options that shape the report.
- `--threads` only lowers the number of threads, which is otherwise one for each core.
- A report, a list or a plan is refused once an estimate of what it keeps is over the memory limit, which is the machine's, the container's or `STET_MEMORY`. The estimate is on the high side, doesn't depend on the threads, and ignores what other programs are using.
- `--names` is at most 4 billion, so that folders can be numbered in 32 bits. It includes the names behind locks.
- A plan deletes an unreadable folder if that is, or is inside, a step's folder, and neither is nor is inside a kept one. An unreadable folder can itself be deleted or kept.
- A holder is incomplete if its row in the report would be, even one above `--depth` that only counts the names directly in it.
- Holders are found from the names that were seen, so "not listed" only counts those. An incomplete holder that isn't listed doesn't bring on the closing note, and nor does the "may also be held" line by itself.
- Under "Unreadable folders", "not listed" counts those that were found, and is never marked.
- If several of a plan's paths are bad, the first `--delete` among them is named, or else the first `--keep`. A missing path is named as it was typed.
- With `--tidy`, a bad FOLDER is refused first, and a missing one isn't named, as in the report. Then the first bad `--keep` is named. They're refused even with `--top 0`.
- With `--tidy`, a folder straight after a kept path gets the advice about `--keep` even if there are more folders, or FOLDER was already given. One after `--` is FOLDER.
- A list is judged for memory as a report at the usual depth is, whatever `--depth` says, along with the routes to its kept folders.
