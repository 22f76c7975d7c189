# Notes

## Rules that must always hold
1. Each file counts once in the grand total, and once for its owner, however many names it has.
2. A folder's freeable size has a file's bytes exactly when all of that file's names were seen inside the folder. So it never promises space that deleting the folder wouldn't give.
3. An unreadable folder, and every folder above it, is marked with `+`. A figure without the mark is exact, apart from being rounded down for display. A plan with no `+` and no "may also be held" line is just what `--as-root` shows.
4. The order of the walk and the number of threads change nothing that's printed. Reordering a plan's steps changes only its Steps table.
5. No place to tidy is inside another, so deleting them all frees at least their sum.
6. A plan frees a file exactly when all of its names were seen and removed, and counts it once. Nothing with a name in a kept folder is freed.
7. With nothing kept, a list has just the report's places, and a plan that deletes one folder frees just what its row in the report says.
8. A list never offers a kept folder, one inside it, or one that holds it. So deleting what it offers removes no name from a kept folder, and frees what the rows say.
9. Unless `--top` is 0, a list owns up to every place passed over and every unreadable folder in FOLDER, except those within what's kept.

## Other rules
### The disk and the report
- A folder takes no space of its own, and a file takes exactly its size. There are no symbolic links.
- A shared file's owner pays for all of it, even if other people have names for it.
- If any folder is unreadable, every owner's figures are marked, since it could hold anybody's files.
- "Not known to be freeable" counts only files with a name that was seen, and "not listed" under "Unreadable folders" only folders that were found. Neither is ever marked.
- Rows that tie stay in the disk's own order, which for folders is that of `--list`.
- The folder that's being reported on is never offered as a place to tidy, and nor is one that frees nothing.

### Lists
- Kept folders may repeat, nest or lie outside FOLDER. When a place is passed over, its other subfolders aren't offered in its stead.
- "Passed over for holding a kept folder" is in rank order, and `--top` doesn't limit it. It's left out if it would be empty, and so is "Not searched".
- The closing note about `+` comes only if a listed row is marked. An empty table says "none", `--top 0` prints nothing, and `--depth` changes nothing.

### Plans
- Steps may nest or repeat. A step's "names" are those that it removes.
- The summary counts each file that's seen to lose a name. It's still used if a name that was seen stays, and "not known to be freed" if only unseen ones might.
- A name's holder is the folder that holds it `--depth` levels below the root, or its own folder if that's shallower. A file counts once in each of its holders, and is never "alone" if it has a name that wasn't seen.
- "Held by" lists the `--top` holders that hold the most, and `--top 0` leaves it out. Its last line, "may also be held", counts each still-used file that has an unseen name once, and is never marked.
- `+` marks the first step that deletes an unreadable folder and all later ones, along with the freed and still-used lines, the owners and the holders. It also marks a holder that's itself incomplete, and the still-used line if any file is not known to be freed.
- The count of holders, as in "7+ not listed", is marked if the still-used line is, or if any files may also be held elsewhere.
- A plan deletes an unreadable folder if that is, or is inside, a step's folder, and neither is nor is inside a kept one. "Unreadable folders" lists just those. An unreadable folder can itself be deleted or kept.
- A holder is incomplete if its row in the report would be, even one above `--depth` that only counts the names directly in it.
- Holders are found from the names that were seen, so "not listed" only counts those. An incomplete holder that isn't listed doesn't bring on the closing note, and nor does the "may also be held" line by itself.

### Options and refusals
- A path always starts at the root, and extra slashes are ignored. `.` and `..` have no special meaning.
- `--list` ignores the options that shape the report. Its lines have tabs between an entry's kind and path, and a file's identity, number of names, size and owner.
- No two of `--list`, `--tidy` and `--delete` go together. `--list` and `--delete` take no FOLDER, and `--keep` needs `--tidy` or `--delete`.
- `--threads` only lowers the number of threads, which is otherwise one for each core.
- `--names` is at most 4 billion, so that folders can be numbered in 32 bits. It includes the names behind locks.
- An unreadable folder isn't an error, so the exit code is still 0.
- Of several bad paths, FOLDER is refused first, then the first `--delete`, and then the first `--keep`, even with `--top 0`. A missing path is named as it was typed, unless it's FOLDER.
- With `--tidy`, a folder straight after a kept path is refused, since it looks kept. It gets the advice about `--keep` even if there are more folders, or FOLDER was already given. One after `--` is FOLDER.
- A report, a list or a plan is refused once an estimate of its memory is over the limit, which is the machine's, the container's or `STET_MEMORY`. The estimate is on the high side, doesn't depend on the threads, and ignores what other programs are using.
- A list's estimate is that of a report at the usual depth, whatever `--depth` says, along with the routes to its kept folders.
