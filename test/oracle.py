#!/usr/bin/env python3
"""Works out every folder's and owner's figures from the listing, and compares them with the report
that the built program, $PROGRAM, makes on real threads. The disk is large enough that its mail
spool is cut into slices."""
import os
import subprocess
from collections import Counter, defaultdict


def run(*options):
    command = [os.environ["PROGRAM"], "--names", "1000000", *options]
    return subprocess.run(command, check=True, capture_output=True, text=True).stdout


def folders_above(path):
    return [path[: at + 1] for at, char in enumerate(path) if char == "/"]


def rows(report, title):
    section = report.split(f"\n{title}\n")[1].split("\n\n")[0]
    return sorted(line.replace(",", "").split() for line in section.splitlines()[1:])


def row(figures, is_incomplete, label):
    return [f"{figure}{'+' if is_incomplete else ''}" for figure in figures] + [label]


folders, incomplete, paths_by_file = [], set(), defaultdict(list)
for line in run("--list").splitlines():
    kind, path, *file = line.split("\t")
    if kind == "file":
        paths_by_file[tuple(file)].append(path)
    else:
        folders.append(path)
    if kind == "unreadable":
        incomplete.update(folders_above(path))

names, apparent, freeable, used, shared, files = (Counter() for _ in range(6))
for (_, links, size, owner), paths in paths_by_file.items():
    links, size = int(links), int(size)
    used[owner] += size
    shared[owner] += size if links > 1 else 0
    files[owner] += 1
    for folder, inside in Counter(f for path in paths for f in folders_above(path)).items():
        names[folder] += inside
        apparent[folder] += inside * size
        freeable[folder] += size if inside == links else 0

assert incomplete and freeable["/"] < sum(used.values()), "the disk should hide some names"

report = run("--bytes", "--depth", "1000")
assert rows(report, "Folders") == sorted(
    row([freeable[f], apparent[f], names[f]], f in incomplete, f) for f in folders
)
assert rows(report, "Owners") == sorted(row([used[o], shared[o], files[o]], True, o) for o in used)
assert f" {sum(used.values())}+ used by {len(paths_by_file):,} files" in report

# A shallow report folds the small folders, and has to unfold some to find the best places.
for top in ["10", "200", "5000"]:
    deep, shallow = (run("--bytes", "--top", top, "--depth", depth) for depth in ["1000", "2"])
    assert rows(shallow, "Folders") == [r for r in rows(report, "Folders") if r[3].count("/") <= 3]
    assert shallow.split("\nFolders\n")[0] == deep.split("\nFolders\n")[0]
    assert shallow.split("\nOwners\n")[1] == deep.split("\nOwners\n")[1]
