#!/usr/bin/env python3
"""Works out every folder's and owner's figures from the listing, and compares them with the report
that the built program, $PROGRAM, makes on real threads. The disk is large enough that its mail
spool is cut into slices. It does the same for some lists and plans."""
import os
import random
import subprocess
from collections import Counter, defaultdict


def main():
    disk = Disk(run("--list"))
    check_reports(disk)
    check_lists(disk)
    check_plans(disk)


# Running the program, and reading what it prints


def run(*options):
    command = [os.environ["PROGRAM"], "--names", "1000000", *options]
    return subprocess.run(command, check=True, capture_output=True, text=True).stdout


def rows(report, title):
    section = report.split(f"\n{title}\n")[1].split("\n\n")[0]
    return sorted(line.replace(",", "").split() for line in section.splitlines()[1:])


def row(figures, is_incomplete, label):
    return [f"{figure}{'+' if is_incomplete else ''}" for figure in figures] + [label]


def counted(count, noun):
    return f"{count} {noun}{'' if count == 1 else 's'}"


# The disk


def folders_above(path):
    return [path[: at + 1] for at, char in enumerate(path) if char == "/"]


class Disk:
    """What the listing has, and each folder's figures. A file is (identity, links, size, owner)."""

    def __init__(self, listing):
        self.folders, self.unreadable, self.paths_by_file = [], [], defaultdict(list)
        for line in listing.splitlines():
            kind, path, *file = line.split("\t")
            if kind == "file":
                identity, links, size, owner = file
                self.paths_by_file[identity, int(links), int(size), owner].append(path)
            else:
                self.folders.append(path)
            if kind == "unreadable":
                self.unreadable.append(path)

        self.incomplete = {outer for path in self.unreadable for outer in folders_above(path)}
        self.names, self.apparent, self.freeable = Counter(), Counter(), Counter()
        for (_, links, size, _), paths in self.paths_by_file.items():
            for folder, inside in Counter(f for path in paths for f in folders_above(path)).items():
                self.names[folder] += inside
                self.apparent[folder] += inside * size
                self.freeable[folder] += size if inside == links else 0

    def folder_row(self, folder):
        figures = [self.freeable[folder], self.apparent[folder], self.names[folder]]
        return row(figures, folder in self.incomplete, folder)


def new_table():
    """Returns the figures of a table of owners or holders: two sizes and a count of files."""
    return defaultdict(lambda: [0, 0, 0])


def add_file(figures, size, is_in_second_column):
    figures[0] += size
    figures[1] += size if is_in_second_column else 0
    figures[2] += 1


# Reports


def check_reports(disk):
    owners = new_table()
    for _, links, size, owner in disk.paths_by_file:
        add_file(owners[owner], size, links > 1)
    used = sum(figures[0] for figures in owners.values())
    assert disk.incomplete and disk.freeable["/"] < used, "the disk should hide some names"

    report = run("--bytes", "--depth", "1000")
    folder_rows = rows(report, "Folders")
    assert folder_rows == sorted(disk.folder_row(f) for f in disk.folders)
    assert rows(report, "Owners") == sorted(row(owners[o], True, o) for o in owners)
    assert f" {used}+ used by {len(disk.paths_by_file):,} files" in report

    # A shallow report folds the small folders, and has to unfold some to find the best places.
    for top in ["10", "200", "5000"]:
        deep, shallow = (run("--bytes", "--top", top, "--depth", depth) for depth in ["1000", "2"])
        assert rows(shallow, "Folders") == [r for r in folder_rows if r[3].count("/") <= 3]
        assert shallow.split("\nFolders\n")[0] == deep.split("\nFolders\n")[0]
        assert shallow.split("\nOwners\n")[1] == deep.split("\nOwners\n")[1]


# Lists


def check_lists(disk):
    # The kept folders are at, above and inside the best places, and so in those that a report folds.
    rng = random.Random(1)
    for within, top in [("/", 10), ("/", 5000), ("/home/jun/", 200), ("/backups/", 10)]:
        places = places_in(disk, within)
        check_list(disk, within, places, [], top)
        best = places[:30]
        around = [f for f in disk.folders if f.startswith(tuple(best)) or best[0].startswith(f)]
        kept = rng.choices(best, k=5) + rng.choices(around[3:], k=10) + ["/site/"]
        check_list(disk, within, places, kept, top)


def places_in(disk, within):
    """Returns the places to tidy, best first."""
    folders, freeable = disk.folders, disk.freeable
    from_subfolders = Counter()
    for folder in folders[1:]:
        from_subfolders[folders_above(folder)[-2]] += freeable[folder]
    worthy = {f for f in folders if freeable[f] > 0 and freeable[f] >= 2 * from_subfolders[f]}

    levels = within.count("/")
    inside = [f for f in folders if f.startswith(within) and f != within and f in worthy]
    outermost = [f for f in inside if worthy.isdisjoint(folders_above(f)[levels:-1])]
    return sorted(outermost, key=lambda f: -freeable[f])


def check_list(disk, within, places, kept, top):
    above = {outer for folder in kept for outer in folders_above(folder)}
    not_kept = [f for f in places if not f.startswith(tuple(kept))]
    offered = [f for f in not_kept if f not in above]
    listed = run("--tidy", "--bytes", "--top", str(top), within, *(f"--keep={f}" for f in kept))
    table, *rest = listed.removesuffix("\n").split("\n\n")
    assert [line.replace(",", "").split() for line in table.splitlines()[2:]] == [
        disk.folder_row(f) for f in offered[:top]
    ]
    expected = []
    if passed_over := [f for f in not_kept if f in above]:
        expected.append("\n  ".join(["Passed over for holding a kept folder", *passed_over]))
    locks = [f for f in disk.unreadable if f.startswith(within) and not f.startswith(tuple(kept))]
    if locks:
        expected.append(f"Not searched: {counted(len(locks), 'unreadable folder')}.")
    if any(f in disk.incomplete for f in offered[:top]):
        expected.append("+ is incomplete: unreadable folders may hold more.")
    assert rest == expected


# Plans


def check_plans(disk):
    # Drawing by size picks folders at every depth, including inside those that a report would fold.
    rng = random.Random(1)
    below_root = disk.folders[1:]
    for depth in [0, 2, 4, 1000]:
        chosen = rng.choices(below_root, [disk.names[folder] for folder in below_root], k=16)
        check_plan(disk, chosen[:11] + ["/backups/day-2/"], chosen[11:], depth)


def check_plan(disk, deleted, kept, depth):
    step_of = {
        folder: step
        for step, outer in reversed(list(enumerate(deleted)))
        for folder in disk.folders
        if folder.startswith(outer) and not folder.startswith(tuple(kept))
    }
    frees, removed, held_unseen = Counter(), Counter(), []
    owners, holders = new_table(), new_table()
    for (_, links, size, owner), paths in disk.paths_by_file.items():
        homes = [path[: path.rindex("/") + 1] for path in paths]
        steps = [step_of[home] for home in homes if home in step_of]
        if not steps:
            continue
        removed.update(steps)
        if len(steps) == links:
            frees[max(steps)] += size
            add_file(owners[owner], size, links > 1)
        left = {folders_above(home)[: depth + 1][-1] for home in homes if home not in step_of}
        for holder in left:
            add_file(holders[holder], size, len(left) == 1 and len(paths) == links)
        if left and len(paths) < links:
            held_unseen.append(size)

    locks = [step_of[folder] for folder in disk.unreadable if folder in step_of]
    options = [f"--delete={folder}" for folder in deleted] + [f"--keep={folder}" for folder in kept]
    plan = run("--bytes", "--top", "1000000", "--depth", str(depth), *options)
    so_far, expected = 0, []
    for step, folder in enumerate(deleted):
        so_far += frees[step]
        is_marked = any(lock <= step for lock in locks)
        expected.append(row([frees[step], so_far, removed[step]], is_marked, folder))
    assert rows(plan, "Steps") == sorted(expected)
    assert rows(plan, "Owners") == sorted(row(owners[o], bool(locks), o) for o in owners)
    held_by = [row(holders[h], bool(locks) or h in disk.incomplete, h) for h in holders]
    if held_unseen:
        files = counted(len(held_unseen), "file")
        line = f"{sum(held_unseen)} may also be held elsewhere in {files} with a name that wasn't seen"
        held_by.append(line.split())
    assert rows(plan, "Held by") == sorted(held_by)


main()
