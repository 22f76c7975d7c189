#!/usr/bin/env python3
"""Works out every folder's and owner's figures from the listing, and compares them with the report
that the built program, $PROGRAM, makes on real threads. The disk is large enough that its mail
spool is cut into slices. It does the same for some lists and plans."""
import os
import random
import subprocess
from collections import Counter, defaultdict


def run(*options):
    command = [os.environ["PROGRAM"], "--names", "1000000", *options]
    return subprocess.run(command, check=True, capture_output=True, text=True).stdout


def folders_above(path):
    return [path[: at + 1] for at, char in enumerate(path) if char == "/"]


def rows(report, title):
    section = report.split(f"\n{title}\n")[1].split("\n\n")[0]
    return sorted(line.replace(",", "").split() for line in section.splitlines()[1:])


def row(figures, is_incomplete, label):
    return [f"{figure}{'+' if is_incomplete else ''}" for figure in figures] + [label]


def counted(count, noun):
    return f"{count} {noun}{'' if count == 1 else 's'}"


folders, unreadable, incomplete, paths_by_file = [], [], set(), defaultdict(list)
for line in run("--list").splitlines():
    kind, path, *file = line.split("\t")
    if kind == "file":
        paths_by_file[tuple(file)].append(path)
    else:
        folders.append(path)
    if kind == "unreadable":
        unreadable.append(path)
        incomplete.update(folders_above(path))

names, apparent, freeable, used, shared, files = (Counter() for _ in range(6))
for (_, links, size, owner), paths in paths_by_file.items():
    links, size = int(links), int(size)
    used[owner] += size
    shared[owner] += size if links > 1 else 0
    files[owner] += 1
    for folder, inside in Counter(f for path in paths for f in folders_above(path)).items():
        names[folder] += inside
        apparent[folder] += inside * size
        freeable[folder] += size if inside == links else 0

assert incomplete and freeable["/"] < sum(used.values()), "the disk should hide some names"

report = run("--bytes", "--depth", "1000")
assert rows(report, "Folders") == sorted(
    row([freeable[f], apparent[f], names[f]], f in incomplete, f) for f in folders
)
assert rows(report, "Owners") == sorted(row([used[o], shared[o], files[o]], True, o) for o in used)
assert f" {sum(used.values())}+ used by {len(paths_by_file):,} files" in report

# A shallow report folds the small folders, and has to unfold some to find the best places.
for top in ["10", "200", "5000"]:
    deep, shallow = (run("--bytes", "--top", top, "--depth", depth) for depth in ["1000", "2"])
    assert rows(shallow, "Folders") == [r for r in rows(report, "Folders") if r[3].count("/") <= 3]
    assert shallow.split("\nFolders\n")[0] == deep.split("\nFolders\n")[0]
    assert shallow.split("\nOwners\n")[1] == deep.split("\nOwners\n")[1]


from_subfolders = Counter()
for folder in folders[1:]:
    from_subfolders[folders_above(folder)[-2]] += freeable[folder]
worthy = {f for f in folders if freeable[f] > 0 and freeable[f] >= 2 * from_subfolders[f]}


def places_in(within):
    levels = within.count("/")
    inside = [f for f in folders if f.startswith(within) and f != within and f in worthy]
    outermost = [f for f in inside if worthy.isdisjoint(folders_above(f)[levels:-1])]
    return sorted(outermost, key=lambda f: -freeable[f])


def check_list(within, kept, top):
    above = {outer for folder in kept for outer in folders_above(folder)}
    not_kept = [f for f in places_in(within) if not f.startswith(tuple(kept))]
    offered = [f for f in not_kept if f not in above]
    listed = run("--tidy", "--bytes", "--top", str(top), within, *(f"--keep={f}" for f in kept))
    table, *rest = listed.removesuffix("\n").split("\n\n")
    assert [line.replace(",", "").split() for line in table.splitlines()[2:]] == [
        row([freeable[f], apparent[f], names[f]], f in incomplete, f) for f in offered[:top]
    ]
    expected = []
    if passed_over := [f for f in not_kept if f in above]:
        expected.append("\n  ".join(["Passed over for holding a kept folder", *passed_over]))
    if locks := [f for f in unreadable if f.startswith(within) and not f.startswith(tuple(kept))]:
        expected.append(f"Not searched: {counted(len(locks), 'unreadable folder')}.")
    if any(f in incomplete for f in offered[:top]):
        expected.append("+ is incomplete: unreadable folders may hold more.")
    assert rest == expected


# The kept folders are at, above and inside the best places, and so in those that a report folds.
rng = random.Random(1)
for within, top in [("/", 10), ("/", 5000), ("/home/jun/", 200), ("/backups/", 10)]:
    check_list(within, [], top)
    best = places_in(within)[:30]
    around = [f for f in folders if f.startswith(tuple(best)) or best[0].startswith(f)]
    check_list(within, rng.choices(best, k=5) + rng.choices(around[3:], k=10) + ["/site/"], top)


def check_plan(deleted, kept, depth):
    step_of = {
        folder: step
        for step, outer in reversed(list(enumerate(deleted)))
        for folder in folders
        if folder.startswith(outer) and not folder.startswith(tuple(kept))
    }
    frees, removed, held_unseen = Counter(), Counter(), []
    owners, holders = defaultdict(lambda: [0, 0, 0]), defaultdict(lambda: [0, 0, 0])
    for (_, links, size, owner), paths in paths_by_file.items():
        homes = [path[: path.rindex("/") + 1] for path in paths]
        steps = [step_of[home] for home in homes if home in step_of]
        if not steps:
            continue
        links, size = int(links), int(size)
        removed.update(steps)
        if len(steps) == links:
            frees[max(steps)] += size
            add_file(owners[owner], size, links > 1)
        left = {folders_above(home)[: depth + 1][-1] for home in homes if home not in step_of}
        for holder in left:
            add_file(holders[holder], size, len(left) == 1 and len(paths) == links)
        if left and len(paths) < links:
            held_unseen.append(size)

    locks = [step_of[folder] for folder in unreadable if folder in step_of]
    options = [f"--delete={folder}" for folder in deleted] + [f"--keep={folder}" for folder in kept]
    plan = run("--bytes", "--top", "1000000", "--depth", str(depth), *options)
    so_far, expected = 0, []
    for step, folder in enumerate(deleted):
        so_far += frees[step]
        is_marked = any(lock <= step for lock in locks)
        expected.append(row([frees[step], so_far, removed[step]], is_marked, folder))
    assert rows(plan, "Steps") == sorted(expected)
    assert rows(plan, "Owners") == sorted(row(owners[o], bool(locks), o) for o in owners)
    held_by = [row(holders[h], bool(locks) or h in incomplete, h) for h in holders]
    if held_unseen:
        files = counted(len(held_unseen), "file")
        line = f"{sum(held_unseen)} may also be held elsewhere in {files} with a name that wasn't seen"
        held_by.append(line.split())
    assert rows(plan, "Held by") == sorted(held_by)


def add_file(figures, size, is_in_second_column):
    figures[0] += size
    figures[1] += size if is_in_second_column else 0
    figures[2] += 1


# Drawing by size picks folders at every depth, including inside those that a report would fold.
rng = random.Random(1)
for depth in [0, 2, 4, 1000]:
    chosen = rng.choices(folders[1:], [names[folder] for folder in folders[1:]], k=16)
    check_plan(chosen[:11] + ["/backups/day-2/"], chosen[11:], depth)
