#!/usr/bin/env python3
"""Measures what drawn reports, plans and lists take, and compares that with when the built program
refuses them. Memory depends on the machine, so this is run by hand. It needs GNU time.

    stet build && PROGRAM=tmp/main slow/memory.py
"""
import os
import random
import subprocess
import sys

MB = 1 << 20
LOWEST_LIMIT = 16 * MB  # The runtime takes no lower one.


def run(options, limit):
    """Returns whether the report was printed, and the most bytes that the run held."""
    done = subprocess.run(
        ["time", "--format", "%M", os.environ["PROGRAM"], *options],
        env={**os.environ, "STET_MEMORY": f"{limit // MB}M"},
        stdout=subprocess.DEVNULL,
        stderr=subprocess.PIPE,
        text=True,
    )
    assert done.returncode == 0 or "not enough memory" in done.stderr, done.stderr
    return done.returncode == 0, int(done.stderr.split()[-1]) * 1024


def draw(rng):
    """Returns the options of a report that takes less than 2 GB."""
    names = int(10 ** rng.uniform(5, 9.6))
    is_small = names < 50_000_000
    depth = rng.choice([0, 2, 5, 7, 8] + [1000] * 3 * is_small)
    top = rng.choice([0, 10, 100, 500] + [10_000, 10**9, 10**9] * is_small)
    flags = [flag for flag in ["--as-root", "--bytes"] if rng.random() < 0.5]
    folder = rng.choice(["/", "/", "/", "/backups", "/site"])
    return f"-n {names} -s {rng.randrange(1000)} -d {depth} -t {top} {folder}".split() + flags


def draw_folders(rng, options):
    """Returns the folders that are a few levels deep on the options' disk."""
    command = [os.environ["PROGRAM"], *options[:4], "-t", "0", "-d", rng.choice("22356")]
    report = subprocess.run(command, check=True, capture_output=True, text=True).stdout
    return [word for word in report.split() if word.startswith("/")]


def draw_plan(rng):
    """Returns the options of a plan, which may have thousands of steps."""
    options = [word for word in draw(rng) if not word.startswith("/")]
    folders = draw_folders(rng, options)
    steps = rng.choice([1, 3, 12, 12, 20_000])
    options += [f"--delete={folder}" for folder in rng.choices(folders, k=steps)]
    return options + [f"--keep={folder}" for folder in rng.choices(folders, k=steps // 10)]


def draw_list(rng):
    """Returns the options of a list, which may have thousands of kept folders."""
    options = draw(rng)
    kept = rng.choices(draw_folders(rng, options), k=rng.choice([0, 1, 12, 12, 20_000]))
    return options + ["--tidy"] + [f"--keep={folder}" for folder in kept]


def fault_of(options):
    is_printed, peak = run(options, 4096 * MB)
    if not is_printed:
        return "refused with 4 GB"
    if not run(options, 8 * peak + 32 * MB)[0]:
        return f"refused with eight times the {peak // MB} MB that it takes"
    if peak > LOWEST_LIMIT and run(options, peak)[0]:
        return f"let through with less than the {peak / MB:.1f} MB that it takes"

    # A refusal is no use if the system would have killed the run first.
    limit = max(peak // 4, 32 * MB)
    if run(options, limit)[1] > limit:
        return f"over a limit of {limit // MB} MB"


rng, faults = random.Random(1), 0
for make in [draw] * 200 + [draw_plan] * 100 + [draw_list] * 100:
    options = make(rng)
    if fault := fault_of(options):
        print(*options[:24], f"was {fault}")
        faults += 1

sys.exit(f"{faults} of 400 runs were misjudged" if faults else 0)
