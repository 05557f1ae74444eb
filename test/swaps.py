#!/usr/bin/env python3
"""While readings are logged, another journal takes the place of theirs."""
import os
import random
import threading
from pathlib import Path

from program import spinner, try_spinner

TRIES = 60
MAX_READINGS = 50


def files(folder):
    return {path.name: path.read_bytes() for path in Path(folder).iterdir()}


def switch_link():
    os.symlink("two", "new")
    os.rename("new", "lab")


def swap_folders():
    os.rename("lab", "one")
    os.rename("two", "lab")


def try_swap(swap, delay):
    spinner("start", "A", "--positions", "1", journal="one")
    for command in ("start B --positions 1", "background B NRM 0 0 0", "log B NRM 1 1 2 3"):
        spinner(*command.split(), journal="two")

    before = files("two")
    if swap is switch_link:
        os.symlink("one", "lab")
    else:
        os.rename("one", "lab")

    # Once the swap is over, `next` is refused before it could write to the other journal.
    timer = threading.Timer(delay, swap)
    timer.start()
    confirmed = []
    for level in range(MAX_READINGS):
        done = try_spinner("log", "A", f"T{level}", "next", "1", "2", "3")
        if done.returncode != 0:
            assert done.returncode == 3 or "no specimen" in done.stderr, done
            break
        confirmed.append(f"T{level}")

    timer.join()
    assert files("lab") == before, (swap.__name__, "the other journal was changed")
    shown = spinner("readings", "A", journal="one")
    assert [line.split()[0] for line in shown[1:]] == confirmed, swap.__name__


rng = random.Random(1)
for swap in (switch_link, swap_folders):
    for number in range(TRIES):
        os.mkdir(f"{swap.__name__}{number}")
        os.chdir(f"{swap.__name__}{number}")
        try_swap(swap, rng.uniform(0, 0.03))
        os.chdir("..")
