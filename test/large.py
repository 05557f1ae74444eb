#!/usr/bin/env python3
"""A journal keeps every reading as it grows past 4 MiB, where a log is usually compacted."""
import os

from program import spinner

STEPS = 300
BULKY_STEPS = 55


def measure(levels):
    for level in levels:
        spinner("background", "A", f"T{level}", "0", "1", "0")
        spinner("log", "A", f"T{level}", "1", str(level), "1", "0")


spinner("start", "A", "--positions", "1")
measure(range(STEPS - 5))

# A long name makes the journal large without needing many commands.
bulky = "B" * 100_000
spinner("start", bulky, "--positions", "1")
for level in range(BULKY_STEPS):
    spinner("background", bulky, f"T{level}", "7", "7", "7")

assert max(os.path.getsize(f"lab/readings.{n}") for n in (0, 1)) > 5 << 20
measure(range(STEPS - 5, STEPS))

assert len(spinner("readings", bulky)) == 1 + BULKY_STEPS
assert [line.split() for line in spinner("readings", "A")[1:]] == [
    row
    for level in range(STEPS)
    for row in (
        [f"T{level}", "background", "0", "1", "0"],
        [f"T{level}", "position", "1", str(level), "1", "0"],
    )
]

path = [(f"T{level}", [level, 0, 0]) for level in range(STEPS)]
for command, separator in (("steps", None), ("export", ",")):
    rows = [line.split(separator) for line in spinner(command, "A")[1:]]
    assert [(row[0], list(map(float, row[1:4]))) for row in rows] == path, command
