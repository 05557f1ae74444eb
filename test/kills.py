#!/usr/bin/env python3
"""Four technicians share one journal, and their commands are killed at random moments."""
import random
import subprocess
import time
from concurrent.futures import ThreadPoolExecutor

from program import command_line, spinner

POSITIONS = 6
STEPS = 20


def log_despite_kill(rng, arguments):
    """Repeats the command only if it wasn't confirmed, as a technician would."""
    process = subprocess.Popen(
        command_line(*arguments), stdout=subprocess.PIPE, stderr=subprocess.PIPE
    )
    time.sleep(rng.uniform(0, 0.01))
    process.kill()
    printed, errors = process.communicate()
    assert process.returncode in (0, -9), (arguments, errors)
    if not printed:
        spinner(*arguments)


def measure(specimen):
    rng = random.Random(specimen)
    spinner("start", specimen, "--positions", str(POSITIONS))
    readings, path = [], []
    for level in range(STEPS):
        step = f"AF{level * 5}"
        background, *moments = [[rng.gauss(0, 1e-6) for _ in "xyz"] for _ in range(POSITIONS + 1)]
        if level % 7 == 3:
            moments.pop()  # This step is abandoned with a position missing.
        else:
            sums = [0.0, 0.0, 0.0]
            for moment in moments:
                sums = [total + part for total, part in zip(sums, moment)]
            path.append((step, [total / POSITIONS - part for total, part in zip(sums, background)]))

        log_despite_kill(rng, ["background", specimen, step, *map(repr, background)])
        readings.append(([step, "background"], background, []))
        for position, moment in enumerate(moments, 1):
            name = f"{step}x" if level % 4 == 1 and position > 4 else step  # a slip
            typed = "next" if name == step and level % 3 != 0 else str(position)
            log_despite_kill(rng, ["log", specimen, name, typed, *map(repr, moment)])
            marks = [] if name == step else ["now", step]
            readings.append(([name, "position", str(position)], moment, marks))

        if level % 4 == 1:
            log_despite_kill(rng, ["rename", specimen, f"{step}x", step])
        if level % 4 == 2:
            log_despite_kill(rng, ["withdraw", specimen, "AF0"])
            log_despite_kill(rng, ["restore", specimen, "AF0"])

    return readings, path


def parse_reading(line):
    words = line.split()
    x = 2 if words[1] == "background" else 3
    return words[:x], list(map(float, words[x : x + 3])), words[x + 3 :]


specimens = ["A", "B", "C", "D"]
with ThreadPoolExecutor(len(specimens)) as pool:
    runs = list(pool.map(measure, specimens))

for specimen, (readings, path) in zip(specimens, runs):
    assert [parse_reading(line) for line in spinner("readings", specimen)[1:]] == readings, specimen
    rows = [line.split() for line in spinner("status", specimen)]
    assert [row[0] for row in rows if row[1] == "complete,"] == [step for step, _ in path], specimen
    rows = [line.split(",") for line in spinner("export", specimen)[1:]]
    assert [(row[0], list(map(float, row[1:4]))) for row in rows] == path, specimen
    rows = [line.split() for line in spinner("steps", specimen)[1:]]
    assert [row[:4] for row in rows] == [
        [step, *(f"{part:.4e}" for part in moment)] for step, moment in path
    ], specimen

assert sorted(spinner("specimens")) == [f"{name} 17 complete, 3 incomplete" for name in specimens]
