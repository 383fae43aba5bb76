#!/usr/bin/env python3
# Judges the kept file again while the built tool is adding to it, on a real disk with its own locks.
import json
import math
import os
import random
import subprocess

from fake_historian import Historian, record

rng = random.Random(1)
records = {
    f"run-{n}": record((t, math.sqrt(t) * rng.uniform(1, 1.0001)) for t in range(900))
    for n in range(200)
}
historian = Historian(records)


def reassess():
    command = [os.environ["PROGRAM"], "reassess", "--keep", "kept.jsonl"]
    return subprocess.run(command, stdout=subprocess.PIPE, text=True, check=True).stdout


options = ["--limit", "50", "--window", "1s", "--keep"]
first = historian.start_backfill(*options, "kept.jsonl")
assert first.stdout.readline(), first.stderr.read()

os.mkdir("elsewhere")
second = historian.start_backfill(*options, "../kept.jsonl", folder="elsewhere")
_, errors = second.communicate()
assert second.returncode == 4 and "kept file: another backfill is using it" in errors, errors

seen = []
while first.poll() is None:
    seen.append(reassess())
assert (first.returncode, first.stderr.read()) == (0, "")

with open("out.csv") as file:
    results = file.read()
assert seen and all(results.startswith(rows) for rows in seen) and reassess() == results

# Python reads back the very numbers that it served.
with open("kept.jsonl") as file:
    lines = [json.loads(line) for line in file]
assert lines == [run | records[run["id"]] for run in historian.newest_first[::-1]]
