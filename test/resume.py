#!/usr/bin/env python3
# Kills the built tool partway through a backfill and reruns it at once, on a real clock and disk.
import csv
import re

from fake_historian import Historian, record

LIMIT, WINDOW = 10, 1.0

records = {f"run-{n}": record((v * (70 + n * v), v) for v in range(12)) for n in range(1, 31)}
historian = Historian(records)
options = ["--limit", str(LIMIT), "--window", f"{WINDOW}s"]

first = historian.start_backfill(*options)
for _ in range(8):
    assert first.stdout.readline(), first.stderr.read()
first.kill()
first.wait()

second = historian.start_backfill(*options)
output, errors = second.communicate()

# On a busy machine, the kill may come after the next query has been recorded.
notice = r"fouling: waiting \d+s, because an earlier backfill left a query unanswered\n"
assert second.returncode == 0 and (errors == "" or re.fullmatch(notice, errors)), errors
assert "run-8:" not in output, output

with open("out.csv") as file:
    results = [(row["run"], row["mfi_s_per_l2"]) for row in csv.DictReader(file)]
assert results == [(f"run-{n}", f"{n}.000000") for n in range(1, 31)], results

times = historian.arrivals
assert all(later - earlier > WINDOW for earlier, later in zip(times, times[LIMIT:])), times
