#!/usr/bin/env python3
# Runs the built tool on eight hours of readings a second apart. A run with no linear region is the
# slowest kind, since every region has to be tried.
import csv
import math

from fake_historian import Historian, record

seconds = range(8 * 3600)
historian = Historian({
    "cake": record((t, (math.sqrt(40**2 + 4 * 2.5 * t) - 40) / (2 * 2.5)) for t in seconds),
    "jitter": record((t, t + t % 2 / 2) for t in seconds),
})
backfill = historian.start_backfill("--limit", "10", "--window", "1s")
_, errors = backfill.communicate()
assert (backfill.returncode, errors) == (0, ""), errors

with open("out.csv") as file:
    cake, jitter = csv.DictReader(file)
assert (cake["mfi_s_per_l2"], cake["points"]) == ("2.500000", str(len(seconds) - 61)), cake
assert jitter["reason"].startswith("no region"), jitter
