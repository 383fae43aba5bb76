#!/usr/bin/env python3
# Compares the built tool with Python's statistics module, on noisy runs of a realistic shape.
import csv
import math
import os
import random
import statistics

from fake_historian import Historian, record

rng = random.Random(1)


def noisy_run():
    """Returns 15 minutes of readings, with a slow start, cake filtration and then compression."""
    slope, resistance = 10 ** rng.uniform(-1, 2.5), rng.uniform(20, 60)
    compression, noise = rng.choice([0, 0.2, 2]), rng.choice([0, 0.001, 0.01])
    pairs = [(0, 0)]
    for seconds in range(30, 901, 30):
        flowing = seconds - 3 * (1 - math.exp(-seconds / 10))
        flowing -= compression * max(seconds - 600, 0) ** 2 / 1500
        liters = (math.sqrt(resistance**2 + 4 * slope * flowing) - resistance) / (2 * slope)
        pairs.append((seconds, round(liters * (1 + rng.gauss(0, noise)), 4)))
    return pairs


def expected(pairs, celsius, kilopascals, transient, min_points, min_r2, blank=0):
    """Returns the numbers in the run's row, or words of the refusal."""
    if any(later[1] <= earlier[1] for earlier, later in zip(pairs, pairs[1:])):
        return "volume that doesn't increase"
    settled = [(t, v) for t, v in pairs if t > transient]
    for size in range(len(settled), min_points - 1, -1):
        for start in range(len(settled) - size + 1):
            region = settled[start : start + size]
            xs, ys = [v for _, v in region], [t / v for t, v in region]
            r2 = statistics.correlation(xs, ys) ** 2
            if r2 < min_r2:
                continue
            slope = statistics.linear_regression(xs, ys).slope
            if slope < 0:
                return "t/V falls"
            index = slope * viscosity(20) / viscosity(celsius) * kilopascals / 200 - blank
            if round(index, 6) < 0:
                return f"the blank of {blank} s/L2 is more than"
            return {
                "mfi_s_per_l2": index,
                "r_squared": r2,
                "points": size,
                "first_time_s": region[0][0],
                "last_time_s": region[-1][0],
            }
    return f"no region of {min_points} or more points fits a line with R2 of at least {min_r2}"


def viscosity(celsius):
    return 0.497 / (celsius + 42.5) ** 1.5


def compare(options, **criteria):
    backfill = historian.start_backfill("--limit", "1000", "--window", "1s", *options.split())
    _, errors = backfill.communicate()
    assert (backfill.returncode, errors) == (0, ""), errors

    with open("out.csv") as file:
        rows = list(csv.DictReader(file))
    os.remove("out.csv")
    assert [row["run"] for row in rows] == list(runs)

    kinds = set()
    for row in rows:
        want = expected(*runs[row["run"]], **criteria)
        if isinstance(want, str):
            kinds.add(want)
            assert row["status"] == "refused" and want in row["reason"], (row, want)
        else:
            kinds.add("ok")
            assert row["status"] == "ok", (row, want)
            assert all(abs(float(row[name]) - want[name]) < 1e-6 for name in want), (row, want)
    outcomes = 5 if "blank" in criteria else 4
    assert len(kinds) == outcomes, f"these runs don't reach every outcome: {kinds}"


runs = {f"run-{n}": (noisy_run(), rng.uniform(2, 35), rng.uniform(150, 250)) for n in range(400)}
runs["leak"] = ([(v * (100 - v), v) for v in range(20)], 20, 200)
historian = Historian({name: record(*run) for name, run in runs.items()})

compare("", transient=60, min_points=10, min_r2=0.99)
compare("--transient 2m --min-points 6 --min-r2 0.999", transient=120, min_points=6, min_r2=0.999)
compare("--transient 0s --min-points 15 --min-r2 0.9", transient=0, min_points=15, min_r2=0.9)
compare("--blank 0.75", transient=60, min_points=10, min_r2=0.99, blank=0.75)
