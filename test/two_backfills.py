#!/usr/bin/env python3
# Runs two backfills against one historian, from two folders and with the system's own locks. In the
# first scenario the second backfill gives way, and in the other the first does, since its state
# folder has been deleted. The request limit has to hold through both.
import csv
import os
import shutil

from fake_historian import Historian, record

good = record((v * (70 + 2 * v), v) for v in range(13))
historian = Historian({f"run-{n}": good for n in range(12)})
options = ["--limit", "3", "--window", "1s"]
os.mkdir("elsewhere")


def finish(backfill, results):
    _, errors = backfill.communicate()
    assert (backfill.returncode, errors) == (0, ""), errors
    with open(results) as file:
        assert [row["mfi_s_per_l2"] for row in csv.DictReader(file)] == ["2.000000"] * 12


def second_gives_way():
    first = historian.start_backfill(*options)
    assert first.stdout.readline(), first.stderr.read()
    second = historian.start_backfill(*options, path="/v1", folder="elsewhere")
    _, errors = second.communicate()
    assert (second.returncode, errors) == (3, "fouling: another backfill is using this historian\n")

    finish(first, "out.csv")
    finish(historian.start_backfill(*options, folder="elsewhere"), "elsewhere/out.csv")


def first_loses_its_state_folder():
    """Deleting the folder lets another backfill start, so the one that had it has to stop."""
    first = historian.start_backfill("--limit", "1", "--window", "2s")
    assert first.stdout.readline(), first.stderr.read()
    shutil.rmtree("state/fouling")
    second = historian.start_backfill(*options, folder="elsewhere")
    output, errors = first.communicate()
    assert (first.returncode, output) == (4, "") and "can't keep track" in errors, errors
    finish(second, "elsewhere/out.csv")


# A whole backfill sends 13 queries, one for the list and one for each run.
times = historian.arrivals
second_gives_way()
assert len(times) == 2 * 13, times

os.remove("out.csv")
os.remove("elsewhere/out.csv")
first_loses_its_state_folder()
assert len(times) == 3 * 13 + 2, times
assert all(later - earlier > 1 for earlier, later in zip(times, times[3:])), times
