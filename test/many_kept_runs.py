#!/usr/bin/env python3
# Runs each command of the built tool on 5,000 kept runs of 900 readings, and reads a plot back with
# a real XML parser.
import json
import math
import os
import subprocess
from xml.etree import ElementTree

from fake_historian import Historian, record

seconds = range(1, 901)
cake = record((t, (math.sqrt(40**2 + 4 * 2.5 * t) - 40) / (2 * 2.5)) for t in seconds)
jitter = record((t, t + t % 2 / 2) for t in seconds)  # With no linear region, it's the slowest kind.
odd_id = "<a&b>  \"é\" ]]>"
records = {f"run-{n}": jitter if n % 10 == 1 else cake for n in range(4999)} | {odd_id: cake}
historian = Historian(records)

# All but the last are kept already.
fields = {id(each): json.dumps(each)[1:] for each in (cake, jitter)}
with open("kept.jsonl", "w") as file:
    for run in historian.newest_first[1:]:
        file.write(f"{json.dumps(run)[:-1]}, {fields[id(records[run['id']])]}\n")

backfill = historian.start_backfill("--limit", "1000", "--window", "1s", "--keep", "kept.jsonl")
output, errors = backfill.communicate()
assert (backfill.returncode, errors) == (0, ""), errors
assert output.endswith("done: 4500 indexed, 500 refused\n"), output[-100:]
assert len(historian.arrivals) == 5000 // 25 + 1, len(historian.arrivals)


def run(*arguments):
    command = [os.environ["PROGRAM"], *arguments, "--keep", "kept.jsonl"]
    return subprocess.run(command, stdout=subprocess.PIPE, check=True).stdout


with open("out.csv", "rb") as file:
    assert run("reassess") == file.read()

assert run("plot", "--run", odd_id, "--out", "plot.svg").decode() == f"{odd_id}: 2.500000 s/L2\n"
image = ElementTree.parse("plot.svg").getroot()
assert image.tag == "{http://www.w3.org/2000/svg}svg", image.tag
assert "".join(image.find("*[@class='caption']").itertext()) == f"Run {odd_id}"

# The key has one more of each.
counts = [len(image.findall(f"*[@class='{part}']")) - 1 for part in ("region", "rest", "fit")]
assert counts == [840, 0, 1], counts
os.remove("kept.jsonl")
