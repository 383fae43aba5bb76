# The historian for the example in README.md. It serves four made-up runs, and stops after ten minutes.
import os
import time

from fake_historian import Historian, record

cake = [(v * (70 + 2 * v), v) for v in range(13)]
records = {
    "warm": record(cake),
    "cold": record(cake, celsius=10, kilopascals=150),
    "stuck": record([(72, 1), (148, 2), (228, 2)]),
    "noisy": record((v * (100 + v % 2 * 2), v) for v in range(13)),
}

os.environ.setdefault("PORT", "8080")
Historian(records)
time.sleep(600)
