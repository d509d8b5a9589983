#!/usr/bin/env python3
"""Checks a report's counts, and worklists of repeated ids, on tables of 100,000 rows.

The report's counts are known, and don't fit in 32 bits. The ids are on each side of the limit on
how many may repeat.
"""
import collections
import json
import math
import os
import subprocess

ROWS = 100_000
OVERPRICED = [777, 50_001, 99_990]

# Quantities are all different, so their ranks take three bytes, and are shuffled by a stride.
rows = []
for i in range(ROWS):
    region, quantity = i % 4, i * 7919 % ROWS
    price = 900 if i in OVERPRICED else 200 + 30 * region - quantity // 1000
    rows.append((f"C{i}", f"R{region}", quantity, None if i % 50 == 3 else price))

with open("large.csv", "w") as file:
    file.write("id,region,quantity,price\n")
    for row in rows:
        file.write(",".join("" if cell is None else str(cell) for cell in row) + "\n")

report = json.loads(subprocess.check_output([os.environ["PROGRAM"], "--json", "large.csv"]))
rules = {rule["text"]: rule for rule in report["rules"]}
assert rules["No two rows have the same id."]["supporting_pairs"] == math.comb(ROWS, 2)

priced = [row for row in rows if row[3] is not None]
applicable = sum(math.comb(n, 2) for n in collections.Counter(row[1] for row in priced).values())
violating = sum(
    other[1] == rows[i][1] and other[2] < rows[i][2] and other[3] < rows[i][3]
    for i in OVERPRICED
    for other in priced
)

rule = rules[
    "Of two rows with the same region, the one with the higher quantity never has the higher price."
]
assert (rule["supporting_pairs"], rule["violating_pairs"]) == (applicable - violating, violating)
assert sorted(exception["record"]["row"] - 2 for exception in rule["exceptions"]) == OVERPRICED

# 2% of the ids may repeat an earlier one, though they then make 2 million pairs.
for placeholders, listed in [(2001, 2000), (2002, 0)]:
    ids = ["TBD" if i % 49 == 0 and i // 49 < placeholders else f"C{i}" for i in range(ROWS)]
    worklist = subprocess.check_output(
        [os.environ["PROGRAM"], "--worklist"], input="\n".join(["id", *ids]), text=True
    )
    lines = [line.split(",") for line in worklist.splitlines()[1:]]
    assert [(int(line[0]), int(line[3]), int(line[4])) for line in lines] == [
        (2 + 49 * i, listed - i, math.comb(placeholders, 2)) for i in range(listed)
    ]
