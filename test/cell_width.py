#!/usr/bin/env python3
"""Works out each report with --cell-width from the one without it, and compares the two whole."""
import csv
import os
import random
import re
import subprocess
import sys
import unicodedata

sys.dont_write_bytecode = True
import contracts

LAWS = ["English law and the courts of", "Société Générale's terms in", "東京海上の約款と裁判所"]


def width_of(text):
    return sum(2 if unicodedata.east_asian_width(c) in "WF" else 1 for c in text)


def shorten(text, limit):
    if width_of(text) <= limit:
        return text
    return max((text[:n] for n in range(len(text)) if width_of(text[:n]) < limit), key=len) + "…"


def lay_out(lines):
    widths = [max(map(width_of, column)) for column in zip(*lines)]
    for line in lines:
        padding = [" " * (width - width_of(cell)) for cell, width in zip(line, widths)]
        cells = [padding[k] + cell if k < 2 else cell + padding[k] for k, cell in enumerate(line)]
        yield ("     " + "  ".join(cells)).rstrip(" ") + "\n"


def shorten_report(report, limit):
    text_columns = re.search("As text: (.*)", report)[1].split(", ")

    def shorten_table(section):
        sentence, table = section[2], section[3]
        header, *lines = [re.split(" {2,}", line.strip()) for line in table.splitlines()]
        for upper, lower in zip(lines[::2], lines[1::2]):
            for k, name in enumerate(header):
                if name not in text_columns:
                    continue
                short = shorten(upper[k], limit), shorten(lower[k], limit)
                is_conflict = name in re.findall(r"\w+", sentence) and upper[k] != lower[k]
                if not (is_conflict and short[0] == short[1]):
                    upper[k], lower[k] = short
        return section[1] + "".join(lay_out([header, *lines]))

    return re.sub(r"(\n\d+\. (.*)\n.*\n.*those:\n)((?: {5}.*\n)+)", shorten_table, report)


def run(*options):
    return subprocess.check_output([os.environ["PROGRAM"], "in.csv", *options], encoding="utf-8")


# A clause follows from the region, with a few exceptions, and some clauses differ only at the end.
rng, rows = random.Random(1), contracts.make_table(100_000, 1)
for row in rows:
    region = rng.randrange(6) if rng.random() < 0.002 else contracts.REGIONS.index(row["region"])
    row["clause"] = f"{LAWS[region % 3]} {contracts.REGIONS[region]}"
with open("in.csv", "w", encoding="utf-8") as file:
    writer = csv.DictWriter(file, contracts.NAMES + ["clause"])
    writer.writeheader()
    writer.writerows(rows)

report = run()
for limit in [2, 3, 8, 12, 24, 31]:
    assert run(f"--cell-width={limit}") == shorten_report(report, limit) != report, limit
assert run(f"--cell-width={2**63 - 1}") == report
