#!/usr/bin/env python3
"""Compares the built program's whole report with the model's, on long tables and on wide ones.

For a longer search by hand: PROGRAM=tmp/main python3 test/whole_search.py FIRST_SEED LAST_SEED
"""
import csv
import io
import json
import os
import random
import re
import subprocess
import sys

sys.dont_write_bytecode = True
import contracts
import model

DEFAULTS = {"max-conditions": 2, "max-exceptions": 2, "min-support": 10, "keep-coincidences": False}


def write(rng, cells):
    """Returns the table with a few blank lines in it, and the number that each row then has."""
    out, numbers = io.StringIO(), []
    writer = csv.writer(out, lineterminator="\n")
    writer.writerow(f"c{i}" for i in range(len(cells[0])))
    for row in cells:
        blanks = 1 if rng.random() < 0.002 else 0
        out.write("\n" * blanks)
        writer.writerow(row)
        numbers.append((numbers or [1])[-1] + blanks + 1)
    return out.getvalue(), numbers


def term_of(comparison):
    return int(comparison["column"][1:]), comparison["relation"]


def check_text(report, rules):
    """The report for people has the same rules, counts, rows and cells as the JSON."""
    sections = re.split(r"\n\d+\. ", report)[1:]
    assert len(sections) == len(rules), report
    for section, rule in zip(sections, rules):
        sentence, counts, *rest = section.splitlines()
        numbers = [int(n.replace(",", "")) for n in re.findall(r"by ([\d,]*\d)", counts)]
        assert sentence == rule["text"], section
        assert (numbers + [0])[:2] == [rule["supporting_pairs"], rule["violating_pairs"]], section

        # The table's first column may be there too, and may be blank.
        assert len(rest[2:]) == 2 * len(rule["exceptions"]), section
        for i, exception in enumerate(rule["exceptions"]):
            shown = [(f"{exception['pairs']:,}", "record"), ("vs", "conflicts_with")]
            for line, (label, key) in zip(rest[2 + 2 * i :], shown):
                cells, values = re.split(" {2,}", line.strip()), exception[key]["values"]
                assert cells[:2] == [label, str(exception[key]["row"])], section
                assert rest[1].split()[-len(values) :] == list(values), section
                assert cells[-len(values) :] == list(values.values()), section


def check(title, rows, cells, is_ordered, **changes):
    """Returns how many rules there are."""
    options = DEFAULTS | {name.replace("_", "-"): value for name, value in changes.items()}
    flags = [f"--{k}" if v is True else f"--{k}={v}" for k, v in options.items() if v is not False]
    text, numbers = write(random.Random(title), cells)
    command = [os.environ["PROGRAM"], *flags]
    output = subprocess.check_output([*command, "--json"], input=text, text=True)
    reported = json.loads(output)["rules"]
    check_text(subprocess.check_output(command, input=text, text=True), reported)
    found = [
        (
            tuple(map(term_of, rule["conditions"])),
            term_of(rule["forbids"]),
            rule["supporting_pairs"],
            rule["violating_pairs"],
        )
        for rule in reported
    ]

    table = model.Table(rows)
    expected = model.discover(table, is_ordered, options)
    assert sorted(found) == sorted(expected), (title, set(found) ^ set(expected))
    assert found == sorted(found, key=lambda rule: (-rule[2], len(rule[0]))), title

    for rule, (conditions, breach, _, _) in zip(reported, found):
        terms = (*conditions, breach)

        def record(row):
            return {"row": numbers[row], "values": {f"c{i}": cells[row][i] for i, _ in terms}}

        assert rule["exceptions"] == [
            {"pairs": pairs, "record": record(row), "conflicts_with": record(partner)}
            for row, pairs, partner in model.culprits(table, terms)
        ], (title, rule)
    return len(found)


def make_column(rng, size, earlier):
    """It may follow one or two earlier columns, or have a few values, many, or one common one."""
    spread = rng.choice([2, 3, 6, 40, 300, 100_000])
    shape = rng.choice(["even", "skewed", "sorted"] + ["rises", "groups"] * 3 * bool(earlier))
    if shape in ["rises", "groups"]:
        weights = [rng.choice([1, -1]), rng.choice([0, 0, 1, -7])]
        step, sources = rng.choice([1, 2, 5, 50]), rng.choices(earlier, k=2)
        values = [(weights[0] * a + weights[1] * b) // step for a, b in zip(*sources)]
        return values if shape == "rises" else [value * 7919 % spread for value in values]
    common = 0.7 if shape == "skewed" else 0
    values = [0 if rng.random() < common else rng.randrange(spread) for _ in range(size)]
    return sorted(values) if shape == "sorted" else values


def make_table(rng, size, is_ordered):
    """Returns values and their cells. Some are wrong or missing, and numbers have two spellings."""
    columns = []
    for _ in is_ordered:
        columns.append(make_column(rng, size, columns))
    rng.shuffle(columns)
    for column in columns:
        wrong, missing = rng.choice([0, 0.002, 0.008, 0.02]), rng.choice([0, 0, 0.02, 0.4])
        for i in range(size):
            if rng.random() < wrong:
                column[i] = rng.choice(column)
            if rng.random() < missing:
                column[i] = None

    def spell(value, is_number):
        if value is None:
            return rng.choice(["", "N/A"])
        return rng.choice([f"{value}", f"{value}.0"]) if is_number else f"T{value}"

    rows = list(zip(*columns))
    return rows, [list(map(spell, row, is_ordered)) for row in rows]


def check_long(seed):
    rng = random.Random(seed)
    is_ordered = [rng.random() < 0.7 for _ in range(6)]
    rows, cells = make_table(rng, rng.choice([257, 512, 770, 1024, 1300, 2100]), is_ordered)
    return check(
        f"long table {seed}",
        rows,
        cells,
        is_ordered,
        max_conditions=rng.choice([2, 2, 3, 4]),
        max_exceptions=rng.choice([0, 0.5, 2, 2, 10, 30]),
        min_support=rng.choice([1, 10, 5000]),
        keep_coincidences=rng.random() < 0.3,
    )


def check_wide(width, max_conditions):
    rng = random.Random(width)
    is_ordered = [i % 64 < 8 for i in range(width)]
    rows, cells = make_table(rng, 70, is_ordered)
    return check(f"{width} columns", rows, cells, is_ordered, max_conditions=max_conditions)


def check_contracts():
    names = ["customer_id", "region", "sales_rep", "product", "category", "currency"]
    numbers = ["term_months", "quantity", "list_price", "unit_price", "payment_days", "total"]
    cells = [[str(row[name]) for name in names + numbers] for row in contracts.make_table(2000, 1)]
    is_ordered = [name in numbers for name in names + numbers]
    readers = [float if is_number else str for is_number in is_ordered]
    rows = [[read(cell) if cell else None for cell, read in zip(row, readers)] for row in cells]
    return check("contracts", rows, cells, is_ordered)


if sys.argv[1:]:
    print(sum(map(check_long, range(int(sys.argv[1]), int(sys.argv[2]) + 1))), "rules agree")
else:
    # Agreeing that there are no rules would show little.
    assert sum(map(check_long, range(30))) > 200
    assert check_wide(68, 2) > 50 and check_wide(131, 1) > 50
    assert check_contracts() > 10
