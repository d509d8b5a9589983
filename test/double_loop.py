#!/usr/bin/env python3
"""Checks the built program's report against a plain double loop, on a table of several blocks.

The tests in src/ run vector code a lane at a time. This one runs the real instructions.
"""
import collections
import datetime
import itertools
import json
import os
import random
import subprocess

NAMES = ["id", "region", "manager", "quantity", "price", "start", "end"]
SIGNS = {"equal": {0}, "greater": {1}, "smaller": {-1}, "unequal": {1, -1}}


def make_row(rng, number):
    region, quantity = rng.randrange(4), rng.randrange(1, 2000)
    start = datetime.date(2024, 1, 1) + datetime.timedelta(rng.randrange(900))
    price = 1100 + 60 * region - quantity // 10 + (150 if rng.random() < 0.004 else 0)
    manager = region // 2 if rng.random() > 0.003 else 2
    end = start + datetime.timedelta(365 if rng.random() > 0.003 else 30)
    row = [f"C{number % 1098}", f"R{region}", f"M{manager}", quantity, price, start, end]
    return [None if rng.random() < 0.03 else value for value in row]


def spell(rng, value):
    if value is None:
        return rng.choice(["", "N/A"])
    if isinstance(value, int):
        return rng.choice([f"{value}", f"{value:,}", f"${value}.00"])
    return str(value)


def compare(first, second):
    return tuple(None if a is None or b is None else (a > b) - (a < b) for a, b in zip(first, second))


def holds(terms, signs):
    return all(signs[NAMES.index(term["column"])] in SIGNS[term["relation"]] for term in terms)


def matches(terms, signs):
    return holds(terms, signs) or holds(terms, [sign and -sign for sign in signs])


def forbidden(rule):
    return rule["conditions"] + [rule["forbids"]]


rng = random.Random(1)
rows = [make_row(rng, number) for number in range(1100)]
cells = [[spell(rng, value) for value in row] for row in rows]
text = "".join(",".join(f'"{cell}"' for cell in line) + "\n" for line in [NAMES] + cells)
pairs = collections.Counter(compare(a, b) for a, b in itertools.combinations(rows, 2))
all_cases = list(itertools.product([-1, 0, 1], repeat=len(NAMES)))

for options in [[], ["--keep-coincidences", "--max-conditions", "3", "--max-exceptions", "10"]]:
    command = [os.environ["PROGRAM"], "--json", *options]
    rules = json.loads(subprocess.check_output(command, input=text.encode()))["rules"]
    supports = [rule["supporting_pairs"] for rule in rules]
    assert supports == sorted(supports, reverse=True)
    assert "Rows with the same region have the same manager." in [rule["text"] for rule in rules]

    for rule in rules:
        columns = [NAMES.index(term["column"]) for term in forbidden(rule)]
        supporting = violating = 0
        for signs, count in pairs.items():
            if any(signs[column] is None for column in columns):
                continue
            if matches(forbidden(rule), signs):
                violating += count
            elif matches(rule["conditions"], signs):
                supporting += count
        assert (supporting, violating) == (rule["supporting_pairs"], rule["violating_pairs"]), rule

        assert bool(rule["exceptions"]) == (violating > 0), rule
        for exception in rule["exceptions"]:
            records = [exception["record"], exception["conflicts_with"]]
            one, other = [record["row"] - 2 for record in records]
            assert one != other and matches(forbidden(rule), compare(rows[one], rows[other])), rule
            for record in records:
                written = cells[record["row"] - 2]
                assert record["values"] == {NAMES[i]: written[i] for i in columns}, rule

    # No rule forbids only what another one does.
    ruled_out = [{case for case in all_cases if matches(forbidden(rule), case)} for rule in rules]
    assert not any(a <= b for a, b in itertools.permutations(ruled_out, 2))
