#!/usr/bin/env python3
"""Compares the built program's worklists with the model's, and works through a large one."""
import csv
import io
import json
import os
import random
import subprocess
import sys

sys.dont_write_bytecode = True
import contracts
import model

ADDED = "#row #rule #says #pairs #out_of #versus #conflict #also".split()
NAMES = ["id", "customer", "region", "quantity", "price"]
SEPARATORS = {"comma": ",", "semicolon": ";", "tab": "\t", "bar": "|"}
REGIONS = ["North", "a,b", "a;b", "a|b", "a\tb", '5" pipe', "two\nlines", "a\rb", "\ufeffé"]


def run(*options):
    done = subprocess.run([os.environ["PROGRAM"], "table.csv", *options], capture_output=True)
    assert done.returncode == 0, done.stderr
    return done.stdout.decode(), done.stderr.decode()


def csv_line(cells, separator):
    def quoted(cell):
        is_plain = not any(mark in cell for mark in separator + '"\r\n')
        return cell if is_plain else '"' + cell.replace('"', '""') + '"'

    return separator.join(quoted(str(cell)) for cell in cells) + "\n"


def save(name, rows, separator=","):
    with open(name, "w", encoding="utf-8", newline="") as file:
        file.writelines(csv_line(row, separator) for row in rows)


def make_table(rng, size):
    """Returns values and their cells. Some are wrong or missing, and numbers have two spellings."""
    rows = []
    for i in range(size):
        customer, quantity = rng.randrange(size // 3), rng.randrange(50)
        rows.append([f"C{i}", f"K{customer}", REGIONS[customer % 9], quantity, 90 - quantity // 2])
    for _ in range(rng.choice([size // 10, size // 3])):
        column = rng.randrange(len(NAMES))
        rng.choice(rows)[column] = rng.choice(rows)[column] if rng.random() < 0.8 else None

    def spell(value):
        if value is None:
            return rng.choice(["", "N/A"])
        return value if isinstance(value, str) else rng.choice([f"{value}", f"{value}.0"])

    return rows, [list(map(spell, row)) for row in rows]


def save_cleared(rng, cells, separator):
    """Returns the rows that the file clears, and how many of its lines match none."""
    shared = rng.choice([[0], [2, 0], [4, 3], [0, 1, 2, 3, 4]])
    keys = [tuple(row[i] for i in shared) for row in cells]
    lines = rng.choices(keys, k=rng.choice([0, len(keys) // 8, len(keys) // 2, 2 * len(keys)]))
    lines = [line if rng.random() < 0.99 else ("gone", *line[1:]) for line in lines]
    header = ["#comment", *(NAMES[i] for i in shared)]
    save("cleared.csv", [header, *(("", *line) for line in lines)], separator)
    matching = {line for line in lines if any(line) and line in keys}
    cleared = {i for i, key in enumerate(keys) if key in matching}
    return cleared, sum(line not in matching for line in lines)


def term_of(comparison):
    return NAMES.index(comparison["column"]), comparison["relation"]


def check(seed):
    """Returns how many lines there are, and how many rules are left out."""
    rng = random.Random(seed)
    size = rng.choice([30, 100, 300, 700, 1100])
    rows, cells = make_table(rng, size)
    name, separator = rng.choice(list(SEPARATORS.items()))
    save("table.csv", [NAMES, *cells[:10], [], *cells[10:]], separator)
    numbers = [row + 2 + (row >= 10) for row in range(size)]
    cleared, unmatched = save_cleared(rng, cells, separator)

    options = [f"--separator={name}", "--max-exceptions=20", f"--top={rng.choice([3, 99])}"]
    rules = json.loads(run("--json", *options)[0])["rules"]
    patterns = [tuple(map(term_of, [*rule["conditions"], rule["forbids"]])) for rule in rules]
    limit = max(size // 50, 10)
    if rng.random() < 0.5:
        limit = rng.choice([0, 3, 25, 60, 1000])
        options.append(f"--records={limit}")
    output, errors = run("--worklist", "--cleared=cleared.csv", *options)

    table = model.Table(rows)
    listed, left_out = model.worklist(table, patterns, limit, cleared)
    expected = csv_line(ADDED + NAMES, separator)
    for row, rule, pairs, out_of, partner, also in listed:
        own, other = cells[row], cells[partner]
        conflict = "; ".join(f"{NAMES[i]}: {own[i]} vs {other[i]}" for i, _ in patterns[rule - 1])
        added = [numbers[row], rule, rules[rule - 1]["text"], pairs, out_of, numbers[partner]]
        expected += csv_line([*added, conflict, " ".join(map(str, also)), *own], separator)
    assert output == expected, seed

    messages = [
        f"Rule {rule} is left out, since it needs more records than {limit:,} (see --records)."
        for rule in left_out
    ] + [f"Cleared lines that match no row: {unmatched}."] * (unmatched > 0)
    assert [line for line in errors.splitlines() if not line.startswith("Note: ")] == messages, seed

    # However they were picked, the rows that remain never break a rule in use.
    gone = cleared | {line[0] for line in listed}
    rest = model.Table([row for i, row in enumerate(rows) if i not in gone])
    for rule, terms in enumerate(patterns, 1):
        assert rule in left_out or rest.count(terms) == 0, (seed, rule)
    return len(listed), len(left_out)


def check_large():
    """Each worklist is added to the cleared file, until nothing is left to check."""
    rows = contracts.make_table(100_000, 1)
    save("table.csv", [contracts.NAMES, *([row[name] for name in contracts.NAMES] for row in rows)])
    checked = []
    for _ in range(10):
        save("cleared.csv", [ADDED + contracts.NAMES, *checked])
        output, errors = run("--worklist", "--cleared=cleared.csv")
        assert "than 2,000 (see" in errors and "Cleared" not in errors, errors
        lines = list(csv.reader(io.StringIO(output)))[1:]
        if not lines:
            break
        checked += lines
    seen = {int(line[0]) - 2 for line in checked}
    assert not lines and len(seen) == len(checked) < 2000, (len(seen), len(checked))

    # A sales rep has one region, so every row that strays from that has been listed.
    strays = {
        i
        for i, row in enumerate(rows)
        if row["sales_rep"] and row["region"] != contracts.REGIONS[int(row["sales_rep"][4:]) // 8]
    }
    assert len(strays) > 20 and strays <= seen, strays - seen


# Agreeing that there's nothing to list would show little.
line_count, left_out_count = map(sum, zip(*map(check, range(100))))
assert line_count > 500 and left_out_count > 20, (line_count, left_out_count)
check_large()
