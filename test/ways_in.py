#!/usr/bin/env python3
"""Checks that a table gets the same answer by name, redirected and piped, on one core or several.

A file of over a megabyte is read in parts, and anything else is read in order.
"""
import io
import os
import subprocess
import sys

sys.dont_write_bytecode = True
import contracts


def answers(text):
    with open("table.csv", "w") as file:
        file.write(text)

    def run(*operands, cores="3", **source):
        command = [os.environ["PROGRAM"], "--max-conditions", "1", *operands]
        env = os.environ | {"STET_CORES": cores}
        done = subprocess.run(command, capture_output=True, text=True, env=env, **source)
        return done.returncode, done.stdout, done.stderr

    with open("table.csv") as file:
        return {run("table.csv"), run("table.csv", cores="1"), run(stdin=file), run(input=text)}


for row_count in [100, 8000]:
    out = io.StringIO()
    contracts.write_table(out, row_count)
    table = out.getvalue()

    # With long cells of many lines, a cut between parts falls inside one.
    for text in [table, table.replace(", Inc.", "\nInc." * 500)]:
        [(code, report, _)] = answers(text)
        assert code == 0 and report.startswith(f"Compared {row_count:,} rows"), report
        assert "Rows with the same product have the same category." in report, report

    [(code, _, message)] = answers(table + "one cell\n")
    assert code == 1 and message.endswith(f"on line {row_count + 2}\n"), message
