#!/usr/bin/env python3
"""Checks that time grows about as the rows do, and not as their pairs do."""
import os
import random
import resource
import subprocess

# With 16 times the rows there are 256 times the pairs. Sorting and caches take some of the slack.
SMALL, LARGE, MOST_GROWTH = 30_000, 480_000, 64


def mostly_zero(rng, size):
    return [rng.randrange(10**9) if rng.random() < 0.4 else 0 for _ in range(size)]


def zeros_and_repeats(rng, size):
    return [rng.randrange(size // 4) if rng.random() < 0.4 else 0 for _ in range(size)]


def mostly_missing(rng, size):
    return [rng.randrange(10**9) if rng.random() < 0.4 else "" for _ in range(size)]


def few_values(rng, size):
    return [rng.randrange(3) for _ in range(size)]


def long_tail(rng, size):
    return [f"name {int(size ** rng.random())}" for _ in range(size)]


def rising(_, size):
    return range(size)


def seconds(shapes, size):
    """Returns the least processor time of a few runs on one core, which other work barely changes."""
    rng = random.Random(size)
    with open("growth.csv", "w") as file:
        file.write(",".join(f"c{i}" for i in range(len(shapes))) + "\n")
        rows = zip(*(map(str, shape(rng, size)) for shape in shapes))
        file.writelines(",".join(row) + "\n" for row in rows)

    def run():
        before = resource.getrusage(resource.RUSAGE_CHILDREN)
        command, env = [os.environ["PROGRAM"], "growth.csv"], os.environ | {"STET_CORES": "1"}
        subprocess.run(command, env=env, stdout=subprocess.DEVNULL, check=True)
        after = resource.getrusage(resource.RUSAGE_CHILDREN)
        return after.ru_utime + after.ru_stime - before.ru_utime - before.ru_stime

    return min(run(), run())


def check(*shapes):
    growth = seconds(shapes, LARGE) / seconds(shapes, SMALL)
    print(", ".join(shape.__name__ for shape in shapes), f"took {growth:.0f} times as long")
    return growth < MOST_GROWTH


# Every two shapes meet in a rule, and each meets another column like itself.
SHAPES = [mostly_zero, zeros_and_repeats, mostly_missing, few_values, long_tail, rising]
results = [check(shape, shape) for shape in SHAPES] + [check(*SHAPES)]
assert all(results)
