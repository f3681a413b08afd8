#!/usr/bin/env python3
"""Packs drawn CSV files of several chunks with $PROGRAM, and looks up every run by its coordinates.

The answers come from the drawing, and not from either of the program's readers.
"""
import csv
import itertools
import os
import random

from packing import attempt, run

TABLES = 24
CHUNK_SIZE = 1 << 19


def draw_axes(rng):
    lengths = rng.choice([[40_000], [3, 1, 14_000], [9000, 5], [7, 2, 9, 11, 3, 10], [2] * 15, [200, 210]])
    spellings = ["{}", "{}.0", "0.{:04}", "é {}", "a_long_name_{}", "{}_a_long_name"]
    return [list(map(rng.choice(spellings).format, rng.sample(range(length), length))) for length in lengths]


def draw_order(rng, axes, kind):
    runs = list(itertools.product(*axes))
    if kind == "first setting fastest":
        return [each[::-1] for each in itertools.product(*axes[::-1])]
    if kind == "shuffled":
        rng.shuffle(runs)
    if kind == "jobs that ended out of turn":
        size = rng.randint(100, 3000)
        jobs = [runs[at : at + size] for at in range(0, len(runs), size)]
        return list(itertools.chain(*rng.sample(jobs, len(jobs))))
    if kind == "two rows swapped":
        at = rng.randrange(len(runs) // 2, len(runs) - 1)
        runs[at], runs[at + 1] = runs[at + 1], runs[at]
    if kind == "one run done last":
        runs.append(runs.pop(rng.randrange(len(runs))))
    return runs


ORDERS = ["in order", "first setting fastest", "shuffled", "jobs that ended out of turn", "two rows swapped", "one run done last"]


def check(seed):
    rng = random.Random(seed)
    axes = draw_axes(rng)
    runs = draw_order(rng, axes, ORDERS[seed % len(ORDERS)])
    spelling = rng.choice(["{!r}", "{:.17e}", "{:.15f}"])
    results = {each: spelling.format(rng.uniform(-9, 9) * 10 ** rng.randint(-3, 3)) for each in runs}
    names = [f"s{k}" for k in range(len(axes))]
    place, ending, quoted_share = rng.randint(0, len(axes)), rng.choice(["\n", "\r\n"]), rng.choice([0, 0, 0.01])

    def line(settings, result):
        cells = [f'"{cell}"' if quoted_share and rng.random() < quoted_share else cell for cell in settings]
        return ",".join(cells[:place] + [result] + cells[place:]) + ending

    def pack(lines, source="table.csv"):
        text = "".join(lines).encode()
        assert len(text) > CHUNK_SIZE
        with open("table.csv", "wb") as file:
            file.write(text)
        return attempt("pack", source, "--value", "v", "-o", "table.ttp", "-e", "0", input=text * (source == "-"))

    lines = [line(names, "v")] + [line(each, results[each]) for each in runs]
    came = [list(dict.fromkeys(column)) for column in zip(*runs)]
    expected = [(*each, float(results[each])) for each in itertools.product(*came)]
    for source in ["table.csv", "-"]:
        assert pack(lines, source).returncode == 0
        header, *rows = csv.reader(run("slice", "table.ttp").decode().splitlines())
        assert header == [*names, "v"] and [(*row[:-1], float(row[-1])) for row in rows] == expected
        os.remove("table.ttp")

    # With one setting, a table that lacks a run is just a shorter one.
    lost, doubled = rng.sample(range(1, len(lines)), 2)
    faults = [(lines + [lines[doubled]], b"more than one row")]
    faults += [(lines[:lost] + [lines[doubled]] + lines[lost + 1 :], b"more than one row")]
    faults += [(lines[:lost] + lines[lost + 1 :], b"and none for")] * (len(axes) > 1)
    for faulty, message in faults:
        refusal = pack(faulty)
        assert refusal.returncode == 1 and message in refusal.stderr and not os.path.exists("table.ttp")


for seed in range(TABLES):
    try:
        check(seed)
    except AssertionError as error:
        raise AssertionError(f"seed {seed}") from error
