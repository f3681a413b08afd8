#!/usr/bin/env python3
"""Draws noisy tables that need a high rank, and checks that none is plain if a train would halve it.

A train of noise takes about as many bits an entry at any size. So each table has a small twin, whose
ranks are too low for the search to give up, and which shows what a train would take. It uses the
built program, $PROGRAM. The arguments, if any, are the first seed and how many tables to draw.
"""
import array
import math
import os
import random
import sys

from packing import run, write_array

FIRST, TABLES = map(int, sys.argv[1:] or [0, 7])

# README.md promises a train if it would take less than this share of the plain table.
PROMISED_SHARE = 0.45

# How many settings are on each side of the table's middle.
SIDES = [(1, 1), (3, 3), (1, 3), (6, 6), (2, 4), (2, 2), (4, 4), (1, 2), (9, 9)]

# How loud the noise is at a place along each side, from 0 to 1.
LOUDNESS = [lambda x, y: 1, lambda x, y: 0.03**x, lambda x, y: 0.2 ** (x + y), lambda x, y: x + y > 0.5]


def draw_side(rng, settings):
    """Returns lengths that have about 1,500 combinations."""
    while True:
        typical = 1500 ** (1 / settings)
        lengths = [max(2, round(typical * rng.uniform(0.7, 1.3))) for _ in range(settings)]
        if 1450 <= math.prod(lengths) <= 1750:
            return lengths


def shrunk(lengths):
    lengths = list(lengths)
    while math.prod(lengths) > 520:
        lengths[lengths.index(max(lengths))] -= 1
    return lengths


def longest_in_middle(lengths):
    *others, longest = sorted(lengths)
    return others[::2] + [longest] + others[1::2][::-1]


def places(lengths):
    """Returns the mean of the settings, each from 0 to 1, for every combination of them."""
    means = [0.0]
    for length in lengths:
        means = [mean + (i + 0.5) / length / len(lengths) for mean in means for i in range(length)]
    return means


def make_table(rng, down, across, noise, loudness):
    columns = places(across)
    return array.array("d", (
        1 / (1 + x + y) + noise * loudness(x, y) * (rng.random() - 0.5)
        for x in places(down) for y in columns
    ))


def pack(lengths, values, limit):
    """Returns the report, and the bits that an entry took."""
    write_array("table.npy", lengths, values)
    report = run("pack", "table.npy", "-o", "table.ttp", "-e", limit).decode()
    return report, 8 * os.path.getsize("table.ttp") / len(values)


def fault_in(seed):
    rng = random.Random(seed)
    down, across = [draw_side(rng, settings) for settings in SIDES[seed % len(SIDES)]]
    limit, loudness = rng.choice([1e-5, 1e-8, 1e-11]), rng.choice(LOUDNESS)

    # That's loud enough for a train to take from a quarter of the plain table to over half.
    noise = 2 * limit * limit ** -rng.uniform(0.12, 0.24)
    values = make_table(rng, down, across, noise, loudness)
    report, bits = pack(down + across, values, limit)

    found = array.array("d", run("slice", "table.ttp", "--npy")[-8 * len(values) :])
    error = math.dist(found, values) / math.hypot(*values)
    reported = float(report.split("relative error:")[1].split()[0])
    assert error <= limit and math.isclose(error, reported, rel_tol=1e-9), (seed, error, report)
    if "a tensor train" in report:
        return None

    # The twin is also tried with its settings in the order that suits noise.
    small = shrunk(down) + shrunk(across)
    twin_bits = min(
        pack(lengths, make_table(rng, lengths[: len(down)], lengths[len(down) :], noise, loudness), limit)[1]
        for lengths in [small, longest_in_middle(small)]
    )

    if twin_bits < PROMISED_SHARE * bits:
        return f"seed {seed}: noise {noise:.2g} at {limit}, {twin_bits:.1f} bits in the twin\n{report}"


faults = list(filter(None, map(fault_in, range(FIRST, FIRST + TABLES))))
assert not faults, f"{len(faults)} of {TABLES} tables, such as {faults[0]}"
