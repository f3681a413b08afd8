#!/usr/bin/env python3
"""Draws tables of low rank that have one long setting, and adds noise that's under the limit.

Each has to pack as a train, and its noise may cost little more than the error that it uses up. So
it's compared with the same table without noise, at what's left of the limit. Only large cores are
sampled, so this needs the built program, $PROGRAM.
"""
import math
import os
import random

from packing import run, write_array

TABLES = 120


def draw_lengths(rng):
    lengths, least = [], rng.choice([10, 30, 100, 500])
    while math.prod(lengths) < least:
        lengths.append(rng.randint(2, 5 if lengths else rng.choice([5, 40])))
    long = max(60, rng.randint(60_000, 200_000) // math.prod(lengths))
    lengths.insert(rng.randint(0, len(lengths)), long)
    return lengths


def draw_product(rng, lengths):
    """A table of rank 1, with a wave along each axis."""
    values = [1.0]
    for length in lengths:
        rate, phase = rng.uniform(1, 9), rng.uniform(0, 6)
        wave = [math.sin(rate * i / length + phase) for i in range(length)]
        values = [x * y for x in values for y in wave]
    return values


def pack(lengths, values, limit):
    """Returns the report and the file's size."""
    write_array("table.npy", lengths, values)
    report = run("pack", "table.npy", "-o", "table.ttp", "-e", limit).decode()
    return report, os.path.getsize("table.ttp")


def fault_in(seed):
    rng = random.Random(seed)
    lengths, rank = draw_lengths(rng), rng.randint(1, 3)
    limit = rng.choice([1e-8, 1e-5, 1e-3, 1e-2, 0.1, 0.6])
    share = rng.uniform(rng.choice([0.05, 0.8]), 0.97)
    clean = list(map(sum, zip(*[draw_product(rng, lengths) for _ in range(rank)])))

    # The noise is the same size everywhere, or in proportion to each value.
    power = rng.randint(0, 1)
    noise = [(rng.random() - 0.5) * value**power for value in clean]
    scale = share * limit * math.hypot(*clean) / math.hypot(*noise)
    report, size = pack(lengths, [x + scale * y for x, y in zip(clean, noise)], limit)
    _, clean_size = pack(lengths, clean, limit * math.sqrt(1 - share**2))
    if "a tensor train" not in report or size > 1.15 * clean_size:
        return f"seed {seed}: rank {rank}, noise {share:.2f} of {limit}, {clean_size} bytes without\n{report}"


faults = list(filter(None, map(fault_in, range(TABLES))))
assert not faults, f"{len(faults)} of {TABLES} tables, such as {faults[0]}"
