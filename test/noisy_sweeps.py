#!/usr/bin/env python3
"""Packs large smooth sweeps whose noise is above the limit, using $PROGRAM.

Given the argument `largest`, it packs tables of about 50 million entries, which takes minutes.
"""
import array
import itertools
import math
import os
import sys

from packing import Timer, run, sums, uniform_noise, write_array

# The lengths, the noise, the limit, and the most bytes that the file may take.
HALVED = [
    ([12] * 6, 2e-7, 1e-8, 4_000_000),
    ([7] * 8, 5e-6, 1e-6, 4_200_000),
    ([12] * 4 + [200], 5e-6, 1e-8, 6_000_000),  # It takes the long setting in the middle.
    ([7] * 8, 2e-12, 2e-13, 6_500_000),  # The strongest cells are over 2^52 steps.
    ([40] * 4, 1.1e-11, 1.1e-13, 5_500_000),  # The directions have to be orthogonal to 15 digits.
    ([16] * 6, 5e-6, 1e-6, 11_500_000),
    ([8] * 8, 5e-8, 1e-8, 12_000_000),
]
HOPELESS = ([8] * 8, 5e-2, 1e-3, 20_971_762)

if sys.argv[1:] == ["largest"]:
    HALVED = [([7100] * 2, 2e-7, 1e-8, 60_000_000), ([19] * 4 + [20] * 2, 5e-8, 1e-8, 36_000_000)]
    HOPELESS = ([19] * 4 + [20] * 2, 5e-2, 1e-3, 78_192_988)


def check(lengths, noise, limit, max_bytes):
    """Returns the processor time that packing took."""
    totals = sums(lengths, lambda _axis, position: position + 1)
    write_array("table.npy", lengths, ((1 + noise * x) / total for total, x in zip(totals, DRAWS)))
    with Timer() as timer:
        report = run("pack", "table.npy", "-o", "table.ttp", "-e", limit).decode()
    assert os.path.getsize("table.ttp") <= max_bytes, report
    assert report.endswith(run("verify", "table.ttp", "table.npy").decode())
    assert float(report.split("relative error:")[1].split()[0]) <= limit, report
    return timer.user_seconds


DRAWS = array.array("d", itertools.islice(uniform_noise(), max(math.prod(case[0]) for case in HALVED)))
for case in HALVED:
    factoring_seconds = check(*case)

# Factoring this one would take several times as long as the last did, and giving up a fiftieth.
seconds = check(*HOPELESS)
assert seconds < factoring_seconds / 5, (seconds, factoring_seconds)
