#!/usr/bin/env python3
"""Packs sweeps with a tolerance, using $PROGRAM, and checks their sizes and every value that comes back."""
import array
import itertools
import math
import os
import pathlib
import random
import struct
import subprocess
import sys
from fractions import Fraction

from packing import run, uniform_noise, write_array

DAMPER = pathlib.Path(__file__).resolve().parent.parent / "examples" / "damper.py"


def damper():
    rows = subprocess.run([sys.executable, DAMPER], check=True, stdout=subprocess.PIPE).stdout.splitlines()
    return [float(row.split(b",")[-1]) for row in rows[1:]]


def drawn(entry):
    """`entry` is given the first setting, the sum of all six, and noise from -1 to 1."""
    runs = itertools.product(range(1, 9), repeat=6)
    return [entry(settings[0], sum(settings), noise) for settings, noise in zip(runs, uniform_noise())]


def steep(_a, t, u):
    return (1 + u / 10000) * math.exp(-t * t / 20)


def keeps(found, original, atol, rtol):
    if abs(found - original) < 0.999 * (atol + rtol * abs(original)):
        return True
    return abs(Fraction(found) - Fraction(original)) <= Fraction(atol) + Fraction(rtol) * abs(Fraction(original))


def check_slices(found, lengths):
    """Compares single values, and slices that take a few entries from all over, with the whole table."""
    rng, strides = random.Random(1), [math.prod(lengths[k + 1 :]) for k in range(len(lengths))]
    for free in [[]] * 12 + [[0], [0, 1, 2], [1, 3], [3, 4, 5], [0, 5]]:
        chosen = [range(n) if k in free else [rng.randrange(n)] for k, n in enumerate(lengths)]
        picks = [f"axis{k}={at[0]}" for k, at in enumerate(chosen) if k not in free]
        expected = [found[sum(i * stride for i, stride in zip(at, strides))] for at in itertools.product(*chosen)]
        if free:
            assert run("slice", "table.ttp", "--npy", *picks)[128:] == array.array("d", expected).tobytes(), picks
        else:
            assert struct.pack("d", float(run("get", "table.ttp", *picks))) == struct.pack("d", *expected), picks


def check(values, most, lengths=(8,) * 6, **options):
    write_array("table.npy", lengths, values)
    flags = [f"--{name}={number}" for name, number in options.items()]
    assert run("pack", "table.npy", "-o", "table.ttp", "--quiet", *flags) == b""
    assert os.path.getsize("table.ttp") <= most, (options, os.path.getsize("table.ttp"), most)
    relative = float(run("verify", "table.ttp", "table.npy").split()[2])

    found = array.array("d", run("slice", "table.ttp", "--npy")[128:])
    atol, rtol = options.get("atol", 0), options.get("rtol", 0)
    assert all(keeps(x, y, atol, rtol) for x, y in zip(found, values, strict=True)), options
    error = math.dist(found, values) / math.hypot(*values)
    assert math.isclose(error, relative, rel_tol=1e-9) and error <= options.get("error", math.inf), options
    check_slices(found, lengths)


def main():
    amplitudes = damper()
    check(amplitudes, 16_000, (8, 12, 6, 8, 6, 8), atol=2e-4)
    check([value - 0.1 for value in amplitudes], 45_000, (8, 12, 6, 8, 6, 8), rtol=1e-2)
    check(drawn(steep), 4_000, rtol=1e-3)
    check(drawn(lambda a, t, u: (a - 3) * steep(a, t, u)), 72_000, rtol=1e-3)
    check(drawn(steep), 8_000, atol=1e-30, rtol=1e-3, error=2e-4)
    check(drawn(lambda a, t, u: 300 + 1 / t), 2_000, atol=1e-5)
    check(drawn(lambda a, t, u: u), 327_940, atol=1e-3)
    check(drawn(lambda a, t, u: 10 ** (20 * u)), 500_000, rtol=1e-2)

    # Zeros and signs are scattered evenly, which is when they cost most.
    check(drawn(lambda a, t, u: round(1.5 * u) * steep(a, t, u)), 4_000 + 8**6 // 4, rtol=1e-3)

    # A limit that's far under the noise is only about the largest values.
    check(drawn(steep), 8_000, rtol=1e-3, error=1e-6)

    # This has 16.7 million entries, in many pieces, which cross zero.
    halves = [sum(x) / 10 + x[0] * x[3] / 20 for x in itertools.product(range(8), repeat=4)]
    values = array.array("d")
    for first in halves:
        values.extend([1 / (1 + first + second / 1.1) - 0.1234 for second in halves])
    check(values, 50_000, (8,) * 8, rtol=1e-3)


main()
