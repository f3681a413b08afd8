#!/usr/bin/env python3
"""Packs sweeps that have one long setting, and noise under the limit, using $PROGRAM."""
import array
import itertools
import math
import os

from packing import run, uniform_noise


def product(*settings):
    return math.prod(settings)


def decay(a, b, c, d, e, f):
    return (a + b + c + d + e) * math.exp(-a * f / 4096)


def wave(*settings):
    return math.sin(sum(settings))


# The lengths, the result without its noise, the limit, and the most bytes that the file may take.
CASES = [
    ([4, 4, 4, 2000], product, 1e-3, 15_000),
    ([5, 5, 5, 4096], product, 1e-3, 32_000),
    ([2, 3, 2, 3, 2, 4096], decay, 2e-3, 36_000),
    ([4, 4, 4, 4, 10000], product, 1e-3, 80_000),
    ([100, 8, 8, 8, 2], wave, 6e-4, 1_300),
    ([5, 5, 2000, 2, 2], wave, 7e-4, 18_000),
]


def write_table(lengths, result_of):
    values, runs = [], itertools.product(*[range(1, length + 1) for length in lengths])
    with open("table.csv", "w") as file:
        file.write(",".join("abcdef"[: len(lengths)]) + ",v\n")
        for settings, noise in zip(runs, uniform_noise()):
            value = f"{result_of(*settings) * (1 + 0.001 * noise):.7g}"
            file.write(f"{','.join(map(str, settings))},{value}\n")
            values.append(float(value))
    return values


def main():
    for lengths, result_of, limit, max_bytes in CASES:
        original = write_table(lengths, result_of)
        report = run("pack", "table.csv", "-o", "table.ttp", "-e", limit).decode()
        assert "a tensor train" in report and os.path.getsize("table.ttp") <= max_bytes, report
        assert report.endswith(run("verify", "table.ttp", "table.csv").decode())

        found = array.array("d", run("slice", "table.ttp", "--npy")[128:])
        error = math.dist(found, original) / math.hypot(*original)
        reported = float(report.split("relative error:")[1].split()[0])
        assert error <= limit and math.isclose(error, reported, rel_tol=1e-9), (error, report)


main()
