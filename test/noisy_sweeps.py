#!/usr/bin/env python3
"""Packs large smooth sweeps whose noise is above the limit, using $PROGRAM.

Given the argument `largest`, it packs tables of about 50 million entries, which takes minutes.
"""
import array
import itertools
import math
import os
import resource
import struct
import subprocess
import sys

# The lengths, the noise, the limit, and the most bytes that the file may take.
HALVED = [
    ([12] * 6, 2e-7, 1e-8, 4_000_000),
    ([7] * 8, 5e-6, 1e-6, 4_200_000),
    ([12] * 4 + [200], 5e-6, 1e-8, 6_000_000),  # It takes the long setting in the middle.
    ([7] * 8, 2e-12, 2e-13, 6_500_000),  # The strongest cells are over 2^52 steps.
    ([40] * 4, 1.1e-11, 1.1e-13, 5_500_000),  # The directions have to be orthogonal to 15 digits.
    ([16] * 6, 5e-6, 1e-6, 11_500_000),
    ([8] * 8, 5e-8, 1e-8, 12_000_000),
]
HOPELESS = ([8] * 8, 5e-2, 1e-3, 20_971_762)

if sys.argv[1:] == ["largest"]:
    HALVED = [([7100] * 2, 2e-7, 1e-8, 60_000_000), ([19] * 4 + [20] * 2, 5e-8, 1e-8, 36_000_000)]
    HOPELESS = ([19] * 4 + [20] * 2, 5e-2, 1e-3, 78_192_988)


def run(*arguments):
    command = [os.environ["PROGRAM"], *arguments]
    return subprocess.run(command, check=True, stdout=subprocess.PIPE, text=True).stdout


def draws():
    seed = 1
    while True:
        seed = seed * 16807 % 2147483647
        yield 2 * seed / 2147483647 - 1


def write_table(lengths, noise):
    sums = [0]
    for length in lengths:
        sums = [total + setting for total in sums for setting in range(1, length + 1)]

    header = repr({"descr": "<f8", "fortran_order": False, "shape": tuple(lengths)}).encode() + b"\n"
    with open("table.npy", "wb") as file:
        file.write(b"\x93NUMPY\x01\x00" + struct.pack("<H", len(header)) + header)
        array.array("d", ((1 + noise * x) / total for total, x in zip(sums, DRAWS))).tofile(file)


def pack(limit):
    """Returns the report, and the processor's seconds, which other load changes little."""
    before = resource.getrusage(resource.RUSAGE_CHILDREN).ru_utime
    report = run("pack", "table.npy", "-o", "table.ttp", "-e", str(limit))
    return report, resource.getrusage(resource.RUSAGE_CHILDREN).ru_utime - before


def check(lengths, noise, limit, max_bytes):
    write_table(lengths, noise)
    report, seconds = pack(limit)
    assert os.path.getsize("table.ttp") <= max_bytes, report
    assert report.endswith(run("verify", "table.ttp", "table.npy"))
    assert float(report.split("relative error:")[1].split()[0]) <= limit, report
    return seconds


DRAWS = array.array("d", itertools.islice(draws(), max(math.prod(case[0]) for case in HALVED)))
for case in HALVED:
    factoring_seconds = check(*case)

# Factoring this one would take several times as long as the last did, and giving up a fiftieth.
seconds = check(*HOPELESS)
assert seconds < factoring_seconds / 5, (seconds, factoring_seconds)
