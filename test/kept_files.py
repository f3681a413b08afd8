#!/usr/bin/env python3
"""Opens files that earlier versions packed, using $PROGRAM, and compares all they give bit for bit.

Each file in kept/ is named for its table and for the commit that packed it. kept/digests.txt has the
SHA-256 of the values that that commit extracted. If this fails, users' files have changed too, so
never make a kept file or its digest again. To keep more, run `kept_files.py COMMIT TABLE...` in an
empty folder, with that commit's build as $PROGRAM.
"""
import array
import csv
import hashlib
import itertools
import math
import os
import pathlib
import random
import sys

from packing import run, uniform_noise

KEPT = pathlib.Path(__file__).resolve().parent / "kept"


# The tables use only arithmetic that's the same on any machine. `noise` is from -1 to 1.
def smooth(x, _noise):
    return 1 / (1 + 3 * x[0] * x[-1] + x[1] + x[2] * x[-2])


def noisy(x, noise):
    return smooth(x, noise) + 0.004 * noise


def steep(x, noise):
    return math.prod([smooth(x, noise)] * 64)


def awkward(x, noise):
    return 1e300 if noise > 0.998 else round(1.2 * noise) * steep(x, noise) * (1 + noise / 100)


# Each table's lengths, its values, its limit or its options, and how it has to be stored.
TABLES = {
    "reordered": ([7, 6, 1, 8, 5, 9], smooth, 1e-5, "a tensor train"),
    "tied_middle": ([9, 9, 9], smooth, 1e-4, "a tensor train"),
    "wide_codes": ([30, 4, 30], smooth, 1e-13, "a tensor train"),
    "two_pieces": ([9, 11, 13, 7, 10, 8], smooth, 1e-3, "a tensor train"),
    "long_setting": ([3, 4, 700], smooth, 1e-3, "a tensor train"),
    "noise": ([8, 8, 8, 8, 4], noisy, 3e-3, "a tensor train"),
    "tiny": ([9, 8, 7], lambda x, noise: 1e-310 * smooth(x, noise), 1e-3, "a tensor train"),
    "huge": ([9, 8, 7], lambda x, noise: -1.7e308 * smooth(x, noise), 1e-3, "a tensor train"),
    "constant": ([3, 4], lambda x, noise: 0.1, 0, "a plain table, 0 bits"),
    "narrow_grid": ([71, 73], lambda x, noise: noise, 0.04, "a plain table, 5 bits"),
    "wide_grid": ([7, 9], lambda x, noise: noise, 1e-13, "a plain table, 44 bits"),
    "singles": ([7, 9], lambda x, noise: array.array("f", [noise * noise])[0], 0, "a plain table, 32 bits"),
    "doubles": ([7, 9], lambda x, noise: noise, 0, "a plain table, 64 bits"),
    "grid_tolerance": ([7, 9], lambda x, noise: noise, ["--atol", 0.01], "a plain table, 7 bits"),
    "crossing": ([9, 8, 7, 6], lambda x, noise: smooth(x, noise) - 0.5, ["--rtol", 1e-2], "corrections"),
    "logarithms": ([9, 8, 7, 9], awkward, ["--rtol", 1e-3], "logarithmic"),
    "softened": ([9, 8, 7, 6], lambda x, noise: steep(x, noise) + 1e-23 * noise, ["--atol", 1e-22, "--rtol", 1e-3], "logarithmic"),
}


def write_table(name):
    """Writes table.csv, and returns each axis as its name and then its coordinates."""
    lengths, value_of, _, _ = TABLES[name]
    axes = [[f"é{k}", *[f"{length - i}.0" for i in range(length)]] for k, length in enumerate(lengths)]
    with open("table.csv", "w", encoding="utf-8") as file:
        file.write(",".join(axis[0] for axis in axes) + ",result\n")
        for positions, noise in zip(itertools.product(*map(range, lengths)), uniform_noise()):
            value = value_of([i / n for i, n in zip(positions, lengths)], noise)
            file.write(",".join(axis[1 + i] for axis, i in zip(axes, positions)) + f",{value!r}\n")
    return axes


def values_in(packed, count):
    return run("slice", packed, "--npy")[-8 * count :]


def options_for(limit):
    return limit if isinstance(limit, list) else ["-e", limit]


def keep(name, commit):
    lengths, _, limit, stored_as = TABLES[name]
    write_table(name)
    packed = KEPT / f"{name}-{commit}.ttp"
    assert not packed.exists()
    report = run("pack", "table.csv", "-o", packed, *options_for(limit)).decode()
    assert stored_as in report, report
    digest = hashlib.sha256(values_in(packed, math.prod(lengths))).hexdigest()
    with open(KEPT / "digests.txt", "a") as file:
        file.write(f"{digest} {packed.name}\n")


def check(packed, digest):
    name = packed.name.split("-")[0]
    axes = write_table(name)
    runs = list(itertools.product(*[axis[1:] for axis in axes]))
    assert list(csv.reader(run("axes", packed).decode().splitlines())) == axes, packed

    values = values_in(packed, len(runs))
    assert hashlib.sha256(values).hexdigest() == digest, packed
    for entry in random.Random(1).sample(range(len(runs)), 10):
        picks = [f"{axis[0]}={coordinate}" for axis, coordinate in zip(axes, runs[entry])]
        alone = array.array("d", [float(run("get", packed, *picks))])
        assert alone.tobytes() == values[8 * entry : 8 * entry + 8], (packed, picks)

    # Measuring again has to give the stored errors to the last digit, or `verify` could refuse them.
    assert run("info", packed).split(b"tolerance:")[0].endswith(run("verify", packed, "table.csv")), packed

    # A batch that an earlier version began can be carried on.
    limit = TABLES[name][2]
    pathlib.Path("done.ttp").write_bytes(packed.read_bytes())
    os.utime("done.ttp", (1e9, 1e9))
    run("pack", "table.csv", "-o", "done.ttp", "--resume", "--quiet", *options_for(limit))
    assert os.path.getmtime("done.ttp") == 1e9, packed


def main():
    if len(sys.argv) > 1:
        for name in sys.argv[2:]:
            keep(name, sys.argv[1])
        return

    digests = dict(line.split()[::-1] for line in (KEPT / "digests.txt").read_text().splitlines())
    assert {name.split("-")[0] for name in digests} == set(TABLES)
    for name, digest in digests.items():
        check(KEPT / name, digest)


main()
