#!/usr/bin/env python3
"""Packs drawn tables with $PROGRAM, and judges the results in exact fractions.

The program's own check shares its arithmetic and its plain rounding with the packer. This shares
nothing, and covers values from the smallest float to the largest.
"""
import array
import itertools
import math
import os
import random
import sys
from fractions import Fraction

from packing import attempt, run, write_array

TABLES = 300
TINIEST = Fraction(5e-324)

# How far rounding may take a measured error from the true one, as a share of it.
SLACK = Fraction(1, 10**13)


def draw_values(rng, lengths):
    count = math.prod(lengths)
    points = itertools.product(*[[i / length for i in range(length)] for length in lengths])
    noise = rng.choice([0, 1e-9, 1e-3])
    values = rng.choice([
        lambda: [(1 - noise * rng.random()) / (1 + sum(x) + x[0] * x[-1]) for x in points],
        lambda: [rng.uniform(-1, 1) for _ in range(count)],
        lambda: [0.9 + 1e-6 * rng.random() for _ in range(count)],
        lambda: [rng.randrange(8) / 8 for _ in range(count)],
        lambda: [rng.uniform(-1, 1) * (rng.random() < 0.05) for _ in range(count)],
        lambda: [math.ldexp(rng.uniform(-1, 1), -rng.randrange(900)) for _ in range(count)],
        # Each block of sums has another scale, rising or falling.
        lambda: [math.ldexp(rng.uniform(-1, 1), -9 * i // count) for i in range(count)][:: rng.choice([1, -1])],
    ])()
    unit = rng.choice([1, 1, 1, 1e-320, 1e-305, 1e-160, -1e160, 1.79e308])
    values = [unit * value for value in values]
    return list(array.array("f", values)) if unit == 1 and rng.random() < 0.3 else values


def whole(values):
    """Every float is a whole number of the tiniest one."""
    return [top * (TINIEST.denominator // bottom) for top, bottom in map(float.as_integer_ratio, values)]


def is_root(reported, square):
    """Whether a reported float is the square root, as nearly as rounding allows."""
    low, high = Fraction(reported) * (1 - SLACK) - TINIEST, Fraction(reported) * (1 + SLACK) + TINIEST
    return max(low, 0) ** 2 <= square <= high**2


def check_errors(report, found, original):
    """Returns the square of the true relative error."""
    differences = [abs(x - y) for x, y in zip(whole(found), whole(original), strict=True)]
    squares = sum(x * x for x in differences)
    squared_error = squares and Fraction(squares, sum(x * x for x in whole(original)))
    relative, rms, largest = [float(line.split()[-1]) for line in report.splitlines()[-3:]]
    assert is_root(relative, squared_error) and (relative == 0) == (squares == 0)
    assert is_root(rms, squares * TINIEST**2 / len(found))
    assert largest == float(max(differences) * TINIEST)
    return squared_error


def bounds_of(values, atol, rtol):
    """How far each value may be off, in whole numbers of the tiniest float."""
    return [whole([float(atol)])[0] + math.floor(Fraction(rtol) * abs(x)) for x in whole(values)]


def plain_size(values, limit, bounds=None):
    """The bytes that a plain body needs: the narrowest even grid within all bounds, or else floats."""
    numbers, count = whole(values), len(values)
    low, span = min(numbers), max(numbers) - min(numbers)
    if span == 0:
        return 17

    allowed = math.isqrt(int(sum(x * x for x in numbers) * (Fraction(limit) * (1 - SLACK)) ** 2))
    are_singles = all(abs(value) < 3e38 for value in values) and list(array.array("f", values)) == values
    for width in range(32 if are_singles else 53):
        # With no bits, every entry is the mean.
        steps = 2**width - 1
        if width == 0:
            mean = sum(numbers) // count
            misses = [x - mean for x in numbers]
        elif span * TINIEST / steps < 1.79e308:
            misses = [((x - low) * steps + span // 2) % span - span // 2 for x in numbers]
        else:
            continue

        # The grid's points are floats, and so is its step, so each may be off by this much.
        rounding = (max(map(abs, numbers)) >> 49) + 2**width
        if bounds and any(abs(x) // max(steps, 1) + rounding >= bound for x, bound in zip(misses, bounds)):
            continue
        if math.isqrt(sum(x * x for x in misses)) // max(steps, 1) + rounding * (math.isqrt(count) + 1) < allowed:
            return 17 + (count * width + 7) // 8
    return 17 + count * (4 if are_singles else 8)


def header_size(lengths):
    """With the names and coordinates that an array gets, and the checksum."""
    texts = ["value", *[text for k, n in enumerate(lengths) for text in [f"axis{k}", *map(str, range(n))]]]
    return 34 + sum(1 + len(text) for text in texts) + 1 + len(lengths)


def check(seed):
    rng = random.Random(seed)
    lengths = [19, 23, 21] if seed % 25 == 0 else [rng.randint(1, 6) for _ in range(rng.randint(1, 4))]
    original = draw_values(rng, lengths)
    limit = rng.choice([0, 1e-300, 1e-15, 0.999, *[10 ** rng.uniform(-14, 0) for _ in range(8)]])
    write_array("table.npy", lengths, original)
    packed = attempt("pack", "table.npy", "-o", "table.ttp", "-e", limit)
    assert packed.returncode == 0, packed

    found = list(array.array("d", run("slice", "table.ttp", "--npy")[128:]))
    assert check_errors(packed.stdout, found, original) <= (Fraction(limit) * (1 + SLACK)) ** 2
    assert os.path.getsize("table.ttp") <= header_size(lengths) + plain_size(original, limit)

    # One entry that's off, wherever it is, has to show in what `verify` measures.
    other = found.copy()
    other[rng.choice([0, -1, rng.randrange(len(other))])] /= rng.choice([2, 1 + 1e-15])
    write_array("other.npy", lengths, other)
    if any(other):
        check_errors(attempt("verify", "table.ttp", "other.npy").stdout, found, other)
    return b"a tensor train" in packed.stdout


def check_tolerance(seed):
    """Returns how the table was stored."""
    rng = random.Random(seed)
    lengths = [19, 23, 21] if seed % 25 == 0 else [rng.randint(1, 9) for _ in range(rng.randint(1, 4))]
    original = draw_values(rng, lengths)
    if rng.random() < 0.3:
        original = [value * rng.choice([0, -1, 1, 1, 1, 1]) for value in original]

    size = abs(rng.choice(original))
    atol = rng.choice([0, 0, 0, 5e-324, 1 / 8, size, size * 10 ** rng.uniform(-17, 0), size * 10 ** rng.uniform(-6, 0)])
    rtol = rng.choice([0, 0, 1e-300, 1 - 2**-53, 0.5, 10 ** rng.uniform(-17, 0), *[10 ** rng.uniform(-6, 0)] * 3])
    limit = rng.choice([None, None, None, 0, 10 ** rng.uniform(-14, 0), 10 ** rng.uniform(-4, 0)])
    options = ["--atol", atol, "--rtol", rtol] + ["-e", limit] * (limit is not None)
    write_array("table.npy", lengths, original)
    packed = attempt("pack", "table.npy", "-o", "table.ttp", *options)
    assert packed.returncode == 0 and attempt("verify", "table.ttp", "table.npy").returncode == 0, packed

    def found_within(path, bounds):
        found = list(array.array("d", run("slice", path, "--npy")[128:]))
        misses = [abs(x - y) for x, y in zip(whole(found), whole(original), strict=True)]
        return found if all(miss <= bound for miss, bound in zip(misses, bounds)) else None

    bounds = bounds_of(original, atol, rtol)
    found = found_within("table.ttp", bounds)
    assert found
    squared_error = check_errors(packed.stdout.rpartition(b"tolerance:")[0], found, original)
    assert limit is None or squared_error <= (Fraction(limit) * (1 + SLACK)) ** 2

    # A grid doesn't count if the report couldn't give its largest error.
    reportable = [min(bound, whole([sys.float_info.max])[0]) for bound in bounds]
    most = header_size(lengths) + plain_size(original, 1e300 if limit is None else limit, reportable)
    if limit is not None:
        run("pack", "table.npy", "-o", "alone.ttp", "-e", limit)
        most = min(most, os.path.getsize("alone.ttp")) if found_within("alone.ttp", bounds) else most
    assert os.path.getsize("table.ttp") <= most + 16

    # `verify` draws the line just where fractions do.
    entry, side = rng.randrange(len(found)), rng.choice([1, -1])
    edge = found[entry] + side * (atol + rtol * abs(found[entry])) / (1 - side * math.copysign(rtol, found[entry]))
    for value in filter(math.isfinite, [edge, math.nextafter(edge, math.inf), math.nextafter(edge, -math.inf)]):
        write_array("other.npy", lengths, original[:entry] + [value] + original[entry + 1 :])
        is_outside = abs(whole([found[entry]])[0] - whole([value])[0]) > bounds_of([value], atol, rtol)[0]
        verified = attempt("verify", "table.ttp", "other.npy")
        assert (b"outside the tolerance" in verified.stderr) == is_outside == (verified.stdout == b"")
    return tuple(words in packed.stdout for words in [b"a tensor train", b"logarithmic", b"corrections"])


trains, ways = 0, set()
for seed in range(TABLES):
    try:
        trains += check(seed)
        ways.add(check_tolerance(seed))
    except AssertionError as error:
        raise AssertionError(f"seed {seed}") from error

assert TABLES / 20 < trains < TABLES / 2, trains
assert len(ways) == 6, ways
