#!/usr/bin/env python3
"""Packs smooth sweeps in which some runs failed and were marked, using $PROGRAM."""
import itertools
import math
import random
import sys

from packing import Packed, smooth, sums, uniform

SIX = [10] * 6


def check_scattered_case():
    values = (-9999 if u < 1 / 250 else x for x, u in zip(smooth(SIX), uniform()))
    packed = Packed(values, SIX, "--atol", 1e-5)
    assert packed.is_train and packed.size <= 50_000, packed


def with_block(values, lengths, axes, marker):
    """`axes` maps some settings to a coordinate. The runs that have all of those are marked."""
    misses = sums(lengths, lambda axis, position: axis in axes and position != axes[axis])
    return (value if missed else marker for value, missed in zip(values, misses))


def check_block_cases():
    for axes in [{2: 0}, {2: 0, 4: 3}]:
        packed = Packed(with_block(smooth(SIX), SIX, axes, 1e20), SIX, "--atol", 1e-4)
        assert packed.is_train and packed.size <= 30_000, packed


def check_fill_value_case():
    lengths = [8] * 8
    values = smooth(lengths)
    small, large = (
        Packed(with_block(values, lengths, {2: 0}, marker), lengths, "--rtol", 1e-4)
        for marker in [-9999, 9.969209968386869e36]
    )
    assert large.size <= 2_000 and large.seconds <= 4 * small.seconds, (large, small)


def check_flipped_signs_case():
    """Its logarithms win at first, and their file is so nearly all signs that spikes aren't sought
    there. Filling in for the zero hints at them, so they're still sought in the values themselves."""
    rng, lengths = random.Random(1), [128, 32, 32]
    factors = [[rng.choice([1, -1]) for _ in range(length)] for length in lengths]
    factors[0][5] /= 100
    values = list(map(math.prod, itertools.product(*factors)))
    for entry in rng.sample(range(len(values)), len(values) // 200):
        values[entry] *= -1
    values[7] = 0
    packed = Packed(values, lengths, "--rtol", 1e-3)
    assert packed.is_train and packed.size <= 4_000, packed


def drawn_sweep(rng, may_be_steep):
    """Returns the lengths and values of a smooth sweep, and a tolerance of either kind."""
    lengths = rng.choice([[8] * 6, [12, 9, 7, 11, 6], [20, 16, 24, 12]])
    weights = [rng.uniform(1, 3) for _ in lengths]
    mixes = sums(lengths, lambda axis, position: weights[axis] * position / (lengths[axis] - 1) / sum(weights))
    option = rng.choice(["--atol", "--rtol"])
    shapes = [lambda mix: 1 / (1 + 3 * mix), lambda mix: math.sin(5 * mix) - 0.3, lambda mix: -2 - mix * mix]
    if may_be_steep and option == "--rtol":
        shapes.append(lambda mix: math.exp(-40 * mix * mix))
    return lengths, list(map(rng.choice(shapes), mixes)), f"{option}={10 ** rng.uniform(-6, -4)}"


def check_any_failures(seed):
    """Whichever one in 200 of the runs failed, and however they're marked, each costs a few bytes."""
    rng = random.Random(seed)
    lengths, values, option = drawn_sweep(rng, may_be_steep=True)
    clean = Packed(values, lengths, option)
    count, start = len(values) // 200, rng.randrange(len(values) // 2)
    scattered = rng.sample(range(len(values)), count)
    marker, height = rng.choice([-9999, 0, -1, 99, 1e20, -1e300]), rng.choice([0.05, 2, 100, 1e30])
    for entries, mark, bytes_each in [
        (scattered, lambda _: marker, 4),
        (scattered, lambda value: value + height * rng.uniform(-1, 1), 12),
        (rng.choice([range(start, start + count), range(start % 200, len(values), 200)]), lambda _: marker, 4),
        (sorted(range(len(values)), key=values.__getitem__)[:count], lambda _: marker, 12),
    ]:
        marked = values.copy()
        for entry in entries:
            marked[entry] = mark(values[entry])
        packed = Packed(marked, lengths, option)
        assert packed.is_train and packed.size <= 2 * clean.size + bytes_each * count, (seed, packed, clean)


def check_any_block(seed):
    """A block of any one value, at any coordinate or pair of them, costs four bits an entry at most,
    and takes about as long as no block does."""
    rng = random.Random(seed)
    lengths, values, option = drawn_sweep(rng, may_be_steep=False)
    clean = Packed(values, lengths, option)
    axes = {axis: rng.randrange(lengths[axis]) for axis in rng.sample(range(len(lengths)), rng.choice([1, 2]))}
    count = len(values) // math.prod(lengths[axis] for axis in axes)
    for size in [9999, 10 ** rng.uniform(6, 16), 10 ** rng.uniform(16, 308), sys.float_info.max]:
        marker = rng.choice([size, -size])
        packed = Packed(with_block(values, lengths, axes, marker), lengths, option)
        assert packed.is_train and packed.size <= 2 * clean.size + count // 2, (seed, marker, packed, clean)
        assert packed.seconds <= 5 * clean.seconds + 1, (seed, marker, packed, clean)


check_scattered_case()
check_block_cases()
check_fill_value_case()
check_flipped_signs_case()
for seed in range(int(sys.argv[1]) if sys.argv[1:] else 4):
    check_any_failures(seed)
    check_any_block(seed)
