#!/usr/bin/env python3
"""Times $PROGRAM on sweeps that need many corrections, against smooth ones of the same size."""
import random
import sys

from packing import Packed, smooth, sums, uniform_noise


def check_noisy_sweep():
    """README.md gives this eight times as long as the smooth one."""
    lengths = [8] * 8
    values = smooth(lengths)
    clean = Packed(values, lengths, "--atol", 1e-6)
    noisy = Packed((x + 1e-4 * u for x, u in zip(values, uniform_noise())), lengths, "--atol", 1e-6)
    assert noisy.size <= 18_000_000 and noisy.seconds <= 20 * clean.seconds, (noisy, clean)


def check_drawn_sweeps(seed, kinds):
    """No kind of tolerance makes noise or a crease slow. The bounds are twice what was measured."""
    rng, lengths = random.Random(seed), [12] * 6
    weights = [rng.uniform(1, 3) for _ in lengths]
    mixes = sums(lengths, lambda axis, position: weights[axis] * position / 11 / sum(weights))
    values = [1 / (1 + 3 * mix) for mix in mixes]
    for names in kinds:
        tolerance = 10 ** rng.uniform(-7, -5)
        options = [f"{name}={tolerance}" for name in names]
        clean = Packed(values, lengths, *options)
        level, fold = tolerance * 10 ** rng.uniform(1, 3), rng.uniform(0.4, 0.6)
        noisy = Packed((x + rng.gauss(0, level) for x in values), lengths, *options)
        assert noisy.seconds <= 65 * clean.seconds, (options, noisy, clean)
        creased = Packed((1 + max(0, mix - fold) for mix in mixes), lengths, *options)
        assert creased.seconds <= 135 * clean.seconds, (options, creased, clean)


check_noisy_sweep()
check_drawn_sweeps(1, [["--atol"], ["--rtol"], ["--atol", "--rtol"]] if sys.argv[1:] == ["all"] else [["--atol"]])
