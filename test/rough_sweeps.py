#!/usr/bin/env python3
"""Times $PROGRAM on sweeps that need many corrections, against smooth ones of the same size."""
from packing import Packed, smooth, uniform


def check_noisy_sweep():
    """README.md gives this eight times as long as the smooth one."""
    lengths = [8] * 8
    values = smooth(lengths)
    clean = Packed(values, lengths, "--atol", 1e-6)
    noisy = Packed((x + 1e-4 * (2 * u - 1) for x, u in zip(values, uniform())), lengths, "--atol", 1e-6)
    assert noisy.size <= 18_000_000 and noisy.seconds <= 20 * clean.seconds, (noisy, clean)


check_noisy_sweep()
