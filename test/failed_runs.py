#!/usr/bin/env python3
"""Packs smooth sweeps in which some runs failed and were marked, using $PROGRAM."""
from packing import Packed, smooth, uniform

SIX = [10] * 6


def check_scattered_case():
    values = (-9999 if u < 1 / 250 else x for x, u in zip(smooth(SIX), uniform()))
    packed = Packed(values, SIX, "--atol", 1e-5)
    assert packed.is_train and packed.size <= 50_000, packed


check_scattered_case()
