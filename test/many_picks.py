#!/usr/bin/env python3
"""Picks many coordinates of a setting that has a million, using $PROGRAM."""
from packing import run


def pack_series():
    with open("table.csv", "w") as file:
        file.write("mass,t,y\n")
        for mass in [1, 2]:
            file.writelines(f"{mass},{i / 1000:.3f},{mass / (1 + i / 100000)}\n" for i in range(10**6))
    run("pack", "table.csv", "-o", "table.ttp", "--error", 1e-4)


def check_slice(places, picks):
    """It gives those rows of the whole table, and takes about as long as that at most."""
    output, seconds = run("slice", "table.ttp", *picks)
    assert output.splitlines() == [HEADER] + [ROWS[first + i] for first in [0, 10**6] for i in sorted(set(places))]
    assert seconds <= 3 * WHOLE_SECONDS, (seconds, WHOLE_SECONDS)


pack_series()
WHOLE, WHOLE_SECONDS = run("slice", "table.ttp")
HEADER, *ROWS = WHOLE.splitlines()
check_slice(range(0, 10**6, 1000), [f"t={second}" for second in range(1000)])
