#!/usr/bin/env python3
"""Picks many coordinates of a setting that has a million, using $PROGRAM."""
import random

from packing import run, timed_run


def pack_series():
    with open("table.csv", "w") as file:
        file.write("mass,t,y\n")
        for mass in [1, 2]:
            file.writelines(f"{mass},{i / 1000:.3f},{mass / (1 + i / 100000)}\n" for i in range(10**6))
    run("pack", "table.csv", "-o", "table.ttp", "--error", 1e-4)


def check_slice(places, picks):
    """It gives those rows of the whole table, and takes about as long as that at most."""
    output, seconds = timed_run("slice", "table.ttp", *picks)
    assert output.splitlines() == [HEADER] + [ROWS[first + i] for first in [0, 10**6] for i in sorted(set(places))]
    assert seconds <= 3 * WHOLE_SECONDS, (seconds, WHOLE_SECONDS)


def check_drawn_picks(count):
    """Picks in any order and any spelling are quick, in `slice` and in `axes`."""
    rng = random.Random(count)
    places = [rng.randrange(10**6) for _ in range(count)]
    _, all_seconds = timed_run("axes", "table.ttp")
    spellings = [lambda i: f"{i / 1000:.3f}", lambda i: f"{i}e-3", lambda i: f"+0{i / 1000:.20f}"]
    for spell in spellings + [lambda i: rng.choice(spellings)(i)]:
        picks = [f"t={spell(i)}" for i in places]
        check_slice(places, picks)
        output, seconds = timed_run("axes", "table.ttp", *picks)
        assert output.decode().split() == ["mass,1,2", "t," + ",".join(map(spellings[0], sorted(set(places))))]
        assert seconds <= 3 * all_seconds + WHOLE_SECONDS, (seconds, all_seconds)


pack_series()
WHOLE, WHOLE_SECONDS = timed_run("slice", "table.ttp")
HEADER, *ROWS = WHOLE.splitlines()
check_slice(range(0, 10**6, 1000), [f"t={second}" for second in range(1000)])
for count in [300, 20_000]:
    check_drawn_picks(count)
