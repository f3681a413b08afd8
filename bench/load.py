"""Times a batch of sweeps: `python3 bench/load.py PROGRAM MAKE_SWEEP FOLDER [WORD...]`.

MAKE_SWEEP is a build of bench/make_sweep.stet. The tables are made once, and kept in FOLDER, where
they take 12 GB. Given words, it runs just the cases whose names have them all.
"""
import collections
import itertools
import os
import random
import sys
import time

PROGRAM, MAKE_SWEEP, FOLDER, *WORDS = sys.argv[1:]

# Each kind's shape, its noise as a multiple of the limit, and the limit for six and eight settings.
KINDS = {
    "smooth": ("smooth", 0, [1e-3, 1e-4]),
    "front": ("front", 0, [1e-4, 1e-3]),
    "quiet": ("smooth", 0.1, [1e-3, 1e-4]),
    "noisy": ("smooth", 1.2, [1e-4, 1e-3]),
    "loud": ("smooth", 10, [1e-3, 1e-4]),
}
STEPS = ["pack", "verify", "300 gets", "10 slices", "whole"]


def run(command, out=os.devnull):
    """Returns the seconds and the megabytes that the command took."""
    to_out = (os.POSIX_SPAWN_OPEN, 1, out, os.O_WRONLY | os.O_CREAT, 0o644)
    start = time.perf_counter()
    child = os.posix_spawn(command[0], list(map(str, command)), {}, file_actions=[to_out])
    _, status, usage = os.wait4(child, 0)
    assert status == 0, command
    return time.perf_counter() - start, usage.ru_maxrss / 1000


def commands(table, form, settings, length, limit):
    packed, rng = f"{FOLDER}/packed.ttp", random.Random(1)

    def picks(count):
        for k in rng.sample(range(settings), count):
            i = rng.randrange(length)
            yield f"axis{k}={i if form == 'npy' else round(i / (length - 1), 3)}"

    yield [["pack", table, "-o", packed, "-e", limit]]
    yield [["verify", packed, table]]
    yield [["get", packed, *picks(settings)] for _ in range(300)]
    yield [["slice", packed, *picks(settings - 2)] for _ in range(10)]
    yield [["slice", packed, "-o", f"{FOLDER}/whole", *["--npy"] * (form == "npy")]]


def main():
    seconds, peaks = collections.Counter(), collections.Counter()
    print(f"{'':16}" + "".join(f"{step:>18}" for step in STEPS) + f"{'bytes':>12}")
    for (k, (settings, length)), kind, form in itertools.product(
        enumerate([(6, 16), (8, 8)]), KINDS, ["npy", "csv"]
    ):
        name = f"{length}^{settings}-{kind}.{form}"
        if not all(word in name for word in WORDS):
            continue

        shape, noise, limits = KINDS[kind]
        table = f"{FOLDER}/{name}"
        if not os.path.exists(table):
            run([MAKE_SWEEP, settings, length, shape, noise * limits[k], form], table)

        run(["/bin/cat", table])  # The disk isn't what's being timed.
        line = f"{name:16}"
        for step, batch in zip(STEPS, commands(table, form, settings, length, limits[k])):
            times, memories = zip(*[run([PROGRAM, *command]) for command in batch])
            line += f"{sum(times):9.3f} s {max(memories):3.0f} MB"
            seconds[step] += sum(times)
            peaks[step] = max(peaks[step], *memories)

        os.remove(f"{FOLDER}/whole")
        print(f"{line}{os.path.getsize(f'{FOLDER}/packed.ttp'):12,}", flush=True)

    print(f"{'all':16}" + "".join(f"{seconds[step]:9.3f} s {peaks[step]:3.0f} MB" for step in STEPS))
    print(f"{sum(seconds.values()):.1f} s in all")


main()
