#!/usr/bin/env python3
"""Takes drawn slices and single values with $PROGRAM, and compares their bits with the whole table's.

The files are made here from random codes, so that they reach the ranks and sizes at which the
program changes its way of extracting.
"""
import array
import itertools
import math
import random
import struct
import subprocess
import zlib

from packing import attempt, command, run

WIDTH = 3

# Each train's lengths, the order of its cores, and the ranks between those.
TRAINS = [
    ([19, 20, 18, 17], [2, 0, 3, 1], [18, 300, 20]),  # Its sums take two stretches, and its rows two bands.
    ([19, 20, 18, 17], [0, 1, 2, 3], [19, 140, 17]),  # Its CSV is made in parts.
    ([5, 1, 7, 3, 11, 2, 13, 6], [7, 2, 5, 0, 4, 6, 3], [5, 9, 17, 33, 8, 3]),
    ([3, 40_000, 2], [0, 2, 1], [2, 4]),
    ([7, 99, 101, 31, 33], [3, 1, 0, 4, 2], [3, 2, 3, 2]),  # It has two sections.
]

# Each plain table's lengths and its width. All but the first are large enough to be skimmed.
PLAIN_TABLES = [([41, 3, 53, 37], 14), ([51, 49, 23, 47], 13), ([91, 89, 87], 51)]


def count(number):
    return bytes([number]) if number < 128 else bytes([128 + number % 128]) + count(number // 128)


def text(string):
    return count(len(string)) + string.encode()


def save(lengths, method, body):
    axes = [text(f"s{k}") + count(n) + b"".join(text(str(i)) for i in range(n)) for k, n in enumerate(lengths)]
    contents = b"TTPK\x01" + bytes(24) + text("v") + count(len(lengths)) + b"".join(axes) + bytes([method]) + body
    with open("table.ttp", "wb") as file:
        file.write(contents + struct.pack("<I", zlib.crc32(contents)))


def save_train(rng, lengths, order, ranks):
    ranks = [1, *ranks, 1]
    links = b"".join(count(axis) + count(rank) for axis, rank in zip(order, ranks[1:]))

    # From the lowest bit, a 1 is a difference of 0, and 00111 is one of 3, for a core's first width.
    bits = "".join("1" * right + "00111" + "1" * (left * right - 1) for left, right in zip(ranks, ranks[1:]))
    shape = int(bits[::-1], 2).to_bytes((len(bits) + 7) // 8, "little")
    cells = sum(lengths[axis] * left * right for axis, left, right in zip(order, ranks, ranks[1:]))
    save(lengths, 1, struct.pack("<d", 0.1) + count(0) + links + shape + rng.randbytes((cells * WIDTH + 7) // 8))


def draw_slice(rng, lengths):
    def draw_positions(n):
        first = rng.randrange(n)
        scattered = sorted(rng.sample(range(n), rng.randint(1, min(n, 50))))
        return rng.choice([[first], [n - 1], range(first, min(n, first + 9)), scattered, range(n), range(n)])

    while True:
        chosen = list(map(draw_positions, lengths))
        if math.prod(map(len, chosen)) <= 50_000:
            return chosen


def picks_for(chosen, lengths):
    return [f"s{k}={i}" for k, positions in enumerate(chosen) if len(positions) < lengths[k] for i in positions]


def entries_of(chosen, lengths):
    entries = [0]
    for positions, length in zip(chosen, lengths):
        entries = [entry * length + i for entry in entries for i in positions]
    return entries


def from_whole_table(entries, lengths):
    """Returns a map from each of these entries to its bits, without holding the table."""
    whole = subprocess.Popen(command("slice", "table.ttp", "--npy"), stdout=subprocess.PIPE)
    whole.stdout.read(128)
    bits, first, waiting = {}, 0, sorted(entries, reverse=True)
    while block := array.array("Q", whole.stdout.read(1 << 20)):
        while waiting and waiting[-1] < first + len(block):
            entry = waiting.pop()
            bits[entry] = block[entry - first]
        first += len(block)
    assert whole.wait() == 0 and first == math.prod(lengths)
    return bits


def bits_of(texts):
    return list(array.array("Q", array.array("d", map(float, texts)).tobytes()))


def check_slices(rng, lengths):
    slices = [draw_slice(rng, lengths) for _ in range(20)]
    slices += [[range(n) for n in lengths]] * (math.prod(lengths) < 200_000)
    singles = [[[rng.choice([0, n - 1, rng.randrange(n)])] for n in lengths] for _ in range(20)]
    whole = from_whole_table({entry for each in slices + singles for entry in entries_of(each, lengths)}, lengths)
    for chosen in slices:
        picks, expected = picks_for(chosen, lengths), [whole[entry] for entry in entries_of(chosen, lengths)]
        assert list(array.array("Q", run("slice", "table.ttp", "--npy", *picks)[128:])) == expected, (lengths, picks)

        rows = [row.rpartition(",") for row in run("slice", "table.ttp", *picks).decode().splitlines()[1:]]
        labels = itertools.product(*[list(map(str, positions)) for positions in chosen])
        assert [row[0] for row in rows] == list(map(",".join, labels)), (lengths, picks)
        assert bits_of(row[2] for row in rows) == expected, (lengths, picks)

    for chosen in singles:
        found = bits_of([run("get", "table.ttp", *picks_for(chosen, lengths))])
        assert found == [whole[entry] for entry in entries_of(chosen, lengths)], (lengths, chosen)


def check_damage(lengths):
    """Changes a byte on each side of where skimming starts a stretch, or cuts or lengthens the file."""
    sound = open("table.ttp", "rb").read()
    places = [5, 30, 2**16 - 1, 2**16, 2**16 + 2**21 - 1, 2**16 + 2**21, *range(len(sound) - 5, len(sound))]
    changed = (sound[:at] + bytes([sound[at] ^ 16]) + sound[at + 1 :] for at in places if at < len(sound))
    for damaged in itertools.chain(changed, [sound[:-1], sound + b"\0"]):
        with open("damaged.ttp", "wb") as file:
            file.write(damaged)
        for name in ["get", "slice"]:
            picks = picks_for([[0]] * len(lengths), lengths)
            refusal = attempt(name, "damaged.ttp", *picks)
            assert (refusal.returncode, refusal.stdout) == (1, b"") and b"checksum is wrong" in refusal.stderr


def main():
    rng = random.Random(1)
    for lengths, order, ranks in TRAINS:
        save_train(rng, lengths, order, ranks)
        check_slices(rng, lengths)

    for lengths, width in PLAIN_TABLES:
        codes = rng.randbytes((math.prod(lengths) * width + 7) // 8)
        save(lengths, 0, struct.pack("<Bdd", width, -0.7, 0.1) + codes)
        check_slices(rng, lengths)
        check_damage(lengths)


main()
