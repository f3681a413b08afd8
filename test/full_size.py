#!/usr/bin/env python3
"""Packs a sweep of eight settings with eight values each, using the built program in $PROGRAM.

It checks the results with its own arithmetic, and with its own reader of the packed file, which is
written from the format's description.
"""
import array
import itertools
import math
import operator
import random
import struct
import zlib

from packing import attempt, run, write_array

LIMIT = 1e-4
NAMES = list("abcdefgh")
COORDINATES = ["0.70", "0.10", "0.20", "0.30", "0.40", "0.50", "0.60", "0.00"]


def make_table():
    """Each of the first four settings interacts with one of the last, so their order is poor."""
    halves = list(itertools.product(map(float, COORDINATES), repeat=4))
    values = array.array("d")
    for a, b, c, d in halves:
        values.extend([math.tanh(4 * (a * e + b * f - c * g - d * h)) for e, f, g, h in halves])

    write_array("table.npy", [8] * 8, values)
    with open("axes.csv", "w") as file:
        file.writelines(",".join([name, *COORDINATES]) + "\n" for name in NAMES)
    return values


class Bits:
    def __init__(self, data):
        self.data, self.at = data, 0

    def take(self, width):
        word = int.from_bytes(self.data[self.at // 8 : self.at // 8 + 9], "little") >> self.at % 8
        self.at += width
        return word & ((1 << width) - 1)

    def float(self):
        return struct.unpack("<d", struct.pack("<Q", self.take(64)))[0]

    def count(self):
        byte = self.take(8)
        return byte if byte < 128 else byte - 128 + 128 * self.count()

    def text(self):
        return bytes(self.take(8) for _ in range(self.count())).decode()

    def small(self):
        zeros = 0
        while not self.take(1):
            zeros += 1
        return from_zigzag((1 << zeros) + self.take(zeros) - 1)


def from_zigzag(number):
    return -(number + 1) // 2 if number % 2 else number // 2


def read_widths(bits, rows, columns):
    widths = {}
    for a, b in itertools.product(range(rows), range(columns)):
        near = [widths[cell] for cell in [(a - 1, b), (a, b - 1)] if cell in widths]
        widths[a, b] = sum(near) // max(len(near), 1) + bits.small()
    return widths


def read_train(data):
    """Returns the reported error, and a function from an entry's positions to its value."""
    assert data[:5] == b"TTPK\x01" and struct.pack("<I", zlib.crc32(data[:-4])) == data[-4:]
    bits = Bits(data[5:-4])
    reported, _rms, _largest = bits.float(), bits.float(), bits.float()
    assert bits.text() == "value"
    axes = [(bits.text(), [bits.text() for _ in range(bits.count())]) for _ in range(bits.count())]
    assert axes == [(name, COORDINATES) for name in NAMES] and bits.take(8) == 1

    unit, exponent = bits.float(), from_zigzag(bits.count())
    cores, rows = [], 1
    for axis, rank in [(bits.count(), bits.count()) for _ in axes]:
        scales = itertools.accumulate([bits.small() for _ in range(rank)])
        steps = [unit * 2 ** (scale / 4) for scale in scales]
        cores.append((axis, steps, read_widths(bits, rows, rank), []))
        rows = rank

    bits.take(-bits.at % 8)
    for _, steps, widths, matrices in cores:
        for _ in COORDINATES:
            matrices.append(
                {(a, b): (bits.take(w) - (2**w - 1) / 2) * steps[b] for (a, b), w in widths.items()}
            )

    def value_at(positions):
        vector = [2.0**exponent]
        for axis, steps, _, matrices in cores:
            cells = matrices[positions[axis]]
            vector = [sum(x * cells[a, b] for a, x in enumerate(vector)) for b in range(len(steps))]
        return vector[0]

    return reported, value_at


def norm(numbers):
    return math.sqrt(sum(number * number for number in numbers))


def main():
    original = make_table()
    run("pack", "table.npy", "--axes", "axes.csv", "-o", "table.ttp", "-e", LIMIT)
    packed = open("table.ttp", "rb").read()
    reported, value_at = read_train(packed)
    assert len(packed) < 20_000, len(packed)
    assert run("axes", "table.ttp") == open("axes.csv", "rb").read()

    found = array.array("d", run("slice", "table.ttp", "--npy")[128:])
    assert len(found) == len(original)
    error = norm(map(operator.sub, found, original)) / norm(original)
    assert 0.9 * LIMIT <= error <= LIMIT and math.isclose(error, reported, rel_tol=1e-9), error
    run("verify", "table.ttp", "table.npy")

    for entry in random.Random(1).sample(range(len(found)), 30):
        positions = [int(digit) for digit in f"{entry:08o}"]
        picks = [f"{name}={COORDINATES[at]}" for name, at in zip(NAMES, positions)]
        assert float(run("get", "table.ttp", *picks)) == found[entry]
        assert math.isclose(value_at(positions), found[entry], abs_tol=1e-12)

    # This slice has several pieces, and is large enough to try reading CSV in many blocks.
    run("slice", "table.ttp", "a=0.10", "-o", "slice.csv")
    run("pack", "slice.csv", "-o", "slice.ttp", "-e", "0")
    assert array.array("d", run("slice", "slice.ttp", "--npy")[128:]) == found[8**7 : 2 * 8**7]

    # That file is large and plain, so it's skimmed for a few entries, and damage anywhere shows.
    picks = [f"{name}=0.00" for name in NAMES[1:]]
    assert float(run("get", "slice.ttp", *picks)) == found[2 * 8**7 - 1]
    few = array.array("d", run("slice", "slice.ttp", "--npy", *picks[1:])[128:])
    assert few == found[8**7 + 8**6 - 1 : 2 * 8**7 : 8**6]
    damaged = bytearray(open("slice.ttp", "rb").read())
    damaged[len(damaged) // 2] ^= 1
    open("damaged.ttp", "wb").write(damaged)
    refusal = attempt("get", "damaged.ttp", *picks)
    assert refusal.returncode == 1 and b"checksum is wrong" in refusal.stderr


main()
