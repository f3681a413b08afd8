"""Helpers for the scripts that pack sweeps with a tolerance, and check their sizes and times."""
import array
import itertools
import os
import resource
import struct
import subprocess


def run(*arguments):
    """Returns what $PROGRAM printed and its processor time, which other scripts can't add much to."""
    before = sum(resource.getrusage(resource.RUSAGE_CHILDREN)[:2])
    output = subprocess.run([os.environ["PROGRAM"], *map(str, arguments)], check=True, stdout=subprocess.PIPE).stdout
    return output, sum(resource.getrusage(resource.RUSAGE_CHILDREN)[:2]) - before


def sums(lengths, term=lambda _axis, position: position):
    """Returns, for each entry, the sum of a term for each of its settings."""
    terms = [[term(axis, position) for position in range(length)] for axis, length in enumerate(lengths)]
    rights = [sum(each) for each in itertools.product(*terms[len(terms) // 2 :])]
    found = array.array("d")
    for left in map(sum, itertools.product(*terms[: len(terms) // 2])):
        found.extend([left + right for right in rights])
    return found


def smooth(lengths):
    return array.array("d", (1 / (1 + t / 50) for t in sums(lengths)))


def uniform(seed=1):
    while True:
        seed = seed * 16807 % 2147483647
        yield seed / 2147483647


class Packed:
    """Packs a table, and has `verify` check every entry against the tolerance."""

    def __init__(self, values, lengths, *options):
        header = repr({"descr": "<f8", "fortran_order": False, "shape": tuple(lengths)}).encode() + b"\n"
        with open("table.npy", "wb") as file:
            file.write(b"\x93NUMPY\x01\x00" + struct.pack("<H", len(header)) + header)
            array.array("d", values).tofile(file)

        report, self.seconds = run("pack", "table.npy", "-o", "table.ttp", *options)
        run("verify", "table.ttp", "table.npy")
        self.size, self.is_train = os.path.getsize("table.ttp"), b"a tensor train" in report

    def __repr__(self):
        return f"{self.size} bytes, {'a train' if self.is_train else 'plain'}, {self.seconds:.1f} s"
