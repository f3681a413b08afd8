"""What the scripts share: running and timing $PROGRAM, and making tables for it.

A script's own reader of the format, and its own arithmetic on errors, stay in that script.
"""
import array
import itertools
import os
import resource
import struct
import subprocess
from subprocess import PIPE


def command(*arguments):
    return [os.environ["PROGRAM"], *map(str, arguments)]


def run(*arguments):
    """Returns what the program printed. It has to succeed."""
    return subprocess.run(command(*arguments), check=True, stdout=PIPE).stdout


def attempt(*arguments, **options):
    """Returns the finished process, which may have failed. The options are those of `subprocess.run`."""
    return subprocess.run(command(*arguments), **{"stdout": PIPE, "stderr": PIPE, **options})


class Timer:
    """Measures the processor time of the programs in a `with` block, which other load changes little.

    `seconds` includes the system's time on their behalf, and `user_seconds` doesn't.
    """

    def __enter__(self):
        self.before = resource.getrusage(resource.RUSAGE_CHILDREN)
        return self

    def __exit__(self, *_):
        after = resource.getrusage(resource.RUSAGE_CHILDREN)
        self.user_seconds = after.ru_utime - self.before.ru_utime
        self.seconds = self.user_seconds + after.ru_stime - self.before.ru_stime


def timed_run(*arguments):
    """Returns what the program printed, and its processor time."""
    with Timer() as timer:
        output = run(*arguments)
    return output, timer.seconds


def write_array(path, lengths, values):
    header = repr({"descr": "<f8", "fortran_order": False, "shape": tuple(lengths)}).encode() + b"\n"
    with open(path, "wb") as file:
        file.write(b"\x93NUMPY\x01\x00" + struct.pack("<H", len(header)) + header)
        array.array("d", values).tofile(file)


def uniform():
    """Yields numbers from 0 to 1. The tables behind kept/ are made from these, so they can't change."""
    seed = 1
    while True:
        seed = seed * 16807 % 2147483647
        yield seed / 2147483647


def uniform_noise():
    """Yields numbers from -1 to 1."""
    return (2 * number - 1 for number in uniform())


def sums(lengths, term=lambda _axis, position: position):
    """Returns, for each entry, the sum of a term for each of its settings."""
    terms = [[term(axis, position) for position in range(length)] for axis, length in enumerate(lengths)]
    rights = [sum(each) for each in itertools.product(*terms[len(terms) // 2 :])]
    found = array.array("d")
    for left in map(sum, itertools.product(*terms[: len(terms) // 2])):
        found.extend([left + right for right in rights])
    return found


def smooth(lengths):
    return array.array("d", (1 / (1 + t / 50) for t in sums(lengths)))


class Packed:
    """Packs a table, and has `verify` check every entry against the tolerance."""

    def __init__(self, values, lengths, *options):
        write_array("table.npy", lengths, values)
        report, self.seconds = timed_run("pack", "table.npy", "-o", "table.ttp", *options)
        run("verify", "table.ttp", "table.npy")
        self.size, self.is_train = os.path.getsize("table.ttp"), b"a tensor train" in report

    def __repr__(self):
        return f"{self.size} bytes, {'a train' if self.is_train else 'plain'}, {self.seconds:.1f} s"
