#!/usr/bin/env python3
"""Tries `pack --resume` on real files, pipes and streams, and on a large noisy sweep, using $PROGRAM."""
import array
import os
import pathlib
import random
import struct
import subprocess

from packing import Timer, attempt, run, write_array

OUT = pathlib.Path("out.ttp")


def pack(*arguments, **streams):
    return attempt("pack", *arguments, check=True, timeout=300, **streams)


def state(path):
    stat = os.stat(path)
    return pathlib.Path(path).read_bytes(), stat.st_mtime_ns, stat.st_ino


def check_passed_over(table, out, *options, **streams):
    os.utime(out, (1e9, 1e9))  # It's older than the input, as a copy may be.
    before = state(out)
    report = run("info", out)
    done = pack(table, "-o", out, "--resume", *options, **streams)
    (line,) = done.stderr.decode().splitlines()
    assert done.stdout == report and "already packed" in line and str(out) in line, done
    assert state(out) == before


def check_small():
    pathlib.Path("s.csv").write_text("a,t,v\n2,9,0\n2,1,3\n1,9,2\n1,1,1\n")
    arguments = ["s.csv", "-e", 0, "--resume", "-o"]
    report = pack(*arguments, OUT).stdout
    packed = OUT.read_bytes()
    check_passed_over("s.csv", OUT, "-e", 0)

    os.symlink(OUT, "a lïnk.ttp")
    check_passed_over("s.csv", "a lïnk.ttp", "-e", 0)

    # Pipes and devices are written, and never read.
    assert pack(*arguments, "/dev/stdout").stdout == packed
    assert pack(*arguments, "/dev/null").stderr == b""

    # So is a standard stream, even if it leads to the packed file.
    for stream in ["stdout", "stderr"]:
        OUT.write_bytes(packed)
        with open(OUT, "ab") as file:
            pack(*arguments, f"/dev/{stream}", "--quiet", **{stream: file})
        assert OUT.read_bytes() == 2 * packed, stream

        # Under its own name it's replaced, since printing would damage it.
        OUT.write_bytes(packed)
        with open(OUT, "ab") as file:
            done = pack(*arguments, OUT, **{stream: file})
        assert OUT.read_bytes() == packed and not done.stderr, stream

    # A large file of another kind isn't read into memory.
    with open(OUT, "wb") as file:
        file.truncate(1 << 40)
    assert pack(*arguments, OUT).stdout == report and OUT.read_bytes() == packed


def check_named_pipe():
    """`pack` doesn't save to one, and mustn't wait to read from it."""
    os.mkfifo("pipe")
    plain, resumed = (attempt("pack", "s.csv", "-e", 0, "-o", "pipe", *more, timeout=60) for more in [[], ["--resume"]])
    assert (resumed.returncode, resumed.stderr) == (plain.returncode, plain.stderr)


def check_large():
    rng, values = random.Random(1), array.array("d")
    halves = [sum(map(int, f"{i:o}")) for i in range(8**4)]
    for first in halves:
        values.extend([(1 + rng.random() / 1e3) / (8 + first + second) for second in halves])

    write_array("table.npy", [8] * 8, values)
    arguments = ["table.npy", "-o", OUT, "--atol", 1e-6, "--resume"]
    with Timer() as packing:
        pack(*arguments)
    with Timer() as passing:
        check_passed_over("table.npy", OUT, "--atol", 1e-6)
    assert passing.user_seconds < packing.user_seconds / 5, (passing.user_seconds, packing.user_seconds)

    # The pipe is read to its end, so its writer doesn't fail.
    with subprocess.Popen(["cat", "table.npy"], stdout=subprocess.PIPE) as writer:
        check_passed_over("-", OUT, "--atol", 1e-6, stdin=writer.stdout)
    assert writer.returncode == 0

    # The last run is done again, and the table keeps its size and time.
    stat = os.stat("table.npy")
    with open("table.npy", "r+b") as file:
        file.seek(-8, os.SEEK_END)
        file.write(struct.pack("<d", values[-1] + 3e-6))
    os.utime("table.npy", ns=(stat.st_atime_ns, stat.st_mtime_ns))
    assert pack(*arguments).stderr == b""
    run("verify", OUT, "table.npy")


check_small()
check_named_pipe()
check_large()
