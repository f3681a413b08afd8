# Reviews

## 2027-01-09, at 174f181
I found two bugs, both with a tolerance: one in the file's size, and one in the time to pack. I saw
no wrong value and no panic.

**Tried**
- 6,700 drawn arrays, with values from 5e-324 to the largest float, under limits and tolerances at
  their edges. I checked each in exact fractions, and by `verify`, `--resume` and a slice.
- 1,800 CSV files, small and large, by name and piped, with odd text and with bad or repeated rows.
- Sizes under ever looser limits, and sizes and times for spikes, steps, zeros and odd shapes.
- Damaged and cut files, links, pipes, closed streams, a full device, signals, an input that's
  rewritten during a run, and six `pack --resume` runs on one output at once.

Both bugs use this `make.py`, and the program from `stet build`:

    import array, itertools, random, sys
    kind, n, d = sys.argv[1], *map(int, sys.argv[2:4])
    r, v = random.Random(1), array.array("d")
    for at in itertools.product(range(n), repeat=d):
        x, u = 1 / (1 + sum(at) / 50), r.random()
        v.append(x + 1e-4 * (2 * u - 1) if kind == "noise" else -9999 if u < 1 / int(kind) else x)
    h = repr({"descr": "<f8", "fortran_order": False, "shape": (n,) * d}).encode()
    sys.stdout.buffer.write(b"\x93NUMPY\1\0" + bytes([len(h), 0]) + h + v.tobytes())

### Bug 1: a smooth table with a few failed runs is stored plainly, at 60 times the size or more
    python3 make.py 500 10 6 > t.npy    # 10^6 smooth entries, of which one in 500 is -9999
    ttpack pack t.npy -o t.ttp --atol 1e-5

**Right:** a train of some tens of KB at most. README.md says that spikes in a smooth table are
corrected "if they're up to about one entry in 200". Rule 11 of NOTES.md rules out a plain table
when factoring would halve it, and here it would: `--rtol 1e-9` gives a train of 28,282 bytes, whose
largest error is under 1e-5.

**It did:** write 1,727,966 bytes, as "a plain table, 0 bits an entry" with 944,873 corrections.
One spike in 400, 300 or 250 gives the same, where one in 1,000 gives 4,563 bytes. Other smooth
tables did it with spikes of 100 or 1e30 at one in 400, and for 1e30 under `--rtol 1e-4` too.

### Bug 2: a noisy table takes minutes to pack with a tolerance
    python3 make.py noise 8 8 > t.npy    # 8^8 smooth entries, with noise of 100 times the tolerance
    ttpack pack t.npy -o t.ttp --atol 1e-6

**Right:** about 4 s. That's README.md's figure for this very case, and it gives 10 to 30 s for the
slowest tables of this size.

**It did:** take 80 s, and 228 s of processor time. With 10^8 entries (`noise 10 8`) it took 5.5
minutes. Other 8^8 tables whose noise is over the tolerance took 52 to 97 s, among them a smooth
array of 32-bit floats under `--rtol 1e-9`. One of only noise took 7 s, where README.md has 1 s.

That was on four Intel Xeon cores with AVX-512, and may depend on the processor. The same cores
matched README.md on a smooth 8^8 table: 0.1 s with `-e 1e-4`, and 0.7 s with `--atol 1e-6`.

### Gaps for the owner to decide
I saw each of these. They aren't counted as bugs, but could hurt a user.
- **A CSV file that's cut short can pass.** Cut inside its last number, `1.5e-07` is packed as 1.5,
  with no warning. Cut just where the first setting changes, it's packed as a smaller table. Should
  a last line with no ending get a warning?
- **`--resume` replaces a sound packed file without a word** if the input no longer matches it, as
  when it has been cut short like that. So it does a file with an unknown format version, which a
  later program may have written. NOTES.md already asks whether to refuse.
- **`--resume --atol 0.1` can keep a file that records no tolerance.** The values do keep it, but
  `info` doesn't show it and `verify` doesn't check it.
- **An input is protected only from `-o`, and not through a pipe.** `cat t.csv | ttpack pack - -o
  t.csv -e 0.1` replaces the original. `ttpack slice t.ttp >> t.ttp` exits with 0, and the file no
  longer opens.
- **SIGUSR1, SIGUSR2 and SIGQUIT leave a half-written `.NAME.*.saving~` file.** NOTES.md names only
  SIGKILL and a power cut, and some cluster schedulers send the first two as a job's time runs out.
- **A pick can find a neighboring seed** if the table spells it with a point.
  `seed=9007199254740992` gives the value for `9007199254740993.0`, and `seed=9007199254740993` is
  refused. That follows NOTES.md, but README.md says that a whole number never finds a neighbor.
