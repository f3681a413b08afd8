# Reviews

## 2027-01-09, at 174f181
I found two bugs, both with a tolerance: one in the file's size, and one in the time to pack. I saw
no wrong value and no panic.

**Tried**
- 6,700 drawn arrays, with values from 5e-324 to the largest float, under limits and tolerances at
  their edges. I checked each in exact fractions, and by `verify`, `--resume` and a slice.
- 1,800 CSV files, small and large, by name and piped, with odd text and with bad or repeated rows.
- Sizes under ever looser limits, and sizes and times for spikes, steps, zeros and odd shapes.
- Damaged and cut files, links, pipes, closed streams, a full device, signals, an input that's
  rewritten during a run, and six `pack --resume` runs on one output at once.

Both bugs use this `make.py`, and the program from `stet build`:

    import array, itertools, random, sys
    kind, n, d = sys.argv[1], *map(int, sys.argv[2:4])
    r, v = random.Random(1), array.array("d")
    for at in itertools.product(range(n), repeat=d):
        x, u = 1 / (1 + sum(at) / 50), r.random()
        v.append(x + 1e-4 * (2 * u - 1) if kind == "noise" else -9999 if u < 1 / int(kind) else x)
    h = repr({"descr": "<f8", "fortran_order": False, "shape": (n,) * d}).encode()
    sys.stdout.buffer.write(b"\x93NUMPY\1\0" + bytes([len(h), 0]) + h + v.tobytes())

### Bug 1: a smooth table with a few failed runs is stored plainly, at 60 times the size or more
    python3 make.py 500 10 6 > t.npy    # 10^6 smooth entries, of which one in 500 is -9999
    ttpack pack t.npy -o t.ttp --atol 1e-5

**Right:** a train of some tens of KB at most. README.md says that spikes in a smooth table are
corrected "if they're up to about one entry in 200". Rule 11 of NOTES.md rules out a plain table
when factoring would halve it, and here it would: `--rtol 1e-9` gives a train of 28,282 bytes, whose
largest error is under 1e-5.

**It did:** write 1,727,966 bytes, as "a plain table, 0 bits an entry" with 944,873 corrections.
One spike in 400, 300 or 250 gives the same, where one in 1,000 gives 4,563 bytes. Other smooth
tables did it with spikes of 100 or 1e30 at one in 400, and for 1e30 under `--rtol 1e-4` too.

### Bug 2: a noisy table takes minutes to pack with a tolerance
    python3 make.py noise 8 8 > t.npy    # 8^8 smooth entries, with noise of 100 times the tolerance
    ttpack pack t.npy -o t.ttp --atol 1e-6

**Right:** about 4 s. That's README.md's figure for this very case, and it gives 10 to 30 s for the
slowest tables of this size.

**It did:** take 80 s, and 228 s of processor time. With 10^8 entries (`noise 10 8`) it took 5.5
minutes. Other 8^8 tables whose noise is over the tolerance took 52 to 97 s, among them a smooth
array of 32-bit floats under `--rtol 1e-9`. One of only noise took 7 s, where README.md has 1 s.

That was on four Intel Xeon cores with AVX-512, and may depend on the processor. The same cores
matched README.md on a smooth 8^8 table: 0.1 s with `-e 1e-4`, and 0.7 s with `--atol 1e-6`.

### Gaps for the owner to decide
I saw each of these. They aren't counted as bugs, but could hurt a user.
- **A CSV file that's cut short can pass.** Cut inside its last number, `1.5e-07` is packed as 1.5,
  with no warning. Cut just where the first setting changes, it's packed as a smaller table. Should
  a last line with no ending get a warning?
- **`--resume` replaces a sound packed file without a word** if the input no longer matches it, as
  when it has been cut short like that. So it does a file with an unknown format version, which a
  later program may have written. NOTES.md already asks whether to refuse.
- **`--resume --atol 0.1` can keep a file that records no tolerance.** The values do keep it, but
  `info` doesn't show it and `verify` doesn't check it.
- **An input is protected only from `-o`, and not through a pipe.** `cat t.csv | ttpack pack - -o
  t.csv -e 0.1` replaces the original. `ttpack slice t.ttp >> t.ttp` exits with 0, and the file no
  longer opens.
- **SIGUSR1, SIGUSR2 and SIGQUIT leave a half-written `.NAME.*.saving~` file.** NOTES.md names only
  SIGKILL and a power cut, and some cluster schedulers send the first two as a job's time runs out.
- **A pick can find a neighboring seed** if the table spells it with a point.
  `seed=9007199254740992` gives the value for `9007199254740993.0`, and `seed=9007199254740993` is
  refused. That follows NOTES.md, but README.md says that a whole number never finds a neighbor.

## 2027-01-09, at b1b6679
A second look at the same code, where the review above didn't go. I found three more bugs: two in
time, and one in the file's size. I saw no wrong value and no panic.

**Tried**
- 9,300 tables of 27 structured kinds (fronts, creases, ties, diagonals, regions of a fill value),
  with up to 23 settings that vary or one very long one, and up to 17 million entries. I worked out
  their errors apart from the program, and packed some again on one to three cores. One more had 309
  million entries.
- Rule 8 on 7,700 tables with even or uneven noise of up to 99.5% of the limit. Rule 11 on 4,300
  pairs of options, where the file for one shows what the other could reach.
- 2,300 drawn slices of large files, as CSV and as arrays, against the whole table.
- 2,500 tables with odd names and coordinates, through `slice`, `get`, `verify`, `axes` and `--axes`.
- Very long and non-UTF-8 file names, file modes, hard and dangling links, and `/dev/stdout`.

Times are from four Intel Xeon cores with AVX-512. Bugs 3 and 5 use this `fill.py`. It makes a
smooth table in which one coordinate's runs all failed, and are marked with a fill value:

    import array, itertools, sys
    fill, n, d = float(sys.argv[1]), *map(int, sys.argv[2:4])
    v = array.array("d", (1 / (1 + sum(at) / 50) if at[2] else fill
                          for at in itertools.product(range(n), repeat=d)))
    h = repr({"descr": "<f8", "fortran_order": False, "shape": (n,) * d}).encode()
    sys.stdout.buffer.write(b"\x93NUMPY\1\0" + bytes([len(h), 0]) + h + v.tobytes())

### Bug 3: a large fill value makes a smooth table take minutes to pack with a tolerance
    python3 fill.py 9.969209968386869e36 8 8 > t.npy    # netCDF's default fill value
    ttpack pack t.npy -o t.ttp --rtol 1e-4

**Right:** a second or two. README.md gives 1 s for a smooth 8^8 table "over dozens of orders of
magnitude", and with a fill of -9999 this one takes 2 s.

**It did:** take 311 s, to write 1,005 bytes. A fill of 1e20 takes 52 s. With just 10^6 entries
(`10 6`), netCDF's value takes 32 s, where -9999 takes 0.8 s.

A profile looks like bug 2's, but this table has no noise, its file has five corrections, and the
time grows with the fill value. So time it again once bug 2 is fixed. Do the same for a noiseless
8^8 table with a crease, max(0, x - 0.5) for a weighted mean x of the settings, which took 123 s with
`--atol 1e-5`.

### Bug 4: picking many coordinates of a long setting takes over a minute
    awk 'BEGIN { print "mass,t,y"; for (m = 1; m <= 2; m++) for (i = 0; i < 1e6; i++)
      printf "%d,%.3f,%.9g\n", m, i / 1000, m / (1 + i / 1e5) }' > t.csv
    ttpack pack t.csv -o t.ttp -e 1e-4
    ttpack slice t.ttp $(seq -f t=%g 0 999)    # each whole second, which is 2,000 rows

**Right:** under a second. `slice` writes all two million rows in 0.3 s. README.md allows a setting
of a million coordinates, and picks are the only way to ask for a part of one.

**It did:** take 76 s, and then give the right rows. With the picks spelled as the table has them
(`t=%.3f`) it took 22 s. The time grows in step with the number of picks.

### Bug 5: with a large fill value, `--atol` stores a smooth table plainly, at 400 times the size
    python3 fill.py 1e20 10 6 > t.npy
    ttpack pack t.npy -o t.ttp --atol 1e-4

**Right:** a train of a few KB, by rule 11. With a fill of -9999 the program writes one of 938
bytes. I added exact corrections to that file by hand, for the filled entries. It then had 3,037
bytes, and `verify` passed it against this table.

**It did:** write 1,208,344 bytes, as "a plain table, 0 bits an entry" with 949,588 corrections. A
fill of 1e10 gives a train of 25 KB, 1e12 gives 486 KB, and 1e15 is plain. netCDF's value in a
corner of one entry in 100 is plain too, but not in one of 1,000.

README.md promises to correct spikes only up to one entry in 200, so the owner could excuse this.
I count it because these entries aren't scattered: they add just 1 to the table's rank.

### More gaps for the owner to decide
I saw each of these. They aren't counted as bugs, but could hurt a user.
- **With `--error` alone, a fill value wipes out every real result.** For bug 5's table and
  `-e 1e-6`, `get` gives 2.7e13 for an entry of 0.89. The limit is met, and `verify` has only that
  to check. Should `pack` warn when the rms error is larger than most of the values?
- **An array from `slice --npy` can have its coordinates out of order.** Rows that came as m=3, 1, 2,
  as runs that finish on a cluster do, give an array in that order, with no labels. `verify` also
  refuses the same rows once they're sorted. Both follow NOTES.md.
- **`--atol 0` doesn't keep a CSV result that a float can't hold.** 9007199254740993 comes back as
  9007199254740992, and 1e-400 as 0. `verify` passes, with errors of 0. README.md says "every value
  as it is".
