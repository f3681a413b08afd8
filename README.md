# ttpack
Stores the results of a parameter sweep in one small file, within an error that you choose. It
factors the table into a tensor train, a chain of small matrices whose product gives any entry. It
tries several orders for the settings, trims weak components, and spends what's left of the error
on bit widths. If that saves nothing, or would be slow and save less than half, it stores a plainly
rounded table.

## Trying it
    stet build -o tmp/ttpack && cd tmp
    python3 ../examples/damper.py > runs.csv
    ./ttpack pack runs.csv -o runs.ttp --error 1e-3

That turns 9 MB of CSV into 5 KB, and prints:

    values:         amplitude
    axes:           mass[8] frequency[12] damper_mass[6] stiffness[8] damper_stiffness[6] friction[8]
    entries:        221,184
    file size:      5,111 bytes
    compression:    346.2 to 1, against 64-bit floats
    stored as:      a tensor train
      damper_stiffness: 6 matrices of 1 x 6, 9.2 bits a cell, at most 15
      damper_mass:      6 matrices of 6 x 13, 5.5 bits a cell, at most 16
      frequency:        12 matrices of 13 x 26, 3.7 bits a cell, at most 15
      stiffness:        8 matrices of 26 x 17, 4.1 bits a cell, at most 15
      mass:             8 matrices of 17 x 4, 5.8 bits a cell, at most 15
      friction:         8 matrices of 4 x 1, 11.0 bits a cell, at most 16
    relative error: 0.0009902997361732136
    rms error:      0.00015796808817923662
    largest error:  0.00334082079898973

Values and slices come from just the matrices that they need. A setting that you don't pick keeps
all of its coordinates, so `slice` with no picks gives back the whole table.

    ./ttpack get runs.ttp mass=100 frequency=10 damper_mass=8 stiffness=10000 \
        damper_stiffness=800 friction=300
    ./ttpack slice runs.ttp mass=100 frequency=9 frequency=10 -o some.csv
    ./ttpack info runs.ttp
    ./ttpack verify runs.ttp runs.csv    # measures the error again, before you delete the original

A name or a coordinate may have "=" in it, but a pick that then fits more than one setting is
refused. If `a` has the coordinate `b=c` and `a=b` has `c`, neither of those can be picked, since
both are `a=b=c`. Such a table still packs, and comes back whole.

**CSV** has a header and one row for each combination of the settings, in any order. The result is
in the last column, or in the one that `--value` names. An input of `-` is standard input. The last
line needn't have a line ending, so a file that's cut inside its very last number can't be told from
a whole one.

**NumPy arrays** of 32-bit or 64-bit floats work too. Their labels go in a CSV file that has a row
for each axis, with its name and then its coordinates.

    ./ttpack slice runs.ttp --npy -o runs.npy
    ./ttpack axes runs.ttp > axes.csv
    ./ttpack pack runs.npy --axes axes.csv --value amplitude -o again.ttp --error 1e-2

**The limit** is on the whole table: the root of the summed squared differences, divided by the root
of the summed squared values. One entry can be off by more, and the report gives the largest
difference. If your values are all near 300 and vary by 0.01, a limit of 1e-3 allows losing all of
that variation, so look at the rms error too. A limit of 0 keeps every value.

**`verify`** passes any table that has the file's axes, and for which the file's three errors hold.

The exit code is 1 for a table, file or pick that's refused, 2 for a wrong command line, and 3 if a
file can't be read or written.

## Speed
Packing holds the table in memory, and usually takes 9 to 12 bytes an entry, or 17 if it has to fit
a little noise. With one very long setting it takes about 25, or 80 to fit noise, and over 100 more
for each coordinate. From an array, on four cores with AVX-512:

| Table | Limit | Packs in | To | Verifies in | One value |
|-|-|-|-|-|-|
| 8^8 entries (134 MB), smooth | 1e-4 | 0.1 s | 1 KB | 0.04 s | 0.7 ms |
| 8^8, with a sharp front | 1e-3 | 0.15 s | 20 KB | 0.05 s | 0.7 ms |
| 8^8, with noise just above the limit | 1e-3 | 0.7 s | 1.4 MB | 0.25 s | 3 ms |
| 8^8, with noise of ten times the limit | 1e-4 | 0.13 s | 27 MB, plain | 0.04 s | 2 ms |

A table of 10^8 entries with a sharp front packs in 0.8 s. The whole of an 8^8 table is written as
an array in 0.1 to 0.3 s, and as 1 GB of CSV about as fast as the disk takes it.

A CSV file is read at about 5 GB a second. It's 200 MB a second, with three times the memory, if it
comes from standard input or has unusual rows, such as a comma inside quotes. bench/load.py times a
whole batch.

## Large noisy tables
Noise that's above the limit has to be stored, and in a table of millions of entries, factoring it is
slow. So `pack` estimates from a sample what a train would take, and does the slowest work only if
that may halve the plain table.

- A train that would take under 45% of the plain table is found. That falls to 39% if many of a
  setting's coordinates have the very same values, noise and all. From there to about 70%, a table
  may go either way. These figures are from drawn tables, and aren't bounds.
- That's for the trains that this program can make, in the orders that it tries, and for limits
  above 1e-13. There's no size at which the search gives up, but it has only been tried up to 57
  million entries, and `pack` fails if memory runs out.
- A table that factoring can't help is nearly always told apart quickly. But one with a few spikes
  scattered among zeros, a sharp crease or values of wildly different sizes can look promising. It
  then takes as long as a train would, and may still be stored plainly.

Such a train takes 45 to 90 bytes an entry to pack, or up to 180 if the noise is uneven. The time
grows eightfold for four times the entries, and is longest for loud noise at a fine limit:

| Table | Noise | Limit | Packs in | Memory | To | Plainly |
|-|-|-|-|-|-|-|
| 12^6 entries | 12 times the limit | 1e-8 | 2.7 s | 0.2 GB | 3.2 MB | 10 MB |
| 8^8 | 3 times | 1e-8 | 4.6 s | 1 GB | 8.9 MB | 57 MB |
| 8^8 | 12 times | 1e-8 | 31 s | 1.2 GB | 18 MB | 57 MB |
| 8^8 | 58 times | 1e-8 | 70 s | 1.2 GB | 27 MB | 57 MB |
| 8^8 | 29 times | 1e-3 | 0.1 s | 0.2 GB | 21 MB, plain | 21 MB |
| 52 million, in six settings | 3 times | 1e-8 | 25 s | 2.8 GB | 27 MB | 182 MB |
| 50 million, in four settings | 58 times | 1e-8 | 7.5 minutes | 3.6 GB | 81 MB | 187 MB |

## How sure it is
The proofs cover calls that return, so that `pack` always finds a file is only tested.

**Proved**
- What `pack` saves opens to the names and coordinates of the table that it read, in their order.
  The error that's stored is the one that `verify` would measure on that table, and is within your
  limit. The limit holds because `pack` measures each file that it makes, and keeps only one that
  meets it. The measuring itself is only tested.
- `verify` passes only a table that has the file's axes, and that it measures to be no further off
  than the file says, by each of the three errors. That needn't be the very table that was packed.
- A file is never larger than the plain one that this program would write. It's also no larger than
  its header, 17 bytes and the same number of bits for each entry: 64, or 32 if the values are
  32-bit floats, or the width of any grid that the program both predicts and measures to be within
  the limit. That it finds every grid that's truly within the limit is only tested.
- When CSV is read in order, each row's value ends up under that row's coordinates, which keep the
  order they first came in, and a table is accepted only if it has just one row for each entry.
  Splitting the text into cells, the header and reading a number are only tested.
- A pick is accepted if it fits just one setting, and then goes to that one. Otherwise it's refused.
  Matching it with a setting's name and coordinates, and taking the slice, are only tested.
- If any one byte of a file that opens is changed, its checksum is wrong. No command prints or
  extracts anything from a file until it has found a checksum right. That includes `get` and a small
  `slice`, which read a plain file of over 3 MB in stretches, as long as nothing changes the file
  meanwhile.
- A vector's product with one of a train's matrices has the same bits alone as among any others.
  Each cell of the last product, of a train's two halves, takes its terms in order whatever is
  computed beside it. A plain table's codes have the same values read in a row as alone. Which
  vectors and codes belong to which entry is only tested.
- No command writes until the system has said that the output isn't any file that it read by name.
  Files are written only by the two library calls that replace one whole. `pack` prints its report
  to standard output only once the system has said that its file went elsewhere.
- The sums of bytes that fit noise (`coarse.add_steps`) never wrap.

**Checked on every run.** A large CSV file is read in chunks, on all cores, by code that isn't
proved. The last row of each chunk is read again in the plain way, and if the table doesn't have its
value under its coordinates, the whole file is read in order. The other rows aren't checked. `pack`
also opens each file that it makes, which has to have the axes, table and error that it was made
from.

**Only tested**
- The three errors are the true ones, to 13 digits, and a file is no larger than the narrowest grid
  that's clearly within the limit. test/exact_errors.py works both out in exact fractions, for
  values of every size.
- CSV and arrays are read and written exactly, and a sound table is accepted. A large CSV file gives
  just what reading it in order does, and is refused if a run is missing or repeated.
  test/large_csv.py looks up every run by its coordinates.
- An entry has the same bits alone, in a slice and in the whole table. `pack` measures only the
  whole table, so test/any_slice.py compares the others with it, at the ranks and sizes where the
  code takes other paths.
- Files that earlier versions packed give the same bits and the same errors. test/kept_files.py
  opens 16 of them.
- The factoring, the choice of order and the bit widths are good ones.
- A table of low rank is stored as a train if its noise is under the limit, and takes about the
  space that it would without the noise, at what's left of the limit. test/noise_under_limit.py
  draws such tables, with noise of up to 97% of the limit.
- A noisy table isn't stored plainly if a train would halve it, within the limits above.
  test/noise_over_limit.py draws such tables, test/noisy_sweeps.py has fixed ones, and slow/noise.sh
  runs both on more and larger tables.
- A file that's cut short is refused, and a forged one doesn't crash the program.
- A pick of a whole number, such as a long seed, never finds a neighboring one.
- A table that's replaced or written to while `pack` reads it by name is packed as it was or as it
  is, or refused.
- The file that standard input is redirected from isn't overwritten, and a crash or a full disk
  leaves the old file or the new one. Ctrl-C or SIGTERM leaves no other file beside it.

test/full_size.py packs 16.7 million entries, and checks them with its own reader of the format.
That's described at the top of src/archive.stet, src/plain.stet, src/train.stet and src/layout.stet.
