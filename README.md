# ttpack
Stores the results of a parameter sweep in one small file, within an error that you choose. It
factors the table into a tensor train, a chain of small matrices whose product gives any entry. It
tries several orders for the settings, trims weak components, and spends what's left of the error
on bit widths. If that saves nothing, it stores a plainly rounded table.

## Trying it
    stet build -o tmp/ttpack && cd tmp
    python3 ../examples/damper.py > runs.csv
    ./ttpack pack runs.csv -o runs.ttp --error 1e-3

That turns 9 MB of CSV into 5 KB, and prints:

    values:         amplitude
    axes:           mass[8] frequency[12] damper_mass[6] stiffness[8] damper_stiffness[6] friction[8]
    entries:        221,184
    file size:      5,137 bytes
    compression:    344.5 to 1, against 64-bit floats
    stored as:      a tensor train
      damper_mass:      6 matrices of 1 x 6, 9.7 bits a cell, at most 15
      damper_stiffness: 6 matrices of 6 x 13, 5.5 bits a cell, at most 15
      frequency:        12 matrices of 13 x 27, 3.6 bits a cell, at most 15
      stiffness:        8 matrices of 27 x 18, 3.7 bits a cell, at most 15
      mass:             8 matrices of 18 x 4, 5.6 bits a cell, at most 15
      friction:         8 matrices of 4 x 1, 10.8 bits a cell, at most 15
    relative error: 0.0009789705906426698
    rms error:      0.00015616091465914662
    largest error:  0.002879921077665326

Values and slices come from just the matrices that they need. A setting that you don't pick keeps
all of its coordinates, so `slice` with no picks gives back the whole table.

    ./ttpack get runs.ttp mass=100 frequency=10 damper_mass=8 stiffness=10000 \
        damper_stiffness=800 friction=300
    ./ttpack slice runs.ttp mass=100 frequency=9 frequency=10 -o some.csv
    ./ttpack info runs.ttp
    ./ttpack verify runs.ttp runs.csv    # measures the error again, before you delete the original

**CSV** has a header and one row for each combination of the settings, in any order. The result is
in the last column, or in the one that `--value` names. An input of `-` is standard input.

**NumPy arrays** of 32-bit or 64-bit floats work too. Their labels go in a CSV file that has a row
for each axis, with its name and then its coordinates.

    ./ttpack slice runs.ttp --npy -o runs.npy
    ./ttpack axes runs.ttp > axes.csv
    ./ttpack pack runs.npy --axes axes.csv --value amplitude -o again.ttp --error 1e-2

**The limit** is on the whole table: the root of the summed squared differences, divided by the root
of the summed squared values. One entry can be off by more, and the report gives the largest
difference. If your values are all near 300 and vary by 0.01, a limit of 1e-3 allows losing all of
that variation, so look at the rms error too. A limit of 0 keeps every value.

The exit code is 1 for a table, file or pick that's refused, 2 for a wrong command line, and 3 if a
file can't be read or written.

## Speed
Packing holds the table in memory, and usually takes 25 to 30 bytes an entry. On four cores:

| Table | Limit | Packs in | To |
|-|-|-|-|
| 8^8 entries (134 MB), smooth | 1e-4 | 0.6 s | 1 KB |
| 8^8, with a sharp front | 1e-4 | 3 s | 65 KB |
| 10^8 (800 MB), with a sharp front | 1e-4 | 13 s | 87 KB |
| 8^8, pure noise | 1e-2 | 12 s | 19 MB, plain |
| 8^8, with noise just above the limit | 1e-3 | 80 s | 3.5 MB |

CSV is read at 200 MB a second. From the 65 KB file, one value takes 2 ms and all of them 0.1 s.

## How sure it is
**Checked on every run.** Before it saves, `pack` opens the finished file and extracts every entry.
The axes have to equal those that it read, and the error has to be the reported one and within the
limit. It's proved that `pack` saves only a file that has passed this check. The check's own
arithmetic is only tested, and so is that `pack` always finds such a file.

**Proved.**
- A packed file is never larger than the plainly rounded table that this program would write. That
  the plain table is as narrow as it can be is only tested.
- If any one byte of a file that opens is changed, the file is refused.

**Only tested.**
- CSV and arrays are read and written exactly, and a missing or repeated run is refused.
- An entry has the same bits alone, in a slice and in the whole table.
- The factoring, the choice of order and the bit widths are good ones.
- A file that's cut short is refused, and a forged one doesn't crash the program.
- An input that you name is never overwritten, and a crash or a full disk leaves the old file or the
  new one.

test/full_size.py packs 16.7 million entries, and checks them with its own reader of the format.
That's described at the top of src/archive.stet, src/plain.stet, src/train.stet and src/layout.stet.
