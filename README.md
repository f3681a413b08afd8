# ttpack
ttpack is a command that stores the results of a parameter sweep in one small file, within an error
that you choose. A sweep is a table with a result for every combination of some settings, such as
one simulation run at each mass, frequency and stiffness. You can later read any value or slice from
the file without unpacking the rest.

The table is stored as a *tensor train*, which is a chain of small rounded matrices whose product
gives any entry. ttpack tries several orders for the settings, trims weak components, and spends
what's left of the error on bit widths. If that saves nothing, or would be slow and save less than
half, it stores a *plain table*, in which every entry is rounded to the same number of bits.

## Packing your first table
Run these commands from the top of the project. They build the program, make a sample sweep as CSV,
and pack it with a relative error of at most 0.1%.

    stet build -o tmp/ttpack && cd tmp
    python3 ../examples/damper.py > runs.csv
    ./ttpack pack runs.csv -o runs.ttp --error 1e-3

That turns 9 MB of CSV into 5 KB, and prints:

    values:         amplitude
    axes:           mass[8] frequency[12] damper_mass[6] stiffness[8] damper_stiffness[6] friction[8]
    entries:        221,184
    file size:      5,111 bytes
    compression:    346.2 to 1, against 64-bit floats
    stored as:      a tensor train
      damper_stiffness: 6 matrices of 1 x 6, 9.2 bits a cell, at most 15
      damper_mass:      6 matrices of 6 x 13, 5.5 bits a cell, at most 16
      frequency:        12 matrices of 13 x 26, 3.7 bits a cell, at most 15
      stiffness:        8 matrices of 26 x 17, 4.1 bits a cell, at most 15
      mass:             8 matrices of 17 x 4, 5.8 bits a cell, at most 15
      friction:         8 matrices of 4 x 1, 11.0 bits a cell, at most 16
    relative error: 0.0009902997361732136
    rms error:      0.00015796808817923662
    largest error:  0.00334082079898973

These commands read one value and a slice, and measure the error again. Each NAME=COORDINATE is
called a *pick*.

    ./ttpack get runs.ttp mass=100 frequency=10 damper_mass=8 stiffness=10000 \
        damper_stiffness=800 friction=300
    ./ttpack slice runs.ttp mass=100 frequency=9 frequency=10 -o some.csv
    ./ttpack verify runs.ttp runs.csv

`--error` sets a *limit* on the error of the table as a whole. To bound every single entry, give a
*tolerance* with `--atol` or `--rtol`. **If your table marks failed runs with a large value, you
need a tolerance,** as "Choosing how much error to allow" explains.

## What is proved and what is only tested
Three jobs that the rules below share are left out of the proofs, and are only tested:
- The arithmetic that works out a table's errors, and whether each entry is within a tolerance, is
  only tested. So what's proved is that `pack` and `verify` make the same measurements and act on
  them, and not that those are right.
- It's only tested that your options are passed on as you gave them, and that the values which come
  back are printed correctly.
- It's only tested that `pack` always finds a file, and that `verify` passes a sound table.

### Proved
- A file that `pack` saves has the names and coordinates of the table that it read, in their order.
- That file records your tolerance and its measured errors. It's measured to be within your limit,
  and no entry is found outside the tolerance. That holds because `pack` checks every file that it
  makes, and saves only one that passes.
- The search for an entry outside a tolerance takes 4,096 at a time, and finds the first of them
  that fails its comparison. That it goes through the whole table is only tested.
- `verify` passes a table only if it has the file's axes, is measured to be within the file's three
  errors, and has no entry that's found outside the file's tolerance. That needn't be the very table
  that was packed. If it finds such an entry, it prints no errors.
- `pack` succeeds without saving only under `--resume`, and only if the file at the output passes
  the same checks as a new one, with one difference: it has to keep your tolerance, but may record
  another that it also keeps, or none. `verify` later checks only the one that's recorded.
- The check for `--resume` passes any file that `pack` makes for the same table and options. It
  passes none that's larger than the plain file, or over 64 bytes larger if it records a tolerance.
  A run in which a file passes, or is called already packed, saves nothing.
- A file that's saved is never larger than the plain one that this program would write. Apart from
  its header and 17 bytes, it takes at most 64 bits an entry, or 32 if the values are 32-bit floats.
  Nor does it take more than any evenly rounded table that the program finds to be within your limit
  and tolerance. That it finds every such table is only tested.
- In CSV from standard input, a pipe or a file of up to 512 KB, each row's value ends up under that
  row's coordinates, which keep the order they first came in. The table is accepted only if it has
  just one row for each entry. Splitting the text into rows and cells, and reading the header and
  the numbers, are only tested. Reading arrays and larger CSV files isn't proved.
- A pick is accepted if it fits just one setting, and then goes to that one. Otherwise it's refused.
  Matching it with a setting's name and coordinates, and taking the slice, are only tested.
- If any one byte of a sound packed file is changed, its checksum is wrong. No command prints or
  extracts anything from a file until it has found the checksum right. For `get` and a small `slice`
  of a plain file of over 3 MB, that assumes that nothing changes the file while it's being read.
- Multiplying a train's matrices, or reading a plain table's numbers, gives the very same result for
  one entry as for many at once. Choosing the right matrices and numbers for an entry, and applying
  corrections and logarithms, are only tested.
- Nothing is written to the file that `-o` names until the system has said that it isn't an input
  that you named. Where your shell sends the output, as with `>>`, isn't checked, and nor is a file
  that you pipe in. Files are written only by two library calls, which replace a file whole.
- `pack` prints its report to standard output only if its file went elsewhere, and prints none with
  `--quiet`.
- The whole-number sums that are used to fit noise never wrap around.

### Checked on every run
A CSV file of over 512 KB is read in chunks, on all cores, by code that isn't proved. The last row
of each chunk is read again, and if the table doesn't have its value under its coordinates, the
whole file is read as a small one is. The other rows aren't checked. `pack` also opens each file
that it makes, which has to have the axes, tolerance, table and error that it was made from.

### Only tested
- The three errors are the true ones, to 13 digits, for values of every size. A file is no larger
  than the narrowest evenly rounded table that's clearly within the limit.
- A tolerance holds exactly, and `verify` draws its line at the very same float. If the file for a
  limit alone keeps a tolerance, adding that takes 16 bytes at most.
- The factoring, the choice of order and the bit widths are good ones.
- A table of low rank is stored as a train if its noise is under the limit, and takes about the
  space that it would without the noise, at what's left of the limit.
- A noisy table isn't stored plainly if a train would halve it, within the limits under "Large noisy
  tables".
- Awkward entries, steep tables, zeros and signs cost little. Markers and spikes cost what "Failed
  runs and spikes" says, and a marker's size doesn't multiply the time.
- CSV and arrays are read and written exactly, and a sound table is accepted. A large CSV file gives
  just what reading it as a small one does, and is refused if a run is missing or repeated.
- An entry has the same bits alone, in a slice and in the whole table. `pack` measures only the
  whole table.
- A pick of a whole number, such as a long seed, never finds a neighboring one, if both are in
  digits alone. Many picks find just what each would alone.
- Files that earlier versions packed give the same bits and the same errors.
- A file that's cut short is refused, and a forged one doesn't crash the program.
- `--resume` finds a finished file, even an earlier version's, and never counts a pipe, a device or
  a standard stream. It syncs the file and the output's folder, so a power cut doesn't undo what it
  called done. For a link, that's the link's folder.
- A table that's replaced or written to while `pack` reads it by name is packed as it was or as it
  is, or refused.
- The file that standard input is redirected from isn't overwritten, and a crash or a full disk
  leaves the old file or the new one. Ctrl-C or SIGTERM leaves no other file beside it.

## Choosing how much error to allow
`pack` needs at least one of `--error`, `--atol` and `--rtol`, and all that you give hold.

| If you | Use |
|-|-|
| use the table as a whole, as in sums, fits or plots, and want the smallest file soonest | `--error` |
| read single values, and know how far off they may be in their own units | `--atol` |
| read single values of very different sizes. Zeros stay 0, and no sign changes | `--rtol` |
| do that, but values under some size are only noise or don't matter | `--rtol` and `--atol` |
| need every value as it is | `--atol 0` |

### A limit on the whole table
`--error` limits the root of the summed squared differences, divided by the root of the summed
squared values. One entry can be off by more, and the report gives the largest difference. If your
values are all near 300 and vary by 0.01, a limit of 1e-3 allows losing all of that variation, so
look at the rms error too. A limit of 0 keeps every value.

**If you mark failed runs with a large value, give a tolerance.** Under `--error` alone, a marker
such as 1e20 is nearly all of the summed squares, and can swamp every real result. With one
coordinate marked so and a limit of 1e-6, a result near 1 has come back as 2.7e13, though the limit
was met and `verify` passed. A tolerance prevents that, since it holds for each entry.

### A tolerance on each entry
With `--atol A` and `--rtol R`, every value comes back within A + R × |original|, with no slack for
rounding. If you give just one of them, the other is 0.

    ./ttpack pack runs.csv -o runs.ttp --rtol 1e-2

That takes 3 KB, and the report ends with `tolerance:      atol 0, rtol 0.01`. Entries that the
train or the plain table would leave outside the tolerance are corrected one by one, and the report
counts those `corrections`. With `--rtol` it may be the logarithms that are stored, and then the
report says `scale: logarithmic`. Versions from before tolerances refuse any file that has one.

## Preparing a table
### CSV
A CSV file has a header and one row for each combination of the settings, in any order. The result
is in the last column, or in the one that `--value` names. An input of `-` is standard input.
Coordinates keep the order in which they first appear, which needn't be sorted.

The last line needn't have a line ending, so a file that's cut inside its very last number can't be
told from a whole one. Nor can one that's cut just where the first setting changes, which packs as a
smaller table.

Each result is read as the nearest 64-bit float, and errors are measured from that. So even
`--atol 0` gives 9007199254740993 back as 9007199254740992, and 1e-400 as 0.

### NumPy arrays
An array of 32-bit or 64-bit floats works too. Its labels go in a CSV file that has a row for each
axis, with its name and then its coordinates. These commands write the sample as an array with its
labels, and pack that.

    ./ttpack slice runs.ttp --npy -o runs.npy
    ./ttpack axes runs.ttp > axes.csv
    ./ttpack pack runs.npy --axes axes.csv --value amplitude -o again.ttp --error 1e-2

## Reading a packed file
| Command | What it does |
|-|-|
| `info FILE` | It prints the report that `pack` did. |
| `get FILE PICK...` | It prints one value. |
| `slice FILE PICK...` | It writes the picked entries as CSV, or as an array with `--npy`. |
| `axes FILE PICK...` | It prints the names and coordinates of the picked entries. |

Values and slices come from just the matrices that they need. A setting that you don't pick keeps
all of its coordinates, so `slice` with no picks gives back the whole table. An array from
`slice --npy` has the coordinates in the order in which they first appeared, and has no labels, so
keep what `axes` prints beside it.

A pick may spell a number another way, as `t=1` for `1.000`, and thousands of picks take about as
long as one. A long seed is told from its neighbors only if it's in digits alone, in the table and
in the pick. With a point, it counts as the nearest float, so `seed=9007199254740992` finds
`9007199254740993.0`.

A name or a coordinate may have "=" in it, but a pick that then fits more than one setting is
refused. If `a` has the coordinate `b=c` and `a=b` has `c`, neither of those can be picked, since
both are `a=b=c`. Such a table still packs, and comes back whole.

## Checking a file against the original
Run `verify` before you delete an original. It passes any table that has the file's axes, and for
which the file's three errors and its tolerance hold. If an entry is outside the tolerance, it names
the first, and prints no errors. It needs the coordinates in the same order, so it may refuse the
same rows once they're sorted.

## Resuming a batch
`--resume` lets a batch that was cut off carry on, and can stay in your loop.

    for table in *.csv; do ./ttpack pack "$table" -o "${table%.csv}.ttp" --rtol 1e-2 --resume; done

If the output already holds the table, `pack` leaves its bytes and its time alone, prints its
report, says "already packed" on standard error, and exits with 0. `--quiet` leaves out both. To be
sure of that, it reads the input and checks every entry, as `verify` does. In these cases it does
just what it would without `--resume`, and gives no warning before it replaces a file:

- The table has changed, so that the file's axes, errors or tolerance are no longer true of it. That
  includes an input that has been cut short.
- The file misses the limit or the tolerance that you now give, or is larger than a plain table for
  them would be (by over 64 bytes, if it records a tolerance). A finer file is otherwise kept, with
  its own report. So to shrink your files under a looser limit, run once without `--resume`.
- The output is damaged, isn't a packed file, is in a later version's format, or is a pipe, a device
  or a standard stream. `pack` refuses a named pipe either way, with exit code 3.

A file that's kept may record another tolerance than you now give, or none. Its values keep yours,
but `info` shows only the recorded one, and `verify` checks only that.

## Output files and exit codes
`pack` prints its report once it has saved the file, and `--quiet` leaves that out.

Only `-o` is checked against the inputs that you name or redirect. So
`cat t.csv | ttpack pack - -o t.csv -e 0.1` replaces the original, and `ttpack slice t.ttp >> t.ttp`
damages the packed file.

A save that's stopped by Ctrl-C, SIGTERM, SIGHUP or SIGXCPU leaves nothing behind. Another signal,
such as SIGUSR1, SIGUSR2, SIGQUIT or SIGKILL, or a power cut, can leave a hidden `.NAME.*.saving~`
file, which the next save of that name removes.

The exit code is 1 for a table, file or pick that's refused, 2 for a wrong command line, and 3 if a
file can't be read or written.

## Speed, memory and file size
### With a limit
Packing holds the table in memory, and usually takes 9 to 12 bytes an entry, or 17 if it has to fit
a little noise. With one very long setting it takes about 25, or 80 to fit noise, and over 100 more
for each coordinate. These times are for arrays, on four cores with AVX-512.

| Table | Limit | Packs in | To | Verifies in | One value |
|-|-|-|-|-|-|
| 8^8 entries (134 MB), smooth | 1e-4 | 0.1 s | 1 KB | 0.04 s | 0.7 ms |
| 8^8, with a sharp front | 1e-3 | 0.15 s | 20 KB | 0.05 s | 0.7 ms |
| 8^8, with noise just above the limit | 1e-3 | 0.7 s | 1.4 MB | 0.25 s | 3 ms |
| 8^8, with noise of ten times the limit | 1e-4 | 0.13 s | 27 MB, plain | 0.04 s | 2 ms |

A table of 10^8 entries with a sharp front packs in 0.8 s. The whole of an 8^8 table is written as
an array in 0.1 to 0.3 s, and as 1 GB of CSV about as fast as the disk takes it.

A CSV file is read at about 5 GB a second. It's 200 MB a second, with three times the memory, if it
comes from standard input or has unusual rows, such as a comma inside quotes. bench/load.py times a
whole batch.

`--resume` passes over a table in about the time that `verify` takes. For a noisy 8^8 array with a
tolerance, that's 0.1 to 0.3 s. The trains under "Large noisy tables" take over a second.

### With a tolerance
`pack` tries many trains and grids, and checks the best against every entry. For a smooth table that
takes 5 to 20 times as long as a limit does. It needs about 10 bytes an entry, or 17 with `--rtol`,
and up to 40 if most entries need correcting. With a limit too, it first does all that the limit
alone would. These tables have 8^8 entries.

| Table | Options | Packs in | Memory | To |
|-|-|-|-|-|
| smooth | `--atol 1e-6` | 0.5 s | 0.16 GB | 3 KB |
| smooth, over dozens of orders of magnitude | `--rtol 1e-3` | 1 s | 0.3 GB | 4 KB |
| the same, with one in ten entries zero | `--rtol 1e-3` | 9 s | 0.4 GB | 1.6 MB |
| smooth, crossing zero | `--rtol 1e-3` | 1 to 1.5 s | 0.16 GB | 215 KB |
| smooth, with noise of 100 times the tolerance | `--atol 1e-6` | 4 s | 0.35 GB | 17 MB |
| only noise | `--atol 1e-3` | 1 s | 0.3 GB | 21 MB, plain |
| smooth, with one in 200 runs marked -9999 | `--atol 1e-5` | 2.5 s | 0.3 GB | 99 KB |
| smooth, with one coordinate marked 1e20 | `--atol 1e-4` | 1.3 s | 0.3 GB | 46 KB |
| the same, marked 9.97e36 | `--rtol 1e-4` | 1 s | 0.3 GB | 1 KB |

A smooth table of 10^8 entries takes 4 s and 1.6 GB with `--rtol`, and a noisy one 30 s with
`--atol`. Reading a corrected table takes about twice as long, or up to ten times if most entries
have a correction or a sign of their own. One value takes under 4 ms.

- Some tables of 16 million entries take 10 to 30 s: those of high rank or with a crease, steep ones
  that also cross zero or have a region of zeros, and those with a setting of a million coordinates,
  which also take 70 bytes an entry. So may noise of 1,000 times the tolerance, and noise under
  `--rtol`, with a limit too, or with markers.
- A noisy table can be slow under a limit that's far tighter than its tolerance. With a sharp front,
  `--error 1e-9` and `--rtol 1e-3`, a million entries have taken 10 s, and another table of about
  that size has taken 55 s.
- Signs and zeros cost next to nothing in long runs, and about a bit an entry each if they're
  scattered. Zeros have no logarithm, so `pack` works out stand-ins that a train can fit. That has
  been tried with up to four in five entries zero, and isn't sure to succeed. Where a region of
  zeros has a curved edge, the file has come to about two bits an entry.
- The slow search under "Large noisy tables" runs only for a limit. For a tolerance, noise is
  corrected, and a train holds no more numbers than the table has entries.

## Failed runs and spikes
With either tolerance, a smooth sweep stays a train when some of its runs are marked as failed.
A *marker* is a value that stands for such a run, as -9999 or 1e20 may, and a *spike* is any other
entry that's far from what the rest suggest. `pack` finds the markers by itself, and they come back
within the tolerance like any other value, which isn't always exactly. Their size and sign don't
multiply the time.

- Up to about one entry in 200 may be a marker or a spike, wherever those are. Scattered markers of
  one value cost one to four bytes each, and spikes that all differ up to 12. A region with a curved
  edge can cost as much as spikes do.
- A marker that's over 16 times as far out as any result may be far more common than that, and has
  been tried at one entry in four. A nearer one, such as 0 or -1, may be at up to one in 20, if it's
  repeated as no result is or stands well apart from them all.
- A block of one value, such as all the runs at one coordinate or at a pair, may have any size. It
  costs next to nothing if the train can hold it: under `--atol`, up to about 10^12 times the
  tolerance, and under `--rtol`, up to nearly the largest float if the results don't cross zero.
- Otherwise each of a block's entries is corrected. That takes a fifth of a bit each if they're in
  long stretches or evenly spaced, and up to four bits if they're in short ones, as in the last
  setting but one. For one coordinate of a 10^6 table, the file has 3 KB or 35 KB, and for 8^8,
  46 KB or 765 KB.
- Only the commonest marker is that cheap. Blocks of two different huge values can cost eight bytes
  an entry where they interleave.
- Past two million entries, spikes that aren't markers are looked for only if the file would take
  over a bit for every eight. In a table that's under `--atol` apart from a narrow peak, they may
  leave just corrections on a plain table of 0 bits, at about half a bit an entry.

## Large noisy tables
Noise that's above the limit has to be stored, and in a table of millions of entries, factoring it
is slow. So `pack` estimates from a sample what a train would take, and does the slowest work only
if that may halve the plain table.

- A train that would take under 45% of the plain table is found. That falls to 39% if many of a
  setting's coordinates have the very same values, noise and all. From there to about 70%, a table
  may go either way. These figures are from drawn tables, and aren't bounds.
- That's for the trains that this program can make, in the orders that it tries, and for limits
  above 1e-13. There's no size at which the search gives up, but it has only been tried up to 57
  million entries, and `pack` fails if memory runs out.
- A table that factoring can't help is nearly always told apart quickly. But one with a few spikes
  scattered among zeros, a sharp crease or values of wildly different sizes can look promising. It
  then takes as long as a train would, and may still be stored plainly.

Such a train takes 45 to 90 bytes an entry to pack, or up to 180 if the noise is uneven. The time
grows eightfold for four times the entries, and is longest for loud noise at a fine limit.

| Table | Noise | Limit | Packs in | Memory | To | Plainly |
|-|-|-|-|-|-|-|
| 12^6 entries | 12 times the limit | 1e-8 | 2.7 s | 0.2 GB | 3.2 MB | 10 MB |
| 8^8 | 3 times | 1e-8 | 4.6 s | 1 GB | 8.9 MB | 57 MB |
| 8^8 | 12 times | 1e-8 | 31 s | 1.2 GB | 18 MB | 57 MB |
| 8^8 | 58 times | 1e-8 | 70 s | 1.2 GB | 27 MB | 57 MB |
| 8^8 | 29 times | 1e-3 | 0.1 s | 0.2 GB | 21 MB, plain | 21 MB |
| 52 million, in six settings | 3 times | 1e-8 | 25 s | 2.8 GB | 27 MB | 182 MB |
| 50 million, in four settings | 58 times | 1e-8 | 7.5 minutes | 3.6 GB | 81 MB | 187 MB |

## The file format
The format is described at the top of src/archive.stet, src/plain.stet, src/train.stet and
src/layout.stet. Corrections are described in src/corrections.stet, src/scaling.stet and
src/marks.stet.

## Running the proofs and tests
`stet prove --thorough` runs the proofs, and `stet test --thorough --scripts` runs the tests. Those
include these scripts in test/, which try the built program.

| Script | What it does |
|-|-|
| exact_errors.py | It works out errors, tolerances and plain sizes in exact fractions. |
| full_size.py | It packs 16.7 million entries, and checks them with its own reader of the format. |
| tolerances.py | It packs awkward sweeps of up to 16.7 million entries, and compares their single values and slices with the whole table. |
| failed_runs.py | It draws sweeps that have markers and spikes. |
| rough_sweeps.py | It times noisy and creased sweeps against smooth ones. |
| noise_under_limit.py, long_setting.py | They pack tables of low rank, with noise of up to 97% of the limit. |
| noise_over_limit.py, noisy_sweeps.py | They pack drawn and fixed tables whose noise is above the limit. |
| any_slice.py | It compares slices with the whole table, at the ranks and sizes where the code takes other paths. |
| many_picks.py | It times many picks against the whole table. |
| large_csv.py | It looks up every run of a large CSV file by its coordinates. |
| kept_files.py | It opens 20 files that earlier versions packed. |
| resuming.py, run.sh | They try real files, links, pipes and streams. |

slow/noise.sh and slow/tolerances.sh run some of these on more and larger tables.
