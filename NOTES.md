# Notes

## Rules that must always hold
1. The values that I get back are within the error limit, if I asked for one. Each is within my
   tolerance of its original, if I gave one, with no slack for rounding.
2. The error that's reported is the error of the values that I get back, after all rounding.
3. My axis names, lengths and coordinates come back exactly, in their original order.
4. An entry has the same value whether I ask for it alone, in a slice or in the whole table.
5. My file is never larger than the plainly rounded table would be, apart from 64 bytes at most to
   record a tolerance. The same goes for the file for my limit alone, if that keeps my tolerance.
6. A damaged file, or a table with a missing or repeated run, is refused and never guessed at.
7. An input that I name is never overwritten, and a failed run leaves no half-written file.
8. A table that factors well isn't stored plainly. Noise that's under my limit never makes it plain,
   at any limit above 1e-13. Within the limits that README.md gives, it isn't plain when factoring
   would more than halve it, and marked failures don't make a smooth sweep plain.
9. Files that I've already packed give the same values. A version of the program that doesn't know
   tolerances refuses a file that has one.
10. A pick never gives me the values of a setting that I may not have meant.
11. A file that `pack` says is already packed keeps its bytes and its modification time.

## Other rules
### Tables
- NaN and infinity are refused, since they have no error.
- Names and coordinates are text. So 1 and 1.0 in one column are two coordinates, and spaces around
  a name or a coordinate are part of it, which a pick has to have too.
- An array with no `--axes` gets the names axis0, axis1 and so on, with coordinates from 0. Its
  values are named by `--value`, or else "value". With CSV, `--axes` has to agree with the table.
- A table that's written to while it's being read by name is refused, with exit code 3. That's told
  from its size and time, and not for standard input. One that's replaced is read as it was.

### Limits and tolerances
- A limit has to be at least 0 and less than 1, so that `-e 5`, meant as 5%, can't wipe out a table.
- A limit of 0 or a tolerance may give back -0 as 0.
- Even if a tolerance would allow it, no value comes back further off than the largest float, since
  the report couldn't give that error. Here rule 2 outranks rule 5.

### How a table is stored
- The same input, limit and tolerance always give the same file, on any number of cores. Another
  version of the program may pack other bytes.
- The plainly rounded table of rule 5 gives each entry the same number of bits, on an even grid from
  the lowest value to the highest. It has the fewest bits that meet the limit and the tolerance, and
  with none, every entry is the mean. If that would take over 52 bits, or over 31 for values that
  are 32-bit floats, it has the floats themselves.
- Settings with one coordinate have no matrices. A table with fewer than two that vary is stored
  plainly. So is one whose limit is near the precision of a float. Trains aren't needed at 1e-13 or
  less, though a smooth table often gets one.
- With a tolerance, the file is the smallest that a short search finds, and may not be the smallest
  there is. It may hold corrections even for `--atol 0`, if that's smaller. A few awkward entries
  don't make the whole table pay for their precision, and with `--rtol`, a steep table packs about
  as well as its logarithms would, apart from its zeros and signs.
- Up to three orders that a sample suggests are tried, and the table's own. A setting that's at
  least four times as long as any other is also tried at an end. Once one order has given a train,
  another is dropped if it needs a rank above 64 and also three times as many numbers, or as many as
  the table has entries. If noise had to be fitted, orders with the same lengths as that train's
  aren't tried.
- At first, an order is given up if it needs a rank above 1,280 and also about as many numbers as
  the table has entries. If the table would then be plain, the most promising order is factored with
  no cap, provided that it's estimated to take under 54% of the plain table. So is the order that
  has the longest setting in the middle, if that needs 15% fewer numbers. A train that's found this
  way is kept if it saves anything.
- Noise that's above the limit is fitted with directions that are good and not the best, for speed.
  The file is usually within 10% of what a slow search gives, but with a long setting it has been
  measured at 48% larger, and that isn't a bound.

### Picks and slices
- A pick that spells a number another way fits a setting if just one of its coordinates equals that
  number. It's then refused if it fits another setting too, even letter for letter. If several picks
  are refused, the message is about the first.
- A slice keeps every axis, and the table's order of coordinates, whatever order they're picked in.
  Its rows have the last setting changing fastest, and the result in the last column.

### Outputs
- An output file that already exists is replaced, unless `--resume` finds it done. It's refused if
  it's an input under another name too.
- `--resume` refuses all that `pack` refuses without it, and files' times play no part. An output
  that can't be read isn't done. Nor is the file that standard output or standard error is
  redirected to, which printing would change.
- Since `--resume` keeps a finer file under a looser limit, rule 8 and the second half of rule 5
  hold for the options that a file was packed with.
- If `pack` writes its file to standard output, as with `-o /dev/stdout`, the report goes to
  standard error. With `--quiet` it goes nowhere.
