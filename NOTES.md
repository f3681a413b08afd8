# Notes

## Open questions about the spec
- **Which error does "the requested overall limit" bound?** We take the relative root-mean-square
  error over the whole table, `|packed - original| / |original|` in the Frobenius norm, as is usual
  for tensor trains. One entry may be off by more, so the largest difference is reported too.
- **What does a table look like on the way in?** The spec names no format. We read CSV with a row
  for each run, and NumPy's .npy.
- **How hard should it look before deciding that factoring saves nothing?** It gives up on an order
  that needs a rank above 1,280 and also about as many numbers as the table has entries. It may tell
  that from a sample, if what's left looks like noise. So a table of many millions of entries, whose
  noise is well above the limit, is stored plainly. A train might halve that file, but would take
  far longer to find and to read.
- **How much space is speed worth?** Noise that's above the limit is fitted with directions that are
  good and not the best. That takes a tenth of the time or less, and the file may be 10% to 25%
  larger than it could be.

## Rules that must always hold
1. The values that I get back are within the error limit that I asked for.
2. The error that's reported is the error of the values that I get back, after all rounding.
3. My axis names, lengths and coordinates come back exactly, in their original order.
4. An entry has the same value whether I ask for it alone, in a slice or in the whole table.
5. My file is never larger than the plainly rounded table would be.
6. A damaged file, or a table with a missing or repeated run, is refused and never guessed at.
7. An input that I name is never overwritten, and a failed run leaves no half-written file.

## Other rules
- A limit has to be at least 0 and less than 1, so that `-e 5`, meant as 5%, can't wipe out a table.
- NaN and infinity are refused, since they have no error. A limit of 0 may give back -0 as 0.
- Coordinates are text, so 1 and 1.0 in one column are two coordinates. Their order is the one in
  which they first appear, and `verify` needs that same order.
- A pick may spell a number another way, if just one coordinate equals it.
- A slice keeps every axis, and the table's order of coordinates, whatever order they're picked in.
  Its rows have the last setting changing fastest, and the result in the last column.
- An array with no `--axes` gets the names axis0, axis1 and so on, with coordinates from 0. Its values
  are named by `--value`, or else "value". With CSV, `--axes` has to agree with the table.
- Up to three orders that a sample suggests are tried, and the table's own. Once one has given a
  train, another is dropped if it needs a rank above 64 and also three times as many numbers, or as
  many as the table has entries. If noise had to be fitted, orders with the same lengths as that
  train's aren't tried.
- Settings with one coordinate have no matrices. A table with fewer than two that vary, or a limit
  near the precision of a float (under about 1e-14), is stored plainly.
- The same input and limit always give the same file, on any number of cores. Another version of
  the program may pack other bytes, but reads the same values from any file.
- An output file that already exists is replaced.
