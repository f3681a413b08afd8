# Notes

## Open questions about the spec
- **Which error does "the requested overall limit" bound?** We take the relative root-mean-square
  error over the whole table, `|packed - original| / |original|` in the Frobenius norm, as is usual
  for tensor trains. One entry may be off by more, so the largest difference is reported too.
- **What does a table look like on the way in?** The spec names no format. We read CSV with a row
  for each run, and NumPy's .npy.

## Rules that must always hold
1. The values that I get back are within the error limit that I asked for.
2. The error that's reported is the error of the values that I get back, after all rounding.
3. My axis names, lengths and coordinates come back exactly, in their original order.
4. An entry has the same value whether I ask for it alone, in a slice or in the whole table.
5. My file is never larger than the plainly rounded table would be.
6. A damaged file, or a table with a missing or repeated run, is refused and never guessed at.
7. My input is never overwritten, and a failed run leaves no half-written file.
