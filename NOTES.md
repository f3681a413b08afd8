# Notes

## Open questions about the spec
- A block of markers that's too large for a train is corrected entry by entry, so that the file's
  format stays as it is. In the last setting but one, that takes 35 KB for a million entries, where
  the third takes 3 KB. A new kind of correction could make any block cost a few bytes, but today's
  versions would refuse such files. Is that wanted?

## Rules that must always hold
1. The values that I get back are within the error limit, if I asked for one.
2. The error that's reported is the error of the values that I get back, after all rounding.
3. My axis names, lengths and coordinates come back exactly, in their original order.
4. An entry has the same value whether I ask for it alone, in a slice or in the whole table.
5. My file is never larger than the plainly rounded table would be, apart from 64 bytes at most to
   record a tolerance.
6. A damaged file, or a table with a missing or repeated run, is refused and never guessed at.
7. An input that I name is never overwritten, and a failed run leaves no half-written file.
8. Noise that's under my limit never turns a table that factors well into a plain one, at any limit
   above 1e-13.
9. Files that I've already packed give the same values.
10. A pick never gives me the values of a setting that I may not have meant.
11. A table isn't stored plainly when factoring would more than halve it, within the limits that
    README.md gives.
12. Every value that I get back is within my tolerance of its original, with no slack for rounding.
13. If the file for my limit alone keeps my tolerance, adding the tolerance costs 64 bytes at most.
14. A version of the program that doesn't know tolerances refuses a file that has one.
15. A file that `pack` says is already packed keeps its bytes and its modification time.
16. Marked failures don't turn a smooth sweep into a plain table, within the limits that README.md
    gives.

## Other rules
- A limit has to be at least 0 and less than 1, so that `-e 5`, meant as 5%, can't wipe out a table.
- The plainly rounded table of rule 5 gives each entry the same number of bits, on an even grid from
  the lowest value to the highest. It has the fewest bits that meet the limit and the tolerance, and
  with none, every entry is the mean. If that would take over 52 bits, or over 31 for values that
  are 32-bit floats, it has the floats themselves.
- A few awkward entries don't make the whole table pay for their precision. With `--rtol`, a steep
  table packs about as well as its logarithms would, and up to two more bits an entry for zeros and
  mixed signs.
- A marker is an entry like any other, and comes back within the tolerance, not always exactly.
  Its size doesn't multiply the time to pack.
- Even if a tolerance would allow it, no value comes back further off than the largest float, since
  the report couldn't give that error. Here rule 2 outranks rule 5.
- NaN and infinity are refused, since they have no error. A limit of 0 or a tolerance may give back
  -0 as 0.
- Coordinates are text, so 1 and 1.0 in one column are two coordinates. Their order is the one in
  which they first appear, and `verify` needs that same order.
- Spaces around a name or a coordinate are part of it, and a pick has to have them too.
- A pick may spell a number another way, if just one coordinate equals it. A whole number that's
  written in digits alone counts exactly, and any other as the nearest float. A pick that's spelled
  so fits that setting, and is refused if it fits another too, even letter for letter. One that
  equals several of a setting's coordinates, and is spelled as none of them, doesn't fit it.
- If several picks are refused, the message is about the first.
- A slice keeps every axis, and the table's order of coordinates, whatever order they're picked in.
  Its rows have the last setting changing fastest, and the result in the last column.
- An array with no `--axes` gets the names axis0, axis1 and so on, with coordinates from 0. Its
  values are named by `--value`, or else "value". With CSV, `--axes` has to agree with the table.
- With a tolerance, the file is the smallest that a short search finds, and may not be the smallest
  there is. It may hold corrections even for `--atol 0`, if that's smaller.
- Up to three orders that a sample suggests are tried, and the table's own. A setting that's at
  least four times as long as any other is also tried at an end. Once one order has given a train,
  another is dropped if it needs a rank above 64 and also three times as many numbers, or as many as
  the table has entries. If noise had to be fitted, orders with the same lengths as that train's
  aren't tried.
- At first, an order is given up if it needs a rank above 1,280 and also about as many numbers as
  the table has entries. If the table would then be plain, the most promising order is factored with
  no cap, provided that it's estimated to take under 54% of the plain table. So is the order that
  has the longest setting in the middle, if that needs 15% fewer numbers. A train that's found this
  way is kept if it saves anything.
- Noise that's above the limit is fitted with directions that are good and not the best, for speed.
  The file is usually within 10% of what a slow search gives, but with a long setting it has been
  measured at 48% larger, and that isn't a bound.
- Settings with one coordinate have no matrices. A table with fewer than two that vary is stored
  plainly. So is one whose limit is near the precision of a float. Trains aren't needed at 1e-13 or
  less, though a smooth table often gets one.
- The same input, limit and tolerance always give the same file, on any number of cores. Another
  version of the program may pack other bytes.
- An output file that already exists is replaced, unless `--resume` finds it done. It's refused if
  it's an input, under any name or as the file that standard input is redirected from.
- `--resume` reads the whole input, and refuses all that `pack` refuses without it. The output is
  done if it has that table's axes and name for the values, its three errors and any tolerance that
  it records are true of that table, and it meets rules 1, 5 and 12 for the options that I give now.
  It needn't record the tolerance that I give now. Files' times play no part.
- An output that isn't done is packed again, and not refused. A finer file is kept under a looser
  limit, so rules 8, 11, 13 and 16 hold for the options that a file was packed with.
- An output that's damaged, can't be read or has an unknown format version isn't done. Nor is the
  file that standard output or standard error is redirected to, which printing would change.
- A table that's written to while it's being read by name is refused, with exit code 3. That's told
  from its size and time, and not for standard input. One that's replaced is read as it was.
- If `pack` writes its file to standard output, as with `-o /dev/stdout`, the report goes to
  standard error. With `--quiet` it goes nowhere.
- `pack` refuses a named pipe as its output, with exit code 3, with or without `--resume`.
- A save that's stopped by Ctrl-C, SIGTERM, SIGHUP or SIGXCPU leaves nothing behind. Another
  signal or a power cut can leave a hidden `.NAME.*.saving~` file, which the next save of that name
  removes.
