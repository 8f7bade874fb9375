# Notes

## Open questions about the spec
- **How is lettering found?** The spec doesn't say. A guess could miss some, so the user marks it in
  a mask (`--protect`). Lettering that isn't marked is treated like any other dots.
- **Which way does a run go?** A laser may scan either way, so the limit holds along rows and along
  columns. Diagonals don't count.
- **What is the fabric limit?** It depends on the cloth, so `--max-run` has no default.
- **What if the original already has a run over the limit?** It's accepted, since the spec only
  forbids creating one. Such a run may shrink or be split, and it never gains a dot.
  The report doesn't warn of it.
- **How large can a pattern be?** The spec gives no limit, so a side may be up to 2,147,483,647. A
  tiny packed file can then ask `unpack` for more memory than there is. A limit would stop that.
- **Must the preview and the packed file change together?** Each is replaced by itself, so a failed
  run can leave them mismatched. Preparing both first would make that rarer, except for pipes.
- **May the report share a stream with an output?** It always goes to standard error, so
  `-o /dev/stdout 2>&1` succeeds and gives a file that `unpack` refuses. `shrink` could refuse.

## Rules that must always hold
1. Each tile has exactly as many burned dots as it had in my original.
2. A dot that's newly burned is never part of a run that's longer than the fabric limit.
3. No dot in a protected area changes.
4. Seen blurred, no spot is darker or lighter than in my original by more than the tolerance.
5. The packed file is never larger than the same coder's lossless version of my original.
6. The packed file unpacks to exactly the pattern that was checked, and a damaged one is refused.
7. My input files are never overwritten.

## Other rules
- Tiles start at the top left, and those at the right and bottom edges may be cut short.
- One swap moves a burn to one of the eight dots around it. Several may take it anywhere in its
  tile, except that no burn leaves its block of 128 by 128 dots.
- A swap never makes a run of more than 31 burns, even if the fabric limit is higher.
- In the blurred view, everything beyond the pattern's edges counts as a gap, and only the
  spots inside them are compared.
- If nudging doesn't save at least a byte, no dot moves.
- The same input and options give the same file, on any number of cores.
- An existing output is replaced, whole or not at all. The preview is written first, so a run that
  fails may leave a new preview beside an old packed file.
- The two outputs can't be one file. That's refused before anything is written, unless only the disk
  makes two new names one, as by ignoring case. Then it's refused after the preview is written.
- A PBM file holds one picture. Anything after it but white space, or a comment in P1, is refused.
- A P4 header ends in exactly one white space character, so not in CR LF. If the first byte of dots
  looks like a blank, white space after the last is refused too, since the file could mean either.
- An option that's given twice is refused, so several protected areas go in one mask.
