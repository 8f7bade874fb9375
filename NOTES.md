# Notes

## Open questions about the spec
None.

## Rules that must always hold
1. Each tile has exactly as many burned dots as it had in my original.
2. A dot that's newly burned is never part of a run that's longer than the fabric limit.
3. No dot in a protected area changes.
4. Seen blurred, no spot is darker or lighter than in my original by more than the tolerance.
5. The packed file is never larger than `--plain` would have made it, nor than the lossless version,
   which is what `pack` makes of my original, with `--plain` if I gave that.
6. Either kind of file unpacks to exactly the dots that were packed, and a damaged one is refused.
   My old files still unpack.
7. My input files are never overwritten.
8. The same input and options give the same file, on any number of cores.
9. Under a name that was made for me, I never lose a file that's neither empty nor an earlier output
   of that kind.
10. Where one of `shrink`'s outputs can't be written, neither file changes, and nothing is left
    beside them, within the limits in README.md.

Rules 1 to 4 hold for both kinds of file.

## Other rules

### Inputs
- A side may be up to 2,147,483,647 dots, and there's no other limit on size.
- A PBM file holds one picture. Anything after it but white space, or a comment in P1, is refused.
- A P4 header ends in exactly one white space character, so not in CR LF. If the first byte of dots
  looks like a blank, white space after the last is refused too, since the file could mean either.
- An option that's given twice is refused, so several protected areas go in one mask.

### Nudging
- Tiles start at the top left, and those at the right and bottom edges may be cut short.
- One swap moves a burn to one of the eight dots around it. Several may take it anywhere in its
  tile, except that no burn leaves its block of 128 by 128 dots.
- A swap never makes a run of more than 31 burns, even if the fabric limit is higher. A run that was
  already too long may stay, shrink or be split, and the report doesn't warn of it.
- In the blurred view, everything beyond the pattern's edges counts as a gap, and only the spots
  inside them are compared.

### Repeats
- A pattern has one repeat, for all of it, which is found wherever the artwork lies in a blank
  pattern. It may be slanted, needn't be a whole number of dots, and may reach 64 dots across and 64
  down.
- A repeat that seems to save less than 3% on a sample of the dots isn't tried, so noise usually
  stays plain. Error diffusion often saves more: 31 of my 60 such patterns pack with a repeat.
- The fades in README.md's table pack to at most a quarter of their plain size, and to at most 2%
  over 1,355 bytes (Bayer), 11,300 (random tile), 3,620 (15 degrees) and 2,887 (45 degrees). With
  grain, shrinking the 15 degree one saves at least 5% more.
- Under random tiles of 32, 48 and 64 dots, with shades of 0.1 and 0.9, checks of 50, 100 and 200
  pack to at most a quarter of their plain size, and discs 150 wide and 200 apart to at most half.
  Checks of 200 under the tile of 64 do so too when they fill 96 million dots, or lie on that many
  blank ones.
- On 96 million dots, `shrink` takes at most three times as long as with `--plain`, and `unpack` at
  most twice as long as for a plain file.

### Names
- The ending starts at the last full stop in the file's own name, unless that starts the name.
- Nothing is named after a folder, which is a bad input or output as usual.
- The two outputs can't be one file, whoever named them. That's refused before anything is written,
  unless only the disk makes two new names one, as by ignoring case. Then it's refused after the
  preview is written.
- Under a name that `pack` or `shrink` makes, even an empty file is refused if it can't be read. A
  folder there is a bad output, and a bad input is reported before either.
- A preview has to start exactly as ours do, up to the end of its palette, apart from its height. So
  one that's damaged there, or that an editor has saved in another layout, is kept.

### Saving
- Each output is replaced whole or not at all, and the preview before the packed file. The disk
  needs room for both new files beside the old ones.
- If one of `shrink`'s outputs is a pipe or a device, it gets its bytes once the other is on the
  disk, and before that's replaced. If its reader has gone, `shrink` exits with 3, even for standard
  output.
