# Reviews

## 2027-01-09, at b579e4e: no bug found

**Tried,** on the built program:
- About 4,400 random patterns, P1 and P4, with masks, odd sizes, repeats and extreme options. Each
  kept rules 1 to 6 of NOTES.md by a separate check, and had the right counts in its report. Its
  packed file, preview and report were the very ones that the program made before it named outputs.
- 35 odd file names, and links, folders, pipes and devices as inputs and outputs. Also a full disk,
  closed streams, piping `pack` into `unpack`, killing `unpack`, and one, three and four cores.
- Odd and cut-short PBM files, and 600 damaged packed files that had the right checksum.
- 48 screens and tiles with periods of up to 64 dots, alone and in a corner of 96 million blank dots.
  All used a repeat, but for one whose plain file is only 618 bytes.
- Six patterns of 96 million dots. `shrink` took at most 15 seconds and 66 MB, and 2.3 times as long
  as with `--plain`. A single row and a single column of millions of dots took 2 seconds each.

**For the owner to decide.** Each of these is allowed by the ticket, README.md or NOTES.md, but could
hurt someone. jeans.pbm is the sample.
1. **A made name can replace a file that was never an output,** with no warning.
   - `shrink jeans.pbm --max-run 6` replaces any jeans.png, even artwork.
   - If jeans.dbp is a link to other.pbm, `pack jeans.pbm` replaces other.pbm.
   - `pack style.101` and `pack style.102` both write style.dbp, so only the second is kept.
2. **A preview can lie beside a packed file that it doesn't show,** which is the slip that the ticket
   wants to end.
   - `pack jeans.pbm` after `shrink` replaces jeans.dbp, and leaves the nudged dots in jeans.png.
   - Two `shrink`s of jeans.pbm at once, with tolerances of 5 and 20, left one's preview beside the
     other's packed file in 1 of 60 tries.
   - A `shrink` that can't write its packed file fails, but has already replaced the preview.
3. **`unpack sent.dbp` won't replace its own earlier result.** When a new sent.dbp arrives, it exits
   with 2 and asks for `--out`, so a script that ignores that would burn the old sent.pbm. The
   ticket has no such exception, but it's what saves the original from `unpack jeans.dbp`.
4. **The ticket's short command protects no lettering.** Without `--protect`, it changed 779 of the
   10,752 dots under the sample's mask. It also left a run of 41 burns that was in the original,
   under `--max-run 6`, with no warning. Both follow the owner's earlier answers.
5. **A forged packed file of 24 bytes** took 95 seconds and 2.3 GB to refuse. Its header gave both
   sides as 2,147,483,647, and its checksum was right. Chance damage is refused at once.
