# Reviews

## 2027-01-09, at b579e4e: no bug found

**Tried,** on the built program:
- About 4,400 random patterns, P1 and P4, with masks, odd sizes, repeats and extreme options. Each
  kept rules 1 to 6 of NOTES.md by a separate check, and had the right counts in its report. Its
  packed file, preview and report were the very ones that the program made before it named outputs.
- 35 odd file names, and links, folders, pipes and devices as inputs and outputs. Also a full disk,
  closed streams, piping `pack` into `unpack`, killing `unpack`, and one, three and four cores.
- Odd and cut-short PBM files, and 600 damaged packed files that had the right checksum.
- 48 screens and tiles with periods of up to 64 dots, alone and in a corner of 96 million blank dots.
  All used a repeat, but for one whose plain file is only 618 bytes.
- Six patterns of 96 million dots. `shrink` took at most 15 seconds and 66 MB, and 2.3 times as long
  as with `--plain`. A single row and a single column of millions of dots took 2 seconds each.

**For the owner to decide.** Each of these is allowed by the ticket, README.md or NOTES.md, but could
hurt someone. jeans.pbm is the sample.
1. **A made name can replace a file that was never an output,** with no warning.
   - `shrink jeans.pbm --max-run 6` replaces any jeans.png, even artwork.
   - If jeans.dbp is a link to other.pbm, `pack jeans.pbm` replaces other.pbm.
   - `pack style.101` and `pack style.102` both write style.dbp, so only the second is kept.
2. **A preview can lie beside a packed file that it doesn't show,** which is the slip that the ticket
   wants to end.
   - `pack jeans.pbm` after `shrink` replaces jeans.dbp, and leaves the nudged dots in jeans.png.
   - Two `shrink`s of jeans.pbm at once, with tolerances of 5 and 20, left one's preview beside the
     other's packed file in 1 of 60 tries.
   - A `shrink` that can't write its packed file fails, but has already replaced the preview.
3. **`unpack sent.dbp` won't replace its own earlier result.** When a new sent.dbp arrives, it exits
   with 2 and asks for `--out`, so a script that ignores that would burn the old sent.pbm. The
   ticket has no such exception, but it's what saves the original from `unpack jeans.dbp`.
4. **The ticket's short command protects no lettering.** Without `--protect`, it changed 779 of the
   10,752 dots under the sample's mask. It also left a run of 41 burns that was in the original,
   under `--max-run 6`, with no warning. Both follow the owner's earlier answers.
5. **A forged packed file of 24 bytes** took 95 seconds and 2.3 GB to refuse. Its header gave both
   sides as 2,147,483,647, and its checksum was right. Chance damage is refused at once.

## 2027-01-09, at 2d2f16a: one bug found

### Bug 1: the repeat is missed in artwork with bold shapes, so the file is many times too large
**Input.** Light and dark checks of 200 dots, dithered with the 64 by 64 tile of test/fades.py. From
the project's top:

    PYTHONPATH=test python3 -B -c "
    from fades import *
    tile = random_tile()
    shade = lambda x, y: 0.9 if (x // 200 + y // 200) % 2 else 0.1
    rows = [''.join('01'[shade(x, y) > tile(x, y)] for x in range(1000)) for y in range(1400)]
    save('tmp/checks.pbm', [int(row, 2) for row in rows])"
    tmp/main pack tmp/checks.pbm

**The right answer** is a `DBP2` file, of about 9,000 bytes. NOTES.md says that `pack` and `shrink`
find a repeat of up to 64 dots across and 64 down, and pass over one only if it seems to save less
than 3%. This one saves 88%. I coded the pattern by FORMAT.md, with the places (`across`, `up`) of
(0, 0), (64, 64), (0, 64), (128, 64), (64, 1), (65, 1), (63, 1), (64, 2), (66, 1) and (62, 1). That
took 8,896 bytes, and `unpack` turned it back into exactly checks.pbm. `gzip -9` takes 4,307.

**What it did.** `pack` wrote a plain file of 75,021 bytes. `shrink --max-run 6` reported
`repeat     none`, and moved 39,076 burns to reach 65,043 bytes, which is seven times what it takes
with no dot moved. No dot is lost, and none of the numbered rules is broken.

Other shapes do it too. These have the same tile, and shades of 0.1 and 0.9. Each file in the last
column has the places above, and unpacked exactly.

| Artwork | `pack` wrote | Bytes | Bytes with those places |
|-|-|-:|-:|
| The same checks, filling 8000 by 12,000 dots | `DBP1` | 4,416,897 | 97,243 |
| checks.pbm, on 96 million blank dots | `DBP1` | 81,352 | 9,212 |
| Checks of 100 dots | `DBP1` | 76,799 | 12,056 |
| Checks of 50 dots | `DBP2` | 76,008 | 11,587 |
| Discs 150 dots wide, and 200 apart | `DBP1` | 76,842 | 30,699 |
| The sample's logo all over, with strokes of 40 dots | `DBP1` | 75,366 | 31,774 |
| Two-tone camouflage | `DBP1` | 76,875 | 24,748 |

With a tile of 48 dots, the checks took 19,576 bytes where about 6,100 would do. Tiles of 8 to 32
dots were fine on them, and so was the tile of 64 on smooth fades.

### Also tried, with no bug found
- About 260 pairs of artwork and threshold, in all: ramps, flat tones, whiskers, lettering, stripes
  and camouflage, under Bayer matrices, dot and line screens, and oblong and staggered tiles.
- 60 previews, whose four panels matched a separate drawing pixel for pixel, as the reports' fading
  figures did. On those patterns, `--plain` gave the packed file and preview of the program from
  before repeats, and files from the very first `pack` command still unpacked.
- About 130 command lines: empty and misspelled options, `/./`, `..` after a link, names of 255
  bytes, open descriptors, dangling links, a deleted working folder and an empty environment.
- Interrupting `shrink` by three signals, which left the earlier outputs alone, and replacing its
  pattern while it ran. Also pipes whose other end came late, or stalled for up to 35 seconds.
- Twelve more runs on 96 million dots, with narrow shapes, tiny tiles and no tolerance. `shrink` took
  at most 2.3 times as long as with `--plain`, and `unpack` 1.4 times as long as for a plain file.
- A P1 file of 192 MB, and a round trip of 4.9 billion dots, which took 19 and 25 seconds.

**For the owner to decide,** besides the five cases above:

6. **`shrink -o /dev/stdout --preview p.png > jeans.dbp 2>&1` exits with 0, and leaves a damaged
   file,** since the report lands after the checksum. That follows the owner's earlier answer that the
   report always goes to standard error. `unpack` refuses the file, but a laser might not.
