# The packed format

A packed file is either plain or uses a repeat. Its numbers are unsigned and big-endian. `decode` in
test/loader.py is a whole loader for both kinds.

| Bytes | What they hold |
|-|-|
| 4 | `DBP1` for a plain file, or `DBP2` for one that uses a repeat |
| 4 | The width, from 1 to 2,147,483,647 |
| 4 | The height, in the same range |
| 20 | Only in `DBP2`: the repeat |
| 4 or more | The coded dots |
| 4 | The CRC-32 of everything before it, as in zlib and PNG |

## Neighbors

The dots are coded row by row from the top, and each row from the left, with no padding. Each is
predicted from twelve earlier dots, its neighbors. A neighbor beyond any edge is a gap.

In both kinds of file, the dot at (x, y) has the neighbors (x - 1, y) and (x - 2, y).
- **In a plain file,** the other ten are x - 2 to x + 2, in each of rows y - 1 and y - 2.
- **With a repeat,** the other ten are at its places. Each place is two bytes, `across` and then
  `up`, and stands for the dot at (x + `across` - 64, y - `up`). `across` is at most 128, and `up` at
  most 64. If `up` is 0, `across` is at most 56, so that dot is at least 8 to the left. The same
  place may come more than once.

So a loader needs the last 64 rows and the one that it's working on.

## Dots

Keep one prediction for each of the 4,096 arrangements of the neighbors, numbered in any way. Each
starts with `chance` = 2^31 and `seen` = 0. Start with `low` = 0, `high` = 2^32 - 1, and the first
four bytes of the coded dots as `code`. Then for each dot, with the prediction for its neighbors:

1. `split` = `low` + (`high` - `low`) × (`chance` / 65,536) / 65,536.
2. If `code` ≤ `split`, the dot is a burn, and `high` = `split`. Otherwise it's a gap, and `low` =
   `split` + 1.
3. While `low` and `high` have the same top byte, shift them and `code` left by a byte, keeping 32
   bits. The new bottom byte is 0 in `low`, 255 in `high`, and the next coded byte in `code`.
4. `target` is 2^32 - 1 for a burn, and 0 for a gap. `rate` = 131,072 / (2 × `seen` + 3). Add
   (`target` - `chance`) × `rate` / 65,536 to `chance`. Add 1 to `seen`, unless it's 127.

The products need signed 64-bit numbers. Every division rounds down, even for a negative number.

## Damage

Refuse a file if its checksum is wrong, if a side or a place is out of range, if the coded bytes run
out, or if any are left after the last dot.
