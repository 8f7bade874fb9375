// These tests run the real main on a simulated machine.
import crc
import file_details
import server/scenarios {
  CommandResult, check_all_or_nothing, main_host, read_file, read_file_bytes, run_command,
  write_file,
}
import ./pattern { Pattern }
import ./samples { bayer, noise, pattern_by }

const small_pattern = "P1 8 2 01000001 01000010"

// Each word is a row of a tile of 48 by 40 dots.
const tile_rows = """
  ox9yim TcfipZ GnzPbD FDyFKm 51zfFo WbSrHA E56yUh Qqg0ey N1ygQd vpSfF5
  PH5nLZ jMeI8c FSmj83 LDUL4C sJw24B ikWMgI SuSw8P 1FGNmt jwHsGQ eZ52G6
  SIowp6 asvorc Bqyt1T 5AlQzh k7Q2bm XkthaY Wyv1kK B5oiAK CAAfLe sTgcfQ
  gWHHxj Z7GFTj Memb6i vyQKhV twu9xa P1Fnd4 Nc493W Z0Lllv BChfmM oFZEYj
  """

fn tile_file() -> Text {
  var band = ""
  for row in tile_rows.words() { band.add(row.repeat(6)) }
  "P4\n288 200\n" + band.repeat(5)
}

fn written(path: Str) -> List<u8> { read_file_bytes(path) else panic("the command succeeded") }

fn with_tool(scene: fn()) {
  scenarios.run(main, autostart: false, files: [("in.pbm", small_pattern)], scene)
}

fn refused(exit_code: u8, message: Str) -> CommandResult {
  CommandResult { exit_code, stderr: "denim: {message}\n" }
}

fn all_files() -> Map<Text, List<u8>> { main_host().edit_disk(disk => copy disk.files) }

// A command that's refused has to leave every file as it was, and make none.
fn expect_refusal(command: Str, exit_code: u8, message: Str) {
  before = all_files()
  expect run_command(command) == refused(exit_code, message)
  expect all_files() == before
}

test "pack and unpack give back the same dots" with scenarios {
  with_tool(() => {
    expect run_command("pack in.pbm -o in.dbp") == CommandResult {}
    expect run_command("unpack in.dbp -o out.pbm") == CommandResult {}
    expect read_file("out.pbm") == "P4\n8 2\nAB"
  })
}

test "pack uses a repeat unless it's told not to, and unpack reads either kind" with scenarios {
  with_tool(() => {
    write_file("tile.pbm", tile_file())
    expect run_command("pack tile.pbm -o tile.dbp") == CommandResult {}
    expect run_command("pack tile.pbm --plain -o old.dbp") == CommandResult {}
    expect written("tile.dbp").starts_with("DBP2") and written("tile.dbp").size < 2468 / 4

    // These are the size and the checksum from before there were repeats.
    plain = written("old.dbp")
    expect plain.starts_with("DBP1") and plain.size == 2468 and plain.be32(2464) == 0xd5ea_8077

    expect run_command("unpack {each("tile.dbp", "old.dbp")} -o out.pbm") == CommandResult {}
    expect read_file("out.pbm") == tile_file()
  })
}

test "--plain takes no value, can't be given twice, and isn't for unpack" with scenarios {
  with_tool(() => {
    ran = run_command(
      each(
        "pack in.pbm -o out --plain=1",
        "pack in.pbm -o out --plain --plain",
        "shrink in.pbm --plain -o out --preview p --max-run 4 --plain",
        "unpack in.dbp -o out --plain",
      )
    )
    expect ran.exit_code == 2 and ran.stderr.contains("--plain")
    expect read_file_bytes("out") is none
  })
}

test "a damaged file with a repeat is refused as damaged" with scenarios {
  with_tool(() => {
    write_file("bad.dbp", "DBP2 and then nothing that a packer wrote")
    expect run_command("unpack bad.dbp -o out") == refused(1, "bad.dbp: it's damaged or incomplete")
  })
}

test "an input that's missing or wrong is refused, and nothing is written" with scenarios {
  with_tool(() => {
    write_file("cut.dbp", "DBP1")
    expect run_command("pack x -o out") == refused(1, "x: no such file or folder")
    expect run_command("pack cut.dbp -o out")
      == refused(1, "cut.dbp: it isn't a PBM file, which starts with P1 or P4")
    expect run_command("unpack in.pbm -o out") == refused(1, "in.pbm: it isn't a packed pattern")
    expect run_command("unpack cut.dbp -o out") == refused(1, "cut.dbp: it's damaged or incomplete")
    expect read_file_bytes("out") is none
  })
}

test "a P4 file whose header ends in CR LF is refused" with scenarios {
  with_tool(() => {
    write_file("hem.pbm", "P4\r\n8 3\r\nAB ")
    expect_refusal(
      "pack hem.pbm",
      1,
      "hem.pbm: its dots could start in two places, since its header may end in extra blanks",
    )
  })
}

test "an output can't overwrite the input" with scenarios {
  with_tool(() => {
    command = "{each("pack", "unpack")} in.pbm -o ./in.pbm"
    expect_refusal(command, 2, "writing ./in.pbm would overwrite in.pbm")
  })
}

test "a folder as the input is a bad input, even if the output is inside it" with scenarios {
  with_tool(() => { expect run_command("pack . -o out").exit_code == 1 })
}

test "an output that can't be written is reported" with scenarios {
  with_tool(() => {
    expect run_command("pack in.pbm -o missing/out")
      == refused(3, "missing/out: no such file or folder")
  })
}

test "an input below a file is a bad input, and not a bad command line" with scenarios {
  with_tool(() => {
    expect run_command("pack in.pbm/x -o out") == refused(1, "in.pbm/x: it isn't a folder")
  })
}

test "any bad path exits with 1 as an input, and with 3 as an output" with scenarios {
  bad = each("missing/x", "missing/deeper/x", "in.pbm/x", "in.pbm/", ".", "x".repeat(300))
  (exit_code, command) = each(
    (1, "pack {bad} -o out"),
    (1, "pack {bad}"),
    (3, "pack in.pbm -o {bad}"),
    (1, "unpack {bad} -o out"),
    (1, "unpack {bad}"),
    (3, "unpack in.dbp -o {bad}"),
    (1, "shrink {bad} --max-run 4 -o out --preview p"),
    (1, "shrink {bad} --max-run 4"),
    (1, "shrink in.pbm --max-run 4 --protect {bad} -o out --preview p"),
    (3, "shrink in.pbm --max-run 4 -o {bad} --preview p"),
    (3, "shrink in.pbm --max-run 4 -o out --preview {bad}"),
  )
  with_tool(() => {
    write_file("in.dbp", packed.pack(pbm.parse(small_pattern)))
    ran = run_command(command)
    expect ran.exit_code == exit_code and ran.stderr.starts_with("denim: {bad}: ")
    expect read_file_bytes("out") is none
  })
}

test "whatever fails, a packed file is whole or absent" with scenarios {
  with_tool(() => check_all_or_nothing("pack in.pbm -o out.dbp"))
}

test "whatever fails, an existing output is replaced whole or left alone" with scenarios {
  with_tool(() => {
    // This also writes the preview, so that only the packed file is left for shrink to change.
    shrinking = "shrink in.pbm --max-run 4 --passes 1 --preview p"
    expect run_command("{shrinking} -o in.dbp").exit_code == 0
    write_file("out", "an earlier output")
    check_all_or_nothing("{each("pack in.pbm", "unpack in.dbp", shrinking)} -o out")
  })
}

test "shrink's defaults are the ones in README.md" with scenarios {
  original = noise(24, 24, 80, 1)
  with_tool(() => {
    write_file("noise.pbm", pbm.format(original))
    expect run_command("shrink noise.pbm --max-run 4 -o out --preview p").exit_code == 0
    limits = Limits { tile: 8, max_run: 4, tolerance: 5 }
    expect read_file_bytes("out") == shrink.shrink(original, Pattern.blank(24, 24), limits, 12).file
  })
}

test "shrink writes a smaller file that keeps the limits it's given" with scenarios {
  (original, mask) = (noise(64, 48, 80, 1), pattern_by(64, 48, (x, _) => x < 8))
  with_tool(() => {
    write_file("noise.pbm", pbm.format(original))
    write_file("mask.pbm", pbm.format(mask))
    options = "--protect mask.pbm --max-run 2 --tile 5 --tolerance 3 --passes 2"
    ran = run_command("shrink noise.pbm -o out.dbp --preview out.png {options}")
    expect ran.exit_code == 0 and ran.stdout == ""

    file = read_file_bytes("out.dbp") else panic("the command succeeded")
    lossless_size = packed.pack(original).size
    expect file.size < lossless_size
    expect ran.stderr.contains("lossless   {lossless_size} bytes\npacked     {file.size} bytes\n")
    limits = Limits { tile: 5, max_run: 2, tolerance: 3 }
    expect rules.broken_rule(original, packed.unpack(file), mask, limits) is none
    expect read_file_bytes("out.png") == preview.draw(original, packed.unpack(file))
  })
}

const jeans: [u8] = embed "patterns/jeans.pbm"
const lettering: [u8] = embed "patterns/lettering.pbm"
const screen: [u8] = embed "patterns/screen.pbm"

test "the whole report, for a fade with lettering" with scenarios {
  with_tool(() => {
    write_file("jeans.pbm", jeans)
    write_file("lettering.pbm", lettering)
    ran = run_command("shrink jeans.pbm --protect lettering.pbm --max-run 3")
    expect ran.exit_code == 0 and ran.stdout == ""
    expect ran.stderr == """
      pattern    48 x 40 dots, 454 burned
      protected  256 dots
      moved      62 burns
      fading     changed by at most 4.8%
      lossless   228 bytes
      packed     194 bytes
      saved      34 bytes (14.9%)
      repeat     none

      """

    message = "--out is needed, since jeans.pbm exists and may be an original"
    expect_refusal("unpack jeans.dbp", 2, message)
  })
}

test "the whole report, for a screen that's nudged toward its repeat" with scenarios {
  with_tool(() => {
    write_file("screen.pbm", screen)
    ran = run_command("shrink screen.pbm --max-run 4 --tile 7 --tolerance 8 --passes 5")
    expect ran.exit_code == 0 and ran.stdout == ""
    expect ran.stderr == """
      pattern    140 x 136 dots, 5,142 burned
      protected  0 dots
      moved      278 burns
      fading     changed by at most 4.7%
      lossless   874 bytes
      packed     787 bytes
      saved      87 bytes (10.0%)
      repeat     582 bytes smaller than plain

      """
  })
}

test "shrink --plain measures against the plain lossless version" with scenarios {
  with_tool(() => {
    write_file("tile.pbm", tile_file())
    ran = run_command("shrink tile.pbm -o old.dbp --preview p --max-run 6 --tile 1 --plain")
    expect ran.exit_code == 0 and ran.stdout == "" and written("old.dbp").starts_with("DBP1")
    expect ran.stderr.ends_with(
      "lossless   2,468 bytes\npacked     2,468 bytes\nsaved      0 bytes (0.0%)\nrepeat     none\n"
    )

    expect run_command("unpack old.dbp -o /dev/stdout") == CommandResult { stdout: tile_file() }
  })
}

test "the preview and the report describe the file with a repeat, if that's written"
    with scenarios {
  original = bayer(240, 240)
  with_tool(() => {
    write_file("fade.pbm", pbm.format(original))
    expect run_command("shrink fade.pbm -o old.dbp --preview p --max-run 6 --plain").exit_code == 0
    ran = run_command("shrink fade.pbm -o fade.dbp --preview view.png --max-run 6")
    file = written("fade.dbp")
    expect ran.exit_code == 0 and ran.stdout == "" and file.starts_with("DBP2")
    expect written("view.png") == preview.draw(original, packed.unpack(file))

    (lossless_size, saving) = (packed.pack(original).size, written("old.dbp").size - file.size)
    expect ran.stderr.contains("lossless   {lossless_size} bytes\npacked     {file.size} bytes\n")
    expect ran.stderr.ends_with("\nrepeat     {saving.with_commas()} bytes smaller than plain\n")
  })
}

test "a single dot has no repeat" with scenarios {
  with_tool(() => {
    write_file("dot.pbm", "P1\n1 1\n1\n")
    ran = run_command("shrink dot.pbm -o dot.dbp --preview view.png --max-run 6")
    expect ran.exit_code == 0 and ran.stderr.ends_with("\nrepeat     none\n")
    expect written("dot.dbp").starts_with("DBP1")
  })
}

test "shrink refuses a mask of another size" with scenarios {
  with_tool(() => {
    (mask, size) = each(("P1 1 1 0", "1 x 1"), ("P1 2 8 10 10 10 10 10 10 10 10", "2 x 8"))
    write_file("mask.pbm", mask)
    command = "shrink in.pbm --max-run 4 --protect mask.pbm {each("-o out --preview p", "")}"
    expect_refusal(command, 1, "mask.pbm: it's {size}, but the pattern is 8 x 2")
  })
}

test "a second mask can't silently replace the first" with scenarios {
  with_tool(() => {
    write_file("logo.pbm", "P1 8 2 11111111 11111111")
    write_file("label.pbm", "P1 8 2 00000000 00000000")
    masks = "--protect logo.pbm --protect label.pbm"
    command = "shrink in.pbm --max-run 4 {masks} {each("-o out --preview p", "")}"
    expect_refusal(command, 2, "--protect was given twice (see --help)")
  })
}

test "no option can be given twice" with scenarios {
  with_tool(() => {
    all = "--out out --preview p --max-run 4 --protect in.pbm --tile 4 --tolerance 4 --passes 4"
    option =
      each("--out", "--preview", "--max-run", "--protect", "--tile", "--tolerance", "--passes")
    expect run_command("shrink in.pbm {all} {option} 9")
      == refused(2, "{option} was given twice (see --help)")
  })
}

test "neither of shrink's outputs can overwrite an input, or the other output" with scenarios {
  with_tool(() => {
    write_file("mask.pbm", small_pattern)
    file = each("in.pbm", "mask.pbm", "new")
    outputs = each("-o {file} --preview new", "-o new --preview {file}")
    expect run_command("shrink in.pbm --max-run 4 --protect mask.pbm {outputs}")
      == refused(2, "writing {file} would overwrite {file}")
  })
}

test "if the preview can't be written, nor is the packed file" with scenarios {
  with_tool(() => {
    expect run_command("shrink in.pbm --max-run 4 -o out --preview missing/p")
      == refused(3, "missing/p: no such file or folder")
    expect read_file_bytes("out") is none
  })
}

test "shrink needs the fabric limit, and numbers that make sense" with scenarios {
  with_tool(() => {
    options = each(
      "",
      "--max-run 0",
      "--max-run 4 --tile 0",
      "--max-run 4 --tolerance 101",
      "--max-run 4 --passes 0",
    )
    expect run_command("shrink in.pbm -o out --preview p {options}").exit_code == 2
    expect read_file_bytes("out") is none
  })
}

test "pack names its file after the pattern, and replaces an earlier one" with scenarios {
  with_tool(() => {
    write_file("jeans.pbm", "P1\n8 2\n01000001\n01000010\n")
    if each(false, true) { write_file("jeans.dbp", packed.pack(noise(9, 9, 80, 1))) }
    expect run_command("pack jeans.pbm") == CommandResult {}
    expect run_command("unpack jeans.dbp -o /dev/stdout") == CommandResult { stdout: "P4\n8 2\nAB" }
  })
}

test "the ending starts at the last full stop in a file's own name, unless that's its start"
    with scenarios {
  (pattern, expected) = each(
    ("left.v3.pbm", "left.v3.dbp"),
    ("left", "left.dbp"),
    ("left.", "left.dbp"),
    (".left", ".left.dbp"),
    (".left.pbm", ".left.dbp"),
    ("..pbm", "..dbp"),
    ("week.2/left", "week.2/left.dbp"),
    ("week.2/.left", "week.2/.left.dbp"),
    ("dev/left.PBM", "dev/left.dbp"),
  )
  with_tool(() => {
    write_file(pattern, small_pattern)
    expect run_command("pack {pattern}") == CommandResult {}
    expect written(expected) == packed.pack(pbm.parse(small_pattern))
  })
}

test "nothing is named after standard input or output" with scenarios {
  with_tool(() => {
    command = each("pack", "unpack", "shrink --max-run 4", "shrink --max-run 4 --preview p")
    expect run_command("{command} /dev/stdin", input: small_pattern)
      == refused(2, "--out is needed, since /dev/stdin has no name to follow")
    message = "--preview is needed, since /dev/stdout has no name to follow"
    expect_refusal("shrink in.pbm --max-run 4 -o /dev/stdout", 2, message)
    expect read_file_bytes("p") is none and read_file_bytes("in.png") is none
  })
}

test "a name that's made for me can't be an input's, or the other output's" with scenarios {
  (file, command) = each(
    ("odd.dbp", "pack odd.dbp"),
    ("odd.pbm", "unpack odd.pbm"),
    ("odd.dbp", "shrink odd.dbp --max-run 4"),
    ("odd.png", "shrink odd.png --max-run 4"),
    ("in.dbp", "shrink in.pbm --max-run 4 --protect in.dbp"),
    ("in.png", "shrink in.pbm --max-run 4 --protect in.png"),
    ("in.dbp", "shrink in.pbm --max-run 4 --preview in.dbp"),
    ("out.png", "shrink in.pbm --max-run 4 -o out.png"),
  )
  with_tool(() => {
    write_file(file, small_pattern)
    expect run_command(command) == refused(2, "writing {file} would overwrite {file}")
    expect read_file(file) == small_pattern
  })
}

test "shrink names both files in the pattern's folder" with scenarios {
  with_tool(() => {
    write_file("week.2/left.v3.pbm", "P1\n8 3\n01000011\n01000100\n01000101\n")
    ran = run_command("shrink week.2/left.v3.pbm --max-run 6 --tile 1")
    expect ran.exit_code == 0 and ran.stdout == "" and ran.stderr.contains("8 x 3 dots, 8 burned")
    expect run_command("unpack week.2/left.v3.dbp -o /dev/stdout").stdout == "P4\n8 3\nCDE"
    expect run_command("unpack week.2/left.v3.png -o /dev/stdout")
      == refused(1, "week.2/left.v3.png: it isn't a packed pattern")
  })
}

test "shrink's files and report are the same whoever names them, and replace earlier ones"
    with scenarios {
  (options, out, picture) = each(
    ("", "noise.dbp", "noise.png"),
    ("-o week.2/sent", "week.2/sent", "week.2/sent.png"),
    ("--preview view.png", "noise.dbp", "view.png"),
  )
  with_tool(() => {
    write_file("noise.pbm", pbm.format(noise(24, 24, 80, 1)))
    earlier = noise(9, 9, 80, 1)
    write_file(out, packed.pack(earlier))
    write_file(picture, preview.draw(earlier, earlier))
    named = run_command("shrink noise.pbm --max-run 4 -o out --preview p")
    expect named.exit_code == 0 and run_command("shrink noise.pbm --max-run 4 {options}") == named
    expect written(out) == written("out") and written(picture) == written("p")
  })
}

test "a bad path for the packed file exits with 3, and leaves no preview" with scenarios {
  long = "x".repeat(300)
  (bad, message) = each(
    ("missing/x", "missing/x: no such file or folder"),
    ("missing/deeper/x", "missing/deeper/x: no such file or folder"),
    ("in.pbm/x", "in.pbm/x.png: it isn't a folder"),
    ("in.pbm/", "in.pbm/: it's a folder"),
    (".", ".: it's a folder"),
    ("week", "week: it's a folder"),
    (long, "{long}: the path or the operation is invalid"),
  )
  with_tool(() => {
    write_file("week/notes", "")
    expect run_command("shrink in.pbm --max-run 4 -o {bad}") == refused(3, message)
    expect read_file_bytes("in.png") is none and read_file_bytes("week.png") is none
  })
}

test "unpack names its result after the packed file" with scenarios {
  with_tool(() => {
    write_file("week.2/knee.pbm", "P1\n8 2\n01000001\n01000010\n")
    expect run_command("pack week.2/knee.pbm -o week.2/sent") == CommandResult {}
    expect run_command("unpack week.2/sent") == CommandResult {}
    expect read_file("week.2/sent.pbm") == "P4\n8 2\nAB"

    ran = run_command("shrink week.2/sent.pbm --max-run 6 -o out.dbp")
    expect ran.exit_code == 0 and ran.stdout == "" and ran.stderr.contains("8 x 2 dots, 4 burned")
    expect written("out.dbp").starts_with("DBP1") and written("out.png")[1..4] == "PNG".bytes
  })
}

test "unpacking a shrunk pattern doesn't replace its original, unless I name that" with scenarios {
  original = pbm.format(noise(24, 24, 80, 1))
  with_tool(() => {
    write_file("jeans.pbm", original)
    expect run_command("shrink jeans.pbm --max-run 6").exit_code == 0
    expect run_command("unpack jeans.dbp")
      == refused(2, "--out is needed, since jeans.pbm exists and may be an original")
    expect written("jeans.pbm") == original

    expect run_command("unpack jeans.dbp -o jeans.pbm") == CommandResult {}
    expect written("jeans.pbm") != original
  })
}

test "unpack accepts a file under the name that it made only if that's exactly the result"
    with scenarios {
  result = "P4\n8 2\nAB"
  existing = each(result, "", "P4\n8 2\nA", "P4\n8 2\nAC", "{result}\n", small_pattern)
  with_tool(() => {
    expect run_command("pack in.pbm -o sent.dbp") == CommandResult {}
    write_file("sent.pbm", existing)
    expect run_command("unpack sent.dbp").exit_code == if existing == result { 0 } else { 2 }
    expect read_file("sent.pbm") == existing
  })
}

test "shrink doesn't put its preview over my artwork" with scenarios {
  with_tool(() => {
    write_file("jeans.pbm", "P1\n8 2\n01000001\n01000010\n")
    write_file("jeans.png", "P1\n8 2\n01000011\n01000101\n")
    expect run_command("shrink jeans.pbm --max-run 6")
      == refused(2, "--preview is needed, since jeans.png exists and isn't a preview")
    expect read_file_bytes("jeans.dbp") is none

    // Both patterns are still there, and the second run replaces the first one's outputs.
    for (pattern, burns) in [("jeans.png", 6), ("jeans.pbm", 4)] {
      ran = run_command("shrink {pattern} --max-run 6 -o kept.dbp")
      expect ran.exit_code == 0 and ran.stdout == ""
      expect ran.stderr.contains("8 x 2 dots, {burns} burned")
    }
  })
}

test "pack doesn't put its file over my notes" with scenarios {
  with_tool(() => {
    write_file("knee.pbm", "P1\n8 2\n01000001\n01000010\n")
    write_file("knee.dbp", "Notes on the knee's wash\n")
    expect run_command("pack knee.pbm")
      == refused(2, "--out is needed, since knee.dbp exists and isn't a packed pattern")
    expect read_file("knee.dbp") == "Notes on the knee's wash\n"
  })
}

test "a made name may replace a damaged packed file, and an empty file" with scenarios {
  with_tool(() => {
    write_file("hem.pbm", "P1\n8 2\n01000001\n01000010\n")
    write_file("hem.dbp", "DBP2 cut short")
    write_file("hem.png", "")
    ran = run_command("shrink hem.pbm --max-run 6")
    expect ran.exit_code == 0 and ran.stdout == "" and ran.stderr.contains("8 x 2 dots, 4 burned")
    expect written("hem.dbp").starts_with("DBP1") and written("hem.png")[1..4] == "PNG".bytes
  })
}

// A file that's already there. Many are real outputs, or just miss being one.
data Occupant { basis: Basis, change: Change, is_linked: Bool, is_readable: Bool }
type Basis = anything(List<u8>) | plain_file | repeat_file | preview_of(samples.SmallSide)
type Change = unchanged | cut(Offset) | flipped(Offset)
type Offset = Int where 0 <= it < 900

fn Occupant.contents(self) -> List<u8> {
  var bytes = match @basis {
    :anything(drawn) => drawn
    :plain_file => packed.pack_with(noise(9, 9, 80, 1), none)
    :repeat_file => packed.pack_with(noise(9, 9, 80, 1), samples.any_repeat(1))
    :preview_of(height) => preview.draw(noise(9, height, 80, 1), noise(9, height, 80, 2))
  }

  match @change {
    :cut(size) => bytes.truncate(size)
    :flipped(at) if not bytes.is_empty() => bytes[at % bytes.size] ^= 1
    else => {}
  }

  bytes
}

fn Occupant.put_under(self, name: Path) {
  file: Path = if @is_linked { "{name}.real" } else { name }
  io.save(file, @contents())
  if @is_linked { file_details.make_symlink(file, name) }
  if not @is_readable { file_details.chmod(file, 0o200) }
}

// The ticket's rule, worded without the program's help.
fn Occupant.may_go(self, ending: Str) -> Bool {
  bytes = @contents()
  is_packed = bytes.starts_with("DBP1") or bytes.starts_with("DBP2")
  @is_readable and (bytes.is_empty() or if ending == "dbp" { is_packed } else { is_ours(bytes) })
}

// Only the height, at 20, and the header's checksum, at 29, vary before the palette's end, at 813.
fn is_ours(file: [u8]) -> Bool {
  ours = preview.draw(Pattern.blank(1, 1), Pattern.blank(1, 1))
  file.size >= 813
    and file.be32(16) == 1060
    and file.be32(29) == crc.crc32(0, file[12..29])
    and (file[..16], file[24..29], file[33..813]) == (ours[..16], ours[24..29], ours[33..813])
}

table Naming   | command: Str                                 | out: Bool       | picture: Bool {
  pack_made    | "pack in.pbm"                                | true            | false
  pack_given   | "pack in.pbm -o in.dbp"                      | false           | false
  both_made    | "shrink in.pbm --max-run 4"                  | true            | true
  out_made     | "shrink in.pbm --max-run 4 --preview in.png" | true            | false
  preview_made | "shrink in.pbm --max-run 4 -o in.dbp"        | false           | true
  both_given   | "shrink in.pbm --max-run 4 -o in.dbp --preview in.png" | false | false
}

fn expect_replaced_by_the_rule(naming: Naming, out: Occupant?, picture: Occupant?) {
  with_tool(() => {
    if out is some(file) { file.put_under("in.dbp") }
    if picture is some(file) { file.put_under("in.png") }
    before = all_files()
    ran = run_command(naming.command)
    if naming.out and out is some(file) and not file.may_go("dbp") {
      expect ran.exit_code == 2 and ran.stderr.contains("--out is needed, since in.dbp ")
      expect all_files() == before
    } else if naming.picture and picture is some(file) and not file.may_go("png") {
      expect ran.exit_code == 2 and ran.stderr.contains("--preview is needed, since in.png ")
      expect all_files() == before
    } else {
      expect ran.exit_code == 0
    }
  })
}

test "under a made name, just an empty file or an earlier output of that kind is replaced" (
  naming: Naming,
  out: Occupant?,
  picture: Occupant?,
) with scenarios {
  expect_replaced_by_the_rule(naming, out, picture)
}

test "a file has to start as an output does, to the last byte" with scenarios {
  change: Change = each(
    :unchanged,
    :cut(each(0, 3, 4, 812, 813)),
    :flipped(each(0, 3, 4, 19, 23, 25, 41, 808, 812, 813)),
  )
  basis: Basis = each(:repeat_file, :preview_of(5))
  file = Occupant { basis, change, is_linked: false, is_readable: true }
  (out, picture) = each<(Occupant?, Occupant?)>((file, none), (none, file))
  expect_replaced_by_the_rule(:both_made, out, picture)
}

test "if the packed file can't be written, the earlier preview stays" with scenarios {
  with_tool(() => {
    write_file("seat.pbm", "P1\n8 2\n01000001\n01000010\n")
    write_file("seat.png", "P1\n8 2\n01000011\n01000101\n")
    expect run_command("shrink seat.pbm --max-run 6 -o missing/seat.dbp --preview seat.png")
      == refused(3, "missing/seat.dbp: no such file or folder")

    ran = run_command("shrink seat.png --max-run 6 -o kept.dbp")
    expect ran.exit_code == 0 and ran.stdout == "" and ran.stderr.contains("8 x 2 dots, 6 burned")
  })
}

// What keeps an output from being written.
type Obstacle = no_folder | locked_folder | locked_file | is_folder | link_to_nowhere

fn Obstacle.put_at(self, folder: Path, file: Path) {
  if self is not :locked_folder { io.remove(file) }
  match self {
    :no_folder => io.remove(folder)
    :locked_folder => file_details.chmod(folder, 0o500)
    :locked_file => {
      io.save(file, "")
      file_details.chmod(file, 0o400)
    }
    :is_folder => io.make_folders(file)
    :link_to_nowhere => file_details.make_symlink("missing/file", file)
  }
}

const shrink_noise = "shrink noise.pbm --max-run 4 --passes 1"
const shrink_to_both = "{shrink_noise} -o a/out --preview b/view"

// Each output has a folder of its own, with or without an earlier file.
fn with_two_outputs(scene: fn()) {
  (has_out, has_view) = (each(false, true), each(false, true))
  with_tool(() => {
    write_file("noise.pbm", pbm.format(noise(24, 8, 80, 1)))
    io.make_folders("a")
    io.make_folders("b")
    if has_out { write_file("a/out", "an earlier output") }
    if has_view { write_file("b/view", "an earlier preview") }
    scene()
  })
}

test "whatever is in the way of either output, no file changes" with scenarios {
  (obstacle, is_view) = (each(Obstacle.all), each(false, true))
  with_two_outputs(() => {
    if is_view { obstacle.put_at("b", "b/view") } else { obstacle.put_at("a", "a/out") }
    before = all_files()
    expect run_command(shrink_to_both).exit_code == 3 and all_files() == before
  })
}

// Returns the sizes of the packed file and the preview, which it writes under other names.
fn sizes_of_outputs() -> (Size, Size) {
  expect run_command("{shrink_noise} -o spare.dbp --preview spare.png").exit_code == 0
  (written("spare.dbp").size, written("spare.png").size)
}

test "wherever the disk fills up, no file changes" with scenarios {
  with_two_outputs(() => {
    (out, view) = sizes_of_outputs()
    room = each(0, out - 1, out, view - 1, view, out + view - 1)
    main_host().edit_disk(disk => { disk.free_bytes = room })
    before = all_files()
    expect run_command(shrink_to_both).exit_code == 3 and all_files() == before
  })
}

fn changes_so_far() -> Int { main_host().edit_disk(disk => disk.changes_tried) }

test "whichever step of saving fails, no file changes until both are on the disk" with scenarios {
  with_two_outputs(() => {
    // The spare files take as many steps to save, since they replace as many others.
    if io.exists("a/out") { write_file("spare.dbp", "") }
    if io.exists("b/view") { write_file("spare.png", "") }
    start = changes_so_far()
    _ = sizes_of_outputs()

    // The last four steps come after the first replacement: syncing its folder, syncing the second
    // file once more, renaming that, and syncing its folder.
    step = each(0..changes_so_far() - start - 4)
    main_host().edit_disk(disk => { disk.failing_changes = [step] })
    before = all_files()
    ran = run_command(shrink_to_both)

    // A save creates a file, copies the mode of any that it replaces, writes and syncs. It carries
    // on if it can't copy the mode.
    (has_out, has_view) = (before.has("a/out"), before.has("b/view"))
    if (has_out and step == 1) or (has_view and step == if has_out { 5 } else { 4 }) {
      expect ran.exit_code == 0 and written("a/out") == written("spare.dbp")
      expect written("b/view") == written("spare.png")
    } else {
      expect ran.exit_code == 3 and all_files() == before
    }
  })
}

test "on a disk that ignores case, the packed file doesn't replace its preview" with scenarios {
  with_tool(() => {
    main_host().edit_disk(disk => { disk.ignores_case = true })
    expect run_command("shrink in.pbm --max-run 4 -o OUT --preview out")
      == refused(2, "writing OUT would overwrite out")
    expect all_files().keys() == ["in.pbm", "out"] and is_ours(written("out"))
  })
}
