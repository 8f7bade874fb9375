// These tests run the real main on a simulated machine. Those in files/ share the helpers here.
import server/scenarios {
  CommandResult, main_host, read_file, read_file_bytes, run_command, write_file,
}
import ./pattern { Pattern }
import ./samples { bayer, noise, pattern_by }

// These have four burns and six. A P4 file of the first holds its rows as the letters A and B.
pub const small_pattern = "P1\n8 2\n01000001\n01000010\n"
pub const small_artwork = "P1\n8 2\n01000011\n01000101\n"
pub const small_unpacked = "P4\n8 2\nAB"

pub fn with_tool(scene: fn()) {
  scenarios.run(main, autostart: false, files: [("in.pbm", small_pattern)], scene)
}

pub fn written(path: Str) -> List<u8> { read_file_bytes(path) else panic("the command succeeded") }

pub fn all_files() -> Map<Text, List<u8>> { main_host().edit_disk(disk => copy disk.files) }

pub fn refused(exit_code: u8, message: Str) -> CommandResult {
  CommandResult { exit_code, stderr: "denim: {message}\n" }
}

// A command that's refused has to leave every file as it was, and make none.
pub fn expect_refusal(command: Str, exit_code: u8, message: Str) {
  before = all_files()
  expect run_command(command) == refused(exit_code, message)
  expect all_files() == before
}

// Packing and unpacking

// Each word is a row of a tile of 48 by 40 dots.
const tile_rows = """
  ox9yim TcfipZ GnzPbD FDyFKm 51zfFo WbSrHA E56yUh Qqg0ey N1ygQd vpSfF5
  PH5nLZ jMeI8c FSmj83 LDUL4C sJw24B ikWMgI SuSw8P 1FGNmt jwHsGQ eZ52G6
  SIowp6 asvorc Bqyt1T 5AlQzh k7Q2bm XkthaY Wyv1kK B5oiAK CAAfLe sTgcfQ
  gWHHxj Z7GFTj Memb6i vyQKhV twu9xa P1Fnd4 Nc493W Z0Lllv BChfmM oFZEYj
  """

fn tile_file() -> Text {
  var band = ""
  for row in tile_rows.words() { band.add(row.repeat(6)) }
  "P4\n288 200\n" + band.repeat(5)
}

test "pack and unpack give back the same dots" with scenarios {
  with_tool(() => {
    expect run_command("pack in.pbm -o in.dbp") == CommandResult {}
    expect run_command("unpack in.dbp -o out.pbm") == CommandResult {}
    expect read_file("out.pbm") == small_unpacked
  })
}

test "pack uses a repeat unless it's told not to, and unpack reads either kind" with scenarios {
  with_tool(() => {
    write_file("tile.pbm", tile_file())
    expect run_command("pack tile.pbm -o tile.dbp") == CommandResult {}
    expect run_command("pack tile.pbm --plain -o old.dbp") == CommandResult {}
    expect written("tile.dbp").starts_with("DBP2") and written("tile.dbp").size < 2468 / 4

    // These are the size and the checksum from before there were repeats.
    plain = written("old.dbp")
    expect plain.starts_with("DBP1") and plain.size == 2468 and plain.be32(2464) == 0xd5ea_8077

    expect run_command("unpack {each("tile.dbp", "old.dbp")} -o out.pbm") == CommandResult {}
    expect read_file("out.pbm") == tile_file()
  })
}

// Shrinking, with its preview and its report

test "shrink writes a smaller file that keeps the limits it's given" with scenarios {
  (original, mask) = (noise(64, 48, 80, 1), pattern_by(64, 48, (x, _) => x < 8))
  with_tool(() => {
    write_file("noise.pbm", pbm.format(original))
    write_file("mask.pbm", pbm.format(mask))
    options = "--protect mask.pbm --max-run 2 --tile 5 --tolerance 3 --passes 2"
    ran = run_command("shrink noise.pbm -o out.dbp --preview out.png {options}")
    expect ran.exit_code == 0 and ran.stdout == ""

    file = read_file_bytes("out.dbp") else panic("the command succeeded")
    lossless_size = packed.pack(original).size
    expect file.size < lossless_size
    expect ran.stderr.contains("lossless   {lossless_size} bytes\npacked     {file.size} bytes\n")
    limits = Limits { tile: 5, max_run: 2, tolerance: 3 }
    expect rules.broken_rule(original, packed.unpack(file), mask, limits) is none
    expect read_file_bytes("out.png") == preview.draw(original, packed.unpack(file))
  })
}

const jeans: [u8] = embed "patterns/jeans.pbm"
const lettering: [u8] = embed "patterns/lettering.pbm"
const screen: [u8] = embed "patterns/screen.pbm"

test "the whole report, for a fade with lettering" with scenarios {
  with_tool(() => {
    write_file("jeans.pbm", jeans)
    write_file("lettering.pbm", lettering)
    ran = run_command("shrink jeans.pbm --protect lettering.pbm --max-run 3")
    expect ran.exit_code == 0 and ran.stdout == ""
    expect ran.stderr == """
      pattern    48 x 40 dots, 454 burned
      protected  256 dots
      moved      62 burns
      fading     changed by at most 4.8%
      lossless   228 bytes
      packed     194 bytes
      saved      34 bytes (14.9%)
      repeat     none

      """

    message = "--out is needed, since jeans.pbm exists and may be an original"
    expect_refusal("unpack jeans.dbp", 2, message)
  })
}

test "the whole report, for a screen that's nudged toward its repeat" with scenarios {
  with_tool(() => {
    write_file("screen.pbm", screen)
    ran = run_command("shrink screen.pbm --max-run 4 --tile 7 --tolerance 8 --passes 5")
    expect ran.exit_code == 0 and ran.stdout == ""
    expect ran.stderr == """
      pattern    140 x 136 dots, 5,142 burned
      protected  0 dots
      moved      278 burns
      fading     changed by at most 4.7%
      lossless   874 bytes
      packed     787 bytes
      saved      87 bytes (10.0%)
      repeat     582 bytes smaller than plain

      """
  })
}

test "the preview and the report describe the file with a repeat, if that's written"
    with scenarios {
  original = bayer(240, 240)
  with_tool(() => {
    write_file("fade.pbm", pbm.format(original))
    expect run_command("shrink fade.pbm -o old.dbp --preview p --max-run 6 --plain").exit_code == 0
    ran = run_command("shrink fade.pbm -o fade.dbp --preview view.png --max-run 6")
    file = written("fade.dbp")
    expect ran.exit_code == 0 and ran.stdout == "" and file.starts_with("DBP2")
    expect written("view.png") == preview.draw(original, packed.unpack(file))

    (lossless_size, saving) = (packed.pack(original).size, written("old.dbp").size - file.size)
    expect ran.stderr.contains("lossless   {lossless_size} bytes\npacked     {file.size} bytes\n")
    expect ran.stderr.ends_with("\nrepeat     {saving.with_commas()} bytes smaller than plain\n")
  })
}

test "shrink --plain measures against the plain lossless version" with scenarios {
  with_tool(() => {
    write_file("tile.pbm", tile_file())
    ran = run_command("shrink tile.pbm -o old.dbp --preview p --max-run 6 --tile 1 --plain")
    expect ran.exit_code == 0 and ran.stdout == "" and written("old.dbp").starts_with("DBP1")
    expect ran.stderr.ends_with(
      "lossless   2,468 bytes\npacked     2,468 bytes\nsaved      0 bytes (0.0%)\nrepeat     none\n"
    )

    expect run_command("unpack old.dbp -o /dev/stdout") == CommandResult { stdout: tile_file() }
  })
}

test "a single dot has no repeat" with scenarios {
  with_tool(() => {
    write_file("dot.pbm", "P1\n1 1\n1\n")
    ran = run_command("shrink dot.pbm -o dot.dbp --preview view.png --max-run 6")
    expect ran.exit_code == 0 and ran.stderr.ends_with("\nrepeat     none\n")
    expect written("dot.dbp").starts_with("DBP1")
  })
}

// Options

test "shrink's defaults are the ones in README.md" with scenarios {
  original = noise(24, 24, 80, 1)
  with_tool(() => {
    write_file("noise.pbm", pbm.format(original))
    expect run_command("shrink noise.pbm --max-run 4 -o out --preview p").exit_code == 0
    limits = Limits { tile: 8, max_run: 4, tolerance: 5 }
    expect read_file_bytes("out") == shrink.shrink(original, Pattern.blank(24, 24), limits, 12).file
  })
}

test "shrink needs the fabric limit, and numbers that make sense" with scenarios {
  with_tool(() => {
    options = each(
      "",
      "--max-run 0",
      "--max-run 4 --tile 0",
      "--max-run 4 --tolerance 101",
      "--max-run 4 --passes 0",
    )
    expect run_command("shrink in.pbm -o out --preview p {options}").exit_code == 2
    expect read_file_bytes("out") is none
  })
}

test "no option can be given twice" with scenarios {
  with_tool(() => {
    all = "--out out --preview p --max-run 4 --protect in.pbm --tile 4 --tolerance 4 --passes 4"
    option =
      each("--out", "--preview", "--max-run", "--protect", "--tile", "--tolerance", "--passes")
    expect run_command("shrink in.pbm {all} {option} 9")
      == refused(2, "{option} was given twice (see --help)")
  })
}

test "a second mask can't silently replace the first" with scenarios {
  with_tool(() => {
    write_file("logo.pbm", "P1 8 2 11111111 11111111")
    write_file("label.pbm", "P1 8 2 00000000 00000000")
    masks = "--protect logo.pbm --protect label.pbm"
    command = "shrink in.pbm --max-run 4 {masks} {each("-o out --preview p", "")}"
    expect_refusal(command, 2, "--protect was given twice (see --help)")
  })
}

test "--plain takes no value, can't be given twice, and isn't for unpack" with scenarios {
  with_tool(() => {
    ran = run_command(
      each(
        "pack in.pbm -o out --plain=1",
        "pack in.pbm -o out --plain --plain",
        "shrink in.pbm --plain -o out --preview p --max-run 4 --plain",
        "unpack in.dbp -o out --plain",
      )
    )
    expect ran.exit_code == 2 and ran.stderr.contains("--plain")
    expect read_file_bytes("out") is none
  })
}
