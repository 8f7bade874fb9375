// No output destroys an input, the other output, or someone else's file under a made name.
import crc
import file_details
import server/scenarios {
  CommandResult, main_host, read_file, read_file_bytes, run_command, write_file,
}
import ../main {
  all_files, expect_refusal, refused, small_artwork, small_pattern, small_unpacked, with_tool,
  written,
}
import ../pattern { Pattern }
import ../pbm
import ../samples { noise }

// Inputs, and the other output

test "an output can't overwrite the input" with scenarios {
  with_tool(() => {
    command = "{each("pack", "unpack")} in.pbm -o ./in.pbm"
    expect_refusal(command, 2, "writing ./in.pbm would overwrite in.pbm")
  })
}

test "neither of shrink's outputs can overwrite an input, or the other output" with scenarios {
  with_tool(() => {
    write_file("mask.pbm", small_pattern)
    file = each("in.pbm", "mask.pbm", "new")
    outputs = each("-o {file} --preview new", "-o new --preview {file}")
    expect run_command("shrink in.pbm --max-run 4 --protect mask.pbm {outputs}")
      == refused(2, "writing {file} would overwrite {file}")
  })
}

test "a name that's made for me can't be an input's, or the other output's" with scenarios {
  (file, command) = each(
    ("odd.dbp", "pack odd.dbp"),
    ("odd.pbm", "unpack odd.pbm"),
    ("odd.dbp", "shrink odd.dbp --max-run 4"),
    ("odd.png", "shrink odd.png --max-run 4"),
    ("in.dbp", "shrink in.pbm --max-run 4 --protect in.dbp"),
    ("in.png", "shrink in.pbm --max-run 4 --protect in.png"),
    ("in.dbp", "shrink in.pbm --max-run 4 --preview in.dbp"),
    ("out.png", "shrink in.pbm --max-run 4 -o out.png"),
  )
  with_tool(() => {
    write_file(file, small_pattern)
    expect run_command(command) == refused(2, "writing {file} would overwrite {file}")
    expect read_file(file) == small_pattern
  })
}

test "on a disk that ignores case, the packed file doesn't replace its preview" with scenarios {
  with_tool(() => {
    main_host().edit_disk(disk => { disk.ignores_case = true })
    expect run_command("shrink in.pbm --max-run 4 -o OUT --preview out")
      == refused(2, "writing OUT would overwrite out")
    expect all_files().keys() == ["in.pbm", "out"] and is_ours(written("out"))
  })
}

// What `pack` and `shrink` find under a name that they made

test "shrink doesn't put its preview over my artwork" with scenarios {
  with_tool(() => {
    write_file("jeans.pbm", small_pattern)
    write_file("jeans.png", small_artwork)
    expect run_command("shrink jeans.pbm --max-run 6")
      == refused(2, "--preview is needed, since jeans.png exists and isn't a preview")
    expect read_file_bytes("jeans.dbp") is none

    // Both patterns are still there, and the second run replaces the first one's outputs.
    for (pattern, burns) in [("jeans.png", 6), ("jeans.pbm", 4)] {
      ran = run_command("shrink {pattern} --max-run 6 -o kept.dbp")
      expect ran.exit_code == 0 and ran.stdout == ""
      expect ran.stderr.contains("8 x 2 dots, {burns} burned")
    }
  })
}

test "pack doesn't put its file over my notes" with scenarios {
  with_tool(() => {
    write_file("knee.pbm", small_pattern)
    write_file("knee.dbp", "Notes on the knee's wash\n")
    expect run_command("pack knee.pbm")
      == refused(2, "--out is needed, since knee.dbp exists and isn't a packed pattern")
    expect read_file("knee.dbp") == "Notes on the knee's wash\n"
  })
}

test "a made name may replace a damaged packed file, and an empty file" with scenarios {
  with_tool(() => {
    write_file("hem.pbm", small_pattern)
    write_file("hem.dbp", "DBP2 cut short")
    write_file("hem.png", "")
    ran = run_command("shrink hem.pbm --max-run 6")
    expect ran.exit_code == 0 and ran.stdout == "" and ran.stderr.contains("8 x 2 dots, 4 burned")
    expect written("hem.dbp").starts_with("DBP1") and written("hem.png")[1..4] == "PNG".bytes
  })
}

// A file that's already there. Many are real outputs, or just miss being one.
data Occupant { basis: Basis, change: Change, is_linked: Bool, is_readable: Bool }
type Basis = anything(List<u8>) | plain_file | repeat_file | preview_of(samples.SmallSide)
type Change = unchanged | cut(Offset) | flipped(Offset)
type Offset = Int where 0 <= it < 900

fn Occupant.contents(self) -> List<u8> {
  var bytes = match @basis {
    :anything(drawn) => drawn
    :plain_file => packed.pack_with(noise(9, 9, 80, 1), none)
    :repeat_file => packed.pack_with(noise(9, 9, 80, 1), samples.any_repeat(1))
    :preview_of(height) => preview.draw(noise(9, height, 80, 1), noise(9, height, 80, 2))
  }

  match @change {
    :cut(size) => bytes.truncate(size)
    :flipped(at) if not bytes.is_empty() => bytes[at % bytes.size] ^= 1
    else => {}
  }

  bytes
}

fn Occupant.put_under(self, name: Path) {
  file: Path = if @is_linked { "{name}.real" } else { name }
  io.save(file, @contents())
  if @is_linked { file_details.make_symlink(file, name) }
  if not @is_readable { file_details.chmod(file, 0o200) }
}

// A file may be replaced if it can be read, and is empty or an earlier output of that kind. This is
// worded without the program's help.
fn Occupant.may_go(self, ending: Str) -> Bool {
  bytes = @contents()
  is_packed = bytes.starts_with("DBP1") or bytes.starts_with("DBP2")
  @is_readable and (bytes.is_empty() or if ending == "dbp" { is_packed } else { is_ours(bytes) })
}

// Only the height, at 20, and the header's checksum, at 29, vary before the palette's end, at 813.
fn is_ours(file: [u8]) -> Bool {
  ours = preview.draw(Pattern.blank(1, 1), Pattern.blank(1, 1))
  file.size >= 813
    and file.be32(16) == 1060
    and file.be32(29) == crc.crc32(0, file[12..29])
    and (file[..16], file[24..29], file[33..813]) == (ours[..16], ours[24..29], ours[33..813])
}

// Each row says whether the command makes the names in.dbp and in.png, or is given them.
table Naming   | makes_out: Bool | makes_view: Bool | command: Str {
  pack_made    | true            | false            | "pack in.pbm"
  pack_given   | false           | false            | "pack in.pbm -o in.dbp"
  both_made    | true            | true             | "shrink in.pbm --max-run 4"
  out_made     | true            | false            | "shrink in.pbm --max-run 4 --preview in.png"
  preview_made | false           | true             | "shrink in.pbm --max-run 4 -o in.dbp"
  both_given   | false           | false            | "shrink in.pbm --max-run 4 -o in.dbp --preview in.png"
}

fn expect_replaced_by_the_rule(naming: Naming, out: Occupant?, view: Occupant?) {
  with_tool(() => {
    if out is some(file) { file.put_under("in.dbp") }
    if view is some(file) { file.put_under("in.png") }
    before = all_files()
    ran = run_command(naming.command)
    if naming.makes_out and out is some(file) and not file.may_go("dbp") {
      expect ran.exit_code == 2 and ran.stderr.contains("--out is needed, since in.dbp ")
      expect all_files() == before
    } else if naming.makes_view and view is some(file) and not file.may_go("png") {
      expect ran.exit_code == 2 and ran.stderr.contains("--preview is needed, since in.png ")
      expect all_files() == before
    } else {
      expect ran.exit_code == 0
    }
  })
}

test "under a made name, just an empty file or an earlier output of that kind is replaced" (
  naming: Naming,
  out: Occupant?,
  view: Occupant?,
) with scenarios {
  expect_replaced_by_the_rule(naming, out, view)
}

test "a file has to start as an output does, to the last byte" with scenarios {
  change: Change = each(
    :unchanged,
    :cut(each(0, 3, 4, 812, 813)),
    :flipped(each(0, 3, 4, 19, 23, 25, 41, 808, 812, 813)),
  )
  basis: Basis = each(:repeat_file, :preview_of(5))
  file = Occupant { basis, change, is_linked: false, is_readable: true }
  (out, view) = each<(Occupant?, Occupant?)>((file, none), (none, file))
  expect_replaced_by_the_rule(:both_made, out, view)
}

// What `unpack` finds under a name that it made

test "unpacking a shrunk pattern doesn't replace its original, unless I name that" with scenarios {
  original = pbm.format(noise(24, 24, 80, 1))
  with_tool(() => {
    write_file("jeans.pbm", original)
    expect run_command("shrink jeans.pbm --max-run 6").exit_code == 0
    expect run_command("unpack jeans.dbp")
      == refused(2, "--out is needed, since jeans.pbm exists and may be an original")
    expect written("jeans.pbm") == original

    expect run_command("unpack jeans.dbp -o jeans.pbm") == CommandResult {}
    expect written("jeans.pbm") != original
  })
}

test "unpack accepts a file under the name that it made only if that's exactly the result"
    with scenarios {
  existing =
    each(small_unpacked, "", "P4\n8 2\nA", "P4\n8 2\nAC", "{small_unpacked}\n", small_pattern)
  with_tool(() => {
    expect run_command("pack in.pbm -o sent.dbp") == CommandResult {}
    write_file("sent.pbm", existing)
    expect run_command("unpack sent.dbp").exit_code
      == if existing == small_unpacked { 0 } else { 2 }
    expect read_file("sent.pbm") == existing
  })
}
