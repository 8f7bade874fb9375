// An output that the user leaves out is named after another file.
import server/scenarios { CommandResult, read_file, read_file_bytes, run_command, write_file }
import ../main { expect_refusal, refused, small_pattern, small_unpacked, with_tool, written }
import ../packed
import ../pbm
import ../preview
import ../samples { noise }

test "pack names its file after the pattern, and replaces an earlier one" with scenarios {
  with_tool(() => {
    write_file("jeans.pbm", small_pattern)
    if each(false, true) { write_file("jeans.dbp", packed.pack(noise(9, 9, 80, 1))) }
    expect run_command("pack jeans.pbm") == CommandResult {}
    expect run_command("unpack jeans.dbp -o /dev/stdout")
      == CommandResult { stdout: small_unpacked }
  })
}

test "shrink names both files in the pattern's folder" with scenarios {
  with_tool(() => {
    write_file("week.2/left.v3.pbm", "P1\n8 3\n01000011\n01000100\n01000101\n")
    ran = run_command("shrink week.2/left.v3.pbm --max-run 6 --tile 1")
    expect ran.exit_code == 0 and ran.stdout == "" and ran.stderr.contains("8 x 3 dots, 8 burned")
    expect run_command("unpack week.2/left.v3.dbp -o /dev/stdout").stdout == "P4\n8 3\nCDE"
    expect run_command("unpack week.2/left.v3.png -o /dev/stdout")
      == refused(1, "week.2/left.v3.png: it isn't a packed pattern")
  })
}

test "unpack names its result after the packed file" with scenarios {
  with_tool(() => {
    write_file("week.2/knee.pbm", small_pattern)
    expect run_command("pack week.2/knee.pbm -o week.2/sent") == CommandResult {}
    expect run_command("unpack week.2/sent") == CommandResult {}
    expect read_file("week.2/sent.pbm") == small_unpacked

    ran = run_command("shrink week.2/sent.pbm --max-run 6 -o out.dbp")
    expect ran.exit_code == 0 and ran.stdout == "" and ran.stderr.contains("8 x 2 dots, 4 burned")
    expect written("out.dbp").starts_with("DBP1") and written("out.png")[1..4] == "PNG".bytes
  })
}

test "the ending starts at the last full stop in a file's own name, unless that's its start"
    with scenarios {
  (pattern, expected) = each(
    ("left.v3.pbm", "left.v3.dbp"),
    ("left", "left.dbp"),
    ("left.", "left.dbp"),
    (".left", ".left.dbp"),
    (".left.pbm", ".left.dbp"),
    ("..pbm", "..dbp"),
    ("week.2/left", "week.2/left.dbp"),
    ("week.2/.left", "week.2/.left.dbp"),
    ("dev/left.PBM", "dev/left.dbp"),
  )
  with_tool(() => {
    write_file(pattern, small_pattern)
    expect run_command("pack {pattern}") == CommandResult {}
    expect written(expected) == packed.pack(pbm.parse(small_pattern))
  })
}

test "shrink's files and report are the same whoever names them, and replace earlier ones"
    with scenarios {
  (options, packed_name, preview_name) = each(
    ("", "noise.dbp", "noise.png"),
    ("-o week.2/sent", "week.2/sent", "week.2/sent.png"),
    ("--preview view.png", "noise.dbp", "view.png"),
  )
  with_tool(() => {
    write_file("noise.pbm", pbm.format(noise(24, 24, 80, 1)))
    earlier = noise(9, 9, 80, 1)
    write_file(packed_name, packed.pack(earlier))
    write_file(preview_name, preview.draw(earlier, earlier))
    named = run_command("shrink noise.pbm --max-run 4 -o out --preview p")
    expect named.exit_code == 0 and run_command("shrink noise.pbm --max-run 4 {options}") == named
    expect written(packed_name) == written("out") and written(preview_name) == written("p")
  })
}

test "nothing is named after standard input or output" with scenarios {
  with_tool(() => {
    command = each("pack", "unpack", "shrink --max-run 4", "shrink --max-run 4 --preview p")
    expect run_command("{command} /dev/stdin", input: small_pattern)
      == refused(2, "--out is needed, since /dev/stdin has no name to follow")
    message = "--preview is needed, since /dev/stdout has no name to follow"
    expect_refusal("shrink in.pbm --max-run 4 -o /dev/stdout", 2, message)
    expect read_file_bytes("p") is none and read_file_bytes("in.png") is none
  })
}

test "a bad path for the packed file exits with 3, and leaves no preview" with scenarios {
  long = "x".repeat(300)
  (bad, message) = each(
    ("missing/x", "missing/x: no such file or folder"),
    ("missing/deeper/x", "missing/deeper/x: no such file or folder"),
    ("in.pbm/x", "in.pbm/x.png: it isn't a folder"),
    ("in.pbm/", "in.pbm/: it's a folder"),
    (".", ".: it's a folder"),
    ("week", "week: it's a folder"),
    (long, "{long}: the path or the operation is invalid"),
  )
  with_tool(() => {
    write_file("week/notes", "")
    expect run_command("shrink in.pbm --max-run 4 -o {bad}") == refused(3, message)
    expect read_file_bytes("in.png") is none and read_file_bytes("week.png") is none
  })
}
