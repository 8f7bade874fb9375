// A bad input is refused with exit code 1.
import server/scenarios { read_file_bytes, run_command, write_file }
import ../main { expect_refusal, refused, small_pattern, with_tool }

test "an input that's missing or wrong is refused, and nothing is written" with scenarios {
  with_tool(() => {
    write_file("cut.dbp", "DBP1")
    expect run_command("pack x -o out") == refused(1, "x: no such file or folder")
    expect run_command("pack cut.dbp -o out")
      == refused(1, "cut.dbp: it isn't a PBM file, which starts with P1 or P4")
    expect run_command("unpack in.pbm -o out") == refused(1, "in.pbm: it isn't a packed pattern")
    expect run_command("unpack cut.dbp -o out") == refused(1, "cut.dbp: it's damaged or incomplete")
    expect read_file_bytes("out") is none
  })
}

test "a damaged file with a repeat is refused as damaged" with scenarios {
  with_tool(() => {
    write_file("bad.dbp", "DBP2 and then nothing that a packer wrote")
    expect run_command("unpack bad.dbp -o out") == refused(1, "bad.dbp: it's damaged or incomplete")
  })
}

test "a P4 file whose header ends in CR LF is refused" with scenarios {
  with_tool(() => {
    write_file("hem.pbm", "P4\r\n8 3\r\nAB ")
    expect_refusal(
      "pack hem.pbm",
      1,
      "hem.pbm: its dots could start in two places, since its header may end in extra blanks",
    )
  })
}

test "shrink refuses a mask of another size" with scenarios {
  with_tool(() => {
    (mask, size) = each(("P1 1 1 0", "1 x 1"), ("P1 2 8 10 10 10 10 10 10 10 10", "2 x 8"))
    write_file("mask.pbm", mask)
    command = "shrink in.pbm --max-run 4 --protect mask.pbm {each("-o out --preview p", "")}"
    expect_refusal(command, 1, "mask.pbm: it's {size}, but the pattern is 8 x 2")
  })
}

test "a folder as the input is a bad input, even if the output is inside it" with scenarios {
  with_tool(() => { expect run_command("pack . -o out").exit_code == 1 })
}

test "an input below a file is a bad input, and not a bad command line" with scenarios {
  with_tool(() => {
    expect run_command("pack in.pbm/x -o out") == refused(1, "in.pbm/x: it isn't a folder")
  })
}

test "any bad path exits with 1 as an input, and with 3 as an output" with scenarios {
  bad = each("missing/x", "missing/deeper/x", "in.pbm/x", "in.pbm/", ".", "x".repeat(300))
  (exit_code, command) = each(
    (1, "pack {bad} -o out"),
    (1, "pack {bad}"),
    (3, "pack in.pbm -o {bad}"),
    (1, "unpack {bad} -o out"),
    (1, "unpack {bad}"),
    (3, "unpack in.dbp -o {bad}"),
    (1, "shrink {bad} --max-run 4 -o out --preview p"),
    (1, "shrink {bad} --max-run 4"),
    (1, "shrink in.pbm --max-run 4 --protect {bad} -o out --preview p"),
    (3, "shrink in.pbm --max-run 4 -o {bad} --preview p"),
    (3, "shrink in.pbm --max-run 4 -o out --preview {bad}"),
  )
  with_tool(() => {
    write_file("in.dbp", packed.pack(pbm.parse(small_pattern)))
    ran = run_command(command)
    expect ran.exit_code == exit_code and ran.stderr.starts_with("denim: {bad}: ")
    expect read_file_bytes("out") is none
  })
}
