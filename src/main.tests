// These tests run the real main on a simulated machine.
import server/scenarios {
  CommandResult, check_all_or_nothing, read_file, read_file_bytes, run_command, write_file,
}

const small_pattern = "P1 8 2 01000001 01000010"

fn with_tool(scene: fn()) {
  scenarios.run(main, autostart: false, files: [("in.pbm", small_pattern)], scene)
}

fn refused(exit_code: u8, message: Str) -> CommandResult {
  CommandResult { exit_code, stderr: "denim: {message}\n" }
}

test "pack and unpack give back the same dots" with scenarios {
  with_tool(() => {
    expect run_command("pack in.pbm -o in.dbp") == CommandResult {}
    expect run_command("unpack in.dbp -o out.pbm") == CommandResult {}
    expect read_file("out.pbm") == "P4\n8 2\nAB"
  })
}

test "an input that's missing or wrong is refused, and nothing is written" with scenarios {
  with_tool(() => {
    write_file("cut.dbp", "DBP1")
    expect run_command("pack x -o out") == refused(1, "x: no such file or folder")
    expect run_command("pack cut.dbp -o out")
      == refused(1, "cut.dbp: it isn't a PBM file, which starts with P1 or P4")
    expect run_command("unpack in.pbm -o out") == refused(1, "in.pbm: it isn't a packed pattern")
    expect run_command("unpack cut.dbp -o out") == refused(1, "cut.dbp: it's damaged or incomplete")
    expect read_file_bytes("out") is none
  })
}

test "an output can't overwrite the input" with scenarios {
  with_tool(() => {
    expect run_command("{each("pack", "unpack")} in.pbm -o ./in.pbm")
      == refused(2, "writing ./in.pbm would overwrite in.pbm")
    expect read_file("in.pbm") == small_pattern
  })
}

test "an output that can't be written is reported" with scenarios {
  with_tool(() => {
    expect run_command("pack in.pbm -o missing/out")
      == refused(3, "missing/out: no such file or folder")
  })
}

test "whatever fails, a packed file is whole or absent" with scenarios {
  with_tool(() => check_all_or_nothing("pack in.pbm -o out.dbp"))
}
