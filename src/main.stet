// The command line, and what each command does. The modules in files/ do its reading and writing.
import cli
import io
import system
import ./failure { Failure }
import ./files/entry { entry_at, has_no_file }
import ./files/guards {
  check_distinct, check_holds, check_outputs_differ, check_replaceable, differs_from_inputs,
  loses_nothing,
}
import ./files/inputs { read_mask, read_packed, read_pattern }
import ./files/names { is_named, name_after_input, name_output }
import ./files/saving { save_alone, save_together }
import ./nudge { Passes }
import ./packed
import ./pattern { Side }
import ./pbm
import ./preview
import ./report
import ./rules { Limits, Percent }
import ./shrink

// Makes laser fading patterns smaller. Patterns are PBM files, in which black is a burn.
type Command =
  | shrink(pattern: cli.File, ShrinkOptions)  // nudge a pattern's dots, and pack it
  | pack(pattern: cli.File, PackOptions)      // pack a pattern exactly as it is
  | unpack(packed: cli.File, UnpackOptions)   // turn a packed pattern back into a PBM file

data ShrinkOptions {
  out: cli.File?,          // where to write the packed pattern (default: PATTERN, ending .dbp)
  preview: cli.File?,      // where to write a before-and-after PNG (default: --out, ending .png)
  max_run: Side,           // the most burns in a row or a column that the fabric can take
  protect: cli.File?,      // a PBM file of the same size, black where nothing may change
  tile: Side = 8,          // the side of the tiles that keep their number of burns
  tolerance: Percent = 5,  // how many percent the blurred view may change at any dot
  passes: Passes = 12,     // how many times to go over the pattern
  plain: Bool,             // use no repeat, for a laser that only loads plain files
}

data PackOptions {
  out: cli.File?,  // where to write the packed pattern (default: PATTERN, ending .dbp)
  plain: Bool,     // use no repeat, for a laser that only loads plain files
}

data UnpackOptions {
  out: cli.File?,  // where to write the result (default: PACKED, ending .pbm, unless that's taken)
}

Command is cli.Cli
ShrinkOptions is cli.Cli { out as "-o --out" }
PackOptions is cli.Cli { out as "-o --out" }
UnpackOptions is cli.Cli { out as "-o --out" }

// Inputs are never overwritten. Files change only through `save_alone` and `save_together`, and
// after the last read. Only the commands listed here touch files, and each claims
// `differs_from_inputs` of what it writes.
claim never uses files except [files.read, save_alone, save_together]
claim never uses files except [run_shrink, run_pack, run_unpack]
claim before io.read(_, _) { not save_alone called and not save_together called }

fn main() -> u8 {
  claim before run(given) {
    any cli.read<Command> returned parsed { identical(given, parsed) }
  }

  claim if run called and result == 0 { run returned _ }

  command = cli.read<Command>("denim", reject_repeats: true) catch e { return cli.report(e) }
  if is_given_twice("--plain") {
    return report_error(2, "--plain was given twice (see --help)")
  }

  run(command) catch failure {
    return match failure {
      Failure(:bad_input(message)) => report_error(1, message)
      Failure(:bad_usage(message)) => report_error(2, message)
      io.Error(e) => report_error(3, e.unquoted())
    }
  }

  0
}

// `reject_repeats` only covers the options that take a value.
fn is_given_twice(flag: Str) -> Bool {
  words = Env.args()
  options_end = words.find_where(word => word == "--") else words.size
  words[..options_end].count(word => word == flag) > 1
}

fn report_error(exit_code: u8, message: Str) -> u8 {
  io.report(exit_code, "denim: {system.unquoted_line(message)}")
}

fn run(command: Command) fails Failure | io.Error {
  claim run_shrink.calls.size + run_pack.calls.size + run_unpack.calls.size <= 1

  // Each command gets just the files and options that the user gave, and has to finish.
  claim before run_shrink(input, options) { identical(command, :shrink(input, options)) }
  claim before run_pack(input, options) { identical(command, :pack(input, options)) }
  claim before run_unpack(input, options) { identical(command, :unpack(input, options)) }
  claim if succeeds {
    run_shrink returned _ or run_pack returned _ or run_unpack returned _
  }

  match command {
    :shrink(input, options) => run_shrink(input, options)
    :pack(input, options) => run_pack(input, options)
    :unpack(input, options) => run_unpack(input, options)
  }
}

fn run_pack(input: cli.File, options: PackOptions) fails Failure | io.Error {
  // This needs no check as it runs, since `pack` is proved to unpack to its pattern.
  claim before save_alone(_, contents) {
    any read_pattern(from) returned original {
      identical(from, input) and contents == packed.pack(original, options.plain)
    }
  }

  claim before save_alone(output, _) { differs_from_inputs(output) }
  claim before save_alone(output, _) { is_named(output, options.out, input.setting(), "dbp") }
  claim before save_alone(output, _) { loses_nothing(output, options.out, :packed_file) }
  claim if succeeds { save_alone returned _ }

  out = name_after_input(options.out, input, "dbp")
  check_distinct(out, input)
  contents = packed.pack(read_pattern(input), options.plain)
  check_replaceable(out, options.out, :packed_file)
  save_alone(out, contents)
}

fn run_unpack(input: cli.File, options: UnpackOptions) fails Failure | io.Error {
  claim before save_alone(_, contents) {
    any read_packed(from) returned unpacked {
      identical(from, input) and pbm.parse(contents) == unpacked
    }
  }

  claim before check_holds(output, contents) {
    is_named(output, options.out, input.setting(), "pbm")
      and any read_packed(from) returned unpacked {
        identical(from, input) and pbm.parse(contents) == unpacked
      }
  }

  claim before save_alone(output, _) { differs_from_inputs(output) }
  claim before save_alone(output, _) { is_named(output, options.out, input.setting(), "pbm") }

  // Only a name that the user gave is written without finding that no file has it.
  claim before save_alone(output, _) { options.out is not none or has_no_file(output) }

  claim if succeeds {
    save_alone returned _ or (options.out is none and check_holds returned _)
  }

  out = name_after_input(options.out, input, "pbm")
  check_distinct(out, input)
  contents = pbm.format(read_packed(input))

  // jeans.dbp leads back to jeans.pbm, which may be the original that it was shrunk from.
  if options.out is none and entry_at(out) is :regular_file {
    check_holds(out, contents)
  } else {
    save_alone(out, contents)
  }
}

fn run_shrink(input: cli.File, options: ShrinkOptions) fails Failure | io.Error {
  claim never uses files except [files.read, save_together]

  // The packed file keeps the user's limits.
  claim before save_together(_, contents, _, _) {
    any read_pattern(from) returned original {
      any read_mask(named, _) returned mask {
        identical(from, input)
          and identical(named, options.protect)
          and (if packed.pack(original, options.plain) returns lossless {
            contents.size < lossless.size or contents == lossless
          })
          and rules.keeps_rules(original, packed.unpack(contents), mask, Limits {
            tile: options.tile,
            max_run: options.max_run,
            tolerance: options.tolerance,
          })
      }
    }
  }

  // It's no larger than the file that --plain gives, and it's that very file if it's plain.
  claim before save_together(_, contents, _, _) {
    any read_pattern(_) returned original {
      any read_mask(_, _) returned mask {
        plain = shrink.plain_file(
          original,
          mask,
          Limits { tile: options.tile, max_run: options.max_run, tolerance: options.tolerance },
          options.passes,
        )
        if options.plain or not packed.uses_repeat(contents) {
          contents == plain
        } else {
          contents.size <= plain.size
        }
      }
    }
  }

  claim before save_together(packed_name, _, preview_name, _) {
    differs_from_inputs(packed_name) and differs_from_inputs(preview_name)
  }

  claim before save_together(packed_name, _, preview_name, _) {
    is_named(packed_name, options.out, input.setting(), "dbp")
      and is_named(preview_name, options.preview, packed_name, "png")
  }

  claim before save_together(packed_name, _, preview_name, _) {
    loses_nothing(packed_name, options.out, :packed_file)
      and loses_nothing(preview_name, options.preview, :preview_file)
  }

  claim if succeeds { save_together returned _ }

  packed_name = name_after_input(options.out, input, "dbp")
  preview_name = name_output("--preview", options.preview, packed_name, "png")
  check_outputs_differ(preview_name, packed_name)
  check_distinct(packed_name, input)
  check_distinct(preview_name, input)
  if options.protect is some(file) {
    check_distinct(packed_name, file)
    check_distinct(preview_name, file)
  }

  original = read_pattern(input)
  mask = read_mask(options.protect, original)
  limits = Limits { tile: options.tile, max_run: options.max_run, tolerance: options.tolerance }

  // The search is slow, so a refusal comes before it, but a file could also turn up meanwhile.
  check_replaceable(packed_name, options.out, :packed_file)
  check_replaceable(preview_name, options.preview, :preview_file)
  shrunk = shrink.shrink(original, mask, limits, options.passes, options.plain)
  drawing = preview.draw(original, shrunk.pattern)
  check_replaceable(packed_name, options.out, :packed_file)
  check_replaceable(preview_name, options.preview, :preview_file)
  save_together(packed_name, shrunk.file, preview_name, drawing)

  // Either file may be standard output, so the report stays out of it.
  io.print_error(report.describe(original, mask, shrunk))
}
