// The command line and its files. No other module reads or writes anything.
import cli
import file_details
import io
import system
import ./nudge { Passes }
import ./packed
import ./pattern { Pattern, Side }
import ./pbm
import ./preview
import ./report
import ./rules { Limits, Percent }
import ./shrink

// Makes laser fading patterns smaller. Patterns are PBM files, in which black is a burn.
type Command =
  | shrink(pattern: cli.File, ShrinkOptions)  // nudge a pattern's dots, and pack it
  | pack(pattern: cli.File, PackOptions)      // pack a pattern exactly as it is
  | unpack(packed: cli.File, Output)          // turn a packed pattern back into a PBM file

data ShrinkOptions {
  out: cli.File,           // where to write the packed pattern
  preview: cli.File,       // where to write a PNG picture of it, beside the original
  max_run: Side,           // the most burns in a row or a column that the fabric can take
  protect: cli.File?,      // a PBM file of the same size, black where nothing may change
  tile: Side = 8,          // the side of the tiles that keep their number of burns
  tolerance: Percent = 5,  // how many percent the blurred view may change at any dot
  passes: Passes = 12,     // how many times to go over the pattern
  plain: Bool,             // use no repeat, for a laser that only loads plain files
}

data PackOptions {
  out: cli.File,  // where to write the packed pattern
  plain: Bool,    // use no repeat, for a laser that only loads plain files
}

data Output {
  out: cli.File,  // where to write the result
}

Command is cli.Cli
ShrinkOptions is cli.Cli { out as "-o --out" }
PackOptions is cli.Cli { out as "-o --out" }
Output is cli.Cli { out as "-o --out" }

// Each case holds the message for the user.
type Failure = bad_input(Text) | bad_usage(Text) | write_failed(Text)

// Inputs are never overwritten. Files change only through `write`, and after the last read. Only
// the commands listed here touch files, and each claims `differs_from_inputs` of what it writes.
claim never uses files except [files.read, write]
claim never uses files except [run_shrink, run_pack, run_unpack]
claim before io.read(_, _) { not write called }

spec fn differs_from_inputs(output: cli.File) -> Bool {
  every io.read(input, _) returned _ { io.is_same_file(output.path(), input) returned false }
}

fn main() -> u8 {
  claim before run(given) {
    any cli.read<Command> returned parsed { identical(given, parsed) }
  }

  claim if run called and result == 0 { run returned _ }

  command = cli.read<Command>("denim", reject_repeats: true) catch e { return cli.report(e) }
  if is_given_twice("--plain") {
    return report_error(2, "--plain was given twice (see --help)")
  }

  run(command) catch failure {
    return match failure {
      :bad_input(message) => report_error(1, message)
      :bad_usage(message) => report_error(2, message)
      :write_failed(message) => report_error(3, message)
    }
  }

  0
}

// `reject_repeats` only covers the options that take a value.
fn is_given_twice(flag: Str) -> Bool {
  words = Env.args()
  options_end = words.find_where(word => word == "--") else words.size
  words[..options_end].count(word => word == flag) > 1
}

fn report_error(exit_code: u8, message: Str) -> u8 {
  io.report(exit_code, "denim: {system.unquoted_line(message)}")
}

fn run(command: Command) fails Failure {
  claim run_shrink.calls.size + run_pack.calls.size + run_unpack.calls.size <= 1

  // Each command gets just the files and options that the user gave, and has to finish.
  claim before run_shrink(input, options) { identical(command, :shrink(input, options)) }
  claim before run_pack(input, options) { identical(command, :pack(input, options)) }
  claim before run_unpack(input, out) { identical(command, :unpack(input, Output { out })) }
  claim if succeeds {
    run_shrink returned _ or run_pack returned _ or run_unpack returned _
  }

  match command {
    :shrink(input, options) => run_shrink(input, options)
    :pack(input, options) => run_pack(input, options)
    :unpack(input, output) => run_unpack(input, output.out)
  }
}

fn run_pack(input: cli.File, options: PackOptions) fails Failure {
  // This needs no check as it runs, since `pack` is proved to unpack to its pattern.
  claim before write(_, contents) {
    any read_pattern(from) returned original {
      identical(from, input) and contents == packed.pack(original, options.plain)
    }
  }

  claim before write(output, _) { differs_from_inputs(output) }
  claim if succeeds { write(options.out, _) returned _ }

  check_distinct(options.out, input)
  write(options.out, packed.pack(read_pattern(input), options.plain))
}

fn run_unpack(input: cli.File, out: cli.File) fails Failure {
  claim before write(_, contents) {
    any read_packed(from) returned unpacked {
      identical(from, input) and pbm.parse(contents) == unpacked
    }
  }

  claim before write(output, _) { differs_from_inputs(output) }
  claim if succeeds { write(out, _) returned _ }

  check_distinct(out, input)
  write(out, pbm.format(read_packed(input)))
}

fn run_shrink(input: cli.File, options: ShrinkOptions) fails Failure {
  // Apart from the preview, all that's written is a packed file that keeps the user's limits.
  claim before write(file, contents) {
    identical(file, options.preview) or any read_pattern(from) returned original {
      any read_mask(named, _) returned mask {
        identical(from, input)
          and identical(named, options.protect)
          and (if packed.pack(original, options.plain) returns lossless {
            contents.size < lossless.size or contents == lossless
          })
          and rules.keeps_rules(original, packed.unpack(contents), mask, Limits {
            tile: options.tile,
            max_run: options.max_run,
            tolerance: options.tolerance,
          })
      }
    }
  }

  // It's no larger than the file that --plain gives, and it's that very file if it's plain.
  claim before write(file, contents) {
    identical(file, options.preview) or any read_pattern(_) returned original {
      any read_mask(_, _) returned mask {
        plain = shrink.plain_file(
          original,
          mask,
          Limits { tile: options.tile, max_run: options.max_run, tolerance: options.tolerance },
          options.passes,
        )
        if options.plain or not packed.uses_repeat(contents) {
          contents == plain
        } else {
          contents.size <= plain.size
        }
      }
    }
  }

  claim before write(output, _) { differs_from_inputs(output) }
  claim if succeeds { write(options.out, _) returned _ }

  check_outputs_differ(options.preview, options.out)
  check_distinct(options.out, input)
  check_distinct(options.preview, input)
  if options.protect is some(file) {
    check_distinct(options.out, file)
    check_distinct(options.preview, file)
  }

  original = read_pattern(input)
  mask = read_mask(options.protect, original)
  limits = Limits { tile: options.tile, max_run: options.max_run, tolerance: options.tolerance }
  shrunk = shrink.shrink(original, mask, limits, options.passes, options.plain)

  // The packed file comes last, so that a run which fails to write leaves nothing new to burn.
  write(options.preview, preview.draw(original, shrunk.pattern))

  // Two new names may only now prove to be one file, as on a disk that ignores case.
  check_outputs_differ(options.out, options.preview)
  write(options.out, shrunk.file)

  // Either file may be standard output, so the report stays out of it.
  io.print_error(report.describe(original, mask, shrunk))
}

// Refuses an output that would overwrite an input. A missing input is left for `read` to report.
fn check_distinct(output: cli.File, input: cli.File) fails Failure {
  claim if succeeds { io.is_same_file(output.path(), input.path()) returned false }

  // The input is looked up first, so that any failure after that is the output's.
  _ = io.stat(input.path()) catch e { fail :bad_input(e.unquoted()) }
  is_same = io.is_same_file(output.path(), input.path()) catch e {
    fail :write_failed(e.unquoted())
  }

  if is_same { fail would_overwrite(output, input) }
}

// Refuses two outputs that are one file.
fn check_outputs_differ(first: cli.File, second: cli.File) fails Failure {
  is_same = is_same_place(first.path(), second.path()) catch e { fail :write_failed(e.unquoted()) }
  if is_same { fail would_overwrite(first, second) }
}

fn would_overwrite(output: cli.File, other: cli.File) -> Failure {
  :bad_usage("writing {output.text()} would overwrite {other.text()}")
}

fn is_same_place(first: Path, second: Path) -> Bool {
  if io.is_same_file(first, second) { return true }

  // Only files that don't exist yet are compared by their paths, since a pipe has none. Saving to a
  // link would create the file that it leads to.
  if io.stat(first) is not none or io.stat(second) is not none { return false }
  (one, other) = (file_details.resolve_link(first), file_details.resolve_link(second))
  io.is_within(one, other) and io.is_within(other, one)
}

fn read_pattern(file: cli.File) -> Pattern fails Failure {
  claim if succeeds {
    any io.read(path, _) returned bytes { path == file.path() and result == pbm.parse(bytes) }
  }

  contents = read(file)
  pbm.parse(contents) catch problem { fail :bad_input("{file.text()}: {problem.message}") }
}

fn read_mask(named: cli.File?, original: Pattern) -> Pattern fails Failure {
  claim if succeeds and named is some(given) {
    any read_pattern(from) returned pattern { identical(from, given) and result == pattern }
  }

  file = named else return Pattern.blank(original.width, original.height)
  mask = read_pattern(file)
  if not mask.is_same_size(original) {
    fail :bad_input(
      "{file.text()}: it's {mask.size_text()}, but the pattern is {original.size_text()}"
    )
  }

  mask
}

fn read_packed(file: cli.File) -> Pattern fails Failure {
  claim if succeeds {
    any io.read(path, _) returned bytes { path == file.path() and result == packed.unpack(bytes) }
  }

  contents = read(file)
  packed.unpack(contents) catch problem { fail :bad_input("{file.text()}: {problem.message}") }
}

fn read(file: cli.File) -> List<u8> fails Failure {
  io.read(file.path()) catch e { fail :bad_input(e.unquoted()) }
}

// A file is replaced whole or not at all.
fn write(file: cli.File, contents: [u8]) fails Failure {
  claim never uses files except [io.save_or_print]
  claim before io.save_or_print(path, _) { path == file.path() }
  claim if succeeds { io.save_or_print returned _ }

  io.save_or_print(file.path(), add => add(contents)) catch e { fail :write_failed(e.unquoted()) }
}
