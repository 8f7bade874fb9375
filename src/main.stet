// The command line and its files. No other module reads or writes anything.
import cli
import file_changes
import file_details
import io
import system { Setting }
import ./nudge { Passes }
import ./packed
import ./pattern { Pattern, Side }
import ./pbm
import ./preview
import ./report
import ./rules { Limits, Percent }
import ./shrink

// Makes laser fading patterns smaller. Patterns are PBM files, in which black is a burn.
type Command =
  | shrink(pattern: cli.File, ShrinkOptions)  // nudge a pattern's dots, and pack it
  | pack(pattern: cli.File, PackOptions)      // pack a pattern exactly as it is
  | unpack(packed: cli.File, UnpackOptions)   // turn a packed pattern back into a PBM file

data ShrinkOptions {
  out: cli.File?,          // where to write the packed pattern (default: PATTERN, ending .dbp)
  preview: cli.File?,      // where to write a before-and-after PNG (default: --out, ending .png)
  max_run: Side,           // the most burns in a row or a column that the fabric can take
  protect: cli.File?,      // a PBM file of the same size, black where nothing may change
  tile: Side = 8,          // the side of the tiles that keep their number of burns
  tolerance: Percent = 5,  // how many percent the blurred view may change at any dot
  passes: Passes = 12,     // how many times to go over the pattern
  plain: Bool,             // use no repeat, for a laser that only loads plain files
}

data PackOptions {
  out: cli.File?,  // where to write the packed pattern (default: PATTERN, ending .dbp)
  plain: Bool,     // use no repeat, for a laser that only loads plain files
}

data UnpackOptions {
  out: cli.File?,  // where to write the result (default: PACKED, ending .pbm, unless that's taken)
}

Command is cli.Cli
ShrinkOptions is cli.Cli { out as "-o --out" }
PackOptions is cli.Cli { out as "-o --out" }
UnpackOptions is cli.Cli { out as "-o --out" }

// Each case holds the message for the user. What goes wrong with an input becomes a `bad_input` on
// the spot, so an io.Error that reaches `main` is about an output.
type Failure = bad_input(Text) | bad_usage(Text)

// The outputs that may replace an earlier one of their kind, under a name that was made for them.
table OutputKind | option: Str | noun: Str {
  packed_file    | "--out"     | "a packed pattern"
  preview_file   | "--preview" | "a preview"
}

// This many bytes are enough to tell either kind. A preview's palette ends at 813.
const start_size = 1024

fn OutputKind.may_replace(self, start: [u8]) -> Bool {
  start.is_empty() or match self {
    :packed_file => packed.starts_as_packed(start)
    :preview_file => preview.starts_as_preview(start)
  }
}

// Inputs are never overwritten. Files change only through `save_alone` and `save_together`, and
// after the last read. Only the commands listed here touch files, and each claims
// `differs_from_inputs` of what it writes.
claim never uses files except [files.read, save_alone, save_together]
claim never uses files except [run_shrink, run_pack, run_unpack]
claim before io.read(_, _) { not save_alone called and not save_together called }

spec fn differs_from_inputs(output: Setting) -> Bool {
  every io.read(input, _) returned _ { io.is_same_file(path_of(output), input) returned false }
}

// The user gave the name, or it has no regular file, or that's empty or starts as this kind does.
spec fn loses_nothing(output: Setting, given: cli.File?, kind: OutputKind) -> Bool {
  given is not none or has_no_file(output) or any read_start(file) returned start {
    identical(file, output)
      and (start.size == 0
        or (kind is :packed_file and (start.starts_with("DBP1") or start.starts_with("DBP2")))
        or (kind is :preview_file and preview.starts_as_preview(start)))
  }
}

spec fn has_no_file(output: Setting) -> Bool {
  any io.stat(path) returned found {
    path == path_of(output) and not (found is some(stat) and stat.kind is :file)
  }
}

// An output has the name that the user gave it, or else its source's with a new ending.
spec fn is_named(output: Setting, given: cli.File?, source: Setting, ending: Literal) -> Bool {
  if given is some(file) {
    identical(output, file.setting())
  } else {
    identical(source.with_extension(ending), some(output))
  }
}

fn main() -> u8 {
  claim before run(given) {
    any cli.read<Command> returned parsed { identical(given, parsed) }
  }

  claim if run called and result == 0 { run returned _ }

  command = cli.read<Command>("denim", reject_repeats: true) catch e { return cli.report(e) }
  if is_given_twice("--plain") {
    return report_error(2, "--plain was given twice (see --help)")
  }

  run(command) catch failure {
    return match failure {
      Failure(:bad_input(message)) => report_error(1, message)
      Failure(:bad_usage(message)) => report_error(2, message)
      io.Error(e) => report_error(3, e.unquoted())
    }
  }

  0
}

// `reject_repeats` only covers the options that take a value.
fn is_given_twice(flag: Str) -> Bool {
  words = Env.args()
  options_end = words.find_where(word => word == "--") else words.size
  words[..options_end].count(word => word == flag) > 1
}

fn report_error(exit_code: u8, message: Str) -> u8 {
  io.report(exit_code, "denim: {system.unquoted_line(message)}")
}

fn run(command: Command) fails Failure | io.Error {
  claim run_shrink.calls.size + run_pack.calls.size + run_unpack.calls.size <= 1

  // Each command gets just the files and options that the user gave, and has to finish.
  claim before run_shrink(input, options) { identical(command, :shrink(input, options)) }
  claim before run_pack(input, options) { identical(command, :pack(input, options)) }
  claim before run_unpack(input, options) { identical(command, :unpack(input, options)) }
  claim if succeeds {
    run_shrink returned _ or run_pack returned _ or run_unpack returned _
  }

  match command {
    :shrink(input, options) => run_shrink(input, options)
    :pack(input, options) => run_pack(input, options)
    :unpack(input, options) => run_unpack(input, options)
  }
}

fn run_pack(input: cli.File, options: PackOptions) fails Failure | io.Error {
  // This needs no check as it runs, since `pack` is proved to unpack to its pattern.
  claim before save_alone(_, contents) {
    any read_pattern(from) returned original {
      identical(from, input) and contents == packed.pack(original, options.plain)
    }
  }

  claim before save_alone(output, _) { differs_from_inputs(output) }
  claim before save_alone(output, _) { is_named(output, options.out, input.setting(), "dbp") }
  claim before save_alone(output, _) { loses_nothing(output, options.out, :packed_file) }
  claim if succeeds { save_alone returned _ }

  out = name_after_input(options.out, input, "dbp")
  check_distinct(out, input)
  contents = packed.pack(read_pattern(input), options.plain)
  check_replaceable(out, options.out, :packed_file)
  save_alone(out, contents)
}

fn run_unpack(input: cli.File, options: UnpackOptions) fails Failure | io.Error {
  claim before save_alone(_, contents) {
    any read_packed(from) returned unpacked {
      identical(from, input) and pbm.parse(contents) == unpacked
    }
  }

  claim before check_holds(output, contents) {
    is_named(output, options.out, input.setting(), "pbm")
      and any read_packed(from) returned unpacked {
        identical(from, input) and pbm.parse(contents) == unpacked
      }
  }

  claim before save_alone(output, _) { differs_from_inputs(output) }
  claim before save_alone(output, _) { is_named(output, options.out, input.setting(), "pbm") }

  // Only a name that the user gave is written without finding that no file has it.
  claim before save_alone(output, _) { options.out is not none or has_no_file(output) }

  claim if succeeds {
    save_alone returned _ or (options.out is none and check_holds returned _)
  }

  out = name_after_input(options.out, input, "pbm")
  check_distinct(out, input)
  contents = pbm.format(read_packed(input))

  // jeans.dbp leads back to jeans.pbm, which may be the original that it was shrunk from.
  if options.out is none and entry_at(out) is :regular_file {
    check_holds(out, contents)
  } else {
    save_alone(out, contents)
  }
}

fn run_shrink(input: cli.File, options: ShrinkOptions) fails Failure | io.Error {
  claim never uses files except [files.read, save_together]

  // The packed file keeps the user's limits.
  claim before save_together(_, contents, _, _) {
    any read_pattern(from) returned original {
      any read_mask(named, _) returned mask {
        identical(from, input)
          and identical(named, options.protect)
          and (if packed.pack(original, options.plain) returns lossless {
            contents.size < lossless.size or contents == lossless
          })
          and rules.keeps_rules(original, packed.unpack(contents), mask, Limits {
            tile: options.tile,
            max_run: options.max_run,
            tolerance: options.tolerance,
          })
      }
    }
  }

  // It's no larger than the file that --plain gives, and it's that very file if it's plain.
  claim before save_together(_, contents, _, _) {
    any read_pattern(_) returned original {
      any read_mask(_, _) returned mask {
        plain = shrink.plain_file(
          original,
          mask,
          Limits { tile: options.tile, max_run: options.max_run, tolerance: options.tolerance },
          options.passes,
        )
        if options.plain or not packed.uses_repeat(contents) {
          contents == plain
        } else {
          contents.size <= plain.size
        }
      }
    }
  }

  claim before save_together(packed_name, _, preview_name, _) {
    differs_from_inputs(packed_name) and differs_from_inputs(preview_name)
  }

  claim before save_together(packed_name, _, preview_name, _) {
    is_named(packed_name, options.out, input.setting(), "dbp")
      and is_named(preview_name, options.preview, packed_name, "png")
  }

  claim before save_together(packed_name, _, preview_name, _) {
    loses_nothing(packed_name, options.out, :packed_file)
      and loses_nothing(preview_name, options.preview, :preview_file)
  }

  claim if succeeds { save_together returned _ }

  packed_name = name_after_input(options.out, input, "dbp")
  preview_name = name_output("--preview", options.preview, packed_name, "png")
  check_outputs_differ(preview_name, packed_name)
  check_distinct(packed_name, input)
  check_distinct(preview_name, input)
  if options.protect is some(file) {
    check_distinct(packed_name, file)
    check_distinct(preview_name, file)
  }

  original = read_pattern(input)
  mask = read_mask(options.protect, original)
  limits = Limits { tile: options.tile, max_run: options.max_run, tolerance: options.tolerance }

  // The search is slow, so a refusal comes before it, but a file could also turn up meanwhile.
  check_replaceable(packed_name, options.out, :packed_file)
  check_replaceable(preview_name, options.preview, :preview_file)
  shrunk = shrink.shrink(original, mask, limits, options.passes, options.plain)
  drawing = preview.draw(original, shrunk.pattern)
  check_replaceable(packed_name, options.out, :packed_file)
  check_replaceable(preview_name, options.preview, :preview_file)
  save_together(packed_name, shrunk.file, preview_name, drawing)

  // Either file may be standard output, so the report stays out of it.
  io.print_error(report.describe(original, mask, shrunk))
}

fn name_after_input(given: cli.File?, input: cli.File, ending: Literal) -> Setting fails Failure {
  claim if succeeds { is_named(result, given, input.setting(), ending) }

  {
    out = name_output("--out", given, input.setting(), ending)

    // A bad path would be bad for the output too, which mustn't get the blame.
    if given is none and io.stat(input.path()) is none { fail io.error(input.path(), :missing) }
    out
  } catch io.Error(e) {
    fail :bad_input(e.unquoted())
  }
}

// Returns the name that the user gave with `option`, or else makes one from `source`. An io.Error
// is about `source`, which may be an input or an output.
fn name_output(option: Str, given: cli.File?, source: Setting, ending: Literal) -> Setting
    fails Failure | io.Error {
  claim if succeeds { is_named(result, given, source, ending) }
  claim if given is not none { succeeds }

  if given is some(file) { return file.setting() }
  entry = entry_at(source)
  if entry is :folder or source.ends_with("/") { fail io.error(path_of(source), :is_folder) }
  if entry is :pipe | :device or is_under_dev(source) {
    fail Failure.bad_usage("{option} is needed, since {source} has no name to follow")
  }

  source.with_extension(ending) else fail io.error(path_of(source), :invalid)
}

// This goes by the file's folder, so that a link counts where it is, and not where it leads.
fn is_under_dev(file: Setting) -> Bool {
  folder = path_of(file.parent_folder())

  // On Linux, /dev/fd is itself a link, which leads out of /dev.
  io.is_within(folder, "/dev") or io.is_within(folder, "/dev/fd")
}

fn path_of(file: Setting) -> Path { "{file}" }

// What a name leads to, once its links are followed. A socket counts as a pipe.
type Entry = missing | regular_file | folder | pipe | device

fn entry_at(file: Setting) -> Entry fails io.Error {
  claim if succeeds and result is not :regular_file { has_no_file(file) }

  stat = io.stat(path_of(file)) else return :missing
  match stat.kind {
    :file => :regular_file
    :folder => :folder
    :pipe | :socket => :pipe
    :char_device | :block_device | :link | :unknown => :device
  }
}

// Refuses an output that would overwrite an input. A missing input is left for `read` to report.
fn check_distinct(output: Setting, input: cli.File) fails Failure | io.Error {
  claim if succeeds {
    io.is_same_file(path_of(output), input.path()) returned false
  }

  // The input is looked up first, so that any failure after that is the output's.
  _ = io.stat(input.path()) catch e { fail Failure.bad_input(e.unquoted()) }
  if io.is_same_file(path_of(output), input.path()) {
    fail would_overwrite(output, input.setting())
  }
}

// Refuses a file that mustn't be replaced, unless it already holds what would be written.
fn check_holds(file: Setting, contents: [u8]) fails Failure {
  claim if succeeds {
    any io.read(path, _) returned bytes { path == path_of(file) and bytes == contents }
  }

  // A file that's longer, or that can't be read, is refused too.
  is_same = (io.read(path_of(file), max_bytes: contents.size) == contents) catch _ { false }
  if not is_same {
    fail :bad_usage("--out is needed, since {file} exists and may be an original")
  }
}

// Refuses a made name that has someone else's file under it. Pipes and devices aren't opened.
fn check_replaceable(output: Setting, given: cli.File?, kind: OutputKind) fails Failure | io.Error {
  claim if succeeds { loses_nothing(output, given, kind) }

  if given is not none or entry_at(output) is not :regular_file { return }
  needed = "{kind.option} is needed, since {output} exists"
  start = read_start(output) catch _ { fail Failure.bad_usage("{needed} and can't be read") }
  if not kind.may_replace(start) { fail Failure.bad_usage("{needed} and isn't {kind.noun}") }
}

fn read_start(file: Setting) -> List<u8> {
  var start = List.filled(start_size, u8(0))
  size = io.open(path_of(file)).read_at(0, edit start)
  start.truncate(size)
  start
}

// Refuses two outputs that are one file.
fn check_outputs_differ(first: Setting, second: Setting) fails Failure | io.Error {
  if is_same_place(path_of(first), path_of(second)) { fail would_overwrite(first, second) }
}

fn would_overwrite(output: Setting, other: Setting) -> Failure {
  :bad_usage("writing {output} would overwrite {other}")
}

fn is_same_place(first: Path, second: Path) -> Bool {
  if io.is_same_file(first, second) { return true }

  // Only files that don't exist yet are compared by their paths, since a pipe has none. Saving to a
  // link would create the file that it leads to.
  if io.stat(first) is not none or io.stat(second) is not none { return false }
  (one, other) = (file_details.resolve_link(first), file_details.resolve_link(second))
  io.is_within(one, other) and io.is_within(other, one)
}

fn read_pattern(file: cli.File) -> Pattern fails Failure {
  claim if succeeds {
    any io.read(path, _) returned bytes { path == file.path() and result == pbm.parse(bytes) }
  }

  contents = read(file)
  pbm.parse(contents) catch problem { fail :bad_input("{file.text()}: {problem.message}") }
}

fn read_mask(named: cli.File?, original: Pattern) -> Pattern fails Failure {
  claim if succeeds and named is some(given) {
    any read_pattern(from) returned pattern { identical(from, given) and result == pattern }
  }

  file = named else return Pattern.blank(original.width, original.height)
  mask = read_pattern(file)
  if not mask.is_same_size(original) {
    fail :bad_input(
      "{file.text()}: it's {mask.size_text()}, but the pattern is {original.size_text()}"
    )
  }

  mask
}

fn read_packed(file: cli.File) -> Pattern fails Failure {
  claim if succeeds {
    any io.read(path, _) returned bytes { path == file.path() and result == packed.unpack(bytes) }
  }

  contents = read(file)
  packed.unpack(contents) catch problem { fail :bad_input("{file.text()}: {problem.message}") }
}

fn read(file: cli.File) -> List<u8> fails Failure {
  io.read(file.path()) catch e { fail :bad_input(e.unquoted()) }
}

// Replaces neither file until the other output is on the disk, or has gone into its stream.
fn save_together(packed_name: Setting, contents: [u8], preview_name: Setting, drawing: [u8])
    fails Failure | io.Error {
  claim never uses files except [files.read, save_without_sigpipe, stage_then_replace]
  claim before save_without_sigpipe(file, bytes) {
    identical((file, bytes), (packed_name, contents))
      or identical((file, bytes), (preview_name, drawing))
  }

  claim before stage_then_replace(file, bytes, _) {
    identical((file, bytes), (packed_name, contents))
      or identical((file, bytes), (preview_name, drawing))
  }

  claim if succeeds {
    save_without_sigpipe(packed_name) returned _ or stage_then_replace(packed_name) returned _
  }

  claim if succeeds {
    save_without_sigpipe(preview_name) returned _ or stage_then_replace(preview_name) returned _
  }

  if can_stage(packed_name) {
    // The packed file is replaced last, so a run that stops between the two leaves nothing new to
    // burn.
    stage_then_replace(packed_name, contents, () => {
      save_without_sigpipe(preview_name, drawing)

      // Two new names may only now prove to be one file, as on a disk that ignores case.
      check_outputs_differ(packed_name, preview_name)
    })
  } else if can_stage(preview_name) {
    stage_then_replace(preview_name, drawing, () => save_without_sigpipe(packed_name, contents))
  } else {
    save_without_sigpipe(preview_name, drawing)
    save_without_sigpipe(packed_name, contents)
  }
}

// An output that can't wait under a hidden name has to be given its bytes at once.
fn can_stage(output: Setting) -> Bool fails io.Error {
  match entry_at(output) {
    :pipe | :device => false
    :missing | :regular_file => not is_denied_link(output) and not is_descriptor(output)

    // Staging refuses a folder, and does so before the other output has been given anything.
    :folder => true
  }
}

// Staging won't follow a link to /dev/stdout or its like, though a direct save does. Neither
// follows another user's link in a folder such as /tmp, so there it's the direct save that reports
// it.
fn is_denied_link(output: Setting) -> Bool fails io.Error {
  _ = file_details.resolve_link(path_of(output)) catch io.Error { reason: :denied, .. } {
    return true
  }

  false
}

// /dev/stdout and its like may lead to a regular file. Only those in /dev/shm are ordinary ones.
fn is_descriptor(output: Setting) -> Bool fails io.Error {
  is_under_dev(output) and not io.is_within(path_of(output.parent_folder()), "/dev/shm")
}

// Puts the contents on the disk under a hidden name, then calls `between`, and only replaces the
// file if that succeeds.
fn stage_then_replace(file: Setting, contents: [u8], between: fn() fails Failure | io.Error)
    fails Failure | io.Error {
  claim never uses files except [
    file_changes.save_by_writer,
    file_changes.Writer.add,
    file_changes.Writer.sync,
    between,
  ]
  claim before file_changes.save_by_writer(path, _, _) { path == path_of(file) } except [between]
  claim if succeeds { file_changes.save_by_writer returned _ }

  file_changes.save_by_writer(path_of(file), (edit hidden) => {
    hidden.add(contents)
    hidden.sync()
    between()
  })
}

// If standard output's reader has gone, `save_alone` ends the program by SIGPIPE, which would leave
// a staged file behind. This fails instead.
fn save_without_sigpipe(file: Setting, contents: [u8]) fails io.Error {
  claim never uses files except [files.read, save_alone]
  claim before save_alone(name, bytes) { identical(name, file) and bytes == contents }
  claim before io.write_stdout(bytes) { bytes == contents }
  claim if succeeds { save_alone returned _ or io.write_stdout returned _ }

  if entry_at(file) is :pipe and io.is_same_file(path_of(file), "/dev/stdout") {
    io.write_stdout(contents)
  } else {
    save_alone(file, contents)
  }
}

// Saves a command's only output. A file is replaced whole or not at all.
fn save_alone(file: Setting, contents: [u8]) fails io.Error {
  claim never uses files except [io.save_or_print]
  claim before io.save_or_print(path, _) { path == path_of(file) }
  claim if succeeds { io.save_or_print returned _ }

  io.save_or_print(path_of(file), add => add(contents))
}
