// Refuses an output that would destroy a file that the user wants to keep.
import cli
import io
import system { Setting }
import ../failure { Failure }
import ../packed
import ../preview
import ./entry { entry_at, has_no_file, is_same_place, path_of }

pub spec fn differs_from_inputs(output: Setting) -> Bool {
  every io.read(input, _) returned _ { io.is_same_file(path_of(output), input) returned false }
}

// Refuses an output that would overwrite an input. A missing input is left for `read` to report.
pub fn check_distinct(output: Setting, input: cli.File) fails Failure | io.Error {
  claim if succeeds {
    io.is_same_file(path_of(output), input.path()) returned false
  }

  // The input is looked up first, so that any failure after that is the output's.
  _ = io.stat(input.path()) catch e { fail Failure.bad_input(e.unquoted()) }
  if io.is_same_file(path_of(output), input.path()) {
    fail would_overwrite(output, input.setting())
  }
}

// Refuses two outputs that are one file.
pub fn check_outputs_differ(first: Setting, second: Setting) fails Failure | io.Error {
  if is_same_place(path_of(first), path_of(second)) { fail would_overwrite(first, second) }
}

fn would_overwrite(output: Setting, other: Setting) -> Failure {
  :bad_usage("writing {output} would overwrite {other}")
}

// The outputs that may replace an earlier one of their kind, under a name that was made for them.
pub table OutputKind | option: Str | noun: Str {
  packed_file        | "--out"     | "a packed pattern"
  preview_file       | "--preview" | "a preview"
}

// The user gave the name, or it has no regular file, or that's empty or starts as this kind does.
pub spec fn loses_nothing(output: Setting, given: cli.File?, kind: OutputKind) -> Bool {
  given is not none or has_no_file(output) or any read_start(file) returned start {
    identical(file, output)
      and (start.size == 0
        or (kind is :packed_file and (start.starts_with("DBP1") or start.starts_with("DBP2")))
        or (kind is :preview_file and preview.starts_as_preview(start)))
  }
}

// Refuses a made name that has someone else's file under it. Pipes and devices aren't opened.
pub fn check_replaceable(output: Setting, given: cli.File?, kind: OutputKind)
    fails Failure | io.Error {
  claim if succeeds { loses_nothing(output, given, kind) }

  if given is not none or entry_at(output) is not :regular_file { return }
  needed = "{kind.option} is needed, since {output} exists"
  start = read_start(output) catch _ { fail Failure.bad_usage("{needed} and can't be read") }
  if not kind.may_replace(start) { fail Failure.bad_usage("{needed} and isn't {kind.noun}") }
}

fn OutputKind.may_replace(self, start: [u8]) -> Bool {
  start.is_empty() or match self {
    :packed_file => packed.starts_as_packed(start)
    :preview_file => preview.starts_as_preview(start)
  }
}

// This many bytes are enough to tell either kind. A preview's palette ends at 813.
const start_size = 1024

fn read_start(file: Setting) -> List<u8> {
  var start = List.filled(start_size, u8(0))
  size = io.open(path_of(file)).read_at(0, edit start)
  start.truncate(size)
  start
}

// Refuses a file that mustn't be replaced, unless it already holds what would be written.
pub fn check_holds(file: Setting, contents: [u8]) fails Failure {
  claim if succeeds {
    any io.read(path, _) returned bytes { path == path_of(file) and bytes == contents }
  }

  // A file that's longer, or that can't be read, is refused too.
  is_same = (io.read(path_of(file), max_bytes: contents.size) == contents) catch _ { false }
  if not is_same {
    fail :bad_usage("--out is needed, since {file} exists and may be an original")
  }
}
