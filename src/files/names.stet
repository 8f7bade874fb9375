// Makes the name of an output that the user left out.
import cli
import io
import system { Setting }
import ../failure { Failure }
import ./entry { entry_at, is_under_dev, path_of }

// An output has the name that the user gave it, or else its source's with a new ending.
pub spec fn is_named(output: Setting, given: cli.File?, source: Setting, ending: Literal) -> Bool {
  if given is some(file) {
    identical(output, file.setting())
  } else {
    identical(source.with_extension(ending), some(output))
  }
}

pub fn name_after_input(given: cli.File?, input: cli.File, ending: Literal) -> Setting
    fails Failure {
  claim if succeeds { is_named(result, given, input.setting(), ending) }

  {
    out = name_output("--out", given, input.setting(), ending)

    // A bad path would be bad for the output too, which mustn't get the blame.
    if given is none and io.stat(input.path()) is none { fail io.error(input.path(), :missing) }
    out
  } catch io.Error(e) {
    fail :bad_input(e.unquoted())
  }
}

// Returns the name that the user gave with `option`, or else makes one from `source`. An io.Error
// is about `source`, which may be an input or an output.
pub fn name_output(option: Str, given: cli.File?, source: Setting, ending: Literal) -> Setting
    fails Failure | io.Error {
  claim if succeeds { is_named(result, given, source, ending) }
  claim if given is not none { succeeds }

  if given is some(file) { return file.setting() }
  entry = entry_at(source)
  if entry is :folder or source.ends_with("/") { fail io.error(path_of(source), :is_folder) }
  if entry is :pipe | :device or is_under_dev(source) {
    fail Failure.bad_usage("{option} is needed, since {source} has no name to follow")
  }

  source.with_extension(ending) else fail io.error(path_of(source), :invalid)
}
