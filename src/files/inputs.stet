// Reads a command's inputs. Whatever goes wrong here is a bad input.
import cli
import io
import ../failure { Failure }
import ../packed
import ../pattern { Pattern }
import ../pbm

pub fn read_pattern(file: cli.File) -> Pattern fails Failure {
  claim if succeeds {
    any io.read(path, _) returned bytes { path == file.path() and result == pbm.parse(bytes) }
  }

  contents = read(file)
  pbm.parse(contents) catch problem { fail :bad_input("{file.text()}: {problem.message}") }
}

pub fn read_mask(named: cli.File?, original: Pattern) -> Pattern fails Failure {
  claim if succeeds and named is some(given) {
    any read_pattern(from) returned pattern { identical(from, given) and result == pattern }
  }

  file = named else return Pattern.blank(original.width, original.height)
  mask = read_pattern(file)
  if not mask.is_same_size(original) {
    fail :bad_input(
      "{file.text()}: it's {mask.size_text()}, but the pattern is {original.size_text()}"
    )
  }

  mask
}

pub fn read_packed(file: cli.File) -> Pattern fails Failure {
  claim if succeeds {
    any io.read(path, _) returned bytes { path == file.path() and result == packed.unpack(bytes) }
  }

  contents = read(file)
  packed.unpack(contents) catch problem { fail :bad_input("{file.text()}: {problem.message}") }
}

fn read(file: cli.File) -> List<u8> fails Failure {
  io.read(file.path()) catch e { fail :bad_input(e.unquoted()) }
}
