// Saves a command's outputs. No other module changes a file.
import file_changes
import file_details
import io
import system { Setting }
import ../failure { Failure }
import ./entry { entry_at, is_under_dev, path_of }
import ./guards { check_outputs_differ }

// Saves a command's only output. A file is replaced whole or not at all.
pub fn save_alone(file: Setting, contents: [u8]) fails io.Error {
  claim never uses files except [io.save_or_print]
  claim before io.save_or_print(path, _) { path == path_of(file) }
  claim if succeeds { io.save_or_print returned _ }

  io.save_or_print(path_of(file), add => add(contents))
}

// Replaces neither file until the other output is on the disk, or has gone into its stream.
pub fn save_together(packed_name: Setting, contents: [u8], preview_name: Setting, drawing: [u8])
    fails Failure | io.Error {
  claim never uses files except [files.read, save_without_sigpipe, stage_then_replace]
  claim before save_without_sigpipe(file, bytes) {
    identical((file, bytes), (packed_name, contents))
      or identical((file, bytes), (preview_name, drawing))
  }

  claim before stage_then_replace(file, bytes, _) {
    identical((file, bytes), (packed_name, contents))
      or identical((file, bytes), (preview_name, drawing))
  }

  claim if succeeds {
    save_without_sigpipe(packed_name) returned _ or stage_then_replace(packed_name) returned _
  }

  claim if succeeds {
    save_without_sigpipe(preview_name) returned _ or stage_then_replace(preview_name) returned _
  }

  if can_stage(packed_name) {
    // The packed file is replaced last, so a run that stops between the two leaves nothing new to
    // burn.
    stage_then_replace(packed_name, contents, () => {
      save_without_sigpipe(preview_name, drawing)

      // Two new names may only now prove to be one file, as on a disk that ignores case.
      check_outputs_differ(packed_name, preview_name)
    })
  } else if can_stage(preview_name) {
    stage_then_replace(preview_name, drawing, () => save_without_sigpipe(packed_name, contents))
  } else {
    save_without_sigpipe(preview_name, drawing)
    save_without_sigpipe(packed_name, contents)
  }
}

// An output that can't wait under a hidden name has to be given its bytes at once.
fn can_stage(output: Setting) -> Bool fails io.Error {
  match entry_at(output) {
    :pipe | :device => false
    :missing | :regular_file => not is_denied_link(output) and not is_descriptor(output)

    // Staging refuses a folder, and does so before the other output has been given anything.
    :folder => true
  }
}

// Staging won't follow a link to /dev/stdout or its like, though a direct save does. Neither
// follows another user's link in a folder such as /tmp, so there it's the direct save that reports
// it.
fn is_denied_link(output: Setting) -> Bool fails io.Error {
  _ = file_details.resolve_link(path_of(output)) catch io.Error { reason: :denied, .. } {
    return true
  }

  false
}

// /dev/stdout and its like may lead to a regular file. Only those in /dev/shm are ordinary ones.
fn is_descriptor(output: Setting) -> Bool fails io.Error {
  is_under_dev(output) and not io.is_within(path_of(output.parent_folder()), "/dev/shm")
}

// Puts the contents on the disk under a hidden name, then calls `between`, and only replaces the
// file if that succeeds.
fn stage_then_replace(file: Setting, contents: [u8], between: fn() fails Failure | io.Error)
    fails Failure | io.Error {
  claim never uses files except [
    file_changes.save_by_writer,
    file_changes.Writer.add,
    file_changes.Writer.sync,
    between,
  ]
  claim before file_changes.save_by_writer(path, _, _) { path == path_of(file) } except [between]
  claim if succeeds { file_changes.save_by_writer returned _ }

  file_changes.save_by_writer(path_of(file), (edit hidden) => {
    hidden.add(contents)
    hidden.sync()
    between()
  })
}

// If standard output's reader has gone, `save_alone` ends the program by SIGPIPE, which would leave
// a staged file behind. This fails instead.
fn save_without_sigpipe(file: Setting, contents: [u8]) fails io.Error {
  claim never uses files except [files.read, save_alone]
  claim before save_alone(name, bytes) { identical(name, file) and bytes == contents }
  claim before io.write_stdout(bytes) { bytes == contents }
  claim if succeeds { save_alone returned _ or io.write_stdout returned _ }

  if entry_at(file) is :pipe and io.is_same_file(path_of(file), "/dev/stdout") {
    io.write_stdout(contents)
  } else {
    save_alone(file, contents)
  }
}
