// Asks the system what a name leads to.
import file_details
import io
import system { Setting }

// What a name leads to, once its links are followed. A socket counts as a pipe.
pub type Entry = missing | regular_file | folder | pipe | device

pub fn entry_at(file: Setting) -> Entry fails io.Error {
  claim if succeeds and result is not :regular_file { has_no_file(file) }

  stat = io.stat(path_of(file)) else return :missing
  match stat.kind {
    :file => :regular_file
    :folder => :folder
    :pipe | :socket => :pipe
    :char_device | :block_device | :link | :unknown => :device
  }
}

pub spec fn has_no_file(output: Setting) -> Bool {
  any io.stat(path) returned found {
    path == path_of(output) and not (found is some(stat) and stat.kind is :file)
  }
}

// This goes by the file's folder, so that a link counts where it is, and not where it leads.
pub fn is_under_dev(file: Setting) -> Bool {
  folder = path_of(file.parent_folder())

  // On Linux, /dev/fd is itself a link, which leads out of /dev.
  io.is_within(folder, "/dev") or io.is_within(folder, "/dev/fd")
}

pub fn is_same_place(first: Path, second: Path) -> Bool {
  if io.is_same_file(first, second) { return true }

  // Only files that don't exist yet are compared by their paths, since a pipe has none. Saving to a
  // link would create the file that it leads to.
  if io.stat(first) is not none or io.stat(second) is not none { return false }
  (one, other) = (file_details.resolve_link(first), file_details.resolve_link(second))
  io.is_within(one, other) and io.is_within(other, one)
}

pub fn path_of(file: Setting) -> Path { "{file}" }
