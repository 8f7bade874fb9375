// Whatever stops an output being saved, the files stay as they were.
import server/scenarios {
  check_all_or_nothing, main_host, read_file_bytes, run_command, write_file,
}
import ../main { all_files, refused, small_artwork, small_pattern, with_tool, written }
import ../pbm
import ../samples { noise }

// Each output is saved whole or not at all

test "an output that can't be written is reported" with scenarios {
  with_tool(() => {
    expect run_command("pack in.pbm -o missing/out")
      == refused(3, "missing/out: no such file or folder")
  })
}

test "whatever fails, a packed file is whole or absent" with scenarios {
  with_tool(() => check_all_or_nothing("pack in.pbm -o out.dbp"))
}

test "whatever fails, an existing output is replaced whole or left alone" with scenarios {
  with_tool(() => {
    // This also writes the preview, so that only the packed file is left for shrink to change.
    shrinking = "shrink in.pbm --max-run 4 --passes 1 --preview p"
    expect run_command("{shrinking} -o in.dbp").exit_code == 0
    write_file("out", "an earlier output")
    check_all_or_nothing("{each("pack in.pbm", "unpack in.dbp", shrinking)} -o out")
  })
}

// `shrink` saves both of its outputs or neither

test "if the preview can't be written, nor is the packed file" with scenarios {
  with_tool(() => {
    expect run_command("shrink in.pbm --max-run 4 -o out --preview missing/p")
      == refused(3, "missing/p: no such file or folder")
    expect read_file_bytes("out") is none
  })
}

test "if the packed file can't be written, the earlier preview stays" with scenarios {
  with_tool(() => {
    write_file("seat.pbm", small_pattern)
    write_file("seat.png", small_artwork)
    expect run_command("shrink seat.pbm --max-run 6 -o missing/seat.dbp --preview seat.png")
      == refused(3, "missing/seat.dbp: no such file or folder")

    ran = run_command("shrink seat.png --max-run 6 -o kept.dbp")
    expect ran.exit_code == 0 and ran.stdout == "" and ran.stderr.contains("8 x 2 dots, 6 burned")
  })
}

const shrink_noise = "shrink noise.pbm --max-run 4 --passes 1"
const shrink_to_both = "{shrink_noise} -o a/out --preview b/view"

// Each output has a folder of its own, with or without an earlier file.
fn with_two_outputs(scene: fn()) {
  (has_out, has_view) = (each(false, true), each(false, true))
  with_tool(() => {
    write_file("noise.pbm", pbm.format(noise(24, 8, 80, 1)))
    io.make_folders("a")
    io.make_folders("b")
    if has_out { write_file("a/out", "an earlier output") }
    if has_view { write_file("b/view", "an earlier preview") }
    scene()
  })
}

// What keeps an output from being written.
type Obstacle = no_folder | locked_folder | locked_file | is_folder | link_to_nowhere

fn Obstacle.put_at(self, folder: Path, file: Path) {
  if self is not :locked_folder { io.remove(file) }
  match self {
    :no_folder => io.remove(folder)
    :locked_folder => file_details.chmod(folder, 0o500)
    :locked_file => {
      io.save(file, "")
      file_details.chmod(file, 0o400)
    }
    :is_folder => io.make_folders(file)
    :link_to_nowhere => file_details.make_symlink("missing/file", file)
  }
}

test "whatever is in the way of either output, no file changes" with scenarios {
  (obstacle, is_view) = (each(Obstacle.all), each(false, true))
  with_two_outputs(() => {
    if is_view { obstacle.put_at("b", "b/view") } else { obstacle.put_at("a", "a/out") }
    before = all_files()
    expect run_command(shrink_to_both).exit_code == 3 and all_files() == before
  })
}

// Returns the sizes of the packed file and the preview, which it writes under other names.
fn sizes_of_outputs() -> (Size, Size) {
  expect run_command("{shrink_noise} -o spare.dbp --preview spare.png").exit_code == 0
  (written("spare.dbp").size, written("spare.png").size)
}

test "wherever the disk fills up, no file changes" with scenarios {
  with_two_outputs(() => {
    (out, view) = sizes_of_outputs()
    room = each(0, out - 1, out, view - 1, view, out + view - 1)
    main_host().edit_disk(disk => { disk.free_bytes = room })
    before = all_files()
    expect run_command(shrink_to_both).exit_code == 3 and all_files() == before
  })
}

// What a save does to the disk, in order.
type SaveStep = create | copy_mode | write | sync | rename | sync_folder

// Only a file that replaces another has a mode to copy.
fn staging_steps(name: Path) -> List<SaveStep> {
  if io.exists(name) { [:create, :copy_mode, :write, :sync] } else { [:create, :write, :sync] }
}

// Once the preview is replaced, its folder is synced, and then the packed file takes its place.
const steps_after_first_rename: List<SaveStep> = [:sync_folder, :sync, :rename, :sync_folder]

fn changes_so_far() -> Int { main_host().edit_disk(disk => disk.changes_tried) }

test "whichever step of saving fails, no file changes until both are on the disk" with scenarios {
  with_two_outputs(() => {
    var steps = staging_steps("a/out") + staging_steps("b/view")
    steps.push(:rename)

    // The spare files show that no step is left out, since they replace as many others.
    if io.exists("a/out") { write_file("spare.dbp", "") }
    if io.exists("b/view") { write_file("spare.png", "") }
    start = changes_so_far()
    _ = sizes_of_outputs()
    expect changes_so_far() - start == steps.size + steps_after_first_rename.size

    failing = each(0..steps.size)
    main_host().edit_disk(disk => { disk.failing_changes = [failing] })
    before = all_files()
    ran = run_command(shrink_to_both)

    // A save carries on if it can't copy the mode.
    if steps[failing] is :copy_mode {
      expect ran.exit_code == 0 and written("a/out") == written("spare.dbp")
      expect written("b/view") == written("spare.png")
    } else {
      expect ran.exit_code == 3 and all_files() == before
    }
  })
}
