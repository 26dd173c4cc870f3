// The folder that one run starts in, if the user named any files.
import file_details
import io
import ./lab { CannotRun }
import ./sample { Sample }

// Gives `run` a new folder that holds just the named files, each with its share of `lines`, and
// then removes it. If there are no such files, `run` gets none, which means the current folder.
pub fn with_folder<T: Owned, E>(sample: Sample, lines: [Size], run: fn(Path?) -> T fails E) -> T {
  if not sample.has_files() { return run(none) }
  io.with_temp_folder(folder => {
    opened = io.Folder.open_to_edit(folder)
    write_files(folder, sample, lines)
    answer = run(folder) catch e {
      unlock(opened)
      fail e
    }

    unlock(opened)
    answer
  }) catch io.Error(cause) {
    fail CannotRun { reason: "its folder couldn't be made: {cause}" }
  }
}

pub fn write_files(folder: Path, sample: Sample, lines: [Size]) {
  // Each file is saved under its own name with its own share of the lines, and nothing else is.
  claim never uses files except [io.save]
  claim if succeeds {
    io.save.calls.size == sample.sections.size - 1 and every file in sample.sections {
      if file.name is some(name) {
        any io.save(path, bytes, _) returned _ {
          path == path_in(folder, name) and bytes == file.joined(lines)
        }
      }
    }
  }

  for file in sample.sections[1..] {
    name = file.name else panic("only the input has no name")
    io.save(path_in(folder, name), file.bytes_of(lines), durable: false)
  }
}

fn path_in(folder: Path, name: Str) -> Path { "{folder}/{name}" }

// A run may leave folders that can't be emptied, as `cp -r` of a read-only one does.
fn unlock(folder: io.Folder) {
  as_cleanup(() => {
    file_details.set_metadata(folder, mode: 0o700)
    _ = folder.walk(enter: below => {
      file_details.set_metadata(folder, below, mode: 0o700)
      true
    })
  }) catch _ {}  // If that leaves anything that can't be removed, with_temp_folder says so.
}
