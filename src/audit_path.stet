// Where the audit log mustn't be. A message would be altered by its lines, or deleted along with
// them, and so would the file of links. And it can't be made in a folder that's missing.
import file_details
import io
import unix { FileInfo }
import ./links
import ./maildir

pub data Reserved {}

// Fails if the log is a message or the file of links, or would be once it's created. `entries` is
// all that's in the archive.
pub fn check_not_reserved(log: Path, archive: Path, entries: [io.Entry]) {
  is_taken = match io.stat(log) {
    // This finds the file by any of its names, even a hard link.
    some(stat) => stat.kind is :file
      and entries.any(entry => entry.stat.is_same_file(stat) and is_reserved(entry.name))
    none => place_once_created(log, archive, entries) is some(place) and is_reserved(place)
  }

  if is_taken { fail Reserved {} }
}

// Fails if the log has no folder to be in. That takes no right to write.
pub fn check_folder_exists(log: Path) {
  if io.stat(log) is not none { return }
  target = file_details.resolve_link(log)
  if target.display().cut_last('/').1 is some("" | ".") { fail io.error(log, :missing) }

  // The program's limits list the log but not its folder, so that can't be looked up by its name.
  if FileInfo.open_parent(target, :read) is :failed(reason) { fail io.error(log, reason) }
}

fn is_reserved(place: Str) -> Bool {
  place == links.file_name or maildir.folder_of(place) is not none
}

// Returns where in the archive a missing log would be, or none if it would be outside.
fn place_once_created(log: Path, archive: Path, entries: [io.Entry]) -> Text? {
  target = file_details.resolve_link(log)  // It may be a symbolic link to nothing.
  is_inside = io.is_within(target, archive) catch error { fail io.error(log, error.reason) }
  if not is_inside { return none }

  names = target.display().split('/').filter(name => not name.is_empty()).map(name => copy name)
  name = try names.last()
  folders = entries.filter(entry => entry.stat.kind is :folder)
  for place in [name] + folders.map(folder => "{folder.name}/{name}") {
    if archive.inside(place) is some(path) and is_same_place(target, path) { return place }
  }

  // Its folder is missing too, so there's no link to follow, and the path ends as it's written.
  names.join("/")
}

fn is_same_place(a: Path, b: Path) -> Bool { io.is_within(a, b) and io.is_within(b, a) }
