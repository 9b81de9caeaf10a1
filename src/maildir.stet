// Finds and reads the messages in a tree of maildirs. Paths are relative to the top of the tree.
import io
import ./archive { Message }
import ./header
import ./header/lines { ends_header }
import ./people { PersonHold }

// Returns the maildir that `path` is a message of, or none if it's another file, such as an index
// or a delivery that's still in tmp. The maildir at the top of the tree is ".".
pub fn folder_of(path: Str) -> Str? {
  (parent, some(name)) = path.cut_last('/') else return none
  if name.starts_with(".") { return none }
  owner_of(parent)
}

// Returns the maildir whose cur or new is `folder`, or none if it has another name.
pub fn owner_of(folder: Str) -> Str? {
  if folder is "cur" | "new" { return "." }
  folder.strip_suffix("/cur") else folder.strip_suffix("/new")
}

// A mail program changes what follows the colon as it marks a message, and never what precedes it.
fn unique_name(path: Str) -> Str { (path.cut_last('/').1 else path).cut(':').0 }

// Returns everything in the tree, each named by its path.
pub fn list(top: io.Folder) -> List<io.Entry> { top.walk(enter: _ => true) }

// Returns the message at `path`, or none if there isn't one. It fails for a symbolic link, which
// may lead to mail that belongs in a held thread.
pub fn read(top: io.Folder, path: Str, person_holds: [PersonHold]) -> Message? {
  claim if succeeds and result is some(message) {
    message.path == path
      and folder_of(path) == message.folder
      and any io.Folder.open(_, opened) returned _ { opened == path }
  }

  // A regular file in a maildir is left out only if it has gone.
  claim if succeeds and result is none and folder_of(path) is not none {
    last io.Folder.stat(_, asked) returned stat
      and asked == path
      and (stat?.kind != :file or io.Folder.open(_, path) failed io.Error { reason: :missing, .. })
  }

  claim if succeeds { io.Reader.read_until never failed }

  stat = try top.stat(path)
  if stat.kind is :link { fail top.error(path, :link) }
  if stat.kind is not :file { return none }
  folder = try folder_of(path)
  file = top.open(path) catch io.Error { reason: :missing, .. } { return none }
  Message { path, folder, header: header.parse(read_header(file), unique_name(path), person_holds) }
}

// The body may be huge, and isn't needed.
fn read_header(file: io.File) -> List<u8> {
  var reader = file.reader(), lines = List<u8>()
  while reader.read_until('\n') is some(line) and not ends_header(line) {
    lines.extend(line)
    lines.push('\n')
  }

  lines
}
