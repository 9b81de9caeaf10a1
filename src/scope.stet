// The part of the archive that a run deals with. All of it is read whatever the scope, since a
// thread can cross mailboxes.
import io
import ./maildir

// A folder is as it was given, so it may end in a slash.
pub type Scope = whole_archive | only(folder: Text)

pub data InvalidFolder { folder: Text }

// The folder may be mistyped.
pub data NoMaildir { folder: Text }

// Returns the scope for a command line's --only, if it has one.
pub fn parse(only: Str?) -> Scope {
  folder = only else return :whole_archive
  if folder.is_empty() or folder.starts_with("/") or folder.split('/').has("..") {
    fail InvalidFolder { folder }
  }

  :only(folder)
}

// `path` is a maildir's, as in a `folder` line.
pub fn Scope.covers(self, path: Str) -> Bool {
  :only(folder) = self else return true
  top = folder.trim_suffix("/")
  top == "."
    or (path.strip_prefix(top) is some(rest) and (rest.is_empty() or rest.starts_with("/")))
}

// Fails if the scope is a folder with no maildir at or below it. `entries` is all that's in the
// archive.
pub fn Scope.check(self, entries: [io.Entry]) {
  :only(folder) = self else return
  has_maildir = entries.any(entry => {
    entry.stat.kind is :folder and maildir.owner_of(entry.name) is some(path) and @covers(path)
  })

  if not has_maildir { fail NoMaildir { folder } }
}
