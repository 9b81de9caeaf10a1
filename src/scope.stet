// The part of the archive that a run deals with. All of it is read whatever the scope, since a
// thread can cross mailboxes.
import io
import ./maildir

// A folder is as it was given, so it may end in a slash.
pub type Scope = whole_archive | only(folder: Text)

pub data InvalidFolder { folder: Text }

// The folder may be mistyped.
pub data NoMaildir { folder: Text }

// Returns the scope for a command line's --only, if it has one.
pub fn parse(only: Str?) -> Scope {
  claim if succeeds { result.is_for(only) }

  folder = only else return :whole_archive
  if folder.is_empty() or folder.starts_with("/") or folder.split('/').has("..") {
    fail InvalidFolder { folder }
  }

  :only(folder)
}

pub spec fn Scope.is_for(self, only: Str?) -> Bool {
  match self {
    :whole_archive => only is none
    :only(folder) => only is some(given) and given == folder
  }
}

// `path` is a maildir's, as in a `folder` line.
pub fn Scope.covers(self, path: Str) -> Bool {
  claim result == @has_below(path + "/")

  :only(folder) = self else return true
  top = folder.trim_suffix("/")
  top == "."
    or (path.strip_prefix(top) is some(rest) and (rest.is_empty() or rest.starts_with("/")))
}

// The path begins with the folder's whole name, unless that's the archive's top.
pub spec fn Scope.has_below(self, path: [u8]) -> Bool {
  :only(folder) = self else return true
  folder is "." | "./"
    or path.starts_with(if folder.ends_with("/") { folder } else { folder + "/" })
}

// So no message of a maildir that's covered is outside the folder.
pub proof fn covered_mail_is_below(scope: Scope, path: Str, folder: Str) {
  require maildir.folder_of(path) == folder
  claim if scope.covers(folder) { scope.has_below(path) }
}

// Fails if the scope is a folder with no maildir at or below it. `entries` is all that's in the
// archive.
pub fn Scope.check_has_maildir(self, entries: [io.Entry]) {
  :only(folder) = self else return
  has_maildir = entries.any(entry => {
    entry.stat.kind is :folder and maildir.owner_of(entry.name) is some(path) and @covers(path)
  })

  if not has_maildir { fail NoMaildir { folder } }
}
