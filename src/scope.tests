fn covers(folder: Str, path: Str) -> Bool { parse(folder).covers(path) }

test covers {
  "ann", "ann"                 => true
  "ann/", "ann"                => true
  "ann", "ann/.Sent"           => true
  "staff/", "staff/ann/.Sent"  => true
  ".", "."                     => true
  "./", "ann/.Sent"            => true
  "..ann", "..ann"             => true
  "ann", "anna"                => false
  "ann", "staff/ann"           => false
  "ann", "."                   => false
  "ann/.Sent", "ann"           => false
  ".Clients", ".Clients.Smith" => false
  "Ann", "ann"                 => false
  "./ann", "ann"               => false
  "ann//", "ann/.Sent"         => false
  ".//", "ann"                 => false
}

expect parse(none) == :whole_archive
expect Scope.whole_archive.covers(each(".", "ann"))

expect parse(
  each("", "/", "/ann", "..", "../", "../mail", "ann/..", "ann/../bob")
) fails InvalidFolder { .. }
