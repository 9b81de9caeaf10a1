// Repairs the IDs that older purgers stored, which may be encoded words that they didn't decode.
//
// The first purgers decoded no words, so the audit log may have any kind. Whole words were being
// decoded before there was a purger-links, so that file needs only its cut words repaired.
import ./header { Header }
import ./header/encoded_words
import ./header/ids
import ./header/plain_ids

pub type StoredIn = audit_log | links_file

// Returns a header with this ID and these links, which also links whatever any of them decodes to.
pub fn repair(file: StoredIn, id: Str, links: [Text]) -> Header {
  claim result.id == id and every link in links { result.links.has(link) }

  Header { id, links: links + decode(file, id) + links.flat_map(link => decode(file, link)) }
}

fn decode(file: StoredIn, stored: Str) -> List<Text> {
  match file {
    :links_file => ids.read_with_ends_added(stored)
    :audit_log => {
      words = with_brackets_restored(stored)
      in_whole_words = encoded_words.decode(words).map(text => plain_ids.find_in_lines(text))
      (in_whole_words else []) + ids.read_with_ends_added(words)
    }
  }
}

// If an ID's angle brackets were in two different words, just what's between them was logged.
fn with_brackets_restored(logged: Str) -> Text {
  if encoded_words.begins_inside_word(logged) { "=?us-ascii?q?<{logged}>?=" } else { logged }
}
