// Reads what the purger needs from a message's header: its IDs, its date and any held people.
import ./header/addresses
import ./header/dates
import ./header/ids
import ./header/lines
import ./header/opaque
import ./people { Dates, Match, PersonHold }

pub data Header {
  id: Text,
  // The IDs in In-Reply-To and References, and any further Message-IDs.
  links: List<Text> = [],
  date: Moment? = none,
  // The file is compressed or the like, so what it links is unknown.
  is_opaque: Bool = false,
  matched: Match? = none,
}

// A message with no Message-ID goes by `fallback_id`, so that it can still be held.
pub fn parse(message: [u8], fallback_id: Str, person_holds: [PersonHold] = []) -> Header {
  claim if result.matched is some(found) { found.id == result.id }

  if opaque.is_opaque(message) { return Header { id: fallback_id, is_opaque: true } }

  headers = lines.read_fields(message)
  fields = headers.fields()
  own_ids = ids.named_in(fields, "message-id")
  id = own_ids.first() else fallback_id
  var links =
    Set.of(own_ids + ids.named_in(fields, "references") + ids.named_in(fields, "in-reply-to"))
  links.retain(link => link != id)
  moments = dates.readable_in(fields)
  matched = if person_holds.is_empty() {
    none
  } else {
    people.find_match(person_holds, id, addresses.text_to_search(fields), span_of(moments))
  }

  Header { id, links: links.keys(), date: moments.max(), matched }
}

fn span_of(moments: [Moment]) -> Dates? {
  Dates { earliest: (try moments.min()).seconds(), latest: (try moments.max()).seconds() }
}
