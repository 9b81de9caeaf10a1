// What a run prints.
import printf
import time
import ./archive { Archive, HeldFile, Message, Verdict }

// Returns a dry run's line for a message, or none if it's simply too young to delete.
pub fn explain(message: Message, verdict: Verdict) -> Text? {
  (action, reason) = match verdict {
    :delete(expired) => (
      "delete",
      "dated {time.date(expired.date)}, and category {expired.category.name} is kept for {expired.category.period}",
    )
    :held(:id(id)) => ("keep", "expired, but the hold on <{id}> covers its thread")
    :held(:person(address)) => ("keep", "expired, but the hold on {address} covers its thread")
    :future_date => ("keep", "dated in the future")
    :no_date => ("keep", "no readable date")
    :no_category => ("keep", "folder {message.folder} has no category")
    :not_expired => return none
  }

  // Strangers choose the IDs, and mustn't be able to forge a line or control the terminal.
  printf.replace_control_chars("{action} {message.path} <{message.header.id}>: {reason}")
}

// Returns the lines of --holds, where `files` is all that's held.
pub fn list_matters(archive: Archive, files: [HeldFile]) -> List<Text> {
  var lines = List<Text>()
  for matter in archive.policy.matters {
    held = archive.held_for(matter, files)
    lines.push(printf.replace_control_chars("matter {matter.name}: {held.size} held"))
    for file in held {
      message = archive.messages.at(file.id)
      reason = if matter.holds_directly(message.header) { "direct" } else { "by thread" }
      lines.push(printf.replace_control_chars("  {message.path} <{message.header.id}>: {reason}"))
    }
  }

  lines.push("total: {files.size} held")
  lines
}

pub data Tally {
  deleted: Int = 0,
  failed: Int = 0,
  held: Int = 0,
  not_expired: Int = 0,
  badly_dated: Int = 0,
  no_category: Int = 0,
}

pub fn Tally.count(edit self, verdict: Verdict) {
  match verdict {
    :delete(_) => @deleted += 1
    :held(_) => @held += 1
    :not_expired => @not_expired += 1
    :future_date | :no_date => @badly_dated += 1
    :no_category => @no_category += 1
  }
}

// `verb` is "deleted" or "would delete".
pub fn Tally.summary(self, verb: Str) -> Text {
  failures = if @failed == 0 { "" } else { "; failed to delete {@failed}" }
  "{verb} {@deleted}{failures}; kept {@held} on hold, {@not_expired} not expired, "
    + "{@badly_dated} with a bad date, {@no_category} with no category"
}
