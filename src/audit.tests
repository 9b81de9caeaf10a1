import system { Disks, FakeDisk }
import unix { FileControl }
import ./archive { Message }
import ./header { Header }
import ./policy { Category, Policy }

with Fs, Disk, FileInfo, FileControl, Disks = FakeDisk.new()

// Returns true if, by the log alone, a hold on `held` covers an expired message whose ID is `id`.
fn is_covered(id: Str, held: Str) -> Bool {
  category_by_folder: Map<Text, Category> =
    Map.of_pairs([(".", Category { name: "all", period: :days(1) })])
  var archive = Archive.new(Policy { category_by_folder, holds: [held] })
  link_deleted("audit", edit archive)

  header = Header { id, date: Moment.epoch() }
  added = archive.add(Message { path: "cur/1", folder: ".", header })
  archive.verdict(added, Clock.now()) == :held(:id(held))
}

test "the log gives back each announced message's ID and links" (messages: [Expired; 3]) {
  expect not is_covered("a@x", "b@x")

  for expired in messages {
    announce("audit", expired)
    cancel("audit", expired.message.path, "a reason")
  }

  for expired in messages {
    for link in expired.message.header.links { expect is_covered(expired.message.header.id, link) }
  }
}
