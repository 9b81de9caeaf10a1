import system { Disks, FakeDisk }
import unix { FileControl }
import ./helpers { archive_with, hold_keeping }

with Fs, Disk, FileInfo, FileControl, Disks = FakeDisk.new()

fn read_log(held: Str) -> Archive {
  var archive = archive_with([held])
  link_deleted("audit", edit archive)
  archive
}

test "the log gives back each announced message's ID and links" (messages: [Expired; 3]) {
  expect hold_keeping(read_log("b@x"), "a@x") is none

  for expired in messages {
    announce("audit", expired)
    cancel("audit", expired.message.path, "a reason")
  }

  for expired in messages {
    for link in expired.message.header.links {
      expect hold_keeping(read_log(link), expired.message.header.id) == some(:id(link))
    }
  }
}
