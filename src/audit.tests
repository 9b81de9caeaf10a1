import system { Disks, FakeDisk }
import unix { FileControl }

with Fs, Disk, FileInfo, FileControl, Disks = FakeDisk.new()

fn logged_headers() -> List<Header> {
  var headers = List<Header>()
  each_deleted("audit", header => headers.push(header))
  headers
}

test "the log gives back each announced message's ID and links" (messages: [Expired; 3]) {
  expect logged_headers().is_empty()

  for expired in messages {
    announce("audit", expired)
    cancel("audit", expired.message.path, "a reason")
  }

  headers = logged_headers()
  expect headers.size == messages.size
  for index, expired in messages {
    expect headers[index].id == expired.message.header.id
    expect Set.of(headers[index].links).has_all(Set.of(expired.message.header.links))
  }
}
