import system { Disks, FakeDisk }
import unix { FakeWatch, FileControl }
import ./helpers { categories, long_ago, mail }

const paths = Paths { archive: "mail", policy: "policy", audit: "audit" }

fn disk_with_expired_mail() -> FakeDisk {
  var disk = FakeDisk.new()
  disk.write_file("policy", categories)
  for name in ["a", "b", "c"] {
    disk.write_file("mail/News/cur/{name}", mail("{name}@x", long_ago, "<before-{name}@x>"))
  }

  disk
}

with Fs, Disk, FileInfo, FileControl, Disks = disk_with_expired_mail(), Watch = FakeWatch.new()

test "each audit line is written and synced before its file is removed" {
  expect purge(paths, :whole_archive, Clock.now()).deleted == 3
  expect FileControl.remove_in.calls.size == 3
  expect before FileControl.remove_in(_, name) {
    any FileControl.append(_, line) returned :done {
      line.contains(concat([`"path":"News/cur/`, name, `"`]))
    }
  }

  expect before FileControl.remove_in(_, _) {
    after FileControl.append(_, _) returned :done { Disk.sync_yielding returned :done }
  }
}

test "after a power cut at any point, every message is in the archive or on record" {
  Disk.power_loss_after = each(0..30)
  _ = purge(paths, :whole_archive, Clock.now()) catch _ {}
  Disk.restart(each(0..10))

  log = Fs.files.get("audit") else []
  links = Fs.files.get("mail/purger-links") else []
  for name in ["a", "b", "c"] {
    expect Fs.files.has("mail/News/cur/{name}")
      or (log.contains("\"id\":\"{name}@x\"") and links.contains("before-{name}@x"))
  }

  _ = purge(paths, :whole_archive, Clock.now())
  expect Fs.files.keys().filter(path => path.starts_with("mail/")) == ["mail/purger-links"]
}
